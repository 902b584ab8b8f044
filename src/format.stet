// A stream's format, and the numbers in it that writers and readers share.
//
// A stream is a series of blocks, and then a zero byte. Each block has:
//
//   a varint     the size in bytes of the rest of the block
//   a varint     twice the number of symbols, which is never 0, plus 1 if the block has a code
//   the code     a fresh code's description, which starts with a 0 bit, or the four bytes of a
//                preset's id, which start with a 1. With neither, the previous code is used.
//                A fresh code has at most as many words as its block has symbols
//   lane starts  in a block of 2,048 symbols or more, the bits at which the words of the last three
//                quarters start. A quarter is count / 4 symbols, and the last has the rest too.
//                Each start has as many bits as 32 * count has, and zeros pad them to a whole byte
//   the words    padded with zeros to a whole byte
//
// Varints are LEB128, and all else has its highest bit first. The lane starts take the same space
// under any code, so the code with fewer bits never makes the larger block. The size of a block of
// n symbols is never over 16 * n + 64, so a decoder with a limit on n needn't wait for a larger
// one.

must only panic explicitly

import ./lanes { lane_count }
import ./lengths { longest_word }

// Every id has this bit. Only the description of a code with no words starts with a 1.
pub const id_mark: u32 = 1 << 31

// How many bytes an id takes in a block.
pub const id_size = 4

// A block's code has `id_mark` in its first byte, so it's a preset's id and not a description.
pub inline fn starts_with_id(code: [u8]) -> Bool {
  code.first() is some(first) and ((u32(first) << 24) & id_mark) != 0
}

// A smaller block decodes so quickly that lanes aren't worth their seven bytes.
pub const min_count_for_lanes = 2048

pub fn start_width(count: Size) -> Int { (longest_word * count).bit_width() }

pub fn starts_size(count: Size) -> Size {
  if count < min_count_for_lanes { 0 } else { ((lane_count - 1) * start_width(count)).ceil_div(8) }
}
