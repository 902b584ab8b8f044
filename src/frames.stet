// Finds where a stream's blocks start and end. format.stet has the format.

must only panic explicitly

part proofs/frames

import leb128
import ./damaged { Damaged }
import ./limits { BlockSize }
import ./streamed { More }

// The most bytes that a block of this many symbols needs, after its size.
pub spec fn max_body_size(count: Int) -> Int { 16 * count + 64 }

// How many bytes the first frame has, with its size, or 0 if they aren't all there.
pub spec fn frame_size(bytes: [u8]) -> Int {
  claim 0 <= result <= bytes.size

  size = leb128.end(bytes, 0) + leb128.first(bytes)
  if leb128.end(bytes, 0) > 0 and size <= bytes.size { size } else { 0 }
}

pub spec fn starts_with_block(bytes: [u8]) -> Bool {
  frame_size(bytes) > 0 and leb128.first(bytes) > 0
}

// The first block, without its size.
pub spec fn first_block(bytes: [u8]) -> [u8] {
  if frame_size(bytes) > 0 { bytes[leb128.end(bytes, 0)..frame_size(bytes)] } else { [] }
}

// How many symbols the first block says that it has, or 0 if it isn't whole or doesn't say.
pub spec fn first_count(bytes: [u8]) -> Int { leb128.first(first_block(bytes)) / 2 }

// The first block is whole, and says that it has a code.
pub spec fn first_has_code(bytes: [u8]) -> Bool { leb128.first(first_block(bytes)) % 2 == 1 }

// The first block's size is too large for this limit, or it's whole and says that it has too many
// symbols.
pub spec fn is_too_large(bytes: [u8], max_block_size: Int) -> Bool {
  leb128.first(bytes) > max_body_size(max_block_size)
    or leb128.first(first_block(bytes)) / 2 > max_block_size
}

// The first block is whole and within the limit, and its number of symbols is sound.
pub spec fn can_skip(bytes: [u8], max_block_size: Int) -> Bool {
  first_count(bytes) > 0 and not is_too_large(bytes, max_block_size)
}

// The bytes are whole blocks, and then the end of a stream, and nothing else.
pub spec fn is_whole(bytes: [u8]) -> Bool {
  decreases bytes.size

  if starts_with_block(bytes) { return is_whole(bytes[frame_size(bytes)..]) }
  bytes.size > 0 and frame_size(bytes) == bytes.size
}

// How many symbols the blocks at the start of these bytes say that they have.
pub spec fn count_in(bytes: [u8]) -> Int {
  decreases bytes.size
  claim result >= 0

  if not starts_with_block(bytes) { return 0 }
  leb128.first(first_block(bytes)) / 2 + count_in(bytes[frame_size(bytes)..])
}

// A block has the range of its bytes, after its size.
pub type Frame = incomplete | block(Size, Size) | end

// Every reader finds its blocks here, so none of them waits for or reads one that's too large.
pub fn frame_at(input: [u8], position: Size, max_block_size: BlockSize) -> Frame fails Damaged {
  require position <= input.size

  spec rest = input[position..]
  spec is_refused = is_too_large(rest, max_block_size)
  claim (fails :block_too_large) == is_refused
  claim if succeeds and result is not :block(_, _) {
    rest.size <= leb128.max_size + max_body_size(max_block_size)
  }

  claim if succeeds and result is :block(from, to) { position < from < to <= input.size }
  claim (succeeds and result is :block(_, _)) == (starts_with_block(rest) and not is_refused)
  claim if succeeds and result is :block(from, to) {
    to == position + frame_size(rest) and input[from..to] == first_block(rest)
  }

  claim if fails and not is_refused {
    every more: More {
      not is_whole(rest + more.bytes) and not starts_with_block(rest + more.bytes)
    }
  }

  claim (succeeds and result is :end) == (is_whole(rest) and not starts_with_block(rest))

  prove every more: More {
    if is_beyond_hope(rest) {
      not is_whole(rest + more.bytes) and not starts_with_block(rest + more.bytes)
    }
  } by {
    nothing_mends(rest, more.bytes)
  }

  var start = Int(position)
  size = leb128.read(input, edit start) else {
    if input.size - position < leb128.max_size { return :incomplete }
    fail :bad_header
  }

  if i128(size) > 16 * i128(max_block_size) + 64 { fail :block_too_large }
  if size > input.size - start { return :incomplete }
  if size == 0 {
    if start < input.size { fail :trailing_bytes }
    return :end
  }

  // A damaged head is left for whoever reads the block.
  end = start + Int(size)
  head = Head.of(input[start..end]) catch _ { return :block(start, end) }
  if head.count > max_block_size { fail :block_too_large }
  :block(start, end)
}

pub spec fn shows_no_reuse(bytes: [u8]) -> Bool {
  head = leb128.first(bytes[leb128.end(bytes, 0)..])
  leb128.end(bytes, 0) > 0 and (leb128.first(bytes) == 0 or (head / 2 > 0 and head % 2 == 1))
}

// Returns false if enough of the first frame has arrived to show that it has no use for the
// previous code, because it has its own or ends the stream.
pub fn may_reuse_code(input: [u8]) -> Bool {
  claim result == not shows_no_reuse(input)

  var start = 0
  size = leb128.read(input, edit start) else return true
  if size == 0 { return false }
  head = Head.of(input[start..]) catch _ { return true }
  not head.has_code
}

// The varint at the start of a block, which takes `size` bytes. If the block has a code, its
// description or a preset's id comes next.
pub data Head { count: Int, has_code: Bool, size: Size }

pub inline fn Head.of(block: [u8]) -> Head fails Damaged {
  claim succeeds == (leb128.end(block, 0) > 0 and leb128.first(block) / 2 > 0)
  claim if succeeds {
    result.size == leb128.end(block, 0)
      and result.count == leb128.first(block) / 2
      and result.has_code == (leb128.first(block) % 2 == 1)
  }

  var size = 0
  number = leb128.read(block, edit size) else fail :bad_header
  if number / 2 == 0 { fail :bad_header }
  Head { count: Int(number / 2), has_code: number % 2 == 1, size }
}
