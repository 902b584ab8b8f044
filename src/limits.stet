// The limits that both ends of a stream are given. None of them is stored in the stream.

import ./lengths { MaxLength }
import ./symbol { AlphabetSize }

// A number of symbols in a block.
pub type BlockSize = Int where it >= 1

// How many symbols `encode` puts in a block, unless it's told otherwise.
pub const default_block_size = 65_536

// What a stream can have in it. A decoder's limits have to be at least the encoder's.
pub data Limits {
  alphabet_size: AlphabetSize = 256,
  max_length: MaxLength = 16,
  // No varint is large enough to pass the default, so that's no limit.
  max_block_size: BlockSize = Int.max_value(),
}
