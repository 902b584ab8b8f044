// Limits, presets and blocks that the tests of several modules share.

import ./code { Code }
import ./limits { Limits }
import ./preset { Preset }
import ./presets { Presets }

pub const eight = Limits { alphabet_size: 8 }

// No limits are looser than these.
pub const widest = Limits { alphabet_size: 1 << 32, max_length: 32 }

// Two presets for an alphabet of 8. P suits low symbols, and Q suits high ones.
pub fn preset_p() -> Preset { Preset(Code.from_lengths([1, 2, 3, 4, 5, 6, 7, 7])) }
pub fn preset_q() -> Preset { Preset(Code.from_lengths([7, 7, 6, 5, 4, 3, 2, 1])) }

// Two presets for an alphabet of 16 that happen to have the same id.
pub fn presets_with_one_id() -> (Preset, Preset) {
  first = Code.from_lengths([5, 5, 2, 9, 4, 2, 4, 4, 9, 5, 7, 5, 3, 6, 5, 8])
  second = Code.from_lengths([4, 5, 2, 9, 4, 5, 7, 3, 5, 2, 6, 5, 4, 8, 9, 5])
  (Preset(first), Preset(second))
}

// Prepares a list that's spelled with the letters P and Q.
pub fn listed(letters: Str) -> Presets {
  Presets(letters.bytes.map(letter => if letter == 'P' { preset_p() } else { preset_q() }), eight)
}

// Three blocks of symbols, and the bytes of each in the code that suits it.
pub const low: List<u8> = [0, 1, 0, 2, 0, 1, 0, 3]
pub const high: List<u8> = [7, 6, 7, 5, 7, 6, 7, 4]
pub const fives: List<u8> = List.filled(40, u8(5))

pub const low_with_p: List<u8> = [0x07, 0x11, 0xb3, 0x46, 0x30, 0xa0, 0x4c, 0x9c]
pub const high_with_q: List<u8> = [0x07, 0x11, 0xf6, 0xcb, 0x3a, 0x41, 0x4c, 0x9c]
pub const fresh_fives: List<u8> = [0x0a, 0x51, 0x38, 0x00, 0x41, 0x16, 0x00, 0x00, 0x00, 0x00, 0x00]

// This has no code of its own. It's `low` after P, and `high` after Q.
pub const reusing: List<u8> = [0x03, 0x10, 0x4c, 0x9c]

pub const end: List<u8> = [0]

// A stream of five blocks. They take P, reuse it, take Q, have a fresh code and take P again.
pub const five_blocks: List<List<u8>> = [low, low, high, fives, low]
pub const five_encoded: List<List<u8>> = [low_with_p, reusing, high_with_q, fresh_fives, low_with_p]
pub const five_stream: List<u8> = five_encoded.flatten() + end
