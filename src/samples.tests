// Codes for the tests of several modules.

import random
import ./code { Code }
import ./lengths { Length, MaxLength }

// A code with one word of each length, and a second of the longest.
pub fn staircase(longest: MaxLength) -> Code {
  Code.from_lengths(List.filled_by(longest + 1, i => Length(min(i + 1, longest))))
}

// A code of any shape. Some of its symbols have no word, and it may leave patterns unused.
pub fn random_code(edit rng: random.Rng, size: Size, max_length: MaxLength) -> Code {
  var lengths: List<Length> = [1, 1]
  for _ in 2..size {
    // Splitting the newest leaf often makes the tree deep.
    at = if rng.chance(0.5) { lengths.size - 1 } else { rng.below(lengths.size) }
    if lengths[at] == max_length { continue }
    lengths[at] += 1
    if rng.chance(0.97) { lengths.push(lengths[at]) }
  }

  lengths.grow_to(size, 0)
  rng.shuffle(edit lengths)
  Code.from_lengths(lengths)
}

// Symbols that have words. Each is as likely as the next, so long words come up often.
pub fn random_symbols(edit rng: random.Rng, code: Code, count: Size) -> List<u32> {
  used = List.filled_by(code.lengths.size, i => u32(i)).filter(i => code.lengths[i] > 0)
  List.filled_by(count, _ => used[rng.below(used.size)])
}

// Writes words one bit at a time.
pub fn plain_pack(code: Code, symbols: [u32]) -> List<u8> {
  var bytes = List<u8>(), position = 0
  for symbol in symbols {
    for bit in reverse 0..code.lengths[symbol] {
      if position % 8 == 0 { bytes.push(0) }
      bytes[position / 8] |= u8((code.patterns[symbol] >> bit) & 1) << (7 - position % 8)
      position += 1
    }
  }

  bytes
}
