// Codes for the tests of several modules.

import random
import ./code { Code }
import ./fixtures { widest }
import ./lengths { Length, MaxLength }
import ./limits { Limits }
import ./preset { Preset }
import ./presets { Presets }

// A code with one word of each length, and a second of the longest.
pub fn staircase(longest: MaxLength) -> Code {
  Code.from_lengths(List.filled_by(longest + 1, i => Length(min(i + 1, longest))))
}

// A code of any shape. Some of its symbols have no word, and it may leave patterns unused.
pub fn random_code(edit rng: random.Rng, size: Size, max_length: MaxLength) -> Code {
  var lengths: List<Length> = [1, 1]
  for _ in 2..size {
    // Splitting the newest leaf often makes the tree deep.
    at = if rng.chance(0.5) { lengths.size - 1 } else { rng.below(lengths.size) }
    if lengths[at] == max_length { continue }
    lengths[at] += 1
    if rng.chance(0.97) { lengths.push(lengths[at]) }
  }

  lengths.grow_to(size, 0)
  rng.shuffle(edit lengths)
  Code.from_lengths(lengths)
}

// Symbols that have words. Each is as likely as the next, so long words come up often.
pub fn random_symbols(edit rng: random.Rng, code: Code, count: Size) -> List<u32> {
  used = List.filled_by(code.lengths.size, i => u32(i)).filter(i => code.lengths[i] > 0)
  List.filled_by(count, _ => used[rng.below(used.size)])
}

// Writes words one bit at a time.
pub fn plain_pack(code: Code, symbols: [u32]) -> List<u8> {
  var bytes = List<u8>(), position = 0
  for symbol in symbols {
    for bit in reverse 0..code.lengths[symbol] {
      if position % 8 == 0 { bytes.push(0) }
      bytes[position / 8] |= u8((code.patterns[symbol] >> bit) & 1) << (7 - position % 8)
      position += 1
    }
  }

  bytes
}

// Symbols below `alphabet_size`, in one of the shapes that the coders treat differently: even,
// skewed, steep, nearly all the same, or scattered among many that don't occur.
pub fn random_block(edit rng: random.Rng, alphabet_size: Int, count: Size) -> List<u32> {
  shape = rng.below(5)
  range = 1 + rng.below(alphabet_size)
  step = 1 + rng.below(alphabet_size)
  List.filled_by(count, _ => {
    u32(match shape {
      0 => rng.below(if range % 2 == 0 { range } else { alphabet_size })
      1 => rng.below(1 + rng.below(1 + rng.below(range)))
      2 => rng.next().trailing_zeros() % alphabet_size
      3 => if rng.chance(0.9) { range - 1 } else { rng.below(alphabet_size) }
      else => rng.below(1 + rng.below(40)) * step % alphabet_size
    })
  })
}

// Flips, drops or adds a byte. It's often near the start, where the headers are.
pub fn with_damage(edit rng: random.Rng, bytes: [u8]) -> List<u8> {
  var damaged = copy bytes
  at = rng.below(min(bytes.size, 2 << rng.below(16)))
  match rng.below(8) {
    0 => damaged.truncate(at)
    1 => damaged.insert(at, u8(rng.below(256)))
    2 => damaged[at] = u8(rng.below(256))
    else => damaged[at] ^= u8(1) << rng.below(8)
  }

  damaged
}

// Some codes, and symbols that now and then change which of them they suit, if any. A code may
// leave symbols out, come twice, or have a word that's beyond the limits.
pub fn codes_and_symbols(
  edit rng: random.Rng,
  limits: Limits,
  run: Int,
) -> (List<Code>, List<u32>) {
  var codes = List<Code>(), runs = List<List<u32>>()
  for _ in 0..4 {
    symbols = random_block(edit rng, limits.alphabet_size, 1 + rng.below(run))
    var counts = List<Size>.filled(limits.alphabet_size + Int(rng.chance(0.1)), rng.below(2))
    for symbol in symbols { counts[symbol] += 2 }
    code = Code.from_counts(counts, min(limits.max_length + Int(rng.chance(0.2)), 32)) catch _ {
      Code.empty()
    }

    codes.grow_by([0, 1, 1, 1, 2][rng.below(5)], code)
    runs.grow_by(2, symbols)
  }

  rng.shuffle(edit runs)
  (codes, runs.flatten())
}

// They're prepared for the loosest limits, so each stream has to keep to its own.
pub fn prepared(codes: [Code]) -> Presets { Presets(codes.map(code => Preset(code)), widest) }
