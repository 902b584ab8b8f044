import random
import ./description { describe }
import ./fixtures { eight, preset_p, preset_q }
import ./samples { random_block, random_code, with_damage }

test "a preset's description and id, worked by hand" {
  stored = preset_p().description()
  expect stored == [0x12, 0x03, 0x00, 0xdb, 0x6d, 0xa4, 0xe5, 0xdc, 0x00]
  expect preset_p().id == 0xb346_30a0 and preset_q().id == 0xf6cb_3a41
  expect Preset.from_description(stored, eight).id == 0xb346_30a0
}

test "any code can be a preset, and reads back the same under any limits that it fits" (seed: u32) {
  var rng = random.new(seed)
  code = random_code(edit rng, 2 + rng.below(300), 1 + rng.below(32))
  preset = Preset(code)
  expect preset.description() == describe(code)
  for alphabet_size in [code.lengths.size, 1 << 32] {
    limits = Limits { alphabet_size, max_length: code.longest() }
    expect Preset.from_description(preset.description(), limits) == preset
  }

  // Whatever damaged bytes are read as, it's a preset that can be stored again.
  limits = Limits { alphabet_size: 1000, max_length: 32 }
  found = Preset.from_description(with_damage(edit rng, describe(code)), limits) catch _ { preset }
  expect Preset.from_description(found.description(), limits) == found
}

test "symbols after the last word make no difference" {
  expect Preset(Code.from_lengths([1, 0, 1, 0, 0])) == Preset(Code.from_lengths([1, 0, 1]))
  expect Preset.from_description([0x80]) == Preset(Code.from_lengths([0, 0]))
}

test "another description of the same words gives the same preset, with the same id" {
  // Its only token has a word of two bits, where `describe` gives it one.
  other: List<u8> = [0b011_00000, 0b00000_000, 0b000_010_00, 0b00_000000]
  preset = Preset(Code.from_lengths([1, 1]))
  expect preset.description() != other and Preset.from_description(other) == preset
}

test "a stored preset is refused if it's cut short, goes on or is beyond the limits" {
  stored = preset_p().description()
  for size in 0..stored.size {
    expect Preset.from_description(stored[..size]) fails :truncated
  }

  expect Preset.from_description(stored + [0]) fails :trailing_bytes
  expect Preset.from_description(stored, Limits { alphabet_size: 7 }) fails :alphabet_too_large
  expect Preset.from_description(stored, Limits { max_length: 6 }) fails :word_too_long

  // This gives three symbols a word of one bit.
  expect Preset.from_description([0b00100_000, 0, 0b0_000_001_0, 0]) fails :bad_description
}

fn runs(counts: [(Int, Int)]) -> List<u8> {
  counts.flat_map(((count, symbol)) => List.filled(count, u8(symbol)))
}

test "training, worked by hand" {
  samples = [runs([(63, 0), (31, 1)]), runs([(15, 2), (7, 3), (3, 4), (1, 5)])]
  expect Preset.train(samples, eight) == preset_p()
  expect Preset.train(samples, Limits { ..eight, max_length: 4 })
    == Preset(Code.from_lengths([1, 3, 4, 4, 4, 4, 4, 4]))
  expect Preset.train(samples, Limits { ..eight, max_length: 2 }) fails TooManySymbols {
    symbol_count: 8,
    max_length: 2,
  }
}

test "training gives the code for the samples' counts, with 1 added to each" (seed: u32) {
  var rng = random.new(seed)
  limits = Limits { alphabet_size: 1 + rng.below(300), max_length: 9 + rng.below(24) }
  samples = List.filled_by(rng.below(5), _ => {
    random_block(edit rng, limits.alphabet_size, rng.below(500))
  })

  var counts = List<Size>.filled(limits.alphabet_size, 1)
  for sample in samples {
    for symbol in sample { counts[symbol] += 1 }
  }

  expect Preset.train(samples, limits) == Preset(Code.from_counts(counts, limits.max_length))
}

test "training refuses the first symbol outside the alphabet, before it looks at the cap" {
  samples = [runs([(2, 7)]), runs([(1, 9), (1, 8)])]
  expect Preset.train(samples, Limits { ..eight, max_length: each(2, 3) }) fails UnknownSymbol {
    number: 9,
  }
}

test "an alphabet that's too wide for the cap is refused without being counted" {
  expect Preset.train([runs([(2, 7)])], Limits { alphabet_size: 1 << 32 }) fails TooManySymbols {
    symbol_count,
    ..,
  } and symbol_count == 1 << 32
}
