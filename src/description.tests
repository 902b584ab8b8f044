import random
import ./limits { Limits }
import ./plain { outcome, plain_describe, plain_read_description }
import ./samples { random_code, staircase, with_damage }

// Turns 0s and 1s into bytes, and ignores spaces.
fn from_bits(text: Str) -> List<u8> {
  var writer = bits.Writer.new()
  for digit in text.bytes {
    if digit != ' ' { writer.put(digit - '0', 1) }
  }

  writer.finish()
}

fn expect_round_trip(code: Code) {
  described = describe(code)
  found = read_description(described + [0xff], code.lengths.size, max(code.longest(), 1))
  expect found == (code, described.size)
}

test "the format, worked by hand" {
  // The tokens are: skip 2, length 3, repeat 4 times, length 2. Each gets a word of two bits.
  code = Code.from_lengths([0, 0, 3, 3, 3, 3, 3, 2, 0])
  expect describe(code) == from_bits("0001001  00001 00010  010 010 010 010  00 010  11  01 1  10")
  expect_round_trip(code)
  expect describe(Code.from_lengths([0, 0])) == from_bits("1")
}

test "any code is read back, and nothing after it is read" (lengths: List<Length>) {
  code = Code.from_lengths(lengths) catch Oversubscribed(_) { return }
  expect_round_trip(code)
}

test "larger codes are read back" {
  max_length = each(1..=32)
  var rng = random.new(max_length)
  code = random_code(edit rng, 500, max_length)
  expect_round_trip(code)
  expect_round_trip(Code.from_lengths(code.lengths.sorted()))
  expect_round_trip(staircase(max_length))
}

test "runs of equal lengths take little space" {
  expect describe(Code.from_lengths(List<Length>.filled(256, 8))).size == 7
  expect describe(Code.from_lengths(List<Length>.filled(65_536, 16))).size == 11
}

test "a description that's cut short anywhere is refused" {
  var rng = random.new(1)
  described = describe(random_code(edit rng, 100, 15))
  for size in 0..described.size {
    expect read_description(described[..size], 100, 15) fails :truncated
  }
}

test "the reader's limits are kept" {
  described = describe(staircase(9))
  expect read_description(described, 9, 9) fails :alphabet_too_large
  expect read_description(described, 10, 8) fails :word_too_long
  expect read_description(described, 12, 15).0.lengths == staircase(9).lengths + [0, 0]
}

test "an impossible description is refused" {
  text = each(
    "00100  00000 00000  000 000 001  0 0 0",  // Three words of one bit.
    "011  00000 00000  001 001 001  0 0",      // Three tokens of one bit.
    "011  00001 00000  001 001",               // The shortest is longer than the longest.
    "00101  00001 00001  000 001 001  0 1",    // A repeat comes first.
    "00101  00011 00011  000 001 001  1 0 1",  // A repeat goes past the end.
    "011  00000 00000  001 000 001  0 011",    // A skip goes past the end.
    "00000000 00000000 00000000 00000000 01",  // A number has 34 digits.
    "1 0000001",                               // The padding isn't zeros.
  )

  expect read_description(from_bits(text), 256, 15) fails :bad_description
}

// A code whose lengths come in runs, with gaps of up to `max_gap` symbols between them.
fn gappy_code(edit rng: random.Rng, runs: Int, max_gap: Int) -> Code {
  var lengths = List<Length>()
  shortest = 1 + (8 * runs).bit_width()
  spread = 1 + rng.below(33 - shortest)
  for _ in 0..runs {
    lengths.grow_by(rng.below(1 + rng.below(max_gap + 1)), 0)
    lengths.grow_by(1 + rng.below(1 + rng.below(8)), shortest + rng.below(1 + rng.below(spread)))
  }

  Code.from_lengths(lengths)
}

fn expect_same_as_plain(edit rng: random.Rng, code: Code) {
  described = describe(code)
  expect described == plain_describe(code)
  expect_round_trip(code)

  limits = Limits { alphabet_size: 2 * code.lengths.size, max_length: 32 }
  for _ in 0..6 {
    damaged = with_damage(edit rng, described) + List.filled(rng.below(12), u8(0))
    expect outcome(() => read_description(damaged, limits.alphabet_size, 32).0.lengths)
      == outcome(() => plain_read_description(damaged, limits, limits.alphabet_size).0.lengths)
  }
}

test "short descriptions match the plain version, sound or damaged" (seed: u32) {
  var rng = random.new(seed)
  expect_same_as_plain(edit rng, gappy_code(edit rng, rng.below(40), rng.below(40)))
}

test "so do those long enough for a StepTable, and those with huge gaps" {
  (runs, max_gap) = each((2500, 3), (2000, 30), (1000, 150), (3, 200_000))
  var rng = random.new(each(0..4))
  expect_same_as_plain(edit rng, gappy_code(edit rng, runs, max_gap))
}
