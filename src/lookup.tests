import random
import ./samples { random_code, staircase }

fn plain_find(code: Code, window: u64) -> Entry? {
  for symbol, length in code.lengths {
    if length > 0 and window >> (64 - length) == code.patterns[symbol] {
      return Entry { symbol: u32(symbol), length: u8(length) }
    }
  }

  none
}

fn expect_every_word(code: Code) {
  table = Table(code)
  for symbol, length in code.lengths {
    if length == 0 { continue }
    start = u64(code.patterns[symbol]) << (64 - length)
    for window in [start, start | (u64.max_value() >> length)] {
      expect table.find(window) == Entry { symbol: u32(symbol), length: u8(length) }
    }
  }
}

test "words are read one at a time, among other fields" {
  table = Table(Code.from_lengths([1, 2, 3]))
  var reader = bits.reader([0b10_1111_0_1])
  expect table.read(edit reader) == 1
  expect table.read(edit reader) fails :unknown_word
  expect reader.unsigned(4) == 15
  expect table.read(edit reader) == 0
  expect table.read(edit reader) fails :truncated
  expect reader.position == 7
}

test "a code with no words reads nothing" {
  var reader = bits.reader([0])
  expect Table(Code.from_lengths([0, 0])).read(edit reader) fails :unknown_word
}

test "the tables agree with a search through the words" {
  max_length = each(1..=32)
  var rng = random.new(max_length)
  code = random_code(edit rng, 300, max_length)
  expect_every_word(code)
  expect_every_word(staircase(max_length))

  // Long words and unused patterns begin with many ones.
  table = Table(code)
  for _ in 0..500 {
    window = ~(rng.next() >> rng.below(33))
    expect table.find(window) == plain_find(code, window)
  }
}

test "a large alphabet has many subtables" {
  var rng = random.new(1)
  expect_every_word(random_code(edit rng, 100_000, 32))
}

test "a few long words don't need a huge table" {
  table = Table(staircase(each(1..=32)))
  expect table.root.size + table.symbols.size <= 1 << 17
}
