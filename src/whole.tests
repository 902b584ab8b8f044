import random
import ./code { Code }
import ./plain { outcome, plain_decode, plain_encode }
import ./samples { codes_and_symbols, prepared, random_block, with_damage }

// It changes now and then, so that some codes are reused for many blocks and some for none.
fn changing_symbols(edit rng: random.Rng, alphabet_size: Int) -> List<u32> {
  var symbols: List<u32> = [0]
  for _ in 0..4 {
    symbols.extend(random_block(edit rng, alphabet_size, rng.below(600)))
  }

  symbols
}

test "batches of any size give the plain version's bytes" (seed: u32) {
  var rng = random.new(seed)
  limits = Limits { alphabet_size: [2, 9, 256, 300][rng.below(4)] }
  symbols = changing_symbols(edit rng, limits.alphabet_size)
  block_size = 1 + rng.below(2 << rng.below(8))
  expect encode_in_batches(symbols, limits, block_size, 1 + rng.below(6), Presets.empty())
    == plain_encode(symbols.chunks(block_size).map(block => block.list()), limits)
}

test "the first block that's refused gives the failure" {
  limits = Limits { alphabet_size: 100, max_length: 1 }
  per_batch = each(1..=4)
  expect encode_in_batches(
    "aaaabcadaa".bytes,
    limits,
    3,
    per_batch,
    Presets.empty(),
  ) fails TooManySymbols { .. }
  expect encode_in_batches(
    "aaaaedabca".bytes,
    limits,
    3,
    per_batch,
    Presets.empty(),
  ) fails UnknownSymbol { number: 101 }
}

fn expect_same_in_parts(stream: [u8], limits: Limits, part_size: Int, codes: [Code]) {
  presets = prepared(codes)
  expected = outcome(() => plain_decode<u8>(stream, limits, codes))
  match outcome(() => decode_in_parts<u8>(stream, limits, part_size, presets)) {
    :returned(some(found)) => expect expected == :returned(found)
    :returned(none) => expect expected is :refused(_)
    :refused(damage) => expect expected == :refused(damage)
  }
}

test "parts of any size give the plain version's symbols and failures" (seed: u32) {
  var rng = random.new(seed)
  limits = Limits { alphabet_size: [2, 9, 256, 300][rng.below(4)] }
  symbols = changing_symbols(edit rng, limits.alphabet_size)
  stream = encode(symbols, limits, 1 + rng.below(2 << rng.below(8)), Presets.empty())
  part_size = 1 + rng.below(100)
  expect decode_in_parts<u32>(stream, limits, part_size, Presets.empty()) == symbols
  for _ in 0..5 {
    expect_same_in_parts(with_damage(edit rng, stream), limits, part_size, [])
  }
}

test "a block that's too large isn't read in parts, since damage may come before it" {
  limits = Limits { max_block_size: 8 }
  var stream = plain_encode([[0, 1], [1, 0], List.filled(9, u32(1))], Limits {})
  expect decode_in_parts<u8>(stream, limits, each(1, 100), Presets.empty()) is none
  expect decode<u8>(stream, limits, Presets.empty()) fails :block_too_large
  stream[5] |= 1  // This is the first block's padding.
  expect decode<u8>(stream, limits, Presets.empty()) fails :wrong_size
}

type Digit = one | two

Digit is Symbol {
  fn number(self) -> u32 { u32(Int(self) + 1) }
  fn from_number(number: u32) -> Digit? { Digit.all.get(Int(number) - 1) }
}

test "a long stream of a type with no symbol 0 comes back" {
  digits = List.filled_by(600_000, i => if i % 3 == 0 { Digit.one } else { Digit.two })
  stream = encode(digits, Limits {}, 65_536, Presets.empty())
  expect stream.size >= 2 * min_part_size
    and decode<Digit>(stream, Limits {}, Presets.empty()) == digits
}

// No proof says what the parts read or write, so this takes the widest symbols through them.
test "wide symbols and blocks with lanes are the same in parts as in order" (seed: u32) {
  var rng = random.new(seed)
  limits = Limits { alphabet_size: [300, 65_536, 70_000][rng.below(3)], max_length: 20 }
  symbols = random_block(edit rng, limits.alphabet_size, 3000 + rng.below(6000))
  block_size = 500 + rng.below(2500)
  stream = encode_in_batches(symbols, limits, block_size, 1 + rng.below(4), Presets.empty())
  expect stream == encode(symbols, limits, block_size, Presets.empty())
  part_size = 1 + rng.below(stream.size)
  expect decode_in_parts<u32>(stream, limits, part_size, Presets.empty()) == symbols
  if symbols.all(symbol => symbol < 65_536) {
    expect decode_in_parts<u16>(stream, limits, part_size, Presets.empty())
      == symbols.map(symbol => u16(symbol))
  } else {
    expect decode_in_parts<u16>(
      stream,
      limits,
      part_size,
      Presets.empty(),
    ) fails Damaged.unknown_word
  }
}

// A batch or a part may start with a block that reuses a preset from an earlier one.
test "batches and parts with presets give the plain version's bytes and failures" (seed: u32) {
  set_time_limit(120s)
  var rng = random.new(seed)
  limits = Limits { alphabet_size: [2, 9, 100, 300][rng.below(4)] }
  block_size = 1 + rng.below(2 << rng.below(7))
  (codes, symbols) = codes_and_symbols(edit rng, limits, 6 * block_size)
  presets = prepared(codes)
  stream = plain_encode(symbols.chunks(block_size).map(block => block.list()), limits, codes)
  expect encode_in_batches(symbols, limits, block_size, 1 + rng.below(6), presets) == stream

  part_size = 1 + rng.below(100)
  expect decode_in_parts<u32>(stream, limits, part_size, presets) == symbols
  expect_same_in_parts(stream, limits, part_size, codes.last_items(1))
  for _ in 0..3 {
    expect_same_in_parts(with_damage(edit rng, stream), limits, part_size, codes)
  }
}
