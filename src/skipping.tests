// Skipping blocks, as a user sees it.

import random
import /prefixcode { Code, Damaged, Decoder, Limits, UnreadBlock, describe, pack }
import ./fixtures {
  eight, end, five_stream, fives, fresh_fives, high, high_with_q, listed, low, low_with_p, reusing,
}
import ./helpers { block_with, from_hex }
import ./plain { outcome }
import ./samples { random_code, random_symbols }

// Eight more fives, after `fresh_fives`. Under P, it would be eight zeros.
const more_fives: List<u8> = [0x02, 0x10, 0x00]

// A decoder that has been pushed the parts. Its list is spelled with the letters P and Q.
fn given(parts: [List<u8>], letters: Str = "", limits: Limits = eight) -> Decoder<u8> {
  var decoder = Decoder<u8>.new(limits, listed(letters))
  decoder.push(parts.flatten())
  decoder
}

test "skips and reads can take turns" {
  var decoder = given([five_stream], "PQ")
  expect decoder.next() == low
  expect decoder.skip() == 8
  expect decoder.next() == high
  expect decoder.skip() == 40
  expect decoder.next() == low
  expect decoder.skip() is none
  decoder.finish()
}

test "a skip needs no presets, and a skipped block counts as read" {
  var decoder = given([five_stream])
  for count in [8, 8, 8, 40] { expect decoder.skip() == count }
  expect decoder.finish() fails UnreadBlock {}
  expect decoder.skip() == 8
  decoder.finish()
}

test "a skip gets past an unknown preset" {
  var decoder = given([five_stream], "P")
  for _ in 0..2 { expect decoder.next() == low }
  expect decoder.next() fails :unknown_preset(0xf6cb_3a41)
  expect decoder.skip() == 8
  expect decoder.next() == fives
  expect decoder.next() == low
  decoder.finish()
}

test "a skip gets past damaged words" {
  var decoder = given([low_with_p, [0x03, 0x10, 0x4c, 0x9d], reusing, end], "P")
  expect decoder.next() == low
  expect decoder.next() fails :wrong_size
  expect decoder.skip() == 8
  expect decoder.next() == low
  decoder.finish()
}

test "a skip waits for a whole block" {
  var decoder = given([])
  for at, byte in low_with_p {
    decoder.push([byte])
    if at < 7 { expect decoder.skip() is none } else { expect decoder.skip() == 8 }
  }

  expect decoder.finish() fails :truncated
  decoder.push(end)
  decoder.finish()
}

test "a block that's too large can't be skipped" {
  var tight = given([fresh_fives], limits: Limits { ..eight, max_block_size: 39 })
  for _ in 0..2 { expect tight.skip() fails :block_too_large }

  var enough = given([fresh_fives], limits: Limits { ..eight, max_block_size: 40 })
  expect enough.skip() == 40

  // The size alone shows it.
  var waiting = given([[81]], limits: Limits { ..eight, max_block_size: 1 })
  expect waiting.skip() fails :block_too_large
}

test "nor can one whose size or number of symbols is damaged" {
  var decoder =
    given([each([u8(1), 0, 0].list(), [u8(1), 0x80, 0].list(), List.filled(10, u8(0xff)))])
  for _ in 0..2 { expect decoder.skip() fails :bad_header }
}

test "nor can bytes after the end" {
  var decoder = given([end, end])
  for _ in 0..2 { expect decoder.skip() fails :trailing_bytes }
}

test "a skip returns what a block says, even if it has no room for that many symbols" {
  var decoder = given([[10], List.filled(9, 0xff), [0x01], fresh_fives, end])
  expect decoder.skip() == Int.max_value()
  expect decoder.next() == fives
  decoder.finish()
}

test "a block can reuse the code of one that was skipped, even if it's pushed later" {
  var decoder = given([low_with_p, high_with_q, reusing, reusing, fresh_fives], "PQ")
  expect decoder.next() == low
  for _ in 0..2 { expect decoder.skip() == 8 }
  expect decoder.next() == high
  expect decoder.skip() == 40
  decoder.push(more_fives)
  expect decoder.next() == fives[..8].list()
}

test "a skip keeps a code whenever it might be reused, wherever the stream is split" {
  // The same block, with needless bytes in its size and its head.
  padded: List<u8> = [0x84, 0x00, 0x90, 0x00, 0x4c, 0x9c]
  rest = each(reusing, padded) + fresh_fives + more_fives + end
  at = each(0..=18)
  var decoder = given([low_with_p, high_with_q, rest[..at].list()], "PQ")
  expect decoder.next() == low
  expect decoder.skip() == 8
  decoder.push(rest[at..])
  expect decoder.next() == high
  expect decoder.skip() == 40
  expect decoder.next() == fives[..8].list()
  decoder.finish()
}

test "a skipped block's code is kept even if its words are damaged" {
  var decoder = given([low_with_p, high_with_q[..7] + [0x9d], reusing], "PQ")
  expect decoder.next() == low
  expect decoder.next() fails :wrong_size
  expect decoder.skip() == 8
  expect decoder.next() == high
}

test "a block that reuses an unknown preset isn't read with the code before that" {
  var decoder = given([low_with_p, high_with_q, reusing, reusing, low_with_p, reusing, end], "P")
  expect decoder.next() == low
  for _ in 0..3 {
    expect decoder.next() fails :unknown_preset(0xf6cb_3a41)
    expect decoder.skip() == 8
  }

  for _ in 0..2 { expect decoder.next() == low }
  decoder.finish()
}

test "nor is one that reuses a damaged description" {
  var damaged = copy fresh_fives
  damaged[5] |= 1
  var decoder = given([low_with_p, damaged, more_fives], "P")
  expect decoder.next() == low
  expect decoder.next() fails :bad_description
  expect decoder.skip() == 40
  expect decoder.next() fails :bad_description
}

test "a skip doesn't bring in a code that's beyond the limits" {
  var short = given([low_with_p, reusing], "P", Limits { max_length: 6 })
  expect short.skip() == 8
  expect short.next() fails :word_too_long

  var narrow = given([fresh_fives, more_fives], limits: Limits { alphabet_size: 5 })
  expect narrow.skip() == 40
  expect narrow.next() fails :alphabet_too_large
}

fn given_hex(hex: Str) -> Decoder<u8> { given([from_hex(hex)], limits: Limits {}) }

// A skip gives the same answer whether or not a read has been tried.
fn expect_skip(edit decoder: Decoder<u8>, count: Int, damage: Damaged) {
  if each(false, true) { expect outcome(() => decoder.next()) == :refused(damage) }
  expect decoder.skip() == count
}

test "a skip gets past blocks that have no code to reuse" {
  var decoder = given_hex("02 08 60 02 08 60 08 11 03 20 00 41 01 87 55 02 08 60 00")
  for _ in 0..2 {
    expect decoder.next() fails :bad_header
    expect decoder.skip() == 4
  }

  expect decoder.next() == copy "abababab".bytes
  expect decoder.next() == copy "abba".bytes
  decoder.finish()
}

// These are "she sells sea shells" and "sea", where the 38 was 30.
test "a skip trusts a code that's well formed, so a later read can be wrong" {
  var decoder =
    given_hex("15 29 03 A8 46 42 6C 08 38 08 1C E2 E7 0D 00 BC D0 B6 8E D7 8B 00 02 06 8E 00")
  expect_skip(edit decoder, 20, :unknown_word)
  expect decoder.next() == copy "seh".bytes
  decoder.finish()
}

// These are "abababab", "cdcdcdcd" and "dddccc", where the 10 was 11.
test "it also trusts a block that says it has no code" {
  var decoder = given_hex("08 11 03 20 00 41 01 87 55 08 10 03 30 00 41 01 8F 55 02 0C E0 00")
  expect decoder.next() == copy "abababab".bytes
  expect_skip(edit decoder, 8, :wrong_size)
  expect decoder.next() == copy "bbbaaa".bytes
  decoder.finish()
}

// These are "abababab", "abba", "baab" and "aabb", where the 05 was 02.
test "and a block's size, so it can pass two records as one" {
  var decoder = given_hex("08 11 03 20 00 41 01 87 55 05 08 60 02 08 90 02 08 30 00")
  expect decoder.skip() == 8
  expect_skip(edit decoder, 4, :wrong_size)
  expect decoder.next() == copy "aabb".bytes
  decoder.finish()
}

// These are "ab" 30 times and "abba", but the first block has lost seven bytes of words.
test "a skipped block's code is kept however many of its words were lost" {
  var decoder = given_hex("08 79 03 20 00 41 01 87 55 02 08 60 00")
  expect_skip(edit decoder, 60, :truncated)
  expect decoder.next() == copy "abba".bytes
  decoder.finish()
}

// The first block says that it has 128 symbols, and its code has 64 words.
test "unless it has over eight words for each byte after the number of symbols" {
  var eight_bytes = given_hex("0A 81 02 02 09 4A 09 81 E0 00 10 04 08 00 10 83 00")
  expect_skip(edit eight_bytes, 128, :truncated)
  expect eight_bytes.next() == [u8(0), 1, 2, 3].list()

  var seven_bytes = given_hex("09 81 02 02 09 4A 09 81 E0 00 04 08 00 10 83 00")
  expect_skip(edit seven_bytes, 128, :truncated)
  expect seven_bytes.next() fails :truncated
  expect seven_bytes.skip() == 4
  seven_bytes.finish()
}

test "whatever happened to its words, a skipped block's code serves later blocks" (seed: u32) {
  var rng = random.new(seed)
  size = 2 + rng.below(255)

  // Equal lengths are described by a repeat, so only they can pass eight words for each byte.
  code = if rng.chance(0.5) {
    random_code(edit rng, size, 1 + rng.below(16))
  } else {
    Code.from_lengths(List.filled(size, 8))
  }

  word_count = code.lengths.count(length => length > 0)
  count = word_count + rng.below(2 << rng.below(20))
  symbols = random_symbols(edit rng, code, 1 + rng.below(20))
  reuser = block_with(symbols.size, has_code: false, rest: pack(code, symbols))
  for noise_size in 0..40 {
    rest = describe(code) + List.filled_by(noise_size, _ => u8(rng.below(256)))
    skipped = block_with(count, has_code: true, rest: rest)
    var decoder = given([fresh_fives, skipped, reuser], limits: Limits {})
    expect decoder.next() == fives
    expect decoder.skip() == count
    if word_count <= 8 * rest.size {
      expect decoder.next() == symbols.map(symbol => u8(symbol))
    } else {
      expect decoder.next() fails :truncated
    }
  }
}

test "a damaged code in a block that's too short is still reported as a cut" {
  var decoder = given_hex("08 79 03 3F 00 41 01 87 55 02 08 60 00")
  expect_skip(edit decoder, 60, :truncated)
  expect decoder.next() fails :truncated
}
