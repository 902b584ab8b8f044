// Compares whole streams with the plain version's, whether they're sound or damaged.

import leb128
import random
import /prefixcode { Code, Decoder, Limits, Symbol, decode, describe, encode, pack }
import ./fixtures { end }
import ./helpers { block_with, decoded, encoded }
import ./plain { PlainBlock, outcome, plain_block, plain_decode, plain_encode, plain_read_last }
import ./samples {
  codes_and_symbols, prepared, random_block, random_code, random_symbols, with_damage,
}

fn expect_same_reading<S: Symbol + Equal>(stream: [u8], limits: Limits, codes: [Code] = []) {
  presets = prepared(codes)
  expected = outcome(() => plain_decode<S>(stream, limits, codes))
  expect outcome(() => decode<S>(stream, limits, presets)) == expected
  expect outcome(() => decoded<S>(stream, limits, presets, 1000).flatten()) == expected
}

fn random_limits(edit rng: random.Rng) -> Limits {
  alphabet_size = [3, 100, 256, 256, 256, 257, 3000][rng.below(7)]
  tightest = (alphabet_size - 1).bit_width()
  Limits { alphabet_size, max_length: min(tightest + rng.below(2 << rng.below(5)), 32) }
}

fn expect_same_streams(edit rng: random.Rng, block_size: Int, parts: Int, damages: Int) {
  limits = random_limits(edit rng)
  var symbols = List<u32>()
  for _ in 0..parts {
    symbols.extend(random_block(edit rng, limits.alphabet_size, rng.below(3 * block_size)))
  }

  blocks = symbols.chunks(block_size).map(block => block.list())
  stream = plain_encode(blocks, limits)
  expect encode(symbols, limits, block_size) == stream
  expect encoded(blocks, limits) == stream

  expect decode<u32>(stream, limits) == symbols
  expect_same_reading<u8>(stream, limits)
  for _ in 0..damages {
    expect_same_reading<u16>(with_damage(edit rng, stream), limits)
  }
}

test "streams of short blocks match the plain version" (seed: u32) {
  var rng = random.new(seed)
  expect_same_streams(edit rng, 1 + rng.below(2 << rng.below(9)), 2, 8)
}

// Which code a block gets, and how its words are found, depends on the blocks before it.
test "so do an Encoder's, when short and long blocks share their codes" (seed: u32) {
  var rng = random.new(seed)
  limits = Limits { alphabet_size: [256, 3000, 20_000][rng.below(3)] }
  var blocks = List<List<u32>>(), pool = List<u32>()
  for at in 0..8 {
    count = 1 + rng.below(2 << rng.below(11))
    is_new = at == 0 or rng.chance(0.2)
    if is_new {
      pool = List.filled_by(count, _ => u32(rng.below(limits.alphabet_size)))
    }

    block = if is_new { pool } else { List.filled_by(count, _ => pool[rng.below(pool.size)]) }
    blocks.push(block)
  }

  expect encoded(blocks, limits) == plain_encode(blocks, limits)
}

test "so do those whose blocks are near a decoder's limit" (seed: u32) {
  var rng = random.new(seed)
  limits = Limits { ..random_limits(edit rng), max_block_size: 1 + rng.below(2 << rng.below(8)) }
  blocks = List.filled_by(4, _ => {
    random_block(edit rng, limits.alphabet_size, limits.max_block_size + 1 - rng.below(3))
  })

  stream = plain_encode(blocks, limits)
  expect outcome(() => decode<u32>(stream, limits))
    == if blocks.any(block => block.size > limits.max_block_size) {
      :refused(:block_too_large)
    } else {
      :returned(blocks.flatten())
    }

  expect_same_reading<u32>(stream, limits)
  for _ in 0..8 {
    expect_same_reading<u16>(with_damage(edit rng, stream), limits)
  }
}

test "streams of blocks near the size for lanes match the plain version" {
  var rng = random.new(each(0..12))
  expect_same_streams(edit rng, each(1500, 2047, 2048, 2051), 1, 4)
}

test "streams of long blocks match the plain version" {
  set_time_limit(120s)
  var rng = random.new(each(0..12))
  expect_same_streams(edit rng, 17_001, 1, 2)
}

test "so do those whose bytes are their own words" {
  var rng = random.new(each(0..4))
  symbols = List.filled_by(each(300, 2048, 2051), i => u32(i * 7 % 256))
  stream = plain_encode([symbols], Limits {})
  expect encode(symbols) == stream and decode<u32>(stream) == symbols
  for _ in 0..20 {
    expect_same_reading<u8>(with_damage(edit rng, stream), Limits {})
  }
}

test "a fresh code is read only if its block has a symbol for each word" (seed: u32) {
  var rng = random.new(seed)
  shuffled = random_code(edit rng, 2 + rng.below(600), 1 + rng.below(32))

  // Sorted lengths are described by repeats, which take the fewest bytes for each word.
  code = if rng.chance(0.5) { shuffled } else { Code.from_lengths(shuffled.lengths.sorted()) }
  word_count = code.lengths.count(length => length > 0)
  limits = Limits { alphabet_size: code.lengths.size, max_length: 32 }
  for count in [1 + rng.below(word_count), word_count - 1, word_count, word_count + 1] {
    symbols = random_symbols(edit rng, code, count)
    rest = describe(code) + pack(code, symbols)
    stream = block_with(count, has_code: true, rest: rest) + end
    expect outcome(() => decode<u32>(stream, limits))
      == if word_count <= count { :returned(symbols) } else { :refused(:bad_description) }
    expect_same_reading<u32>(stream, limits)
    expect_same_reading<u32>(with_damage(edit rng, stream), limits)

    // A false count doesn't buy a larger code.
    inflated = block_with(8 * stream.size, has_code: true, rest: rest) + end
    expect decode<u32>(inflated, limits) fails :truncated
  }
}

fn expect_same_with_presets(edit rng: random.Rng, limits: Limits, block_size: Int) {
  var (codes, symbols) = codes_and_symbols(edit rng, limits, 3 * block_size)
  stream = plain_encode(symbols.chunks(block_size).map(block => block.list()), limits, codes)
  expect encode(symbols, limits, block_size, prepared(codes)) == stream

  // The decoder's list is in another order, and has another preset too.
  codes.push(random_code(edit rng, 9, 8))
  rng.shuffle(edit codes)
  expect decode<u32>(stream, limits, prepared(codes)) == symbols
  expect_same_reading<u8>(stream, limits, codes)
  for _ in 0..3 {
    expect_same_reading<u16>(with_damage(edit rng, stream), limits, codes)
  }

  // Now it may lack a preset, or have one that's beyond its limits.
  expect_same_reading<u16>(stream, limits, codes[1..])
  expect_same_reading<u16>(stream, random_limits(edit rng), codes)
}

test "streams with presets match the plain version" (seed: u32) {
  set_time_limit(120s)
  var rng = random.new(seed)
  limits = Limits { alphabet_size: [3, 8, 100, 257][rng.below(4)], max_length: 9 + rng.below(8) }
  expect_same_with_presets(edit rng, limits, 1 + rng.below(2 << rng.below(8)))
}

test "so do those whose blocks have lanes" {
  set_time_limit(120s)
  var rng = random.new(each(0..6))
  limits = Limits { alphabet_size: each(256, 3000) }
  expect_same_with_presets(edit rng, limits, 2051)
}

test "presets never make a message of one block larger" (seed: u32) {
  var rng = random.new(seed)
  limits = random_limits(edit rng)
  (codes, symbols) = codes_and_symbols(edit rng, limits, 300)
  presets = prepared(codes)
  for message in symbols.chunks(1 + rng.below(2 << rng.below(8))).list().first_items(20) {
    expect encode(message, limits, presets: presets).size <= encode(message, limits).size
  }
}

// Pushes the stream in chunks, and reads or skips at random after each.
fn expect_same_skipping(edit rng: random.Rng, stream: [u8], limits: Limits, codes: [Code]) {
  var decoder = Decoder<u16>.new(limits, prepared(codes)), passed = List<PlainBlock>()
  var pushed = 0, position = 0
  for chunk in stream.chunks(1 + rng.below(2 << rng.below(12))) {
    decoder.push(chunk)
    pushed += chunk.size
    loop {
      match outcome(() => plain_block(stream[..pushed], edit position, limits)) {
        :returned(some(block)) => {
          passed.push(block)
          if rng.chance(0.5) {
            expected = outcome(() => some(plain_read_last<u16>(passed, limits, codes)))
            expect outcome(() => decoder.next()) == expected
            if expected is :returned(_) { continue }
          }

          expect decoder.skip() == block.count
        }
        :returned(none) => {
          expect decoder.skip() is none and decoder.next() is none
          break
        }
        :refused(damage) => {
          expect outcome(() => decoder.skip()) == :refused(damage)
          expect outcome(() => decoder.next()) == :refused(damage)
          return
        }
      }
    }
  }

  if leb128.read(stream, edit position) == 0 {
    decoder.finish()
  } else {
    expect decoder.finish() fails :truncated
  }
}

test "any mix of skips and reads matches the plain version" (seed: u32) {
  set_time_limit(120s)
  var rng = random.new(seed)
  limits = Limits { alphabet_size: [3, 8, 100, 257][rng.below(4)], max_length: 9 + rng.below(8) }
  block_size = 1 + rng.below(2 << rng.below(8))
  (codes, symbols) = codes_and_symbols(edit rng, limits, 3 * block_size)
  stream = encode(symbols, limits, block_size, prepared(codes))
  expect_same_skipping(edit rng, stream, limits, codes)

  // Now it may lack a preset, have tighter limits or meet damage.
  expect_same_skipping(edit rng, stream, limits, codes.last_items(2))
  expect_same_skipping(edit rng, stream, random_limits(edit rng), codes)
  bounded = Limits { ..limits, max_block_size: block_size }
  for _ in 0..4 {
    expect_same_skipping(edit rng, with_damage(edit rng, stream), bounded, codes)
    expect_same_skipping(edit rng, with_damage(edit rng, stream), limits, codes)
  }
}
