import random
import /prefixcode { decode, encode }
import ./encoder { Encoder }
import ./format { min_count_for_lanes }
import ./helpers { decoded, encoded, from_hex }
import ./samples { random_block, with_damage }

// It has fresh and reused codes, each with lanes and without.
fn sample_blocks() -> List<List<u8>> {
  var rng = random.new(7)
  long = List.filled_by(min_count_for_lanes + 3, _ => u8(rng.next().trailing_zeros()))
  [long, long[..9].list(), long[3..].list(), copy "abracadabra".bytes]
}

test "blocks come back in chunks of any size, with lanes or without" {
  expect decoded<u8>(encoded(sample_blocks()), chunk_size: each(1, 2, 100, 10_000))
    == sample_blocks()
}

test "a stream that's cut short anywhere is refused, and so is one that goes on" {
  stream = encoded(sample_blocks())
  for size in 0..stream.size { expect decoded<u8>(stream[..size]) fails :truncated }
  expect decoded<u8>(stream + [0], chunk_size: 1) fails :trailing_bytes
}

test "an impossible header is refused" {
  // The first block has no code to reuse.
  expect decoded<u8>([2, 2, 0, 0]) fails :bad_header
  expect decoded<u8>([1, 0x80, 0]) fails :bad_header
  expect decoded<u8>(List.filled(10, u8(0xff))) fails :bad_header
  expect decoded<u8>([9] + List.filled(8, u8(0xff)) + [0x7f, 0]) fails :truncated
}

test "the zero that ends a stream can have needless bytes" {
  stream = List.filled(each(1, 9), u8(0x80)) + [0]
  expect decode<u8>(stream) == [] and decoded<u8>(stream) == []
}

test "a size of over 64 bits is refused by every call" {
  stream = List.filled(9, u8(0x80)) + [2]
  expect decode<u8>(stream) fails :bad_header

  var decoder = Decoder<u8>.new()
  decoder.push(stream)
  expect decoder.next() fails :bad_header
  expect decoder.skip() fails :bad_header
  expect decoder.finish() fails :bad_header
}

// Both words have one bit, but the description says that the longest has three.
test "the cap applies to what a description says, even if no word is that long" {
  stream = from_hex("06 05 60 10 04 00 40 00")
  expect decode<u8>(stream, Limits { max_length: 3 }) == [0, 1]
  expect decode<u8>(stream, Limits { max_length: 2 }) fails :word_too_long
}

test "a block of no symbols is refused, whether its code is fresh or reused" {
  var encoder = Encoder()
  first = encoder.block([u8(0), 1])
  expect decoded<u8>([2, 1, 0b1_0000000, 0]) fails :bad_header
  expect decoded<u8>(first + [1, 0, 0]) fails :bad_header
}

test "a block isn't passed over by mistake, whether it's damaged or just unread" {
  var decoder = Decoder<u8>.new(Limits { max_length: 1 })
  decoder.push(encoded([copy "abc".bytes]))
  expect decoder.finish() fails UnreadBlock {}
  for _ in 0..2 { expect decoder.next() fails :word_too_long }
  expect decoder.finish() fails UnreadBlock {}
}

test "no flipped bit crashes the decoder, or makes a huge output" {
  stream = encoded(sample_blocks())
  bit = u8(1) << each(0..8)
  for at in 0..stream.size {
    blocks = decoded<u8>(flipped(stream, at, bit)) catch Damaged(_) { [] }
    expect blocks.sum(block => block.size) <= 8 * stream.size
  }
}

test "damaged lane starts are refused" {
  stream = encoded([[u8(0), 1].list(), List.filled(2048, u8(1))])
  first = stream.size - 1 - 256 - 7
  expect decoded<u8>(flipped(stream, first, 0x80)) fails :bad_header
  expect decoded<u8>(flipped(stream, first + 1, 0x01)) fails :wrong_size
  expect decoded<u8>(flipped(stream, first + 6, 0x01)) fails :bad_header
}

// Each lane has 512 words, and all but its last two are read before any lane's end is looked at.
// Byte 205 has the last words of the third lane, and a 1 is no word.
test "if lanes are damaged in two ways, the order of reading them chooses the failure" {
  stream = encode(List.filled(2048, u8(0)))
  expect stream.size == 271 and stream[9] == 0x01 and stream[205] == 0x00

  wrong_start = flipped(stream, 9, 0x80)
  expect decode<u8>(wrong_start) fails :wrong_size
  expect decode<u8>(flipped(wrong_start, 205, 0x04)) fails :unknown_word
  expect decode<u8>(flipped(wrong_start, 205, 0x02)) fails :wrong_size
}

fn flipped(stream: [u8], at: Int, bit: u8) -> List<u8> {
  var damaged = copy stream
  damaged[at] ^= bit
  damaged
}

test "whatever it's pushed, a Decoder neither waits for nor returns more than its limit" (
  seed: u32,
) {
  var rng = random.new(seed)
  limit = 1 + rng.below(2 << rng.below(7))
  blocks = List.filled_by(4, _ => random_block(edit rng, 256, 1 + rng.below(limit + 1)))
  noise = List.filled_by(40 * limit + 200, _ => u8(rng.below(256)))
  stream = encoded(blocks)
  feed = stream[..stream.size - 1] + noise

  for input in [with_damage(edit rng, feed), feed, noise] {
    var decoder = Decoder<u8>.new(Limits { max_block_size: limit })
    {
      for chunk in input.chunks(1 + rng.below(20)) {
        decoder.push(chunk)
        while decoder.next() is some(block) { expect block.size <= limit }
        expect decoder.buffer.size - decoder.position <= 16 * limit + 74
      }
    } catch Damaged(_) {}
  }
}
