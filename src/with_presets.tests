// Streams with presets, as a user sees them.

import /prefixcode {
  Code, Decoder, Encoder, Limits, Preset, Presets, TooManySymbols, UnknownSymbol, UnreadBlock,
  decode, encode,
}
import ./fixtures {
  eight, end, five_blocks, five_encoded, five_stream, listed, low, low_with_p, preset_p,
  presets_with_one_id, reusing,
}
import ./helpers { decoded, from_hex }

test "a preset is found by its id, wherever it is in the list" {
  presets = listed(each("P", "QP", "PQ", "PP"))
  expect decode<u8>(low_with_p + end, eight, presets) == low
}

test "blocks that switch codes come back, a byte at a time or all at once" {
  expect decoded<u8>(five_stream, eight, listed("QP"), chunk_size: 1) == five_blocks
  expect decode<u8>(five_stream, eight, listed("QP")) == five_blocks.flatten()
}

test "an unknown preset is refused with its id, after the blocks before it" {
  var decoder = Decoder<u8>.new(eight, listed("P"))
  decoder.push(five_stream)
  for _ in 0..2 { expect decoder.next() == low }
  for _ in 0..2 { expect decoder.next() fails :unknown_preset(0xf6cb_3a41) }
  expect decoder.finish() fails UnreadBlock {}
  expect decode<u8>(five_stream, eight) fails :unknown_preset(0xb346_30a0)
}

test "a block that's too large is refused before its id is looked at" {
  expect decode<u8>(five_stream, Limits { ..eight, max_block_size: 7 }) fails :block_too_large
}

test "an unknown preset is reported even if the block is too short for its symbols" {
  stream: List<u8> = [0x05, 0x7f, 0xb3, 0x46, 0x30, 0xa0, 0x00]
  expect decode<u8>(stream, eight) fails :unknown_preset(0xb346_30a0)
  expect decode<u8>(stream, eight, listed("P")) fails :truncated
}

test "a block that ends inside its id ends too soon" {
  presets = listed(each("P", ""))
  expect decode<u8>([0x04, 0x11, 0xb3, 0x46, 0x30, 0x00], eight, presets) fails :truncated
  expect decode<u8>([0x02, 0x11, 0xb3, 0x00], eight, presets) fails :truncated
}

test "a list that was prepared for looser limits doesn't take a decoder past its own" {
  expect decode<u8>(
    low_with_p + end,
    Limits { alphabet_size: 7 },
    listed("P"),
  ) fails :alphabet_too_large
  expect decode<u8>(low_with_p + end, Limits { max_length: 6 }, listed("P")) fails :word_too_long
}

test "a preset that's beyond both limits is always refused for its alphabet" {
  tight = Limits { alphabet_size: 7, max_length: 6 }
  expect Presets([preset_p()], tight) fails :outside_alphabet(0xb346_30a0)
  expect Preset.from_description(preset_p().description(), tight) fails :alphabet_too_large
  expect decode<u8>(low_with_p + end, tight, listed("P")) fails :alphabet_too_large
}

test "another preset with the same id gives wrong symbols, and no failure" {
  limits = Limits { alphabet_size: 16 }
  (first, second) = presets_with_one_id()
  expect first.id == second.id

  stream = encode([u8(2), 5, 12, 4, 6, 7, 0, 1], limits, presets: Presets([first], limits))
  expect stream == from_hex("09 11 87 7D 51 95 19 57 9A D8 00")
  expect decode<u8>(stream, limits, Presets([second], limits)) == [2, 9, 7, 0, 4, 12, 1, 5]
}

test "a block that names a preset with no words is refused" {
  empty = Preset(Code.empty())
  stream = concat([[0x06, 0x03], empty.id.be_bytes(), [0x00, 0x00]])
  expect decode<u8>(stream, eight, Presets([empty])) fails :unknown_word
}

test "a message takes a preset if that's cheapest" {
  expect encode(low, eight, presets: listed(each("P", "PP", "QP"))) == low_with_p + end
}

test "a message that takes no preset has the bytes that it has with no list" {
  fresh: List<u8> = [0x08, 0x11, 0x28, 0x04, 0x02, 0x46, 0xc0, 0x4c, 0x9c, 0x00]
  expect encode(low, eight) == fresh
  for code in [Code.from_lengths([1, 2, 2]), Code.empty()] {
    expect encode(low, eight, presets: Presets([Preset(code)], eight)) == fresh
  }

  expect encode(List.filled(8, u8(7)), eight, presets: listed("P"))
    == [0x07, 0x11, 0x12, 0x00, 0x10, 0x47, 0x80, 0x00, 0x00]
}

test "each block takes the cheapest of its three choices" {
  var encoder = Encoder(eight, listed("PQ"))
  for at, block in five_blocks { expect encoder.block(block) == five_encoded[at] }
  expect encoder.finish() == [0]
}

// The preset is cheapest for the first block, and then no one block repays a fresh code.
test "so a preset can enlarge a stream of many blocks" {
  symbols = copy "acgt".repeat(10_000).bytes
  presets = Presets([Preset.train(List.filled(100, copy "she sells sea shells".bytes))])
  expect encode(symbols, block_size: 4).size == 30_009
  expect encode(symbols, block_size: 4, presets: presets).size == 70_005
}

test "a tie between a preset and a fresh code goes to the preset" {
  expect encode([u8(2), 6], eight, presets: listed("P"))
    == [0x07, 0x05, 0xb3, 0x46, 0x30, 0xa0, 0xdf, 0x80, 0x00]
}

test "a tie among presets goes to the earlier" {
  expect encode([u8(0), 7], eight, presets: listed("PQ"))
    == [0x06, 0x05, 0xb3, 0x46, 0x30, 0xa0, 0x7f, 0x00]
  expect encode([u8(0), 7], eight, presets: listed("QP"))
    == [0x06, 0x05, 0xf6, 0xcb, 0x3a, 0x41, 0xfc, 0x00]
}

test "a tie between the previous code and a preset goes to the previous code" {
  var encoder = Encoder(eight, listed("PQ"))
  _ = encoder.block(low)
  expect encoder.block([u8(7), 7, 7, 7, 7, 4, 4])
    == [0x07, 0x0e, 0xff, 0xff, 0xff, 0xff, 0xfe, 0xf0]
}

test "an encoder passes over a preset that's beyond its own limits" {
  limits = each(Limits { alphabet_size: 7 }, Limits { max_length: 6 })
  expect encode(low, limits, presets: listed("P")) == encode(low, limits)
}

test "a preset doesn't save a block that's refused, and stays the previous code after one" {
  limits = Limits { alphabet_size: 4, max_length: 1 }
  expect encode([u8(0), 7], limits, presets: listed("P")) fails UnknownSymbol { number: 7 }
  expect encode(low, limits, presets: listed("P")) fails TooManySymbols { .. }

  var encoder = Encoder(eight, listed("P"))
  _ = encoder.block(low)
  expect encoder.block([u8(8)]) fails UnknownSymbol { number: 8 }
  expect encoder.block(low) == reusing
}

test "short messages take a preset of 65,536 words" {
  set_time_limit(120s)
  limits = Limits { alphabet_size: 65_536, max_length: 20 }
  preset = Preset.train<u16>([], limits)
  expect preset == Preset(Code.from_lengths(List.filled(65_536, 16)))
  presets = Presets([preset], limits)
  for k in 0..2000 {
    symbols = List.filled_by(10, i => u16((31 * k + 977 * i) % 65_536))
    stream = encode(symbols, limits, presets: presets)

    // Each symbol is its own word.
    words = symbols.flat_map(symbol => symbol.be_bytes().list())
    expect stream.size == 27 and stream == concat([[25, 21], preset.id.be_bytes(), words, [0]])
    expect decode<u16>(stream, limits, presets) == symbols
  }
}
