// Streams with presets, as a user sees them.

import /prefixcode {
  Code, Decoder, Encoder, Limits, Preset, Presets, TooManySymbols, UnknownSymbol, UnreadBlock,
  decode, encode,
}
import ./samples { preset_p, preset_q }

const eight = Limits { alphabet_size: 8 }
const message: List<u8> = [0, 1, 0, 2, 0, 1, 0, 3]
const message_with_p: List<u8> = [0x07, 0x11, 0xb3, 0x46, 0x30, 0xa0, 0x4c, 0x9c, 0x00]

const five_blocks: List<List<u8>> = [
  message,
  message,
  [7, 6, 7, 5, 7, 6, 7, 4],
  List.filled(40, u8(5)),
  message,
]

// They take P, reuse it, take Q, have a fresh code and take P again.
const five_encoded: List<List<u8>> = [
  [0x07, 0x11, 0xb3, 0x46, 0x30, 0xa0, 0x4c, 0x9c],
  [0x03, 0x10, 0x4c, 0x9c],
  [0x07, 0x11, 0xf6, 0xcb, 0x3a, 0x41, 0x4c, 0x9c],
  [0x0a, 0x51, 0x38, 0x00, 0x41, 0x16, 0x00, 0x00, 0x00, 0x00, 0x00],
  [0x07, 0x11, 0xb3, 0x46, 0x30, 0xa0, 0x4c, 0x9c],
]

const five_stream: List<u8> = five_encoded.flatten() + [0]

// Prepares a list that's spelled with the letters P and Q.
fn listed(letters: Str) -> Presets {
  Presets(letters.bytes.map(letter => if letter == 'P' { preset_p() } else { preset_q() }), eight)
}

test "a preset is found by its id, wherever it is in the list" {
  presets = listed(each("P", "QP", "PQ", "PP"))
  expect decode<u8>(message_with_p, eight, presets) == message
}

test "blocks that switch codes come back, a byte at a time or all at once" {
  var decoder = Decoder<u8>.new(eight, listed("QP")), blocks = List<List<u8>>()
  for byte in five_stream {
    decoder.push([byte])
    while decoder.next() is some(block) { blocks.push(block) }
  }

  decoder.finish()
  expect blocks == five_blocks
  expect decode<u8>(five_stream, eight, listed("QP")) == five_blocks.flatten()
}

test "an unknown preset is refused with its id, after the blocks before it" {
  var decoder = Decoder<u8>.new(eight, listed("P"))
  decoder.push(five_stream)
  for _ in 0..2 { expect decoder.next() == message }
  for _ in 0..2 { expect decoder.next() fails :unknown_preset(0xf6cb_3a41) }
  expect decoder.finish() fails UnreadBlock {}
  expect decode<u8>(five_stream, eight) fails :unknown_preset(0xb346_30a0)
}

test "a block that's too large is refused before its id is looked at" {
  expect decode<u8>(five_stream, Limits { ..eight, max_block_size: 7 }) fails :block_too_large
}

test "an unknown preset is reported even if the block is too short for its symbols" {
  stream: List<u8> = [0x05, 0x7f, 0xb3, 0x46, 0x30, 0xa0, 0x00]
  expect decode<u8>(stream, eight) fails :unknown_preset(0xb346_30a0)
  expect decode<u8>(stream, eight, listed("P")) fails :truncated
}

test "a block that ends inside its id ends too soon" {
  presets = listed(each("P", ""))
  expect decode<u8>([0x04, 0x11, 0xb3, 0x46, 0x30, 0x00], eight, presets) fails :truncated
  expect decode<u8>([0x02, 0x11, 0xb3, 0x00], eight, presets) fails :truncated
}

test "a list that was prepared for looser limits doesn't take a decoder past its own" {
  expect decode<u8>(
    message_with_p,
    Limits { alphabet_size: 7 },
    listed("P"),
  ) fails :alphabet_too_large
  expect decode<u8>(message_with_p, Limits { max_length: 6 }, listed("P")) fails :word_too_long
}

test "a block that names a preset with no words is refused" {
  empty = Preset(Code.empty())
  stream = concat([[0x06, 0x03], empty.id.be_bytes(), [0x00, 0x00]])
  expect decode<u8>(stream, eight, Presets([empty])) fails :unknown_word
}

test "a message takes a preset if that's cheapest" {
  expect encode(message, eight, presets: listed(each("P", "PP", "QP"))) == message_with_p
}

test "a message that takes no preset has the bytes that it has with no list" {
  fresh: List<u8> = [0x08, 0x11, 0x28, 0x04, 0x02, 0x46, 0xc0, 0x4c, 0x9c, 0x00]
  expect encode(message, eight) == fresh
  for code in [Code.from_lengths([1, 2, 2]), Code.empty()] {
    expect encode(message, eight, presets: Presets([Preset(code)], eight)) == fresh
  }

  expect encode(List.filled(8, u8(7)), eight, presets: listed("P"))
    == [0x07, 0x11, 0x12, 0x00, 0x10, 0x47, 0x80, 0x00, 0x00]
}

test "each block takes the cheapest of its three choices" {
  var encoder = Encoder(eight, listed("PQ"))
  for at, block in five_blocks { expect encoder.block(block) == five_encoded[at] }
  expect encoder.finish() == [0]
}

test "a tie between a preset and a fresh code goes to the preset" {
  expect encode([u8(2), 6], eight, presets: listed("P"))
    == [0x07, 0x05, 0xb3, 0x46, 0x30, 0xa0, 0xdf, 0x80, 0x00]
}

test "a tie among presets goes to the earlier" {
  expect encode([u8(0), 7], eight, presets: listed("PQ"))
    == [0x06, 0x05, 0xb3, 0x46, 0x30, 0xa0, 0x7f, 0x00]
  expect encode([u8(0), 7], eight, presets: listed("QP"))
    == [0x06, 0x05, 0xf6, 0xcb, 0x3a, 0x41, 0xfc, 0x00]
}

test "a tie between the previous code and a preset goes to the previous code" {
  var encoder = Encoder(eight, listed("PQ"))
  _ = encoder.block(message)
  expect encoder.block([u8(7), 7, 7, 7, 7, 4, 4])
    == [0x07, 0x0e, 0xff, 0xff, 0xff, 0xff, 0xfe, 0xf0]
}

test "an encoder passes over a preset that's beyond its own limits" {
  limits = each(Limits { alphabet_size: 7 }, Limits { max_length: 6 })
  expect encode(message, limits, presets: listed("P")) == encode(message, limits)
}

test "a preset doesn't save a block that's refused, and stays the previous code after one" {
  limits = Limits { alphabet_size: 4, max_length: 1 }
  expect encode([u8(0), 7], limits, presets: listed("P")) fails UnknownSymbol { number: 7 }
  expect encode(message, limits, presets: listed("P")) fails TooManySymbols { .. }

  var encoder = Encoder(eight, listed("P"))
  _ = encoder.block(message)
  expect encoder.block([u8(8)]) fails UnknownSymbol { number: 8 }
  expect encoder.block(message) == five_encoded[1]
}

test "short messages take a preset of 65,536 words" {
  set_time_limit(120s)
  limits = Limits { alphabet_size: 65_536, max_length: 20 }
  preset = Preset.train<u16>([], limits)
  expect preset == Preset(Code.from_lengths(List.filled(65_536, 16)))
  presets = Presets([preset], limits)
  for k in 0..2000 {
    symbols = List.filled_by(10, i => u16((31 * k + 977 * i) % 65_536))
    stream = encode(symbols, limits, presets: presets)

    // Each symbol is its own word.
    words = symbols.flat_map(symbol => symbol.be_bytes().list())
    expect stream.size == 27 and stream == concat([[25, 21], preset.id.be_bytes(), words, [0]])
    expect decode<u16>(stream, limits, presets) == symbols
  }
}
