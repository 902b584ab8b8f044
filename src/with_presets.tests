// Streams with presets, as a user sees them.

import /prefixcode { Code, Decoder, Limits, Preset, Presets, UnreadBlock, decode }
import ./samples { preset_p, preset_q }

const eight = Limits { alphabet_size: 8 }
const message: List<u8> = [0, 1, 0, 2, 0, 1, 0, 3]
const message_with_p: List<u8> = [0x07, 0x11, 0xb3, 0x46, 0x30, 0xa0, 0x4c, 0x9c, 0x00]

const five_blocks: List<List<u8>> = [
  message,
  message,
  [7, 6, 7, 5, 7, 6, 7, 4],
  List.filled(40, u8(5)),
  message,
]

// They take P, reuse it, take Q, have a fresh code and take P again.
const five_encoded: List<List<u8>> = [
  [0x07, 0x11, 0xb3, 0x46, 0x30, 0xa0, 0x4c, 0x9c],
  [0x03, 0x10, 0x4c, 0x9c],
  [0x07, 0x11, 0xf6, 0xcb, 0x3a, 0x41, 0x4c, 0x9c],
  [0x0a, 0x51, 0x38, 0x00, 0x41, 0x16, 0x00, 0x00, 0x00, 0x00, 0x00],
  [0x07, 0x11, 0xb3, 0x46, 0x30, 0xa0, 0x4c, 0x9c],
]

const five_stream: List<u8> = five_encoded.flatten() + [0]

// Prepares a list that's spelled with the letters P and Q.
fn listed(letters: Str) -> Presets {
  Presets(letters.bytes.map(letter => if letter == 'P' { preset_p() } else { preset_q() }), eight)
}

test "a preset is found by its id, wherever it is in the list" {
  presets = listed(each("P", "QP", "PQ", "PP"))
  expect decode<u8>(message_with_p, eight, presets) == message
}

test "blocks that switch codes come back, a byte at a time or all at once" {
  var decoder = Decoder<u8>.new(eight, listed("QP")), blocks = List<List<u8>>()
  for byte in five_stream {
    decoder.push([byte])
    while decoder.next() is some(block) { blocks.push(block) }
  }

  decoder.finish()
  expect blocks == five_blocks
  expect decode<u8>(five_stream, eight, listed("QP")) == five_blocks.flatten()
}

test "an unknown preset is refused with its id, after the blocks before it" {
  var decoder = Decoder<u8>.new(eight, listed("P"))
  decoder.push(five_stream)
  for _ in 0..2 { expect decoder.next() == message }
  for _ in 0..2 { expect decoder.next() fails :unknown_preset(0xf6cb_3a41) }
  expect decoder.finish() fails UnreadBlock {}
  expect decode<u8>(five_stream, eight) fails :unknown_preset(0xb346_30a0)
}

test "a block that's too large is refused before its id is looked at" {
  expect decode<u8>(five_stream, Limits { ..eight, max_block_size: 7 }) fails :block_too_large
}

test "an unknown preset is reported even if the block is too short for its symbols" {
  stream: List<u8> = [0x05, 0x7f, 0xb3, 0x46, 0x30, 0xa0, 0x00]
  expect decode<u8>(stream, eight) fails :unknown_preset(0xb346_30a0)
  expect decode<u8>(stream, eight, listed("P")) fails :truncated
}

test "a block that ends inside its id ends too soon" {
  presets = listed(each("P", ""))
  expect decode<u8>([0x04, 0x11, 0xb3, 0x46, 0x30, 0x00], eight, presets) fails :truncated
  expect decode<u8>([0x02, 0x11, 0xb3, 0x00], eight, presets) fails :truncated
}

test "a list that was prepared for looser limits doesn't take a decoder past its own" {
  expect decode<u8>(
    message_with_p,
    Limits { alphabet_size: 7 },
    listed("P"),
  ) fails :alphabet_too_large
  expect decode<u8>(message_with_p, Limits { max_length: 6 }, listed("P")) fails :word_too_long
}

test "a block that names a preset with no words is refused" {
  empty = Preset(Code.empty())
  stream = concat([[0x06, 0x03], empty.id.be_bytes(), [0x00, 0x00]])
  expect decode<u8>(stream, eight, Presets([empty])) fails :unknown_word
}
