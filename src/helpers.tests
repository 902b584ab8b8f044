// Writes and reads streams for the tests of several modules.

import codec
import leb128
import ./damaged { Damaged }
import ./decoder { Decoder, UnreadBlock }
import ./encoder { Encoder }
import ./limits { Limits }
import ./presets { Presets }
import ./symbol { Symbol }

// The stream that an Encoder writes for these blocks.
pub fn encoded<S: Symbol>(
  blocks: [List<S>],
  limits: Limits = Limits {},
  presets: Presets = Presets.empty(),
) -> List<u8> {
  var encoder = Encoder(limits, presets), stream = List<u8>()
  for block in blocks { stream.extend(encoder.block(block)) }
  stream + encoder.finish()
}

// The blocks that a Decoder reads, if it's pushed the whole stream in chunks.
pub fn decoded<S: Symbol>(
  stream: [u8],
  limits: Limits = Limits {},
  presets: Presets = Presets.empty(),
  chunk_size: Int = 1 << 20,
) -> List<List<S>> fails Damaged {
  var decoder = Decoder<S>.new(limits, presets), blocks = List<List<S>>()
  for chunk in stream.chunks(chunk_size) {
    decoder.push(chunk)
    while decoder.next() is some(block) { blocks.push(block) }
  }

  decoder.finish() catch UnreadBlock(_) { panic("every block was read") }
  blocks
}

pub fn varint(number: u64) -> List<u8> {
  var bytes = List<u8>()
  leb128.put(edit bytes, number)
  bytes
}

// A block whose head says that it has `count` symbols, whatever the rest of it is.
pub fn block_with(count: Int, has_code: Bool, rest: [u8]) -> List<u8> {
  body = varint(u64(2 * count + Int(has_code))) + rest
  varint(u64(body.size)) + body
}

// Turns pairs of hex digits into bytes, and ignores spaces.
pub fn from_hex(hex: Str) -> List<u8> {
  codec.from_hex(hex.replace(" ", "")) else panic("that isn't hex")
}
