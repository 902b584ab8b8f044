// Times a compressor's ordinary work. Each stream is encoded once, and decoded three times: whole,
// and twice through a Decoder that's fed 16 KB chunks.
//
// The arguments are the number of repeats, and then any parts to run alone. Times go to the log,
// and the streams' checksums to standard output, so that `stet profile` can compare two builds.

import prefixcode { Decoder, Limits, Symbol }
import ./corpus

const chunk_size = 16_384
const all_parts: List<Text> = ["large", "small", "words", "messages"]

type Timing { encode: Duration = 0s, whole: Duration = 0s, chunked: Duration = 0s }

Timing is Shown {
  fn text(self) -> LogLine {
    "encode {@encode.ms()} ms, whole {@whole.ms()} ms, twice in chunks {@chunked.ms()} ms"
  }
}

fn Timing.total(self) -> Duration { @encode + @whole + @chunked }

fn decode_in_chunks<S: Symbol + Equal>(encoded: [u8], limits: Limits, expected: [S]) {
  var decoder = Decoder<S>.new(limits), at = 0
  for chunk in encoded.chunks(chunk_size) {
    decoder.push(chunk)
    while decoder.next() is some(block) {
      at += block.size
      if block.last() != expected.get(at - 1) { panic("a block came back changed") }
    }
  }

  decoder.finish()
  if at != expected.size { panic("some symbols were lost") }
}

fn run<S: Symbol + Equal>(edit timing: Timing, symbols: [S], limits: Limits, block_size: Int) {
  start = Clock.monotonic()
  encoded = prefixcode.encode(symbols, limits, block_size)
  encoded_at = Clock.monotonic()
  if prefixcode.decode<S>(encoded, limits).last() != symbols.last() { panic("a stream changed") }
  decoded_at = Clock.monotonic()
  for _ in 0..2 { decode_in_chunks(encoded, limits, symbols) }
  timing.encode += encoded_at - start
  timing.whole += decoded_at - encoded_at
  timing.chunked += Clock.monotonic() - decoded_at
}

// Checks every symbol, which the timed runs don't, and returns a checksum of the stream.
fn checksum<S: Symbol + Equal>(symbols: [S], limits: Limits, block_size: Int) -> u64 {
  encoded = prefixcode.encode(symbols, limits, block_size)
  if prefixcode.decode<S>(encoded, limits) != symbols { panic("the symbols came back changed") }
  var sum = u64(encoded.size)
  for at in 0..encoded.size by 8 { sum = (sum *% 1_000_003) +% encoded[at..].load_le64_padded() }
  sum
}

// Returns the time of the quickest repeat.
fn measure<S: Symbol + Equal>(
  name: Str,
  streams: [List<S>],
  limits: Limits,
  block_size: Int,
  repeats: Int,
) -> Duration {
  var best = Timing { encode: 1h }, sum = u64(0)
  for symbols in streams { sum +%= checksum(symbols, limits, block_size) }
  for _ in 0..repeats {
    var timing = Timing {}
    for symbols in streams { run(edit timing, symbols, limits, block_size) }
    if timing.total() < best.total() { best = timing }
  }

  Console.print("{name}: {sum.hex(16)}")
  Log.line("{name}: {best}")
  best.total()
}

fn main() {
  args = Env.args()
  repeats = args.first()?.to_int() else 3
  parts = if args.size > 1 { args[1..].map(arg => "{arg}") } else { all_parts }
  bytes = Limits {}
  words = Limits { alphabet_size: corpus.vocabulary_size, max_length: 20 }
  var total = 0s
  for part in parts {
    total += match part {
      "large" => measure(part, [corpus.mixed_bytes(192 << 20)], bytes, 65_536, repeats)
      "small" => measure(part, [corpus.mixed_bytes(64 << 20)], bytes, 4096, repeats)
      "words" => measure(part, [corpus.word_numbers(32_000_000)], words, 65_536, repeats)
      "messages" => measure(part, corpus.messages(100_000), bytes, 65_536, repeats)
      else => panic("there's no such part")
    }
  }

  Log.line("in all: {total.ms()} ms")
}
