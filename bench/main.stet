// Times encoding and decoding on several kinds of data, and checks that each comes back exactly.

import prefixcode { Code, Limits, Symbol }
import random

const count = 32_000_000

fn millions_per_second(time: Duration) -> Text {
  (F64(count) / 1e6 / time.float_seconds()).to_fixed(0)
}

fn measure<S: Symbol + Equal>(name: Str, symbols: [S], limits: Limits, block_size: Int = 65_536) {
  var encoding = 1h, decoding = 1h, size = 0
  for _ in 0..3 {
    start = Clock.monotonic()
    encoded = prefixcode.encode(symbols, limits, block_size)
    middle = Clock.monotonic()
    decoded = prefixcode.decode<S>(encoded, limits)
    decoding = min(decoding, Clock.monotonic() - middle)
    encoding = min(encoding, middle - start)
    size = encoded.size
    if decoded != symbols { panic("the symbols came back changed") }
  }

  bits = (F64(8 * size) / F64(count)).to_fixed(2)
  speeds =
    "encodes {millions_per_second(encoding)} M/s, decodes {millions_per_second(decoding)} M/s"
  Console.print("{name}: {bits} bits a symbol, {speeds}")
}

// Draws a number of up to `width` bits, with about the skew that words have in a text.
fn skewed(edit rng: random.Rng, width: Int) -> Int { rng.below(2 << rng.below(width)) }

fn main() {
  var rng = random.new(1)
  bytes = List.filled_by(count, _ => u8(skewed(edit rng, 8)))
  measure("skewed bytes", bytes, Limits {})
  measure("the same, capped at 11", bytes, Limits { max_length: 11 })
  measure("the same, in blocks of 4,096", bytes, Limits {}, 4096)
  measure("random bytes", rng.bytes(count), Limits {})
  wide = List.filled_by(count, _ => u16(skewed(edit rng, 16)))
  measure("skewed u16s", wide, Limits { alphabet_size: 65_536, max_length: 20 }, 1 << 20)

  counts = List.filled_by(1_000_000, _ => Size(1 + skewed(edit rng, 30)))
  start = Clock.monotonic()
  code = Code.from_counts(counts, 32)
  Console.print("a million words of up to {code.longest()} bits: {Clock.monotonic() - start}")
}
