// Times skipping, which a plain test can't do. It's compared with reading in the same run, and
// counts for its best try, so a slow or busy machine passes too.

import prefixcode { Decoder, Encoder, Limits, Symbol }

const block_size = 65_536
const tries = 5

fn stream_of<S: Symbol>(count: Size, limits: Limits, block_at: fn(Int) -> List<S>) -> List<u8> {
  var encoder = Encoder(limits), stream = List<u8>()
  for at in 0..count { stream.extend(encoder.block(block_at(at))) }
  stream + encoder.finish()
}

// Pushes the whole stream, and returns how long `step` takes to get past all of its blocks.
fn time_pass<S: Symbol, E>(
  stream: [u8],
  count: Size,
  limits: Limits,
  step: fn(edit Decoder<S>) -> Int? fails E,
) -> Duration {
  var decoder = Decoder<S>.new(limits)
  decoder.push(stream)
  start = Clock.monotonic()
  for _ in 0..count {
    if step(edit decoder) != block_size { panic("a block had the wrong number of symbols") }
  }

  time = Clock.monotonic() - start
  decoder.finish()
  time
}

fn compare<S: Symbol>(name: Str, stream: [u8], count: Size, limits: Limits) {
  var reading = 1h, skipping = 1h
  for _ in 0..tries {
    reading =
      min(reading, time_pass<S>(stream, count, limits, (edit decoder) => decoder.next()?.size))
    skipping = min(skipping, time_pass<S>(stream, count, limits, (edit decoder) => decoder.skip()))
  }

  Console.print("{name}: reading takes {reading}, and skipping takes {skipping}")
  if skipping * 10 >= reading { panic("skipping should take under a tenth of the time") }
}

fn main() {
  eight = Limits { alphabet_size: 8 }
  block = List.filled_by(block_size, i => u8(i % 8))
  compare<u8>("one small code", stream_of(1000, eight, _ => copy block), 1000, eight)

  // No symbol comes twice, so each block has a fresh code with a word for each of its symbols.
  any_u32 = Limits { alphabet_size: 1 << 32 }
  stream = stream_of(100, any_u32, at => List.filled_by(block_size, i => u32(100 * i + at)))
  compare<u32>("large fresh codes", stream, 100, any_u32)
}
