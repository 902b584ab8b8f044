// Blocks of 130,000,000 symbols, under limits on memory. It takes 40 s and 2 GB, so the gate
// doesn't run it. Run it with `stet build slow/full_size.stet -o tmp/full_size && tmp/full_size`.

import prefixcode { Decoder, Limits }
import random
import tasks

const count = 130_000_000
const gb = 1 << 30
const widest = Limits { alphabet_size: 1 << 32, max_length: 32 }

fn one_far_id() {
  var symbols = List.filled_by(count, i => u32(i % 8_000_000))
  symbols[0] = u32.max_value()
  stream = prefixcode.encode(symbols, widest, count)
  tasks.isolated(limits: tasks.Limits { memory: gb }, () => {
    if prefixcode.decode<u32>(stream, widest) != symbols { panic("the symbols came back changed") }
    var decoder = Decoder<u32>.new(widest)
    decoder.push(stream)
    if decoder.next() is not some(block) or block != symbols {
      panic("the block came back changed")
    }
  })
}

fn far_apart_ids() {
  var rng = random.new(1)
  symbols = List.filled_by(count, _ => u32(1000 * rng.below(4_000_000)))
  stream = tasks.isolated(limits: tasks.Limits { memory: 2 * gb }, () => {
    prefixcode.encode(symbols, widest, count)
  })

  if prefixcode.decode<u32>(stream, widest) != symbols { panic("far-apart ids came back changed") }
}

fn main() {
  one_far_id()
  far_apart_ids()
}
