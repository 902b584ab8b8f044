// Times blocks that reuse a large code, which a plain test can't do. Each time is compared with
// another from the same run, so a slow machine passes too.

import prefixcode { Encoder, Limits, Symbol }
import random

// The blocks are timed in stretches that are too short to be interrupted often, and each counts for
// its best try. So a busy machine passes as well.
const stretches = 25
const tries = 5

// A block may take this many times as long as the one that it's compared with. Searching a large
// code makes it up to 4, or 10 if other programs share the cache. Work for each word of the code
// makes it hundreds.
const max_slowdown = 30

// Lowers each stretch's best time to what `run` now takes over its blocks.
fn time_stretches<S: Symbol, E>(edit best: [Duration], blocks: [List<S>], run: fn([S]) fails E)
    fails E {
  for at, edit time in best {
    start = Clock.monotonic()
    for block in blocks[at * blocks.size / stretches..(at + 1) * blocks.size / stretches] {
      run(block)
    }

    time = min(time, Clock.monotonic() - start)
  }
}

fn total(times: [Duration]) -> Duration {
  var sum = 0s
  for time in times { sum += time }
  sum
}

// Returns how long an Encoder takes over the blocks, after it has been given `first`.
fn time_after<S: Symbol>(first: [S], blocks: [List<S>], limits: Limits) -> Duration {
  var best = [1h; stretches]
  for _ in 0..tries {
    var encoder = Encoder(limits)
    _ = encoder.block(first)
    time_stretches(edit best, blocks, block => { _ = encoder.block(block) })
  }

  total(best)
}

fn time_updates(word_count: Int) -> Duration {
  first = List.filled_by(262_144, i => u16(i % word_count))
  updates = List.filled_by(2000, k => List.filled_by(10, i => u16((31 * k + 977 * i) % word_count)))
  time_after(first, updates, Limits { alphabet_size: 65_536, max_length: 20 })
}

fn short_updates() {
  (small, large) = (time_updates(256), time_updates(65_536))
  Console.print("updates take {small} with 256 words, and {large} with 65,536")
  if large > small * max_slowdown { panic("a large code slowed short blocks down") }
}

// Returns how long the blocks take if each is the first of a stream, and so has only its own
// symbols to depend on.
fn time_alone(blocks: [List<u32>], limits: Limits) -> Duration {
  var best = [1h; stretches]
  for _ in 0..tries {
    time_stretches(edit best, blocks, block => {
      var encoder = Encoder(limits)
      _ = encoder.block(block)
    })
  }

  total(best)
}

// Draws a large code, whose symbols are about `gap` apart, and blocks of up to `most` symbols.
fn drawn_blocks(edit rng: random.Rng, gap: Int, most: Int) {
  first = List.filled_by(100_000 + rng.below(30_000), i => u32(i * gap + rng.below(gap)))
  limits = Limits { alphabet_size: first.size * gap, max_length: 17 + rng.below(16) }
  blocks = List.filled_by(50 + 5000 / most, _ => {
    List.filled_by(1 + rng.below(most), _ => first[rng.below(first.size)])
  })

  (alone, after) = (time_alone(blocks, limits), time_after(first, blocks, limits))
  Console.print("gap {gap}, up to {most} symbols: {alone} alone, and {after} after a large code")
  if after > alone * max_slowdown { panic("a block's time depended on the code before it") }
}

fn main() {
  var rng = random.new(1)
  for gap in [1, 5, 100, 30_000] {
    for most in [1, 10, 100, 1000] { drawn_blocks(edit rng, gap, most) }
  }

  short_updates()
}
