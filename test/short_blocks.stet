// Times blocks that reuse a large code, which a plain test can't do. Each time is compared with
// another from the same run, and is the best of several, so a slow or busy machine passes too.

import prefixcode { Encoder, Limits, Symbol }

const tries = 5

// A block may take this many times as long as the one that it's compared with. Work for each word
// of the code makes it hundreds.
const max_slowdown = 10

// Returns how long an Encoder takes over the blocks, after it has been given `first`.
fn time_after<S: Symbol>(first: [S], blocks: [List<S>], limits: Limits) -> Duration {
  var best = 1h
  for _ in 0..tries {
    var encoder = Encoder(limits)
    _ = encoder.block(first)
    start = Clock.monotonic()
    for block in blocks { _ = encoder.block(block) }
    best = min(best, Clock.monotonic() - start)
  }

  best
}

fn time_updates(word_count: Int) -> Duration {
  first = List.filled_by(262_144, i => u16(i % word_count))
  updates = List.filled_by(2000, k => List.filled_by(10, i => u16((31 * k + 977 * i) % word_count)))
  time_after(first, updates, Limits { alphabet_size: 65_536, max_length: 20 })
}

fn short_updates() {
  (small, large) = (time_updates(256), time_updates(65_536))
  Console.print("updates take {small} with 256 words, and {large} with 65,536")
  if large > small * max_slowdown { panic("a large code slowed short blocks down") }
}

fn main() { short_updates() }
