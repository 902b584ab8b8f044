// Times blocks that reuse a large code or take a large preset, which a plain test can't do. Each
// time is compared with another from the same run, so a slow machine passes too.

import prefixcode { Code, Decoder, Encoder, Length, Limits, Preset, Presets, Symbol }
import random

// The blocks are timed in stretches that are too short to be interrupted often, and each counts for
// its best try. So a busy machine passes as well.
const stretches = 25
const tries = 5

// A block may take this many times as long as the one that it's compared with. Searching a large
// code makes it up to 4, or 10 if other programs share the cache. Work for each word of the code
// makes it hundreds.
const max_slowdown = 30

// Lowers each stretch's best time to what `run` now takes over its blocks.
fn time_stretches<S: Symbol, E>(edit best: [Duration], blocks: [List<S>], run: fn([S]) fails E)
    fails E {
  for at, edit time in best {
    start = Clock.monotonic()
    for block in blocks[at * blocks.size / stretches..(at + 1) * blocks.size / stretches] {
      run(block)
    }

    time = min(time, Clock.monotonic() - start)
  }
}

fn total(times: [Duration]) -> Duration {
  var sum = 0s
  for time in times { sum += time }
  sum
}

// Returns how long an Encoder takes over the blocks, after it has been given `first`.
fn time_after<S: Symbol>(first: [S], blocks: [List<S>], limits: Limits) -> Duration {
  var best = [1h; stretches]
  for _ in 0..tries {
    var encoder = Encoder(limits)
    _ = encoder.block(first)
    time_stretches(edit best, blocks, block => { _ = encoder.block(block) })
  }

  total(best)
}

fn time_updates(word_count: Int) -> Duration {
  first = List.filled_by(262_144, i => u16(i % word_count))
  updates = List.filled_by(2000, k => List.filled_by(10, i => u16((31 * k + 977 * i) % word_count)))
  time_after(first, updates, Limits { alphabet_size: 65_536, max_length: 20 })
}

fn short_updates() {
  (small, large) = (time_updates(256), time_updates(65_536))
  Console.print("updates take {small} with 256 words, and {large} with 65,536")
  if large > small * max_slowdown { panic("a large code slowed short blocks down") }
}

// Returns how long the blocks take if each is the first of a stream, and so has only its own
// symbols to depend on.
fn time_alone(blocks: [List<u32>], limits: Limits) -> Duration {
  var best = [1h; stretches]
  for _ in 0..tries {
    time_stretches(edit best, blocks, block => {
      var encoder = Encoder(limits)
      _ = encoder.block(block)
    })
  }

  total(best)
}

// Draws a large code, whose symbols are about `gap` apart, and blocks of up to `most` symbols.
fn drawn_blocks(edit rng: random.Rng, gap: Int, most: Int) {
  first = List.filled_by(100_000 + rng.below(30_000), i => u32(i * gap + rng.below(gap)))
  limits = Limits { alphabet_size: first.size * gap, max_length: 17 + rng.below(16) }
  blocks = List.filled_by(50 + 5000 / most, _ => {
    List.filled_by(1 + rng.below(most), _ => first[rng.below(first.size)])
  })

  (alone, after) = (time_alone(blocks, limits), time_after(first, blocks, limits))
  Console.print("gap {gap}, up to {most} symbols: {alone} alone, and {after} after a large code")
  if after > alone * max_slowdown { panic("a block's time depended on the code before it") }
}

// Each message is its own stream, of two blocks of 10 symbols. They take two presets in turn, which
// have `word_count` words each. Returns how long they take to encode, and to decode in both ways.
fn time_messages(word_count: Int) -> (Duration, Duration) {
  limits = Limits { alphabet_size: 1 << 17, max_length: 20 }
  list = [0, 65_536].map(start => {
    var lengths = List<Length>.filled(start, 0)
    lengths.grow_by(word_count, (word_count - 1).bit_width())
    Preset(Code.from_lengths(lengths))
  })

  presets = Presets(list, limits)
  messages = List.filled_by(2000, k => {
    List.filled_by(20, i => u32((31 * k + 977 * i) % word_count + i / 10 * 65_536))
  })

  streams = messages.map(message => prefixcode.encode(message, limits, 10, presets))
  if not streams.all(stream => list.all(preset => stream.contains(preset.id.be_bytes()))) {
    panic("each message should take both presets")
  }

  var encoding = [1h; stretches], decoding = [1h; stretches]
  for _ in 0..tries {
    time_stretches(edit encoding, messages, message => {
      _ = prefixcode.encode(message, limits, 10, presets)
    })

    time_stretches(edit decoding, streams, stream => {
      var decoder = Decoder<u32>.new(limits, presets), symbols = List<u32>()
      decoder.push(stream)
      while decoder.next() is some(block) { symbols.extend(block) }
      if prefixcode.decode<u32>(stream, limits, presets) != symbols { panic("the decoders differ") }
    })
  }

  (total(encoding), total(decoding))
}

fn short_messages() {
  (small, large) = (time_messages(256), time_messages(65_536))
  Console.print("messages take {small} with presets of 256 words, and {large} with 65,536")
  if large.0 > small.0 * max_slowdown or large.1 > small.1 * max_slowdown {
    panic("large presets slowed short messages down")
  }
}

fn main() {
  var rng = random.new(1)
  for gap in [1, 5, 100, 30_000] {
    for most in [1, 10, 100, 1000] { drawn_blocks(edit rng, gap, most) }
  }

  short_updates()
  short_messages()
}
