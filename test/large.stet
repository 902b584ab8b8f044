// Round trips that are too large for a plain test.

import prefixcode { Code, Damaged, Decoder, Encoder, Limits, Preset, Presets }
import random

const widest = Limits { alphabet_size: 1 << 32, max_length: 32 }

// Counts that grow like these make the deepest tree, so the stream has words of all 32 bits.
fn longest_words() {
  var symbols = List<u8>(), count = 1, next = 2
  symbols.push(33)
  symbols.push(34)
  for symbol in 0..33 {
    symbols.grow_by(count, u8(symbol))
    (count, next) = (next, count + next + 1)
  }

  var rng = random.new(1)
  rng.shuffle(edit symbols)
  if Code.from_counts(prefixcode.count_symbols(symbols), 32).longest() != 32 {
    panic("these counts should reach the cap")
  }

  limits = Limits { max_length: 32 }
  encoded = prefixcode.encode(symbols, limits, block_size: symbols.size)
  if prefixcode.decode<u8>(encoded, limits) != symbols { panic("long words came back changed") }
}

fn large_alphabet() {
  var rng = random.new(2)
  symbols = List.filled_by(4_000_000, _ => u32(rng.below(2 << rng.below(20))))
  limits = Limits { alphabet_size: 1 << 20, max_length: 20 }
  encoded = prefixcode.encode(symbols, limits, block_size: 2_000_000)
  if prefixcode.decode<u32>(encoded, limits) != symbols { panic("wide symbols came back changed") }
}

// The symbols come from all over a u32, and there are enough blocks to share among threads.
fn widest_alphabet() {
  var rng = random.new(3)
  symbols =
    List.filled_by(2_000_000, _ => u32.max_value() - (u32.wrap(rng.next()) >> rng.below(32)))
  encoded = prefixcode.encode(symbols, widest)
  if prefixcode.decode<u32>(encoded, widest) != symbols {
    panic("scattered symbols came back changed")
  }
}

// A plain test runs parallel loops in order, so only a script has real threads. The data changes
// now and then, so that a part or a batch may start with a fresh code or a reused one.
fn many_blocks(block_size: Int) {
  var rng = random.new(block_size), symbols = List<u8>()
  while symbols.size < 10_000_000 {
    range = 1 + rng.below(256)
    for _ in 0..rng.below(500_000) { symbols.push(u8(rng.below(1 + rng.below(range)))) }
  }

  var encoder = Encoder(), in_order = List<u8>()
  for block in symbols.chunks(block_size) { in_order.extend(encoder.block(block)) }
  in_order.extend(encoder.finish())
  var encoded = prefixcode.encode(symbols, block_size: block_size)
  if encoded != in_order { panic("the threads wrote other bytes than an Encoder") }
  if prefixcode.decode<u8>(encoded) != symbols { panic("many blocks came back changed") }

  // The damage piles up, so later rounds have several failures to choose from.
  for _ in 0..8 {
    encoded[rng.below(encoded.size)..].first_items(40).fill(0xff)
    if damage_found_whole(encoded) != damage_found_in_order(encoded) {
      panic("the threads found other damage than a Decoder")
    }
  }
}

// The threads keep to a limit too, and report a block that's beyond it only if nothing is wrong
// earlier.
fn limited_blocks() {
  var rng = random.new(4)
  symbols = List.filled_by(4_000_000, _ => u8(rng.below(1 + rng.below(256))))
  limits = Limits { max_block_size: 1000 }
  var encoded = prefixcode.encode(symbols, limits)
  if encoded != prefixcode.encode(symbols, block_size: 1000) { panic("a limit changed the bytes") }
  if prefixcode.decode<u8>(encoded, limits) != symbols { panic("limited blocks came back changed") }

  encoded.pop()
  encoded.extend(prefixcode.encode(symbols[..1001]))
  if damage_found_whole(encoded, limits) != Damaged.block_too_large {
    panic("the threads read a block that's too large")
  }

  if damage_found_whole(encoded, Limits { ..limits, max_length: 1 }) != Damaged.word_too_long {
    panic("the threads didn't report the first damage")
  }
}

// The threads share the presets. Most runs suit one of them, and a run may go on for several parts.
fn many_presets(block_size: Int) {
  var rng = random.new(block_size), symbols = List<u8>()
  runs = List.filled_by(
    4,
    kind => List.filled_by(300_000, _ => u8(rng.below(1 + rng.below(64)) + 50 * kind)),
  )
  while symbols.size < 10_000_000 {
    symbols.extend(runs[rng.below(4)].first_items(rng.below(2 << rng.below(19))))
  }

  list = runs[..3].map(run => Preset.train([run]))
  presets = Presets(list)
  var encoder = Encoder(presets: presets), in_order = List<u8>()
  for block in symbols.chunks(block_size) { in_order.extend(encoder.block(block)) }
  in_order.extend(encoder.finish())
  var encoded = prefixcode.encode(symbols, block_size: block_size, presets: presets)
  if encoded != in_order { panic("the threads chose other presets than an Encoder") }
  if prefixcode.decode<u8>(encoded, presets: Presets(list.reversed())) != symbols {
    panic("blocks with presets came back changed")
  }

  for preset in list {
    others = Presets(list.filter(other => other != preset))
    if damage_found_whole(encoded, presets: others) != Damaged.unknown_preset(preset.id) {
      panic("the threads didn't report the preset that's missing")
    }
  }

  for _ in 0..8 {
    encoded[rng.below(encoded.size)..].first_items(40).fill(0xff)
    if damage_found_whole(encoded, presets: presets) != damage_found_in_order(encoded, presets) {
      panic("the threads found other damage than a Decoder with presets")
    }
  }
}

// Each of these short streams describes a word for each of 2^32 symbols. Its table
// would take 50 GB. The first says that it has one symbol, and the second that it has them all.
fn huge_descriptions() {
  description: List<u8> = [
    0, 0, 0, 0, 0x80, 0, 0, 0, 0xff, 0xe0, 0x98, 0, 0, 0, 0x07, 0xff, 0xff, 0xff, 0xe0,
  ]
  one = concat([[24, 3], description, [0, 0, 0, 0, 0]])
  all = concat([[28, 0x81, 0x80, 0x80, 0x80, 0x20], description, [0, 0, 0, 0, 0]])
  if damage_found_whole(one, widest) != Damaged.bad_description
      or damage_found_whole(all, widest) != Damaged.truncated {
    panic("a huge code wasn't refused")
  }
}

fn damage_found_whole(
  encoded: [u8],
  limits: Limits = Limits {},
  presets: Presets = Presets.empty(),
) -> Damaged? {
  _ = prefixcode.decode<u8>(encoded, limits, presets) catch damage { return damage }
  none
}

fn damage_found_in_order(encoded: [u8], presets: Presets = Presets.empty()) -> Damaged? {
  var decoder = Decoder<u8>.new(presets: presets)
  decoder.push(encoded)
  while (decoder.next() catch damage { return damage }) is not none {}
  decoder.finish() catch Damaged(damage) { return damage }
  none
}

fn main() {
  longest_words()
  large_alphabet()
  widest_alphabet()
  huge_descriptions()
  limited_blocks()
  many_blocks(1000)
  many_blocks(65_536)
  many_presets(40)
  many_presets(3000)
}
