// Made-up data with about the statistics of the real thing. It's the same on every run.

import random

pub const vocabulary_size = 50_000

// Each kind of data is cut from a sample of this many bytes.
const sample_size = 4 << 20

const letters = "eeeeeeeeeeeetttttttttaaaaaaaaoooooooiiiiiiinnnnnnnsssssshhhhhhrrrrrrddddllllcccuuu"
  + "mmwwffggyyppbvkjxqz"

// Draws a number below `size`, whose chance is about in proportion to 1 / (number + 1).
fn zipf(edit rng: random.Rng, size: Int) -> Int {
  F64(size + 1).pow(rng.float()).to_int_clamped(1, size) - 1
}

fn text(edit rng: random.Rng) -> List<u8> {
  words = List.filled_by(5000, _ => {
    List.filled_by(2 + rng.below(7), _ => letters[rng.below(letters.size)])
  })

  var out = List<u8>()
  while out.size < sample_size {
    start = out.size
    for _ in 0..4 + rng.below(20) {
      out.extend(words[zipf(edit rng, words.size)])
      if rng.chance(0.01) { out.extend(" ({rng.below(2000)})") }
      out.extend(if rng.chance(0.08) { ", " } else { " " })
    }

    out[start] = out[start].upper_ascii()
    out.pop()
    out.extend(if rng.chance(0.2) { ".\n" } else { ". " })
  }

  out
}

// A few opcodes and registers are common, and addresses have small and random bytes.
fn machine_code(edit rng: random.Rng) -> List<u8> {
  var ranked = List.filled_by(256, byte => u8(byte)), out = List<u8>()
  rng.shuffle(edit ranked)
  while out.size < sample_size {
    for _ in 0..2 + rng.below(3) { out.push(ranked[zipf(edit rng, 256)]) }
    if rng.chance(0.25) { out.put_le32(u32.wrap(zipf(edit rng, 1 << 20) - 128)) }
  }

  out
}

fn mostly_zeros(edit rng: random.Rng) -> List<u8> {
  List.filled_by(sample_size, _ => if rng.chance(0.9) { 0 } else { u8(zipf(edit rng, 256)) })
}

fn near_random(edit rng: random.Rng) -> List<u8> {
  List.filled_by(sample_size, _ => u8(rng.below(if rng.chance(0.9) { 256 } else { 16 })))
}

// Changes among the four kinds of data every few hundred KB.
pub fn mixed_bytes(size: Size) -> List<u8> {
  var rng = random.new(size), out = List<u8>()
  samples = [text(edit rng), machine_code(edit rng), mostly_zeros(edit rng), near_random(edit rng)]
  out.reserve_exact(size)
  while out.size < size {
    run = min(100_000 + rng.below(500_000), size - out.size)
    start = rng.below(sample_size - run)
    out.extend(samples[rng.below(4)][start..start + run])
  }

  out
}

pub fn word_numbers(count: Size) -> List<u16> {
  var rng = random.new(count)
  List.filled_by(count, _ => u16(zipf(edit rng, vocabulary_size)))
}

// Texts of 200 to 2,000 bytes.
pub fn messages(count: Size) -> List<List<u8>> {
  var rng = random.new(count)
  sample = text(edit rng)
  List.filled_by(count, _ => {
    start = rng.below(sample_size - 2000)
    copy sample[start..start + 200 + rng.below(1801)]
  })
}
