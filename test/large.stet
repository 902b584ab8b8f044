// Round trips that are too large for a plain test.

import prefixcode { Code, Limits }
import random

// Counts that grow like these make the deepest tree, so the stream has words of all 32 bits.
fn longest_words() {
  var symbols = List<u8>(), count = 1, next = 2
  symbols.push(33)
  symbols.push(34)
  for symbol in 0..33 {
    symbols.grow_by(count, u8(symbol))
    (count, next) = (next, count + next + 1)
  }

  var rng = random.new(1)
  rng.shuffle(edit symbols)
  if Code.from_counts(prefixcode.count_symbols(symbols), 32).longest() != 32 {
    panic("these counts should reach the cap")
  }

  limits = Limits { max_length: 32 }
  encoded = prefixcode.encode(symbols, limits, block_size: symbols.size)
  if prefixcode.decode<u8>(encoded, limits) != symbols { panic("long words came back changed") }
}

fn large_alphabet() {
  var rng = random.new(2)
  symbols = List.filled_by(4_000_000, _ => u32(rng.below(2 << rng.below(20))))
  limits = Limits { alphabet_size: 1 << 20, max_length: 20 }
  encoded = prefixcode.encode(symbols, limits, block_size: 2_000_000)
  if prefixcode.decode<u32>(encoded, limits) != symbols { panic("wide symbols came back changed") }
}

fn main() {
  longest_words()
  large_alphabet()
}
