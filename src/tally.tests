import random
import ./samples { random_block }

// No test could hold a block of 2^32 symbols, so this starts from its counts.
test "counts that don't fit in a u32 are kept" {
  expect occurring_in_huge_block([0, 1 << 32, 0, 5])
    == ([Entry { symbol: 1, length: 0 }, Entry { symbol: 3, length: 0 }], [1 << 32, 5])
}

test "a long block is counted alike in a list and by sorting, whatever its alphabet" {
  var rng = random.new(each(0..3))
  count = default_block_size + 1
  highest = each(0, 255, 256, 2 * count - 1, 2 * count)
  symbols = random_block(edit rng, highest + 1, count - 1) + [u32(highest)]
  expect tally(symbols, each(highest + 1, 1 << 32)) == tally_by_sorting(symbols, 1 << 32)
}

test "a long block's first symbol outside the alphabet is the one that's reported" {
  symbols = List.filled(default_block_size, u32(7)) + [2_000_000, 1_000_000]
  expect tally(symbols, 1_000_000) fails UnknownSymbol { number: 2_000_000 }
}
