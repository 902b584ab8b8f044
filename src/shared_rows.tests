import random
import ./lengths { best_lengths }

fn expect_same_lengths(counts: [Size], max_length: MaxLength) {
  expected = best_lengths(counts, max_length) catch TooManySymbols(refusal) {
    expect quick_lengths(counts, max_length) fails TooManySymbols { symbol_count, .. }
      and symbol_count == refusal.symbol_count
    return
  }

  expect quick_lengths(counts, max_length).map(length => Int(length)) == expected
}

test "every small list of counts gets the proved lengths" {
  max_length = each(1..=5)
  choices: List<Size> = [0, 1, 2, 3, 5]
  size = each(0..=6)
  for pick in 0..5.pow(size) {
    expect_same_lengths(List.filled_by(size, i => choices[pick / 5.pow(i) % 5]), max_length)
  }
}

test "generated counts get the proved lengths" (counts: List<u32>, max_length: MaxLength) {
  expect_same_lengths(counts.map(count => Size(count)), max_length)
}

// Powers of two tie with packages, and the cap is often binding.
test "uneven counts get the proved lengths under every cap" (seed: u32) {
  var rng = random.new(seed)
  width = 1 + rng.below(1 + rng.below(46))
  has_ties = rng.chance(0.5)
  counts = List.filled_by(rng.below(2 << rng.below(8)), _ => {
    power = 1 << rng.below(width)
    Size(if has_ties { power } else { rng.below(2 * power) })
  })

  for max_length in 1..=32 { expect_same_lengths(counts, max_length) }
}

test "a large alphabet gets the proved lengths" {
  var rng = random.new(1)
  counts = List.filled_by(5000, rank => Size(rng.below(2 + 100_000 / (1 + rank))))
  expect_same_lengths(counts, each(12, 13, 16, 20))
}
