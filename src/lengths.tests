import random

fn total_of(counts: [Size], lengths: [Length]) -> Int {
  var total = 0
  for symbol, count in counts { total += count * lengths[symbol] }
  total
}

// The smallest total, by a method that shares nothing with package-merge. It goes down a code tree
// a level at a time, and tries every number of leaves on each level, commonest symbols first.
fn smallest_total(counts: [Size], max_length: Int) -> Int? {
  weights = counts.filter(count => count > 0).sorted().reversed()

  // The key is the number of symbols placed, and the number of free nodes on this level.
  var totals = Map.of_pairs([((0, min(2, weights.size)), 0)])
  for _ in 0..max_length {
    var next = Map<(Int, Int), Int>()
    for (placed, free), total in totals {
      deeper = total + weights[placed..].sum(weight => Int(weight))
      for leaves in 0..=free {
        edit best = next.get_or_insert(
          (placed + leaves, min(2 * (free - leaves), weights.size - placed - leaves)),
          deeper,
        )
        best = min(best, deeper)
      }
    }

    totals = next
  }

  totals.get((weights.size, 0))
}

fn expect_best(counts: [Size], max_length: MaxLength) {
  smallest = smallest_total(counts, max_length) else {
    expect best_lengths(counts, max_length) fails TooManySymbols { .. }
    return
  }

  lengths = best_lengths(counts, max_length)
  expect lengths.map(length => length > 0) == counts.map(count => count > 0)
  expect lengths.all(length => length <= max_length)
  expect lengths.sum(length => if length > 0 { 1 << (32 - length) } else { 0 }) <= 1 << 32
  expect total_of(counts, lengths) == smallest
}

test "a tighter cap moves bits from rare symbols to common ones" {
  counts: List<Size> = [1, 1, 2, 4, 8, 16]
  expect best_lengths(counts, 32) == [5, 5, 4, 3, 2, 1]
  expect best_lengths(counts, 4) == [4, 4, 4, 4, 2, 1]
  expect best_lengths(counts, 3) == [3, 3, 3, 3, 2, 2]
  expect best_lengths(counts, 2) fails TooManySymbols { symbol_count: 6, max_length: 2 }
}

test "a symbol that doesn't occur gets no word, and a lone one gets one bit" {
  expect best_lengths([], 1) == []
  expect best_lengths([0, 0], 1) == [0, 0]
  expect best_lengths([0, 9, 0], 8) == [0, 1, 0]
  expect best_lengths([3, 0, 0, 9], 1) == [1, 0, 0, 1]
}

test "counts can add up to 2^56, and no more" {
  expect best_lengths([(1 << 56) - 2, 1, 1], 32) == [1, 2, 2]
  expect best_lengths([1 << 56, 1], 32) fails CountsTooLarge {}
  expect best_lengths(List<Size>.filled(300, 1 << 56), 32) fails CountsTooLarge {}
}

test "an alphabet that just fits gets words of one length" {
  expect best_lengths(List.filled_by(1024, i => Size(1 + i * i)), 10).all(length => length == 10)
}

test "every small list of counts gets the smallest total" {
  max_length = each(1..=4)
  choices: List<Size> = [0, 1, 2, 7]
  for pick in 0..1024 {
    expect_best(List.filled_by(5, i => choices[(pick >> (2 * i)) & 3]), max_length)
  }
}

test "generated counts get the smallest total" (counts: List<u32>, max_length: MaxLength) {
  expect_best(counts.first_items(24).map(count => Size(count)), max_length)
}

// Evenly drawn counts seldom need long words, so the cap would seldom matter.
test "very uneven counts get the smallest total" {
  max_length = each(5, 6, 7, 9, 12, 15, 32)
  var rng = random.new(each(0..5))
  expect_best(List.filled_by(40, _ => Size(rng.below(2 << rng.below(48)))), max_length)
}

test "among equal counts, the lower symbols get the longer words" {
  expect best_lengths([5, 5, 5, 5, 5], 8) == [3, 3, 2, 2, 2]
}
