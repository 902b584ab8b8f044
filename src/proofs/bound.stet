// Why no code within the cap is lighter than the packages that package-merge chooses.
//
// Take any such code. Going up the rows, its coins below each row are worth some number of that
// row's packages, and weigh at least as much as that many of the row's lightest. By Kraft's
// inequality, they're worth n - 1 packages at the top.

part of package_merge

// What a code's coins for the bits after `depth` are worth, in units of 2^-32, and what they weigh.
spec fn worth_below(lengths: [Int], depth: Int, size: Int) -> Int {
  require 0 <= size <= lengths.size

  if size == 0 { return 0 }
  length = lengths[size - 1]
  worth_below(lengths, depth, size - 1)
    + if length > depth { share(depth) - share(length) } else { 0 }
}

spec fn weight_below(weights: [Int], lengths: [Int], depth: Int, size: Int) -> Int {
  require 0 <= size <= lengths.size, size <= weights.size

  if size == 0 { return 0 }
  weight_below(weights, lengths, depth, size - 1)
    + weights[size - 1] * max(lengths[size - 1] - depth, 0)
}

spec fn longer_than(lengths: [Int], depth: Int, size: Int) -> Int {
  require 0 <= size <= lengths.size
  claim 0 <= result <= size

  if size == 0 { return 0 }
  longer_than(lengths, depth, size - 1) + if lengths[size - 1] > depth { 1 } else { 0 }
}

proof fn worth_of_a_row(lengths: [Int], depth: Int, size: Int) {
  require 0 <= size <= lengths.size, 0 <= depth < longest_word
  decreases size
  claim worth_below(lengths, depth, size)
    == worth_below(lengths, depth + 1, size) + longer_than(lengths, depth, size) * share(depth + 1)

  if size > 0 { worth_of_a_row(lengths, depth, size - 1) }
}

proof fn weight_of_a_row(weights: [Int], lengths: [Int], depth: Int, size: Int) {
  require is_rising(weights), 0 <= size <= lengths.size, size <= weights.size
  decreases size
  claim weight_below(weights, lengths, depth, size)
    >= weight_below(weights, lengths, depth + 1, size)
      + weights[..longer_than(lengths, depth, size)].sum()

  if size > 0 { weight_of_a_row(weights, lengths, depth, size - 1) }
}

proof fn below_the_ends(weights: [Int], lengths: [Int], max_length: Int, size: Int) {
  require is_within(lengths, max_length), 0 <= size <= lengths.size, size <= weights.size
  decreases size
  claim worth_below(lengths, max_length, size) == 0
  claim weight_below(weights, lengths, max_length, size) == 0
  claim worth_below(lengths, 0, size)
    == size * (1 << 32) - lengths[..size].sum(length => share(length))
  claim weight_below(weights, lengths, 0, size)
    == range_list(0, size).sum(rank => bits_for(weights, lengths, rank))

  if size > 0 { below_the_ends(weights, lengths, max_length, size - 1) }
}

proof fn packages_are_lighter(
  weights: [Int],
  lengths: [Int],
  max_length: Int,
  height: Int,
  count: Int,
) {
  require is_rising(weights), lengths.size == weights.size, is_within(lengths, max_length)
  require 0 <= height <= max_length <= longest_word

  spec depth = max_length - height

  require count * share(depth) <= worth_below(lengths, depth, lengths.size)
  decreases height

  spec packages = packages_at(weights, height)
  claim count <= packages.size
    and packages[..max(count, 0)].sum() <= weight_below(weights, lengths, depth, lengths.size)

  if height > 0 {
    spec coins = longer_than(lengths, depth, lengths.size)
    spec below = packages_at(weights, height - 1)
    worth_of_a_row(lengths, depth, lengths.size)
    weight_of_a_row(weights, lengths, depth, lengths.size)
    packages_are_lighter(weights, lengths, max_length, height - 1, 2 * count - coins)

    // The rival's coins and packages are one choice from this row, and its front is the lightest.
    spec items = 2 * max(count, 0)
    packages_rise(weights, height - 1)
    front_is_lightest(weights, below, min(coins, items), max(2 * count - coins, 0))
    pairs_add_up(weights, below, max(count, 0))
  }
}

pub proof fn no_code_is_lighter(weights: [Int], lengths: [Int], max_length: Int) {
  require is_rising(weights), weights.size > 0, 0 <= max_length <= longest_word
  require is_code_for(lengths, weights, max_length)

  spec packages = packages_at(weights, max_length)
  claim weights.size - 1 <= packages.size
    and packages[..weights.size - 1].sum() <= total_bits(weights, lengths)

  below_the_ends(weights, lengths, max_length, lengths.size)
  packages_are_lighter(weights, lengths, max_length, max_length, weights.size - 1)
}

// Giving the first `coins` symbols one more bit adds their weights to the total, and frees at least
// `share(depth + 1)` for each of them.
pub proof fn one_more_bit(
  weights: [Int],
  before: [Int],
  after: [Int],
  coins: Int,
  depth: Int,
  size: Int,
) {
  require before.size == weights.size, after.size == weights.size, 0 <= size <= weights.size
  require 0 <= coins, 0 <= depth < longest_word, is_within(before, depth)
  require every rank in 0..weights.size {
    after[rank] == before[rank] + if rank < coins { 1 } else { 0 }
  }

  decreases size
  claim range_list(0, size).sum(rank => bits_for(weights, after, rank))
    == range_list(0, size).sum(rank => bits_for(weights, before, rank))
      + weights[..min(coins, size)].sum()
  claim after[..size].sum(length => share(length)) + min(coins, size) * share(depth + 1)
    <= before[..size].sum(length => share(length))

  if size > 0 {
    one_more_bit(weights, before, after, coins, depth, size - 1)
    prove share(before[size - 1]) == 2 * share(before[size - 1] + 1)
    prove share(before[size - 1] + 1) >= share(depth + 1)
  }
}
