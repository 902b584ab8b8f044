// The package-merge method of Larmore and Hirschberg.
//
// Each of the n symbols has one coin for each bit that its word could have. The coin for bit d is
// worth 2^-d, and weighs as much as the symbol's count. A best code is the lightest set of coins
// that's worth n - 1, and a symbol's length is the number of its coins in that set.
//
// There's a row for each bit, which holds items of the same worth, lightest first. The bottom row
// has the coins for the last bit. Each row above it has its own coins, merged with packages that
// are made by pairing off the items of the row below. The answer is the first 2n - 2 items of the
// top row, with their packages opened.

must only panic explicitly

part proofs/rows, proofs/bound

import ./lengths { Length, MaxLength, longest_word, max_total }
import ./rules { bits_for, is_within, share, total_bits }

type Row {
  packages: List<Int> = [],  // The weights of this row's packages.
  is_coin: List<Bool> = [],  // For each item, whether it's a coin and not a package.
  pairs: List<Int> = [],     // The weights of the packages for the row above.
}

// Whether some prefix code within the cap has a word of each of these lengths, one for each weight.
pub spec fn is_code_for(lengths: [Int], weights: [Int], max_length: Int) -> Bool {
  lengths.size == weights.size
    and (every length in lengths { 1 <= length <= max_length })
    and lengths.sum(length => share(length)) <= 1 << 32
}

// No other such code has a smaller total.
pub spec fn is_best_for(lengths: [Int], weights: [Int], max_length: Int) -> Bool {
  is_code_for(lengths, weights, max_length) and every other: List<Int> {
    if is_code_for(other, weights, max_length) {
      total_bits(weights, lengths) <= total_bits(weights, other)
    }
  }
}

// Returns the best length for each of the weights, which are in rising order.
pub fn package_merge(weights: [Int], max_length: MaxLength) -> List<Length> {
  proved require is_rising(weights), weights.sum() <= max_total, weights.size <= 1 << max_length
  claim is_best_for(result, weights, max_length)

  if weights.size < 2 { return List<Length>.filled(weights.size, 1) }
  lengths = open_packages(build_rows(weights, max_length), weights)
  prove every other: List<Int> {
    if is_code_for(other, weights, max_length) {
      total_bits(weights, lengths) <= total_bits(weights, other)
    }
  } by {
    no_code_is_lighter(weights, other, max_length)
  }

  // A word of no bits would leave no room for the others.
  prove every rank in 0..lengths.size { lengths[rank] > 0 } by {
    sum_without(lengths, rank, length => share(length))
  }

  lengths
}

// Returns which items of each row are coins, from the bottom row up.
fn build_rows(weights: [Int], max_length: MaxLength) -> List<List<Bool>> {
  proved require is_rising(weights), weights.sum() <= max_total
  claim result.size == max_length
  claim every height in 0..max_length {
    marks_coins(result[height], weights, packages_at(weights, height))
  }

  var row = Row {}
  row.merge_from(weights, 0, 0)
  var rows: List<List<Bool>> = [row.is_coin]
  for height in 1..max_length {
    invariant row.is_merged(weights) and row.packages == packages_at(weights, height - 1)

    proof packages_rise(weights, height)
    row.move_up(weights)
    rows.push(row.is_coin)
  }

  rows
}

// Turns a row into the one above it. The two agree up to the last package that they share, which is
// most of the way if the weights are uneven, so only the rest is merged again.
fn Row.move_up(edit self, weights: [Int]) {
  proved require @is_merged(weights), is_rising(weights), is_rising(@packages), is_rising(@pairs)
  proved require @packages.size <= @pairs.size, can_pair(weights), can_pair(@pairs)
  claim @packages == old @pairs and @is_merged(weights)

  shared = @packages.common_prefix(@pairs).size
  @packages.truncate(shared)
  @packages.extend(@pairs[shared..])
  if shared == 0 { return @merge_from(weights, 0, 0) }

  last_shared = @packages[shared - 1]
  coins = weights.partition_point(weight => weight <= last_shared)
  proof can_resume(weights, old @packages, @packages, coins, shared - 1)
  @merge_from(weights, coins + shared - 1, coins)
}

// Works out the items from `start` on, given how many coins come before that.
fn Row.merge_from(edit self, weights: [Int], start: Size, coins_before: Size) {
  proved require can_pair(weights), can_pair(@packages)
  proved require start <= @is_coin.size <= weights.size + @packages.size
  proved require (start + 1) / 2 <= @pairs.size <= @is_coin.size / 2
  proved require coins_before == coins_in(weights, @packages, start)
  proved require every at in 0..start { @is_coin[at] == is_coin_at(weights, @packages, at) }
  proved require every at in 0..(start + 1) / 2 { @pairs[at] == pair_at(weights, @packages, at) }
  claim @packages == old @packages and @is_merged(weights)

  size = weights.size + @packages.size
  @is_coin.grow_to(size, false)
  @pairs.grow_to(size / 2, 0)

  var coin = coins_before, previous = 0
  for at in start..size {
    invariant coin == coins_in(weights, @packages, at)
    invariant at == start or previous == weight_at(weights, @packages, at - 1)
    invariant every i in 0..at { @is_coin[i] == is_coin_at(weights, @packages, i) }
    invariant every i in 0..max(at, start + 1) / 2 { @pairs[i] == pair_at(weights, @packages, i) }

    package = at - coin
    is_coin =
      coin < weights.size and (package >= @packages.size or weights[coin] <= @packages[package])
    weight = if is_coin { weights[coin] } else { @packages[package] }

    // The merge picks the same item as the row's definition does.
    prove is_coin == is_coin_at(weights, @packages, at)
    @is_coin[at] = is_coin
    if at % 2 == 1 and at > start { @pairs[at / 2] = previous + weight }
    previous = weight
    coin += Int(is_coin)
  }
}

// Goes down the rows, and counts each symbol's chosen coins. The coins that are chosen from a row
// always belong to the lightest symbols, so it's enough to know how many there are.
fn open_packages(rows: [List<Bool>], weights: [Int]) -> List<Length> {
  proved require rows.size <= longest_word, 1 <= weights.size <= 1 << rows.size
  proved require every height in 0..rows.size {
    marks_coins(rows[height], weights, packages_at(weights, height))
  }

  spec top = packages_at(weights, rows.size)
  claim result.size == weights.size and is_within(result, rows.size)
  claim result.sum(length => share(length)) <= 1 << 32
  claim weights.size - 1 <= top.size
    and total_bits(weights, result) == top[..weights.size - 1].sum()

  proof has_enough_packages(weights, rows.size, rows.size)
  var lengths = List<Length>.filled(weights.size, 0), unopened = weights.size - 1
  for height in reverse 0..rows.size {
    // The unopened packages are worth what the code still lacks, and weigh the rest of its total.
    invariant lengths.sum(length => share(length))
      <= (1 << 32) + unopened * share(rows.size - height)
    invariant total_bits(weights, lengths) + packages_at(weights, height)[..unopened].sum()
      == top[..weights.size - 1].sum()

    proof marks_add_up(rows[height], weights, packages_at(weights, height), 2 * unopened)
    proof pairs_add_up(weights, packages_at(weights, height), unopened)
    coins = rows[height][..2 * unopened].count(is_coin => is_coin)
    spec before = lengths
    for rank in 0..coins { lengths[rank] += 1 }

    proof one_more_bit(weights, before, lengths, coins, rows.size - height - 1, weights.size)
    unopened = 2 * unopened - coins
  }

  lengths
}
