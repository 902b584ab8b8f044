// Why the shared row can stand for the front of each real row of package-merge.

part of shared_rows

// How many packages are among a row's first pairs.
spec fn used_by(weights: [Int], packages: [Int], pairs: Int) -> Int {
  2 * pairs - coins_in(weights, packages, 2 * pairs)
}

proof fn fronts_grow(weights: [Int], packages: [Int], early: Int, late: Int) {
  require 0 <= early <= late
  decreases late
  claim 0 <= coins_in(weights, packages, late) - coins_in(weights, packages, early) <= late - early

  if early < late { fronts_grow(weights, packages, early, late - 1) }
}

// No item of a front weighs more than its last.
proof fn last_is_heaviest(weights: [Int], packages: [Int], count: Int) {
  require is_rising(weights), is_rising(packages), 0 < count <= weights.size + packages.size

  spec coins = coins_in(weights, packages, count)
  spec last = weight_at(weights, packages, count - 1)
  claim coins == 0 or weights[coins - 1] <= last
  claim coins == count or packages[count - coins - 1] <= last
}

// Another row has the same front if it has the same packages there, and no other comes too soon.
spec fn keeps_front(weights: [Int], packages: [Int], others: [Int], count: Int) -> Bool {
  coins = coins_in(weights, packages, count)
  used = count - coins
  0 <= count <= weights.size + packages.size
    and used <= others.size
    and (every i in 0..used { others[i] == packages[i] })
    and (used == others.size or coins == 0 or weights[coins - 1] <= others[used])
}

proof fn items_agree(weights: [Int], packages: [Int], others: [Int], count: Int, at: Int) {
  require is_rising(weights), keeps_front(weights, packages, others, count), 0 <= at <= count
  decreases at
  claim coins_in(weights, packages, at) == coins_in(weights, others, at)
  claim at == 0 or weight_at(weights, packages, at - 1) == weight_at(weights, others, at - 1)

  if at > 0 {
    items_agree(weights, packages, others, count, at - 1)
    fronts_grow(weights, packages, at, count)
  }
}

proof fn pairs_agree(weights: [Int], packages: [Int], others: [Int], count: Int) {
  require is_rising(weights), keeps_front(weights, packages, others, 2 * count)
  claim every pair in 0..count + 1 {
    used_by(weights, others, pair) == used_by(weights, packages, pair)
  } by {
    items_agree(weights, packages, others, 2 * count, 2 * pair)
  }

  claim every pair in 0..count {
    pair_at(weights, others, pair) == pair_at(weights, packages, pair)
  } by {
    items_agree(weights, packages, others, 2 * count, 2 * pair + 1)
    items_agree(weights, packages, others, 2 * count, 2 * pair + 2)
  }
}

// These packages are their own row's first pairs.
spec fn is_own_row(weights: [Int], row: [Int], used: [Int]) -> Bool {
  is_rising(weights)
    and is_rising(row)
    and row.size < weights.size
    and row.size < used.size
    and (every pair in 0..row.size { row[pair] == pair_at(weights, row, pair) })
    and (every pair in 0..row.size + 1 { used[pair] == used_by(weights, row, pair) })
}

spec fn is_shared_row(weights: [Int], row: [Int], used: [Int]) -> Bool {
  is_own_row(weights, row, used) and row.size == weights.size - 1 and used.size == weights.size
}

// A pair weighs as much as either of its items, so it comes too late to be one of them.
proof fn own_row_grows(weights: [Int], row: [Int], used: [Int]) {
  require is_own_row(weights, row, used), row.size < weights.size - 1

  spec next = pair_at(weights, row, row.size)
  claim is_rising(row + [next]) and next <= weights.sum()
  claim keeps_front(weights, row, row + [next], 2 * (row.size + 1))

  spec size = row.size
  pairs_rise(weights, row)
  prove paired(weights, row)[..size] == row
  prove next == paired(weights, row)[size]
  last_is_heaviest(weights, row, 2 * size + 2)
  pairs_add_up(weights, row, size + 1)
}

spec fn is_no_lighter(packages: [Int], row: [Int]) -> Bool {
  packages.size <= row.size and every i in 0..packages.size { row[i] <= packages[i] }
}

proof fn item_is_no_lighter(weights: [Int], packages: [Int], row: [Int], at: Int) {
  require is_rising(weights), is_rising(packages), is_rising(row), is_no_lighter(packages, row)
  require 0 <= at < weights.size + packages.size
  claim weight_at(weights, row, at) <= weight_at(weights, packages, at)

  last_is_heaviest(weights, packages, at + 1)
}

proof fn real_rows_are_no_lighter(weights: [Int], row: [Int], used: [Int], height: Int) {
  require is_shared_row(weights, row, used), height >= 0
  decreases height
  claim is_no_lighter(packages_at(weights, height), row)

  if height > 0 {
    spec below = packages_at(weights, height - 1)
    real_rows_are_no_lighter(weights, row, used, height - 1)
    packages_rise(weights, height - 1)
    prove every i in 0..(weights.size + below.size) / 2 {
      pair_at(weights, row, i) <= pair_at(weights, below, i)
    } by {
      item_is_no_lighter(weights, below, row, 2 * i)
    }
  }
}

spec fn shares(packages: [Int], row: [Int], count: Int) -> Bool {
  0 <= count <= packages.size
    and count <= row.size
    and every i in 0..count { packages[i] == row[i] }
}

// A real row has the shared row's pairs, for as long as it has the packages that they use.
proof fn sharing_goes_up(weights: [Int], row: [Int], used: [Int], height: Int, count: Int) {
  require is_shared_row(weights, row, used), height >= 0, 0 <= count < used.size
  require shares(packages_at(weights, height), row, used[count])
  claim shares(packages_at(weights, height + 1), row, count)
  claim every pair in 0..count + 1 {
    used_by(weights, packages_at(weights, height), pair) == used[pair]
  }

  real_rows_are_no_lighter(weights, row, used, height)
  merge_makes_fronts(weights, row, 2 * count)
  pairs_agree(weights, row, packages_at(weights, height), count)
}

proof fn used_rises(weights: [Int], row: [Int], used: [Int]) {
  require is_shared_row(weights, row, used)
  claim every late in 0..used.size {
    every early in 0..late { used[early] <= used[late] }
  }

  claim every pair in 0..used.size { 0 <= used[pair] < used.size }
  claim used[0] == 0
}

// How many packages are still to be opened, after this many rows from the top.
spec fn unopened_at(weights: [Int], max_length: Int, bit: Int) -> Int {
  decreases bit

  if bit <= 0 { return weights.size - 1 }
  used_by(
    weights,
    packages_at(weights, max_length - bit),
    unopened_at(weights, max_length, bit - 1),
  )
}

// The same, if every row were the shared one.
spec fn unopened_in(used: [Int], bit: Int) -> Int {
  decreases bit

  if bit <= 0 { used.size - 1 } else { used.get(unopened_in(used, bit - 1)) else 0 }
}

proof fn opened_packages_are_shared(
  weights: [Int],
  row: [Int],
  used: [Int],
  max_length: Int,
  height: Int,
) {
  require is_shared_row(weights, row, used), unopened_in(used, max_length) == 0
  require 0 <= height <= max_length
  decreases height
  claim shares(packages_at(weights, height), row, unopened_in(used, max_length - height))

  if height > 0 {
    opened_packages_are_shared(weights, row, used, max_length, height - 1)
    sharing_goes_up(weights, row, used, height - 1, unopened_in(used, max_length - height))
  }
}

// If the shared row's packages are all open within the cap, the opening never reaches a tail.
proof fn tails_are_not_reached(weights: [Int], row: [Int], used: [Int], max_length: Int, bit: Int) {
  require is_shared_row(weights, row, used), unopened_in(used, max_length) == 0
  require 0 <= bit <= max_length
  decreases bit
  claim unopened_at(weights, max_length, bit) == unopened_in(used, bit)

  if bit > 0 {
    tails_are_not_reached(weights, row, used, max_length, bit - 1)
    opened_packages_are_shared(weights, row, used, max_length, max_length - bit)
    sharing_goes_up(weights, row, used, max_length - bit, unopened_in(used, bit - 1))
  }
}

// The weights are in order, and there's a code for them within the cap.
spec fn can_choose(weights: [Int], max_length: Int) -> Bool {
  is_rising(weights)
    and weights.sum() <= max_total
    and 1 <= max_length <= longest_word
    and weights.size <= 1 << max_length
}

proof fn opening_stays_in_rows(weights: [Int], max_length: Int, bit: Int) {
  require can_choose(weights, max_length), weights.size > 0, 0 <= bit <= max_length
  decreases bit
  claim 0 <= unopened_at(weights, max_length, bit) <= packages_at(weights, max_length - bit).size

  if bit > 0 {
    opening_stays_in_rows(weights, max_length, bit - 1)
  } else {
    has_enough_packages(weights, max_length, max_length)
  }
}

// These are the coins that package-merge chooses.
spec fn is_choice(coins: [Int], weights: [Int], max_length: Int) -> Bool {
  max_length <= coins.size and every bit in 0..max_length {
    0 <= coins[bit] <= weights.size
      and coins[bit]
        == if weights.size < 2 {
          if bit == 0 { weights.size } else { 0 }
        } else {
          2 * unopened_at(weights, max_length, bit) - unopened_at(weights, max_length, bit + 1)
        }
  }
}

// How many of a symbol's coins have been chosen, in this many rows from the top.
spec fn length_from(coins: [Int], bits: Int, rank: Int) -> Int {
  require 0 <= bits <= coins.size
  claim 0 <= result <= bits

  if bits == 0 {
    0
  } else {
    length_from(coins, bits - 1, rank) + Int(rank < coins[bits - 1])
  }
}

spec fn lengths_from(coins: [Int], bits: Int, size: Int) -> [Int] {
  require 0 <= bits <= coins.size, size >= 0
  claim result.size == size
  claim every rank in 0..size { result[rank] == length_from(coins, bits, rank) }

  range_list(0, size).map(rank => length_from(coins, bits, rank))
}

proof fn length_falls(coins: [Int], bits: Int, rank: Int) {
  require 0 <= bits <= coins.size, every coin in coins { coin >= 0 }
  decreases bits
  claim length_from(coins, bits, rank)
    == length_from(coins, bits, rank - 1) - coins[..bits].count(coin => coin == rank)
  claim length_from(coins, bits, -1) == bits

  if bits > 0 { length_falls(coins, bits - 1, rank) }
}

// The unopened packages are worth what the code still lacks, and weigh the rest of its total.
proof fn opening_keeps_totals(coins: [Int], weights: [Int], max_length: Int, bit: Int) {
  require can_choose(weights, max_length), weights.size >= 2, 0 <= bit <= max_length
  require is_choice(coins, weights, max_length)
  decreases bit

  spec lengths = lengths_from(coins, bit, weights.size)
  spec unopened = unopened_at(weights, max_length, bit)
  spec packages = packages_at(weights, max_length - bit)
  spec top = packages_at(weights, max_length)
  claim 0 <= unopened <= packages.size and weights.size - 1 <= top.size
  claim lengths.sum(length => share(length)) <= (1 << 32) + unopened * share(bit)
  claim total_bits(weights, lengths) + packages[..unopened].sum() == top[..weights.size - 1].sum()

  opening_stays_in_rows(weights, max_length, bit)
  if bit > 0 {
    spec before = lengths_from(coins, bit - 1, weights.size)
    opening_keeps_totals(coins, weights, max_length, bit - 1)
    pairs_add_up(weights, packages, unopened_at(weights, max_length, bit - 1))
    one_more_bit(weights, before, lengths, coins[bit - 1], bit - 1, weights.size)
    prove share(bit - 1) == 2 * share(bit)
  } else {
    sum_bounds(range_list(0, weights.size), rank => bits_for(weights, lengths, rank), 0, 0)
  }
}

proof fn lone_symbol_has_a_bit(coins: [Int], weights: [Int], max_length: Int, bits: Int) {
  require weights.size == 1, is_choice(coins, weights, max_length), 1 <= bits <= max_length
  decreases bits
  claim length_from(coins, bits, 0) == 1

  if bits > 1 { lone_symbol_has_a_bit(coins, weights, max_length, bits - 1) }
}

proof fn choice_is_best(coins: [Int], weights: [Int], max_length: Int) {
  require can_choose(weights, max_length), is_choice(coins, weights, max_length)

  spec lengths = lengths_from(coins, max_length, weights.size)
  claim is_best_for(lengths, weights, max_length)

  if weights.size == 1 {
    lone_symbol_has_a_bit(coins, weights, max_length, max_length)
    prove lengths == [1]
  } else if weights.size > 1 {
    opening_keeps_totals(coins, weights, max_length, max_length)
    prove every other: List<Int> {
      if is_code_for(other, weights, max_length) {
        total_bits(weights, lengths) <= total_bits(weights, other)
      }
    } by {
      no_code_is_lighter(weights, other, max_length)
    }

    // A word of no bits would leave no room for the others.
    prove every rank in 0..lengths.size { lengths[rank] > 0 } by {
      sum_without(lengths, rank, length => share(length))
    }
  }
}

// The list has these items, and then only ones that are too heavy.
spec fn is_padded(list: [Int], items: [Int]) -> Bool {
  items.size + 2 <= list.size
    and (every i in 0..items.size { list[i] == items[i] and 0 <= items[i] < too_heavy })
    and (every i in items.size..list.size { list[i] == too_heavy })
}

spec fn unpadded(weights: [Int]) -> [Int] { weights[..max(weights.size - 2, 0)] }

proof fn packages_are_light(weights: [Int], height: Int) {
  require is_rising(weights), weights.sum() <= max_total, 0 <= height < longest_word
  claim is_rising(packages_at(weights, height))
  claim every package in packages_at(weights, height) { package < too_heavy }

  packages_rise(weights, height)
}

proof fn key_has_both(symbol: Size, count: Size, size: Size, largest: Int) {
  require symbol < size, count <= largest, largest.bit_width() + size.bit_width() <= 32

  spec bits = size.bit_width()
  spec key = key_for(symbol, count, bits)
  claim key & u32((1 << bits) - 1) == symbol and Int(key) >> bits == count by bits
}
