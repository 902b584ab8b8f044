// Package-merge, with the items that its rows have in common merged only once. It gives the same
// lengths as `best_lengths`, and is proved by the same argument. package_merge.stet has the method.
//
// A row agrees with the one below it for as long as their packages do, so going up, the rows settle
// from the front. They tend to a shared row whose packages are its own pairs. Each real row is a
// prefix of that, and then a tail of its own. The packages are opened from the front, and only
// reach the tails if the cap is binding, so the tails are merged only then.

must only panic explicitly

part proofs/shared_rows

import sorted/numbers
import ./lengths {
  MaxLength, TooManySymbols, best_by_rank_is_best, is_rarest_first, longest_word, max_total,
  ranking_keeps_the_sum, the_rest_are_ranked,
}
import ./lookup { Width }
import ./package_merge {
  coins_in, has_enough_packages, is_best_for, is_code_for, is_rising, merge_makes_fronts,
  no_code_is_lighter, one_more_bit, packages_at, packages_rise, pair_at, paired, pairs_add_up,
  pairs_rise, weight_at,
}
import ./rules { as_ints, bits_for, can_code, covers, is_best, share, total_bits }
import ./symbol { max_alphabet_size }

// Follows the coins and the packages, so that a merge needn't watch for their ends.
const too_heavy = 1 << 61

// For each bit, how many symbols have a coin chosen for it. Those are always the lightest symbols.
type Coins = [Size; longest_word + 1]

// Returns the length of each symbol's word in a best code, or 0 if its count is 0.
pub simd fn quick_lengths(counts: [Size], max_length: MaxLength) -> List<Width>
    fails TooManySymbols {
  proved require counts.sum() <= max_total, counts.size <= max_alphabet_size
  claim succeeds == can_code(counts, max_length)
  claim if succeeds {
    result.size == counts.size and is_best(as_ints(result), counts, max_length)
  }

  (keys, mask, unused) = rarest_first(counts)
  proof the_rest_are_ranked(symbols_in(keys, mask), counts, unused)
  spec symbols = symbols_in(keys, mask)[unused..]
  ranked = keys[unused..]
  if ranked.size > 1 << max_length {
    fail TooManySymbols { symbol_count: ranked.size, max_length }
  }

  var weights = List.filled(ranked.size + 2, too_heavy)
  for rank, key in ranked { weights[rank] = counts[key & mask] }

  spec real = unpadded(weights)
  proof ranking_keeps_the_sum(counts, symbols, real)
  coins = choose_coins(weights, max_length)
  proof choice_is_best(coins, real, max_length)
  spec by_rank = lengths_from(coins, max_length, ranked.size)

  // A symbol's length is the one before's, less the rows whose chosen coins end there.
  var endings = List.filled(ranked.size + 1, u8(0))
  for bit in 0..max_length {
    invariant every rank in 0..endings.size {
      endings[rank] == coins[..bit].count(coin => coin == rank)
    }

    endings[coins[bit]] += 1
  }

  var lengths = List<Width>.filled(counts.size, 0), length = Int(max_length)
  for rank, key in ranked {
    invariant length == length_from(coins, max_length, rank - 1)
    invariant every i in 0..rank { lengths[symbols[i]] == by_rank[i] }
    invariant every i in 0..lengths.size {
      lengths[i] <= max_length and (counts[i] > 0 or lengths[i] == 0)
    }

    proof length_falls(coins, max_length, rank)
    prove key & mask == symbols[rank]
    length -= endings[rank]
    lengths[key & mask] = u8(length)
  }

  prove every symbol in 0..counts.size { counts[symbol] == 0 or symbols.has(symbol) }
  prove covers(as_ints(lengths), counts)
  proof best_by_rank_is_best(counts, as_ints(lengths), symbols, real, by_rank, max_length)
  lengths
}

spec fn symbols_in(keys: [u32], mask: u32) -> [Int] { keys.map(key => Int(key & mask)) }

// Returns a key for each symbol, the mask that gets the symbol from it, and how many symbols don't
// occur. Among equal counts, the lower symbol comes first.
inline fn rarest_first(counts: [Size]) -> (List<u32>, u32, Size) {
  proved require counts.size <= max_alphabet_size
  claim is_rarest_first(symbols_in(result.0, result.1), counts)
  claim result.2 == counts.size - counts.count(count => count > 0)

  symbol_bits = counts.size.bit_width()
  var keys = List.filled(counts.size, u32(0)), all_bits = 0, unused = 0
  for symbol, count in counts {
    invariant all_bits >= 0 and every i in 0..symbol { counts[i] <= all_bits }

    keys[symbol] = key_for(symbol, count, symbol_bits)
    all_bits |= count
    unused += Int(count == 0)
  }

  if all_bits.bit_width() + symbol_bits <= 32 {
    mask = u32((1 << symbol_bits) - 1)
    prove every i in 0..keys.size {
      keys[i] & mask == i and Int(keys[i]) >> symbol_bits == counts[i]
    } by {
      key_has_both(i, counts[i], counts.size, all_bits)
    }

    prove symbols_in(keys, mask) == range_list(0, counts.size)
    spec unsorted = keys

    numbers.sort_u32s(edit keys)
    proof permutation_map(keys, unsorted, key => Int(key & mask))
    prove every key in keys {
      key & mask < counts.size and Int(key) >> symbol_bits == counts[key & mask]
    }

    prove every j in 0..keys.size {
      every i in 0..j { keys[i] <= keys[j] }
    }

    return (keys, mask, unused)
  }

  // The counts didn't fit in the keys.
  for symbol, edit key in keys { key = u32(symbol) }
  mask = u32.max_value()
  prove symbols_in(keys, mask) == range_list(0, counts.size)
  spec unsorted = keys
  keys.sort_by_int(symbol => counts[symbol])
  proof permutation_map(keys, unsorted, key => Int(key & mask))
  (keys, mask, unused)
}

inline fn key_for(symbol: Size, count: Size, symbol_bits: Int) -> u32 {
  require 0 <= symbol_bits < 64

  u32.wrap((count <<% symbol_bits) | symbol)
}

// `weights` is in rising order, and ends with two that are too heavy.
inline fn choose_coins(weights: [Int], max_length: MaxLength) -> Coins {
  spec real = unpadded(weights)
  proved require is_padded(weights, real), can_choose(real, max_length)
  claim is_choice(result, real, max_length)

  count = weights.size - 2
  var coins: Coins = [0; longest_word + 1]
  if count < 2 {
    coins[0] = count
    return coins
  }

  // `used[k]` is how many packages are in the first k pairs.
  var pairs = List.filled(count + 1, too_heavy), used = List<Size>.filled(count, 0), package = 0
  for pair in 0..count - 1 {
    invariant is_own_row(real, pairs[..pair], used) and is_padded(pairs, pairs[..pair])

    spec row = pairs[..pair]
    proof own_row_grows(real, row, used)
    pairs[pair] = next_pair(weights, pairs, pair, edit package, proof_only(row))
    used[pair + 1] = package
    proof pairs_agree(real, row, pairs[..pair + 1], pair + 1)
  }

  spec row = pairs[..count - 1]
  var unopened = count - 1
  for bit in 0..max_length {
    invariant unopened == unopened_in(used, bit) and 0 <= unopened < count
    invariant every each in 0..longest_word + 1 {
      coins[each] <= count
        and coins[each]
          == if each < bit { 2 * unopened_in(used, each) - unopened_in(used, each + 1) } else { 0 }
    }

    coins[bit] = 2 * unopened - used[unopened]
    unopened = used[unopened]
    if unopened == 0 {
      prove every later in bit + 1..max_length + 1 { unopened_in(used, later) == 0 }

      prove every each in 0..max_length + 1 {
        unopened_at(real, max_length, each) == unopened_in(used, each)
      } by {
        tails_are_not_reached(real, row, used, max_length, each)
      }

      return coins
    }
  }

  choose_with_tails(weights, pairs, used, max_length)
}

// Returns the weight of a row's next two items, and moves past the packages among them. A coin
// comes before a package of the same weight.
inline fn next_pair(
  weights: [Int],
  packages: [Int],
  pair: Int,
  edit package: Int,
  row: ProofOnly<List<Int>>,
) -> Int {
  spec real = unpadded(weights)
  proved require is_padded(weights, real), is_padded(packages, row), is_rising(real), is_rising(row)
  proved require 0 <= 2 * pair <= real.size + row.size - 2, package == used_by(real, row, pair)
  claim result == pair_at(real, row, pair) and package == used_by(real, row, pair + 1)

  coin = 2 * pair - package
  (first_coin, second_coin) = (weights[coin], weights[coin + 1])
  (first_package, second_package) = (packages[package], packages[package + 1])
  package += Int(second_coin > first_package) + Int(second_package < first_coin)
  min(first_coin, second_package) + min(first_package, second_coin)
}

// A row's first `shared` pairs are the shared row's. `used` goes on from there, at `start` of a
// list that has all the tails.
type Tail { shared: Size = 0, start: Size = 0 }

// The tail says how many packages are in each number of this row's pairs.
spec fn is_tail_of(
  tail: Tail,
  used: [Int],
  used_in_tails: [Int],
  weights: [Int],
  height: Int,
) -> Bool {
  size = packages_at(weights, height + 1).size
  tail.shared < used.size
    and tail.start + size - tail.shared <= used_in_tails.size
    and every pair in 0..size + 1 {
      used_by(weights, packages_at(weights, height), pair)
        == if pair <= tail.shared {
          used[pair]
        } else {
          used_in_tails[tail.start + pair - tail.shared - 1]
        }
    }
}

fn choose_with_tails(weights: [Int], pairs: [Int], used: [Size], max_length: MaxLength) -> Coins {
  spec real = unpadded(weights)
  proved require is_padded(weights, real), can_choose(real, max_length), used.size >= 2
  proved require pairs.size == used.size + 1, is_shared_row(real, pairs[..used.size - 1], used)
  claim is_choice(result, real, max_length)

  spec row = pairs[..used.size - 1]
  proof used_rises(real, row, used)
  count = used.size
  var tails = [Tail {}; longest_word], used_in_tails = List<Size>()
  var packages = List.filled(count + 1, too_heavy), above = List.filled(count + 1, too_heavy)
  var size = 0, shared = 0, shared_two_below = 0
  for bit in reverse 0..max_length {
    invariant size == packages_at(real, max_length - bit).size and size < count
    invariant bit == 0 or is_padded(packages, packages_at(real, max_length - bit))
    invariant every i in size..count + 1 { above[i] == too_heavy }
    invariant shares(packages_at(real, max_length - bit), row, shared)
    invariant shares(above, row, shared_two_below)
      and shared_two_below <= shared
      and used[shared] <= shared_two_below
    invariant every each in bit..max_length {
      is_tail_of(tails[each], used, used_in_tails, real, max_length - 1 - each)
    }

    spec height = max_length - 1 - bit
    spec below = packages_at(real, height)
    proof packages_are_light(real, height)
    size = (count + size) / 2
    shared_below = shared
    shared = used.partition_point(each => each <= shared_below) - 1
    proof sharing_goes_up(real, row, used, height, shared)
    spec next = packages_at(real, height + 1)
    start = used_in_tails.size
    tails[bit] = Tail { shared, start }
    used_in_tails.grow_by(size - shared, 0)

    // The two lists take turns, so `above` starts as the row that's two below.
    above[shared_two_below..shared].copy_from(pairs[shared_two_below..shared])
    var package = Int(used[shared])
    for pair in shared..size {
      invariant every i in 0..pair { above[i] == next[i] }
      invariant every i in size..count + 1 { above[i] == too_heavy }
      invariant every i in shared + 1..pair + 1 {
        used_in_tails[start + i - shared - 1] == used_by(real, below, i)
      }

      above[pair] = next_pair(weights, packages, pair, edit package, proof_only(below))
      used_in_tails[start + pair - shared] = package
    }

    prove if bit > 0 { is_padded(above, next) } by { packages_are_light(real, height + 1) }
    swap(edit packages, edit above)
    shared_two_below = shared_below
  }

  var coins: Coins = [0; longest_word + 1], unopened = count - 1
  for bit in 0..max_length {
    invariant unopened == unopened_at(real, max_length, bit)
    invariant every each in 0..bit {
      coins[each] <= count
        and coins[each]
          == 2 * unopened_at(real, max_length, each) - unopened_at(real, max_length, each + 1)
    }

    proof opening_stays_in_rows(real, max_length, bit)
    into_tail = unopened - tails[bit].shared
    inside = if into_tail <= 0 {
      used[unopened]
    } else {
      used_in_tails[tails[bit].start + into_tail - 1]
    }

    coins[bit] = 2 * unopened - inside
    unopened = inside
  }

  coins
}
