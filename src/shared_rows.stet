// Package-merge, with the items that its rows have in common merged only once. It gives the same
// lengths as `best_lengths`, which is the version that's proved. package_merge.stet has the method.
//
// A row agrees with the one below it for as long as their packages do, so going up, the rows settle
// from the front. They tend to a shared row whose packages are its own pairs. Each real row is a
// prefix of that, and then a tail of its own. The packages are opened from the front, and only
// reach the tails if the cap is binding, so the tails are merged only then.

import sorted/numbers
import ./lengths { MaxLength, TooManySymbols, longest_word }
import ./lookup { Width }

// Follows the coins and the packages, so that a merge needn't watch for their ends.
const too_heavy = 1 << 61

// For each bit, how many symbols have a coin chosen for it. Those are always the lightest symbols.
type Coins = [Size; longest_word + 1]

// Returns the length of each symbol's word in a best code, or 0 if its count is 0. The counts have
// to add up to 2^56 at most.
pub simd fn quick_lengths(counts: [Size], max_length: MaxLength) -> List<Width>
    fails TooManySymbols {
  (keys, mask, unused) = rarest_first(counts)
  ranked = keys[unused..]
  if ranked.size > 1 << max_length {
    fail TooManySymbols { symbol_count: ranked.size, max_length }
  }

  var weights = List.filled(ranked.size + 2, too_heavy)
  for rank, key in ranked { weights[rank] = counts[key & mask] }
  coins = choose_coins(weights, max_length)

  // A symbol's length is the one before's, less the rows whose chosen coins end there.
  var endings = List.filled(ranked.size + 1, u8(0))
  for bit in 0..max_length { endings[coins[bit]] += 1 }
  var lengths = List<Width>.filled(counts.size, 0), length = Int(max_length)
  for rank, key in ranked {
    length -= endings[rank]
    lengths[key & mask] = u8(length)
  }

  lengths
}

// Returns a key for each symbol, the mask that gets the symbol from it, and how many symbols don't
// occur. Among equal counts, the lower symbol comes first.
inline fn rarest_first(counts: [Size]) -> (List<u32>, u32, Size) {
  symbol_bits = counts.size.bit_width()
  var keys = List.filled(counts.size, u32(0)), all_bits = 0, unused = 0
  for symbol, count in counts {
    keys[symbol] = u32.wrap((count <<% symbol_bits) | symbol)
    all_bits |= count
    unused += Int(count == 0)
  }

  if all_bits.bit_width() + symbol_bits <= 32 {
    numbers.sort_u32s(edit keys)
    return (keys, u32((1 << symbol_bits) - 1), unused)
  }

  // The counts didn't fit in the keys.
  for symbol, edit key in keys { key = u32(symbol) }
  keys.sort_by_int(symbol => counts[symbol])
  (keys, u32.max_value(), unused)
}

// `weights` is in rising order, and ends with two that are too heavy.
inline fn choose_coins(weights: [Int], max_length: MaxLength) -> Coins {
  count = weights.size - 2
  var coins: Coins = [0; longest_word + 1]
  if count < 2 {
    coins[0] = count
    return coins
  }

  // `used[k]` is how many packages are in the first k pairs.
  var pairs = List.filled(count + 1, too_heavy), used = List<Size>.filled(count, 0), package = 0
  for pair in 0..count - 1 {
    pairs[pair] = next_pair(weights, pairs, pair, edit package)
    used[pair + 1] = package
  }

  var unopened = count - 1
  for bit in 0..max_length {
    coins[bit] = 2 * unopened - used[unopened]
    unopened = used[unopened]
    if unopened == 0 { return coins }
  }

  choose_with_tails(weights, pairs, used, max_length)
}

// Returns the weight of a row's next two items, and moves past the packages among them. A coin
// comes before a package of the same weight.
inline fn next_pair(weights: [Int], packages: [Int], pair: Int, edit package: Int) -> Int {
  coin = 2 * pair - package
  (first_coin, second_coin) = (weights[coin], weights[coin + 1])
  (first_package, second_package) = (packages[package], packages[package + 1])
  package += Int(second_coin > first_package) + Int(second_package < first_coin)
  min(first_coin, second_package) + min(first_package, second_coin)
}

// A row's first `shared` pairs are the shared row's. `used` goes on from there, at `start` of a
// list that has all the tails.
type Tail { shared: Size = 0, start: Size = 0 }

fn choose_with_tails(weights: [Int], pairs: [Int], used: [Size], max_length: MaxLength) -> Coins {
  count = used.size
  var tails = [Tail {}; longest_word], used_in_tails = List<Size>()
  var packages = List.filled(count + 1, too_heavy), above = List.filled(count + 1, too_heavy)
  var size = 0, shared = 0, shared_two_below = 0
  for bit in reverse 0..max_length {
    size = (count + size) / 2
    shared_below = shared
    shared = used.partition_point(each => each <= shared_below) - 1
    start = used_in_tails.size
    tails[bit] = Tail { shared, start }
    used_in_tails.grow_by(size - shared, 0)

    // The two lists take turns, so `above` starts as the row that's two below.
    above[shared_two_below..shared].copy_from(pairs[shared_two_below..shared])
    var package = Int(used[shared])
    for pair in shared..size {
      above[pair] = next_pair(weights, packages, pair, edit package)
      used_in_tails[start + pair - shared] = package
    }

    swap(edit packages, edit above)
    shared_two_below = shared_below
  }

  var coins: Coins = [0; longest_word + 1], unopened = count - 1
  for bit in 0..max_length {
    into_tail = unopened - tails[bit].shared
    inside = if into_tail <= 0 {
      used[unopened]
    } else {
      used_in_tails[tails[bit].start + into_tail - 1]
    }

    coins[bit] = 2 * unopened - inside
    unopened = inside
  }

  coins
}
