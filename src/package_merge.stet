// The package-merge method of Larmore and Hirschberg.
//
// Each of the n symbols has one coin for each bit that its word could have. The coin for bit d is
// worth 2^-d, and weighs as much as the symbol's count. A best code is the lightest set of coins
// that's worth n - 1, and a symbol's length is the number of its coins in that set.
//
// There's a row for each bit, which holds items of the same worth, lightest first. The bottom row
// has the coins for the last bit. Each row above it has its own coins, merged with packages that
// are made by pairing off the items of the row below. The answer is the first 2n - 2 items of the
// top row, with their packages opened.

import ./lengths { Length, MaxLength }

type Row {
  packages: List<Int> = [],  // The weights of this row's packages.
  is_coin: List<Bool> = [],  // For each item, whether it's a coin and not a package.
  pairs: List<Int> = [],     // The weights of the packages for the row above.
}

// Returns the best length for each of the weights, which are in rising order.
pub fn package_merge(weights: [Size], max_length: MaxLength) -> List<Length> {
  require weights.size <= 1 << max_length

  if weights.size < 2 { return List<Length>.filled(weights.size, 1) }
  open_packages(build_rows(weights, max_length), weights.size)
}

// Returns which items of each row are coins, from the bottom row up.
fn build_rows(weights: [Size], max_length: MaxLength) -> List<List<Bool>> {
  var row = Row {}
  row.merge_from(weights, 0, 0)
  var rows: List<List<Bool>> = [row.is_coin]
  for _ in 1..max_length {
    row.move_up(weights)
    rows.push(row.is_coin)
  }

  rows
}

// Turns a row into the one above it. The two agree up to the last package that they share, which is
// most of the way if the weights are uneven, so only the rest is merged again.
fn Row.move_up(edit self, weights: [Size]) {
  shared = @packages.common_prefix(@pairs).size
  @packages.truncate(shared)
  @packages.extend(@pairs[shared..])
  if shared == 0 { return @merge_from(weights, 0, 0) }

  last_shared = @packages[shared - 1]
  coins = weights.partition_point(weight => weight <= last_shared)
  @merge_from(weights, coins + shared - 1, coins)
}

// Works out the items from `start` on, given how many coins come before that.
fn Row.merge_from(edit self, weights: [Size], start: Size, coins_before: Size) {
  size = weights.size + @packages.size
  @is_coin.grow_to(size, false)
  @pairs.grow_to(size / 2, 0)

  var coin = coins_before, previous = 0
  for at in start..size {
    package = at - coin
    is_coin =
      coin < weights.size and (package >= @packages.size or weights[coin] <= @packages[package])
    weight = if is_coin { weights[coin] } else { @packages[package] }
    @is_coin[at] = is_coin
    if at % 2 == 1 and at > start { @pairs[at / 2] = previous + weight }
    previous = weight
    coin += Int(is_coin)
  }
}

// Goes down the rows, and counts each symbol's chosen coins. The coins that are chosen from a row
// always belong to the lightest symbols, so it's enough to know how many there are.
fn open_packages(rows: [List<Bool>], symbol_count: Size) -> List<Length> {
  var lengths = List<Length>.filled(symbol_count, 0), chosen = 2 * symbol_count - 2
  for row in reverse rows {
    coins = row[..chosen].count(is_coin => is_coin)
    for rank in 0..coins { lengths[rank] += 1 }
    chosen = 2 * (chosen - coins)
  }

  lengths
}
