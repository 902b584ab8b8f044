// What each row of package-merge holds, and why its first items are always the lightest.

part of package_merge

pub spec fn is_rising(weights: [Int]) -> Bool {
  (every weight in weights { weight >= 0 }) and every j in 0..weights.size {
    every i in 0..j { weights[i] <= weights[j] }
  }
}

// Any two of these add up to an Int.
spec fn can_pair(weights: [Int]) -> Bool {
  every weight in weights { 0 <= weight <= longest_word * max_total }
}

// How many of a row's first `count` items are coins.
pub spec fn coins_in(weights: [Int], packages: [Int], count: Int) -> Int {
  decreases count
  claim 0 <= result <= weights.size and result <= max(count, 0)
  claim if count <= weights.size + packages.size { count - result <= packages.size }

  if count <= 0 { return 0 }
  coin = coins_in(weights, packages, count - 1)
  package = count - 1 - coin
  if coin < weights.size and (package >= packages.size or weights[coin] <= packages[package]) {
    coin + 1
  } else {
    coin
  }
}

pub spec fn is_coin_at(weights: [Int], packages: [Int], at: Int) -> Bool {
  opaque
  coins_in(weights, packages, at + 1) > coins_in(weights, packages, at)
}

pub spec fn weight_at(weights: [Int], packages: [Int], at: Int) -> Int {
  opaque
  coin = coins_in(weights, packages, at)
  if is_coin_at(weights, packages, at) {
    weights.get(coin) else 0
  } else {
    packages.get(at - coin) else 0
  }
}

pub spec fn pair_at(weights: [Int], packages: [Int], pair: Int) -> Int {
  opaque
  weight_at(weights, packages, 2 * pair) + weight_at(weights, packages, 2 * pair + 1)
}

pub spec fn paired(weights: [Int], packages: [Int]) -> [Int] {
  opaque

  claim result.size == (weights.size + packages.size) / 2
  claim every pair in 0..result.size { result[pair] == pair_at(weights, packages, pair) }

  range_list(0, (weights.size + packages.size) / 2).map(pair => pair_at(weights, packages, pair))
}

// The packages of the row that has `height` rows below it.
pub spec fn packages_at(weights: [Int], height: Int) -> [Int] {
  decreases height
  claim result.size <= weights.size

  if height <= 0 { [] } else { paired(weights, packages_at(weights, height - 1)) }
}

spec fn marks_coins(is_coin: [Bool], weights: [Int], packages: [Int]) -> Bool {
  is_coin.size == weights.size + packages.size
    and every at in 0..is_coin.size { is_coin[at] == is_coin_at(weights, packages, at) }
}

spec fn Row.is_merged(self, weights: [Int]) -> Bool {
  marks_coins(@is_coin, weights, @packages) and @pairs == paired(weights, @packages)
}

proof fn marks_add_up(is_coin: [Bool], weights: [Int], packages: [Int], count: Int) {
  require marks_coins(is_coin, weights, packages), 0 <= count <= is_coin.size
  decreases count
  claim is_coin[..count].count(mark => mark) == coins_in(weights, packages, count)

  if count > 0 { marks_add_up(is_coin, weights, packages, count - 1) }
}

// The total weight of a row's first `count` items.
pub spec fn front_weight(weights: [Int], packages: [Int], count: Int) -> Int {
  require 0 <= count <= weights.size + packages.size

  coins = coins_in(weights, packages, count)
  weights[..coins].sum() + packages[..count - coins].sum()
}

proof fn front_grows(weights: [Int], packages: [Int], at: Int) {
  require 0 <= at < weights.size + packages.size
  claim front_weight(weights, packages, at + 1)
    == front_weight(weights, packages, at) + weight_at(weights, packages, at)
}

pub proof fn pairs_add_up(weights: [Int], packages: [Int], count: Int) {
  require 0 <= 2 * count <= weights.size + packages.size
  decreases count
  claim paired(weights, packages)[..count].sum() == front_weight(weights, packages, 2 * count)

  if count > 0 {
    pairs_add_up(weights, packages, count - 1)
    front_grows(weights, packages, 2 * count - 1)
  }
}

// Whether the merge puts these first coins and packages before all the others.
pub spec fn is_front(weights: [Int], packages: [Int], coin: Int, package: Int) -> Bool {
  0 <= coin <= weights.size
    and 0 <= package <= packages.size
    and (coin == 0 or package == packages.size or weights[coin - 1] <= packages[package])
    and (package == 0 or coin == weights.size or packages[package - 1] < weights[coin])
}

pub proof fn merge_makes_fronts(weights: [Int], packages: [Int], count: Int) {
  require is_rising(weights), is_rising(packages), 0 <= count <= weights.size + packages.size
  decreases count

  spec coins = coins_in(weights, packages, count)
  claim is_front(weights, packages, coins, count - coins)

  if count > 0 { merge_makes_fronts(weights, packages, count - 1) }
}

proof fn front_is_lightest(weights: [Int], packages: [Int], coin: Int, package: Int) {
  require is_rising(weights), is_rising(packages)
  require 0 <= coin <= weights.size, 0 <= package <= packages.size

  spec best = coins_in(weights, packages, coin + package)

  decreases max(coin - best, best - coin)

  claim front_weight(weights, packages, coin + package)
    <= weights[..coin].sum() + packages[..package].sum()

  // Trading one item moves any other choice toward the merge's, and adds no weight.
  merge_makes_fronts(weights, packages, coin + package)
  if coin < best {
    front_is_lightest(weights, packages, coin + 1, package - 1)
  } else if coin > best {
    front_is_lightest(weights, packages, coin - 1, package + 1)
  }
}

pub proof fn items_rise(weights: [Int], packages: [Int], early: Int, late: Int) {
  require is_rising(weights), is_rising(packages), 0 <= early <= late < weights.size + packages.size
  decreases late
  claim 0 <= weight_at(weights, packages, early) <= weight_at(weights, packages, late)

  if early < late { items_rise(weights, packages, early, late - 1) }
}

pub proof fn pairs_rise(weights: [Int], packages: [Int]) {
  require is_rising(weights), is_rising(packages)

  spec pairs = paired(weights, packages)
  claim is_rising(pairs) and pairs.sum() <= weights.sum() + packages.sum()

  prove every j in 0..pairs.size {
    every i in 0..j { pairs[i] <= pairs[j] }
  } by {
    items_rise(weights, packages, 2 * i, 2 * j)
    items_rise(weights, packages, 2 * i + 1, 2 * j + 1)
  }

  pairs_add_up(weights, packages, pairs.size)
}

pub proof fn packages_rise(weights: [Int], height: Int) {
  require is_rising(weights), height >= 0
  decreases height
  claim is_rising(packages_at(weights, height))
  claim packages_at(weights, height).size <= packages_at(weights, height + 1).size
  claim if weights.sum() <= max_total { packages_at(weights, height).sum() <= height * max_total }

  if height > 0 {
    packages_rise(weights, height - 1)
    pairs_rise(weights, packages_at(weights, height - 1))
  }
}

// Each row halves the number by which its packages fall short of the symbols.
pub proof fn has_enough_packages(weights: [Int], height: Int, max_length: Int) {
  require 0 <= height <= max_length <= longest_word, weights.size <= 1 << max_length
  decreases height
  claim packages_at(weights, height).size >= weights.size - (1 << (max_length - height))

  if height > 0 { has_enough_packages(weights, height - 1, max_length) }
}

// Two rows agree up to a package, if they share that one and all before it.
proof fn rows_agree(
  weights: [Int],
  below: [Int],
  above: [Int],
  coin: Int,
  package: Int,
  count: Int,
) {
  require is_rising(weights), is_rising(below), is_front(weights, below, coin, package)
  require package < below.size,
    package < above.size,
    every i in 0..package + 1 { below[i] == above[i] }
  require 0 <= count <= coin + package + 1
  decreases count
  claim coins_in(weights, below, count) == coins_in(weights, above, count)
  claim if count > 0 {
    is_coin_at(weights, below, count - 1) == is_coin_at(weights, above, count - 1)
      and weight_at(weights, below, count - 1) == weight_at(weights, above, count - 1)
  }

  if count > 0 {
    rows_agree(weights, below, above, coin, package, count - 1)
    merge_makes_fronts(weights, below, count - 1)
  }
}

proof fn can_resume(weights: [Int], below: [Int], above: [Int], coin: Int, package: Int) {
  require is_rising(weights), is_rising(below), is_front(weights, below, coin, package)
  require package < below.size,
    package < above.size,
    every i in 0..package + 1 { below[i] == above[i] }

  spec start = coin + package
  claim coins_in(weights, above, start) == coin
  claim every at in 0..start {
    is_coin_at(weights, below, at) == is_coin_at(weights, above, at)
  }

  claim every at in 0..(start + 1) / 2 {
    pair_at(weights, below, at) == pair_at(weights, above, at)
  } by {
    rows_agree(weights, below, above, coin, package, 2 * at + 1)
  }
}
