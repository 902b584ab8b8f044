// Carries totals between a list by symbol, and one by rank that has only the symbols that occur.

part of lengths

pub spec fn occurring(counts: [Int], size: Int) -> [Int] {
  range_list(0, size).filter(symbol => (counts.get(symbol) else 0) > 0)
}

proof fn occurring_sums(counts: [Int], lengths: [Int], size: Int) {
  require 0 <= size <= counts.size,
    lengths.size == counts.size,
    every count in counts { count >= 0 }
  decreases size

  spec symbols = occurring(counts, size)
  spec space = symbols.sum(symbol => space_for(lengths.get(symbol) else 0))
  claim symbols.sum(symbol => bits_for(counts, lengths, symbol))
    == range_list(0, size).sum(symbol => bits_for(counts, lengths, symbol))
  claim space <= lengths[..size].sum(length => space_for(length))
  claim if covers(counts, lengths) { space == lengths[..size].sum(length => space_for(length)) }

  if size > 0 { occurring_sums(counts, lengths, size - 1) }
}

pub spec fn is_ranked(by_rank: [Int], by_symbol: [Int], symbols: [Int]) -> Bool {
  by_rank.size == symbols.size and every rank in 0..symbols.size {
    0 <= symbols[rank] < by_symbol.size and by_rank[rank] == by_symbol[symbols[rank]]
  }
}

proof fn ranked_sums(
  counts: [Int],
  lengths: [Int],
  symbols: [Int],
  weights: [Int],
  ranked: [Int],
  size: Int,
) {
  require is_ranked(weights, counts, symbols), is_ranked(ranked, lengths, symbols)
  require 0 <= size <= symbols.size, every length in ranked { length > 0 }
  decreases size
  claim symbols[..size].sum(symbol => bits_for(counts, lengths, symbol))
    == range_list(0, size).sum(rank => bits_for(weights, ranked, rank))
  claim symbols[..size].sum(symbol => space_for(lengths.get(symbol) else 0))
    == ranked[..size].sum(length => share(length))

  if size > 0 {
    ranked_sums(counts, lengths, symbols, weights, ranked, size - 1)
  }
}

proof fn ranking_keeps_totals(
  counts: [Int],
  lengths: [Int],
  symbols: [Int],
  weights: [Int],
  ranked: [Int],
) {
  require is_permutation(symbols, occurring(counts, counts.size)),
    every count in counts { count >= 0 }
  require is_ranked(weights, counts, symbols), is_ranked(ranked, lengths, symbols)
  require lengths.size == counts.size, every length in ranked { length > 0 }
  claim total_bits(counts, lengths) == total_bits(weights, ranked)
  claim if has_room(lengths) { ranked.sum(length => share(length)) <= 1 << 32 }
  claim if covers(counts, lengths) and ranked.sum(length => share(length)) <= 1 << 32 {
    has_room(lengths)
  }

  occurring_sums(counts, lengths, counts.size)
  ranked_sums(counts, lengths, symbols, weights, ranked, symbols.size)
}

spec fn by_rank(lengths: [Int], symbols: [Int]) -> [Int] {
  symbols.map(symbol => lengths.get(symbol) else 0)
}

// A code for the symbols is one for the ranks too, with the same total.
proof fn rival_has_ranks(
  counts: [Int],
  rival: [Int],
  symbols: [Int],
  weights: [Int],
  max_length: Int,
) {
  require is_permutation(symbols, occurring(counts, counts.size)),
    every count in counts { count >= 0 }
  require is_ranked(weights, counts, symbols), every weight in weights { weight > 0 }
  require is_possible(rival, counts, max_length)

  spec ranked = by_rank(rival, symbols)
  claim is_code_for(ranked, weights, max_length)
    and total_bits(counts, rival) == total_bits(weights, ranked)

  ranking_keeps_totals(counts, rival, symbols, weights, ranked)
}

pub proof fn ranking_keeps_the_sum(counts: [Int], symbols: [Int], weights: [Int]) {
  require is_permutation(symbols, occurring(counts, counts.size)),
    every count in counts { count >= 0 }
  require is_ranked(weights, counts, symbols)
  claim weights.sum() == counts.sum()

  prove every size in 0..counts.size + 1 {
    occurring(counts, size).sum(symbol => counts.get(symbol) else 0) == counts[..size].sum()
  }

  permutation_sum(symbols, occurring(counts, counts.size), symbol => counts.get(symbol) else 0)
}

pub proof fn best_by_rank_is_best(
  counts: [Int],
  lengths: [Int],
  symbols: [Int],
  weights: [Int],
  ranked: [Int],
  max_length: Int,
) {
  require is_permutation(symbols, occurring(counts, counts.size)),
    every count in counts { count >= 0 }
  require is_ranked(weights, counts, symbols), every weight in weights { weight > 0 }
  require is_ranked(ranked, lengths, symbols), is_best_for(ranked, weights, max_length)
  require lengths.size == counts.size, covers(lengths, counts), covers(counts, lengths)
  require is_within(lengths, max_length), max_length <= longest_word, counts.size <= 1 << 48
  claim is_best(lengths, counts, max_length)

  ranking_keeps_totals(counts, lengths, symbols, weights, ranked)
  prove every rival: List<Int> {
    if is_possible(rival, counts, max_length) {
      total_bits(counts, lengths) <= total_bits(counts, rival)
    }
  } by {
    rival_has_ranks(counts, rival, symbols, weights, max_length)
  }
}

// Every symbol is there once, and none comes after a more common one.
pub spec fn is_rarest_first(symbols: [Int], counts: [Int]) -> Bool {
  is_permutation(symbols, range_list(0, counts.size))
    and (every symbol in symbols { 0 <= symbol < counts.size })
    and every j in 0..symbols.size {
      every i in 0..j { counts[symbols[i]] <= counts[symbols[j]] }
    }
}

proof fn unused_come_first(symbols: [Int], counts: [Int], size: Int) {
  require is_rarest_first(symbols, counts), every count in counts { count >= 0 }
  require 0 <= size <= symbols.size
  decreases size

  spec used = symbols[..size].filter(symbol => (counts.get(symbol) else 0) > 0)
  claim used.size <= size and used == symbols[size - used.size..size]
  claim every i in 0..size { (counts[symbols[i]] > 0) == (i >= size - used.size) }

  if size > 0 { unused_come_first(symbols, counts, size - 1) }
}

proof fn occurring_are_counted(counts: [Int], size: Int) {
  require 0 <= size <= counts.size, every count in counts { count >= 0 }
  decreases size
  claim occurring(counts, size).size == counts[..size].count(count => count > 0)

  if size > 0 { occurring_are_counted(counts, size - 1) }
}

// After the symbols that don't occur comes a ranking of those that do.
pub proof fn the_rest_are_ranked(symbols: [Int], counts: [Int], unused: Int) {
  require is_rarest_first(symbols, counts), every count in counts { count >= 0 }
  require unused == counts.size - counts.count(count => count > 0)
  claim 0 <= unused <= symbols.size and symbols.size == counts.size
  claim is_permutation(symbols[unused..], occurring(counts, counts.size))
  claim every i in 0..symbols.size { (counts[symbols[i]] > 0) == (i >= unused) }
  claim every j in 0..symbols.size {
    every i in 0..j { symbols[i] != symbols[j] }
  }

  claim every symbol in 0..counts.size { symbols.has(symbol) }

  unused_come_first(symbols, counts, symbols.size)
  occurring_are_counted(counts, counts.size)
}
