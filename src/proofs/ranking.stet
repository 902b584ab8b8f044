// Carries totals between a list by symbol, and one by rank that has only the symbols that occur.

part of lengths

spec fn occurring(counts: [Int], size: Int) -> [Int] {
  range_list(0, size).filter(symbol => (counts.get(symbol) else 0) > 0)
}

proof fn occurring_sums(counts: [Int], lengths: [Int], size: Int) {
  require 0 <= size <= counts.size,
    lengths.size == counts.size,
    every count in counts { count >= 0 }
  decreases size

  spec symbols = occurring(counts, size)
  spec space = symbols.sum(symbol => space_for(lengths.get(symbol) else 0))
  claim symbols.sum(symbol => bits_for(counts, lengths, symbol))
    == range_list(0, size).sum(symbol => bits_for(counts, lengths, symbol))
  claim space <= lengths[..size].sum(length => space_for(length))
  claim if covers(counts, lengths) { space == lengths[..size].sum(length => space_for(length)) }

  if size > 0 { occurring_sums(counts, lengths, size - 1) }
}

spec fn is_ranked(by_rank: [Int], by_symbol: [Int], symbols: [Int]) -> Bool {
  by_rank.size == symbols.size and every rank in 0..symbols.size {
    0 <= symbols[rank] < by_symbol.size and by_rank[rank] == by_symbol[symbols[rank]]
  }
}

proof fn ranked_sums(
  counts: [Int],
  lengths: [Int],
  symbols: [Int],
  weights: [Int],
  ranked: [Int],
  size: Int,
) {
  require is_ranked(weights, counts, symbols), is_ranked(ranked, lengths, symbols)
  require 0 <= size <= symbols.size, every length in ranked { length > 0 }
  decreases size
  claim symbols[..size].sum(symbol => bits_for(counts, lengths, symbol))
    == range_list(0, size).sum(rank => bits_for(weights, ranked, rank))
  claim symbols[..size].sum(symbol => space_for(lengths.get(symbol) else 0))
    == ranked[..size].sum(length => share(length))

  if size > 0 {
    ranked_sums(counts, lengths, symbols, weights, ranked, size - 1)
  }
}

proof fn ranking_keeps_totals(
  counts: [Int],
  lengths: [Int],
  symbols: [Int],
  weights: [Int],
  ranked: [Int],
) {
  require is_permutation(symbols, occurring(counts, counts.size)),
    every count in counts { count >= 0 }
  require is_ranked(weights, counts, symbols), is_ranked(ranked, lengths, symbols)
  require lengths.size == counts.size, every length in ranked { length > 0 }
  claim total_bits(counts, lengths) == total_bits(weights, ranked)
  claim if has_room(lengths) { ranked.sum(length => share(length)) <= 1 << 32 }
  claim if covers(counts, lengths) and ranked.sum(length => share(length)) <= 1 << 32 {
    has_room(lengths)
  }

  occurring_sums(counts, lengths, counts.size)
  ranked_sums(counts, lengths, symbols, weights, ranked, symbols.size)
}

spec fn by_rank(lengths: [Int], symbols: [Int]) -> [Int] {
  symbols.map(symbol => lengths.get(symbol) else 0)
}

// A code for the symbols is one for the ranks too, with the same total.
proof fn rival_has_ranks(
  counts: [Int],
  rival: [Int],
  symbols: [Int],
  weights: [Int],
  max_length: Int,
) {
  require is_permutation(symbols, occurring(counts, counts.size)),
    every count in counts { count >= 0 }
  require is_ranked(weights, counts, symbols), every weight in weights { weight > 0 }
  require is_possible(rival, counts, max_length)

  spec ranked = by_rank(rival, symbols)
  claim is_code_for(ranked, weights, max_length)
    and total_bits(counts, rival) == total_bits(weights, ranked)

  ranking_keeps_totals(counts, rival, symbols, weights, ranked)
}

proof fn ranking_keeps_the_sum(counts: [Int], symbols: [Int], weights: [Int]) {
  require is_permutation(symbols, occurring(counts, counts.size)),
    every count in counts { count >= 0 }
  require is_ranked(weights, counts, symbols)
  claim weights.sum() == counts.sum()

  prove every size in 0..counts.size + 1 {
    occurring(counts, size).sum(symbol => counts.get(symbol) else 0) == counts[..size].sum()
  }

  permutation_sum(symbols, occurring(counts, counts.size), symbol => counts.get(symbol) else 0)
}
