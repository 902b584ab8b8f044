// Chooses how many bits each symbol's code word has.

must only panic explicitly

part proofs/ranking

import ./package_merge { is_best_for, is_code_for, package_merge }
import ./rules {
  bits_for, can_code, covers, has_room, is_best, is_possible, is_within, share, space_for,
  total_bits,
}

// The longest word that any code can have, so that a word fits in a u32.
pub const longest_word = 32

// The number of bits in a symbol's word, or 0 if it has none.
pub type Length = Int where 0 <= it <= longest_word

// A cap on the length of a code's words.
pub type MaxLength = Int where 1 <= it <= longest_word

// Up to this total of the counts, a number of bits is sure to fit in an Int.
pub const max_total = 1 << 56

// More symbols occur than there are words of `max_length` bits.
pub data TooManySymbols { symbol_count: Size, max_length: MaxLength }

// The counts add up to more than 2^56.
pub data CountsTooLarge {}

TooManySymbols is Shown {
  fn text(self) -> LogLine {
    "{@symbol_count} different symbols don't fit in a code whose max_length is {@max_length}"
  }
}

CountsTooLarge is Shown {
  fn text(self) -> LogLine { "the counts add up to more than 2^56" }
}

// Returns the length of each symbol's word in a best code, where `counts[s]` is how often symbol s
// occurs. A symbol that doesn't occur gets no word.
pub fn best_lengths(counts: [Size], max_length: MaxLength) -> List<Length>
    fails TooManySymbols | CountsTooLarge {
  claim succeeds == can_code(counts, max_length)
  claim if succeeds { is_best(result, counts, max_length) }

  check_total(counts)
  symbols = rarest_first(counts)
  if symbols.size > 1 << max_length {
    fail TooManySymbols { symbol_count: symbols.size, max_length }
  }

  weights = symbols.map(symbol => Int(counts[symbol]))
  proof ranking_keeps_the_sum(counts, symbols, weights)
  ranked = package_merge(weights, max_length)
  var lengths = List<Length>.filled(counts.size, 0)
  for rank, symbol in symbols {
    invariant every i in 0..rank { lengths[symbols[i]] == ranked[i] }

    lengths[symbol] = ranked[rank]
  }

  prove covers(lengths, counts)
  proof best_by_rank_is_best(counts, lengths, symbols, weights, ranked, max_length)
  lengths
}

pub fn check_total(counts: [Size]) {
  claim fails == (counts.sum() > max_total)

  var total = 0
  for symbol, count in counts {
    invariant total == counts[..symbol].sum() and total <= max_total

    total += count
    if total > max_total { fail CountsTooLarge {} }
  }
}

// Returns the symbols that occur. The sort is stable, so equal counts always give the same code.
fn rarest_first(counts: [Size]) -> List<Int> {
  claim is_permutation(result, occurring(counts, counts.size))
  claim result.size == counts.count(count => count > 0)
  claim every symbol in 0..counts.size { counts[symbol] == 0 or result.has(symbol) }
  claim every symbol in result { 0 <= symbol < counts.size and counts[symbol] > 0 }
  claim every j in 0..result.size {
    every i in 0..j {
      result[i] != result[j] and counts[result[i]] <= counts[result[j]]
    }
  }

  var symbols = List<Int>()
  for symbol, count in counts {
    invariant symbols == occurring(counts, symbol)
    invariant symbols.size == counts[..symbol].count(earlier => earlier > 0)

    if count > 0 { symbols.push(symbol) }
  }

  symbols.sort_by_int(symbol => counts[symbol])
  symbols
}
