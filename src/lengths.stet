// Chooses how many bits each symbol's code word has.

import ./package_merge { package_merge }

// The longest word that any code can have, so that a word fits in a u32.
pub const longest_word = 32

// The number of bits in a symbol's word, or 0 if it has none.
pub type Length = Int where 0 <= it <= longest_word

// A cap on the length of a code's words.
pub type MaxLength = Int where 1 <= it <= longest_word

// Up to this total of the counts, a number of bits is sure to fit in an Int.
pub const max_total = 1 << 56

// More symbols occur than there are words of `max_length` bits.
pub data TooManySymbols { symbol_count: Size, max_length: MaxLength }

// The counts add up to more than 2^56.
pub data CountsTooLarge {}

TooManySymbols is Shown {
  fn text(self) -> LogLine {
    "{@symbol_count} different symbols don't fit in a code whose max_length is {@max_length}"
  }
}

CountsTooLarge is Shown {
  fn text(self) -> LogLine { "the counts add up to more than 2^56" }
}

// Returns the length of each symbol's word in a best code, where `counts[s]` is how often symbol s
// occurs. A symbol that doesn't occur gets no word.
pub fn best_lengths(counts: [Size], max_length: MaxLength) -> List<Length>
    fails TooManySymbols | CountsTooLarge {
  check_total(counts)
  symbols = rarest_first(counts)
  if symbols.size > 1 << max_length {
    fail TooManySymbols { symbol_count: symbols.size, max_length }
  }

  ranked = package_merge(symbols.map(symbol => Int(counts[symbol])), max_length)
  var lengths = List<Length>.filled(counts.size, 0)
  for rank, symbol in symbols { lengths[symbol] = ranked[rank] }
  lengths
}

pub fn check_total(counts: [Size]) {
  var total = 0
  for count in counts {
    total += count
    if total > max_total { fail CountsTooLarge {} }
  }
}

// Returns the symbols that occur. The sort is stable, so equal counts always give the same code.
fn rarest_first(counts: [Size]) -> List<Int> {
  claim every symbol in result { 0 <= symbol < counts.size and counts[symbol] > 0 }
  claim every j in 0..result.size {
    every i in 0..j { counts[result[i]] <= counts[result[j]] }
  }

  var symbols = List<Int>()
  for symbol, count in counts {
    if count > 0 { symbols.push(symbol) }
  }

  symbols.sort_by_int(symbol => counts[symbol])
  symbols
}
