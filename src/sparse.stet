// Counts symbols and finds their words without a list that's as long as the alphabet. It's for a
// block that's so much shorter that filling such a list would be most of the work or the memory.

must only panic explicitly

import sorted/numbers as sorting
import ./entries {
  are_rising, counted_if_it_occurs, each_entry_is_found, is_code, is_tally, lengths_of, numbers_of,
  place_of, times_in,
}
import ./lookup { Entry }
import ./packing { Packed, no_word, word_for, words_for }
import ./symbol { AlphabetSize, Symbol, UnknownSymbol }

// Whether a list of `size` items would cost more than sorting or searching for `count` symbols.
pub inline fn is_sparse(size: Size, count: Size) -> Bool { size > max(256, 32 * count) }

// Whether a list of `size` items is both quick and small enough for a block of `count` symbols. An
// Encoder can hold 12 bytes for each item, as it counts one block beside the last one's words. This
// keeps that to 24 bytes for each symbol plus 24 MB, which is within what spreading ids may add.
pub inline fn suits_list(size: Size, count: Size) -> Bool {
  not is_sparse(size, count) and size <= 2 * count + (1 << 21)
}

// Gives the same answer as `tally`.
pub fn tally_by_sorting<S: Symbol>(
  symbols: [S],
  alphabet_size: AlphabetSize,
) -> (List<Entry>, List<Size>) fails UnknownSymbol {
  spec numbers = numbers_of(symbols)
  claim succeeds == every number in numbers { number < alphabet_size }
  claim if succeeds { is_tally(result.0, result.1, numbers) }

  var sorted = symbols.map(symbol => symbol.number())
  if sorted.first_where(number => number >= alphabet_size) is some(number) {
    fail UnknownSymbol { number }
  }

  sorting.sort_u32s(edit sorted)
  found = runs_of(sorted)
  proof order_is_ignored(found.0, found.1, sorted, numbers)
  found
}

fn runs_of(sorted: [u32]) -> (List<Entry>, List<Size>) {
  proved require every i in 1..sorted.size { sorted[i - 1] <= sorted[i] }
  claim is_tally(result.0, result.1, sorted)
  claim never panics

  var entries = List<Entry>(), counts = List<Size>(), run_count = 1
  for at in 1..sorted.size { run_count += Int(sorted[at] != sorted[at - 1]) }

  // Growing could leave 16 spare bytes for each symbol, and a code's entries are kept.
  entries.reserve_exact(run_count)
  counts.reserve_exact(run_count)
  for at, number in sorted {
    invariant are_rising(entries) and counts.size == entries.size
    invariant every i in 0..at {
      sorted[i] <= sorted[at - 1] and any entry in entries { entry.symbol == sorted[i] }
    }

    invariant every i in 0..entries.size {
      counts[i] > 0 and counts[i] == times_in(sorted, at, entries[i].symbol)
    }

    proof counted_if_it_occurs(sorted, at, number)
    if at > 0 and number == sorted[at - 1] {
      counts[counts.size - 1] += 1
    } else {
      entries.push(Entry { symbol: number, length: 0 })
      counts.push(1)
    }
  }

  (entries, counts)
}

proof fn order_is_ignored(entries: [Entry], counts: [Int], sorted: [u32], numbers: [u32]) {
  require is_tally(entries, counts, sorted), is_permutation(sorted, numbers)
  claim is_tally(entries, counts, numbers)

  prove every entry in entries {
    times_in(sorted, sorted.size, entry.symbol) == times_in(numbers, numbers.size, entry.symbol)
  } by {
    // Each side is a count of the symbol, and sorting keeps those.
    times_are_counted(sorted, sorted.size, entry.symbol)
    times_are_counted(numbers, numbers.size, entry.symbol)
    permutation_count_of(sorted, numbers, entry.symbol)
  }
}

proof fn times_are_counted(numbers: [u32], size: Int, number: u32) {
  require 0 <= size <= numbers.size
  decreases size
  claim times_in(numbers, size, number) == numbers[..size].count_of(number)

  if size > 0 { times_are_counted(numbers, size - 1, number) }
}

// A code's words, in the order of its entries.
pub type SparseWords { pub readonly entries: List<Entry>, words: List<Packed> }
  where words.size == entries.size
  claim is_code(@entries)
  claim every i in 0..@entries.size { @words[i] == word_for(@entries, @entries[i].symbol) }

pub fn SparseWords.new(entries: [Entry]) -> SparseWords {
  proved require is_code(entries)
  claim result.entries == entries

  // A word depends only on the lengths and their order, so each symbol's place can stand for it.
  places = List.filled_by(entries.size, at => Entry { symbol: u32(at), length: entries[at].length })
  prove lengths_of(places) == lengths_of(entries)
  words = words_for(places, places.size)
  SparseWords { entries, words }
}

pub fn SparseWords.search(self, number: u32) -> Packed {
  claim result == word_for(@entries, number)

  at = @entries.partition_point(entry => entry.symbol < number)
  if at < @entries.size and @entries[at].symbol == number { @words[at] } else { no_word }
}

// The guide only saves searching. What it says is checked, so no proof depends on it.
pub inline fn SparseWords.find(self, number: u32, guide: Guide) -> Packed {
  claim result == word_for(@entries, number)

  if guide.place_of(number) is some(at) and at < @entries.size and @entries[at].symbol == number {
    return @words[at]
  }

  @search(number)
}

// Says where each symbol's entry is, in a 32nd of the memory of a list with a word for each symbol.
pub type Guide { rows: List<Marks> }

// For 32 symbols in a row, a bit for each that has a word, and the place of the first one's entry.
data Marks { bits: u32, first: u32 }

pub fn Guide.new(entries: [Entry]) -> Guide {
  proved require are_rising(entries)

  last = entries.last() else return Guide { rows: [] }
  var rows = List.filled(last.symbol / 32 + 1, Marks { bits: 0, first: 0 })
  for at, entry in reverse entries {
    edit marks = rows[entry.symbol / 32]
    marks = Marks { bits: marks.bits | (u32(1) << (entry.symbol % 32)), first: u32(at) }
  }

  Guide { rows }
}

// Where a symbol's entry is, if it has one.
inline fn Guide.place_of(self, number: u32) -> Size? {
  marks = try @rows.get(number / 32)
  Int(marks.first) + (marks.bits & ((u32(1) << (number % 32)) - 1)).count_ones()
}
