// The terms for claims about a code that's given by its entries. None of this is compiled.

part proofs/entries

import ./code { Code, canonical_pattern, end_of, words_of }
import ./lookup { Entry }
import ./rules {
  bits_for, has_room, is_best, is_possible, is_within, prefix_code_has_room, share, space_for,
  total_bits,
}
import ./symbol { Symbol }

pub spec fn numbers_of<S: Symbol>(symbols: [S]) -> [u32] {
  claim result.size == symbols.size
  claim every i in 0..symbols.size { result[i] == symbols[i].number() }

  symbols.map(symbol => symbol.number())
}

pub spec fn lengths_of(entries: [Entry]) -> [Int] {
  claim result.size == entries.size
  claim every i in 0..entries.size { result[i] == entries[i].length }

  entries.map(entry => Int(entry.length))
}

pub spec fn are_rising(entries: [Entry]) -> Bool {
  every j in 0..entries.size {
    entries[j].symbol >= j and every i in 0..j { entries[i].symbol < entries[j].symbol }
  }
}

// Each symbol is there once, in order, and some prefix code has these lengths.
pub spec fn is_code(entries: [Entry]) -> Bool {
  are_rising(entries)
    and (every entry in entries { entry.length > 0 })
    and has_room(lengths_of(entries))
}

// The entries are the symbols below `end` that have words, given each symbol's length.
pub spec fn lists_up_to(entries: [Entry], lengths: [Int], end: Int) -> Bool {
  0 <= end <= lengths.size
    and are_rising(entries)
    and (every entry in entries {
      entry.symbol < end and entry.length > 0 and entry.length == lengths[entry.symbol]
    })
    and every symbol in 0..end {
      lengths[symbol] == 0 or any entry in entries { entry.symbol == symbol }
    }
}

pub spec fn are_entries_of(entries: [Entry], lengths: [Int]) -> Bool {
  lists_up_to(entries, lengths, lengths.size)
}

// The symbols that have words, given each symbol's length.
pub spec fn entries_in(lengths: [Int]) -> [Entry] {
  decreases lengths.size

  last = lengths.last() else return []
  earlier = entries_in(lengths[..lengths.size - 1])
  if 0 < last <= 32 {
    earlier + [Entry { symbol: u32.wrap(lengths.size - 1), length: u8(last) }]
  } else {
    earlier
  }
}

// The pattern of an entry's word, in the canonical order.
pub spec fn pattern_at(entries: [Entry], place: Int) -> Int {
  if 0 <= place < entries.size { canonical_pattern(lengths_of(entries), place) } else { 0 }
}

// Which entry a symbol has, or -1 if it has none.
pub spec fn place_of(entries: [Entry], number: Int) -> Int {
  opaque

  claim -1 <= result < entries.size
  claim if result >= 0 { entries[result].symbol == number }
  claim if result < 0 {
    every entry in entries { entry.symbol != number }
  }

  entries.find_where(entry => entry.symbol == number) else -1
}

// The length of a symbol's word, or 0 if it has none.
pub spec fn length_for(entries: [Entry], number: Int) -> Int {
  claim 0 <= result <= 32

  if place_of(entries, number) < 0 { 0 } else { Int(entries[place_of(entries, number)].length) }
}

pub spec fn has_words(entries: [Entry], numbers: [u32]) -> Bool {
  every number in numbers { place_of(entries, number) >= 0 }
}

// How many bits these symbols' words take.
pub spec fn bits_of(entries: [Entry], numbers: [u32]) -> Int {
  claim 0 <= result <= 32 * numbers.size

  numbers.sum(number => length_for(entries, number))
}

// A rival is given by each symbol's length. It has a word within the cap for each of the numbers.
pub spec fn is_rival(lengths: [Int], numbers: [u32], max_length: Int) -> Bool {
  has_room(lengths)
    and is_within(lengths, max_length)
    and every number in numbers { (lengths.get(number) else 0) > 0 }
}

// The code has a word within the cap for each number, and no rival takes fewer bits for them all.
pub spec fn is_best_code(entries: [Entry], numbers: [u32], max_length: Int) -> Bool {
  is_code(entries)
    and has_words(entries, numbers)
    and is_within(lengths_of(entries), max_length)
    and every rival: List<Int> {
      if is_rival(rival, numbers, max_length) {
        bits_of(entries, numbers) <= numbers.sum(number => rival.get(number) else 0)
      }
    }
}

// How many of the first `size` numbers are this one.
pub spec fn times_in(numbers: [u32], size: Int, number: Int) -> Int {
  require 0 <= size <= numbers.size
  claim 0 <= result <= size

  if size == 0 {
    0
  } else {
    times_in(numbers, size - 1, number) + Int(numbers[size - 1] == number)
  }
}

// The entries are the numbers that occur, and each has its count.
pub spec fn is_tally(entries: [Entry], counts: [Int], numbers: [u32]) -> Bool {
  are_rising(entries)
    and counts.size == entries.size
    and has_words(entries, numbers)
    and every i in 0..entries.size {
      counts[i] > 0 and counts[i] == times_in(numbers, numbers.size, entries[i].symbol)
    }
}

// The total over the first entries of each one's count times its symbol's weight.
pub spec fn weighed(entries: [Entry], counts: [Int], size: Int, weight: fn(Int) -> Int) -> Int {
  require 0 <= size <= entries.size, size <= counts.size

  if size == 0 { return 0 }
  weighed(entries, counts, size - 1, weight) + counts[size - 1] * weight(entries[size - 1].symbol)
}
