// Two-level lookup tables, which find the word at the start of some bits.
//
// The first few bits index a root table, which gives the word's length. That picks a subtable,
// which the whole word indexes. Canonical words of one length are consecutive numbers, so the
// subtables are just the symbols in order of length, and take little time to build.

import cursor/bits
import ./code { Code, Oversubscribed }
import ./damaged { Damaged }
import ./lengths { Length, longest_word }

// A root of 12 bits takes 4 KB, so it stays in the processor's nearest cache.
const max_root_bits = 12

pub type RootBits = Int where 1 <= it <= max_root_bits
pub type Width = u8 where it <= longest_word

// A symbol, and the length of its word.
pub data Entry { symbol: u32, length: Width }

// The words up to each length begin the strings of 32 bits that are below this.
type End = Int where 0 <= it <= 1 << longest_word
type Ends = [End; longest_word + 1]

pub type Table {
  pub readonly alphabet_size: Size,
  internal readonly longest: Length,
  internal readonly symbols: List<u32>,  // In the order of their words.
  offsets: [u64; longest_word + 1],  // A pattern plus this, modulo 2^64, is its place in `symbols`.
  ends: Ends,
  internal readonly root_bits: RootBits,
  internal readonly root: List<Width>,  // It has 0 where the first bits don't settle the length.
} where root.size == 1 << root_bits

// Builds the tables for decoding a code. Keep them for as long as you use that code.
pub fn Table.new(code: Code) -> Table {
  var entries = List<Entry>()
  for symbol, length in code.lengths {
    if length > 0 {
      entries.push(Entry { symbol: u32(symbol), length: u8(length) })
    }
  }

  Table.of(entries, code.lengths.size) catch Oversubscribed(_) { panic("a Code has room") }
}

// The same, from just the symbols that have words, in rising order.
internal fn Table.of(entries: [Entry], alphabet_size: Size) -> Table fails Oversubscribed {
  var places = [Size(0); longest_word + 1]
  for entry in entries { places[entry.length] += 1 }

  var offsets = [u64(0); longest_word + 1], ends = [End(0); longest_word + 1]
  var longest: Length = 0, place = 0, pattern = 0
  while place < entries.size {
    longest += 1
    count = replace(edit places[longest], place)
    offsets[longest] = u64.wrap(place - 2 * pattern)
    (place, pattern) = (place + count, 2 * pattern + count)
    if pattern > 1 << longest { fail Oversubscribed {} }
    ends[longest] = pattern << (longest_word - longest)
  }

  var symbols = List.filled(entries.size, u32(0))
  for entry in entries {
    symbols[places[entry.length]] = entry.symbol
    places[entry.length] += 1
  }

  root_bits = longest.clamp(1, max_root_bits)
  root = root_for(ends[..longest + 1], root_bits)
  Table { alphabet_size, longest, symbols, offsets, ends, root_bits, root }
}

fn root_for(ends: [End], root_bits: RootBits) -> List<Width> {
  claim result.size == 1 << root_bits

  var root = List<Width>.filled(1 << root_bits, 0)
  span = 1 << (longest_word - root_bits)
  for length in 1..ends.size {
    (from, to) = (ends[length - 1].ceil_div(span), ends[length] / span)
    if from < to { root[from..to].fill(u8(length)) }
  }

  root
}

// Returns the word that starts at the top bit of `window`, or none if no word does.
internal inline fn Table.find(self, window: u64) -> Entry? {
  if @find_common(window) is some(entry) { return entry }
  for length in @root_bits + 1..@longest + 1 {
    if Int(window >> 32) < @ends[length] { return @entry_at(window, u8(length)) }
  }

  none
}

// The same, but it misses the words whose first bits don't settle their length. Those are rare,
// since at most one index of the root is like that for each length.
internal inline fn Table.find_common(self, window: u64) -> Entry? {
  length = @root[Int(window >> (64 - @root_bits))]
  if length == 0 { none } else { @entry_at(window, length) }
}

inline fn Table.entry_at(self, window: u64, length: Width) -> Entry? {
  place = (window >> (64 - length)) +% @offsets[length]
  if place < u64(@symbols.size) { Entry { symbol: @symbols[Int(place)], length } } else { none }
}

// Reads one word and returns its symbol, for a format that mixes words with other fields. A failure
// leaves the reader where it was.
pub fn Table.read(self, edit reader: bits.Reader) -> u32 fails Damaged {
  tested claim if succeeds { result < @alphabet_size }

  entry = @find(reader.peek()) else fail :unknown_word
  reader.skip(entry.length) catch _ { fail :truncated }
  entry.symbol
}
