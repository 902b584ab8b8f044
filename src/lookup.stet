// Two-level lookup tables, which find the word at the start of some bits.
//
// The first few bits index a root table, which gives the word's length. That picks a subtable,
// which the whole word indexes. Canonical words of one length are consecutive numbers, so the
// subtables are just the symbols in order of length, and take little time to build. If the symbols
// are bytes and no word is long, the table is flat, and the root has the symbols too.

must only panic explicitly

import cursor/bits
import ./code { Code, Oversubscribed }
import ./damaged { Damaged }
import ./entries { code_has_entries, entries_in, is_code }
import ./lanes { RoundSize, window_bits }
import ./lengths { Length, longest_word }

// A root of 12 bits takes 8 KB, so it stays in the processor's nearest cache.
const usual_root_bits = 12

// Four words of this length fit in a lane's window.
pub const max_flat_bits = 14

pub type RootBits = Int where 1 <= it <= max_flat_bits
pub type Width = u8 where it <= longest_word

// An item of the root. Its low byte is a word's length, or 0 if it has to be searched for.
// In a flat table, its high byte is the word's symbol.
pub type Cell = u16 where it % 256 <= longest_word

pub inline fn length_in(cell: Cell) -> Width { u8(cell % 256) }
pub inline fn symbol_in(cell: Cell) -> u32 { cell / 256 }

// How many cells one vector holds.
const per_store = 16

// A symbol, and the length of its word.
pub data Entry { symbol: u32, length: Width }

// The words up to each length begin the strings of 32 bits that are below this.
type End = Int where 0 <= it <= 1 << longest_word
type Ends = [End; longest_word + 1]

pub type Table {
  pub readonly alphabet_size: Size,
  internal readonly longest: Length,
  internal readonly symbols: List<u32>,  // In the order of their words.
  offsets: [u64; longest_word + 1],  // A pattern plus this, modulo 2^64, is its place in `symbols`.
  ends: Ends,
  places: [Size; longest_word + 1],  // Where the symbols of each length end.
  internal readonly root_bits: RootBits,
  root: List<Cell>,
  internal readonly per_round: RoundSize,  // This many words from `find_common` fit in a window.
  // Every symbol is a byte and every cell has a whole word, so one lookup is always enough.
  internal readonly is_flat: Bool,
} where root.size >= 1 << root_bits
  // No lookup can find a symbol that's outside the alphabet.
  claim every symbol in @symbols { symbol < @alphabet_size }
  claim has_room_up_to(@places, @longest) and @places[@longest] == @symbols.size
  claim @places[0] == 0

// The pattern that follows the last word of this length, if each length's symbols end at `places`.
spec fn pattern_after(places: [Int], length: Int) -> Int {
  require 0 <= length < places.size
  decreases length

  if length == 0 { return 0 }
  2 * pattern_after(places, length - 1) + places[length] - places[length - 1]
}

// The words never take more than all the patterns of their length.
spec fn has_room_up_to(places: [Int], longest: Int) -> Bool {
  0 <= longest <= longest_word and longest < places.size and every length in 1..longest + 1 {
    0 <= places[length - 1] <= places[length] <= places[longest]
      and 0 <= pattern_after(places, length) <= 1 << length
  }
}

// Returns the symbols that have words, in rising order.
pub fn entries_of(code: Code) -> List<Entry> {
  claim result == entries_in(code.lengths) and is_code(result)

  var entries = List<Entry>()
  for symbol, length in code.lengths {
    invariant entries == entries_in(code.lengths[..symbol])

    prove code.lengths[..symbol + 1][..symbol] == code.lengths[..symbol]
    if length > 0 {
      entries.push(Entry { symbol: u32(symbol), length: u8(length) })
    }
  }

  proof code_has_entries(code)
  entries
}

// Collects the symbols that have words, in rising order. Each is ranked among those of its length
// as it comes. Each addition waits for the last, which costs nothing while a description is read.
pub type Roster {
  pub readonly members: List<Member> = [],
  counts: [Size; longest_word + 1] = [0; longest_word + 1],
}
  claim @counts[0] == 0 and @counts.sum() == @members.size
  claim every member in @members { member.rank < @counts[member.length] }

// There are at most `end` members, and all of their symbols are below it.
pub spec fn Roster.is_below(self, end: Int) -> Bool {
  @members.size <= end and every member in @members { member.symbol < end }
}

pub data Member { symbol: u32, rank: u32, length: Width }

pub inline fn Roster.new(room: Size) -> Roster {
  claim result.members.is_empty()

  var roster = Roster {}
  roster.members.reserve_exact(room)
  roster
}

pub inline fn Roster.add(edit self, symbol: u32, length: Width) {
  proved require length > 0, @is_below(symbol)
  claim @is_below(symbol + 1)

  @members.push(Member { symbol, rank: u32(@counts[length]), length })
  @counts[length] += 1
}

// Builds the tables for decoding a code. Keep them for as long as you use that code.
pub fn Table.new(code: Code) -> Table {
  claim result.alphabet_size == code.lengths.size

  var roster = Roster(0)
  for symbol, length in code.lengths {
    invariant roster.is_below(symbol)

    if length > 0 { roster.add(u32(symbol), u8(length)) }
  }

  Table.of(roster, code.lengths.size) catch Oversubscribed(_) { panic("a Code has room") }
}

internal simd fn Table.of(roster: Roster, alphabet_size: Size) -> Table fails Oversubscribed {
  proved require roster.is_below(alphabet_size)
  claim if succeeds { result.alphabet_size == alphabet_size }

  size = roster.members.size
  var places = [Size(0); longest_word + 1]
  var offsets = [u64(0); longest_word + 1], ends = [End(0); longest_word + 1]
  var longest: Length = 0, place = 0, pattern = 0
  while place < size {
    invariant place == roster.counts[..longest + 1].sum() and place == places[longest]
    invariant places[0] == 0 and place <= size
    invariant pattern == pattern_after(places, longest) and 0 <= pattern <= 1 << longest
    invariant has_room_up_to(places, longest)
    invariant every length in 1..longest + 1 {
      places[length] == places[length - 1] + roster.counts[length]
    }

    spec before = places
    longest += 1
    offsets[longest] = u64.wrap(place - 2 * pattern)
    (place, pattern) = (place + roster.counts[longest], 2 * pattern + roster.counts[longest])
    if pattern > 1 << longest { fail Oversubscribed {} }
    ends[longest] = pattern << (longest_word - longest)
    places[longest] = place
    prove every length in 0..longest {
      pattern_after(places, length) == pattern_after(before, length)
    }
  }

  var symbols = List.filled(size + per_store, u32(0))
  for member in roster.members {
    invariant every symbol in symbols { symbol == 0 or symbol < alphabet_size }

    prove member.length <= longest
    symbols[places[member.length - 1] + member.rank] = member.symbol
  }

  is_flat = alphabet_size <= 256 and 1 <= longest <= max_flat_bits and pattern == 1 << longest
  root_bits = if is_flat { longest } else { longest.clamp(1, usual_root_bits) }
  per_round = per_round_for(ends[..longest + 1])
  root = if is_flat {
    flat_root(symbols, places, root_bits)
  } else {
    root_for(ends[..min(longest, window_bits / per_round) + 1], root_bits)
  }

  symbols.truncate(size)
  Table {
    alphabet_size,
    longest,
    symbols,
    offsets,
    ends,
    places,
    root_bits,
    root,
    per_round,
    is_flat,
  }
}

// The symbols whose words have each length end at `places[length]`. The root for each width is the
// narrower one with each cell doubled, and then the words of that length.
inline fn flat_root(
  symbols: [u32],
  places: [Size; longest_word + 1],
  root_bits: RootBits,
) -> List<Cell> {
  proved require has_room_up_to(places, root_bits), places[root_bits] + per_store <= symbols.size
  claim result.size >= 1 << root_bits

  // Each store is a whole vector. What it spills is overwritten later, or is never read.
  var root = List<Cell>.filled((1 << root_bits) + 2 * per_store, 0), at = 0
  for length in 1..root_bits + 1 {
    invariant at == pattern_after(places, length - 1) and at >= 0

    if at > 0 { double(edit root, 1 << (length - 1)) }
    at *= 2
    (first, count) = (places[length - 1], places[length] - places[length - 1])
    for done in 0..count by per_store {
      from = symbols[first + done..][..per_store]
      edit to = root[at + done..][..per_store]
      for k in 0..per_store { to[k] = (u16.wrap(from[k]) <<% 8) | u16(length) }
    }

    at += count
  }

  root
}

inline fn double(edit root: [Cell], count: Size) {
  require 2 * count + 2 * per_store <= root.size

  for vector in reverse 0..(count + per_store - 1) / per_store {
    var cells = [Cell(0); per_store]
    for k in 0..per_store { cells[k] = root[vector * per_store + k] }
    for k in 0..2 * per_store { root[2 * vector * per_store + k] = cells[k / 2] }
  }
}

// A few long words are left out of the root, if more of the others then fit in a window.
inline fn per_round_for(ends: [End]) -> RoundSize {
  all = ends.last() else 0
  common = ends.find_where(end => all - end <= all / 1024) else 0
  window_bits / max(common, max_flat_bits)
}

fn root_for(ends: [End], root_bits: RootBits) -> List<Cell> {
  require ends.size <= longest_word + 1
  claim result.size >= 1 << root_bits

  var root = List<Cell>.filled(1 << root_bits, 0)
  span = 1 << (longest_word - root_bits)
  for length in 1..ends.size {
    (from, to) = (ends[length - 1].ceil_div(span), ends[length] / span)
    if from < to { root[from..to].fill(u16(length)) }
  }

  root
}

// Whether each byte is its own word, as it is for data that can't be compressed.
internal fn Table.is_identity(self) -> Bool { @is_flat and @longest == 8 and @symbols.size == 256 }

internal fn Table.shortest(self) -> Int {
  claim 1 <= result <= longest_word

  @places.find_where(end => end > 0) else 1
}

// How many patterns of this length begin with a word.
internal spec fn Table.taken(self, length: Int) -> Int {
  if 0 <= length <= longest_word { pattern_after(@places, length) } else { 0 }
}

internal inline fn Table.symbols_of_length(self, length: Int) -> [u32] {
  proved require 1 <= length <= @longest
  claim 2 * @taken(length - 1) + result.size == @taken(length) and @taken(length) <= 1 << length

  @symbols[@places[length - 1]..@places[length]]
}

// Returns the word that starts at the top bit of `window`, or none if no word does.
internal inline fn Table.find(self, window: u64) -> Entry? {
  claim if result is some(entry) { entry.symbol < @alphabet_size and entry.length > 0 }

  if @find_common(@symbols, window) is some((symbol, length)) { return Entry { symbol, length } }
  for length in @root_bits + 1..@longest + 1 {
    if Int(window >> 32) < @ends[length] {
      return Entry { symbol: try @pick(@symbols, window, u8(length)), length: u8(length) }
    }
  }

  none
}

// Returns a word's symbol and length, given the table's symbols in any type. It misses the words
// that the root leaves out, which are rare: at most one index for each length has words of two
// lengths, and the long ones take at most a thousandth of the patterns.
internal inline fn Table.find_common<T: Plain>(self, symbols: [T], window: u64) -> (T, Width)? {
  length = length_in(@cell_at(window))
  if length == 0 { none } else { (try @pick(symbols, window, length), length) }
}

internal inline fn Table.cell_at(self, window: u64) -> Cell {
  @root[Int(window >> (64 - @root_bits))]
}

inline fn Table.pick<T: Plain>(self, symbols: [T], window: u64, length: Width) -> T? {
  place = (window >> (64 - length)) +% @offsets[length]
  if place < u64(symbols.size) { symbols[Int(place)] } else { none }
}

// Reads one word and returns its symbol, for a format that mixes words with other fields. A failure
// leaves the reader where it was.
pub fn Table.read(self, edit reader: bits.Reader) -> u32 fails Damaged {
  claim never panics
  claim terminates
  claim if succeeds { result < @alphabet_size }
  claim if succeeds { reader.position > old reader.position }
  claim if fails { reader.position == old reader.position }

  entry = @find(reader.peek()) else fail :unknown_word
  reader.skip(entry.length) catch _ { fail :truncated }
  entry.symbol
}
