// Two-level lookup tables, which find the word at the start of some bits.
//
// The first few bits index a root table, which gives the word's length. That picks a subtable,
// which the whole word indexes. Canonical words of one length are consecutive numbers, so the
// subtables are just the symbols in order of length, and take little time to build. If the symbols
// are bytes and no word is long, the table is flat, and the root has the symbols too.

must only panic explicitly

part proofs/lookup

import cursor/bits
import ./code { Code, Oversubscribed, end_of, ends_fit_if_there_is_room, word_is_counted, words_of }
import ./damaged { Damaged }
import ./described { bytes_of }
import ./entries {
  are_rising, code_has_entries, each_entry_is_found, entries_in, is_code, length_for, lengths_of,
  place_of,
}
import ./lanes { RoundSize, window_bits }
import ./lengths { Length, longest_word }
import ./rules { space_for }
import ./spelling {
  bytes_are_their_own_words, is_identity, is_word, length_at, pattern_for, starts_with_word,
  symbol_at, top, window_has_number, window_has_word,
}

// A root of 12 bits takes 8 KB, so it stays in the processor's nearest cache.
const usual_root_bits = 12

// Four words of this length fit in a lane's window.
pub const max_flat_bits = 14

pub type RootBits = Int where 1 <= it <= max_flat_bits
pub type Width = u8 where it <= longest_word

// An item of the root. Its low byte is a word's length, or 0 if it has to be searched for.
// In a flat table, its high byte is the word's symbol.
pub type Cell = u16 where it % 256 <= longest_word

pub inline fn length_in(cell: Cell) -> Width { u8(cell % 256) }
pub inline fn symbol_in(cell: Cell) -> u32 { cell / 256 }

// How many cells one vector holds.
const per_store = 16

// A symbol, and the length of its word.
pub data Entry { symbol: u32, length: Width }

// The words up to each length begin the strings of 32 bits that are below this.
type End = Int where 0 <= it <= 1 << longest_word
type Ends = [End; longest_word + 1]

pub type Table {
  pub readonly alphabet_size: Size,
  internal readonly longest: Length,
  internal readonly symbols: List<u32>,  // In the order of their words.
  offsets: [u64; longest_word + 1],  // A pattern plus this, modulo 2^64, is its place in `symbols`.
  ends: Ends,
  places: [Size; longest_word + 1],  // Where the symbols of each length end.
  internal readonly root_bits: RootBits,
  root: List<Cell>,
  internal readonly per_round: RoundSize,  // This many words from `find_common` fit in a window.
  // Every symbol is a byte and every cell has a whole word, so one lookup is always enough.
  internal readonly is_flat: Bool,
  internal readonly code: ProofOnly<List<Entry>>,
} where root.size >= 1 << root_bits
  // No lookup can find a symbol that's outside the alphabet.
  claim every symbol in @symbols { symbol < @alphabet_size }
  claim is_code(@code) and @code.size == @symbols.size
  claim every entry in @code { entry.length <= @longest and entry.symbol < @alphabet_size }
  // Each lookup finds the word that the code has there.
  claim are_in_word_order(@code, @symbols, @places, @longest)
  claim every length in 1..@longest + 1 {
    @ends[length] == reach(@code, length)
      and @offsets[length] == u64.wrap(@places[length] - taken(@code, length))
  }
  claim is_root(@code, @root, @root_bits, min(@longest, window_bits / @per_round))
  claim if @is_flat {
    is_flat_root(@code, @root, @root_bits) and @alphabet_size <= 256
  }

// Returns the symbols that have words, in rising order.
pub fn entries_of(code: Code) -> List<Entry> {
  claim result == entries_in(code.lengths) and is_code(result)

  var entries = List<Entry>()
  for symbol, length in code.lengths {
    if length > 0 {
      entries.push(Entry { symbol: u32(symbol), length: u8(length) })
    }
  }

  proof code_has_entries(code)
  entries
}

// Collects the symbols that have words, in rising order. Each is ranked among those of its length
// as it comes. Each addition waits for the last, which costs nothing while a description is read.
pub type Roster {
  pub readonly members: List<Member> = [],
  counts: [Size; longest_word + 1] = [0; longest_word + 1],
  pub readonly entries: ProofOnly<List<Entry>> = proof_only([]),
}
  claim @entries.size == @members.size and are_rising(@entries)
  claim every i in 0..@members.size {
    @members[i].symbol == @entries[i].symbol
      and @members[i].length == @entries[i].length
      and @entries[i].length > 0
      and @members[i].rank == words_of(lengths_of(@entries), @entries[i].length, i)
  }
  claim @counts.sum() == @members.size
  claim every length in 0..longest_word + 1 { @counts[length] == count_of_length(@entries, length) }

// All of the members' symbols are below `end`.
pub spec fn Roster.is_below(self, end: Int) -> Bool {
  @entries.size <= end and every entry in @entries { entry.symbol < end }
}

pub data Member { symbol: u32, rank: u32, length: Width }

pub inline fn Roster.new(room: Size) -> Roster {
  claim result.entries == []

  var roster = Roster {}
  roster.members.reserve_exact(room)
  roster
}

pub inline fn Roster.add(edit self, symbol: u32, length: Width) {
  proved require length > 0, @is_below(symbol)
  claim @entries == old @entries + [Entry { symbol, length }]

  @members.push(Member { symbol, rank: u32(@counts[length]), length })
  @counts[length] += 1
  @entries = proof_only(@entries + [Entry { symbol, length }])
}

// Builds the tables for decoding a code. Keep them for as long as you use that code.
pub fn Table.new(code: Code) -> Table {
  claim result.alphabet_size == code.lengths.size and result.code == entries_in(code.lengths)

  var roster = Roster(0)
  for symbol, length in code.lengths {
    invariant roster.is_below(symbol) and roster.entries == entries_in(code.lengths[..symbol])

    prove code.lengths[..symbol + 1][..symbol] == code.lengths[..symbol]
    if length > 0 { roster.add(u32(symbol), u8(length)) }
  }

  proof code_has_entries(code)
  Table.of(roster, code.lengths.size) catch Oversubscribed(_) { never }
}

internal fn Table.of_entries(entries: [Entry], alphabet_size: Size) -> Table {
  proved require is_code(entries), every entry in entries { entry.symbol < alphabet_size }
  claim result.code == entries

  var roster = Roster(entries.size)
  for entry in entries { roster.add(entry.symbol, entry.length) }

  Table.of(roster, alphabet_size) catch Oversubscribed(_) { never }
}

internal simd fn Table.of(roster: Roster, alphabet_size: Size) -> Table fails Oversubscribed {
  proved require roster.is_below(alphabet_size)
  claim succeeds == is_code(roster.entries)
  claim if succeeds {
    result.alphabet_size == alphabet_size and result.code == roster.entries
  }

  spec code = roster.entries
  size = roster.members.size
  var places = [Size(0); longest_word + 1]
  var offsets = [u64(0); longest_word + 1], ends = [End(0); longest_word + 1]
  var longest: Length = 0, place = 0, pattern = 0
  while place < size {
    invariant place == roster.counts[..longest + 1].sum() and place == places[longest]
    invariant pattern == taken(code, longest) and pattern <= 1 << longest
    invariant place <= size and are_places(places, roster.counts, longest) and ends[0] == 0
    invariant every length in 1..longest + 1 {
      ends[length] == reach(code, length)
        and offsets[length] == u64.wrap(places[length] - taken(code, length))
    }

    decreases longest_word - longest

    longest += 1
    offsets[longest] = u64.wrap(place - 2 * pattern)
    (place, pattern) = (place + roster.counts[longest], 2 * pattern + roster.counts[longest])
    proof ends_fit_if_there_is_room(lengths_of(code), longest)
    if pattern > 1 << longest { fail Oversubscribed {} }
    ends[longest] = pattern << (longest_word - longest)
    places[longest] = place
  }

  proof all_are_counted(code, roster.counts, longest)
  var symbols = in_word_order(roster, places, longest, alphabet_size)
  is_flat = alphabet_size <= 256 and 1 <= longest <= max_flat_bits and pattern == 1 << longest
  root_bits = if is_flat { longest } else { longest.clamp(1, usual_root_bits) }
  per_round = per_round_for(ends[..longest + 1])
  limit = min(longest, window_bits / per_round)
  root = if is_flat {
    flat_root(symbols, places, root_bits, roster.entries)
  } else {
    root_for(ends[..limit + 1], root_bits)
  }

  prove every window: u64 {
    is_cell_for(code, root[top(window, root_bits)], window, root_bits, limit)
  } by {
    tops_nest(window, 1, root_bits)
    if is_flat {
      flat_cell_is_right(code, root, root_bits, window)
    } else {
      spanning_cell_is_right(
        code,
        ends[..limit + 1],
        root[top(window, root_bits)],
        window,
        root_bits,
        longest,
      )
    }
  }

  proof spare_room_is_not_needed(code, symbols, places, longest)
  symbols.truncate(size)
  Table {
    alphabet_size,
    longest,
    symbols,
    offsets,
    ends,
    places,
    root_bits,
    root,
    per_round,
    is_flat,
    code: roster.entries,
  }
}

// Returns the symbols in the order of their words, and then a vector's worth of zeros.
inline fn in_word_order(
  roster: Roster,
  places: [Size; longest_word + 1],
  longest: Length,
  alphabet_size: Size,
) -> List<u32> {
  spec code = roster.entries
  proved require is_code(code),
    roster.is_below(alphabet_size),
    every entry in code { entry.length <= longest }
  proved require are_places(places, roster.counts, longest), places[longest] == code.size
  claim result.size == code.size + per_store and are_in_word_order(code, result, places, longest)
  claim every symbol in result { symbol == 0 or symbol < alphabet_size }

  spec lengths = lengths_of(code)
  var symbols = List.filled(roster.members.size + per_store, u32(0))
  for at, member in roster.members {
    prove every i in 0..at {
      place_in_order(code, places, i) != place_in_order(code, places, at)
    } by {
      word_is_counted(lengths, i, at)
      word_is_counted(lengths, i, code.size)
      word_is_counted(lengths, at, code.size)
    }

    symbols[places[member.length - 1] + member.rank] = member.symbol
  }

  prove every length in 1..longest + 1 {
    has_words_from(code, symbols, places[length - 1], length)
  } by {
    ranks_give_words(code, symbols, places[length - 1], length)
  }

  symbols
}

// The symbols whose words have each length end at `places[length]`. The root for each width is the
// narrower one with each cell doubled, and then the words of that length.
inline fn flat_root(
  symbols: [u32],
  places: [Size; longest_word + 1],
  root_bits: RootBits,
  code: ProofOnly<List<Entry>>,
) -> List<Cell> {
  proved require is_code(code), are_in_word_order(code, symbols, places, root_bits)
  proved require places[root_bits] + per_store <= symbols.size,
    every symbol in symbols { symbol < 256 }
  proved require taken(code, root_bits) == 1 << root_bits
  claim result.size >= 1 << root_bits
  claim is_flat_root(code, result, root_bits)

  // Each store is a whole vector. What it spills is overwritten later, or is never read.
  var root = List<Cell>.filled((1 << root_bits) + 2 * per_store, 0), at = 0
  for length in 1..root_bits + 1 {
    invariant at == taken(code, length - 1) and are_flat_cells(code, root, at, length - 1)

    proof {
      ends_fit_if_there_is_room(lengths_of(code), length - 1)
      ends_fit_if_there_is_room(lengths_of(code), length)
    }

    spec narrow = root
    if at > 0 { double(edit root, 1 << (length - 1)) }
    at *= 2
    prove every index in 0..at { is_flat_cell(code, root[index], index, length) } by {
      doubled_cell_is_right(code, narrow[index / 2], index, length - 1)
    }

    (first, count) = (places[length - 1], places[length] - places[length - 1])
    put_cells(edit root[at..], symbols[first..], count, length)
    proof unfold has_words_from(code, symbols, first, length)
    prove every index in at..at + count { is_flat_cell(code, root[index], index, length) } by {
      prove root[index] == 256 * symbols[first + index - at] + length
    }

    at += count
  }

  root
}

inline fn put_cells(edit cells: [Cell], symbols: [u32], count: Size, length: RootBits) {
  proved require count + per_store <= cells.size, count + per_store <= symbols.size
  proved require every symbol in symbols { symbol < 256 }
  claim every i in 0..count { cells[i] == 256 * symbols[i] + length }

  for vector in 0..(count + per_store - 1) / per_store {
    from = symbols[vector * per_store..][..per_store]
    edit to = cells[vector * per_store..][..per_store]
    for k in 0..per_store { to[k] = (u16.wrap(from[k]) <<% 8) | u16(length) }
  }
}

inline fn double(edit root: [Cell], count: Size) {
  require 2 * count + 2 * per_store <= root.size
  claim every i in 0..2 * count { root[i] == (old root)[i / 2] }

  for vector in reverse 0..(count + per_store - 1) / per_store {
    invariant every i in 0..vector * per_store { root[i] == (old root)[i] }

    var cells = [Cell(0); per_store]
    for k in 0..per_store { cells[k] = root[vector * per_store + k] }
    for k in 0..2 * per_store { root[2 * vector * per_store + k] = cells[k / 2] }
  }
}

// A few long words are left out of the root, if more of the others then fit in a window.
inline fn per_round_for(ends: [End]) -> RoundSize {
  claim window_bits / result >= max_flat_bits

  all = ends.last() else 0
  common = ends.find_where(end => all - end <= all / 1024) else 0
  window_bits / max(common, max_flat_bits)
}

fn root_for(ends: [End], root_bits: RootBits) -> List<Cell> {
  require ends.size <= longest_word + 1
  claim result.size >= 1 << root_bits
  claim every index in 0..1 << root_bits {
    is_spanning_cell(ends, result[index], index, 1 << (longest_word - root_bits), ends.size)
  }

  var root = List<Cell>.filled(1 << root_bits, 0)
  span = 1 << (longest_word - root_bits)
  for length in 1..ends.size {
    invariant every index in 0..root.size {
      is_spanning_cell(ends, root[index], index, span, length)
    }

    (from, to) = (ends[length - 1].ceil_div(span), ends[length] / span)

    if from < to { root[from..to].fill(u16(length)) }
  }

  root
}

// Whether each byte is its own word, as it is for data that can't be compressed.
internal fn Table.is_identity(self) -> Bool {
  claim if result { is_identity(@code) }

  proof if @is_flat and @longest == 8 and @symbols.size == 256 { full_code_of_bytes(@code) }
  @is_flat and @longest == 8 and @symbols.size == 256
}

internal fn Table.shortest(self) -> Int {
  claim 1 <= result <= longest_word
  claim every length in 1..min(result, @longest + 1) { count_of_length(@code, length) == 0 }

  @places.find_where(end => end > 0) else 1
}

internal inline fn Table.symbols_of_length(self, length: Int) -> [u32] {
  proved require 1 <= length <= @longest
  claim result.size == count_of_length(@code, length) and taken(@code, length) <= 1 << length
  claim every rank in 0..result.size {
    is_word(@code, result[rank], 2 * taken(@code, length - 1) + rank, length)
  }

  @symbols[@places[length - 1]..@places[length]]
}

// Returns the word that starts at the top bit of `window`, or none if no word does.
internal inline fn Table.find(self, window: u64) -> Entry? {
  claim if result is some(entry) {
    entry.symbol < @alphabet_size and 0 < entry.length <= @longest
  }

  claim if result is some(entry) { starts_with_word(@code, window, entry.symbol, entry.length) }
  claim if result is none {
    every entry in @code {
      not starts_with_word(@code, window, entry.symbol, entry.length)
    }
  }

  if @find_common(@symbols, window) is some((symbol, length)) { return Entry { symbol, length } }
  for length in @root_bits + 1..@longest + 1 {
    proof {
      some_length_is_reached(@code, window, length - 1)
      length_is_in_reach(@code, window, length)
    }

    if Int(window >> 32) < @ends[length] {
      return Entry { symbol: try @pick(@symbols, window, u8(length)), length: u8(length) }
    }
  }

  prove every entry in @code {
    not starts_with_word(@code, window, entry.symbol, entry.length)
  } by {
    word_has_its_length(@code, entry.symbol)
  }

  none
}

// Returns a word's symbol and length, given the table's symbols in any type. It misses the words
// that the root leaves out, which are rare: at most one index for each length has words of two
// lengths, and the long ones take at most a thousandth of the patterns.
internal inline fn Table.find_common<T: Plain>(self, symbols: [T], window: u64) -> (T, Width)? {
  claim if result is some((found, length)) {
    0 < length <= min(@longest, window_bits / @per_round)
      and @is_found(symbols, window, found, length)
  }

  claim if result is none and symbols.size == @symbols.size {
    every length in 1..@root_bits + 1 { not has_length(@code, window, length) }
  }

  length = length_in(@cell_at(window))
  if length == 0 { none } else { (try @pick(symbols, window, length), length) }
}

// Where the symbol is, if the window starts with a word of this length.
internal spec fn Table.place_for(self, window: u64, length: Int) -> Int {
  (@places.get(length) else 0) - taken(@code, length) + top(window, length)
}

// What was found is the item of `symbols` for the word that the window starts with.
internal spec fn Table.is_found<T: Plain>(
  self,
  symbols: [T],
  window: u64,
  found: T,
  length: Int,
) -> Bool {
  place = @place_for(window, length)
  0 <= place < min(symbols.size, @symbols.size)
    and identical(found, symbols[place])
    and starts_with_word(@code, window, @symbols[place], length)
}

internal inline fn Table.cell_at(self, window: u64) -> Cell {
  claim is_cell_for(@code, result, window, @root_bits, min(@longest, window_bits / @per_round))
  claim if @is_flat {
    1 <= length_in(result) <= max_flat_bits
      and starts_with_word(@code, window, symbol_in(result), length_in(result))
  }

  proof {
    if @is_flat { flat_cell_is_right(@code, @root, @root_bits, window) }
  }

  @root[Int(window >> (64 - @root_bits))]
}

inline fn Table.pick<T: Plain>(self, symbols: [T], window: u64, length: Width) -> T? {
  proved require length <= @longest, has_length(@code, window, length)
  claim if result is some(found) {
    @is_found(symbols, window, found, length)
  } else {
    symbols.size != @symbols.size
  }

  place = (window >> (64 - length)) +% @offsets[length]
  proof {
    unfold has_words_from(@code, @symbols, @places[length - 1], length)
  }

  if place < u64(symbols.size) { symbols[Int(place)] } else { none }
}

// Reads one word and returns its symbol, for a format that mixes words with other fields. A failure
// leaves the reader where it was.
pub fn Table.read(self, edit reader: bits.Reader) -> u32 fails Damaged {
  claim never panics
  claim terminates
  claim if succeeds { result < @alphabet_size }
  claim if succeeds { reader.position > old reader.position }
  claim if fails { reader.position == old reader.position }

  // It succeeds exactly when a whole word is next, and then it reads just that word.
  spec input = bytes_of(old reader)
  spec start = (old reader).position
  spec symbol = symbol_at(@code, input, start)
  spec length = length_at(@code, input, start)
  claim succeeds == (symbol >= 0 and length <= (old reader).remaining())
  claim if succeeds { result == symbol and reader.position == start + length }

  proof if symbol >= 0 {
    window_has_number(reader.peek(), input, start, window_bits, length)
  }

  entry = @find(reader.peek()) else fail :unknown_word
  proof window_has_word(@code, reader.peek(), input, start, window_bits, entry.symbol, entry.length)
  reader.skip(entry.length) catch _ { fail :truncated }
  entry.symbol
}
