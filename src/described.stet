// What a description says, read one token at a time. description.stet has the format. Its reader
// and its writer are both proved against this, and none of it is compiled.

part proofs/described

import cursor/bits { Reader, number_at, word_matches }
import ./entries { entries_in, is_code, length_for, place_of, symbol_after }
import ./lookup { Entry }
import ./reading { field_reads_back, word_reads_back }
import ./rules { has_room }
import ./spelling {
  bits_join, field, has_bits, number_splits, number_starts_with, size_of, starts_with_bits,
  symbol_at, window_has_number, word_bits,
}
import ./tokens { first_length_token, length_bits, min_repeats, skip_token, token_length_bits }

// All the bytes that a reader was given.
pub spec fn bytes_of(reader: Reader) -> [u8] {
  var rest = reader
  rest.skip(rest.remaining()) catch _ { return [] }
  rest.bytes_read()
}

// How many zeros a number starts with. That's at most 32, so 33 means that there's no number.
pub spec fn zeros_at(input: [u8], position: Int) -> Int {
  opaque

  claim 0 <= result <= 33 and (result == 33 or number_at(input, position, result + 1) == 1)

  range_list(0, 33).find_where(zeros => number_at(input, position, zeros + 1) == 1) else 33
}

pub spec fn gamma_at(input: [u8], position: Int) -> Int {
  zeros = zeros_at(input, position)
  (1 << zeros) + number_at(input, position + zeros + 1, zeros)
}

pub spec fn gamma_end(input: [u8], position: Int) -> Int {
  position + 2 * zeros_at(input, position) + 1
}

// What's known before the tokens are read.
pub spec data Legend { stored: Int, shortest: Int, longest: Int, code: List<Entry> }

// The entries so far, the symbol that's next, and the bit at which its token starts.
pub spec data Reading { entries: List<Entry>, symbol: Int, position: Int }

// Adds entries for `count` symbols in a row.
pub spec fn with_run(entries: [Entry], symbol: Int, count: Int, length: Int) -> [Entry] {
  decreases count
  claim result.size == entries.size + if 0 <= length <= 32 { max(count, 0) } else { 0 }

  if count <= 0 or not (0 <= length <= 32) { return entries }
  with_run(entries, symbol, count - 1, length)
    + [Entry { symbol: u32.wrap(symbol + count - 1), length: u8(length) }]
}

pub spec fn after_token(legend: Legend, input: [u8], reading: Reading) -> Reading? {
  opaque

  claim if result is some(next) {
    next.symbol > reading.symbol
      and next.position >= reading.position
      and 0 <= next.entries.size - reading.entries.size <= next.symbol - reading.symbol
  }

  Reading { entries, symbol, position } = reading
  kind = symbol_at(legend.code, input, position)
  if kind < 0 { return none }
  at = position + length_for(legend.code, kind)
  if kind >= first_length_token {
    length = legend.shortest + kind - first_length_token
    return Reading {
      entries: with_run(entries, symbol, 1, length),
      symbol: symbol + 1,
      position: at,
    }
  }

  if zeros_at(input, at) > 32 { return none }
  if kind == skip_token {
    return Reading { entries, symbol: symbol + gamma_at(input, at), position: gamma_end(input, at) }
  }

  // A writer never repeats a symbol that has no word, so we needn't say what that would mean.
  last = try entries.last()
  if last.symbol != symbol - 1 { return none }
  count = gamma_at(input, at) + min_repeats - 1
  Reading {
    entries: with_run(entries, symbol, count, last.length),
    symbol: symbol + count,
    position: gamma_end(input, at),
  }
}

pub spec fn after_tokens(legend: Legend, input: [u8], reading: Reading) -> Reading? {
  opaque

  decreases legend.stored - reading.symbol
  claim if result is some(last) {
    reading.position <= last.position <= 8 * input.size
      and reading.symbol <= legend.stored
      and 0 <= last.entries.size - reading.entries.size <= legend.stored - reading.symbol
  }

  if reading.symbol > legend.stored or reading.position > 8 * input.size { return none }
  if reading.symbol == legend.stored { return reading }
  after_tokens(legend, input, try after_token(legend, input, reading))
}

// A code, the limits that a decoder needs for it, and the size of its description.
pub spec data Description { entries: List<Entry>, stored: Int, longest: Int, size: Int }

// The description, if reading has come this far.
pub spec fn described_from(legend: Legend, input: [u8], reading: Reading) -> Description? {
  Reading { entries, position, .. } = try after_tokens(legend, input, reading)
  size = (position + 7) / 8
  if not is_code(entries) or number_at(input, position, 8 * size - position) != 0 { return none }
  Description { entries, stored: legend.stored, longest: legend.longest, size }
}

pub spec fn widths_at(input: [u8], position: Int, kinds: Int) -> [Int] {
  opaque

  claim result.size == max(kinds, 0)
  claim every kind in 0..kinds {
    result[kind] == number_at(input, position + token_length_bits * kind, token_length_bits)
  }

  range_list(0, max(kinds, 0))
    .map(kind => number_at(input, position + token_length_bits * kind, token_length_bits))
}

// The legend, and the bit at which the tokens start.
pub spec fn legend_of(input: [u8]) -> (Legend, Int)? {
  if zeros_at(input, 0) > 32 { return none }
  (stored, at) = (gamma_at(input, 0) - 1, gamma_end(input, 0))
  if stored == 0 {
    return (Legend { stored, shortest: 0, longest: 0, code: [] }, at)
  }

  shortest = number_at(input, at, length_bits) + 1
  longest = number_at(input, at + length_bits, length_bits) + 1
  kinds = first_length_token + longest - shortest + 1
  widths = widths_at(input, at + 2 * length_bits, kinds)
  if shortest > longest or not has_room(widths) { return none }
  (
    Legend { stored, shortest, longest, code: entries_in(widths) },
    at + 2 * length_bits + token_length_bits * kinds,
  )
}

// The description at the start of some bytes, if they have a sound one.
pub spec fn description_of(input: [u8]) -> Description? {
  opaque

  claim if result is some(found) { found.entries.size <= found.stored }

  (legend, position) = try legend_of(input)
  described_from(legend, input, Reading { entries: [], symbol: 0, position })
}

// Whatever follows these bytes, they read as a description of the entries, and ask no more of a
// decoder than those need.
pub spec fn describes(bytes: [u8], entries: [Entry]) -> Bool {
  opaque

  every input: List<u8> {
    if bytes.is_prefix_of(input) { is_description(description_of(input), entries, bytes.size) }
  }
}

pub spec fn is_description(found: Description?, entries: [Entry], size: Int) -> Bool {
  found is some(description)
    and description.entries == entries
    and description.size == size
    and description.stored == symbol_after(entries, entries.size)
    and (description.longest == 0 or any entry in entries { entry.length == description.longest })
}

pub spec fn digits_of(number: Int) -> Int {
  if 0 <= number < 1 << 40 { number.bit_width() } else { 0 }
}

pub spec fn gamma(number: Int) -> [Bool] {
  field(0, digits_of(number) - 1) + field(number, digits_of(number))
}

pub spec fn width_fields(widths: [Int], count: Int) -> [Bool] {
  require 0 <= count <= widths.size
  claim result.size == token_length_bits * count

  if count == 0 {
    []
  } else {
    width_fields(widths, count - 1) + field(widths[count - 1], token_length_bits)
  }
}

// Any input that starts with these bits has been read as far as this symbol, with these entries.
pub spec fn lead_to(bits: [Bool], legend: Legend, entries: [Entry], symbol: Int) -> Bool {
  opaque

  every input: List<u8> {
    if has_bits(input, 0, bits) {
      description_of(input)
        == described_from(legend, input, Reading { entries, symbol, position: bits.size })
    }
  }
}
