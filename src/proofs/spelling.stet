// How strings of bits are joined, and how they read back as numbers.

part of spelling

pub proof fn spelling_joins(code: [Entry], numbers: [u32], start: Int, middle: Int, end: Int) {
  require 0 <= start <= middle <= end <= numbers.size
  decreases end
  claim spelled(code, numbers[start..end])
    == spelled(code, numbers[start..middle]) + spelled(code, numbers[middle..end])

  if middle < end { spelling_joins(code, numbers, start, middle, end - 1) }
}

pub proof fn pattern_fits(code: [Entry], number: Int) {
  require is_code(code), place_of(code, number) >= 0
  claim 0 <= pattern_for(code, number) < 1 << length_for(code, number)
    and length_for(code, number) > 0

  canonical_word_fits(lengths_of(code), place_of(code, number))
}

pub proof fn bits_join(bytes: [u8], position: Int, first: [Bool], second: [Bool]) {
  claim has_bits(bytes, position, first + second)
    == (has_bits(bytes, position, first) and has_bits(bytes, position + first.size, second))
}

pub proof fn start_is_kept(before: [u8], after: [u8], bits: [Bool]) {
  require starts_with_bits(before, bits), size_of(bits) <= after.size
  require every i in 0..size_of(bits) { after[i] == before[i] }
  claim starts_with_bits(after, bits)
}

pub proof fn bytes_are_their_own_words(code: [Entry]) {
  require is_code(code),
    code.size == 256,
    code[255].symbol < 256,
    every entry in code { entry.length == 8 }
  claim is_identity(code)

  spec lengths = lengths_of(code)
  prove every k in 0..256 { code[255 - k].symbol <= 255 - k }
  prove every i in 0..256 { code[i].symbol == i } by { prove code[255 - (255 - i)].symbol <= i }

  prove every length in 0..8 { end_of(lengths, length) == 0 }
}

pub proof fn number_splits(input: [u8], position: Int, first: Int, second: Int) {
  require 0 <= first, 0 <= second <= 64
  decreases second
  claim number_at(input, position, first + second)
    == (number_at(input, position, first) << second) + number_at(input, position + first, second)
  claim number_at(input, position + first, second) < 1 << second

  if second > 0 { number_splits(input, position, first, second - 1) }
}

pub proof fn number_starts_with(input: [u8], position: Int, short: Int, long: Int) {
  require 0 <= short <= long <= 64
  decreases long
  claim number_at(input, position, long) >> (long - short) == number_at(input, position, short)

  if short < long { number_starts_with(input, position, short, long - 1) }
}

// No word begins another, so only one can start at any bit.
pub proof fn word_is_found(code: [Entry], input: [u8], position: Int, number: Int) {
  require is_code(code), is_word_at(code, input, position, number)
  claim symbol_at(code, input, position) == number

  spec found = symbol_at(code, input, position)

  if found != number {
    spec (a, b) = (length_for(code, number), length_for(code, found))
    number_starts_with(input, position, min(a, b), max(a, b))
    canonical_words_differ(lengths_of(code), place_of(code, number), place_of(code, found))
    canonical_words_differ(lengths_of(code), place_of(code, found), place_of(code, number))
  }
}

pub proof fn window_has_number(window: u64, input: [u8], position: Int, valid: Int, length: Int) {
  require word_matches(window, input, position, valid), 0 <= length <= valid, length < 64
  claim top(window, length) == number_at(input, position, length)

  top_bits_are_number(window, input, position, length)
}

pub proof fn window_has_word(
  code: [Entry],
  window: u64,
  input: [u8],
  position: Int,
  valid: Int,
  number: Int,
  length: Int,
) {
  require is_code(code), word_matches(window, input, position, valid), length <= valid
  require starts_with_word(code, window, number, length)
  claim symbol_at(code, input, position) == number and length_at(code, input, position) == length

  window_has_number(window, input, position, valid, length)
  word_is_found(code, input, position, number)
}
