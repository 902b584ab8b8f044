// Why a window's words are the input's, and why the words that were spelled read back.

part of reading

pub proof fn reading_goes_on(code: [Entry], input: [u8], start: Int, done: Int, count: Int) {
  require done >= 0, count >= 0
  decreases count

  spec middle = end_after(code, input, start, done)
  claim every i in 0..count + 1 {
    end_after(code, input, middle, i) == end_after(code, input, start, done + i)
  }

  claim every i in done..done + count + 1 {
    end_after(code, input, start, i) == end_after(code, input, middle, i - done)
  }

  claim middle <= end_after(code, input, start, done + count)

  if count > 0 { reading_goes_on(code, input, start, done, count - 1) }
}

pub proof fn marker_moves(window: u64, length: Int) {
  require 0 <= length < 64
  claim (window <<% length).trailing_zeros() == min(window.trailing_zeros() + length, 64) by bits
}

pub proof fn marker_is_set(word: u64, input: [u8], position: Int) {
  require word_matches(word, input, position, window_bits)
  claim (word | 1).trailing_zeros() == 0 and word_matches(word | 1, input, position, window_bits)
}

pub proof fn window_moves(window: u64, input: [u8], base: Int, position: Int, length: Int) {
  require is_window_at(window, input, base, position), 0 <= length < 64
  claim is_window_at(window <<% length, input, base, position + length)
  claim (window <<% length).trailing_zeros() == min(window.trailing_zeros() + length, 64)

  marker_moves(window, length)
}

pub proof fn word_is_taken(
  code: [Entry],
  input: [u8],
  start: Int,
  index: Int,
  base: Int,
  window: u64,
  number: Int,
  length: Int,
) {
  require is_code(code),
    index >= 0,
    is_window_at(window, input, base, end_after(code, input, start, index))
  require starts_with_word(code, window, number, length)
  claim is_window_at(window <<% length, input, base, end_after(code, input, start, index + 1))
  claim (window <<% length).trailing_zeros() == min(window.trailing_zeros() + length, 64)
  claim window.trailing_zeros() + length > window_bits or nth(code, input, start, index) == number

  spec position = end_after(code, input, start, index)
  window_moves(window, input, base, position, length)
  if window.trailing_zeros() + length <= window_bits {
    window_has_word(
      code,
      window,
      input,
      position,
      window_bits - window.trailing_zeros(),
      number,
      length,
    )
  }
}

pub proof fn zeros_are_peeked(input: [u8], position: Size) {
  require 8 * input.size - 8 < position,
    every k in position..8 * input.size { bit_at(input, k) == 0 }
  claim peek_at(input, position) == 0

  window_has_number(peek_at(input, position), input, position, window_bits, window_bits)
  prove every length in 0..window_bits + 1 { number_at(input, position, length) == 0 }
}

proof fn top_of_field(number: Int, length: Int) {
  require 1 <= length < 64, 0 <= number < 1 << 62, number < 1 << length
  claim top(at_top(number, length), length) == number by bits
}

pub proof fn field_reads_back(input: [u8], position: Int, number: Int, length: Int) {
  require has_bits(input, position, field(number, length)),
    0 <= length <= 62,
    0 <= number < 1 << length
  claim number_at(input, position, length) == number

  if length > 0 {
    window_has_number(at_top(number, length), input, position, length, length)
    top_of_field(number, length)
  }
}

pub proof fn word_reads_back(code: [Entry], input: [u8], position: Int, number: Int) {
  require is_code(code),
    place_of(code, number) >= 0,
    has_bits(input, position, word_bits(code, number))
  claim symbol_at(code, input, position) == number and length_for(code, number) > 0

  pattern_fits(code, number)
  field_reads_back(input, position, pattern_for(code, number), length_for(code, number))
  word_is_found(code, input, position, number)
}

proof fn words_read_back(code: [Entry], input: [u8], numbers: [u32], count: Int) {
  require is_code(code), has_words(code, numbers), 0 <= count <= numbers.size
  require has_bits(input, 0, spelled(code, numbers[..count]))
  decreases count
  claim every i in 0..count + 1 {
    end_after(code, input, 0, i) == bits_of(code, numbers[..i])
      and end_after(code, input, 0, i) >= i
  }

  claim every i in 0..count { nth(code, input, 0, i) == numbers[i] }

  if count > 0 {
    spec earlier = spelled(code, numbers[..count - 1])
    words_read_back(code, input, numbers, count - 1)
    word_reads_back(code, input, earlier.size, numbers[count - 1])
  }
}

pub proof fn packed_words_read_back(code: [Entry], input: [u8], numbers: [u32]) {
  require is_code(code), has_words(code, numbers), is_packed(input, spelled(code, numbers))
  claim is_filled(code, input, numbers.size)
  claim every i in 0..numbers.size + 1 {
    end_after(code, input, 0, i) == bits_of(code, numbers[..i])
  }

  claim every i in 0..numbers.size { nth(code, input, 0, i) == numbers[i] }

  words_read_back(code, input, numbers, numbers.size)
}

// What's read from the word of some symbol is what the whole input has from that symbol on.
pub proof fn lane_is_placed<S: Symbol>(
  code: [Entry],
  input: [u8],
  out: [S],
  first: Int,
  count: Int,
) {
  require first >= 0, count >= 0, first + count <= out.size
  require are_read(
    code,
    input,
    end_after(code, input, 0, first),
    out[first..first + count],
    0,
    count,
  )
  claim are_read(code, input, 0, out, first, first + count)

  reading_goes_on(code, input, 0, first, count)
}

pub proof fn lane_can_be_read<S: Symbol>(
  code: [Entry],
  input: [u8],
  size: Int,
  first: Int,
  count: Int,
) {
  require first >= 0, count >= 0, first + count <= size, can_read<S>(code, input, 0, size)

  spec start = end_after(code, input, 0, first)
  claim can_read<S>(code, input, start, count)
    and end_after(code, input, start, count) == end_after(code, input, 0, first + count)
  claim end_after(code, input, 0, first + count) <= end_after(code, input, 0, size)
}

pub proof fn bytes_read_as_themselves(code: [Entry], input: [u8], count: Int) {
  require is_code(code), is_identity(code), 0 <= count <= input.size
  decreases count
  claim every i in 0..count + 1 { end_after(code, input, 0, i) == 8 * i }
  claim every i in 0..count { nth(code, input, 0, i) == input[i] }

  if count > 0 {
    bytes_read_as_themselves(code, input, count - 1)
    word_is_found(code, input, 8 * (count - 1), input[count - 1])
  }
}
