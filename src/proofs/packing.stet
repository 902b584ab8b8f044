// Why stores of whole words leave the right bits, and why the packed words are the canonical ones.

part of packing

// The word has these bits at its top, and then zeros up to bit `end`.
pub spec fn has_at_top(word: u64, bits: [Bool], end: Int) -> Bool {
  every k in 0..end { has_bit(word, 63 - k) == (k < bits.size and bits[k]) }
}

// The eight bytes from `at` are the word's, as far as there are any, and the earlier ones are kept.
spec fn is_stored(before: [u8], after: [u8], at: Int, word: u64) -> Bool {
  after.size == before.size
    and 0 <= at <= after.size
    and (every i in 0..at { after[i] == before[i] })
    and every i in at..min(at + 8, after.size) { after[i] == u8.wrap(word >> (56 - 8 * (i - at))) }
}

pub proof fn byte_has_bit(word: u64, byte: Int, bit: Int) {
  require 0 <= byte < 8, 0 <= bit < 8
  claim Int(u8.wrap(word >> (56 - 8 * byte)) >> (7 - bit)) % 2
    == Int(has_bit(word, 63 - 8 * byte - bit)) by bits
}

proof fn store_leaves_bits(before: [u8], after: [u8], at: Int, word: u64) {
  require is_stored(before, after, at, word)
  claim every k in 0..8 * at { bit_at(after, k) == bit_at(before, k) }
  claim every k in 8 * at..8 * min(at + 8, after.size) {
    bit_at(after, k) == Int(has_bit(word, 63 - (k - 8 * at)))
  } by {
    byte_has_bit(word, k / 8 - at, k % 8)
  }
}

pub proof fn shifts_move_bits(word: u64, count: Int) {
  require 0 <= count < 64
  claim every k in 0..64 {
    has_bit(word >> count, 63 - k) == (k >= count and has_bit(word, 63 - (k - count)))
  }

  claim every k in 0..64 {
    has_bit(word <<% count, 63 - k) == (k + count < 64 and has_bit(word, 63 - (k + count)))
  }
}

pub proof fn or_joins_bits(a: u64, b: u64) {
  claim every k in 0..64 {
    has_bit(a | b, 63 - k) == (has_bit(a, 63 - k) or has_bit(b, 63 - k))
  }
}

pub proof fn field_is_at_top(number: Int, length: Int) {
  require 0 <= length <= 64
  claim has_at_top(at_top(number, length), field(number, length), 64)

  if length > 0 { shifts_move_bits(u64.wrap(number), 64 - length) }
}

pub proof fn tops_join(first: u64, first_bits: [Bool], second: u64, second_bits: [Bool]) {
  require has_at_top(first, first_bits, 64),
    has_at_top(second, second_bits, 64),
    first_bits.size < 64
  claim has_at_top(first | (second >> first_bits.size), first_bits + second_bits, 64)

  shifts_move_bits(second, first_bits.size)
}

proof fn pattern_has_no_length(word: u64) {
  claim every k in 0..64 {
    has_bit(pattern_of(word), 63 - k) == (k < 58 and has_bit(word, 63 - k))
  }
}

proof fn placed_has_both(pattern: Int, length: Int) {
  require 1 <= length <= longest_word, 0 <= pattern <= 1 << 32

  spec word = placed(pattern, length)
  claim length_of(word) == length
    and pattern_of(word) == at_top(pattern, length)
    and u32.wrap(word) == length by bits
}

pub proof fn word_has_bits(code: [Entry], number: Int) {
  require is_code(code)

  spec word = word_for(code, number)
  claim u32.wrap(word) == length_of(word)
  claim length_of(word) == if place_of(code, number) < 0 { 63 } else { length_for(code, number) }
  claim if place_of(code, number) >= 0 { has_at_top(pattern_of(word), word_bits(code, number), 64) }

  if place_of(code, number) >= 0 {
    pattern_fits(code, number)
    placed_has_both(pattern_for(code, number), length_for(code, number))
    field_is_at_top(pattern_for(code, number), length_for(code, number))
  }
}

// The low half of `total` is too long to put, or else `bits` has the words of all these symbols.
spec fn is_joined(bits: u64, total: u64, code: [Entry], numbers: [u32]) -> Bool {
  opaque

  u32.wrap(total) <= 63 * numbers.size
    and (u32.wrap(total) > max_put
      or (has_words(code, numbers)
        and u32.wrap(total) == spelled(code, numbers).size
        and has_at_top(bits, spelled(code, numbers), 58)))
}

proof fn joining_starts(code: [Entry], numbers: [u32]) {
  require is_code(code), numbers.size > 0

  spec word = word_for(code, numbers[numbers.size - 1])
  claim is_joined(word, word, code, numbers[numbers.size - 1..])

  word_has_bits(code, numbers[numbers.size - 1])
  pattern_has_no_length(word)
}

proof fn low_halves_add(a: u64, b: u64) {
  require u32.wrap(a) < 1000, u32.wrap(b) < 1000
  claim u32.wrap(a +% b) == u32.wrap(a) + u32.wrap(b) by bits
}

proof fn joining_goes_on(bits: u64, total: u64, code: [Entry], numbers: [u32], at: Int) {
  require is_code(code),
    0 <= at < numbers.size <= 8,
    is_joined(bits, total, code, numbers[at + 1..])

  spec word = word_for(code, numbers[at])
  claim is_joined((bits >> length_of(word)) | word, total +% word, code, numbers[at..])

  unfold is_joined(bits, total, code, numbers[at + 1..])
  word_has_bits(code, numbers[at])
  low_halves_add(total, word)
  if u32.wrap(total +% word) <= max_put {
    pattern_has_no_length(word)
    shifts_move_bits(bits, length_of(word))
    or_joins_bits(bits >> length_of(word), word)
    spelling_joins(code, numbers, at, at + 1, numbers.size)
    prove has_at_top((bits >> length_of(word)) | word, spelled(code, numbers[at..]), 58)
  }
}

proof fn next_word_follows(pattern: Int, length: Int) {
  require 1 <= length <= longest_word, 0 <= pattern <= 1 << 32
  claim placed(pattern, length) +% ((u64(1) << 63 >> length) <<% 1)
    == placed(pattern + 1, length) by bits
}

proof fn next_length_follows(end: Int, count: Int, length: Int) {
  require 1 <= length <= longest_word, 0 <= end <= 1 << 32, 0 <= count <= 1 << 32
  claim at_top(end, length - 1) == at_top(2 * end, length) by bits
  claim at_top(2 * end, length) +% (u64(count) <<% (64 - length)) == at_top(2 * end + count, length)
}

proof fn packed_is_placed(pattern: u32, length: Length) {
  require length > 0
  claim packed(pattern, length) == placed(pattern, length) by bits
}

pub proof fn byte_is_a_field(bytes: [u8], at: Int) {
  require 0 <= at < bytes.size
  claim every k in 0..8 { bit_at(bytes, 8 * at + k) == Int(field(bytes[at], 8)[k]) }
}

proof fn bytes_are_spelled(code: [Entry], numbers: [u32], bytes: [u8], start: Int, size: Int) {
  require is_identity(code), 0 <= size <= numbers.size, 0 <= start <= bytes.size - size
  require every i in 0..size { bytes[start + i] == numbers[i] }
  decreases size
  claim spelled(code, numbers[..size]).size == 8 * size
    and has_bits(bytes, 8 * start, spelled(code, numbers[..size]))

  if size > 0 {
    bytes_are_spelled(code, numbers, bytes, start, size - 1)
    byte_is_a_field(bytes, start + size - 1)
  }
}

proof fn code_has_word(code: Code, number: u32) {
  claim word_in(code, number) == word_for(entries_in(code.lengths), number)

  code_has_entries(code)
  if code.word(number) is some(word) { packed_is_placed(word.pattern, word.length) }
}
