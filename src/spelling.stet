// The terms for claims about which bits some bytes have. None of this is compiled.

part proofs/spelling

import cursor/bits as bit_cursor { bit_at, number_at, top_bits_are_number, word_matches }
import ./code { canonical_word_fits, canonical_words_differ, end_of }
import ./entries { bits_of, is_code, length_for, lengths_of, pattern_at, place_of }
import ./lookup { Entry }

// The lowest `length` bits of a number, with the highest of them first.
pub spec fn field(number: Int, length: Int) -> [Bool] {
  opaque

  claim result.size == max(length, 0)

  top_bits(at_top(number, length), length)
}

pub spec fn at_top(number: Int, length: Int) -> u64 {
  if 1 <= length <= 64 { u64.wrap(number) <<% (64 - length) } else { 0 }
}

pub spec fn top_bits(word: u64, length: Int) -> [Bool] {
  opaque

  claim result.size == max(length, 0)
  claim every k in 0..length { result[k] == has_bit(word, 63 - k) }

  range_list(0, max(length, 0)).map(k => has_bit(word, 63 - k))
}

// The bits are all inside the bytes, and start at this position.
pub spec fn has_bits(bytes: [u8], position: Int, bits: [Bool]) -> Bool {
  0 <= position <= 8 * bytes.size - bits.size
    and every k in 0..bits.size { bit_at(bytes, position + k) == Int(bits[k]) }
}

pub spec fn size_of(bits: [Bool]) -> Int { (bits.size + 7) / 8 }

// The bytes start with these bits, and then zeros up to a whole byte.
pub spec fn starts_with_bits(bytes: [u8], bits: [Bool]) -> Bool {
  size_of(bits) <= bytes.size
    and every k in 0..8 * size_of(bits) { bit_at(bytes, k) == Int(k < bits.size and bits[k]) }
}

// The bytes are just these bits, and their padding.
pub spec fn is_packed(bytes: [u8], bits: [Bool]) -> Bool {
  bytes.size == size_of(bits) and starts_with_bits(bytes, bits)
}

pub spec fn pattern_for(code: [Entry], number: Int) -> Int {
  pattern_at(code, place_of(code, number))
}

pub spec fn word_bits(code: [Entry], number: Int) -> [Bool] {
  opaque

  claim result.size == length_for(code, number)

  field(pattern_for(code, number), length_for(code, number))
}

// Each byte is its own word.
pub spec fn is_identity(code: [Entry]) -> Bool {
  every byte in 0..256 {
    length_for(code, byte) == 8 and pattern_for(code, byte) == byte
  }
}

// The symbols' words, one after another.
pub spec fn spelled(code: [Entry], numbers: [u32]) -> [Bool] {
  opaque

  decreases numbers.size
  claim result.size == bits_of(code, numbers)

  last = numbers.last() else return []
  spelled(code, numbers[..numbers.size - 1]) + word_bits(code, last)
}

// The number that a window's first bits make.
pub spec fn top(window: u64, length: Int) -> Int {
  if 1 <= length <= 64 { Int(window >> (64 - length)) } else { 0 }
}

pub spec fn is_word(code: [Entry], number: Int, pattern: Int, length: Int) -> Bool {
  place_of(code, number) >= 0
    and length == length_for(code, number)
    and pattern == pattern_for(code, number)
}

pub spec fn starts_with_word(code: [Entry], window: u64, number: Int, length: Int) -> Bool {
  is_word(code, number, top(window, length), length)
}

pub spec fn is_word_at(code: [Entry], input: [u8], position: Int, number: Int) -> Bool {
  place_of(code, number) >= 0
    and number_at(input, position, length_for(code, number)) == pattern_for(code, number)
}

// The symbol whose word starts at this bit, or -1 if there's none.
pub spec fn symbol_at(code: [Entry], input: [u8], position: Int) -> Int {
  opaque

  claim -1 <= result < 1 << 32
  claim if result >= 0 { is_word_at(code, input, position, result) }

  place = code.find_where(entry => is_word_at(code, input, position, entry.symbol)) else return -1
  Int(code[place].symbol)
}

pub spec fn length_at(code: [Entry], input: [u8], position: Int) -> Int {
  length_for(code, symbol_at(code, input, position))
}
