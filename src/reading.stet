// What some bits read as, one word at a time. The fast loops are proved to agree with this, and
// none of it is compiled.

part proofs/reading

import cursor/bits as bit_cursor { bit_at, number_at, peek_at, word_matches }
import ./entries { bits_of, has_words, is_code, length_for, place_of }
import ./lanes { window_bits }
import ./lookup { Entry }
import ./spelling {
  at_top, field, has_bits, is_identity, is_packed, length_at, pattern_fits, pattern_for, spelled,
  starts_with_word, symbol_at, top, window_has_number, window_has_word, word_bits, word_is_found,
}
import ./symbol { Symbol }

// Where this many words end, if the first is at `start`.
pub spec fn end_after(code: [Entry], input: [u8], start: Int, count: Int) -> Int {
  decreases count
  claim start <= result <= start + 32 * max(count, 0)

  if count <= 0 { return start }
  position = end_after(code, input, start, count - 1)
  position + length_at(code, input, position)
}

// The symbol that comes after this many, or -1 if there's no word there.
pub spec fn nth(code: [Entry], input: [u8], start: Int, index: Int) -> Int {
  symbol_at(code, input, end_after(code, input, start, index))
}

pub spec fn has_symbol<S: Symbol>(number: Int) -> Bool {
  0 <= number < 1 << 32 and S.from_number(u32(number)) is not none
}

pub spec fn is_symbol<S: Symbol>(symbol: S, number: Int) -> Bool {
  0 <= number < 1 << 32 and S.from_number(u32(number)) is some(found) and identical(found, symbol)
}

// Each symbol is the one that its number stands for, as a Symbol promises.
pub spec fn are_numbered<S: Symbol>(symbols: [S]) -> Bool {
  every symbol in symbols { is_symbol(symbol, symbol.number()) }
}

// There are this many words from `start`, and the type has each one's symbol.
pub spec fn can_read<S: Symbol>(code: [Entry], input: [u8], start: Int, count: Int) -> Bool {
  every i in 0..count { has_symbol<S>(nth(code, input, start, i)) }
}

// This range of `out` has the symbols that the words from `start` have there.
pub spec fn are_read<S: Symbol>(
  code: [Entry],
  input: [u8],
  start: Int,
  out: [S],
  from: Int,
  to: Int,
) -> Bool {
  0 <= from
    and to <= out.size
    and every i in from..to { is_symbol(out[i], nth(code, input, start, i)) }
}

// The input is this many words, and then zeros up to a whole byte.
pub spec fn is_filled(code: [Entry], input: [u8], count: Int) -> Bool {
  end = end_after(code, input, 0, count)
  count <= end <= 8 * input.size < end + 8
    and every k in end..8 * input.size { bit_at(input, k) == 0 }
}

// The window was filled at `base`. If it hasn't run dry since, it has come to `position`.
pub spec fn is_window_at(window: u64, input: [u8], base: Int, position: Int) -> Bool {
  used = window.trailing_zeros()
  used > window_bits
    or (position == base + used and word_matches(window, input, position, window_bits - used))
}
