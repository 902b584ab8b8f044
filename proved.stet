// The package's main rules, stated about its public calls. This file is only here for its proofs.
//
// A rival is any prefix code at all, given by its lengths and patterns. It needn't be canonical.

import ./prefixcode {
  Code, Damaged, Decoder, Limits, MaxLength, Table, UnreadBlock, choose_code, decode, describe,
  unpack,
}
import ./src/rules {
  covers, is_possible, is_prefix_code, is_within, prefix_code_has_room, share, space_for,
  total_bits,
}

// No word begins another or exceeds the cap, and every symbol that occurs has one.
spec fn is_usable(lengths: [Int], patterns: [u32], counts: [Size], max_length: Int) -> Bool {
  lengths.size == counts.size
    and is_prefix_code(lengths, patterns)
    and is_within(lengths, max_length)
    and covers(lengths, counts)
}

pub proof fn code_is_usable(counts: [Size], max_length: MaxLength) {
  require counts.size <= 1 << 32
  claim if Code.from_counts(counts, max_length) returns code {
    is_usable(code.lengths, code.patterns, counts, max_length)
  }
}

pub proof fn no_rival_is_smaller(
  counts: [Size],
  max_length: MaxLength,
  lengths: List<Int>,
  patterns: [u32],
) {
  require counts.size <= 1 << 32
  require is_usable(lengths, patterns, counts, max_length)
  claim if Code.from_counts(counts, max_length) returns code {
    total_bits(counts, code.lengths) <= total_bits(counts, lengths)
  }

  prefix_code_has_room(lengths, patterns)
}

pub proof fn only_the_impossible_is_refused(
  counts: [Size],
  max_length: MaxLength,
  lengths: List<Int>,
  patterns: [u32],
) {
  require counts.size <= 1 << 32
  require is_usable(lengths, patterns, counts, max_length), counts.sum() <= 1 << 56
  claim Code.from_counts(counts, max_length) succeeds

  prefix_code_has_room(lengths, patterns)
  each_word_takes_space(counts, max_length, lengths, counts.size)
  prove (1 << max_length) * share(max_length) == 1 << 32
}

proof fn each_word_takes_space(counts: [Size], max_length: MaxLength, lengths: [Int], size: Int) {
  require covers(lengths, counts), is_within(lengths, max_length)
  require 0 <= size <= counts.size, size <= lengths.size
  decreases size
  claim counts[..size].count(count => count > 0) * share(max_length)
    <= lengths[..size].sum(length => space_for(length))

  if size > 0 { each_word_takes_space(counts, max_length, lengths, size - 1) }
}

// The previous code is reused exactly when it can be, and costs no more than a fresh one would.
pub proof fn reuse_costs_no_more(previous: Code, counts: [Size], max_length: MaxLength) {
  require counts.size <= 1 << 32
  claim if choose_code(previous, counts, max_length) returns choice
      and Code.from_counts(counts, max_length) returns best {
    (choice is :reuse)
      == (covers(previous.lengths, counts)
        and is_within(previous.lengths, max_length)
        and total_bits(counts, previous.lengths)
          <= total_bits(counts, best.lengths) + 8 * describe(best).size)
  }
}

// Whichever code is chosen, no symbol is left without a word, and no decoder's cap is broken.
pub proof fn chosen_code_fits_the_block(previous: Code, counts: [Size], max_length: MaxLength) {
  require counts.size <= 1 << 32
  claim if choose_code(previous, counts, max_length) returns choice {
    match choice {
      :reuse => covers(previous.lengths, counts) and is_within(previous.lengths, max_length)
      :fresh(code, description) =>
        is_usable(code.lengths, code.patterns, counts, max_length) and description == describe(code)
    }
  }
}

// No input can crash a decoder. These are for bytes, since a user's own Symbol could panic.
pub fn decode_anything(input: [u8], limits: Limits) -> List<u8> fails Damaged {
  tested claim never panics
  tested claim if succeeds { result.size <= 8 * input.size }

  decode<u8>(input, limits)
}

pub fn unpack_anything(table: Table, input: [u8], count: Size) -> List<u8> fails Damaged {
  tested claim never panics
  claim if succeeds { result.size == count and count <= 8 * input.size }

  unpack<u8>(table, input, count)
}

pub fn push_anything(edit decoder: Decoder<u8>, chunk: [u8]) fails Damaged | UnreadBlock {
  tested claim never panics

  decoder.push(chunk)
  _ = decoder.next()
  decoder.finish()
}
