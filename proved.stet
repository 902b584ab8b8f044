// The package's main rules, stated about its public calls. This file is only here for its proofs.
//
// A rival is any prefix code at all, given by its lengths and patterns. It needn't be canonical.

import ./prefixcode {
  Damaged, UnknownSymbol, pack, Code, Decoder, Limits, MaxLength, Symbol, Table, choose_code,
  decode, describe, unpack,
}
import ./src/entries { code_has_entries, entries_in, numbers_of }
import ./src/frames { is_whole, whole_has_no_whole_start }
import ./src/reading { are_numbered, packed_words_read_back }
import ./src/rules {
  covers, is_possible, is_prefix_code, is_within, prefix_code_has_room, share, space_for,
  total_bits,
}

// No word begins another or exceeds the cap, and every symbol that occurs has one.
spec fn is_usable(lengths: [Int], patterns: [u32], counts: [Size], max_length: Int) -> Bool {
  lengths.size == counts.size
    and is_prefix_code(lengths, patterns)
    and is_within(lengths, max_length)
    and covers(lengths, counts)
}

pub proof fn code_is_usable(counts: [Size], max_length: MaxLength) {
  require counts.size <= 1 << 32
  claim if Code.from_counts(counts, max_length) returns code {
    is_usable(code.lengths, code.patterns, counts, max_length)
  }
}

pub proof fn no_rival_is_smaller(
  counts: [Size],
  max_length: MaxLength,
  lengths: List<Int>,
  patterns: [u32],
) {
  require counts.size <= 1 << 32
  require is_usable(lengths, patterns, counts, max_length)
  claim if Code.from_counts(counts, max_length) returns code {
    total_bits(counts, code.lengths) <= total_bits(counts, lengths)
  }

  prefix_code_has_room(lengths, patterns)
}

pub proof fn only_the_impossible_is_refused(
  counts: [Size],
  max_length: MaxLength,
  lengths: List<Int>,
  patterns: [u32],
) {
  require counts.size <= 1 << 32
  require is_usable(lengths, patterns, counts, max_length), counts.sum() <= 1 << 56
  claim Code.from_counts(counts, max_length) succeeds

  prefix_code_has_room(lengths, patterns)
  each_word_takes_space(counts, max_length, lengths, counts.size)
  prove (1 << max_length) * share(max_length) == 1 << 32
}

proof fn each_word_takes_space(counts: [Size], max_length: MaxLength, lengths: [Int], size: Int) {
  require covers(lengths, counts), is_within(lengths, max_length)
  require 0 <= size <= counts.size, size <= lengths.size
  decreases size
  claim counts[..size].count(count => count > 0) * share(max_length)
    <= lengths[..size].sum(length => space_for(length))

  if size > 0 { each_word_takes_space(counts, max_length, lengths, size - 1) }
}

// The previous code is reused exactly when it can be, and costs no more than a fresh one would.
pub proof fn reuse_costs_no_more(previous: Code, counts: [Size], max_length: MaxLength) {
  require counts.size <= 1 << 32
  claim if choose_code(previous, counts, max_length) returns choice
      and Code.from_counts(counts, max_length) returns best {
    (choice is :reuse)
      == (covers(previous.lengths, counts)
        and is_within(previous.lengths, max_length)
        and total_bits(counts, previous.lengths)
          <= total_bits(counts, best.lengths) + 8 * describe(best).size)
  }
}

// Whichever code is chosen, no symbol is left without a word, and no decoder's cap is broken.
pub proof fn chosen_code_fits_the_block(previous: Code, counts: [Size], max_length: MaxLength) {
  require counts.size <= 1 << 32
  claim if choose_code(previous, counts, max_length) returns choice {
    match choice {
      :reuse => covers(previous.lengths, counts) and is_within(previous.lengths, max_length)
      :fresh(code, description) =>
        is_usable(code.lengths, code.patterns, counts, max_length) and description == describe(code)
    }
  }
}

// Returns what comes back from `pack` and then `unpack`.
fn repacked<S: Symbol>(code: Code, symbols: [S]) -> List<S> fails UnknownSymbol | Damaged {
  spec numbers = numbers_of(symbols)
  proved require are_numbered(symbols)
  claim if succeeds { identical(result, symbols) }
  claim succeeds == every number in numbers { (code.lengths.get(number) else 0) > 0 }

  proof code_has_entries(code)
  packed = pack(code, symbols)
  proof packed_words_read_back(entries_in(code.lengths), packed, numbers)
  unpack<S>(Table(code), packed, symbols.size)
}

// `unpack` undoes `pack`, which only refuses a symbol that has no word.
pub fn unpack_undoes_pack(code: Code, bytes: [u8], halves: [u16], words: [u32]) -> Bool
    fails UnknownSymbol | Damaged {
  claim if succeeds { result }

  repacked(code, bytes) == bytes
    and repacked(code, halves) == halves
    and repacked(code, words) == words
}

// If a stream is accepted, nothing shorter that it starts with is, under any limits.
pub proof fn cut_stream_is_refused(stream: [u8], size: Size, limits: Limits, others: Limits) {
  require size <= stream.size
  claim if decode<u32>(stream, limits) returns _ and decode<u32>(stream[..size], others) returns _ {
    size == stream.size
  }

  if is_whole(stream) and size < stream.size { whole_has_no_whole_start(stream, size) }
}

// The same goes for a Decoder, however the bytes were split.
pub proof fn cut_stream_is_unfinished(stream: [u8], limits: Limits, decoder: Decoder<u32>) {
  require decoder.pushed.is_prefix_of(stream), decoder.pushed.size < stream.size
  claim if decode<u32>(stream, limits) succeeds { decoder.finish() fails }

  if is_whole(stream) { whole_has_no_whole_start(stream, decoder.pushed.size) }
  prove decoder.pushed == stream[..decoder.pushed.size]
}

// No input can crash or hang a decoder, for any of the package's own symbols. A user's could panic.
pub fn decode_anything(input: [u8], limits: Limits) {
  claim never panics
  claim terminates

  _ = decode<u8>(input, limits) catch _ { [] }
  _ = decode<u16>(input, limits) catch _ { [] }
  _ = decode<u32>(input, limits) catch _ { [] }
}

pub fn unpack_anything(table: Table, input: [u8], count: Size) {
  claim never panics
  claim terminates

  _ = unpack<u8>(table, input, count) catch _ { [] }
  _ = unpack<u16>(table, input, count) catch _ { [] }
  _ = unpack<u32>(table, input, count) catch _ { [] }
}

pub fn push_anything(
  edit bytes: Decoder<u8>,
  edit halves: Decoder<u16>,
  edit words: Decoder<u32>,
  chunk: [u8],
) {
  claim never panics
  claim terminates

  make_each_call(edit bytes, chunk)
  make_each_call(edit halves, chunk)
  make_each_call(edit words, chunk)
}

fn make_each_call<S: Symbol>(edit decoder: Decoder<S>, chunk: [u8]) {
  decoder.finish() catch _ {}
  _ = decoder.next() catch _ { none }
  decoder.push(chunk)
}
