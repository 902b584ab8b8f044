// The package's main rules, stated about its public calls. This file is only here for its proofs.
// A rule about a generic call is stated for each of the package's own symbols.
//
// A rival is any prefix code at all, given by its lengths and patterns. It needn't be canonical.

import ./prefixcode {
  AlphabetSize, BlockSize, BlockTooLarge, Code, Damaged, Decoder, Encoder, Limits, MaxLength,
  Preset, Presets, Symbol, Table, TooManySymbols, UnknownSymbol, UnreadBlock, choose_code, decode,
  describe, encode, pack, read_description, unpack,
}
import ./src/decoder { code_held }
import ./src/described { description_of, is_description }
import ./src/entries { code_has_entries, entries_in, numbers_of }
import ./src/frames {
  can_skip, first_block, first_count, first_has_code, frame_is_kept, frame_size, is_whole,
  no_reuse_is_kept, shows_no_reuse, starts_with_block, whole_has_no_whole_start,
}
import ./src/reading { are_numbered, packed_words_read_back }
import ./src/rules {
  covers, is_prefix_code, is_within, prefix_code_has_room, share, space_for, total_bits,
}
import ./src/streamed {
  More, allows, are_symbols, block_of, can_be_coded, code_of_block, has_symbols, has_taken,
  is_stream_for, other_list_will_do, sound_stream,
}

// No word begins another or exceeds the cap, and every symbol that occurs has one.
spec fn is_usable(lengths: [Int], patterns: [u32], counts: [Size], max_length: Int) -> Bool {
  lengths.size == counts.size
    and is_prefix_code(lengths, patterns)
    and is_within(lengths, max_length)
    and covers(lengths, counts)
}

pub proof fn code_is_usable(counts: [Size], max_length: MaxLength) {
  require counts.size <= 1 << 32
  claim if Code.from_counts(counts, max_length) returns code {
    is_usable(code.lengths, code.patterns, counts, max_length)
  }
}

pub proof fn no_rival_is_smaller(
  counts: [Size],
  max_length: MaxLength,
  lengths: List<Int>,
  patterns: [u32],
) {
  require counts.size <= 1 << 32
  require is_usable(lengths, patterns, counts, max_length)
  claim if Code.from_counts(counts, max_length) returns code {
    total_bits(counts, code.lengths) <= total_bits(counts, lengths)
  }

  prefix_code_has_room(lengths, patterns)
}

pub proof fn only_the_impossible_is_refused(
  counts: [Size],
  max_length: MaxLength,
  lengths: List<Int>,
  patterns: [u32],
) {
  require counts.size <= 1 << 32
  require is_usable(lengths, patterns, counts, max_length), counts.sum() <= 1 << 56
  claim Code.from_counts(counts, max_length) succeeds

  prefix_code_has_room(lengths, patterns)
  each_word_takes_space(counts, max_length, lengths, counts.size)
  prove (1 << max_length) * share(max_length) == 1 << 32
}

proof fn each_word_takes_space(counts: [Size], max_length: MaxLength, lengths: [Int], size: Int) {
  require covers(lengths, counts), is_within(lengths, max_length)
  require 0 <= size <= counts.size, size <= lengths.size
  decreases size
  claim counts[..size].count(count => count > 0) * share(max_length)
    <= lengths[..size].sum(length => space_for(length))

  if size > 0 { each_word_takes_space(counts, max_length, lengths, size - 1) }
}

// The previous code is reused exactly when it can be, and costs no more than a fresh one would.
pub proof fn reuse_costs_no_more(previous: Code, counts: [Size], max_length: MaxLength) {
  require counts.size <= 1 << 32
  claim if choose_code(previous, counts, max_length) returns choice
      and Code.from_counts(counts, max_length) returns best {
    (choice is :reuse)
      == (covers(previous.lengths, counts)
        and is_within(previous.lengths, max_length)
        and total_bits(counts, previous.lengths)
          <= total_bits(counts, best.lengths) + 8 * describe(best).size)
  }
}

// Whichever code is chosen, no symbol is left without a word, and no decoder's cap is broken.
pub proof fn chosen_code_fits_the_block(previous: Code, counts: [Size], max_length: MaxLength) {
  require counts.size <= 1 << 32
  claim if choose_code(previous, counts, max_length) returns choice {
    match choice {
      :reuse => covers(previous.lengths, counts) and is_within(previous.lengths, max_length)
      :fresh(code, description) =>
        is_usable(code.lengths, code.patterns, counts, max_length) and description == describe(code)
    }
  }
}

spec fn has_words_for<S: Symbol>(code: Code, symbols: [S]) -> Bool {
  every number in numbers_of(symbols) { (code.lengths.get(number) else 0) > 0 }
}

// Returns what comes back from `pack` and then `unpack`.
fn repacked<S: Symbol>(code: Code, symbols: [S]) -> List<S> fails UnknownSymbol | Damaged {
  spec numbers = numbers_of(symbols)
  proved require are_numbered(symbols)
  claim if succeeds { identical(result, symbols) }
  claim succeeds == has_words_for(code, symbols)

  proof code_has_entries(code)
  packed = pack(code, symbols)
  proof packed_words_read_back(entries_in(code.lengths), packed, numbers)
  unpack<S>(Table(code), packed, symbols.size)
}

// `unpack` undoes `pack`, which only refuses a symbol that has no word.
pub fn unpack_undoes_pack(code: Code, bytes: [u8], halves: [u16], words: [u32]) -> Bool
    fails UnknownSymbol | Damaged {
  claim if succeeds { result }
  claim succeeds
    == (has_words_for(code, bytes) and has_words_for(code, halves) and has_words_for(code, words))

  repacked(code, bytes) == bytes
    and repacked(code, halves) == halves
    and repacked(code, words) == words
}

// Whatever follows a description, it reads back as the same code, under any cap that it fits.
pub fn description_reads_back(code: Code, rest: [u8], max_length: MaxLength) -> Code fails Damaged {
  claim if is_within(code.lengths, max_length) {
    succeeds
      and result.lengths == code.lengths
      and every symbol in 0..code.lengths.size { result.word(symbol) == code.word(symbol) }
  }

  spec entries = entries_in(code.lengths)
  description = describe(code)
  input = description[..] + rest
  proof code_has_entries(code)
  prove is_description(description_of(input), entries, description.size)
  (found, size) = read_description(input, code.lengths.size, max_length)
  prove if is_within(code.lengths, max_length) {
    size == description.size and found.lengths == code.lengths
  }

  found
}

// A stored preset reads back with the same words, under any limits that it fits.
pub fn preset_reads_back(preset: Preset, limits: Limits) -> Preset fails Damaged {
  claim if preset.fits(limits) { succeeds and result.has_same_words(preset) }

  Preset.from_description(preset.description(), limits)
}

// Returns the size of a stream's first block, or none if it's refused.
inline fn first_size<S: Symbol>(symbols: [S], limits: Limits, presets: Presets) -> Size? {
  var encoder = Encoder(limits, presets)
  (encoder.block(symbols) catch _ { return none }).size
}

fn is_no_worse<S: Symbol>(symbols: [S], limits: Limits, presets: Presets) -> Bool {
  claim result

  found = first_size(symbols, limits, presets)
  plain = first_size(symbols, limits, Presets.empty()) else return found is none
  found is some(size) and size <= plain
}

// Presets never make a message of one block larger, or change whether it's refused.
pub fn presets_do_no_harm(samples: Samples, limits: Limits, presets: Presets) -> Bool {
  claim result

  is_no_worse(samples.bytes, limits, presets)
    and is_no_worse(samples.halves, limits, presets)
    and is_no_worse(samples.words, limits, presets)
}

// The limits allow these symbols, in blocks of these sizes and then one of the rest.
spec fn can_be_sent(numbers: [u32], sizes: [Size], limits: Limits) -> Bool {
  can_be_coded(numbers, limits)
    and (every size in sizes { size <= limits.max_block_size })
    and numbers.size - sizes.sum() <= limits.max_block_size
}

// Returns the stream from an Encoder that's given blocks of these sizes, and then one of the rest.
fn sent<S: Symbol>(symbols: [S], sizes: [Size], limits: Limits, presets: Presets) -> List<u8>
    fails BlockTooLarge | UnknownSymbol | TooManySymbols {
  claim if succeeds {
    is_stream_for(result, numbers_of(symbols), limits, presets.list)
  } else {
    not can_be_sent(numbers_of(symbols), sizes, limits)
  }

  var encoder = Encoder(limits, presets), stream = List<u8>(), done = 0
  for at, size in sizes {
    invariant encoder.sent == stream and encoder.numbers == numbers_of(symbols[..done])
    invariant done == min(sizes[..at].sum(), symbols.size)

    block = symbols[done..].first_items(size)
    stream.extend(encoder.block(block))
    done += block.size
  }

  stream.extend(encoder.block(symbols[done..]))
  stream.extend(encoder.finish())
  stream
}

// Returns the symbols from a Decoder that's given chunks of these sizes, and then one of the rest.
fn received<S: Symbol>(stream: [u8], sizes: [Size], limits: Limits, presets: Presets) -> List<S>
    fails Damaged | UnreadBlock {
  claim if succeeds { is_whole(stream) }
  claim if sound_stream<S>(stream, limits, presets.list) is some(numbers) {
    succeeds and are_symbols(result, numbers)
  }

  var decoder = Decoder<S>.new(limits, presets), symbols = List<S>(), done = 0
  for size in sizes {
    invariant decoder.pushed == stream[..done]
      and identical(decoder.returned, symbols)
      and decoder.passed() == symbols.size

    chunk = stream[done..].first_items(size)
    done += chunk.size
    decoder.push(chunk)
    drain(edit decoder, edit symbols, proof_only(More { bytes: stream[done..] }))
  }

  decoder.push(stream[done..])
  drain(edit decoder, edit symbols, proof_only(More { bytes: [] }))
  decoder.finish()
  symbols
}

fn drain<S: Symbol>(edit decoder: Decoder<S>, edit symbols: List<S>, rest: ProofOnly<More>)
    fails Damaged {
  proved require identical(decoder.returned, symbols), decoder.passed() == symbols.size
  claim decoder.limits == old decoder.limits
    and decoder.presets.list == old decoder.presets.list
    and decoder.pushed == old decoder.pushed
  claim if succeeds {
    identical(decoder.returned, symbols)
      and decoder.passed() == symbols.size
      and decoder.is_drained()
  }

  claim if fails {
    sound_stream<S>(decoder.pushed + rest.bytes, decoder.limits, decoder.presets.list) is none
  }

  while decoder.next() is some(block) { symbols.extend(block) }
}

// Where a stream is cut: first into blocks of symbols, and then into chunks of bytes.
pub data Cuts { blocks: List<Size>, chunks: List<Size> }

// The presets at each end. The decoder's list may be in any order, and have any others.
pub data Lists { encoding: Presets, decoding: Presets }

spec fn Lists.suit(self, stream: [u8]) -> Bool { has_taken(stream, @encoding.list, @decoding.list) }

// A decoder that has all of the encoder's presets has those that any stream takes.
pub proof fn all_presets_will_do(lists: Lists, stream: [u8]) {
  require every preset in lists.encoding.list { lists.decoding.list.has(preset) }
  decreases stream.size
  claim lists.suit(stream)

  if starts_with_block(stream) { all_presets_will_do(lists, stream[frame_size(stream)..]) }
}

// Returns what a Decoder makes of an Encoder's stream, or none if either fails.
fn relayed<S: Symbol>(
  symbols: [S],
  cuts: Cuts,
  limits: Limits,
  decoding: Limits,
  lists: Lists,
) -> List<S>? {
  proved require are_numbered(symbols)
  claim if can_be_sent(numbers_of(symbols), cuts.blocks, limits)
      and allows(decoding, limits)
      and (if sent(symbols, cuts.blocks, limits, lists.encoding) returns bytes {
        lists.suit(bytes)
      }) {
    result is some(found) and identical(found, symbols)
  }

  stream = sent(symbols, cuts.blocks, limits, lists.encoding) catch _ { return none }
  proof if allows(decoding, limits) and lists.suit(stream) {
    other_list_will_do(stream, [], decoding, lists.encoding.list, lists.decoding.list)
  }

  received<S>(stream, cuts.chunks, decoding, lists.decoding) catch _ { none }
}

// The default limits will do for any bytes, in blocks of any size.
pub proof fn any_bytes_can_be_coded(bytes: [u8], cuts: Cuts) {
  require bytes.size <= 1 << 56
  claim can_be_sent(numbers_of(bytes), cuts.blocks, Limits {})

  spec flat = List.filled(256, 8)
  prove every size in 0..257 {
    flat[..size].sum(length => space_for(length)) == size * (1 << 24)
  }
}

// Some symbols of each of the package's own types.
pub data Samples { bytes: List<u8>, halves: List<u16>, words: List<u32> }

spec fn Samples.can_be_coded(self, limits: Limits) -> Bool {
  can_be_coded(numbers_of(@bytes), limits)
    and can_be_coded(numbers_of(@halves), limits)
    and can_be_coded(numbers_of(@words), limits)
}

spec fn Samples.can_be_sent(self, sizes: [Size], limits: Limits) -> Bool {
  can_be_sent(numbers_of(@bytes), sizes, limits)
    and can_be_sent(numbers_of(@halves), sizes, limits)
    and can_be_sent(numbers_of(@words), sizes, limits)
}

// A Decoder gives back what an Encoder was given, however it's cut, if its limits are no tighter
// and its list has the presets that were taken.
pub fn decoder_undoes_encoder(
  samples: Samples,
  cuts: Cuts,
  limits: Limits,
  decoding: Limits,
  lists: Lists,
) -> Bool {
  claim if samples.can_be_sent(cuts.blocks, limits)
      and allows(decoding, limits)
      and (if sent(samples.bytes, cuts.blocks, limits, lists.encoding) returns stream {
        lists.suit(stream)
      })
      and (if sent(samples.halves, cuts.blocks, limits, lists.encoding) returns stream {
        lists.suit(stream)
      })
      and (if sent(samples.words, cuts.blocks, limits, lists.encoding) returns stream {
        lists.suit(stream)
      }) {
    result
  }

  relayed(samples.bytes, cuts, limits, decoding, lists) == samples.bytes
    and relayed(samples.halves, cuts, limits, decoding, lists) == samples.halves
    and relayed(samples.words, cuts, limits, decoding, lists) == samples.words
}

// Returns what comes back from `encode` and then `decode`, and the stream's size.
fn recoded<S: Symbol>(
  symbols: [S],
  limits: Limits,
  block_size: BlockSize,
  decoding: Limits,
  lists: Lists,
) -> (List<S>?, Size) {
  proved require are_numbered(symbols)
  claim if can_be_coded(numbers_of(symbols), limits)
      and allows(decoding, limits)
      and (if encode(symbols, limits, block_size, lists.encoding) returns bytes {
        lists.suit(bytes)
      })
      and is_on_one_core(symbols.size, min(block_size, limits.max_block_size), result.1) {
    result.0 is some(found) and identical(found, symbols)
  }

  stream = encode(symbols, limits, block_size, lists.encoding) catch _ { return (none, 0) }
  proof if is_stream_for(stream, numbers_of(symbols), limits, lists.encoding.list)
      and allows(decoding, limits)
      and lists.suit(stream) {
    other_list_will_do(stream, [], decoding, lists.encoding.list, lists.decoding.list)
  }

  (decode<S>(stream, decoding, lists.decoding) catch _ { none }, stream.size)
}

// Proofs can't follow `parallel.parts`, which `encode` and `decode` use for anything longer.
fn is_on_one_core(count: Size, block_size: BlockSize, stream_size: Size) -> Bool {
  (count <= block_size or count < 131_072) and stream_size < 65_536
}

// `decode` undoes `encode`, if its limits are no tighter, its list has the presets that were taken,
// and neither shares the work among cores.
pub fn decode_undoes_encode(
  samples: Samples,
  limits: Limits,
  block_size: BlockSize,
  decoding: Limits,
  lists: Lists,
) -> Bool {
  claim if samples.can_be_coded(limits)
      and allows(decoding, limits)
      and (if encode(samples.bytes, limits, block_size, lists.encoding) returns stream {
        lists.suit(stream)
      })
      and (if encode(samples.halves, limits, block_size, lists.encoding) returns stream {
        lists.suit(stream)
      })
      and (if encode(samples.words, limits, block_size, lists.encoding) returns stream {
        lists.suit(stream)
      }) {
    result
  }

  (bytes, byte_size) = recoded(samples.bytes, limits, block_size, decoding, lists)
  (halves, half_size) = recoded(samples.halves, limits, block_size, decoding, lists)
  (words, word_size) = recoded(samples.words, limits, block_size, decoding, lists)
  per_block = min(block_size, limits.max_block_size)
  (bytes == samples.bytes or not is_on_one_core(samples.bytes.size, per_block, byte_size))
    and (halves == samples.halves or not is_on_one_core(samples.halves.size, per_block, half_size))
    and (words == samples.words or not is_on_one_core(samples.words.size, per_block, word_size))
}

// No part of what an Encoder wrote is taken for a whole stream, by `decode` or by a Decoder.
pub fn cut_stream_is_noticed(
  symbols: [u32],
  cuts: Cuts,
  size: Size,
  limits: Limits,
  decoding: Limits,
  lists: Lists,
) -> Bool {
  claim result

  stream = sent(symbols, cuts.blocks, limits, lists.encoding) catch _ { return true }
  if size >= stream.size { return true }
  proof whole_has_no_whole_start(stream, size)
  (decode<u32>(stream[..size], decoding, lists.decoding) catch _ { none }) is none
    and (received<u32>(stream[..size], cuts.chunks, decoding, lists.decoding) catch _ { none })
      is none
}

// If a stream is accepted, nothing shorter that it starts with is, under any limits or presets.
pub proof fn cut_stream_is_refused(
  stream: [u8],
  size: Size,
  limits: Limits,
  others: Limits,
  presets: Presets,
  other_presets: Presets,
) {
  require size <= stream.size
  claim if decode<u32>(stream, limits, presets) returns _
      and decode<u32>(stream[..size], others, other_presets) returns _ {
    size == stream.size
  }

  if is_whole(stream) and size < stream.size { whole_has_no_whole_start(stream, size) }
}

// The same goes for a Decoder, however the bytes were split.
pub proof fn cut_stream_is_unfinished(
  stream: [u8],
  limits: Limits,
  presets: Presets,
  decoder: Decoder<u32>,
) {
  require decoder.pushed.is_prefix_of(stream), decoder.pushed.size < stream.size
  claim if decode<u32>(stream, limits, presets) succeeds { decoder.finish() fails }

  if is_whole(stream) { whole_has_no_whole_start(stream, decoder.pushed.size) }
}

// Whatever a Decoder has done before, a skip moves past exactly the next block, however its bytes
// are split. This pushes chunks of these sizes and then the rest, and tries after each until it
// has.
pub fn skip_passes_one_block(edit decoder: Decoder<u32>, bytes: [u8], sizes: [Size]) -> Int?
    fails Damaged {
  spec all = (old decoder).unread() + bytes
  claim (succeeds and result is not none) == can_skip(all, (old decoder).limits.max_block_size)
  claim if succeeds and result is some(count) {
    count == first_count(all) and decoder.unread() == all[frame_size(all)..]
  }

  var done = 0
  for size in sizes {
    invariant 0 <= done <= bytes.size and decoder.unread() == (old decoder).unread() + bytes[..done]

    chunk = bytes[done..].first_items(size)
    done += chunk.size
    decoder.push(chunk)
    spec (arrived, more) = (decoder.unread(), More { bytes: bytes[done..] })
    prove all == arrived + more.bytes
    if decoder.skip() is some(count) {
      proof frame_is_kept(arrived, all)
      decoder.push(bytes[done..])
      return count
    }
  }

  decoder.push(bytes[done..])
  decoder.skip()
}

fn counts_alike<S: Symbol>(decoder: Decoder<S>) -> Bool {
  claim result

  var reader = copy decoder, skipper = copy decoder
  block = (reader.next() catch _ { none }) else return true
  (skipper.skip() catch _ { none }) == block.size
}

// If a block could have been read, a skip succeeds and returns how many symbols that would give.
pub fn skip_counts_what_is_read(
  bytes: Decoder<u8>,
  halves: Decoder<u16>,
  words: Decoder<u32>,
) -> Bool {
  claim result

  counts_alike(bytes) and counts_alike(halves) and counts_alike(words)
}

// Skips a block, pushes more bytes, and reads the next one.
fn read_after_skip<S: Symbol>(edit decoder: Decoder<S>, bytes: [u8]) -> List<S>? fails Damaged {
  spec limits = (old decoder).limits
  spec presets = (old decoder).presets.list
  spec waiting = (old decoder).unread()
  spec rest = waiting[frame_size(waiting)..] + bytes
  claim if can_skip(waiting, limits.max_block_size)
      and code_of_block(first_block(waiting), code_held(old decoder), limits, presets) is some(code)
      and can_skip(rest, limits.max_block_size)
      and not first_has_code(rest)
      and block_of(first_block(rest), code, limits, presets) is some(found)
      and has_symbols<S>(found.numbers) {
    succeeds and result is some(symbols) and are_symbols(symbols, found.numbers)
  }

  _ = decoder.skip()
  spec arrived = decoder.unread()
  proof if shows_no_reuse(arrived) { no_reuse_is_kept(arrived, arrived + bytes) }
  decoder.push(bytes)
  decoder.next()
}

// A skipped block's sound code serves a sound block that reuses it, whatever happened to its words.
// This has the claim above proved for each type.
pub fn skipped_code_is_reused(
  edit bytes: Decoder<u8>,
  edit halves: Decoder<u16>,
  edit words: Decoder<u32>,
  chunk: [u8],
) fails Damaged {
  _ = read_after_skip(edit bytes, chunk)
  _ = read_after_skip(edit halves, chunk)
  _ = read_after_skip(edit words, chunk)
}

// No input can crash or hang a decoder, for any of the package's own symbols. A user's could panic.
pub fn decode_anything(input: [u8], limits: Limits, presets: Presets) {
  claim never panics
  claim terminates

  _ = decode<u8>(input, limits, presets) catch _ { [] }
  _ = decode<u16>(input, limits, presets) catch _ { [] }
  _ = decode<u32>(input, limits, presets) catch _ { [] }
}

pub fn unpack_anything(table: Table, input: [u8], count: Size) {
  claim never panics
  claim terminates

  _ = unpack<u8>(table, input, count) catch _ { [] }
  _ = unpack<u16>(table, input, count) catch _ { [] }
  _ = unpack<u32>(table, input, count) catch _ { [] }
}

pub fn read_any_description(input: [u8], alphabet_size: AlphabetSize, max_length: MaxLength) {
  claim never panics
  claim terminates

  _ = read_description(input, alphabet_size, max_length) catch _ { return }
}

pub fn push_anything(
  edit bytes: Decoder<u8>,
  edit halves: Decoder<u16>,
  edit words: Decoder<u32>,
  chunk: [u8],
) {
  claim never panics
  claim terminates

  make_each_call(edit bytes, chunk)
  make_each_call(edit halves, chunk)
  make_each_call(edit words, chunk)
}

fn make_each_call<S: Symbol>(edit decoder: Decoder<S>, chunk: [u8]) {
  decoder.finish() catch _ {}
  _ = decoder.next() catch _ { none }
  _ = decoder.skip() catch _ { none }
  decoder.push(chunk)
}

// No input can hang an encoder either. It checks some of its own sums as it goes, so it could
// panic.
pub fn encode_anything(samples: Samples, code: Code, edit encoder: Encoder) {
  claim terminates

  _ = encoder.block(samples.bytes) catch _ { [] }
  _ = encoder.block(samples.halves) catch _ { [] }
  _ = encoder.block(samples.words) catch _ { [] }
  _ = pack(code, samples.bytes) catch _ { [] }
  _ = pack(code, samples.halves) catch _ { [] }
  _ = pack(code, samples.words) catch _ { [] }
  _ = describe(code)
}
