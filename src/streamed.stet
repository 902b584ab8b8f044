// What a stream says, read one block at a time. format.stet has the format. The encoders and the
// decoders are both proved against this, and none of it is compiled.

part proofs/streamed

import leb128
import cursor/bits { number_at }
import ./described {
  describes, description_of, description_starts_with_zero, is_description, padding_is_zero,
}
import ./description { is_allowed }
import ./entries { bits_of, has_words, is_code, is_rival }
import ./format { id_size, min_count_for_lanes, start_width, starts_size }
import ./frames {
  first_block, first_count, first_has_code, frame_is_kept, frame_size, is_too_large, is_whole,
  max_body_size, starts_with_block,
}
import ./lanes { lane_count }
import ./limits { Limits }
import ./lookup { Entry }
import ./preset { Preset }
import ./presets { have_own_ids }
import ./reading {
  end_after, field_reads_back, has_symbol, is_filled, is_symbol, nth, packed_words_read_back,
}
import ./spelling { field, has_bits, size_of, spelled, start_is_kept, starts_with_bits }
import ./symbol { Symbol }

// The lane starts at the front of `input` are these, and are padded with zeros.
pub spec fn has_lane_starts(input: [u8], count: Size, starts: [Int]) -> Bool {
  width = start_width(count)
  starts_size(count) <= input.size
    and starts.size == lane_count
    and (count < min_count_for_lanes
      or (number_at(input, 0, width) == starts[1]
        and number_at(input, width, width) == starts[2]
        and number_at(input, 2 * width, width) == starts[3]
        and number_at(input, 3 * width, 8 * starts_size(count) - 3 * width) == 0))
}

pub spec fn true_starts(code: [Entry], words: [u8], count: Int) -> [Int] {
  share = count / lane_count
  [
    0,
    end_after(code, words, 0, share),
    end_after(code, words, 0, 2 * share),
    end_after(code, words, 0, 3 * share),
  ]
}

// The symbols in the part of a block that follows its code, if that's sound.
pub spec fn body_of(code: [Entry], input: [u8], count: Int) -> List<u32>? {
  opaque

  claim if result is some(numbers) { numbers.size == count and is_body(code, input, numbers) }

  if not (0 <= count <= 1 << 48) or starts_size(count) > input.size { return none }
  numbers = range_list(0, count).map(i => u32.wrap(nth(code, input[starts_size(count)..], 0, i)))
  if is_body(code, input, numbers) { numbers } else { none }
}

pub spec fn is_body(code: [Entry], input: [u8], numbers: [u32]) -> Bool {
  if numbers.size > 1 << 48 or starts_size(numbers.size) > input.size { return false }
  words = input[starts_size(numbers.size)..]
  has_lane_starts(input, numbers.size, true_starts(code, words, numbers.size))
    and is_filled(code, words, numbers.size)
    and every i in 0..numbers.size { nth(code, words, 0, i) == numbers[i] }
}

// A block's symbols, and the code that it leaves for the next.
pub spec data Block { code: List<Entry>, numbers: List<u32> }

// A block's code is a preset's id, and not a description.
pub spec fn names_preset(input: [u8]) -> Bool { input.size > 0 and input[0] >= 0x80 }

// The id at the start of a block's code, if that has a whole one.
pub spec fn id_at(input: [u8]) -> Int? {
  if names_preset(input) and input.size >= id_size { big_endian(input[..id_size]) } else { none }
}

// The id that a block names, given the block without its size.
pub spec fn id_in(block: [u8]) -> Int? {
  (size, head) = (leb128.end(block, 0), leb128.first(block))
  if size > 0 and head / 2 > 0 and head % 2 == 1 { id_at(block[size..]) } else { none }
}

pub spec fn preset_with(presets: [Preset], id: Int) -> Preset? {
  opaque

  claim match result {
    some(found) => found.id == id and presets.has(found)
    none => every preset in presets { preset.id != id }
  }

  presets[try presets.find_where(preset => preset.id == id)]
}

// Reads the part of a block that follows its head.
pub spec fn after_head(
  input: [u8],
  count: Int,
  has_code: Bool,
  previous: [Entry],
  limits: Limits,
  presets: [Preset],
) -> Block? {
  if not has_code {
    if previous.size == 0 { return none }
    return Block { code: previous, numbers: try body_of(previous, input, count) }
  }

  if names_preset(input) {
    code = (try preset_with(presets, try id_at(input))).entries
    if not fits(code, limits) { return none }
    return Block { code, numbers: try body_of(code, input[id_size..], count) }
  }

  found = try description_of(input)
  if not is_allowed(found, limits.alphabet_size, limits.max_length)
      or found.entries.size > count
      or not (0 <= found.size <= input.size) {
    return none
  }

  Block { code: found.entries, numbers: try body_of(found.entries, input[found.size..], count) }
}

pub spec fn block_of(block: [u8], previous: [Entry], limits: Limits, presets: [Preset]) -> Block? {
  opaque

  (size, head) = (leb128.end(block, 0), leb128.first(block))
  if size == 0 or head / 2 == 0 {
    none
  } else {
    after_head(block[size..], head / 2, head % 2 == 1, previous, limits, presets)
  }
}

// The code that a block is in, if that's sound, whatever its words are.
pub spec fn code_of_block(
  block: [u8],
  previous: [Entry],
  limits: Limits,
  presets: [Preset],
) -> List<Entry>? {
  (input, head) = (block[leb128.end(block, 0)..], leb128.first(block))
  if head % 2 == 0 { previous } else { code_at(input, head / 2, limits, presets) }
}

// The same, for a block that has a code, given what follows its head. A fresh one can't have over
// eight words for each byte of that, so that a few bytes never take much memory.
pub spec fn code_at(input: [u8], count: Int, limits: Limits, presets: [Preset]) -> List<Entry>? {
  if names_preset(input) {
    code = (try preset_with(presets, try id_at(input))).entries
    return if fits(code, limits) { code } else { none }
  }

  found = try description_of(input)
  is_small = found.entries.size <= min(count, 8 * input.size)
  if is_small and is_allowed(found, limits.alphabet_size, limits.max_length) {
    found.entries
  } else {
    none
  }
}

// The symbols in the rest of a stream, if it's sound and within the limits.
pub spec fn stream_of(
  bytes: [u8],
  previous: [Entry],
  limits: Limits,
  presets: [Preset],
) -> List<u32>? {
  opaque

  decreases bytes.size
  claim result is none or (is_whole(bytes) and not is_too_large(bytes, limits.max_block_size))

  if is_too_large(bytes, limits.max_block_size) { return none }
  if not starts_with_block(bytes) {
    return if is_whole(bytes) { [] } else { none }
  }

  block = try block_of(first_block(bytes), previous, limits, presets)
  block.numbers + try stream_of(bytes[frame_size(bytes)..], block.code, limits, presets)
}

// The decoder's list has each of the encoder's presets that a block of the stream names.
pub spec fn has_taken(bytes: [u8], encoding: [Preset], decoding: [Preset]) -> Bool {
  decreases bytes.size

  if not starts_with_block(bytes) { return true }
  (every preset in encoding {
    id_in(first_block(bytes)) != preset.id or decoding.has(preset)
  }) and has_taken(bytes[frame_size(bytes)..], encoding, decoding)
}

pub spec fn has_symbols<S: Symbol>(numbers: [u32]) -> Bool {
  every number in numbers { has_symbol<S>(number) }
}

pub spec fn are_symbols<S: Symbol>(symbols: [S], numbers: [u32]) -> Bool {
  symbols.size == numbers.size and every i in 0..numbers.size { is_symbol(symbols[i], numbers[i]) }
}

// The symbols are those that the numbers have from `start` on.
pub spec fn are_symbols_at<S: Symbol>(symbols: [S], numbers: [u32], start: Int) -> Bool {
  0 <= start <= numbers.size - symbols.size
    and are_symbols(symbols, numbers[start..start + symbols.size])
}

// The numbers of a whole stream's symbols, if it's sound and the type has them all.
pub spec fn sound_stream<S: Symbol>(bytes: [u8], limits: Limits, presets: [Preset]) -> List<u32>? {
  numbers = try stream_of(bytes, [], limits, presets)
  if has_symbols<S>(numbers) { numbers } else { none }
}

pub spec fn fits(code: [Entry], limits: Limits) -> Bool {
  every entry in code {
    entry.symbol < limits.alphabet_size and entry.length <= limits.max_length
  }
}

pub spec fn allows(decoding: Limits, encoding: Limits) -> Bool {
  decoding.alphabet_size >= encoding.alphabet_size
    and decoding.max_length >= encoding.max_length
    and decoding.max_block_size >= encoding.max_block_size
}

// The symbols are in the alphabet, and some prefix code within the cap has a word for each.
pub spec fn can_be_coded(numbers: [u32], limits: Limits) -> Bool {
  (every number in numbers { number < limits.alphabet_size })
    and any rival: List<Int> { is_rival(rival, numbers, limits.max_length) }
}

// The bytes are one block with its size, which reads as these symbols under any limits that it
// fits.
pub spec fn is_block_for(
  bytes: [u8],
  previous: [Entry],
  code: [Entry],
  numbers: [u32],
  presets: [Preset],
) -> Bool {
  opaque

  starts_with_block(bytes)
    and frame_size(bytes) == bytes.size
    and not is_too_large(bytes, numbers.size)
    and every limits: Limits {
      if fits(code, limits) {
        block_of(first_block(bytes), previous, limits, presets) == Block { code, numbers }
      }
    }
}

// Bytes of any size, for a claim about all that could follow.
pub spec data More { bytes: List<u8> }

// The bytes are whole blocks that read as these symbols, and leave this code for any that follow.
pub spec fn are_blocks_for(
  bytes: [u8],
  numbers: [u32],
  code: [Entry],
  limits: Limits,
  presets: [Preset],
) -> Bool {
  opaque

  every others: Limits {
    every more: More {
      if allows(others, limits) and stream_of(more.bytes, code, others, presets) is some(rest) {
        stream_of(bytes + more.bytes, [], others, presets) == numbers + rest
      }
    }
  }
}

// The bytes are a whole stream of these symbols, for any decoder whose limits are at least these.
pub spec fn is_stream_for(bytes: [u8], numbers: [u32], limits: Limits, presets: [Preset]) -> Bool {
  is_whole(bytes) and every others: Limits {
    if allows(others, limits) { stream_of(bytes, [], others, presets) == numbers }
  }
}

// If `whole` is a sound stream, then `rest` has its symbols after those that were read or skipped.
// If none were skipped, then `done` has the others.
pub spec fn is_read_up_to<S: Symbol>(
  whole: [u8],
  done: [S],
  rest: [u8],
  code: [Entry],
  limits: Limits,
  presets: [Preset],
  skipped: Int,
) -> Bool {
  opaque

  if sound_stream<S>(whole, limits, presets) is some(numbers) {
    done.size <= done.size + skipped <= numbers.size
      and (skipped > 0 or are_symbols(done, numbers[..done.size]))
      and stream_of(rest, code, limits, presets) == numbers[done.size + skipped..]
  }
}

// The starts of this many lanes after the first, as they're written.
pub spec fn start_fields(code: [Entry], numbers: [u32], lanes: Int) -> [Bool] {
  require 0 <= lanes < lane_count, numbers.size <= 1 << 48
  claim result.size == lanes * start_width(numbers.size)

  if lanes == 0 { return [] }
  start_fields(code, numbers, lanes - 1) + field(
    bits_of(code, numbers[..lanes * (numbers.size / lane_count)]),
    start_width(numbers.size),
  )
}

// The two slices start with the lane starts, if there are any, and with the words.
pub spec fn is_written(head: [u8], words: [u8], code: [Entry], numbers: [u32]) -> Bool {
  numbers.size <= 1 << 48
    and starts_with_bits(words, spelled(code, numbers))
    and (numbers.size < min_count_for_lanes
      or starts_with_bits(head, start_fields(code, numbers, lane_count - 1)))
}
