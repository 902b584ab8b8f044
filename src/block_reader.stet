// Decodes one block, for a Decoder or for `decode`. format.stet has the format.

must only panic explicitly

import leb128
import cursor/bits { number_at }
import ./damaged { Damaged }
import ./described { bytes_of }
import ./description { read_padding, read_table }
import ./format { id_size, min_count_for_lanes, start_width, starts_size, starts_with_id }
import ./frames { Head }
import ./lanes { Position, Positions, are_in_reach, are_starts, lane_count }
import ./limits { Limits }
import ./lookup { Entry, Table }
import ./preset { Preset }
import ./presets { Prepared, Presets }
import ./reading { reading_goes_on }
import ./streamed {
  after_head, are_symbols, block_of, body_of, code_at, fits, has_symbols, id_at, id_in, preset_with,
}
import ./symbol { Symbol }
import ./unpacking { unpack_into, unpack_over }

// The code that a reader is using. A preset's table is shared with its list. If a skipped block's
// code was refused, the blocks that reuse it are refused for the same reason.
pub type Current = fresh(Table) | preset(Frozen<Prepared>) | refused(Damaged)

pub inline fn Current.table(self) -> read Table fails Damaged {
  match self {
    :fresh(table) => table
    :preset(prepared) => prepared.table
    :refused(damage) => fail damage
  }
}

pub spec fn code_in(current: Current?) -> [Entry] {
  match current {
    none | some(:refused(_)) => []
    some(:fresh(table)) => table.code
    some(:preset(prepared)) => prepared.preset.entries
  }
}

pub spec fn is_named_preset(current: Current?, id: Int, presets: [Preset], limits: Limits) -> Bool {
  current is some(:preset(taken))
    and taken.preset.id == id
    and presets.has(taken.preset)
    and fits(taken.preset.entries, limits)
}

// How many words are in the table, if the reader built it.
pub spec fn words_built(current: Current?) -> Int {
  if current is some(:fresh(table)) { table.code.size } else { 0 }
}

// Appends a block's symbols. If it has a code, that replaces `current` once all have been read.
pub fn append_block<S: Symbol>(
  edit symbols: List<S>,
  edit current: Current?,
  block: [u8],
  limits: Limits,
  presets: Presets,
) fails Damaged {
  claim if succeeds {
    old symbols.size < symbols.size <= old symbols.size + 8 * block.size
      and symbols.size == old symbols.size + leb128.first(block) / 2
  } else {
    identical(current, old current)
  }

  claim match id_in(block) {
    some(id) => if succeeds { is_named_preset(current, id, presets.list, limits) }
    none => current is not some(:preset(_)) or identical(current, old current)
  }

  claim if id_in(block) is some(id) and preset_with(presets.list, id) is none {
    fails :unknown_preset(reported) and reported == id
  }

  claim words_built(current) <= max(words_built(old current), symbols.size - old symbols.size)
  claim if block_of(block, code_in(old current), limits, presets.list) is some(found)
      and has_symbols<S>(found.numbers) {
    succeeds and is_appended(old symbols, symbols, found.numbers) and code_in(current) == found.code
  }

  Head { count, has_code, size } = Head.of(block)
  with_code(edit current, block[size..], count, has_code, limits, presets, (table, body) => {
    append_words(edit symbols, table, body, count)
  })
}

pub spec fn is_appended<S: Symbol>(before: [S], after: [S], numbers: [u32]) -> Bool {
  before.size <= after.size
    and identical(after[..before.size], before)
    and are_symbols(after[before.size..], numbers)
}

// Reads a block as `append_block` does, for a caller that has read its head and has a place for
// just its symbols.
pub fn fill_block<S: Symbol>(
  edit out: [S],
  edit current: Current?,
  input: [u8],
  has_code: Bool,
  limits: Limits,
  presets: Presets,
) fails Damaged {
  claim words_built(current) <= max(words_built(old current), out.size)
  claim if after_head(input, old out.size, has_code, code_in(old current), limits, presets.list)
        is some(found)
      and has_symbols<S>(found.numbers) {
    succeeds and are_symbols(out, found.numbers) and code_in(current) == found.code
  }

  with_code(edit current, input, out.size, has_code, limits, presets, (table, body) => {
    fill_words(edit out, table, body)
  })
}

// Given what follows a block's head, passes its code's table and the bytes after that code to
// `read_body`. The block's own code only replaces `current` once that has succeeded, since a
// failure has to leave a Decoder as it was.
inline fn with_code(
  edit current: Current?,
  input: [u8],
  count: Int,
  has_code: Bool,
  limits: Limits,
  presets: Presets,
  read_body: fn(Table, [u8]) fails Damaged,
) fails Damaged {
  proved require count >= 0

  if has_code {
    (code, size) = read_code(input, count, limits, presets)
    read_body(code.table(), input[size..])
    current = code
  } else {
    previous = current else fail :bad_header
    read_body(previous.table(), input)
  }
}

// Reads the code of a block that says it has `count` symbols, and returns its size in bytes too.
pub inline fn read_code(
  input: [u8],
  count: Int,
  limits: Limits,
  presets: Presets,
) -> (Current, Size) fails Damaged {
  proved require count >= 0
  claim if succeeds and result.0 is :fresh(table) { table.code.size <= min(count, 8 * input.size) }
  claim if succeeds {
    match id_at(input) {
      some(id) => is_named_preset(result.0, id, presets.list, limits) and result.1 == id_size
      none => result.0 is :fresh(_)
    }
  }

  claim if code_at(input, count, limits, presets.list) is some(code) {
    succeeds and code_in(result.0) == code
  }

  if starts_with_id(input) {
    id = input.be32(0) else fail :truncated
    return (:preset(presets.find(id, limits)), id_size)
  }

  // The bytes limit the words, so a short block has a small table. One that's too short for its
  // symbols can still have a sound code, which later blocks may reuse.
  max_words = min(count, 8 * input.size)
  (table, size) = read_table(
    input, limits.alphabet_size, limits.max_length, max_words,
  ) catch damage {
    // Every word has a bit, so a block with fewer bits than symbols has been cut. That's the
    // failure whatever its code is, since the cut may be what spoiled that or made `max_words` too
    // few.
    fail if count > 8 * input.size { :truncated } else { damage }
  }

  (:fresh(table), size)
}

// Appends the symbols of the part of a block that follows its code.
inline fn append_words<S: Symbol>(edit symbols: List<S>, table: Table, input: [u8], count: Int)
    fails Damaged {
  proved require count >= 0
  claim if succeeds {
    symbols.size == old symbols.size + count and count <= 8 * input.size
  }

  claim if body_of(table.code, input, count) is some(numbers) and has_symbols<S>(numbers) {
    succeeds and is_appended(old symbols, symbols, numbers)
  }

  (starts, words) = read_starts(input, count, table.code)
  unpack_into(edit symbols, table, words, count, starts)
}

// The same, into a place for just those symbols.
inline fn fill_words<S: Symbol>(edit out: [S], table: Table, input: [u8]) fails Damaged {
  claim if body_of(table.code, input, old out.size) is some(numbers) and has_symbols<S>(numbers) {
    succeeds and are_symbols(out, numbers)
  }

  (starts, words) = read_starts(input, out.size, table.code)
  unpack_over(edit out, table, words, starts)
}

// Returns any lane starts, and the words after them.
inline fn read_starts(input: [u8], count: Int, code: ProofOnly<List<Entry>>) -> (Positions?, [u8])
    fails Damaged {
  proved require count >= 0
  claim if succeeds { result.1.size <= input.size and count <= 8 * input.size }
  claim if succeeds and result.0 is some(starts) { are_in_reach(starts, 0) }
  claim if body_of(code, input, count) is not none {
    succeeds
      and result.1 == input[starts_size(count)..]
      and if result.0 is some(starts) { are_starts(code, result.1, starts, count / lane_count) }
  }

  if count > 8 * input.size { fail :truncated }
  if count < min_count_for_lanes { return (none, input) }

  var reader = bits.reader(input)
  width = start_width(count)
  proof if body_of(code, input, count) is not none {
    spec (words, share) = (input[starts_size(count)..], count / lane_count)
    reading_goes_on(code, words, 0, share, count - share)
    reading_goes_on(code, words, 0, 2 * share, count - 2 * share)
    reading_goes_on(code, words, 0, 3 * share, count - 3 * share)
  }

  starts: Positions = [
    0,
    read_start(edit reader, width, input),
    read_start(edit reader, width, input),
    read_start(edit reader, width, input),
  ]
  if read_padding(edit reader) != 0 { fail :bad_header }
  (starts, input[reader.bytes_read().size..])
}

inline fn read_start(edit reader: bits.Reader, width: Int, input: [u8]) -> Position fails Damaged {
  spec start = number_at(input, (old reader).position, width)
  proved require 0 <= width <= 57, bytes_of(reader) == input
  claim succeeds == (width <= (old reader).remaining() and start <= 8 * input.size)
  claim if succeeds {
    result == start
      and reader.position == (old reader).position + width
      and bytes_of(reader) == input
  }

  found = reader.unsigned(width) catch _ { fail Damaged.truncated }
  if found > 8 * input.size { fail :bad_header }
  found
}
