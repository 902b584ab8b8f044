// The tokens of a description, and the tables that read them. description.stet has the format.

must only panic explicitly

part proofs/tokens

import cursor/bits { shift_matches, word_matches }
import ./code {
  canonical_pattern, canonical_word_fits, canonical_words_differ, end_of, ends_fit_if_there_is_room,
  words_of,
}
import ./damaged { Damaged }
import ./described { bytes_of, gamma_at, gamma_end, widths_at, window_has_zeros, zeros_at }
import ./entries { entries_are_listed, entries_in, entries_keep_words, length_for }
import ./lengths { MaxLength, longest_word }
import ./lookup { Entry }
import ./rules { has_room, is_within }
import ./spelling { symbol_at, top, window_has_number, window_has_word }
import ./symbol { max_alphabet_size }

pub const length_bits = 5
pub const token_length_bits = 3
pub const max_token_length = (1 << token_length_bits) - 1

pub const skip_token = 0
pub const repeat_token = 1
pub const first_length_token = 2
pub const max_token_kinds = first_length_token + longest_word

// Fewer repeats than this are usually cheaper to spell out.
pub const min_repeats = 4

// A number has at most 33 digits, which is enough for the largest alphabet.
pub type Number = Int where 1 <= it < 2 * max_alphabet_size

// A token's meaning is a word's length, or one of these.
pub const means_skip = 0
pub const means_repeat = longest_word + 1

const table_size = 1 << max_token_length

// What's read at once: a token of `width` bits, or in a StepTable perhaps a skip and then a token.
// Its width is 0 if the bits aren't a token.
pub data Step { meaning: u8, width: u8, skip: u16 = 0 }

// Finds a token from its first seven bits.
pub type TokenTable { meanings: [u8; table_size], widths: [u8; table_size] }

// Reads the length of each token's word.
pub inline fn TokenTable.read(
  edit reader: bits.Reader,
  shortest: MaxLength,
  longest: MaxLength,
) -> TokenTable {
  require shortest <= longest

  spec count = first_length_token + longest - shortest + 1
  spec wanted = widths_at(bytes_of(old reader), (old reader).position, count)
  claim bytes_of(reader) == bytes_of(old reader)
  claim if succeeds {
    result.is_for(wanted, shortest)
      and reader.position == (old reader).position + token_length_bits * count
  }

  claim if has_room(wanted) and token_length_bits * count <= (old reader).remaining() { succeeds }

  kinds = first_length_token + longest - shortest + 1
  var widths = [u8(0); max_token_kinds], space = [0; max_token_length + 1]
  for kind in 0..kinds {
    invariant bytes_of(reader) == bytes_of(old reader)
      and reader.position == (old reader).position + token_length_bits * kind
    invariant every each in 0..kind {
      widths[each] == wanted[each] and wanted[each] <= max_token_length
    }

    invariant every each in 0..max_token_length + 1 {
      space[each] == words_of(wanted, each, kind) * (table_size >> each)
    }

    width = reader.unsigned(token_length_bits)
    prove width == wanted[kind]
    widths[kind] = u8(width)
    space[width] += table_size >> width
  }

  // Each width's words start where the shorter ones end.
  var end = 0
  for width in 1..max_token_length + 1 {
    invariant end == end_of(wanted, width - 1) * (table_size >> (width - 1))
    invariant every each in 1..max_token_length + 1 {
      space[each]
        == (if each < width { 2 * end_of(wanted, each - 1) } else { words_of(wanted, each, kinds) })
          * (table_size >> each)
    }

    end += replace(edit space[width], end)
  }

  proof table_has_room(wanted)
  if end > table_size { fail Damaged.bad_description }

  var table = TokenTable { meanings: [0; table_size], widths: [0; table_size] }
  for kind in 0..kinds {
    invariant table.has_kinds(wanted, shortest, kind)
    invariant every each in 1..max_token_length + 1 {
      space[each]
        == (2 * end_of(wanted, each - 1) + words_of(wanted, each, kind)) * (table_size >> each)
    }

    width = widths[kind]
    span = if width == 0 { 0 } else { table_size >> width }
    prove every index in 0..table_size {
      owns(wanted, kind, index) == (u8(index) -% u8.wrap(space[width]) < span)
        and (not owns(wanted, kind, index) or owner(wanted, index, kind) < 0)
    } by {
      if width > 0 { span_is_owned(wanted, kind, index) }
    }

    table.fill(u8.wrap(space[width]), u8(span), meaning_of(kind, shortest), width)
    space[width] += span
  }

  table
}

inline fn meaning_of(kind: Int, shortest: MaxLength) -> u8 {
  if kind == skip_token { return means_skip }
  if kind == repeat_token { means_repeat } else { u8(shortest + kind - first_length_token) }
}

// Sets a span that's still zeros. Going through the whole table takes a few vector instructions,
// and no branch to mispredict.
inline fn TokenTable.fill(edit self, start: u8, span: u8, meaning: u8, width: u8) {
  claim every index in 0..table_size {
    @is_filled_from(old self, index, u8(index) -% start < span, meaning, width)
  }

  for index in 0..table_size {
    inside: u8 = if u8(index) -% start < span { 0xff } else { 0 }
    @meanings[index] |= inside & meaning
    @widths[index] |= inside & width
  }
}

pub inline fn TokenTable.find(self, window: u64) -> Step {
  index = Int(window >> (64 - max_token_length))
  Step { meaning: @meanings[index], width: @widths[index] }
}

// Four steps of this many bits fit in a window.
pub const max_step = 14

// `count` symbols have no word, and it takes `width` bits to say so.
pub data Skip { count: u16, width: Int where 0 <= it <= max_step }

// Returns the skip at the top of `window`, if there is one and it's short.
pub inline fn TokenTable.find_skip(self, window: u64) -> Skip? {
  claim if result is some(skip) { skip.count > 0 }

  token = @find(window)
  if token.meaning != means_skip or not (1 <= token.width <= max_token_length) { return none }
  rest = window <<% token.width
  digits = 2 * rest.leading_zeros() + 1
  if token.width + digits > max_step { return none }
  Skip { count: u16(rest >> (64 - digits)), width: token.width + digits }
}

// In a large, sparse alphabet, skips and lengths take turns at random. This table reads a short
// skip along with the length after it, so that there's no branch between them.
pub type StepTable { steps: List<Step> } where steps.size == 1 << step_bits

pub const step_bits = 12

pub fn StepTable.new(tokens: TokenTable) -> StepTable {
  claim every window: u64 { is_step_for(tokens, window, result.find(window)) }

  StepTable {
    steps: List.filled_by(
      1 << step_bits,
      index => first_step(tokens, u64(index) << (64 - step_bits)),
    ),
  }
}

inline fn first_step(tokens: TokenTable, window: u64) -> Step {
  skip = tokens.find_skip(window) else return tokens.find(window)
  next = tokens.find(window <<% skip.width)
  if skip.width + next.width > step_bits { return tokens.find(window) }
  Step { meaning: next.meaning, width: u8(skip.width + next.width), skip: skip.count }
}

pub inline fn StepTable.find(self, window: u64) -> Step { @steps[Int(window >> (64 - step_bits))] }
