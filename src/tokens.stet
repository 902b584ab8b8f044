// The tokens of a description, and the tables that read them. description.stet has the format.

must only panic explicitly

import cursor/bits
import ./damaged { Damaged }
import ./lengths { MaxLength, longest_word }
import ./symbol { max_alphabet_size }

pub const length_bits = 5
pub const token_length_bits = 3
pub const max_token_length = (1 << token_length_bits) - 1

pub const skip_token = 0
pub const repeat_token = 1
pub const first_length_token = 2
pub const max_token_kinds = first_length_token + longest_word

// Fewer repeats than this are usually cheaper to spell out.
pub const min_repeats = 4

// A number has at most 33 digits, which is enough for the largest alphabet.
pub type Number = Int where 1 <= it < 2 * max_alphabet_size

// A token's meaning is a word's length, or one of these.
pub const means_skip = 0
pub const means_repeat = longest_word + 1

const table_size = 1 << max_token_length

// What's read at once: a token of `width` bits, or in a StepTable perhaps a skip and then a token.
// Its width is 0 if the bits aren't a token.
pub data Step { meaning: u8, width: u8, skip: u16 = 0 }

// Finds a token from its first seven bits.
pub type TokenTable { meanings: [u8; table_size], widths: [u8; table_size] }

// Reads the length of each token's word.
pub inline fn TokenTable.read(
  edit reader: bits.Reader,
  shortest: MaxLength,
  longest: MaxLength,
) -> TokenTable {
  require shortest <= longest

  kinds = first_length_token + longest - shortest + 1
  var widths = [u8(0); max_token_kinds], space = [0; max_token_length + 1]
  for kind in 0..kinds {
    width = reader.unsigned(token_length_bits)
    widths[kind] = u8(width)
    space[width] += table_size >> width
  }

  // Each width's words start where the shorter ones end.
  var end = 0
  for width in 1..max_token_length + 1 { end += replace(edit space[width], end) }
  if end > table_size { fail Damaged.bad_description }

  var table = TokenTable { meanings: [0; table_size], widths: [0; table_size] }
  for kind in 0..kinds {
    width = widths[kind]
    span = if width == 0 { 0 } else { table_size >> width }
    table.fill(u8.wrap(space[width]), u8(span), meaning_of(kind, shortest), width)
    space[width] += span
  }

  table
}

inline fn meaning_of(kind: Int, shortest: MaxLength) -> u8 {
  if kind == skip_token { return means_skip }
  if kind == repeat_token { means_repeat } else { u8(shortest + kind - first_length_token) }
}

// Sets a span that's still zeros. Going through the whole table takes a few vector instructions,
// and no branch to mispredict.
inline fn TokenTable.fill(edit self, start: u8, span: u8, meaning: u8, width: u8) {
  for index in 0..table_size {
    inside: u8 = if u8(index) -% start < span { 0xff } else { 0 }
    @meanings[index] |= inside & meaning
    @widths[index] |= inside & width
  }
}

pub inline fn TokenTable.find(self, window: u64) -> Step {
  index = Int(window >> (64 - max_token_length))
  Step { meaning: @meanings[index], width: @widths[index] }
}

// Four steps of this many bits fit in a window.
pub const max_step = 14

// `count` symbols have no word, and it takes `width` bits to say so.
pub data Skip { count: u16, width: Int where 0 <= it <= max_step }

// Returns the skip at the top of `window`, if there is one and it's short.
pub inline fn TokenTable.find_skip(self, window: u64) -> Skip? {
  claim if result is some(skip) { skip.count > 0 }

  token = @find(window)
  if token.meaning != means_skip or not (1 <= token.width <= max_token_length) { return none }
  rest = window <<% token.width
  digits = 2 * rest.leading_zeros() + 1
  if token.width + digits > max_step { return none }
  Skip { count: u16(rest >> (64 - digits)), width: token.width + digits }
}

// In a large, sparse alphabet, skips and lengths take turns at random. This table reads a short
// skip along with the length after it, so that there's no branch between them.
pub type StepTable { steps: List<Step> } where steps.size == 1 << step_bits

pub const step_bits = 12

pub fn StepTable.new(tokens: TokenTable) -> StepTable {
  StepTable {
    steps: List.filled_by(
      1 << step_bits,
      index => first_step(tokens, u64(index) << (64 - step_bits)),
    ),
  }
}

inline fn first_step(tokens: TokenTable, window: u64) -> Step {
  skip = tokens.find_skip(window) else return tokens.find(window)
  next = tokens.find(window <<% skip.width)
  if skip.width + next.width > step_bits { return tokens.find(window) }
  Step { meaning: next.meaning, width: u8(skip.width + next.width), skip: skip.count }
}

pub inline fn StepTable.find(self, window: u64) -> Step { @steps[Int(window >> (64 - step_bits))] }
