// Why the tables for tokens find the ones that the input has.

part of tokens

// Seven bits start with this kind's word.
spec fn owns(widths: [Int], kind: Int, index: Int) -> Bool {
  0 <= kind < widths.size
    and 1 <= widths[kind] <= max_token_length
    and index >> (max_token_length - widths[kind]) == canonical_pattern(widths, kind)
}

// Which of the first kinds owns the index, or -1 if none does.
spec fn owner(widths: [Int], index: Int, count: Int) -> Int {
  decreases count
  claim result == -1 or (0 <= result < count and owns(widths, result, index))
  claim result >= 0 or every kind in 0..count { not owns(widths, kind, index) }

  if count <= 0 {
    -1
  } else if owns(widths, count - 1, index) {
    count - 1
  } else {
    owner(widths, index, count - 1)
  }
}

pub spec fn meaning_for(kind: Int, shortest: Int) -> Int {
  if kind == skip_token {
    means_skip
  } else if kind == repeat_token {
    means_repeat
  } else {
    shortest + kind - first_length_token
  }
}

// Each index has the token that owns it, among the first kinds.
spec fn TokenTable.has_kinds(self, widths: [Int], shortest: Int, count: Int) -> Bool {
  every index in 0..table_size {
    kind = owner(widths, index, count)
    if kind < 0 {
      @meanings[index] == 0 and @widths[index] == 0
    } else {
      @meanings[index] == meaning_for(kind, shortest) and @widths[index] == widths[kind]
    }
  }
}

spec fn TokenTable.is_filled_from(
  self,
  before: TokenTable,
  index: Int,
  is_inside: Bool,
  meaning: u8,
  width: u8,
) -> Bool {
  require 0 <= index < table_size

  @meanings[index] == before.meanings[index] | (if is_inside { meaning } else { 0 })
    and @widths[index] == before.widths[index] | (if is_inside { width } else { 0 })
}

// The table is for the tokens of this legend, whose words have these widths.
pub spec fn TokenTable.is_for(self, widths: [Int], shortest: Int) -> Bool {
  opaque

  is_within(widths, max_token_length)
    and has_room(widths)
    and shortest >= 1
    and shortest + widths.size - first_length_token - 1 <= longest_word
    and @has_kinds(widths, shortest, widths.size)
}

proof fn no_token_is_longer(widths: [Int], length: Int, size: Int) {
  require is_within(widths, max_token_length), length > max_token_length, 0 <= size <= widths.size
  decreases size
  claim words_of(widths, length, size) == 0

  if size > 0 { no_token_is_longer(widths, length, size - 1) }
}

proof fn ends_double(widths: [Int], length: Int) {
  require is_within(widths, max_token_length), max_token_length <= length <= longest_word
  decreases length
  claim end_of(widths, length) == end_of(widths, max_token_length) << (length - max_token_length)

  if length > max_token_length {
    ends_double(widths, length - 1)
    no_token_is_longer(widths, length, widths.size)
  }
}

proof fn table_has_room(widths: [Int]) {
  require is_within(widths, max_token_length)
  claim has_room(widths) == (end_of(widths, max_token_length) <= table_size)

  ends_double(widths, longest_word)
  ends_fit_if_there_is_room(widths, longest_word)
}

proof fn span_is_owned(widths: [Int], kind: Int, index: Int) {
  require is_within(widths, max_token_length),
    has_room(widths),
    0 <= kind < widths.size,
    widths[kind] > 0,
    0 <= index < table_size

  spec span = table_size >> widths[kind]
  spec start = canonical_pattern(widths, kind) * span
  claim 0 <= start
      and start + span <= table_size
      and owns(widths, kind, index) == (start <= index < start + span) by {
    canonical_word_fits(widths, kind)
  }

  claim not owns(widths, kind, index) or owner(widths, index, kind) < 0 by {
    spec other = owner(widths, index, kind)
    if other >= 0 {
      canonical_words_differ(widths, kind, other)
      canonical_words_differ(widths, other, kind)
    }
  }
}

proof fn top_is_owned(window: u64, width: Int) {
  require 1 <= width <= max_token_length
  claim top(window, max_token_length) >> (max_token_length - width) == top(window, width) by bits
}

// The token, if it's all in the window's good bits, is the input's. If there's none, nor has the
// input.
pub proof fn token_is_found(
  tokens: TokenTable,
  widths: [Int],
  shortest: Int,
  window: u64,
  input: [u8],
  position: Int,
  valid: Int,
) {
  require tokens.is_for(widths, shortest), word_matches(window, input, position, valid)

  spec token = tokens.find(window)
  spec kind = symbol_at(entries_in(widths), input, position)
  claim token.width <= max_token_length
    and token.skip == 0
    and (token.width > 0 or token.meaning == 0)
    and token.meaning <= means_repeat
  claim if 0 < token.width <= valid {
    kind >= 0
      and token.meaning == meaning_for(kind, shortest)
      and token.width == length_for(entries_in(widths), kind)
      and (kind < first_length_token or 1 <= token.meaning <= longest_word)
  }

  claim if token.width == 0 and valid >= max_token_length { kind < 0 }

  spec code = entries_in(widths)
  spec index = top(window, max_token_length)
  spec found = owner(widths, index, widths.size)
  unfold tokens.is_for(widths, shortest)
  entries_are_listed(widths, widths.size)
  entries_keep_words(code, widths)
  if found >= 0 {
    if widths[found] <= valid {
      window_has_word(code, window, input, position, valid, found, widths[found])
    }
  } else if kind >= 0 and valid >= max_token_length {
    top_is_owned(window, widths[kind])
    window_has_number(window, input, position, valid, widths[kind])
  }
}

// The input has a skip of this many symbols, in this many bits.
pub spec fn is_skip_at(code: [Entry], input: [u8], position: Int, count: Int, width: Int) -> Bool {
  at = position + length_for(code, skip_token)
  symbol_at(code, input, position) == skip_token
    and zeros_at(input, at) <= 32
    and gamma_at(input, at) == count
    and gamma_end(input, at) == position + width
}

pub proof fn skip_is_found(
  tokens: TokenTable,
  widths: [Int],
  shortest: Int,
  window: u64,
  input: [u8],
  position: Int,
  valid: Int,
) {
  require tokens.is_for(widths, shortest), word_matches(window, input, position, valid)
  claim if tokens.find_skip(window) is some(skip) and skip.width <= valid {
    is_skip_at(entries_in(widths), input, position, skip.count, skip.width)
  }

  token_is_found(tokens, widths, shortest, window, input, position, valid)
  if tokens.find_skip(window) is some(skip) and skip.width <= valid {
    spec width = Int(tokens.find(window).width)
    spec rest = window <<% width
    shift_matches(window, input, position, valid, width)
    window_has_zeros(rest, input, position + width, valid - width)
    window_has_number(rest, input, position + width, valid - width, 2 * rest.leading_zeros() + 1)
  }
}

// If the step has a length, the input has that token after any skip. If the input starts with a
// length, so does the step.
pub spec fn is_step_at(
  code: [Entry],
  shortest: Int,
  input: [u8],
  position: Int,
  step: Step,
) -> Bool {
  kind = step.meaning - shortest + first_length_token
  lead = step.width - length_for(code, kind)
  if 1 <= step.meaning <= longest_word {
    step.width <= step_bits
      and kind >= first_length_token
      and symbol_at(code, input, position + lead) == kind
      and if step.skip == 0 {
        lead == 0
      } else {
        is_skip_at(code, input, position, step.skip, lead)
      }
  } else {
    symbol_at(code, input, position) < first_length_token
  }
}

pub spec fn clipped(window: u64) -> u64 { (window >> (64 - step_bits)) <<% (64 - step_bits) }

// The step is what either table has for this window.
pub spec fn is_step_for(tokens: TokenTable, window: u64, step: Step) -> Bool {
  step == tokens.find(window) or step == first_step(tokens, clipped(window))
}

pub proof fn step_is_found(
  tokens: TokenTable,
  widths: [Int],
  shortest: Int,
  window: u64,
  input: [u8],
  position: Int,
  valid: Int,
  step: Step,
) {
  require tokens.is_for(widths, shortest),
    word_matches(window, input, position, valid),
    valid >= step_bits
  require is_step_for(tokens, window, step)
  claim is_step_at(entries_in(widths), shortest, input, position, step)

  spec short = clipped(window)
  prove every k in 0..step_bits { has_bit(short, 63 - k) == has_bit(window, 63 - k) }
  token_is_found(tokens, widths, shortest, window, input, position, valid)
  skip_is_found(tokens, widths, shortest, short, input, position, step_bits)
  if tokens.find_skip(short) is some(skip) {
    shift_matches(short, input, position, step_bits, skip.width)
    token_is_found(
      tokens,
      widths,
      shortest,
      short <<% skip.width,
      input,
      position + skip.width,
      step_bits - skip.width,
    )
  }
}
