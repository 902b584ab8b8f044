// A compact description of a code, which stores only its lengths.
//
// The lengths become a series of tokens, which get a small prefix code of their own:
//
//   a number     1 + how many lengths are stored. Those after the last word are left out, and if
//                that leaves none, so are the other fields
//   5 bits       the shortest word's length - 1
//   5 bits       the longest word's length - 1
//   3 bits each  the length of each token's word
//   the tokens   0 and a number n: the next n symbols have no word
//                1 and a number n: the next n + 3 symbols have the same length as the one before
//                2 + k: the next symbol's length is the shortest + k
//
// A number is an Elias gamma code: its binary digits, after a 0 for each digit but the first. The
// highest bit comes first, and zeros pad the description to a whole byte.

import cursor
import cursor/bits
import ./code { Code, Oversubscribed }
import ./damaged { Damaged }
import ./lengths { Length, MaxLength, longest_word }
import ./lookup { Entry, Table, Width }
import ./shared_rows { quick_lengths }
import ./symbol { AlphabetSize, max_alphabet_size }
import ./tokens {
  Number, Step, StepTable, TokenTable, first_length_token, length_bits, max_token_length,
  means_repeat, means_skip, min_repeats, repeat_token, skip_token, step_bits, token_length_bits,
}

type Token { kind: Int, number: Number? = none }

// Returns the bytes from which `read_description` rebuilds this code.
pub fn describe(code: Code) -> List<u8> {
  last = code.lengths.find_last_where(length => length > 0) else -1
  var writer = bits.Writer.new()
  write_number(edit writer, last + 2)
  if last >= 0 { write_lengths(edit writer, code.lengths[..last + 1]) }
  writer.finish()
}

fn write_lengths(edit writer: bits.Writer, lengths: [Length]) {
  require lengths.size <= max_alphabet_size, lengths.last() is some(last) and last > 0

  var shortest: Length = longest_word, longest: Length = 0
  for at, length in lengths {
    invariant every i in 0..at { lengths[i] == 0 or shortest <= lengths[i] <= longest }

    if length > 0 {
      (shortest, longest) = (min(shortest, length), max(longest, length))
    }
  }

  tokens = tokens_for(lengths, shortest)
  var counts = List<Size>.filled(first_length_token + longest - shortest + 1, 0)
  for token in tokens { counts[token.kind] += 1 }
  widths = quick_lengths(counts, max_token_length) catch _ {
    panic("there are only 34 kinds of token")
  }

  token_code = Code.from_lengths(widths.map(width => Length(width))) catch _ {
    panic("the lengths have room")
  }

  writer.put(shortest - 1, length_bits)
  writer.put(longest - 1, length_bits)
  for length in token_code.lengths { writer.put(length, token_length_bits) }
  for token in tokens {
    writer.put(token_code.patterns[token.kind], token_code.lengths[token.kind])
    if token.number is some(number) { write_number(edit writer, number) }
  }
}

fn tokens_for(lengths: [Length], shortest: Length) -> List<Token> {
  require lengths.size <= max_alphabet_size
  claim every token in result {
    token.kind == skip_token or token.kind == repeat_token or any length in lengths {
      length > 0 and token.kind == first_length_token + length - shortest
    }
  }

  var tokens = List<Token>(), at = 0
  while at < lengths.size {
    length = lengths[at]
    var run = 1
    while at + run < lengths.size and lengths[at + run] == length { run += 1 }

    if length == 0 {
      tokens.push(Token { kind: skip_token, number: run })
      at += run
    } else if run >= min_repeats and at > 0 and lengths[at - 1] == length {
      tokens.push(Token { kind: repeat_token, number: run - min_repeats + 1 })
      at += run
    } else {
      tokens.push(Token { kind: first_length_token + length - shortest })
      at += 1
    }
  }

  tokens
}

fn write_number(edit writer: bits.Writer, number: Number) {
  more_digits = number.bit_width() - 1
  writer.unary(u32(more_digits))
  writer.put(number, more_digits)
}

// Reads the description at the start of `input`, and returns its code and its size in bytes. The
// two limits decide how much memory the code and its tables can take.
pub fn read_description(
  input: [u8],
  alphabet_size: AlphabetSize,
  max_length: MaxLength,
) -> (Code, Size) fails Damaged {
  (entries, _, size) = read_stored(input, alphabet_size, max_length)
  var lengths = List<Length>.filled(alphabet_size, 0)
  for entry in entries { lengths[entry.symbol] = entry.length }
  (Code.from_lengths(lengths) catch Oversubscribed(_) { fail :bad_description }, size)
}

// The same, for a reader that only decodes. It ignores the symbols that have no word, so a generous
// `alphabet_size` costs nothing unless the code uses it.
pub fn read_table(input: [u8], alphabet_size: AlphabetSize, max_length: MaxLength) -> (Table, Size)
    fails Damaged {
  (entries, stored, size) = read_stored(input, alphabet_size, max_length)
  (Table.of(entries, stored) catch Oversubscribed(_) { fail :bad_description }, size)
}

// Returns the symbols that have words, how many lengths were stored, and the size in bytes.
simd fn read_stored(
  input: [u8],
  alphabet_size: AlphabetSize,
  max_length: MaxLength,
) -> (List<Entry>, AlphabetSize, Size) fails Damaged {
  var reader = bits.reader(input)
  (entries, stored) = read_entries(edit reader, alphabet_size, max_length) catch cursor.Error(_) {
    fail Damaged.truncated
  }

  if reader.align() != 0 { fail :bad_description }
  (entries, stored, reader.bytes_read().size)
}

inline fn read_entries(
  edit reader: bits.Reader,
  alphabet_size: AlphabetSize,
  max_length: MaxLength,
) -> (List<Entry>, AlphabetSize) {
  stored = read_number(edit reader) - 1
  if stored == 0 { return ([], 0) }
  if stored > alphabet_size { fail Damaged.alphabet_too_large }

  shortest = reader.unsigned(length_bits) + 1
  longest = reader.unsigned(length_bits) + 1
  if longest > max_length { fail Damaged.word_too_long }
  if shortest > longest { fail Damaged.bad_description }

  tokens = TokenTable.read(edit reader, shortest, longest)
  if min(stored, reader.remaining()) < 2 << step_bits {
    (read_tokens(edit reader, tokens, stored, window => tokens.find(window)), stored)
  } else {
    steps = StepTable(tokens)
    (read_tokens(edit reader, tokens, stored, window => steps.find(window)), stored)
  }
}

inline fn read_tokens(
  edit reader: bits.Reader,
  tokens: TokenTable,
  stored: AlphabetSize,
  find_step: fn(u64) -> Step,
) -> List<Entry> {
  var entries = List<Entry>(), symbol = 0, window = reader.peek()
  entries.reserve_exact(min(stored, reader.remaining()))
  while symbol < stored {
    // Loading the next window from before this step keeps the load from waiting for the lookup.
    ahead = reader.peek()
    step = find_step(window)
    if 1 <= step.meaning <= longest_word
        and symbol + step.skip < stored
        and step.width <= min(reader.remaining(), step_bits) {
      reader.skip(step.width)
      window = ahead <<% step.width
      symbol += step.skip
      entries.push(Entry { symbol: u32(symbol), length: step.meaning })
      symbol += 1
    } else {
      symbol = read_run(edit reader, tokens, edit entries, symbol, stored)
      window = reader.peek()
    }
  }

  entries
}

// Reads a skip or a repeat that starts at `symbol`, and returns the symbol after it. A length comes
// here only if it's cut short.
inline fn read_run(
  edit reader: bits.Reader,
  tokens: TokenTable,
  edit entries: List<Entry>,
  symbol: Size,
  stored: AlphabetSize,
) -> Size {
  token = tokens.find(reader.peek())
  if token.width == 0 { fail Damaged.unknown_word }
  reader.skip(token.width)
  is_repeat = token.meaning == means_repeat
  if is_repeat and symbol == 0 { fail Damaged.bad_description }
  end = symbol + read_number(edit reader) + if is_repeat { min_repeats - 1 } else { 0 }
  if end > stored { fail Damaged.bad_description }
  if is_repeat and entries.last() is some(last) and last.symbol == symbol - 1 {
    length = last.length
    for each in symbol..end { entries.push(Entry { symbol: u32(each), length }) }
  }

  end
}

inline fn read_number(edit reader: bits.Reader) -> Number {
  more_digits = reader.unary()
  if more_digits > 32 { fail Damaged.bad_description }
  (1 << more_digits) + reader.unsigned(more_digits)
}
