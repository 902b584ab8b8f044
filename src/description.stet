// A compact description of a code, which stores only its lengths.
//
// The lengths become a series of tokens, which get a small prefix code of their own:
//
//   a number     1 + how many lengths are stored. Those after the last word are left out, and if
//                that leaves none, so are the other fields
//   5 bits       the shortest word's length - 1
//   5 bits       the longest word's length - 1
//   3 bits each  the length of each token's word
//   the tokens   0 and a number n: the next n symbols have no word
//                1 and a number n: the next n + 3 symbols have the same length as the one before
//                2 + k: the next symbol's length is the shortest + k
//
// A number is an Elias gamma code: its binary digits, after a 0 for each digit but the first. The
// highest bit comes first, and zeros pad the description to a whole byte.

must only panic explicitly

part proofs/description

import cursor
import cursor/bits { number_at }
import ./code { Code, Oversubscribed }
import ./damaged { Damaged }
import ./described {
  Description, Legend, Reading, after_token, after_tokens, bytes_of, describes, description_is_done,
  description_of, gamma, gamma_at, gamma_end, lead_to, legend_bits, legend_leads, legend_of,
  nothing_leads, token_leads, widths_at, window_has_zeros, with_run, zeros_at,
}
import ./entries {
  are_entries_of, entries_are_listed, entries_in, entries_keep_words, is_code, length_for, place_of,
  symbol_after,
}
import ./lanes { window_bits }
import ./lengths { Length, MaxLength, longest_word }
import ./lookup { Entry, Roster, Table, Width, entries_of }
import ./packing {
  Packed, Packer, field_is_at_top, has_at_top, length_of, max_put, pattern_of, tops_join, word_for,
  word_has_bits, words_for,
}
import ./reading { is_window_at, marker_is_set, window_moves }
import ./rules { as_ints, has_room, is_within }
import ./shared_rows { quick_lengths }
import ./spelling { at_top, field, starts_with_bits, symbol_at, word_bits }
import ./symbol { AlphabetSize }
import ./tokens {
  Number, Step, StepTable, TokenTable, first_length_token, is_skip_at, is_step_at, is_step_for,
  length_bits, max_step, max_token_length, means_repeat, min_repeats, repeat_token, skip_is_found,
  skip_token, step_bits, step_is_found, token_is_found, token_length_bits,
}

// Returns the bytes from which `read_description` rebuilds this code.
pub fn describe(code: Code) -> List<u8> {
  claim describes(result, entries_in(code.lengths))

  describe_entries(entries_of(code))
}

pub fn describe_entries(entries: [Entry]) -> List<u8> {
  proved require is_code(entries)
  claim describes(result, entries)

  outline = Outline(entries)
  var out = List.filled(outline.size, u8(0))
  outline.write(entries, edit out)
  out
}

// The entries from `start` to `end` follow the one before them, and have its length.
type Repeat { start: Size, end: Size }

// What has to be known before a description can be written, which includes its size in bytes.
pub type Outline {
  pub readonly size: Size,
  shortest: Length = 0,
  token_widths: List<Width> = [],
  repeats: List<Repeat> = [],
}

// Each of the entries from `start` to `end` follows the one before it, and has its length.
spec fn is_run(entries: [Entry], start: Int, end: Int) -> Bool {
  1 <= start <= end <= entries.size and every i in start..end {
    entries[i].symbol == entries[i - 1].symbol + 1 and entries[i].length == entries[i - 1].length
  }
}

// The repeats are in order, and are all among the entries before `end`.
spec fn are_repeats(repeats: [Repeat], entries: [Entry], end: Int) -> Bool {
  every k in 0..repeats.size {
    is_run(entries, repeats[k].start, repeats[k].end)
      and repeats[k].start + min_repeats <= repeats[k].end <= end
      and (k == 0 or repeats[k - 1].end <= repeats[k].start)
  }
}

// There's a kind of token for each entry's length, and none for a length that's over the cap.
pub spec fn Outline.is_for(self, entries: [Entry]) -> Bool {
  longest = @shortest + @token_widths.size - first_length_token - 1
  1 <= @size <= 1 << 45
    and (entries.size == 0
      or (1 <= @shortest <= longest <= longest_word
        and (every entry in entries { @shortest <= entry.length <= longest })
        and (any entry in entries { entry.length == longest })
        and are_repeats(@repeats, entries, entries.size)
        and has_room(as_ints(@token_widths))
        and is_within(as_ints(@token_widths), max_token_length)))
}

pub simd fn Outline.new(entries: [Entry]) -> Outline {
  proved require is_code(entries)
  claim result.is_for(entries)

  // At worst an entry has a skip's token and number, and a token of its own.
  claim result.size <= 11 * entries.size + 23

  last = entries.last() else return Outline { size: 1 }
  var counts = [Size(0); first_length_token + longest_word + 1], repeats = List<Repeat>()
  var skips = 0, bit_count = digits_in(Int(last.symbol) + 2)
  var at = 0, next = 0, previous = 0, streak = 0
  while at < entries.size {
    invariant 0 <= skips <= at <= entries.size
      and skips <= bit_count <= 65 * at + 65
      and repeats.size <= at
    invariant next == symbol_after(entries, at)
    invariant previous == if at == 0 { 0 } else { Int(entries[at - 1].length) }
    invariant counts.sum() <= at and every kind in 0..counts.size { counts[kind] <= at }
    invariant every i in 0..at { counts[first_length_token + entries[i].length] > 0 }
    invariant every length in 0..longest_word + 1 {
      counts[first_length_token + length] == 0 or any i in 0..at { entries[i].length == length }
    }

    invariant are_repeats(repeats, entries, at) and 0 <= streak <= min_repeats
    invariant if streak == min_repeats {
      at == entries.size or entries[at].symbol != next or entries[at].length != previous
    }

    invariant if 0 < streak < min_repeats {
      is_run(entries, at - streak, at)
        and are_repeats(repeats, entries, at - streak)
        and counts[first_length_token + previous] > streak
    }

    decreases entries.size - at

    (gap, length) = (entries[at].symbol - next, Int(entries[at].length))
    prove gap >= 0 and ((gap | (length ^ previous)) == 0) == (gap == 0 and length == previous)
    streak = (streak + 1) * Int((gap | (length ^ previous)) == 0)
    if streak == min_repeats {
      start = at + 1 - min_repeats
      while at < entries.size and entries[at].symbol == next and entries[at].length == length {
        invariant at >= start + min_repeats - 1 and is_run(entries, start, at)
        invariant next == symbol_after(entries, at) and entries[at - 1].length == length
        decreases entries.size - at

        (at, next) = (at + 1, next + 1)
      }

      repeats.push(Repeat { start, end: at })
      counts[first_length_token + length] -= min_repeats - 1
      bit_count += digits_in(at - start - min_repeats + 1)
      continue
    }

    counts[first_length_token + length] += 1
    skips += Int(gap > 0)
    bit_count += 2 * gap.bit_width()
    (at, next, previous) = (at + 1, next + gap + 1, length)
  }

  by_length = counts[first_length_token..]
  shortest = by_length.find_where(count => count > 0) else never
  longest = by_length.find_last_where(count => count > 0) else never
  edit kinds = counts[shortest..first_length_token + longest + 1]
  kinds[skip_token] = skips
  kinds[repeat_token] = repeats.size
  prove kinds.sum() <= 3 * entries.size
  token_widths = quick_lengths(kinds, max_token_length) catch _ { never }
  bit_count += 2 * length_bits + token_length_bits * kinds.size - skips
  for kind, count in kinds {
    invariant 1 <= bit_count <= 65 * entries.size + 177 + max_token_length * kinds[..kind].sum()

    bit_count += count * token_widths[kind]
  }

  Outline { size: bit_count.ceil_div(8), shortest, token_widths, repeats }
}

inline fn digits_in(number: Int) -> Int { 2 * number.bit_width() - 1 }

// Writes the description of the same entries at the start of `out`.
pub simd fn Outline.write(self, entries: [Entry], edit out: [u8]) {
  proved require is_code(entries), @is_for(entries)
  claim @size <= out.size and describes(out[..@size], entries)

  var packer = Packer()
  if entries.last() is some(last) {
    write_number(edit packer, edit out, Int(last.symbol) + 2)
    @write_tokens(entries, edit packer, edit out)
    proof description_is_done(out, packer.written, @legend_for(entries), entries)
  } else {
    write_number(edit packer, edit out, 1)
    spec empty = Legend { stored: 0, shortest: 0, longest: 0, code: [] }
    proof {
      nothing_leads(empty)
      description_is_done(out, packer.written, empty, entries)
    }
  }

  if packer.size() != @size { panic("a description has the size that was planned") }
}

spec fn Outline.legend_for(self, entries: [Entry]) -> Legend {
  Legend {
    stored: symbol_after(entries, entries.size),
    shortest: @shortest,
    longest: @shortest + @token_widths.size - first_length_token - 1,
    code: entries_in(as_ints(@token_widths)),
  }
}

// Writes all that comes after the first number.
inline fn Outline.write_tokens(self, entries: [Entry], edit packer: Packer, edit out: [u8]) {
  proved require is_code(entries),
    @is_for(entries),
    entries.size > 0,
    starts_with_bits(out, packer.written)
  proved require packer.written == gamma(symbol_after(entries, entries.size) + 1)
  claim starts_with_bits(out, packer.written)
    and has_described(packer.written, @legend_for(entries), entries, entries.size)

  legend: ProofOnly<Legend> = proof_only(@legend_for(entries))
  packer.put(edit out, @shortest - 1, length_bits)
  packer.put(edit out, @shortest + @token_widths.size - first_length_token - 2, length_bits)

  spec widths = as_ints(@token_widths)
  var tokens = List<Entry>()
  tokens.reserve_exact(@token_widths.size)
  for kind, width in @token_widths {
    invariant starts_with_bits(out, packer.written) and tokens == entries_in(widths[..kind])
    invariant packer.written == legend_bits(legend, widths, kind)

    packer.put(edit out, width, token_length_bits)
    if width > 0 { tokens.push(Entry { symbol: u32(kind), length: width }) }
  }

  proof {
    entries_are_listed(widths, widths.size)
    entries_keep_words(tokens, widths)
  }

  proof legend_leads(legend, widths)
  words = words_for(tokens, @token_widths.size)
  code: ProofOnly<List<Entry>> = proof_only(tokens)
  var at = 0
  for k, repeat in @repeats {
    invariant starts_with_bits(out, packer.written)
      and at == if k == 0 { 0 } else { Int(@repeats[k - 1].end) }
    invariant has_described(packer.written, legend, entries, at)

    write_lengths(edit packer, edit out, entries, at, repeat.start, words, @shortest, legend)
    spec before = packer.written
    write_token(edit packer, edit out, words, repeat_token, code)
    write_number(edit packer, edit out, repeat.end - repeat.start - min_repeats + 1)
    proof repeat_is_described(before, legend, entries, repeat.start, repeat.end)
    at = repeat.end
  }

  write_lengths(edit packer, edit out, entries, at, entries.size, words, @shortest, legend)
}

spec fn are_words_of(words: [Packed], code: [Entry]) -> Bool {
  is_code(code) and every kind in 0..words.size { words[kind] == word_for(code, kind) }
}

// Writes a token for each entry from `start` to `end`, after a skip if it needs one.
inline fn write_lengths(
  edit packer: Packer,
  edit out: [u8],
  entries: [Entry],
  start: Size,
  end: Size,
  words: [Packed],
  shortest: Length,
  legend: ProofOnly<Legend>,
) {
  proved require is_legend_for(legend, entries),
    legend.shortest == shortest,
    has_described(packer.written, legend, entries, start)
  proved require is_code(entries),
    start <= end <= entries.size,
    starts_with_bits(out, packer.written)
  proved require are_words_of(words, legend.code), words.size > first_length_token
  proved require every entry in entries {
    0 <= entry.length - shortest < words.size - first_length_token
  }

  claim starts_with_bits(out, packer.written)
    and has_described(packer.written, legend, entries, end)

  code: ProofOnly<List<Entry>> = proof_only(legend.code)
  skip = words[skip_token]
  var next = if start == 0 { 0 } else { Int(entries[start - 1].symbol) + 1 }
  for at in start..end {
    invariant starts_with_bits(out, packer.written) and next == symbol_after(entries, at)
    invariant has_described(packer.written, legend, entries, at)

    spec before = packer.written
    entry = entries[at]
    gap = entry.symbol - next
    next = Int(entry.symbol) + 1
    kind = first_length_token + entry.length - shortest
    (bits, length) = join_tokens(skip, gap, words[kind], code, kind)
    if length <= max_put {
      packer.put_top(
        edit out,
        bits,
        length,
        proof_only(skip_bits(code, gap) + word_bits(code, kind)),
      )
    } else {
      if gap > 0 {
        write_token(edit packer, edit out, words, skip_token, code)
        write_number(edit packer, edit out, gap)
      }

      write_token(edit packer, edit out, words, kind, code)
    }

    proof entry_is_described(before, legend, entries, at)
  }
}

// Returns any skip and then the word, and their length. They're only right if they can be put.
inline fn join_tokens(
  skip: Packed,
  gap: Size,
  word: Packed,
  code: ProofOnly<List<Entry>>,
  kind: Int,
) -> (u64, Size) {
  spec spelling = skip_bits(code, gap) + word_bits(code, kind)
  proved require is_code(code),
    skip == word_for(code, skip_token),
    word == word_for(code, kind),
    gap < 1 << 32
  claim if result.1 <= max_put {
    result.1 == spelling.size
      and has_at_top(result.0, spelling, 64)
      and place_of(code, kind) >= 0
      and (gap == 0 or place_of(code, skip_token) >= 0)
  }

  // Skips come at random, so we multiply by 0 where a branch would leave one out.
  has_skip = Int(gap > 0)
  skip_length = has_skip * (length_of(skip) + digits_in(gap))
  length = skip_length + length_of(word)
  if length > max_put { return (0, length) }
  skipped = u64(has_skip) * (pattern_of(skip) | u64(gap).rotate_right(skip_length))
  proof {
    word_has_bits(code, kind)
    word_has_bits(code, skip_token)
    if gap > 0 { skip_is_at_top(code, gap) } else { zero_has_no_bits() }
    tops_join(skipped, skip_bits(code, gap), pattern_of(word), word_bits(code, kind))
  }

  (skipped | (pattern_of(word) >> skip_length), length)
}

inline fn write_token(
  edit packer: Packer,
  edit out: [u8],
  words: [Packed],
  kind: Size,
  code: ProofOnly<List<Entry>>,
) {
  proved require starts_with_bits(out, packer.written), are_words_of(words, code), kind < words.size
  claim starts_with_bits(out, packer.written) and place_of(code, kind) >= 0
  claim packer.written == old packer.written + word_bits(code, kind)

  if not packer.put_word(edit out, words[kind], code, kind) {
    panic("each kind of token that was counted has a word")
  }
}

inline fn write_number(edit packer: Packer, edit out: [u8], number: Number) {
  proved require starts_with_bits(out, packer.written)
  claim starts_with_bits(out, packer.written)
    and packer.written == old packer.written + gamma(number)

  packer.put(edit out, 0, number.bit_width() - 1)
  packer.put(edit out, number, number.bit_width())
}

// The input starts with a sound description, which is within these limits.
pub spec fn is_allowed(found: Description?, alphabet_size: Int, max_length: Int) -> Bool {
  found is some(description)
    and description.stored <= alphabet_size
    and description.longest <= max_length
}

// Reads the description at the start of `input`, and returns its code and its size in bytes. The
// two limits decide how much memory the code and its tables can take.
pub fn read_description(
  input: [u8],
  alphabet_size: AlphabetSize,
  max_length: MaxLength,
) -> (Code, Size) fails Damaged {
  claim if succeeds {
    result.0.lengths.size == alphabet_size and result.1 <= input.size
  }

  claim if description_of(input) is some(found) and is_allowed(found, alphabet_size, max_length) {
    succeeds and are_entries_of(found.entries, result.0.lengths) and result.1 == found.size
  }

  (roster, _, size) = read_stored(input, alphabet_size, max_length, alphabet_size)
  spec entries = roster.entries
  var lengths = List<Length>.filled(alphabet_size, 0)
  for member in roster.members { lengths[member.symbol] = member.length }

  proof entries_keep_words(entries, lengths)
  (Code.from_lengths(lengths) catch Oversubscribed(_) { fail :bad_description }, size)
}

// The same, for a reader that only decodes. It ignores the symbols that have no word, and refuses
// more than `max_words` that do, so a generous `alphabet_size` costs nothing.
pub fn read_table(
  input: [u8],
  alphabet_size: AlphabetSize,
  max_length: MaxLength,
  max_words: Size,
) -> (Table, Size) fails Damaged {
  claim if succeeds {
    result.0.alphabet_size <= alphabet_size
      and result.0.code.size <= max_words
      and result.1 <= input.size
  }

  claim if description_of(input) is some(found)
      and is_allowed(found, alphabet_size, max_length)
      and found.entries.size <= max_words {
    succeeds and result.0.code == found.entries and result.1 == found.size
  }

  (roster, stored, size) = read_stored(input, alphabet_size, max_length, max_words)
  (Table.of(roster, stored) catch Oversubscribed(_) { fail :bad_description }, size)
}

// The same, as entries. It takes memory for each word, and none for the symbols that have no word.
pub fn read_entries(
  input: [u8],
  alphabet_size: AlphabetSize,
  max_length: MaxLength,
) -> (List<Entry>, Size) fails Damaged {
  claim if succeeds { is_code(result.0) }
  claim if description_of(input) is some(found) and is_allowed(found, alphabet_size, max_length) {
    succeeds and result.0 == found.entries and result.1 == found.size
  }

  (roster, stored, size) = read_stored(input, alphabet_size, max_length, alphabet_size)

  // Only lengths that make a prefix code have a table.
  _ = Table.of(roster, stored) catch Oversubscribed(_) { fail :bad_description }
  (roster.members.map(member => Entry { symbol: member.symbol, length: member.length }), size)
}

// Returns the symbols that have words, how many lengths were stored, and the size in bytes.
simd fn read_stored(
  input: [u8],
  alphabet_size: AlphabetSize,
  max_length: MaxLength,
  max_words: Size,
) -> (Roster, AlphabetSize, Size) fails Damaged {
  claim if succeeds { result.0.is_below(result.1) and result.1 <= alphabet_size }
  claim if succeeds {
    result.0.entries.size <= max_words and result.2 <= input.size
  }

  claim if description_of(input) is some(found)
      and is_allowed(found, alphabet_size, max_length)
      and found.entries.size <= max_words {
    succeeds
      and result.0.entries == found.entries
      and is_code(found.entries)
      and result.2 == found.size
  }

  var reader = bits.reader(input)
  prove bytes_of(reader) == input
  (roster, stored) = read_roster(
    edit reader,
    alphabet_size,
    max_length,
    max_words,
  ) catch cursor.Error(_) {
    fail Damaged.truncated
  }

  if roster.members.size > max_words or read_padding(edit reader) != 0 { fail :bad_description }
  (roster, stored, reader.bytes_read().size)
}

// Reads up to a whole byte.
pub inline fn read_padding(edit reader: bits.Reader) -> Int {
  spec start = (old reader).position
  claim bytes_of(reader) == bytes_of(old reader) and reader.position == 8 * ((start + 7) / 8)
  claim result == number_at(bytes_of(reader), start, reader.position - start)

  reader.unsigned(-reader.position & 7) catch _ { never }
}

inline fn read_roster(
  edit reader: bits.Reader,
  alphabet_size: AlphabetSize,
  max_length: MaxLength,
  max_words: Size,
) -> (Roster, AlphabetSize) {
  spec input = bytes_of(old reader)
  proved require reader.position == 0
  claim if succeeds {
    result.0.is_below(result.1) and result.1 <= alphabet_size and bytes_of(reader) == input
  }

  claim if legend_of(input) is some((legend, position))
      and legend.stored <= alphabet_size
      and legend.longest <= max_length
      and after_tokens(legend, input, Reading { entries: [], symbol: 0, position }) is some(last)
      and last.entries.size <= max_words {
    succeeds and result.0.entries == last.entries and reader.position == last.position
  }

  stored = read_number(edit reader) - 1
  if stored == 0 {
    proof unfold after_tokens(
      Legend { stored: 0, shortest: 0, longest: 0, code: [] },
      input,
      Reading { entries: [], symbol: 0, position: reader.position },
    )
    return (Roster(0), 0)
  }

  if stored > alphabet_size { fail Damaged.alphabet_too_large }

  shortest = reader.unsigned(length_bits) + 1
  longest = reader.unsigned(length_bits) + 1
  if longest > max_length { fail Damaged.word_too_long }
  if shortest > longest { fail Damaged.bad_description }

  spec widths = widths_at(input, reader.position, first_length_token + longest - shortest + 1)
  tokens = TokenTable.read(edit reader, shortest, longest)
  spec legend = Legend { stored, shortest, longest, code: entries_in(widths) }
  spec last =
    after_tokens(legend, input, Reading { entries: [], symbol: 0, position: reader.position })
  goal: ProofOnly<Goal> = proof_only(Goal { input, legend, widths, last })
  if min(stored, reader.remaining()) < 2 << step_bits {
    (
      read_tokens(edit reader, tokens, stored, max_words, goal, window => tokens.find(window)),
      stored,
    )
  } else {
    steps = StepTable(tokens)
    (
      read_tokens(edit reader, tokens, stored, max_words, goal, window => steps.find(window)),
      stored,
    )
  }
}

// Room for this many words takes 48 MB. A list that large can grow without being copied.
const max_room = 1 << 22

inline fn read_tokens(
  edit reader: bits.Reader,
  tokens: TokenTable,
  stored: AlphabetSize,
  max_words: Size,
  goal: ProofOnly<Goal>,
  find_step: fn(u64) -> Step,
) -> Roster {
  proved require goal.suits(reader, tokens, stored), goal.is_ahead_of([], 0, reader.position)
  proved require every window: u64 { is_step_for(tokens, window, find_step(window)) }
  claim if succeeds { result.is_below(stored) and bytes_of(reader) == goal.input }
  claim if goal.last is some(last) and last.entries.size <= max_words {
    succeeds and result.entries == last.entries and reader.position == last.position
  }

  // We can only guess at the number of words, and a long block of far-apart ids may have very few.
  room = min(min(stored, reader.remaining()), min(max_words, max_room))
  var roster = Roster(room), symbol = 0
  while symbol < stored {
    invariant symbol <= stored and roster.is_below(symbol)
    invariant bytes_of(reader) == goal.input
      and goal.is_ahead_of(roster.entries, symbol, reader.position)
    decreases stored - symbol

    spec first = symbol
    var window = reader.peek() | 1, left = window_bits / max_step
    proof marker_is_set(reader.peek(), goal.input, reader.position)
    while left > 0 {
      invariant symbol <= stored and roster.is_below(symbol)
      invariant symbol >= first + window_bits / max_step - left
      invariant 0 <= left and window.trailing_zeros() <= (window_bits / max_step - left) * max_step
      invariant is_window_at(
        window,
        goal.input,
        reader.position,
        reader.position + window.trailing_zeros(),
      )
      invariant goal.is_ahead_of(roster.entries, symbol, reader.position + window.trailing_zeros())
      decreases left

      spec (position, valid) =
        (reader.position + window.trailing_zeros(), window_bits - window.trailing_zeros())
      step = find_step(window)
      proof step_is_found(
        tokens, goal.widths, goal.legend.shortest, window, goal.input, position, valid, step,
      )
      if 1 <= step.meaning <= longest_word and symbol + step.skip < stored {
        proof {
          step_is_read(goal, roster.entries, symbol, position, step)
          window_moves(window, goal.input, reader.position, position, step.width)
        }

        symbol += step.skip
        roster.add(u32(symbol), step.meaning)
        window <<%= step.width & 63
        symbol += 1
      } else if tokens.find_skip(window) is some(skip) and symbol + skip.count < stored {
        proof {
          skip_is_found(
            tokens, goal.widths, goal.legend.shortest, window, goal.input, position, valid,
          )
          skip_is_read(goal, roster.entries, symbol, position, skip.count, skip.width)
          window_moves(window, goal.input, reader.position, position, skip.width)
        }

        window <<%= skip.width
        symbol += skip.count
      } else {
        break
      }

      left -= 1
    }

    reader.skip(window.trailing_zeros())
    if left > 0 and symbol < stored {
      symbol = read_run(edit reader, tokens, edit roster, symbol, stored, max_words, goal)
    }
  }

  proof unfold after_tokens(goal.legend, goal.input, Reading {
    entries: roster.entries,
    symbol,
    position: reader.position,
  })

  roster
}

// Reads a skip or a repeat that starts at `symbol`, and returns the symbol after it.
inline fn read_run(
  edit reader: bits.Reader,
  tokens: TokenTable,
  edit roster: Roster,
  symbol: Size,
  stored: AlphabetSize,
  max_words: Size,
  goal: ProofOnly<Goal>,
) -> Size {
  proved require roster.is_below(symbol), symbol < stored
  proved require goal.suits(reader, tokens, stored),
    goal.is_ahead_of(roster.entries, symbol, reader.position)
  proved require symbol_at(goal.legend.code, goal.input, reader.position) < first_length_token
  claim if succeeds {
    symbol < result <= stored and roster.is_below(result) and bytes_of(reader) == goal.input
  }

  claim if succeeds { goal.is_ahead_of(roster.entries, result, reader.position) }
  claim if goal.last is some(last) and last.entries.size <= max_words { succeeds }

  // A few bits can repeat a length for a whole alphabet, so that's refused before it's stored.
  claim roster.entries.size <= max((old roster).entries.size, max_words)

  proof {
    token_is_found(
      tokens,
      goal.widths,
      goal.legend.shortest,
      reader.peek(),
      goal.input,
      reader.position,
      window_bits,
    )
    if goal.last is not none { token_is_next(goal, roster.entries, symbol, reader.position) }
  }

  token = tokens.find(reader.peek())
  if token.width == 0 { fail Damaged.unknown_word }
  reader.skip(token.width)
  is_repeat = token.meaning == means_repeat
  if is_repeat and symbol == 0 { fail Damaged.bad_description }
  end = symbol + read_number(edit reader) + if is_repeat { min_repeats - 1 } else { 0 }
  if end > stored { fail Damaged.bad_description }
  if is_repeat and roster.members.last() is some(last) and last.symbol == symbol - 1 {
    if roster.members.size + end - symbol > max_words { fail Damaged.bad_description }
    length = last.length
    for each in symbol..end {
      invariant roster.is_below(each)
        and roster.entries == with_run(old roster.entries, symbol, each - symbol, length)

      roster.add(u32(each), length)
    }
  }

  end
}

inline fn read_number(edit reader: bits.Reader) -> Number {
  spec input = bytes_of(old reader)
  spec start = (old reader).position
  claim bytes_of(reader) == input
  claim succeeds == (zeros_at(input, start) <= 32 and gamma_end(input, start) <= 8 * input.size)
  claim if succeeds {
    result == gamma_at(input, start) and reader.position == gamma_end(input, start)
  }

  more_digits = reader.peek().leading_zeros()
  proof window_has_zeros(reader.peek(), input, start, window_bits)
  if more_digits > 32 {
    // If the zeros go on to the end, the description was cut short.
    _ = reader.unary()
    fail Damaged.bad_description
  }

  reader.skip(more_digits + 1)
  (1 << more_digits) + reader.unsigned(more_digits)
}
