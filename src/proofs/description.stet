// Which bits a description's tokens have.

part of description

spec fn skip_bits(code: [Entry], gap: Int) -> [Bool] {
  if gap > 0 { word_bits(code, skip_token) + gamma(gap) } else { [] }
}

proof fn rotation_places(gap: Size, lead: Int) {
  require 0 < gap < 1 << 32, 0 <= lead, lead + 2 * gap.bit_width() - 1 <= max_put

  spec digits = gap.bit_width()
  claim u64(gap).rotate_right(lead + 2 * digits - 1)
    == (at_top(0, digits - 1) | (at_top(gap, digits) >> (digits - 1))) >> lead by bits
}

proof fn skip_is_at_top(code: [Entry], gap: Size) {
  spec skip = word_for(code, skip_token)

  require is_code(code), 0 < gap < 1 << 32, length_of(skip) + digits_in(gap) <= max_put

  claim skip_bits(code, gap).size == length_of(skip) + digits_in(gap)
  claim has_at_top(
    pattern_of(skip) | u64(gap).rotate_right(length_of(skip) + digits_in(gap)),
    skip_bits(code, gap),
    64,
  )

  spec digits = gap.bit_width()
  spec number = at_top(0, digits - 1) | (at_top(gap, digits) >> (digits - 1))
  word_has_bits(code, skip_token)
  field_is_at_top(0, digits - 1)
  tops_join(at_top(0, digits - 1), field(0, digits - 1), at_top(gap, digits), field(gap, digits))
  tops_join(pattern_of(skip), word_bits(code, skip_token), number, gamma(gap))
  rotation_places(gap, length_of(skip))
}

// The bits so far describe the entries before `at`.
spec fn has_described(bits: [Bool], legend: Legend, entries: [Entry], at: Int) -> Bool {
  0 <= at <= entries.size and lead_to(bits, legend, entries[..at], symbol_after(entries, at))
}

spec fn is_legend_for(legend: Legend, entries: [Entry]) -> Bool {
  is_code(entries)
    and is_code(legend.code)
    and legend.stored == symbol_after(entries, entries.size)
    and every entry in entries { entry.length >= legend.shortest }
}

proof fn entry_is_described(bits: [Bool], legend: Legend, entries: [Entry], at: Int) {
  require is_legend_for(legend, entries),
    has_described(bits, legend, entries, at),
    at < entries.size

  spec gap = entries[at].symbol - symbol_after(entries, at)
  spec kind = first_length_token + entries[at].length - legend.shortest

  require place_of(legend.code, kind) >= 0, gap == 0 or place_of(legend.code, skip_token) >= 0

  claim has_described(
    bits + skip_bits(legend.code, gap) + word_bits(legend.code, kind),
    legend,
    entries,
    at + 1,
  )

  spec symbol = Int(entries[at].symbol)
  if gap > 0 {
    token_leads(bits, legend, skip_token, gap, entries[..at], symbol - gap, entries[..at], symbol)
  }

  token_leads(
    bits + skip_bits(legend.code, gap),
    legend,
    kind,
    0,
    entries[..at],
    symbol,
    entries[..at + 1],
    symbol + 1,
  )
}

proof fn run_is_repeated(entries: [Entry], start: Int, end: Int) {
  require is_run(entries, start, end)
  decreases end
  claim entries[..end] == with_run(
    entries[..start],
    symbol_after(entries, start),
    end - start,
    entries[start - 1].length,
  )
  claim symbol_after(entries, end) == symbol_after(entries, start) + end - start
    and entries[end - 1].length == entries[start - 1].length

  if start < end { run_is_repeated(entries, start, end - 1) }
}

proof fn repeat_is_described(bits: [Bool], legend: Legend, entries: [Entry], start: Int, end: Int) {
  require is_legend_for(legend, entries),
    has_described(bits, legend, entries, start),
    place_of(legend.code, repeat_token) >= 0
  require is_run(entries, start, end), start + min_repeats <= end
  claim has_described(
    bits + word_bits(legend.code, repeat_token) + gamma(end - start - min_repeats + 1),
    legend,
    entries,
    end,
  )

  run_is_repeated(entries, start, end)
  token_leads(
    bits,
    legend,
    repeat_token,
    end - start - min_repeats + 1,
    entries[..start],
    symbol_after(entries, start),
    entries[..end],
    symbol_after(entries, end),
  )
}

// What a reader needs to be right about, and where it should end if the description is sound.
spec data Goal { input: List<u8>, legend: Legend, widths: List<Int>, last: Reading? }

spec fn Goal.suits(self, reader: bits.Reader, tokens: TokenTable, stored: Int) -> Bool {
  bytes_of(reader) == @input
    and @legend.stored == stored
    and @legend.code == entries_in(@widths)
    and tokens.is_for(@widths, @legend.shortest)
}

spec fn Goal.is_ahead_of(self, entries: [Entry], symbol: Int, position: Int) -> Bool {
  @last is none or after_tokens(@legend, @input, Reading { entries, symbol, position }) == @last
}

proof fn token_is_next(goal: Goal, entries: [Entry], symbol: Int, position: Int) {
  require goal.is_ahead_of(entries, symbol, position),
    goal.last is not none,
    symbol < goal.legend.stored

  spec reading = Reading { entries, symbol, position }
  claim after_token(goal.legend, goal.input, reading) is some(next)
    and goal.is_ahead_of(next.entries, next.symbol, next.position)
}

proof fn skip_is_read(
  goal: Goal,
  entries: [Entry],
  symbol: Int,
  position: Int,
  count: Int,
  width: Int,
) {
  require goal.is_ahead_of(entries, symbol, position),
    symbol < goal.legend.stored,
    is_skip_at(goal.legend.code, goal.input, position, count, width)
  claim goal.is_ahead_of(entries, symbol + count, position + width)
}

proof fn step_is_read(goal: Goal, entries: [Entry], symbol: Size, position: Int, step: Step) {
  require goal.is_ahead_of(entries, symbol, position),
    symbol + step.skip < goal.legend.stored <= 1 << 32,
    1 <= step.meaning <= longest_word
  require is_step_at(goal.legend.code, goal.legend.shortest, goal.input, position, step)
  claim goal.is_ahead_of(
    entries + [Entry { symbol: u32(symbol + step.skip), length: step.meaning }],
    symbol + step.skip + 1,
    position + step.width,
  )

  spec lead = step.width
    - length_for(goal.legend.code, step.meaning - goal.legend.shortest + first_length_token)

  if goal.last is not none {
    token_is_next(goal, entries, symbol + step.skip, position + lead)
  }
}
