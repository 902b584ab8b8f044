// Carries totals between a block's symbols and its tally.

part of entries

pub proof fn counted_if_it_occurs(numbers: [u32], size: Int, number: Int) {
  require 0 <= size <= numbers.size
  decreases size
  claim (times_in(numbers, size, number) > 0) == any i in 0..size { numbers[i] == number }

  if size > 0 { counted_if_it_occurs(numbers, size - 1, number) }
}

proof fn one_more_symbol(numbers: [u32], size: Int, low: Int, number: Int, weight: fn(Int) -> Int) {
  require 0 <= size <= numbers.size, low <= number
  require every each in numbers { each < low or each >= number }
  decreases size
  claim weight_below(numbers, size, number + 1, weight)
    == weight_below(numbers, size, low, weight) + times_in(numbers, size, number) * weight(number)

  if size > 0 { one_more_symbol(numbers, size - 1, low, number, weight) }
}

// The total weight of those of the first numbers that are below `end`.
spec fn weight_below(numbers: [u32], size: Int, end: Int, weight: fn(Int) -> Int) -> Int {
  require 0 <= size <= numbers.size

  if size == 0 { return 0 }
  weight_below(numbers, size - 1, end, weight)
    + if numbers[size - 1] < end { weight(numbers[size - 1]) } else { 0 }
}

// The symbol that follows the first entries.
pub spec fn symbol_after(entries: [Entry], size: Int) -> Int {
  if 0 < size <= entries.size { Int(entries[size - 1].symbol) + 1 } else { 0 }
}

proof fn weighing_goes_by_symbol(
  entries: [Entry],
  counts: [Int],
  numbers: [u32],
  size: Int,
  weight: fn(Int) -> Int,
) {
  require is_tally(entries, counts, numbers), 0 <= size <= entries.size
  decreases size
  claim weighed(entries, counts, size, weight)
    == weight_below(numbers, numbers.size, symbol_after(entries, size), weight)

  if size > 0 {
    weighing_goes_by_symbol(entries, counts, numbers, size - 1, weight)
    one_more_symbol(
      numbers,
      numbers.size,
      symbol_after(entries, size - 1),
      entries[size - 1].symbol,
      weight,
    )
  }
}

pub proof fn tally_keeps_totals(
  entries: [Entry],
  counts: [Int],
  numbers: [u32],
  weight: fn(Int) -> Int,
) {
  require is_tally(entries, counts, numbers)
  claim weighed(entries, counts, entries.size, weight) == numbers.sum(number => weight(number))

  weighing_goes_by_symbol(entries, counts, numbers, entries.size, weight)
}

pub proof fn tally_adds_up(entries: [Entry], counts: [Int], numbers: [u32]) {
  require is_tally(entries, counts, numbers)
  claim counts.sum() == numbers.size and counts.count(count => count > 0) == entries.size
  claim entries.size <= 1 << 32

  tally_keeps_totals(entries, counts, numbers, _ => 1)
}

proof fn weighing_is_total(
  entries: [Entry],
  counts: [Int],
  lengths: [Int],
  size: Int,
  weight: fn(Int) -> Int,
) {
  require 0 <= size <= entries.size, counts.size == entries.size, lengths.size == entries.size
  require every i in 0..entries.size { lengths[i] == weight(entries[i].symbol) }
  decreases size
  claim weighed(entries, counts, size, weight)
    == range_list(0, size).sum(i => bits_for(counts, lengths, i))

  if size > 0 {
    weighing_is_total(entries, counts, lengths, size - 1, weight)
  }
}

pub proof fn each_entry_is_found(entries: [Entry]) {
  require are_rising(entries)
  claim every i in 0..entries.size { place_of(entries, entries[i].symbol) == i }
}

pub proof fn bits_are_total(entries: [Entry], counts: [Int], numbers: [u32]) {
  require is_tally(entries, counts, numbers)
  claim bits_of(entries, numbers) == total_bits(counts, lengths_of(entries))

  tally_keeps_totals(entries, counts, numbers, number => length_for(entries, number))
  weighing_is_total(
    entries,
    counts,
    lengths_of(entries),
    entries.size,
    number => length_for(entries, number),
  )
}

spec fn narrowed(rival: [Int], entries: [Entry]) -> [Int] {
  claim result.size == entries.size
  claim every i in 0..entries.size { result[i] == (rival.get(entries[i].symbol) else 0) }

  entries.map(entry => rival.get(entry.symbol) else 0)
}

proof fn narrowing_saves_space(rival: [Int], entries: [Entry], size: Int, end: Int) {
  require are_rising(entries),
    0 <= size <= entries.size,
    symbol_after(entries, size) <= end <= rival.size
  decreases end
  claim narrowed(rival, entries)[..size].sum(length => space_for(length))
    <= rival[..end].sum(length => space_for(length))

  if end > 0 {
    narrowing_saves_space(
      rival,
      entries,
      if symbol_after(entries, size) == end { size - 1 } else { size },
      end - 1,
    )
  }
}

// A rival is a code for just the symbols that occur too, with the same total.
pub proof fn rival_has_entries(
  entries: [Entry],
  counts: [Int],
  numbers: [u32],
  rival: [Int],
  max_length: Int,
) {
  require is_tally(entries, counts, numbers), is_rival(rival, numbers, max_length)

  spec lengths = narrowed(rival, entries)
  claim is_possible(lengths, counts, max_length)
  claim total_bits(counts, lengths) == numbers.sum(number => rival.get(number) else 0)

  prove every i in 0..entries.size { lengths[i] > 0 }

  narrowing_saves_space(rival, entries, entries.size, rival.size)
  tally_keeps_totals(entries, counts, numbers, number => rival.get(number) else 0)
  weighing_is_total(entries, counts, lengths, entries.size, number => rival.get(number) else 0)
}

pub proof fn rival_has_enough_words(
  entries: [Entry],
  counts: [Int],
  numbers: [u32],
  rival: [Int],
  max_length: Int,
) {
  require is_tally(entries, counts, numbers),
    is_rival(rival, numbers, max_length),
    1 <= max_length <= 32
  claim entries.size <= 1 << max_length

  rival_has_entries(entries, counts, numbers, rival, max_length)
  sum_bounds(narrowed(rival, entries), length => space_for(length), share(max_length), 1 << 32)
}

pub proof fn best_for_the_tally_is_best(
  entries: [Entry],
  counts: [Int],
  numbers: [u32],
  max_length: Int,
) {
  require is_tally(entries, counts, numbers), is_best(lengths_of(entries), counts, max_length)
  require max_length <= 32, entries.size <= 1 << 32
  claim is_best_code(entries, numbers, max_length)

  bits_are_total(entries, counts, numbers)
  prove every rival: List<Int> {
    if is_rival(rival, numbers, max_length) {
      bits_of(entries, numbers) <= numbers.sum(number => rival.get(number) else 0)
    }
  } by {
    rival_has_entries(entries, counts, numbers, rival, max_length)
  }
}

// The first `size` entries are those below `end`.
spec fn is_cut_at(entries: [Entry], size: Int, end: Int) -> Bool {
  0 <= size <= entries.size
    and symbol_after(entries, size) <= end
    and (size == entries.size or end <= entries[size].symbol)
}

proof fn entries_keep_counts(entries: [Entry], lengths: [Int], size: Int, end: Int, length: Int) {
  require are_entries_of(entries, lengths),
    is_cut_at(entries, size, end),
    end <= lengths.size,
    length > 0
  decreases end
  claim words_of(lengths, length, end) == words_of(lengths_of(entries), length, size)
  claim lengths[..end].sum(each => space_for(each))
    == lengths_of(entries)[..size].sum(each => space_for(each))

  if end > 0 {
    if symbol_after(entries, size) == end {
      entries_keep_counts(entries, lengths, size - 1, end - 1, length)
    } else {
      entries_keep_counts(entries, lengths, size, end - 1, length)
    }
  }
}

proof fn entries_keep_ends(entries: [Entry], lengths: [Int], length: Int) {
  require are_entries_of(entries, lengths)
  decreases length
  claim end_of(lengths, length) == end_of(lengths_of(entries), length)

  if length > 0 {
    entries_keep_ends(entries, lengths, length - 1)
    entries_keep_counts(entries, lengths, entries.size, lengths.size, length)
  }
}

// Leaving out the symbols that have no word doesn't change the others' words.
pub proof fn entries_keep_words(entries: [Entry], lengths: [Int]) {
  require are_entries_of(entries, lengths)
  claim has_room(lengths) == has_room(lengths_of(entries)) by {
    entries_keep_counts(entries, lengths, entries.size, lengths.size, 1)
  }

  claim every i in 0..entries.size {
    pattern_at(entries, i) == canonical_pattern(lengths, entries[i].symbol)
  } by {
    entries_keep_ends(entries, lengths, entries[i].length - 1)
    entries_keep_counts(entries, lengths, i, entries[i].symbol, entries[i].length)
  }
}

// A code has a word for each symbol of a block just if it has one for each entry of its tally.
pub proof fn tally_keeps_cover(entries: [Entry], counts: [Int], numbers: [u32], code: [Entry]) {
  require is_tally(entries, counts, numbers), are_rising(code)
  claim has_words(code, numbers) == every entry in entries { place_of(code, entry.symbol) >= 0 }
  claim if has_words(code, numbers) { entries.size <= code.size }

  if has_words(code, numbers) {
    prove every i in 0..entries.size { place_of(code, entries[i].symbol) >= 0 }

    prove every i in 0..entries.size { place_of(code, entries[i].symbol) >= i }
  }
}

pub proof fn entries_are_listed(lengths: [Int], end: Int) {
  require is_within(lengths, 32), 0 <= end <= lengths.size <= 1 << 32
  decreases end
  claim lists_up_to(entries_in(lengths[..end]), lengths, end)

  if end > 0 { entries_are_listed(lengths, end - 1) }
}

pub proof fn code_has_entries(code: Code) {
  spec entries = entries_in(code.lengths)
  claim are_entries_of(entries, code.lengths) and is_code(entries)
  claim every i in 0..entries.size { pattern_at(entries, i) == code.patterns[entries[i].symbol] }

  entries_are_listed(code.lengths, code.lengths.size)
  prefix_code_has_room(code.lengths, code.patterns)
  entries_keep_words(entries, code.lengths)
}
