// Why a table's lookups find the words of its code.

part of lookup

// How many patterns of this length begin with a word.
pub spec fn taken(code: [Entry], length: Int) -> Int { end_of(lengths_of(code), length) }

pub spec fn count_of_length(code: [Entry], length: Int) -> Int {
  words_of(lengths_of(code), length, code.size)
}

// How many strings of 32 bits begin with a word that's no longer than this.
spec fn reach(code: [Entry], length: Int) -> Int {
  if 0 <= length <= longest_word { taken(code, length) << (longest_word - length) } else { 0 }
}

// The window starts with a word of this length.
spec fn has_length(code: [Entry], window: u64, length: Int) -> Bool {
  1 <= length <= longest_word
    and 2 * taken(code, length - 1) <= top(window, length) < taken(code, length)
}

// The symbols are in the order of their words, and those of each length end at its place.
spec fn are_in_word_order(code: [Entry], symbols: [u32], places: [Int], longest: Int) -> Bool {
  0 <= longest <= longest_word
    and longest < places.size
    and places[0] == 0
    and every length in 1..longest + 1 {
      0 <= places[length - 1]
        and places[length] == places[length - 1] + count_of_length(code, length)
        and places[length] <= places[longest] <= symbols.size
        and has_words_from(code, symbols, places[length - 1], length)
    }
}

spec fn has_words_from(code: [Entry], symbols: [u32], start: Int, length: Int) -> Bool {
  opaque

  start >= 0
    and start + count_of_length(code, length) <= symbols.size
    and every place in start..start + count_of_length(code, length) {
      is_word(code, symbols[place], 2 * taken(code, length - 1) + place - start, length)
    }
}

// A cell has the window's word's length, or 0 if that's longer than the root is wide or there's
// none.
spec fn is_cell_for(code: [Entry], cell: Int, window: u64, root_bits: Int, limit: Int) -> Bool {
  if cell % 256 > 0 {
    cell % 256 <= limit and has_length(code, window, cell % 256)
  } else {
    every length in 1..root_bits + 1 { not has_length(code, window, length) }
  }
}

spec fn is_root(code: [Entry], root: [u16], root_bits: Int, limit: Int) -> Bool {
  opaque

  1 <= root_bits <= max_flat_bits and root.size >= 1 << root_bits and every window: u64 {
    is_cell_for(code, root[top(window, root_bits)], window, root_bits, limit)
  }
}

// The cell has the word that a string of `width` bits starts with.
spec fn is_flat_cell(code: [Entry], cell: Int, index: Int, width: Int) -> Bool {
  1 <= cell % 256 <= width <= max_flat_bits
    and is_word(code, cell / 256, index >> (width - cell % 256), cell % 256)
}

spec fn are_flat_cells(code: [Entry], root: [u16], count: Int, width: Int) -> Bool {
  count <= root.size and every index in 0..count { is_flat_cell(code, root[index], index, width) }
}

spec fn is_flat_root(code: [Entry], root: [u16], root_bits: Int) -> Bool {
  opaque

  1 <= root_bits <= max_flat_bits and are_flat_cells(code, root, 1 << root_bits, root_bits)
}

// All the strings of bits at this index of the root start with words of this length.
spec fn is_spanned(ends: [Int], length: Int, index: Int, span: Int) -> Bool {
  1 <= length < ends.size
    and ends[length - 1] <= index * span
    and (index + 1) * span <= ends[length]
}

spec fn is_spanning_cell(ends: [Int], cell: Int, index: Int, span: Int, done: Int) -> Bool {
  if cell > 0 {
    is_spanned(ends, cell, index, span)
  } else {
    every length in 1..done { not is_spanned(ends, length, index, span) }
  }
}

// Which symbol has this rank among those of a length.
spec fn with_rank(lengths: [Int], length: Int, rank: Int, size: Int) -> Int {
  require 0 <= size <= lengths.size
  claim if 0 <= rank < words_of(lengths, length, size) {
    0 <= result < size and lengths[result] == length and words_of(lengths, length, result) == rank
  }

  if size == 0 { return 0 }
  if rank < words_of(lengths, length, size - 1) {
    with_rank(lengths, length, rank, size - 1)
  } else {
    size - 1
  }
}

proof fn none_are_counted(lengths: [Int], length: Int, size: Int) {
  require 0 <= size <= lengths.size, every each in lengths { each != length }
  decreases size
  claim words_of(lengths, length, size) == 0

  if size > 0 { none_are_counted(lengths, length, size - 1) }
}

// Each length's place is the total of the counts up to it.
spec fn are_places(places: [Int], counts: [Int], longest: Int) -> Bool {
  0 <= longest < min(places.size, counts.size)
    and places[0] == 0
    and every length in 1..longest + 1 {
      places[length] == places[length - 1] + counts[length]
        and every shorter in 0..length { places[shorter] <= places[length] }
    }
}

spec fn place_in_order(code: [Entry], places: [Int], i: Int) -> Int {
  require 0 <= i < code.size

  (places.get(code[i].length - 1) else 0) + words_of(lengths_of(code), code[i].length, i)
}

proof fn all_are_counted(code: [Entry], counts: [Size; longest_word + 1], longest: Length) {
  require are_rising(code), every entry in code { entry.length > 0 }
  require every length in 0..longest_word + 1 { counts[length] == count_of_length(code, length) }
  require counts[..longest + 1].sum() == counts.sum(), taken(code, longest) <= 1 << longest
  claim is_code(code) and every entry in code { entry.length <= longest }

  prove every i in 0..code.size { code[i].length <= longest } by {
    word_is_counted(lengths_of(code), i, code.size)
  }

  nothing_is_longer(code, longest, longest_word)
  ends_fit_if_there_is_room(lengths_of(code), longest_word)
}

proof fn spare_room_is_not_needed(code: [Entry], symbols: [u32], places: [Int], longest: Int) {
  require are_in_word_order(code, symbols, places, longest),
    places[longest] == code.size,
    code.size <= symbols.size
  claim are_in_word_order(code, symbols[..code.size], places, longest)
}

proof fn nothing_is_longer(code: [Entry], longest: Int, length: Int) {
  require 0 <= longest <= length <= longest_word, every entry in code { entry.length <= longest }
  decreases length
  claim taken(code, length) == taken(code, longest) << (length - longest)
  claim length == longest or count_of_length(code, length) == 0

  if longest < length {
    nothing_is_longer(code, longest, length - 1)
    none_are_counted(lengths_of(code), length, code.size)
  }
}

proof fn ranks_give_words(code: [Entry], symbols: [u32], start: Int, length: Int) {
  require is_code(code), start >= 0, start + count_of_length(code, length) <= symbols.size
  require every i in 0..code.size {
    if code[i].length == length {
      symbols.get(start + words_of(lengths_of(code), length, i)) == code[i].symbol
    }
  }

  claim has_words_from(code, symbols, start, length)

  each_entry_is_found(code)
  prove every place in start..start + count_of_length(code, length) {
    is_word(code, symbols[place], 2 * taken(code, length - 1) + place - start, length)
  } by {
    spec i = with_rank(lengths_of(code), length, place - start, code.size)
    prove symbols[place] == code[i].symbol
  }
}

proof fn word_has_its_length(code: [Entry], number: Int) {
  require is_code(code), place_of(code, number) >= 0

  spec length = length_for(code, number)
  claim length > 0
    and 2 * taken(code, length - 1) <= pattern_for(code, number) < taken(code, length)
}

proof fn tops_nest(window: u64, short: Int, long: Int) {
  require 1 <= short <= long <= longest_word
  claim top(window, long) >> (long - short) == top(window, short)
    and 0 <= top(window, long) < 1 << long by bits
}

proof fn length_is_in_reach(code: [Entry], window: u64, length: Int) {
  require 1 <= length <= longest_word
  claim has_length(code, window, length)
    == (reach(code, length - 1) <= top(window, 32) < reach(code, length))

  claim reach(code, length - 1) <= reach(code, length)
}

proof fn some_length_is_reached(code: [Entry], window: u64, length: Int) {
  require 0 <= length <= longest_word,
    every each in 1..length + 1 { not has_length(code, window, each) }
  decreases length
  claim top(window, 32) >= reach(code, length)

  if length > 0 { some_length_is_reached(code, window, length - 1) }
}

proof fn short_word_spans_cells(low: Int, high: Int, value: Int, length: Int, root_bits: Int) {
  require 1 <= length <= root_bits <= max_flat_bits,
    0 <= low << (33 - length) <= value < high << (32 - length)

  spec span = 1 << (longest_word - root_bits)
  spec index = value >> (longest_word - root_bits)
  claim low << (33 - length) <= index * span and (index + 1) * span <= high << (32 - length)
}

proof fn spanning_cell_is_right(
  code: [Entry],
  ends: [Int],
  cell: Int,
  window: u64,
  root_bits: Int,
  longest: Int,
) {
  require 1 <= root_bits <= max_flat_bits,
    min(root_bits, longest) < ends.size <= longest_word + 1,
    cell >= 0
  require 0 <= longest <= longest_word, every entry in code { entry.length <= longest }
  require every length in 0..ends.size { ends[length] == reach(code, length) }
  require is_spanning_cell(
    ends,
    cell,
    top(window, root_bits),
    1 << (longest_word - root_bits),
    ends.size,
  )
  claim is_cell_for(code, cell, window, root_bits, ends.size - 1)

  tops_nest(window, root_bits, 32)
  if cell > 0 {
    length_is_in_reach(code, window, cell)
  } else {
    prove every length in 1..root_bits + 1 { not has_length(code, window, length) } by {
      length_is_in_reach(code, window, length)
      if length > longest {
        nothing_is_longer(code, longest, length)
      } else {
        short_word_spans_cells(
          taken(code, length - 1),
          taken(code, length),
          top(window, 32),
          length,
          root_bits,
        )
      }
    }
  }
}

proof fn flat_cell_is_right(code: [Entry], root: [u16], root_bits: Int, window: u64) {
  require is_code(code), is_flat_root(code, root, root_bits)

  spec cell = root[top(window, root_bits)]
  claim 1 <= root_bits <= max_flat_bits
    and 0 <= top(window, root_bits) < 1 << root_bits <= root.size
  claim 1 <= cell % 256 <= root_bits and starts_with_word(code, window, cell / 256, cell % 256)
  claim has_length(code, window, cell % 256)

  unfold is_flat_root(code, root, root_bits)
  tops_nest(window, 1, root_bits)
  prove is_flat_cell(code, cell, top(window, root_bits), root_bits)
  word_has_its_length(code, cell / 256)
}

proof fn doubled_cell_is_right(code: [Entry], cell: Int, index: Int, width: Int) {
  require index >= 0, is_flat_cell(code, cell, index / 2, width), width < max_flat_bits
  claim is_flat_cell(code, cell, index, width + 1)
}

proof fn full_code_of_bytes(code: [Entry]) {
  require is_code(code),
    code.size == 256,
    every entry in code { entry.length <= 8 and entry.symbol < 256 }
  claim is_identity(code)

  spec lengths = lengths_of(code)
  prove every i in 0..256 { lengths[i] == 8 } by {
    sum_bounds(lengths.without(i), length => space_for(length), 1 << 24, 1 << 32)
  }

  bytes_are_their_own_words(code)
}
