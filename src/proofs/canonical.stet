// Why canonical words never begin one another, and run out only if no code has their lengths.

part of code

pub spec fn words_of(lengths: [Int], length: Int, size: Int) -> Int {
  require 0 <= size <= lengths.size
  claim 0 <= result <= size

  if size == 0 {
    0
  } else {
    words_of(lengths, length, size - 1) + Int(lengths[size - 1] == length)
  }
}

// The pattern that would come after the last word of this length.
pub spec fn end_of(lengths: [Int], length: Int) -> Int {
  decreases length
  claim result >= 0

  if length <= 0 {
    0
  } else {
    2 * end_of(lengths, length - 1) + words_of(lengths, length, lengths.size)
  }
}

pub spec fn canonical_pattern(lengths: [Int], symbol: Int) -> Int {
  require 0 <= symbol < lengths.size

  2 * end_of(lengths, lengths[symbol] - 1) + words_of(lengths, lengths[symbol], symbol)
}

spec fn space_up_to(lengths: [Int], longest: Int, size: Int) -> Int {
  require 0 <= size <= lengths.size

  if size == 0 { return 0 }
  length = lengths[size - 1]
  space_up_to(lengths, longest, size - 1) + if length <= longest { space_for(length) } else { 0 }
}

proof fn space_of_a_length(lengths: [Int], length: Int, size: Int) {
  require 0 <= size <= lengths.size, is_within(lengths, longest_word)
  decreases size

  spec space = space_up_to(lengths, length, size)
  spec whole = lengths[..size].sum(each => space_for(each))
  claim space <= whole and (length < longest_word or space == whole)
  claim space
    == if length <= 0 {
      0
    } else {
      space_up_to(lengths, length - 1, size) + words_of(lengths, length, size) * share(length)
    }

  if size > 0 { space_of_a_length(lengths, length, size - 1) }
}

proof fn end_measures_space(lengths: [Int], length: Int) {
  require 0 <= length <= longest_word, is_within(lengths, longest_word)
  decreases length
  claim end_of(lengths, length) * share(length) == space_up_to(lengths, length, lengths.size)

  space_of_a_length(lengths, length, lengths.size)
  if length > 0 { end_measures_space(lengths, length - 1) }
}

pub proof fn ends_fit_if_there_is_room(lengths: [Int], length: Int) {
  require 0 <= length <= longest_word, is_within(lengths, longest_word)
  claim if has_room(lengths) { end_of(lengths, length) <= 1 << length }
  claim if length == longest_word and end_of(lengths, length) <= 1 << length { has_room(lengths) }

  space_of_a_length(lengths, length, lengths.size)
  end_measures_space(lengths, length)
}

pub proof fn word_is_counted(lengths: [Int], symbol: Int, size: Int) {
  require 0 <= symbol < size <= lengths.size
  decreases size
  claim words_of(lengths, lengths[symbol], symbol) < words_of(lengths, lengths[symbol], size)

  if size > symbol + 1 { word_is_counted(lengths, symbol, size - 1) }
}

pub proof fn longer_words_come_later(lengths: [Int], short: Int, long: Int, pattern: Int) {
  require 0 <= short < long <= longest_word, pattern >= 2 * end_of(lengths, long - 1)
  decreases long
  claim pattern >> (long - short) >= end_of(lengths, short)

  if long > short + 1 {
    longer_words_come_later(lengths, short, long - 1, pattern / 2)
  }
}

pub proof fn canonical_words_differ(lengths: [Int], a: Int, b: Int) {
  require is_within(lengths, longest_word), 0 <= a < lengths.size, 0 <= b < lengths.size
  require a != b, lengths[a] > 0
  claim not begins(
    canonical_pattern(lengths, a),
    lengths[a],
    canonical_pattern(lengths, b),
    lengths[b],
  )

  if lengths[a] == lengths[b] {
    // Words of one length are numbered in turn, so the later symbol has the larger pattern.
    word_is_counted(lengths, min(a, b), max(a, b))
  } else if lengths[a] < lengths[b] {
    word_is_counted(lengths, a, lengths.size)
    longer_words_come_later(lengths, lengths[a], lengths[b], canonical_pattern(lengths, b))
  }
}

pub proof fn canonical_word_fits(lengths: [Int], symbol: Int) {
  require is_within(lengths, longest_word), has_room(lengths)
  require 0 <= symbol < lengths.size, lengths[symbol] > 0
  claim 0 <= canonical_pattern(lengths, symbol) < 1 << lengths[symbol]

  word_is_counted(lengths, symbol, lengths.size)
  ends_fit_if_there_is_room(lengths, lengths[symbol])
}

pub spec fn is_canonical(lengths: [Int], patterns: [u32], size: Int) -> Bool {
  size <= lengths.size and patterns.size == lengths.size and every symbol in 0..size {
    lengths[symbol] == 0 or patterns[symbol] == canonical_pattern(lengths, symbol)
  }
}

proof fn canonical_is_prefix_code(lengths: [Int], patterns: [u32]) {
  require is_within(lengths, longest_word),
    has_room(lengths),
    is_canonical(lengths, patterns, lengths.size)
  claim is_prefix_code(lengths, patterns)

  prove every a in 0..lengths.size {
    if lengths[a] > 0 { patterns[a] < 1 << lengths[a] }
  } by {
    canonical_word_fits(lengths, a)
  }

  prove every a in 0..lengths.size {
    every b in 0..lengths.size {
      if lengths[a] > 0 and a != b { not begins(patterns[a], lengths[a], patterns[b], lengths[b]) }
    }
  } by {
    canonical_words_differ(lengths, a, b)
  }
}
