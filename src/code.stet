// A prefix code, whose words follow from its lengths alone.
//
// The words are assigned in the canonical order of DEFLATE (RFC 1951): shorter words come first,
// and words of the same length go in the order of their symbols.

must only panic explicitly

part proofs/canonical

import ./lengths {
  CountsTooLarge, Length, MaxLength, TooManySymbols, best_lengths, check_total, longest_word,
}
import ./rules {
  begins, bits_for, can_code, covers, has_room, is_best, is_prefix_code, is_within, share,
  space_for, total_bits,
}
import ./symbol { max_alphabet_size }

// A symbol's word is the lowest `length` bits of `pattern`, and the highest of those is sent first.
pub data Word { pattern: u32, length: Length }

Word is Shown {
  fn text(self) -> Text { Int(@pattern).to_radix(2, @length) }
}

// Both lists have an item for each symbol of the alphabet.
pub type Code { pub readonly lengths: List<Length>, pub readonly patterns: List<u32> }
  where patterns.size == lengths.size and lengths.size <= max_alphabet_size
  // No word begins another.
  claim is_prefix_code(@lengths, @patterns)
  claim is_canonical(@lengths, @patterns, @lengths.size)

// There are too many short lengths, so some word would have to begin another.
pub data Oversubscribed {}

Oversubscribed is Shown {
  fn text(self) -> LogLine { "no prefix code has these lengths" }
}

// Returns a code with the smallest total for these counts, where `counts[s]` is how often symbol s
// occurs. A symbol that doesn't occur gets no word.
pub fn Code.from_counts(counts: [Size], max_length: MaxLength) -> Code
    fails TooManySymbols | CountsTooLarge {
  require counts.size <= max_alphabet_size
  claim succeeds == can_code(counts, max_length)
  claim if succeeds { is_best(result.lengths, counts, max_length) }

  Code.from_lengths(best_lengths(counts, max_length)) catch Oversubscribed(_) { never }
}

// Returns the code with these lengths. They may leave some patterns unused, as JPEG's do.
pub fn Code.from_lengths(take lengths: List<Length>) -> Code fails Oversubscribed {
  require lengths.size <= max_alphabet_size
  claim succeeds == has_room(old lengths)
  claim if succeeds { result.lengths == old lengths }

  var next = first_patterns(lengths), patterns = List.filled(lengths.size, u32(0))
  for symbol, length in lengths {
    invariant is_canonical(lengths, patterns, symbol)
    invariant every each in 1..longest_word + 1 {
      next[each] == 2 * end_of(lengths, each - 1) + words_of(lengths, each, symbol)
    }

    if length > 0 {
      proof canonical_word_fits(lengths, symbol)
      patterns[symbol] = u32(next[length])
      next[length] += 1
    }
  }

  proof canonical_is_prefix_code(lengths, patterns)
  Code { lengths, patterns }
}

// Returns the code with no words, which can stand for the previous code of a first block.
pub fn Code.empty() -> Code { Code { lengths: [], patterns: [] } }

// Returns the pattern of the first word of each length.
fn first_patterns(lengths: [Length]) -> [Int; longest_word + 1] {
  claim succeeds == has_room(lengths)
  claim if succeeds {
    every length in 1..longest_word + 1 { result[length] == 2 * end_of(lengths, length - 1) }
  }

  var words = [0; longest_word + 1]
  for symbol, length in lengths {
    invariant every each in 0..longest_word + 1 { words[each] == words_of(lengths, each, symbol) }

    words[length] += 1
  }

  var first = [0; longest_word + 1], end = 0
  for length in 1..longest_word + 1 {
    invariant end == end_of(lengths, length - 1) and end <= 1 << (length - 1)

    proof ends_fit_if_there_is_room(lengths, length)
    first[length] = 2 * end
    end = 2 * end + words[length]
    if end > 1 << length { fail Oversubscribed {} }
  }

  // The longest words fit, so there's room for all of them.
  proof ends_fit_if_there_is_room(lengths, longest_word)
  first
}

// Returns a symbol's word, or none if it has none.
pub fn Code.word(self, symbol: Int) -> Word? {
  claim (result is not none) == (0 <= symbol < @lengths.size and @lengths[symbol] > 0)
  claim if result is some(word) {
    word.pattern == @patterns[symbol] and word.length == @lengths[symbol]
  }

  length = try @lengths.get(symbol)
  if length == 0 { none } else { Word { pattern: @patterns[symbol], length } }
}

// Returns the length of the longest word, or 0 if there are no words.
pub fn Code.longest(self) -> Length { @lengths.max() else 0 }

// Returns how many bits the counted symbols take in this code, or none if one of them has no word.
pub fn Code.cost(self, counts: [Size]) -> Int? fails CountsTooLarge {
  claim fails == (counts.sum() > 1 << 56)
  claim if succeeds { (result is not none) == covers(@lengths, counts) }
  claim if succeeds and result is some(bits) {
    bits == total_bits(counts, @lengths) and 0 <= bits <= 1 << 61
  }

  check_total(counts)
  var total = 0
  for symbol, count in counts {
    invariant total == range_list(0, symbol).sum(each => bits_for(counts, @lengths, each))
    invariant 0 <= total <= longest_word * counts[..symbol].sum()

    if count > 0 { total += count * (try @word(symbol)).length }
  }

  total
}
