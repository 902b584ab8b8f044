// A prefix code, whose words follow from its lengths alone.
//
// The words are assigned in the canonical order of DEFLATE (RFC 1951): shorter words come first,
// and words of the same length go in the order of their symbols.

import ./lengths {
  CountsTooLarge, Length, MaxLength, TooManySymbols, best_lengths, check_total, longest_word,
}

// A symbol's word is the lowest `length` bits of `pattern`, and the highest of those is sent first.
pub data Word { pattern: u32, length: Length }

Word is Shown {
  fn text(self) -> Text { Int(@pattern).to_radix(2, @length) }
}

// Both lists have an item for each symbol of the alphabet.
pub type Code { pub readonly lengths: List<Length>, pub readonly patterns: List<u32> }
  where patterns.size == lengths.size

// There are too many short lengths, so some word would have to begin another.
pub data Oversubscribed {}

Oversubscribed is Shown {
  fn text(self) -> LogLine { "no prefix code has these lengths" }
}

// Returns a code with the smallest total for these counts, where `counts[s]` is how often symbol s
// occurs. A symbol that doesn't occur gets no word.
pub fn Code.from_counts(counts: [Size], max_length: MaxLength) -> Code
    fails TooManySymbols | CountsTooLarge {
  Code.from_lengths(best_lengths(counts, max_length)) catch Oversubscribed(_) { never }
}

// Returns the code with these lengths. They may leave some patterns unused, as JPEG's do.
pub fn Code.from_lengths(take lengths: List<Length>) -> Code fails Oversubscribed {
  var next = first_patterns(lengths), patterns = List.filled(lengths.size, u32(0))
  for symbol, length in lengths {
    if length > 0 {
      patterns[symbol] = u32(next[length])
      next[length] += 1
    }
  }

  Code { lengths, patterns }
}

// Returns the code with no words, which can stand for the previous code of a first block.
pub fn Code.empty() -> Code { Code { lengths: [], patterns: [] } }

// Returns the pattern of the first word of each length.
fn first_patterns(lengths: [Length]) -> [Int; longest_word + 1] {
  var words = [0; longest_word + 1]
  for length in lengths { words[length] += 1 }

  var first = [0; longest_word + 1], end = 0
  for length in 1..longest_word + 1 {
    first[length] = 2 * end
    end = 2 * end + words[length]
    if end > 1 << length { fail Oversubscribed {} }
  }

  first
}

// Returns a symbol's word, or none if it has none.
pub fn Code.word(self, symbol: Int) -> Word? {
  length = try @lengths.get(symbol)
  if length == 0 { none } else { Word { pattern: @patterns[symbol], length } }
}

// Returns the length of the longest word, or 0 if there are no words.
pub fn Code.longest(self) -> Length { @lengths.max() else 0 }

// Returns how many bits the counted symbols take in this code, or none if one of them has no word.
pub fn Code.cost(self, counts: [Size]) -> Int? fails CountsTooLarge {
  check_total(counts)
  var total = 0
  for symbol, count in counts {
    if count > 0 { total += count * (try @word(symbol)).length }
  }

  total
}
