// The terms in which the package's claims are written. None of this is compiled.

part proofs/kraft

// The number of bits that the counted symbols take, if their words have these lengths.
pub spec fn total_bits(counts: [Int], lengths: [Int]) -> Int {
  range_list(0, counts.size).sum(symbol => bits_for(counts, lengths, symbol))
}

pub spec fn bits_for(counts: [Int], lengths: [Int], symbol: Int) -> Int {
  (counts.get(symbol) else 0) * (lengths.get(symbol) else 0)
}

pub spec fn as_ints(lengths: [u8]) -> [Int] {
  claim result.size == lengths.size
  claim every i in 0..lengths.size { result[i] == lengths[i] }

  lengths.map(length => Int(length))
}

// How many of the 2^32 strings of 32 bits begin with a given word of this length.
pub spec fn share(length: Int) -> Int {
  decreases 32 - length
  claim result >= 1
  claim if 0 <= length <= 32 { result == 1 << (32 - length) }

  if length >= 32 { 1 } else { 2 * share(length + 1) }
}

pub spec fn space_for(length: Int) -> Int {
  if length > 0 { share(length) } else { 0 }
}

// Kraft's inequality, which holds exactly when some prefix code has these lengths.
pub spec fn has_room(lengths: [Int]) -> Bool { lengths.sum(length => space_for(length)) <= 1 << 32 }

// Every symbol that occurs has a word.
pub spec fn covers(lengths: [Int], counts: [Int]) -> Bool {
  every symbol in 0..counts.size {
    if counts[symbol] > 0 { symbol < lengths.size and lengths[symbol] > 0 }
  }
}

pub spec fn is_within(lengths: [Int], max_length: Int) -> Bool {
  every length in lengths { 0 <= length <= max_length }
}

// These are the lengths of some prefix code that's within the cap, and covers the counts.
pub spec fn is_possible(lengths: [Int], counts: [Int], max_length: Int) -> Bool {
  lengths.size == counts.size
    and covers(lengths, counts)
    and is_within(lengths, max_length)
    and has_room(lengths)
}

// They're possible, and no possible lengths give a smaller total.
pub spec fn is_best(lengths: [Int], counts: [Int], max_length: Int) -> Bool {
  is_possible(lengths, counts, max_length) and every rival: List<Int> {
    if is_possible(rival, counts, max_length) {
      total_bits(counts, lengths) <= total_bits(counts, rival)
    }
  }
}

// The counts are small enough, and there are enough words within the cap for those that aren't 0.
pub spec fn can_code(counts: [Int], max_length: Int) -> Bool {
  counts.sum() <= 1 << 56
    and max_length >= 0
    and counts.count(count => count > 0) <= 1 << max_length
}

// Whether the first word is the start of the second, or all of it.
pub spec fn begins(pattern: Int, length: Int, other_pattern: Int, other_length: Int) -> Bool {
  length <= other_length and other_pattern >> (other_length - length) == pattern
}

// Each pattern fits in its length, and no word begins another.
pub spec fn is_prefix_code(lengths: [Int], patterns: [u32]) -> Bool {
  patterns.size == lengths.size and is_within(lengths, 32) and every a in 0..lengths.size {
    if lengths[a] > 0 {
      patterns[a] < 1 << lengths[a] and every b in 0..lengths.size {
        a == b or not begins(patterns[a], lengths[a], patterns[b], lengths[b])
      }
    }
  }
}
