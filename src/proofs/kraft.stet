// Kraft's theorem: the lengths of every prefix code satisfy `has_room`.

part of rules

// The space taken by the words that start with a given stem, among the first `size` symbols.
spec fn space_under(lengths: [Int], patterns: [u32], stem: Int, depth: Int, size: Int) -> Int {
  require 0 <= size <= lengths.size, size <= patterns.size

  if size == 0 { return 0 }
  is_under = begins(stem, depth, patterns[size - 1], lengths[size - 1])
  space_under(lengths, patterns, stem, depth, size - 1)
    + if is_under { space_for(lengths[size - 1]) } else { 0 }
}

// If the stem is itself a word, no other word starts with it.
proof fn word_is_alone(lengths: [Int], patterns: [u32], symbol: Int, size: Int) {
  require is_prefix_code(lengths, patterns), 0 <= size <= lengths.size
  require 0 <= symbol < lengths.size, lengths[symbol] > 0
  decreases size

  spec space = space_under(lengths, patterns, patterns[symbol], lengths[symbol], size)
  claim space == if symbol < size { share(lengths[symbol]) } else { 0 }

  if size > 0 { word_is_alone(lengths, patterns, symbol, size - 1) }
}

// Otherwise, each word that starts with it goes on with either a 0 or a 1.
proof fn stem_splits(lengths: [Int], patterns: [u32], stem: Int, depth: Int, size: Int) {
  require is_within(lengths, 32),
    0 <= size <= lengths.size,
    patterns.size == lengths.size,
    0 <= depth <= 32
  require every s in 0..lengths.size { depth == 0 or lengths[s] != depth or patterns[s] != stem }
  decreases size

  spec zeros = space_under(lengths, patterns, 2 * stem, depth + 1, size)
  spec ones = space_under(lengths, patterns, 2 * stem + 1, depth + 1, size)
  claim space_under(lengths, patterns, stem, depth, size)
    == if depth < 32 { zeros + ones } else { 0 }

  if size > 0 { stem_splits(lengths, patterns, stem, depth, size - 1) }
}

proof fn stem_has_room(lengths: [Int], patterns: [u32], stem: Int, depth: Int) {
  require is_prefix_code(lengths, patterns), 0 <= depth <= 32
  decreases 32 - depth
  claim space_under(lengths, patterns, stem, depth, lengths.size) <= share(depth)

  spec word = range_list(0, lengths.size)
    .find_where(s => lengths.get(s) == depth and (patterns.get(s) else 0) == stem)
  if depth > 0 and word is some(symbol) {
    word_is_alone(lengths, patterns, symbol, lengths.size)
  } else {
    stem_splits(lengths, patterns, stem, depth, lengths.size)
    if depth < 32 {
      stem_has_room(lengths, patterns, 2 * stem, depth + 1)
      stem_has_room(lengths, patterns, 2 * stem + 1, depth + 1)
    }
  }
}

proof fn empty_stem_has_all(lengths: [Int], patterns: [u32], size: Int) {
  require is_prefix_code(lengths, patterns), 0 <= size <= lengths.size
  decreases size
  claim space_under(lengths, patterns, 0, 0, size)
    == lengths[..size].sum(length => space_for(length))

  if size > 0 { empty_stem_has_all(lengths, patterns, size - 1) }
}

pub proof fn prefix_code_has_room(lengths: [Int], patterns: [u32]) {
  require is_prefix_code(lengths, patterns)
  claim has_room(lengths)

  stem_has_room(lengths, patterns, 0, 0)
  empty_stem_has_all(lengths, patterns, lengths.size)
}
