import random
import ./limits { default_block_size }
import ./lookup { entries_of }
import ./samples { random_code }

// A wrong guide would only be slow, so no other test would notice.
test "a guide leads straight to each symbol's entry, and changes no answer" (seed: u32) {
  var rng = random.new(seed)
  size = 2 + rng.below(300)
  entries = entries_of(random_code(edit rng, size, 1 + rng.below(32)))
  (words, guide) = (SparseWords(entries), Guide(entries))
  for at, entry in entries { expect guide.place_of(entry.symbol) == at }
  for number in 0..size + 40 {
    expect words.find(u32(number), guide) == words.search(u32(number))
  }
}

test "a block of the default size or less has a list whenever that's quicker" {
  count = each(1, 1000, default_block_size)
  expect suits_list(max(256, 32 * count), count)
}
