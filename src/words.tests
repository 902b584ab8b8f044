// A wrong choice would only cost time or memory, so no test of a stream's bytes would notice.

const far_apart: List<Entry> = [
  Entry { symbol: 0, length: 1 },
  Entry { symbol: 3_000_000, length: 1 },
]

test "a longer block repays a quicker way to find its words" {
  expect Words(far_apart, 2).index is :by_search(_)
  expect Words(far_apart, 100_000).index is :by_guide(_, _)
  expect Words(far_apart, 500_000).index is :by_list(_)
}

test "words are only made again for a block that repays a quicker way" {
  (made_for, count) = (each(2, 100_000, 500_000), each(2, 100_000, 500_000))
  expect Words(far_apart, made_for).are_slow_for(count) == (count > made_for)
}
