// No test could hold a block of 2^32 symbols, so this starts from its counts.
test "counts that don't fit in a u32 are kept" {
  expect occurring_in_huge_block([0, 1 << 32, 0, 5])
    == ([Entry { symbol: 1, length: 0 }, Entry { symbol: 3, length: 0 }], [1 << 32, 5])
}
