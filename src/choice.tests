test "a tie goes to the previous code, and one bit more goes to a fresh one" {
  // The fresh code saves one bit for each symbol, and its description takes 24.
  previous = Code.from_lengths([2, 2, 2, 2])
  fresh = Code.from_lengths([1, 1, 0, 0])
  expect describe(fresh).size == 3
  expect choose_code(previous, [12, 12, 0, 0], 15) == :reuse
  expect choose_code(previous, [13, 12, 0, 0], 15) == :fresh(fresh, describe(fresh))
}

test "one symbol with no word forces a fresh code" {
  previous = Code.from_lengths([1, 1, 0])
  expect choose_code(previous, [500, 500, 0, 0], 15) == :reuse
  expect choose_code(previous, [500, 500, 1, 0], 15) is :fresh(_, _)
  expect choose_code(previous, [500, 500, 0, 1], 15) is :fresh(_, _)
}

test "a code that's over the cap isn't reused, however cheap it is" {
  previous = Code.from_lengths([1, 2, 3, 3])
  expect choose_code(previous, [800, 400, 1, 1], 3) == :reuse
  expect choose_code(previous, [800, 400, 1, 1], 2) is :fresh(_, _)
}
