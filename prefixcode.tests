test "counting and packing, worked by hand" {
  counts = count_symbols("abacab".bytes)
  expect counts.size == 256 and counts[97..101] == [3, 2, 1, 0]
  code = Code.from_counts(counts, 15)
  expect pack(code, "abacab".bytes) == [0b0_10_0_11_0_1, 0]
}

test "a symbol with no word is refused, wherever it is" {
  code = Code.from_lengths([1, 0, 1])
  var symbols = List.filled(6, u16(2))
  number = u16(each(1, 3))
  symbols[each(0..6)] = number
  expect pack(code, symbols) fails UnknownSymbol { number: found } and found == number
  expect count_symbols([u16(2), 300]) fails UnknownSymbol { number: 300 }
}
