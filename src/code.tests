fn spelled(code: Code) -> List<Text> {
  List.filled_by(code.lengths.size, symbol => code.word(symbol).map(word => "{word}") else "")
}

test "the example in RFC 1951, section 3.2.2" {
  code = Code.from_lengths([3, 3, 3, 3, 3, 2, 4, 4])
  expect spelled(code) == ["010", "011", "100", "101", "110", "00", "1110", "1111"]
  expect code.longest() == 4
}

test "a code from counts" {
  code = Code.from_counts([5, 0, 1, 2], 15)
  expect spelled(code) == ["0", "", "10", "11"]
  expect code.word(-1) is none and code.word(4) is none
  expect Code.from_counts([1, 1, 1], 1) fails TooManySymbols { .. }
}

test "lengths may leave patterns unused, but can't need more than there are" {
  expect spelled(Code.from_lengths([3, 1])) == ["100", "0"]
  expect Code.from_lengths([]).longest() == 0
  expect Code.from_lengths([1, 1, 32]) fails Oversubscribed {}
}

test "words can have 32 bits" {
  lengths = List.filled_by(33, i => Length(min(i + 1, 32)))
  expect Code.from_lengths(lengths).word(32) == Word { pattern: 0xffff_ffff, length: 32 }
  expect Code.from_lengths(lengths + [32]) fails Oversubscribed {}
}

test "no word begins another, and they're in canonical order" (lengths: List<Length>) {
  if lengths.sum(length => if length > 0 { 1 << (32 - length) } else { 0 }) > 1 << 32 {
    expect Code.from_lengths(lengths) fails Oversubscribed {}
    return
  }

  all = spelled(Code.from_lengths(lengths))
  for symbol, word in all { expect word.size == lengths[symbol] }
  words = all.filter(word => word != "").sorted_by(word => word.size)
  for j in 0..words.size {
    for i in 0..j {
      expect words[i] < words[j] and not words[j].starts_with(words[i])
    }
  }
}

test "a code has a cost only if it covers every counted symbol" {
  code = Code.from_lengths([1, 0, 2, 2])
  expect code.cost([5, 0, 1, 2]) == 11
  expect code.cost([5]) == 5 and code.cost([5, 0, 0, 0, 0]) == 5 and code.cost([]) == 0
  expect code.cost([5, 1]) is none and code.cost([5, 0, 0, 0, 1]) is none
  expect code.cost([1 << 56, 0, 1]) fails CountsTooLarge {}
}
