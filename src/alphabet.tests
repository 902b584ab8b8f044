test "values are numbered in the order that they first appear" {
  words: List<Text> = ["to", "be", "or", "not", "to", "be"]
  alphabet = Alphabet.of(words)
  expect alphabet.size() == 4 and alphabet.values == words[..4]
  expect alphabet.to_symbols(words) == [0, 1, 2, 3, 0, 1]
  expect alphabet.to_symbols(["to", "sleep"]) fails UnknownValue { index: 1 }
  expect alphabet.to_values([0, 4]) fails UnknownSymbol { number: 4 }
}

test "an alphabet that's rebuilt from its values gives them back" (values: List<(i8, Bool)>) {
  alphabet = Alphabet.of(values)
  expect Alphabet.of(alphabet.values).to_values(alphabet.to_symbols(values)) == values
}
