// Numbers values of any type, such as words or sparse ids, so that they can be encoded.

must only panic explicitly

import ./symbol { AlphabetSize, UnknownSymbol }

// A value's number is its position in `values`.
pub type Alphabet<T: Key + Copy + Owned> { pub readonly values: List<T>, numbers: Map<T, u32> }

// The value at `index` isn't in the alphabet.
pub data UnknownValue { index: Size }

UnknownValue is Shown {
  fn text(self) -> LogLine { "the value at index {@index} isn't in the alphabet" }
}

// Numbers the values in the order that they first appear. So a decoder can rebuild an alphabet from
// its `values`.
pub fn Alphabet.of(values: [T]) -> Alphabet<T> {
  var numbers = Map<T, u32>()
  for value in values {
    next = u32(numbers.size)
    _ = numbers.get_or_insert(value, next)
  }

  Alphabet { values: numbers.keys(), numbers }
}

pub fn Alphabet.size(self) -> AlphabetSize { @numbers.size }

pub fn Alphabet.to_symbols(self, values: [T]) -> List<u32> fails UnknownValue {
  List.filled_by(values.size, index => @numbers.get(values[index]) else fail UnknownValue { index })
}

pub fn Alphabet.to_values(self, symbols: [u32]) -> List<T> fails UnknownSymbol {
  symbols.map(number => @values.get(number) else fail UnknownSymbol { number })
}
