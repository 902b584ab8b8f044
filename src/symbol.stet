// The types that can be encoded.

// A symbol's number is a u32.
pub const max_alphabet_size = 1 << 32

// An alphabet of size n has the symbols from 0 to n - 1.
pub type AlphabetSize = Int where 0 <= it <= max_alphabet_size

// A type whose values are numbered from 0. `from_number` has to undo `number`.
pub trait Symbol: Plain {
  number(self) -> u32 uses nothing
  from_number(number: u32) -> Self? uses nothing
}

u8 is Symbol {
  fn number(self) -> u32 { self }
  fn from_number(number: u32) -> u8? { u8.of(number) }
}

u16 is Symbol {
  fn number(self) -> u32 { self }
  fn from_number(number: u32) -> u16? { u16.of(number) }
}

u32 is Symbol {
  fn number(self) -> u32 { self }
  fn from_number(number: u32) -> u32? { number }
}

// A symbol is outside the alphabet, or has no word in the code.
pub data UnknownSymbol { number: u32 }

UnknownSymbol is Shown {
  fn text(self) -> LogLine { "there's no word for symbol {@number}" }
}

// Returns how often each symbol of the alphabet occurs.
pub fn count_symbols<S: Symbol>(symbols: [S], alphabet_size: AlphabetSize) -> List<Size>
    fails UnknownSymbol {
  var counts = List<Size>.filled(alphabet_size, 0)
  for symbol in symbols {
    number = symbol.number()
    edit count = counts.get(number) else fail UnknownSymbol { number }
    count += 1
  }

  counts
}
