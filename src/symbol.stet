// The types that can be encoded.

import ./damaged { Damaged }

// A symbol's number is a u32.
pub const max_alphabet_size = 1 << 32

// An alphabet of size n has the symbols from 0 to n - 1.
pub type AlphabetSize = Int where 0 <= it <= max_alphabet_size

// A type whose values are numbered from 0. `from_number` has to undo `number`.
pub trait Symbol: Plain {
  number(self) -> u32 uses nothing
  from_number(number: u32) -> Self? uses nothing
}

u8 is Symbol {
  fn number(self) -> u32 { self }
  fn from_number(number: u32) -> u8? { u8.of(number) }
}

u16 is Symbol {
  fn number(self) -> u32 { self }
  fn from_number(number: u32) -> u16? { u16.of(number) }
}

u32 is Symbol {
  fn number(self) -> u32 { self }
  fn from_number(number: u32) -> u32? { number }
}

// A symbol is outside the alphabet, or has no word in the code.
pub data UnknownSymbol { number: u32 }

UnknownSymbol is Shown {
  fn text(self) -> LogLine { "there's no word for symbol {@number}" }
}

// Returns how often each symbol of the alphabet occurs.
pub fn count_symbols<S: Symbol>(symbols: [S], alphabet_size: AlphabetSize) -> List<Size>
    fails UnknownSymbol {
  var counts = List<Size>.filled(alphabet_size, 0)
  for symbol in symbols {
    number = symbol.number()
    edit count = counts.get(number) else fail UnknownSymbol { number }
    count += 1
  }

  counts
}

// Sets each symbol from the number in an item.
pub inline fn to_symbols<T: Plain, S: Symbol>(items: [T], edit out: [S], number_in: fn(T) -> u32)
    fails Damaged {
  require items.size == out.size

  // Nothing stops the loops early, and the last group overlaps, so they can be all vectors.
  filler = out.first() else return
  var unknown: u32 = 0
  if items.size < group_size {
    for at, item in items {
      out[at] = S.from_number(number_in(item)) else fail :unknown_word
    }

    return
  }

  for next in 0..items.size by group_size {
    start = min(next, items.size - group_size)
    for k in 0..group_size {
      symbol = S.from_number(number_in(items[start + k]))
      unknown |= u32(Int(symbol is none))
      out[start + k] = symbol else filler
    }
  }

  if unknown != 0 { fail :unknown_word }
}

const group_size = 32
