// The types that can be encoded.

must only panic explicitly

import ./damaged { Damaged }
import ./entries { numbers_of, times_in }
import ./reading { has_symbol, is_symbol }

// A symbol's number is a u32.
pub const max_alphabet_size = 1 << 32

// An alphabet of size n has the symbols from 0 to n - 1.
pub type AlphabetSize = Int where 0 <= it <= max_alphabet_size

// A type whose values are numbered from 0. `from_number` has to undo `number`.
pub trait Symbol: Plain {
  number(self) -> u32 uses nothing
  from_number(number: u32) -> Self? uses nothing
}

u8 is Symbol {
  fn number(self) -> u32 { self }
  fn from_number(number: u32) -> u8? { u8.of(number) }
}

u16 is Symbol {
  fn number(self) -> u32 { self }
  fn from_number(number: u32) -> u16? { u16.of(number) }
}

u32 is Symbol {
  fn number(self) -> u32 { self }
  fn from_number(number: u32) -> u32? { number }
}

// A symbol is outside the alphabet, or has no word in the code.
pub data UnknownSymbol { number: u32 }

UnknownSymbol is Shown {
  fn text(self) -> LogLine { "there's no word for symbol {@number}" }
}

// Returns how often each symbol of the alphabet occurs.
pub fn count_symbols<S: Symbol>(symbols: [S], alphabet_size: AlphabetSize) -> List<Size>
    fails UnknownSymbol {
  spec numbers = numbers_of(symbols)
  claim succeeds == every number in numbers { number < alphabet_size }
  claim if succeeds {
    result.size == alphabet_size and every number in 0..alphabet_size {
      result[number] == times_in(numbers, numbers.size, number)
    }
  }

  var counts = List<Size>.filled(alphabet_size, 0)
  for symbol in symbols {
    number = symbol.number()
    edit count = counts.get(number) else fail UnknownSymbol { number }
    count += 1
  }

  counts
}

// Sets each symbol from the number in an item.
pub inline fn to_symbols<T: Plain, S: Symbol>(items: [T], edit out: [S], number_in: fn(T) -> u32)
    fails Damaged {
  require items.size == out.size
  claim succeeds == every item in items { has_symbol<S>(number_in(item)) }
  claim if succeeds {
    every i in 0..out.size { is_symbol(out[i], number_in(items[i])) }
  }

  if items.size < per_step {
    for at, item in items {
      out[at] = S.from_number(number_in(item)) else fail :unknown_word
    }

    return
  }

  // Testing first lets each step be a few vectors. The last step overlaps the one before.
  if items.any(item => S.from_number(number_in(item)) is none) { fail :unknown_word }
  filler = out[0]
  for next in 0..items.size by per_step {
    start = min(next, items.size - per_step)
    for k in 0..per_step {
      out[start + k] = S.from_number(number_in(items[start + k])) else filler
    }
  }
}

const per_step = 32
