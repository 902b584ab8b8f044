// Counts a block's symbols.

import masks
import ./symbol { AlphabetSize, Symbol, UnknownSymbol, count_symbols }

// The symbols that occur, in rising order, and how often each does.
pub type Tally { pub readonly symbols: List<u32>, pub readonly counts: List<Size> }
  where counts.size == symbols.size

pub simd fn Tally.of<S: Symbol>(symbols: [S], alphabet_size: AlphabetSize) -> Tally
    fails UnknownSymbol {
  if alphabet_size <= 256
      and symbols.size < 1 << 32
      and count_bytes(symbols) is some(counts)
      and counts[alphabet_size..].all(count => count == 0) {
    return occurring(256, symbol => Size(counts[symbol]))
  }

  var counts = count_symbols(symbols, alphabet_size)
  counts.grow_to(alphabet_size.round_up(32), 0)
  occurring(counts.size, symbol => counts[symbol])
}

// Returns none if a symbol isn't a byte. An addition would have to wait for the last one to the
// same count, so neighbors are counted in different tables.
inline fn count_bytes<S: Symbol>(symbols: [S]) -> [u32; 256]? {
  var a = [u32(0); 256], b = [u32(0); 256], c = [u32(0); 256], d = [u32(0); 256], at = 0
  while at + 8 <= symbols.size {
    a[try u8.of(symbols[at].number())] +%= 1
    b[try u8.of(symbols[at + 1].number())] +%= 1
    c[try u8.of(symbols[at + 2].number())] +%= 1
    d[try u8.of(symbols[at + 3].number())] +%= 1
    a[try u8.of(symbols[at + 4].number())] +%= 1
    b[try u8.of(symbols[at + 5].number())] +%= 1
    c[try u8.of(symbols[at + 6].number())] +%= 1
    d[try u8.of(symbols[at + 7].number())] +%= 1
    at += 8
  }

  for symbol in symbols[at..] { a[try u8.of(symbol.number())] +%= 1 }
  for byte in 0..256 { a[byte] +%= b[byte] +% c[byte] +% d[byte] }
  a
}

inline fn occurring(size: Size, count_of: fn(Int) -> Size) -> Tally {
  var found = 0
  for symbol in 0..size { found += Int(count_of(symbol) > 0) }

  var symbols = List.filled(found, u32(0)), counts = List<Size>.filled(found, 0), at = 0
  for start in 0..size by 32 {
    var mask = u64(masks.bitmask_x32(k => count_of(start + k) > 0))
    while mask != 0 {
      symbol = start + masks.first_set_bit(mask)
      (symbols[at], counts[at]) = (u32(symbol), count_of(symbol))
      mask = masks.clear_first_set_bit(mask)
      at += 1
    }
  }

  Tally { symbols, counts }
}
