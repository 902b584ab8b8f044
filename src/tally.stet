// Counts a block's symbols.

import masks
import ./lookup { Entry }
import ./symbol { AlphabetSize, Symbol, UnknownSymbol, count_symbols }

// How many counts are tested at once.
const per_mask = 64

// Returns an entry with no length for each symbol that occurs, in rising order, and their counts.
pub simd fn tally<S: Symbol>(symbols: [S], alphabet_size: AlphabetSize) -> (List<Entry>, List<Size>)
    fails UnknownSymbol {
  if symbols.size >= 1 << 32 {
    var counts = count_symbols(symbols, alphabet_size)
    counts.grow_to(alphabet_size.round_up(per_mask), 0)
    return occurring(counts.size, symbol => counts[symbol])
  }

  // From here on a count fits in a u32, so `+%` never wraps.
  if alphabet_size <= 256
      and count_bytes(symbols) is some(counts)
      and counts[alphabet_size..].all(count => count == 0) {
    return occurring(256, symbol => Size(counts[symbol]))
  }

  var counts = List.filled(alphabet_size.round_up(per_mask), u32(0))
  edit allowed = counts[..alphabet_size]
  for symbol in symbols {
    number = symbol.number()
    if number >= allowed.size { fail UnknownSymbol { number } }
    allowed[number] +%= 1
  }

  occurring(counts.size, symbol => Size(counts[symbol]))
}

// Returns none if a symbol isn't a byte. An addition would have to wait for the last one to the
// same count, so neighbors are counted in different tables.
inline fn count_bytes<S: Symbol>(symbols: [S]) -> [u32; 256]? {
  // The processor fetches ahead by itself only once it has waited for the first few lines.
  for at in 0..min(symbols.size, 2048) by 64 { symbols.prefetch(at) }

  var a = [u32(0); 256], b = [u32(0); 256], c = [u32(0); 256], d = [u32(0); 256], at = 0
  while at + 8 <= symbols.size {
    a[try u8.of(symbols[at].number())] +%= 1
    b[try u8.of(symbols[at + 1].number())] +%= 1
    c[try u8.of(symbols[at + 2].number())] +%= 1
    d[try u8.of(symbols[at + 3].number())] +%= 1
    a[try u8.of(symbols[at + 4].number())] +%= 1
    b[try u8.of(symbols[at + 5].number())] +%= 1
    c[try u8.of(symbols[at + 6].number())] +%= 1
    d[try u8.of(symbols[at + 7].number())] +%= 1
    at += 8
  }

  for symbol in symbols[at..] { a[try u8.of(symbol.number())] +%= 1 }
  for byte in 0..256 { a[byte] +%= b[byte] +% c[byte] +% d[byte] }
  a
}

inline fn occurring(size: Size, count_of: fn(Int) -> Size) -> (List<Entry>, List<Size>) {
  var found = 0
  for start in 0..size by per_mask { found += mask_at(start, count_of).count_ones() }

  var entries = List.filled(found, Entry { symbol: 0, length: 0 })
  var counts = List<Size>.filled(found, 0)
  var at = 0
  for start in 0..size by per_mask {
    var mask = mask_at(start, count_of)
    while mask != 0 {
      symbol = start + masks.first_set_bit(mask)
      (entries[at].symbol, counts[at]) = (u32(symbol), count_of(symbol))
      mask = masks.clear_first_set_bit(mask)
      at += 1
    }
  }

  (entries, counts)
}

inline fn mask_at(start: Int, count_of: fn(Int) -> Size) -> u64 {
  masks.bitmask_x64(k => count_of(start + k) > 0)
}
