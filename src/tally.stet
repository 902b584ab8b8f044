// Counts a block's symbols.

must only panic explicitly

part proofs/tally

import masks
import ./entries { counted_if_it_occurs, is_tally, numbers_of, place_of, times_in }
import ./limits { default_block_size }
import ./lookup { Entry }
import ./sparse { suits_list, tally_by_sorting }
import ./symbol { AlphabetSize, Symbol, UnknownSymbol, count_symbols, max_alphabet_size }

// How many counts are tested at once.
const per_mask = 64

// Returns an entry with no length for each symbol that occurs, in rising order, and their counts.
pub simd fn tally<S: Symbol>(symbols: [S], alphabet_size: AlphabetSize) -> (List<Entry>, List<Size>)
    fails UnknownSymbol {
  spec numbers = numbers_of(symbols)
  claim succeeds == every number in numbers { number < alphabet_size }
  claim if succeeds { is_tally(result.0, result.1, numbers) }

  size = narrowed(alphabet_size, symbols)
  if not suits_list(size, symbols.size) { return tally_by_sorting(symbols, size) }
  if symbols.size >= 1 << 32 {
    counts = count_symbols(symbols, size)
    found = occurring_in_huge_block(counts)
    return found
  }

  // From here on a count fits in a u32, so `+%` never wraps.
  if size <= 256
      and count_bytes(symbols) is some(counts)
      and counts[size..].all(count => count == 0) {
    prove every i in 0..numbers.size { numbers[i] < size } by {
      counted_if_it_occurs(numbers, numbers.size, numbers[i])
    }

    found = occurring(counts)
    return found
  }

  var counts = List.filled(size.round_up(per_mask), u32(0))
  edit allowed = counts[..size]
  for symbol in symbols {
    number = symbol.number()
    if number >= allowed.size { fail UnknownSymbol { number } }
    allowed[number] +%= 1
  }

  found = occurring(counts)
  proof list_is_tally(found.0, found.1, widened(counts), numbers)
  found
}

// Sorting a long block would copy it, so if its ids are dense, the alphabet ends with the highest.
inline fn narrowed<S: Symbol>(alphabet_size: AlphabetSize, symbols: [S]) -> AlphabetSize {
  claim result == alphabet_size
    or (result < alphabet_size and every number in numbers_of(symbols) { number < result })

  if symbols.size <= default_block_size or alphabet_size <= 2 * symbols.size {
    return alphabet_size
  }

  var highest = u32(0)
  for symbol in symbols { highest = max(highest, symbol.number()) }
  if highest < 2 * symbols.size { Int(highest) + 1 } else { alphabet_size }
}

// Returns none if a symbol isn't a byte. An addition would have to wait for the last one to the
// same count, so neighbors are counted in different tables.
inline fn count_bytes<S: Symbol>(symbols: [S]) -> [u32; 256]? {
  spec numbers = numbers_of(symbols)
  proved require symbols.size < 1 << 32
  claim if result is some(counts) { has_counts(widened(counts), numbers, numbers.size) }

  // The processor fetches ahead by itself only once it has waited for the first few lines.
  for at in 0..min(symbols.size, 2048) by 64 { symbols.prefetch(at) }

  var a = [u32(0); 256], b = [u32(0); 256], c = [u32(0); 256], d = [u32(0); 256], at = 0
  while at + 8 <= symbols.size {
    // Between them, the four tables have the counts so far.
    invariant at <= symbols.size and add_up(a, b, c, d, numbers, at)
    decreases symbols.size - at

    try count_four(symbols, at, edit a, edit b, edit c, edit d)
    try count_four(symbols, at + 4, edit a, edit b, edit c, edit d)
    at += 8
  }

  for rest in at..symbols.size {
    invariant add_up(a, b, c, d, numbers, rest)

    a[try u8.of(symbols[rest].number())] +%= 1
  }

  for byte in 0..256 { a[byte] +%= b[byte] +% c[byte] +% d[byte] }

  a
}

type Counts = [u32; 256]

inline fn count_four<S: Symbol>(
  symbols: [S],
  at: Size,
  edit a: Counts,
  edit b: Counts,
  edit c: Counts,
  edit d: Counts,
) -> ()? {
  spec numbers = numbers_of(symbols)
  proved require at + 4 <= symbols.size < 1 << 32, add_up(a, b, c, d, numbers, at)
  claim if result is not none { add_up(a, b, c, d, numbers, at + 4) }

  a[try u8.of(symbols[at].number())] +%= 1
  b[try u8.of(symbols[at + 1].number())] +%= 1
  c[try u8.of(symbols[at + 2].number())] +%= 1
  prove add_up(a, b, c, d, numbers, at + 3)
  d[try u8.of(symbols[at + 3].number())] +%= 1
  ()
}

inline fn occurring(all: [u32]) -> (List<Entry>, List<Size>) {
  spec wide = widened(all)
  proved require all.size % per_mask == 0, all.size <= max_alphabet_size
  claim result.0.size == result.1.size and lists(result.0, result.1, result.0.size, wide, all.size)

  var found = 0
  for group in 0..all.size / per_mask {
    invariant found == found_below(wide, group * per_mask)

    mask = mask_at(all, group * per_mask)
    proof ones_are_found(mask, wide, group * per_mask, 0)
    found += mask.count_ones()
  }

  var entries = List.filled(found, Entry { symbol: 0, length: 0 })
  var counts = List<Size>.filled(found, 0)
  var at = 0
  for group in 0..all.size / per_mask {
    start = group * per_mask
    var mask = mask_at(all, start)
    spec var from = 0
    while mask != 0 {
      invariant 0 <= from <= per_mask and marks(mask, wide, start, from)
      invariant lists(entries, counts, at, wide, start + from)
      decreases per_mask - from

      symbol = start + masks.first_set_bit(mask)

      proof more_are_found(wide, start + from, symbol)
      proof more_are_found(wide, symbol + 1, all.size)
      (entries[at].symbol, counts[at]) = (u32(symbol), all[symbol])
      mask = masks.clear_first_set_bit(mask)
      at += 1
      spec from = symbol - start + 1
    }

    proof more_are_found(wide, start + from, start + per_mask)
  }

  (entries, counts)
}

inline fn mask_at(all: [u32], start: Size) -> u64 {
  require start + per_mask <= all.size
  claim marks(result, widened(all), start, 0)

  masks.bitmask_x64(k => all[start + k] > 0)
}

// The same, for counts that may not fit in a u32.
fn occurring_in_huge_block(all: [Size]) -> (List<Entry>, List<Size>) {
  require all.size <= max_alphabet_size
  claim result.0.size == result.1.size and lists(result.0, result.1, result.0.size, all, all.size)

  var entries = List<Entry>(), counts = List<Size>()
  for symbol, count in all {
    if count > 0 {
      entries.push(Entry { symbol: u32(symbol), length: 0 })
      counts.push(count)
    }
  }

  (entries, counts)
}
