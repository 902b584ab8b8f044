// Turns symbols into bits. Each byte is filled from its highest bit down.

must only panic explicitly

part proofs/packing

import cursor/bits as bit_cursor { bit_at }
import ./code { Code, canonical_word_fits, end_of, ends_fit_if_there_is_room, words_of }
import ./entries {
  code_has_entries, each_entry_is_found, entries_in, has_words, is_code, length_for, lengths_of,
  numbers_of, pattern_at, place_of,
}
import ./lengths { Length, longest_word }
import ./lookup { Entry, entries_of }
import ./spelling {
  at_top, field, has_bits, is_identity, is_packed, pattern_fits, pattern_for, spelled,
  spelling_joins, starts_with_bits, word_bits,
}
import ./symbol { Symbol, UnknownSymbol }

// The most bits that one 64-bit store can add to a byte that's partly full.
pub const max_put = 56

pub type PutLength = Int where 0 <= it <= max_put

// A word in one number, with its pattern at the top and its length in the lowest byte.
pub type Packed = u64

// Stands for the word of a symbol that has none. It's too long to be put, even by itself.
pub const no_word: Packed = 63

pub inline fn packed(pattern: u32, length: Length) -> Packed {
  (u64(pattern) << 32 <<% (32 - length)) | u64(length)
}

pub inline fn length_of(word: Packed) -> Int { Int(word & 63) }

pub inline fn pattern_of(word: Packed) -> u64 { word & ~63 }

pub spec fn placed(pattern: Int, length: Int) -> Packed {
  at_top(pattern, length) | u64.wrap(length)
}

// A symbol's word in a code.
pub spec fn word_for(code: [Entry], number: Int) -> Packed {
  if place_of(code, number) < 0 { return no_word }
  placed(pattern_for(code, number), length_for(code, number))
}

// Writes bits from the start of a slice. It may zero up to eight bytes past them, where there are
// any.
pub type Packer {
  pub readonly position: Size = 0,
  pending: u64 = 0,  // The bits of the byte that's partly full, at the top.
  pub readonly written: ProofOnly<List<Bool>> = proof_only([]),
}
  claim @position == @written.size
    and has_at_top(@pending, @written[@position - @position % 8..], 64)

pub inline fn Packer.new() -> Packer {
  claim result.written == []

  Packer {}
}

// How many bytes it has come to, with the padding.
pub inline fn Packer.size(self) -> Size { (@position + 7) >> 3 }

// Writes the top `length` bits of `bits`, whose others have to be zeros.
pub inline fn Packer.put_top(
  edit self,
  edit out: [u8],
  bits: u64,
  length: PutLength,
  spelling: ProofOnly<List<Bool>>,
) {
  proved require starts_with_bits(out, @written),
    spelling.size == length,
    has_at_top(bits, spelling, 64)
  claim @written == old @written + spelling and starts_with_bits(out, @written)

  (at, filled) = (@position >> 3, @position & 7)
  merged = @pending | (bits >> filled)
  spec all = @written + spelling
  proof {
    shifts_move_bits(bits, filled)
    or_joins_bits(@pending, bits >> filled)
  }

  prove has_at_top(merged, all[8 * at..], 64)
  if at <= out.size - 8 {
    store(edit out, at, merged)
  } else {
    store_end(edit out, at, merged, filled + length)
  }

  proof {
    store_leaves_bits(old out, out, at, merged)
    shifts_move_bits(merged, (filled + length) & 56)
  }

  @pending = merged <<% ((filled + length) & 56)
  @position += length
  @written = proof_only(all)
}

inline fn store(edit out: [u8], at: Size, bits: u64) {
  require at <= out.size - 8
  claim is_stored(old out, out, at, bits)

  out.store_be64(at, bits)
}

fn store_end(edit out: [u8], at: Size, bits: u64, length: Int) {
  proved require at <= out.size
  claim is_stored(old out, out, at, bits) and length <= 8 * (out.size - at)

  if length > 8 * (out.size - at) { panic("there's room for what was planned") }
  for k in 0..min(out.size - at, 8) { out[at + k] = u8.wrap(bits >> (56 - 8 * k)) }
}

// Writes the lowest `length` bits of a number.
pub inline fn Packer.put(edit self, edit out: [u8], number: Int, length: PutLength) {
  proved require starts_with_bits(out, @written)
  claim @written == old @written + field(number, length) and starts_with_bits(out, @written)

  bits = u64.wrap(number) <<% (63 - length) <<% 1
  prove bits == at_top(number, length)
  proof field_is_at_top(number, length)
  @put_top(edit out, bits, length, proof_only(field(number, length)))
}

// Writes a symbol's word, or returns false if it has none.
pub inline fn Packer.put_word(
  edit self,
  edit out: [u8],
  word: Packed,
  code: ProofOnly<List<Entry>>,
  number: Int,
) -> Bool {
  proved require starts_with_bits(out, @written), is_code(code), word == word_for(code, number)
  claim result == (place_of(code, number) >= 0)
  claim if result {
    @written == old @written + word_bits(code, number) and starts_with_bits(out, @written)
  }

  proof word_has_bits(code, number)
  if length_of(word) > max_put { return false }
  @put_top(edit out, pattern_of(word), length_of(word), proof_only(word_bits(code, number)))
  true
}

// Writes each symbol's word. It joins `per_put` words for each store, if they fit.
pub inline fn Packer.put_words<S: Symbol>(
  edit self,
  edit out: [u8],
  symbols: [S],
  per_put: Int,
  code: ProofOnly<List<Entry>>,
  word_of: fn(u32) -> Packed,
) fails UnknownSymbol {
  spec numbers = numbers_of(symbols)
  proved require 2 <= per_put <= 8, starts_with_bits(out, @written), is_code(code)
  proved require every number: u32 { word_of(number) == word_for(code, number) }
  claim succeeds == has_words(code, numbers)
  claim if succeeds {
    @written == old @written + spelled(code, numbers) and starts_with_bits(out, @written)
  }

  var next = 0
  while next < symbols.size {
    // The bits so far are the words of the symbols so far, however they were joined.
    invariant @written == old @written + spelled(code, numbers[..next])
    decreases symbols.size - next

    while next + per_put <= symbols.size and @position >> 3 <= out.size - 8 {
      decreases symbols.size - next

      (bits, length) = join_words(symbols[next..next + per_put], per_put, code, word_of)
      if length > max_put { break }
      prove numbers_of(symbols[next..next + per_put]) == numbers[next..next + per_put]
      proof spelling_joins(code, numbers, 0, next, next + per_put)
      @put_top(edit out, bits, length, proof_only(spelled(code, numbers[next..next + per_put])))
      next += per_put
    }

    end = min(next + per_put, symbols.size)
    for at in next..end {
      invariant has_words(code, numbers[..at]) and starts_with_bits(out, @written)
      invariant @written == old @written + spelled(code, numbers[..at])

      number = symbols[at].number()

      if not @put_word(edit out, word_of(number), code, number) { fail UnknownSymbol { number } }
    }

    next = end
  }
}

// Returns the symbols' words and their length, which is over `max_put` if they aren't all there.
inline fn join_words<S: Symbol>(
  symbols: [S],
  count: Int,
  code: ProofOnly<List<Entry>>,
  word_of: fn(u32) -> Packed,
) -> (u64, Size) {
  spec numbers = numbers_of(symbols)
  proved require 2 <= count <= 8, count == symbols.size, is_code(code)
  proved require every number: u32 { word_of(number) == word_for(code, number) }
  claim if result.1 <= max_put {
    has_words(code, numbers)
      and result.1 == spelled(code, numbers).size
      and has_at_top(result.0, spelled(code, numbers), 64)
  }

  // Going backward, each word pushes the later ones down. The lengths that go with them stay in
  // the lowest six bits, which no pattern reaches.
  var bits = word_of(symbols[count - 1].number()), total = bits
  proof joining_starts(code, numbers)
  if count > 7 { push_front(edit bits, edit total, symbols, 6, code, word_of) }
  if count > 6 { push_front(edit bits, edit total, symbols, 5, code, word_of) }
  if count > 5 { push_front(edit bits, edit total, symbols, 4, code, word_of) }
  if count > 4 { push_front(edit bits, edit total, symbols, 3, code, word_of) }
  if count > 3 { push_front(edit bits, edit total, symbols, 2, code, word_of) }
  if count > 2 { push_front(edit bits, edit total, symbols, 1, code, word_of) }
  push_front(edit bits, edit total, symbols, 0, code, word_of)
  proof pattern_has_no_length(bits)

  (pattern_of(bits), u32.wrap(total))
}

// The low half of `total` adds up the lengths, and its high half is ignored.
inline fn push_front<S: Symbol>(
  edit bits: u64,
  edit total: u64,
  symbols: [S],
  at: Size,
  code: ProofOnly<List<Entry>>,
  word_of: fn(u32) -> Packed,
) {
  spec numbers = numbers_of(symbols)
  proved require at < symbols.size <= 8,
    is_code(code),
    is_joined(bits, total, code, numbers[at + 1..])
  proved require every number: u32 { word_of(number) == word_for(code, number) }
  claim is_joined(bits, total, code, numbers[at..])

  word = word_of(symbols[at].number())
  proof joining_goes_on(bits, total, code, numbers, at)
  bits = (bits >> length_of(word)) | word
  total +%= word
}

// The same as `put_words`, at a whole byte, for a code in which each byte is its own word.
pub inline fn Packer.put_bytes<S: Symbol>(
  edit self,
  edit out: [u8],
  symbols: [S],
  code: ProofOnly<List<Entry>>,
) {
  spec numbers = numbers_of(symbols)
  proved require starts_with_bits(out, @written), @position % 8 == 0, is_identity(code)
  claim @written == old @written + spelled(code, numbers) and starts_with_bits(out, @written)
  claim @position % 8 == 0

  start = @position >> 3
  if symbols.size > out.size - start { panic("there's room for what was planned") }
  edit bytes = out[start..][..symbols.size]
  for at, symbol in symbols {
    bytes[at] =
      u8.of(symbol.number()) else panic("the chosen code covers every symbol that was counted")
  }

  proof bytes_are_spelled(code, numbers, out, start, symbols.size)
  @position += 8 * symbols.size
  @written = proof_only(@written + spelled(code, numbers))
}

// Returns the canonical words of a code, indexed by symbol.
pub inline fn words_for(entries: [Entry], size: Size) -> List<Packed> {
  proved require is_code(entries), every entry in entries { entry.symbol < size }
  claim result.size == size
    and every number in 0..size { result[number] == word_for(entries, number) }

  spec lengths = lengths_of(entries)
  var counts = [0; longest_word + 1], longest = 0
  for at, entry in entries {
    invariant every length in 0..longest_word + 1 {
      counts[length] == words_of(lengths, length, at)
    }

    invariant 0 <= longest <= longest_word and every i in 0..at { lengths[i] <= longest }

    counts[entry.length] += 1
    longest = max(longest, entry.length)
  }

  // The last word's successor would be 2^64.
  var next = [Packed(0); longest_word + 1], start = u64(0)
  for length in 1..longest + 1 {
    invariant start == at_top(end_of(lengths, length - 1), length - 1)
    invariant every each in 1..length { next[each] == placed(2 * end_of(lengths, each - 1), each) }

    proof ends_fit_if_there_is_room(lengths, length)

    proof next_length_follows(end_of(lengths, length - 1), counts[length], length)
    next[length] = start | u64(length)
    start +%= u64(counts[length]) <<% (64 - length)
  }

  proof each_entry_is_found(entries)
  var words = List.filled(size, no_word)
  for at, entry in entries {
    invariant every each in 1..longest + 1 {
      next[each] == placed(2 * end_of(lengths, each - 1) + words_of(lengths, each, at), each)
    }

    invariant every number in 0..size {
      words[number]
        == if place_of(entries, number) < at { word_for(entries, number) } else { no_word }
    }

    proof {
      canonical_word_fits(lengths, at)
      next_word_follows(pattern_at(entries, at), entry.length)
    }

    words[entry.symbol] = next[entry.length]
    next[entry.length] +%= (u64(1) << 63 >> entry.length) <<% 1
  }

  words
}

// Returns just the symbols' words, padded with zeros to a whole byte.
pub simd fn pack<S: Symbol>(code: Code, symbols: [S]) -> List<u8> fails UnknownSymbol {
  spec entries = entries_in(code.lengths)
  claim succeeds == has_words(entries, numbers_of(symbols))
  claim if succeeds { is_packed(result, spelled(entries, numbers_of(symbols))) }

  proof code_has_entries(code)
  if symbols.size < code.lengths.size {
    prove every number: u32 { word_in(code, number) == word_for(entries, number) } by {
      code_has_word(code, number)
    }

    return pack_with(symbols, proof_only(entries), number => word_in(code, number))
  }

  words = words_for(entries_of(code), code.lengths.size)
  pack_with(symbols, proof_only(entries), number => words.get(number) else no_word)
}

inline fn word_in(code: Code, number: u32) -> Packed {
  word = code.word(number) else return no_word
  packed(word.pattern, word.length)
}

// How many symbols are written between checks for room.
const batch_size = 1024

inline fn pack_with<S: Symbol>(
  symbols: [S],
  code: ProofOnly<List<Entry>>,
  word_of: fn(u32) -> Packed,
) -> List<u8> fails UnknownSymbol {
  spec numbers = numbers_of(symbols)
  proved require is_code(code), every number: u32 { word_of(number) == word_for(code, number) }
  claim succeeds == has_words(code, numbers)
  claim if succeeds { is_packed(result, spelled(code, numbers)) }

  var out = List<u8>(), packer = Packer(), done = 0
  while done < symbols.size {
    invariant packer.written == spelled(code, numbers[..done])
      and starts_with_bits(out, packer.written)
    decreases symbols.size - done

    batch = symbols[done..].first_items(batch_size)
    out.grow_to(packer.size() + 4 * batch.size + 8, 0)
    prove numbers_of(batch) == numbers[done..done + batch.size]
    proof spelling_joins(code, numbers, 0, done, done + batch.size)
    packer.put_words(edit out, batch, 4, code, word_of)
    done += batch.size
  }

  out.truncate(packer.size())
  out
}
