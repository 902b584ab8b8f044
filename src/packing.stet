// Turns symbols into bits. Each byte is filled from its highest bit down.

import ./code { Code }
import ./lookup { Entry, entries_of }
import ./lengths { Length, longest_word }
import ./symbol { Symbol, UnknownSymbol }

// The most bits that one 64-bit store can add to a byte that's partly full.
pub const max_put = 56

pub type PutLength = Int where 0 <= it <= max_put

// A word in one number, with its pattern at the top and its length in the lowest byte.
pub type Packed = u64

// Stands for the word of a symbol that has none. It's too long to be put, even by itself.
pub const no_word: Packed = 63

pub inline fn packed(pattern: u32, length: Length) -> Packed {
  (u64(pattern) << 32 <<% (32 - length)) | u64(length)
}

pub inline fn length_of(word: Packed) -> Int { Int(word & 63) }

pub inline fn pattern_of(word: Packed) -> u64 { word & ~63 }

// Writes bits over a slice. It may zero up to eight bytes past them, where the slice has any.
pub type Packer {
  pub readonly position: Size,
  pending: u64 = 0,  // The bits of the byte that's partly full, at the top.
}

// Starts at a whole byte.
pub inline fn Packer.new(byte: Size) -> Packer { Packer { position: 8 * byte } }

// How many bytes it has come to, with the padding.
pub inline fn Packer.size(self) -> Size { (@position + 7) >> 3 }

// Writes the top `length` bits of `bits`, whose others have to be zeros.
pub inline fn Packer.put_top(edit self, edit out: [u8], bits: u64, length: PutLength) {
  (at, filled) = (@position >> 3, @position & 7)
  merged = @pending | (bits >> filled)
  if at <= out.size - 8 { out.store_be64(at, merged) } else { store_end(edit out, at, merged) }
  @pending = merged <<% ((filled + length) & 56)
  @position += length
}

fn store_end(edit out: [u8], at: Size, bits: u64) {
  for k in 0..min(out.size - at, 8) { out[at + k] = bits.be_bytes()[k] }
}

// Writes the lowest `length` bits of a number.
pub inline fn Packer.put(edit self, edit out: [u8], number: Int, length: PutLength) {
  @put_top(edit out, u64.wrap(number) <<% (63 - length) <<% 1, length)
}

pub inline fn Packer.put_word(edit self, edit out: [u8], word: Packed) {
  @put_top(edit out, pattern_of(word), length_of(word))
}

// Writes each symbol's word. It joins `per_put` words for each store, if they fit.
pub inline fn Packer.put_words<S: Symbol>(
  edit self,
  edit out: [u8],
  symbols: [S],
  per_put: Int,
  word_of: fn(u32) -> Packed,
) fails UnknownSymbol {
  var next = 0
  while next < symbols.size {
    while next + per_put <= symbols.size and @position >> 3 <= out.size - 8 {
      // Going backward, each word pushes the later ones down. The lengths that go with them stay in
      // the lowest six bits, which no pattern reaches.
      var bits = word_of(symbols[next + per_put - 1].number()), total = bits
      if per_put > 7 {
        push_front(edit bits, edit total, word_of(symbols[next + 6].number()))
      }

      if per_put > 6 {
        push_front(edit bits, edit total, word_of(symbols[next + 5].number()))
      }

      if per_put > 5 {
        push_front(edit bits, edit total, word_of(symbols[next + 4].number()))
      }

      if per_put > 4 {
        push_front(edit bits, edit total, word_of(symbols[next + 3].number()))
      }

      if per_put > 3 {
        push_front(edit bits, edit total, word_of(symbols[next + 2].number()))
      }

      if per_put > 2 {
        push_front(edit bits, edit total, word_of(symbols[next + 1].number()))
      }

      push_front(edit bits, edit total, word_of(symbols[next].number()))
      length = Int(u32.wrap(total))
      if length > max_put { break }
      @put_top(edit out, pattern_of(bits), length)
      next += per_put
    }

    for symbol in symbols[next..].first_items(per_put) {
      word = word_of(symbol.number())
      if length_of(word) > max_put { fail UnknownSymbol { number: symbol.number() } }
      @put_word(edit out, word)
      next += 1
    }
  }
}

// The same, at a whole byte, for a code in which each symbol is its own word of eight bits.
pub inline fn Packer.put_bytes<S: Symbol>(edit self, edit out: [u8], symbols: [S]) {
  edit bytes = out[@position >> 3..][..symbols.size]
  for at, symbol in symbols { bytes[at] = u8(symbol.number()) }
  @position += 8 * symbols.size
}

// The low half of `total` adds up the lengths, and its high half is ignored.
inline fn push_front(edit bits: u64, edit total: u64, word: Packed) {
  bits = (bits >> length_of(word)) | word
  total +%= word
}

// Returns the canonical words of these symbols, which are in rising order, indexed by symbol.
pub inline fn words_for(entries: [Entry], size: Size) -> List<Packed> {
  var counts = [0; longest_word + 1], longest = 0
  for entry in entries {
    counts[entry.length] += 1
    longest = max(longest, entry.length)
  }

  // The last word's successor would be 2^64.
  var next = [Packed(0); longest_word + 1], start = u64(0)
  for length in 1..longest + 1 {
    next[length] = start | u64(length)
    start +%= u64(counts[length]) <<% (64 - length)
  }

  var words = List.filled(size, no_word)
  for entry in entries {
    words[entry.symbol] = next[entry.length]
    next[entry.length] +%= (u64(1) << 63 >> entry.length) <<% 1
  }

  words
}

// Returns just the symbols' words, padded with zeros to a whole byte.
pub simd fn pack<S: Symbol>(code: Code, symbols: [S]) -> List<u8> fails UnknownSymbol {
  if symbols.size < code.lengths.size {
    return pack_with(
      symbols,
      number => code.word(number).map(word => packed(word.pattern, word.length)) else no_word,
    )
  }

  words = words_for(entries_of(code), code.lengths.size)
  pack_with(symbols, number => words.get(number) else no_word)
}

// How many symbols are written between checks for room.
const batch_size = 1024

inline fn pack_with<S: Symbol>(symbols: [S], word_of: fn(u32) -> Packed) -> List<u8>
    fails UnknownSymbol {
  var out = List<u8>(), packer = Packer(0)
  for batch in symbols.chunks(batch_size) {
    out.grow_to(packer.size() + 4 * batch.size + 8, 0)
    packer.put_words(edit out, batch, 4, word_of)
  }

  out.truncate(packer.size())
  out
}
