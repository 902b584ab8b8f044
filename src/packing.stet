// Turns symbols into bits. Each byte is filled from its highest bit down.

import ./code { Code, Word }
import ./symbol { Symbol, UnknownSymbol }

// The most bits that one 64-bit store can add to a byte that's partly full.
const max_put = 56

// How many symbols are written between checks for room.
const batch_size = 1024

// The first `bit_count` bits of `buffer` are words, and the rest are zeros.
pub type Packer { buffer: List<u8> = [], pub readonly bit_count: Size = 0 }

pub fn Packer.new() -> Packer { Packer {} }

// Appends the word of each symbol.
pub fn Packer.add<S: Symbol>(edit self, code: Code, symbols: [S]) fails UnknownSymbol {
  for batch in symbols.chunks(batch_size) {
    @buffer.grow_to(@bit_count / 8 + 4 * batch.size + 8, 0)
    @bit_count = write_words(code, batch, edit @buffer, @bit_count)
  }
}

// Returns the words, padded with zeros to a whole byte.
pub fn Packer.finish(take self) -> List<u8> {
  size = @bit_count.ceil_div(8)
  var bytes = take @buffer
  bytes.truncate(size)
  bytes
}

// Writes words from the bit at `start`, and returns where they end. Four words usually fit in one
// store, and can be joined without waiting for the words before them.
simd fn write_words<S: Symbol>(code: Code, symbols: [S], edit out: [u8], start: Size) -> Size
    fails UnknownSymbol {
  require start / 8 + 4 * symbols.size + 8 <= out.size

  var position = start, recent = u64(out[start / 8]) >> (8 - start % 8)
  var at = 0
  while at < symbols.size {
    invariant position <= start + 32 * at

    if at + 4 <= symbols.size {
      (first, first_length) = join_two(code, symbols[at], symbols[at + 1])
      (second, second_length) = join_two(code, symbols[at + 2], symbols[at + 3])
      length = first_length + second_length
      if length <= max_put {
        put(edit out, edit position, edit recent, (first <<% second_length) | second, length)
        at += 4
        continue
      }
    }

    word = word_of(code, symbols[at])
    put(edit out, edit position, edit recent, word.pattern, word.length)
    at += 1
  }

  position
}

inline fn join_two<S: Symbol>(code: Code, a: S, b: S) -> (u64, Int) fails UnknownSymbol {
  (first, second) = (word_of(code, a), word_of(code, b))
  ((u64(first.pattern) << second.length) | u64(second.pattern), first.length + second.length)
}

inline fn word_of<S: Symbol>(code: Code, symbol: S) -> Word fails UnknownSymbol {
  number = symbol.number()
  code.word(number) else fail UnknownSymbol { number }
}

// `recent` holds the last bits that were written, so a partly full byte is stored again whole, and
// older bits fall off its top.
inline fn put(edit out: [u8], edit position: Size, edit recent: u64, pattern: u64, length: Int) {
  recent = (recent <<% length) | pattern
  out.store_be64(position / 8, recent <<% (64 - position % 8 - length))
  position += length
}
