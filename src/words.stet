// Finds a code's words by their symbols, and writes a block's worth of them.

must only panic explicitly

import ./entries { is_code, numbers_of }
import ./format { min_count_for_lanes, start_width }
import ./lanes { lane_count }
import ./lookup { Entry }
import ./packing { Packed, Packer, no_word, word_for, words_for }
import ./sparse { SparseWords, is_sparse, suits_list }
import ./spelling {
  bytes_are_their_own_words, is_identity, spelled, spelling_joins, starts_with_bits,
}
import ./streamed { is_written, start_fields }
import ./symbol { Symbol, UnknownSymbol }

// How a symbol's word is found.
type Index = by_symbol(List<Packed>) | by_search(SparseWords)

// A code, in the form that packs quickest.
pub type Words { index: Index, is_identity: Bool, pub readonly code: ProofOnly<List<Entry>> }
  claim is_code(@code) and (not @is_identity or is_identity(@code))
  claim match @index {
    :by_symbol(words) => every number: u32 {
      (words.get(number) else no_word) == word_for(@code, number)
    }
    :by_search(sparse) => sparse.entries == @code
  }

// They're in the form that suits a block of `count` symbols, but will do for any.
pub simd fn Words.new(entries: [Entry], count: Size) -> Words {
  proved require is_code(entries)
  claim result.code == entries

  size = index_size(entries)
  is_plain = size == 256 and entries.size == 256 and entries.all(entry => entry.length == 8)
  proof if is_plain { bytes_are_their_own_words(entries) }
  index: Index = if suits_list(size, count) {
    :by_symbol(words_for(entries, size))
  } else {
    :by_search(SparseWords(entries, is_guided: not is_sparse(size, count)))
  }

  Words { index, is_identity: is_plain, code: proof_only(entries) }
}

// How long a list has to be, to find the code's words by symbol.
inline fn index_size(entries: [Entry]) -> Size { max(256, Int(entries.last()?.symbol else 0) + 1) }

// They're searched, and a block of `count` symbols is long enough to repay a list or a guide.
pub fn Words.are_slow_for(self, count: Size) -> Bool {
  :by_search(sparse) = @index else return false
  size = index_size(sparse.entries)
  if sparse.is_guided() { suits_list(size, count) } else { not is_sparse(size, count) }
}

// Writes the words, and where each lane's start if there are lanes.
pub inline fn Words.put_lanes<S: Symbol>(
  self,
  symbols: [S],
  mean_length: Int,
  edit head: [u8],
  edit out: [u8],
) {
  spec numbers = numbers_of(symbols)
  claim is_written(head, out, @code, numbers)

  var packer = Packer(), starts = Packer(), done = 0
  if symbols.size >= min_count_for_lanes {
    for lane in 1..lane_count {
      invariant done == (lane - 1) * (symbols.size / lane_count) and @can_go_on(packer, out)
      invariant starts_with_bits(head, starts.written)
        and starts.written == start_fields(@code, numbers, lane - 1)
      invariant packer.written == spelled(@code, numbers[..done])

      share = symbols[done..done + symbols.size / lane_count]
      @put(share, mean_length, edit packer, edit out)
      prove numbers_of(share) == numbers[done..done + share.size]
      proof spelling_joins(@code, numbers, 0, done, done + share.size)
      starts.put(edit head, packer.position, start_width(symbols.size))
      done += share.size
    }
  }

  prove numbers_of(symbols[done..]) == numbers[done..]
  proof spelling_joins(@code, numbers, 0, done, symbols.size)
  @put(symbols[done..], mean_length, edit packer, edit out)
}

spec fn Words.can_go_on(self, packer: Packer, out: [u8]) -> Bool {
  starts_with_bits(out, packer.written) and (not @is_identity or packer.position % 8 == 0)
}

// With a constant for the size, a u8 needs no test.
inline fn word_of_byte(words: [Packed], number: u32) -> Packed {
  if number < 256 { words[number] } else { no_word }
}

// Joins as many words for each store as will nearly always fit.
simd fn Words.put<S: Symbol>(
  self,
  symbols: [S],
  mean_length: Int,
  edit packer: Packer,
  edit out: [u8],
) {
  proved require @can_go_on(packer, out)
  claim @can_go_on(packer, out)
    and packer.written == old packer.written + spelled(@code, numbers_of(symbols))

  if @is_identity { return packer.put_bytes(edit out, symbols, @code) }

  // A local copy stays in registers.
  var local = packer
  {
    match @index {
      :by_symbol(words) => if words.size == 256 and mean_length < 5 {
        local.put_words(edit out, symbols, 8, @code, number => word_of_byte(words, number))
      } else if words.size == 256 {
        local.put_words(edit out, symbols, 6, @code, number => word_of_byte(words, number))
      } else if mean_length < 9 {
        local.put_words(edit out, symbols, 5, @code, number => words.get(number) else no_word)
      } else {
        local.put_words(edit out, symbols, 3, @code, number => words.get(number) else no_word)
      }
      :by_search(sparse) =>
        local.put_words(edit out, symbols, 3, @code, number => sparse.find(number))
    }
  } catch UnknownSymbol(_) {
    panic("the chosen code covers every symbol that was counted")
  }

  packer = local
}
