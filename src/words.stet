// Finds a code's words by their symbols, and writes a block's worth of them.

must only panic explicitly

import ./entries { is_code, numbers_of }
import ./format { min_count_for_lanes, start_width }
import ./lanes { lane_count }
import ./lookup { Entry }
import ./packing { Packed, Packer, no_word, word_for, words_for }
import ./sparse { Guide, SparseWords, is_sparse, suits_list }
import ./spelling {
  bytes_are_their_own_words, is_identity, spelled, spelling_joins, starts_with_bits,
}
import ./streamed { is_written, start_fields }
import ./symbol { Symbol, UnknownSymbol }

// The ways to find a symbol's word. Each is quicker than the one before, but takes longer to set up
// and needs more memory.
type Way = by_search | by_guide | by_list

// The quickest way that a block of `count` symbols repays.
inline fn way_for(entries: [Entry], count: Size) -> Way {
  size = list_size(entries)
  if suits_list(size, count) {
    :by_list
  } else if is_sparse(size, count) {
    :by_search
  } else {
    :by_guide
  }
}

// How long a list has to be, to find the code's words by symbol.
inline fn list_size(entries: [Entry]) -> Size { max(256, Int(entries.last()?.symbol else 0) + 1) }

// What each way needs.
type Index = by_search(SparseWords) | by_guide(SparseWords, Guide) | by_list(List<Packed>)

// A code, in the form that packs quickest.
pub type Words { index: Index, is_identity: Bool, pub readonly code: ProofOnly<List<Entry>> }
  claim is_code(@code) and (not @is_identity or is_identity(@code))
  claim match @index {
    :by_search(sparse) | :by_guide(sparse, _) => sparse.entries == @code
    :by_list(words) => every number: u32 {
      (words.get(number) else no_word) == word_for(@code, number)
    }
  }

// They're in the form that suits a block of `count` symbols, but will do for any.
pub simd fn Words.new(entries: [Entry], count: Size) -> Words {
  proved require is_code(entries)
  claim result.code == entries

  size = list_size(entries)
  is_plain = size == 256 and entries.size == 256 and entries.all(entry => entry.length == 8)
  proof if is_plain { bytes_are_their_own_words(entries) }
  index: Index = match way_for(entries, count) {
    :by_search => :by_search(SparseWords(entries))
    :by_guide => :by_guide(SparseWords(entries), Guide(entries))
    :by_list => :by_list(words_for(entries, size))
  }

  Words { index, is_identity: is_plain, code: proof_only(entries) }
}

// A block of `count` symbols is long enough to repay a quicker way than theirs.
pub fn Words.are_slow_for(self, count: Size) -> Bool {
  match @index {
    :by_search(sparse) => way_for(sparse.entries, count) is :by_guide | :by_list
    :by_guide(sparse, _) => way_for(sparse.entries, count) is :by_list
    :by_list(_) => false
  }
}

// Writes the words, and where each lane's start if there are lanes.
pub inline fn Words.put_lanes<S: Symbol>(
  self,
  symbols: [S],
  mean_length: Int,
  edit head: [u8],
  edit out: [u8],
) {
  spec numbers = numbers_of(symbols)
  claim is_written(head, out, @code, numbers)

  var packer = Packer(), starts = Packer(), done = 0
  if symbols.size >= min_count_for_lanes {
    for lane in 1..lane_count {
      invariant done == (lane - 1) * (symbols.size / lane_count) and @can_go_on(packer, out)
      invariant starts_with_bits(head, starts.written)
        and starts.written == start_fields(@code, numbers, lane - 1)
      invariant packer.written == spelled(@code, numbers[..done])

      share = symbols[done..done + symbols.size / lane_count]
      @put(share, mean_length, edit packer, edit out)
      prove numbers_of(share) == numbers[done..done + share.size]
      proof spelling_joins(@code, numbers, 0, done, done + share.size)
      starts.put(edit head, packer.position, start_width(symbols.size))
      done += share.size
    }
  }

  prove numbers_of(symbols[done..]) == numbers[done..]
  proof spelling_joins(@code, numbers, 0, done, symbols.size)
  @put(symbols[done..], mean_length, edit packer, edit out)
}

spec fn Words.can_go_on(self, packer: Packer, out: [u8]) -> Bool {
  starts_with_bits(out, packer.written) and (not @is_identity or packer.position % 8 == 0)
}

// With a constant for the size, a u8 needs no test.
inline fn word_of_byte(words: [Packed], number: u32) -> Packed {
  if number < 256 { words[number] } else { no_word }
}

// Joins as many words for each store as will nearly always fit.
simd fn Words.put<S: Symbol>(
  self,
  symbols: [S],
  mean_length: Int,
  edit packer: Packer,
  edit out: [u8],
) {
  proved require @can_go_on(packer, out)
  claim @can_go_on(packer, out)
    and packer.written == old packer.written + spelled(@code, numbers_of(symbols))

  if @is_identity { return packer.put_bytes(edit out, symbols, @code) }

  // A local copy stays in registers.
  var local = packer
  {
    match @index {
      :by_search(sparse) =>
        local.put_words(edit out, symbols, 3, @code, number => sparse.search(number))
      :by_guide(sparse, guide) =>
        local.put_words(edit out, symbols, 3, @code, number => sparse.find(number, guide))
      :by_list(words) => if words.size == 256 and mean_length < 5 {
        local.put_words(edit out, symbols, 8, @code, number => word_of_byte(words, number))
      } else if words.size == 256 {
        local.put_words(edit out, symbols, 6, @code, number => word_of_byte(words, number))
      } else if mean_length < 9 {
        local.put_words(edit out, symbols, 5, @code, number => words.get(number) else no_word)
      } else {
        local.put_words(edit out, symbols, 3, @code, number => words.get(number) else no_word)
      }
    }
  } catch UnknownSymbol(_) {
    panic("the chosen code covers every symbol that was counted")
  }

  packer = local
}
