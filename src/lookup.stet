// Two-level lookup tables, which find the word at the start of some bits.
//
// The first few bits index a root table. If they begin with a whole word, its entry has the symbol.
// If not, it links to a subtable, which the next bits index. Each subtable is just large enough for
// its own longest word.

part proofs/spreading

import cursor/bits
import ./code { Code }
import ./damaged { Damaged }
import ./rules { begins }

// A root of 11 bits takes 12 KB, so it stays in the processor's nearest cache.
pub const small_root = 11
const large_root = 16

pub type RootBits = Int where 1 <= it <= large_root
type Width = u8 where it <= 32

// An entry with a `length` is a word, and its `value` is the symbol. One with `link_bits` is a
// link, and its `value` is where the subtable starts. One with neither is an unused pattern.
pub data Entry { value: u32 = 0, length: Width = 0, link_bits: Width = 0 }

pub type Table {
  internal readonly root_bits: RootBits,
  internal readonly root: List<Entry>,
  subtables: List<Entry>,
  pub readonly alphabet_size: Size,
} where root.size == 1 << root_bits
  claim are_sound(@root, @subtables.size, @alphabet_size)
  claim are_sound(@subtables, 0, @alphabet_size)

// Each word has a symbol of the alphabet, and each link's subtable is there.
spec fn are_sound(entries: [Entry], subtables_size: Int, alphabet_size: Int) -> Bool {
  every entry in entries {
    (entry.length == 0 or entry.value < alphabet_size)
      and (entry.link_bits == 0 or entry.value + (1 << entry.link_bits) <= subtables_size)
  }
}

// Builds the tables for decoding a code. Keep them for as long as you use that code.
pub fn Table.new(code: Code) -> Table {
  root_bits = root_bits_for(code)
  var root = List.filled(1 << root_bits, Entry {})
  var subtables = List.filled(add_links(edit root, root_bits, code), Entry {})
  for symbol, length in code.lengths {
    invariant are_sound(root, subtables.size, code.lengths.size)
      and are_sound(subtables, 0, code.lengths.size)
    invariant every each in 0..code.lengths.size { is_linked(root, root_bits, code, each) }

    if length == 0 { continue }
    pattern = Int(code.patterns[symbol])
    entry = Entry { value: u32(symbol), length: u8(length) }
    if length <= root_bits {
      // No link is overwritten, since this word doesn't begin a longer one.
      prove every each in 0..code.lengths.size {
        if code.lengths[each] > root_bits {
          not is_spread_to(
            pattern,
            root_bits - length,
            Int(code.patterns[each]) >> (code.lengths[each] - root_bits),
          )
        }
      } by {
        stem_is_elsewhere(pattern, length, code.patterns[each], code.lengths[each], root_bits)
      }

      proof spread_fits(pattern, length, root_bits)
      spread(edit root, pattern, root_bits - length, entry)
    } else {
      rest = length - root_bits
      prove is_linked(root, root_bits, code, symbol)
      link = root[pattern >> rest]
      proof spread_fits(pattern % (1 << rest), rest, link.link_bits)
      spread(edit subtables[link.value..], pattern % (1 << rest), link.link_bits - rest, entry)
    }
  }

  Table { root_bits, root, subtables, alphabet_size: code.lengths.size }
}

// The root is wider than usual where most lookups would otherwise take two steps, and where very
// long words would otherwise need a huge subtable.
fn root_bits_for(code: Code) -> RootBits {
  longest = max(code.longest(), 1)
  for_many_words = min(code.lengths.count(length => length > 0).bit_width(), large_root)
  max(small_root, max(for_many_words, longest.ceil_div(2)))
}

// Puts a link in the root for each start of a longer word, and returns the subtables' total size.
fn add_links(edit root: [Entry], root_bits: RootBits, code: Code) -> Size {
  proved require root.size == 1 << root_bits, every entry in root { entry == Entry {} }
  claim result <= 1 << 32 and are_sound(root, result, 0)
  claim every symbol in 0..code.lengths.size { is_linked(root, root_bits, code, symbol) }

  if code.longest() <= root_bits { return 0 }
  for symbol, length in code.lengths {
    invariant every entry in root { entry.length == 0 and entry.link_bits <= 32 - root_bits }

    if length > root_bits {
      edit link = root[Int(code.patterns[symbol]) >> (length - root_bits)]
      link.link_bits = max(link.link_bits, u8(length - root_bits))
    }
  }

  var size = 0
  for at in 0..root.size {
    invariant 0 <= size <= at * (1 << (32 - root_bits))

    invariant are_sound(root[..at], size, 0)

    prove (at + 1) * (1 << (32 - root_bits)) <= 1 << 32
    edit link = root[at]
    if link.link_bits > 0 {
      link.value = u32(size)
      size += 1 << link.link_bits
    }
  }

  size
}

// Stores an entry at every index that consists of `pattern` and then `spare_bits` more bits.
fn spread(edit entries: [Entry], pattern: Int, spare_bits: Int, entry: Entry) {
  proved require pattern >= 0, 0 <= spare_bits <= 32, (pattern + 1) << spare_bits <= entries.size
  claim every i in 0..entries.size {
    entries[i] == if is_spread_to(pattern, spare_bits, i) { entry } else { (old entries)[i] }
  }

  entries[pattern << spare_bits..(pattern + 1) << spare_bits].fill(entry)
}

// Returns the entry of the word that starts at the top bit of `window`. Its length is 0 if no word
// does.
internal inline fn Table.find(self, window: u64) -> Entry {
  entry = @root[Int(window >> (64 - @root_bits))]
  if entry.link_bits == 0 { return entry }
  @subtables[entry.value + Int((window <<% @root_bits) >> (64 - entry.link_bits))]
}

// Reads one word and returns its symbol, for a format that mixes words with other fields. A failure
// leaves the reader where it was.
pub fn Table.read(self, edit reader: bits.Reader) -> u32 fails Damaged {
  claim if succeeds { result < @alphabet_size }

  entry = @find(reader.peek())
  if entry.length == 0 { fail :unknown_word }
  reader.skip(entry.length) catch _ { fail :truncated }
  entry.value
}
