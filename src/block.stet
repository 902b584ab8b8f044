// Encodes one block, in three steps. It's planned by itself. Then it's laid out, which needs the
// previous code and gives its exact size. Then it's written. stream.stet has the format.

import ./description { Outline }
import ./lanes { lane_count }
import ./lengths { MaxLength, TooManySymbols, longest_word }
import ./lookup { Entry }
import ./packing { Packed, Packer, no_word, words_for }
import ./shared_rows { quick_lengths }
import ./symbol { AlphabetSize, Symbol, UnknownSymbol }
import ./tally { tally }

// A smaller block decodes so quickly that lanes aren't worth their seven bytes.
pub const min_count_for_lanes = 2048

pub fn start_width(count: Size) -> Int { (longest_word * count).bit_width() }

fn starts_size(count: Size) -> Size {
  if count < min_count_for_lanes { 0 } else { ((lane_count - 1) * start_width(count)).ceil_div(8) }
}

// The best code for a block, and how many bits the block's words take in it. A code is given by its
// entries, which are the symbols that have words, in rising order.
pub type Plan {
  pub readonly entries: List<Entry>,
  counts: List<Size>,
  size: Size,
  outline: Outline,
  bit_count: Size,
} where counts.size == entries.size

pub simd fn Plan.of<S: Symbol>(
  symbols: [S],
  alphabet_size: AlphabetSize,
  max_length: MaxLength,
) -> Plan fails UnknownSymbol | TooManySymbols {
  var (entries, counts) = tally(symbols, alphabet_size)
  var bit_count = 0
  for at, length in quick_lengths(counts, max_length) {
    entries[at].length = length
    bit_count += counts[at] * length
  }

  Plan { outline: Outline(entries), entries, counts, size: symbols.size, bit_count }
}

pub fn Plan.into_entries(take self) -> List<Entry> { take @entries }

pub data Layout { is_fresh: Bool, bit_count: Size, body_size: Size }

// The block's size in bytes.
pub fn Layout.size(self) -> Size { varint_size(@body_size) + @body_size }

// Follows the rule of `choose_code`.
pub fn Plan.lay_out(self, previous: [Entry]) -> Layout {
  fixed_size = varint_size(2 * @size) + starts_size(@size)
  if @cost_under(previous) is some(cost) and cost <= @bit_count + 8 * @outline.size {
    return Layout { is_fresh: false, bit_count: cost, body_size: fixed_size + cost.ceil_div(8) }
  }

  body_size = fixed_size + @outline.size + @bit_count.ceil_div(8)
  Layout { is_fresh: true, bit_count: @bit_count, body_size }
}

// Returns none if one of the block's symbols has no word in the code.
fn Plan.cost_under(self, code: [Entry]) -> Size? {
  if code.size < @entries.size { return none }
  var total = 0, place = 0
  for at, entry in @entries {
    while place < code.size and code[place].symbol < entry.symbol { place += 1 }
    if place == code.size or code[place].symbol != entry.symbol { return none }
    total += @counts[at] * code[place].length
    place += 1
  }

  total
}

// Writes the block at the start of `out`. It's a little quicker if that has eight bytes to spare.
pub fn Plan.write<S: Symbol>(
  self,
  symbols: [S],
  layout: Layout,
  previous: [Entry],
  edit out: [u8],
) {
  words = Words(if layout.is_fresh { @entries[..] } else { previous })
  var at = put_varint(edit out, 0, layout.body_size)
  at = put_varint(edit out, at, 2 * symbols.size + Int(layout.is_fresh))
  if layout.is_fresh {
    @outline.write(@entries, edit out[at..])
    at += @outline.size
  }

  words_at = at + starts_size(symbols.size)
  var packer = Packer(words_at), starts = Packer(0), done = 0
  if symbols.size >= min_count_for_lanes {
    for _ in 1..lane_count {
      lane = symbols[done..done + symbols.size / lane_count]
      words.put(lane, layout.bit_count / symbols.size, edit packer, edit out)
      starts.put(edit out[at..words_at], packer.position - 8 * words_at, start_width(symbols.size))
      done += lane.size
    }
  }

  words.put(symbols[done..], layout.bit_count / symbols.size, edit packer, edit out)
}

// A code, in the form that packs quickest. Any byte can index it.
type Words { by_symbol: List<Packed>, is_identity: Bool } where by_symbol.size >= 256

simd fn Words.new(entries: [Entry]) -> Words {
  size = max(256, Int(entries.last()?.symbol else 0) + 1)
  is_identity = size == 256 and entries.size == 256 and entries.all(entry => entry.length == 8)
  Words { by_symbol: words_for(entries, size), is_identity }
}

// With a constant for the size, a u8 needs no test.
inline fn word_of_byte(words: [Packed], number: u32) -> Packed {
  if number < 256 { words[number] } else { no_word }
}

// Joins as many words for each store as will nearly always fit.
simd fn Words.put<S: Symbol>(
  self,
  symbols: [S],
  mean_length: Int,
  edit packer: Packer,
  edit out: [u8],
) {
  if @is_identity { return packer.put_bytes(edit out, symbols) }

  // A local copy stays in registers.
  var local = packer
  words = @by_symbol[..]
  {
    if words.size == 256 and mean_length < 5 {
      local.put_words(edit out, symbols, 8, number => word_of_byte(words, number))
    } else if words.size == 256 {
      local.put_words(edit out, symbols, 6, number => word_of_byte(words, number))
    } else if mean_length < 9 {
      local.put_words(edit out, symbols, 5, number => words.get(number) else no_word)
    } else {
      local.put_words(edit out, symbols, 3, number => words.get(number) else no_word)
    }
  } catch UnknownSymbol(_) {
    panic("the chosen code covers every symbol that was counted")
  }

  packer = local
}

fn varint_size(number: Int) -> Size { max(number.bit_width().ceil_div(7), 1) }

// Writes LEB128, and returns where it ends.
fn put_varint(edit out: [u8], start: Size, number: Int) -> Size {
  var at = start, rest = number
  while rest >= 0x80 {
    out[at] = u8(rest % 0x80 + 0x80)
    (at, rest) = (at + 1, rest / 0x80)
  }

  out[at] = u8(rest)
  at + 1
}
