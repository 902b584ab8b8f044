// Encodes one block, in three steps. It's planned by itself. Then it's laid out, which needs the
// previous code and gives its exact size. Then it's written. format.stet has the format.

must only panic explicitly

import leb128
import ./description { Outline }
import ./entries {
  are_rising, best_for_the_tally_is_best, bits_are_total, bits_of, counted_if_it_occurs, has_words,
  is_best_code, is_code, is_rival, is_tally, length_for, lengths_of, numbers_of, place_of,
  rival_has_enough_words, tally_adds_up, tally_keeps_cover, tally_keeps_totals, weighed,
}
import ./format { id_size, starts_size }
import ./frames { max_body_size }
import ./lengths { MaxLength, TooManySymbols, longest_word }
import ./limits { Limits }
import ./lookup { Entry }
import ./preset { Preset }
import ./presets { Prepared, Presets }
import ./rules { as_ints, bits_for }
import ./shared_rows { quick_lengths }
import ./sparse { is_sparse }
import ./spelling { spelled, start_is_kept }
import ./streamed { block_reads_back, body_reads_back, fits, is_block_for, preset_with }
import ./symbol { AlphabetSize, Symbol, UnknownSymbol }
import ./tally { tally }
import ./words { Words }

// The best code for a block, and how many bits the block's words take in it. A code is given by its
// entries, which are the symbols that have words, in rising order.
pub type Plan {
  pub readonly entries: List<Entry>,
  counts: List<Size>,
  size: Size,
  pub readonly outline: Outline,
  pub readonly bit_count: Size,
  pub readonly numbers: ProofOnly<List<u32>>,  // The block's symbols.
} where counts.size == entries.size
  claim is_tally(@entries, @counts, @numbers) and @size == @numbers.size and @size <= 1 << 48
  claim is_code(@entries) and @outline.is_for(@entries) and @outline.size <= 11 * @entries.size + 23
  claim @bit_count == bits_of(@entries, @numbers)

pub simd fn Plan.of<S: Symbol>(
  symbols: [S],
  alphabet_size: AlphabetSize,
  max_length: MaxLength,
) -> Plan fails UnknownSymbol | TooManySymbols {
  spec numbers = numbers_of(symbols)
  claim if succeeds {
    result.numbers == numbers and is_best_code(result.entries, numbers, max_length)
  }

  claim if succeeds {
    every entry in result.entries { entry.symbol < alphabet_size }
  }

  // A block is only refused if a symbol is outside the alphabet, or no code within the cap will do.
  claim if fails {
    (any number in numbers { number >= alphabet_size })
      or every rival: List<Int> { not is_rival(rival, numbers, max_length) }
  }

  var (entries, counts) = tally(symbols, alphabet_size)
  spec found = entries
  proof tally_adds_up(entries, counts, numbers)
  prove every rival: List<Int> {
    if is_rival(rival, numbers, max_length) { counts.size <= 1 << max_length }
  } by {
    rival_has_enough_words(entries, counts, numbers, rival, max_length)
  }

  prove every i in 0..entries.size { entries[i].symbol < alphabet_size } by {
    counted_if_it_occurs(numbers, numbers.size, entries[i].symbol)
  }

  lengths = quick_lengths(counts, max_length)
  var bit_count = 0
  for at, length in lengths {
    invariant every i in 0..entries.size {
      entries[i].symbol == found[i].symbol and (i >= at or entries[i].length == lengths[i])
    }

    invariant bit_count == range_list(0, at).sum(i => bits_for(counts, as_ints(lengths), i))
    invariant 0 <= bit_count <= longest_word * counts[..at].sum()

    entries[at].length = length
    bit_count += counts[at] * length
  }

  prove lengths_of(entries) == as_ints(lengths)
  prove every number in numbers { entries[place_of(found, number)].symbol == number }
  proof best_for_the_tally_is_best(entries, counts, numbers, max_length)
  proof bits_are_total(entries, counts, numbers)
  Plan {
    outline: Outline(entries),
    entries,
    counts,
    size: symbols.size,
    bit_count,
    numbers: proof_only(numbers),
  }
}

pub fn Plan.into_entries(take self) -> List<Entry> {
  claim result == (old self).entries

  take @entries
}

// Where a block's code comes from.
pub type Source = previous | preset(Frozen<Prepared>) | fresh

pub data Layout { source: Source, bit_count: Size, body_size: Size } where body_size <= 1 << 52

// The block's size in bytes.
pub fn Layout.size(self) -> Size { varint_size(@body_size) + @body_size }

// Takes the cheapest code that covers the block. With no presets, that's the rule of `choose_code`.
pub fn Plan.lay_out(self, previous: [Entry], presets: Presets, limits: Limits) -> Layout {
  proved require are_rising(previous)

  spec bits = bits_of(@code_in(result, previous), @numbers)
  spec cost = bits + 8 * @code_size(result.source)
  claim @is_laid_out(result, previous, presets.list) and result.bit_count == bits
  claim if result.source is :preset(taken) { fits(taken.preset.entries, limits) }

  // No choice costs less. A tie goes to the previous code, and then to the earliest preset.
  claim cost <= bits_of(@entries, @numbers) + 8 * @outline.size
  claim result.source is :previous
    or not has_words(previous, @numbers)
    or cost < bits_of(previous, @numbers)
  claim every at, preset in presets.list {
    if can_take(preset, @numbers, limits) {
      cost < bits_of(preset.entries, @numbers) + 8 * id_size
        or (cost == bits_of(preset.entries, @numbers) + 8 * id_size and match result.source {
          :previous => true
          :preset(taken) => presets.list[..at + 1].has(taken.preset)
          :fresh => false
        })
    }
  }

  proof tally_adds_up(@entries, @counts, @numbers)
  var source: Source = :fresh, bit_count = @bit_count
  if @cheapest_of(presets, limits) is some((at, found))
      and found + 8 * id_size <= bit_count + 8 * @outline.size {
    (source, bit_count) = (:preset(presets.prepared[at]), found)
  }

  if @cost_under(previous) is some(found) and found <= bit_count + 8 * @code_size(source) {
    (source, bit_count) = (:previous, found)
  }

  fixed_size = varint_size(2 * @size) + starts_size(@size)
  Layout { body_size: fixed_size + @code_size(source) + bit_count.ceil_div(8), source, bit_count }
}

// The preset covers these symbols, and a stream with these limits may use it.
pub spec fn can_take(preset: Preset, numbers: [u32], limits: Limits) -> Bool {
  fits(preset.entries, limits) and has_words(preset.entries, numbers)
}

// Returns the place of the first preset whose words take the fewest bits, and how many they take.
// The list may have been prepared for looser limits, so it passes over any that's beyond these.
inline fn Plan.cheapest_of(self, presets: Presets, limits: Limits) -> (Size, Size)? {
  claim @is_cheapest(result, presets.list, presets.list.size, limits)

  var best: (Size, Size)? = none
  for at, prepared in presets.prepared {
    invariant @is_cheapest(best, presets.list, at, limits)

    preset = prepared.preset
    if preset.excess(limits) is none
        and @cost_under(preset.entries) is some(bits)
        and not (best is some((_, least)) and least <= bits) {
      best = (at, bits)
    }
  }

  best
}

// That's so of `best`, among the first `end` presets.
spec fn Plan.is_cheapest(
  self,
  best: (Size, Size)?,
  presets: [Preset],
  end: Int,
  limits: Limits,
) -> Bool {
  0 <= end <= presets.size and match best {
    none => every i in 0..end { not can_take(presets[i], @numbers, limits) }
    some((at, bits)) => at < end
      and can_take(presets[at], @numbers, limits)
      and bits == bits_of(presets[at].entries, @numbers)
      and every i in 0..end {
        if can_take(presets[i], @numbers, limits) {
          bits + Int(i < at) <= bits_of(presets[i].entries, @numbers)
        }
      }
  }
}

// How many bytes the block spends on saying which code it's in.
pub inline fn Plan.code_size(self, source: Source) -> Size {
  match source {
    :previous => 0
    :preset(_) => id_size
    :fresh => @outline.size
  }
}

// The code that the block is written in.
pub spec fn Plan.code_in(self, layout: Layout, previous: [Entry]) -> [Entry] {
  match layout.source {
    :previous => previous
    :preset(taken) => taken.preset.entries
    :fresh => @entries
  }
}

// That code covers the block, any id leads to it, and the layout has the exact size of each part.
// No decoder whose limit allows this many symbols would refuse that size.
pub spec fn Plan.is_laid_out(self, layout: Layout, previous: [Entry], presets: [Preset]) -> Bool {
  code = @code_in(layout, previous)
  has_words(code, @numbers)
    and (if layout.source is :preset(taken) {
      preset_with(presets, taken.preset.id) == taken.preset
    })
    and layout.body_size <= max_body_size(@size)
    and layout.body_size
      == varint_size(2 * @size)
        + @code_size(layout.source)
        + starts_size(@size)
        + (bits_of(code, @numbers) + 7) / 8
}

// Returns none if one of the block's symbols has no word in the code.
fn Plan.cost_under(self, code: [Entry]) -> Size? {
  proved require are_rising(code)
  claim (result is not none) == has_words(code, @numbers)
  claim if result is some(bits) { bits == bits_of(code, @numbers) }

  proof tally_keeps_cover(@entries, @counts, @numbers, code)
  proof tally_keeps_totals(@entries, @counts, @numbers, number => length_for(code, number))
  proof tally_adds_up(@entries, @counts, @numbers)
  if code.size < @entries.size { return none }

  // Walking a far larger code would be most of a block's work.
  is_searched = is_sparse(code.size, @entries.size)
  var total = 0, place = 0
  for at, entry in @entries {
    invariant total == weighed(@entries, @counts, at, number => length_for(code, number))
    invariant 0 <= total <= longest_word * @counts[..at].sum()
    invariant every i in 0..at { place_of(code, @entries[i].symbol) >= 0 }
    invariant 0 <= place <= code.size
      and (place == 0 or (at > 0 and code[place - 1].symbol == @entries[at - 1].symbol))

    if is_searched {
      place = code.partition_point(other => other.symbol < entry.symbol)
    }

    while place < code.size and code[place].symbol < entry.symbol {
      invariant 0 <= place <= code.size and (place == 0 or code[place - 1].symbol < entry.symbol)
      decreases code.size - place

      place += 1
    }

    if place == code.size or code[place].symbol != entry.symbol { return none }
    prove place_of(code, entry.symbol) == place
    total += @counts[at] * code[place].length
    place += 1
  }

  total
}

// Writes the block at the start of `out`. It's a little quicker if that has eight bytes to spare.
pub fn Plan.write<S: Symbol>(
  self,
  symbols: [S],
  layout: Layout,
  words: Words,
  previous: ProofOnly<List<Entry>>,
  presets: ProofOnly<List<Preset>>,
  edit out: [u8],
) {
  spec code = @code_in(layout, previous)
  spec is_planned = @is_laid_out(layout, previous, presets)
    and words.code == code
    and numbers_of(symbols) == @numbers
    and symbols.size > 0
  proved require is_code(previous)
  claim if is_planned {
    layout.size() <= out.size
      and is_block_for(out[..layout.size()], previous, code, @numbers, presets)
  }

  has_code = layout.source is not :previous
  head_at = put_varint(edit out, layout.body_size)
  code_at = head_at + put_varint(edit out[head_at..], 2 * symbols.size + Int(has_code))
  body_at = code_at + @code_size(layout.source)
  words_at = body_at + starts_size(symbols.size)
  if words_at > out.size { panic("there's room for what was planned") }
  match layout.source {
    :previous => {}
    :preset(taken) => out.store_be32(code_at, taken.preset.id)
    :fresh => @outline.write(@entries, edit out[code_at..])
  }

  mean_length = layout.bit_count / max(symbols.size, 1)
  words.put_lanes(symbols, mean_length, edit out[body_at..words_at], edit out[words_at..])
  proof if is_planned {
    prove varint_size(2 * @size + Int(has_code)) == varint_size(2 * @size) by {
      head_keeps_its_size(@size)
    }

    spec bytes = out[..layout.size()]
    spec body = bytes[body_at..]
    start_is_kept(out[words_at..], body[words_at - body_at..], spelled(code, @numbers))
    body_reads_back(body, code, @numbers)
    prove place_of(code, @numbers[0]) >= 0
    tally_adds_up(@entries, @counts, @numbers)
    block_reads_back(bytes, head_at, code_at, body_at, has_code, previous, code, @numbers, presets)
  }
}

fn varint_size(number: Size) -> Size { max(number.bit_width().ceil_div(7), 1) }

proof fn head_keeps_its_size(count: Size) {
  require count < 1 << 50
  claim varint_size(2 * count + 1) == varint_size(2 * count)
}

// Writes LEB128 at the start of `out`, and returns its size.
fn put_varint(edit out: [u8], number: Size) -> Size {
  claim result == varint_size(number)
    and result <= out.size
    and out[..result] == leb128.encoding(number)

  if varint_size(number) > out.size { panic("there's room for what was planned") }
  var at = 0, rest: Size = number
  while rest >= 0x80 {
    invariant at >= 0 and at + varint_size(rest) == varint_size(number)
    decreases rest

    out[at] = u8(rest % 0x80 + 0x80)
    (at, rest) = (at + 1, rest / 0x80)
  }

  out[at] = u8(rest)
  at + 1
}
