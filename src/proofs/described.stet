// Why each part of a description reads back as what was written.

part of described

pub proof fn zeros_are_found(input: [u8], position: Int, zeros: Int) {
  require 0 <= zeros <= 32, number_at(input, position, zeros + 1) == 1
  claim zeros_at(input, position) == zeros
    and gamma_at(input, position) == number_at(input, position, 2 * zeros + 1)

  spec found = zeros_at(input, position)
  prove found <= zeros by { prove range_list(0, 33)[zeros] == zeros }

  number_starts_with(input, position, found + 1, zeros + 1)
  number_splits(input, position, zeros + 1, zeros)
}

pub proof fn window_has_zeros(window: u64, input: [u8], position: Int, valid: Int) {
  require word_matches(window, input, position, valid)

  spec zeros = window.leading_zeros()
  claim if zeros <= 32 and zeros < valid {
    zeros_at(input, position) == zeros
      and gamma_at(input, position) == number_at(input, position, 2 * zeros + 1)
  }

  claim if zeros > 32 and valid > 32 { zeros_at(input, position) > 32 }

  if zeros <= 32 and zeros < valid {
    window_has_number(window, input, position, valid, zeros + 1)
    zeros_are_found(input, position, zeros)
  }
}

proof fn gamma_reads_back(input: [u8], position: Int, number: Int) {
  require 1 <= number < 1 << 33, has_bits(input, position, gamma(number))
  claim zeros_at(input, position) <= 32
    and gamma_at(input, position) == number
    and gamma_end(input, position) == position + gamma(number).size

  spec zeros = digits_of(number) - 1
  bits_join(input, position, field(0, zeros), field(number, zeros + 1))
  field_reads_back(input, position + zeros, number, zeros + 1)
  number_starts_with(input, position + zeros, 1, zeros + 1)
  number_splits(input, position, zeros, zeros + 1)
  zeros_are_found(input, position, zeros)
}

proof fn widths_read_back(input: [u8], position: Int, widths: [Int], count: Int) {
  require 0 <= count <= widths.size, has_bits(input, position, width_fields(widths, count))
  require every width in widths { 0 <= width < 1 << token_length_bits }
  decreases count
  claim every kind in 0..count {
    number_at(input, position + token_length_bits * kind, token_length_bits) == widths[kind]
  }

  if count > 0 {
    widths_read_back(input, position, widths, count - 1)
    field_reads_back(
      input,
      position + token_length_bits * (count - 1),
      widths[count - 1],
      token_length_bits,
    )
  }
}

pub spec fn legend_bits(legend: Legend, widths: [Int], count: Int) -> [Bool] {
  require 0 <= count <= widths.size

  gamma(legend.stored + 1)
    + field(legend.shortest - 1, length_bits)
    + field(legend.longest - 1, length_bits)
    + width_fields(widths, count)
}

proof fn legend_reads_back(input: [u8], legend: Legend, widths: [Int]) {
  require is_legend(legend, widths), has_bits(input, 0, legend_bits(legend, widths, widths.size))
  claim legend_of(input) is some((found, position))
    and found == legend
    and position == legend_bits(legend, widths, widths.size).size

  spec (first, second, third) = (
    gamma(legend.stored + 1),
    field(legend.shortest - 1, length_bits),
    field(legend.longest - 1, length_bits),
  )
  gamma_reads_back(input, 0, legend.stored + 1)
  field_reads_back(input, first.size, legend.shortest - 1, length_bits)
  field_reads_back(input, first.size + length_bits, legend.longest - 1, length_bits)
  widths_read_back(input, first.size + 2 * length_bits, widths, widths.size)
  prove widths_at(input, first.size + 2 * length_bits, widths.size) == widths
}

pub spec fn is_legend(legend: Legend, widths: [Int]) -> Bool {
  1 <= legend.stored <= 1 << 32
    and 1 <= legend.shortest <= legend.longest <= 32
    and widths.size == first_length_token + legend.longest - legend.shortest + 1
    and has_room(widths)
    and legend.code == entries_in(widths)
    and every width in widths { 0 <= width < 1 << token_length_bits }
}

pub proof fn legend_leads(legend: Legend, widths: [Int]) {
  require is_legend(legend, widths)

  spec bits = legend_bits(legend, widths, widths.size)
  claim lead_to(bits, legend, [], 0)

  prove every input: List<u8> {
    if has_bits(input, 0, bits) {
      description_of(input)
        == described_from(legend, input, Reading { entries: [], symbol: 0, position: bits.size })
    }
  } by {
    legend_reads_back(input, legend, widths)
  }
}

pub proof fn nothing_leads(legend: Legend) {
  require legend == Legend { stored: 0, shortest: 0, longest: 0, code: [] }
  claim lead_to(gamma(1), legend, [], 0)

  prove every input: List<u8> {
    if has_bits(input, 0, gamma(1)) {
      description_of(input) == described_from(legend, input, Reading {
        entries: [],
        symbol: 0,
        position: gamma(1).size,
      })
    }
  } by {
    gamma_reads_back(input, 0, 1)
  }
}

// A token's bits, with its number if it has one.
pub spec fn token_bits(code: [Entry], kind: Int, number: Int) -> [Bool] {
  if kind < first_length_token {
    word_bits(code, kind) + gamma(number)
  } else {
    word_bits(code, kind)
  }
}

// The token takes a reader from the first entries and symbol to the second.
pub spec fn is_token(
  legend: Legend,
  kind: Int,
  number: Int,
  before: [Entry],
  from: Int,
  after: [Entry],
  to: Int,
) -> Bool {
  is_code(legend.code)
    and kind >= 0
    and place_of(legend.code, kind) >= 0
    and from < legend.stored
    and if kind >= first_length_token {
      to == from + 1
        and after == with_run(before, from, 1, legend.shortest + kind - first_length_token)
    } else {
      1 <= number < 1 << 33
        and if kind == skip_token {
          to == from + number and after == before
        } else {
          before.last() is some(last)
            and last.symbol == from - 1
            and to == from + number + min_repeats - 1
            and after == with_run(before, from, to - from, last.length)
        }
    }
}

proof fn token_reads_back(
  input: [u8],
  position: Int,
  legend: Legend,
  kind: Int,
  number: Int,
  before: [Entry],
  from: Int,
  after: [Entry],
  to: Int,
) {
  spec bits = token_bits(legend.code, kind, number)

  require is_token(legend, kind, number, before, from, after, to), has_bits(input, position, bits)

  claim after_tokens(legend, input, Reading { entries: before, symbol: from, position })
    == after_tokens(legend, input, Reading {
      entries: after,
      symbol: to,
      position: position + bits.size,
    })

  if kind < first_length_token {
    gamma_reads_back(input, position + length_for(legend.code, kind), number)
  }

  word_reads_back(legend.code, input, position, kind)
}

pub proof fn token_leads(
  bits: [Bool],
  legend: Legend,
  kind: Int,
  number: Int,
  before: [Entry],
  from: Int,
  after: [Entry],
  to: Int,
) {
  require lead_to(bits, legend, before, from),
    is_token(legend, kind, number, before, from, after, to)

  spec longer = bits + token_bits(legend.code, kind, number)
  claim lead_to(longer, legend, after, to)

  prove every input: List<u8> {
    if has_bits(input, 0, longer) {
      description_of(input) == described_from(legend, input, Reading {
        entries: after,
        symbol: to,
        position: longer.size,
      })
    }
  } by {
    token_reads_back(input, bits.size, legend, kind, number, before, from, after, to)
  }
}

pub proof fn padding_is_zero(input: [u8], bits: [Bool]) {
  require starts_with_bits(input, bits)
  claim has_bits(input, 0, bits) and number_at(input, bits.size, 8 * size_of(bits) - bits.size) == 0
}

pub proof fn description_is_done(out: [u8], bits: [Bool], legend: Legend, entries: [Entry]) {
  require starts_with_bits(out, bits),
    is_code(entries),
    lead_to(bits, legend, entries, legend.stored)
  require legend.stored == symbol_after(entries, entries.size)
  require legend.longest == 0 or any entry in entries { entry.length == legend.longest }
  claim describes(out[..size_of(bits)], entries)

  prove every input: List<u8> {
    if out[..size_of(bits)].is_prefix_of(input) {
      is_description(description_of(input), entries, size_of(bits))
    }
  } by {
    padding_is_zero(input, bits)
  }
}

// So it can't be taken for a preset's id.
pub proof fn description_starts_with_zero(input: [u8]) {
  require description_of(input) is some(found) and found.entries.size > 0
  claim input.size == 0 or input[0] < 0x80

  if input.size > 0 and input[0] >= 0x80 { zeros_are_found(input, 0, 0) }
}
