import random
import ./code { Code }
import ./lookup { max_flat_bits }
import ./samples { plain_pack, random_code, random_symbols, staircase }

// Whatever follows the words mustn't matter, and nor must the bit that they start at.
fn expect_lane(edit rng: random.Rng, code: Code, symbols: [u32]) {
  table = Table(code)
  expect table.is_flat
  lead = random_symbols(edit rng, code, rng.below(4))
  input = plain_pack(code, lead + symbols) + rng.bytes([0, 0, 9, 5000][rng.below(4)])
  start = lead.sum(symbol => Int(code.lengths[symbol]))
  var out = List.filled(symbols.size, u32(0))
  end = read_flat_lane(table, input, start, edit out)
  expect out == symbols and end == start + symbols.sum(symbol => Int(code.lengths[symbol]))
}

test "a split lane reads what was written" (seed: u32) {
  var rng = random.new(seed)
  code = random_code(edit rng, 2 + rng.below(255), 1 + rng.below(max_flat_bits))
  if not Table(code).is_flat { return }
  expect_lane(edit rng, code, random_symbols(edit rng, code, rng.below(3000)))
}

test "so does one whose guesses never come right" {
  // Every word of 3 bits reads as one, wherever it's cut.
  code = Code.from_lengths([3, 3, 3, 3, 3, 3, 3, 4, 4])
  var rng = random.new(each(0..8))
  count = each(min_count_to_split, 500, 2047, 5000)
  expect_lane(edit rng, code, List.filled_by(count, _ => u32(2 * rng.below(3))))
}

test "so does one whose words are long in one part and short in another" {
  longest = each(11, 12, max_flat_bits)
  var rng = random.new(each(0..4))
  (short, long) = (List.filled(1500, u32(0)), List.filled(500, u32(longest)))
  expect_lane(edit rng, staircase(longest), each(short + long, long + short, long + short + long))
}

test "a round that takes any number of bits, from any bit, is read or left for a shorter one" {
  (per_round, lane) = (each(6, 9), each(0..lane_count))

  // Symbol n has a word of n + 1 bits, and the last has all ones, unlike what follows a window.
  code = staircase(max_flat_bits)
  table = Table(code)
  for lead in 0..8 {
    for extra_bits in 0..13 * (per_round - 1) {
      words = List.filled_by(per_round - 1, k => u32((extra_bits - 13 * k).clamp(0, 13)))
      symbols = List.filled(lead, u32(0)) + words + [max_flat_bits] + List.filled(600, u32(0))
      var positions = [Position(200); lane_count], rows = [[Cell(0); row_size]; lane_count]
      positions[lane] = lead
      input = plain_pack(code, symbols)
      count = read_cells(table, input, edit positions, edit rows, 36, per_round == 9)
      expect count > 36 - max_sure_round
      expect rows[lane][..count].map(cell => symbol_in(cell)) == symbols[lead..lead + count]
      expect positions[lane] == lead + count + extra_bits + max_flat_bits - 1
    }
  }
}
