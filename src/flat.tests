import random
import ./code { Code }
import ./samples { plain_pack, random_code, random_symbols, staircase }

// Whatever follows the words mustn't matter, and nor must the bit that they start at.
fn expect_lane(edit rng: random.Rng, code: Code, symbols: [u32]) {
  table = Table(code)
  expect table.is_flat
  lead = random_symbols(edit rng, code, rng.below(4))
  input = plain_pack(code, lead + symbols) + rng.bytes([0, 0, 9, 5000][rng.below(4)])
  start = lead.sum(symbol => Int(code.lengths[symbol]))
  var out = List.filled(symbols.size, u32(0))
  end = read_flat_lane(table, input, start, edit out)
  expect out == symbols and end == start + symbols.sum(symbol => Int(code.lengths[symbol]))
}

test "a split lane reads what was written" (seed: u32) {
  var rng = random.new(seed)
  code = random_code(edit rng, 2 + rng.below(255), 1 + rng.below(max_flat_bits))
  if not Table(code).is_flat { return }
  expect_lane(edit rng, code, random_symbols(edit rng, code, rng.below(3000)))
}

test "so does one whose guesses never come right" {
  // Every word of 3 bits reads as one, wherever it's cut.
  code = Code.from_lengths([3, 3, 3, 3, 3, 3, 3, 4, 4])
  var rng = random.new(each(0..8))
  count = each(min_count_to_split, 500, 2047, 5000)
  expect_lane(edit rng, code, List.filled_by(count, _ => u32(2 * rng.below(3))))
}

test "so does one whose words are long in one part and short in another" {
  longest = each(11, 12, max_flat_bits)
  var rng = random.new(each(0..4))
  (short, long) = (List.filled(1500, u32(0)), List.filled(500, u32(longest)))
  expect_lane(edit rng, staircase(longest), each(short + long, long + short, long + short + long))
}
