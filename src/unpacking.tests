import random
import ./code { Code }
import ./samples { plain_pack, random_code, random_symbols, staircase }

fn unpacked(table: Table, input: [u8], starts: Positions?, count: Size) -> List<u32> {
  var symbols = List<u32>()
  unpack_into(edit symbols, table, input, count, starts)
  symbols
}

fn expect_round_trip(code: Code, table: Table, symbols: [u32]) {
  input = plain_pack(code, symbols)
  var starts = [Position(0); 4]
  for lane in 0..4 {
    starts[lane] = symbols[..lane * (symbols.size / 4)].sum(symbol => Int(code.lengths[symbol]))
  }

  expect unpacked(table, input, none, symbols.size) == symbols
  expect unpacked(table, input, starts, symbols.size) == symbols
}

test "one lane or four read what was written a bit at a time" {
  max_length = each(1..=32)
  var rng = random.new(max_length)
  code = random_code(edit rng, 100, max_length)
  table = Table(code)
  for count in 0..70 {
    expect_round_trip(code, table, random_symbols(edit rng, code, count))
  }
}

test "a run of words of any length can start at any bit" {
  longest = each(11, 22, 24, 26, 28, 30, 32)
  code = staircase(longest)
  table = Table(code)
  for lead in 0..8 {
    for symbol in 0..=longest {
      expect_round_trip(code, table, List.filled(lead, u32(0)) + List.filled(50, u32(symbol)))
    }
  }
}

test "each lane has to end where the next starts" {
  table = Table(Code.from_lengths([1, 1]))
  expect unpacked(table, [0b0001_1011], [0, 2, 4, 6], 8) == [0, 0, 0, 1, 1, 0, 1, 1]
  expect unpacked(table, [0], [0, 2, 3, 6], 8) fails :wrong_size
  expect unpacked(table, [0], [0, 1 << 56, 4, 6], 8) fails :wrong_size
  expect unpacked(table, [0], [0, 2, 4, 7], 8) fails :truncated
}

test "a symbol that doesn't fit the type is refused only if its word is read" {
  code = Code.from_lengths(List.filled(512, 9))
  table = Table(code)
  var symbols = List.filled_by(400, i => u32(i % 256)), out = List.filled(400, u8(0))
  starts: Positions = [0, 900, 1800, 2700]
  unpack_over(edit out, table, plain_pack(code, symbols), starts)
  expect out.map(byte => u32(byte)) == symbols

  symbols[each(0, 150, 399)] = 256
  expect unpack_over(edit out, table, plain_pack(code, symbols), starts) fails :unknown_word
}
