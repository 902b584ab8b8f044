import random
import ./samples { plain_pack, random_code, random_symbols, staircase }

test "packing in pieces matches writing one bit at a time" {
  max_length = each(1..=32)
  var rng = random.new(max_length), packer = Packer(), all = List<u32>()
  code = random_code(edit rng, 100, max_length)
  for count in [0, 1, 2, 3, 4, 5, 7, batch_size, batch_size + 1, 9] {
    symbols = random_symbols(edit rng, code, count)
    packer.add(code, symbols)
    all.extend(symbols)
    expect packer.bit_count == all.sum(symbol => Int(code.lengths[symbol]))
  }

  expect packer.finish() == plain_pack(code, all)
}

test "a run of words of any length can start at any bit" {
  code = staircase(32)
  lead = List.filled(each(0..8), u32(0))
  run = List.filled(9, u32(each(0..=32)))
  var packer = Packer()
  packer.add(code, lead)
  packer.add(code, run)
  expect packer.finish() == plain_pack(code, lead + run)
}
