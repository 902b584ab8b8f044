import random
import ./samples { plain_pack, random_code, random_symbols, staircase }

fn packed_in_pieces(code: Code, pieces: [List<u32>], per_put: Int) -> List<u8> {
  entries = entries_of(code)
  words = words_for(entries, code.lengths.size)
  var out = List.filled(plain_pack(code, pieces.flatten()).size, u8(0xff))
  var packer = Packer(), bit_count = 0
  for symbols in pieces {
    packer.put_words(edit out, symbols, per_put, proof_only(entries), number => words[number])
    bit_count += symbols.sum(symbol => Int(code.lengths[symbol]))
    expect packer.position == bit_count
  }

  out
}

test "packing in pieces matches writing one bit at a time" {
  max_length = each(1..=32)
  var rng = random.new(max_length)
  code = random_code(edit rng, 100, max_length)
  pieces = [0, 1, 2, 3, 4, 5, 7, 1024, 1025, 9].map(count => random_symbols(edit rng, code, count))
  expected = plain_pack(code, pieces.flatten())
  expect pack(code, pieces.flatten()) == expected
  expect pack(code, pieces[6]) == plain_pack(code, pieces[6])
  for per_put in 2..=8 { expect packed_in_pieces(code, pieces, per_put) == expected }
}

test "a run of words of any length can start at any bit" {
  code = staircase(32)
  lead = List.filled(each(0..8), u32(0))
  run = List.filled(80, u32(each(0..=32)))
  expected = plain_pack(code, lead + run)
  for per_put in 2..=8 {
    expect packed_in_pieces(code, [lead, run], per_put) == expected
  }
}
