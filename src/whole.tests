import random
import ./plain { plain_encode }
import ./samples { random_block }

// It changes now and then, so that some codes are reused for many blocks and some for none.
fn changing_symbols(edit rng: random.Rng, alphabet_size: Int) -> List<u32> {
  var symbols: List<u32> = [0]
  for _ in 0..4 {
    symbols.extend(random_block(edit rng, alphabet_size, rng.below(600)))
  }

  symbols
}

test "batches of any size give the plain version's bytes" (seed: u32) {
  var rng = random.new(seed)
  limits = Limits { alphabet_size: [2, 9, 256, 300][rng.below(4)] }
  symbols = changing_symbols(edit rng, limits.alphabet_size)
  block_size = 1 + rng.below(2 << rng.below(8))
  expect encode_in_batches(symbols, limits, block_size, 1 + rng.below(6))
    == plain_encode(symbols.chunks(block_size).map(block => block.list()), limits)
}

test "the first block that's refused gives the failure" {
  limits = Limits { alphabet_size: 100, max_length: 1 }
  per_batch = each(1..=4)
  expect encode_in_batches("aaaabcadaa".bytes, limits, 3, per_batch) fails TooManySymbols { .. }
  expect encode_in_batches("aaaaedabca".bytes, limits, 3, per_batch) fails UnknownSymbol {
    number: 101,
  }
}
