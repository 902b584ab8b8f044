import random
import ./prefixcode { encode, pack }
import ./src/samples { random_block, random_code, random_symbols, with_damage }

// Generated bytes are almost never a stream, so these give the tested claims some that nearly are.
test "damaged streams" (seed: u32) {
  var rng = random.new(seed), decoder = Decoder<u8>.new()
  count = 1 + rng.below(2 << rng.below(15))
  stream = with_damage(edit rng, encode(random_block(edit rng, 256, count)))
  _ = decode_anything(stream, Limits {}) catch _ { [] }
  for chunk in stream.chunks(1 + rng.below(stream.size + 1)) {
    push_anything(edit decoder, chunk) catch _ {}
  }
}

test "damaged words" (seed: u32) {
  var rng = random.new(seed)
  code = random_code(edit rng, 2 + rng.below(300), 1 + rng.below(32))
  symbols = random_symbols(edit rng, code, 1 + rng.below(500))
  _ = unpack_anything(
    Table(code),
    with_damage(edit rng, pack(code, symbols)),
    symbols.size,
  ) catch _ {
    []
  }
}
