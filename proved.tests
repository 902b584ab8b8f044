import random
import ./prefixcode { encode, pack }
import ./src/samples {
  codes_and_symbols, prepared, random_block, random_code, random_symbols, with_damage,
}

// The proofs take std's claims on trust, so these run the real code on input that's nearly sound.
test "damaged streams" (seed: u32) {
  var rng = random.new(seed)
  var bytes = Decoder<u8>.new(), halves = Decoder<u16>.new(), words = Decoder<u32>.new()
  count = 1 + rng.below(2 << rng.below(15))
  stream = with_damage(edit rng, encode(random_block(edit rng, 256, count)))
  decode_anything(stream, Limits {}, Presets.empty())
  expect (decode<u8>(stream) catch _ { [] }).size <= 8 * stream.size
  for chunk in stream.chunks(1 + rng.below(stream.size + 1)) {
    push_anything(edit bytes, edit halves, edit words, chunk)
  }
}

test "damaged descriptions" (seed: u32) {
  var rng = random.new(seed)
  code = random_code(edit rng, 2 + rng.below(300), 1 + rng.below(32))
  damaged = with_damage(edit rng, describe(code))
  read_any_description(damaged, code.lengths.size, 32)
  (found, size) = read_description(damaged, code.lengths.size, 32) catch _ { (code, 0) }
  expect found.lengths.size == code.lengths.size and size <= damaged.size
}

test "damaged words" (seed: u32) {
  var rng = random.new(seed)
  code = random_code(edit rng, 2 + rng.below(300), 1 + rng.below(32))
  symbols = random_symbols(edit rng, code, 1 + rng.below(500))
  damaged = with_damage(edit rng, pack(code, symbols))
  unpack_anything(Table(code), damaged, symbols.size)
  expect (unpack<u32>(Table(code), damaged, symbols.size) catch _ { symbols }).size == symbols.size
}

// Each of these calls returns what its claim says, so the claims aren't about calls that never do.
test "round trips" (seed: u32, cuts: Cuts) {
  var rng = random.new(seed)
  words = random_block(edit rng, 256, rng.below(2 << rng.below(12)))
  samples = Samples {
    bytes: words.map(word => u8(word)),
    halves: words.map(word => u16(word) + 44),
    words,
  }

  lists = Lists { encoding: Presets.empty(), decoding: Presets.empty() }
  limits = Limits { alphabet_size: 300, max_length: 8 + rng.below(25) }
  expect decoder_undoes_encoder(
    samples,
    cuts,
    limits,
    Limits { alphabet_size: 1000, max_length: 32 },
    lists,
  )

  expect decode_undoes_encode(samples, limits, 1 + rng.below(3000), limits, lists)

  bounded = Limits { ..limits, max_block_size: 1 + rng.below(3000) }
  expect decode_undoes_encode(samples, bounded, 1 + rng.below(3000), each(bounded, limits), lists)
  expect cut_stream_is_noticed(words, cuts, rng.below(words.size + 1), limits, limits, lists)
}

test "round trips with presets" (seed: u32, cuts: Cuts) {
  var rng = random.new(seed)
  limits = Limits { alphabet_size: 2 + rng.below(100) }
  (codes, words) = codes_and_symbols(edit rng, limits, 100)
  samples = Samples {
    bytes: words.map(word => u8(word)),
    halves: words.map(word => u16(word)),
    words,
  }

  lists = Lists {
    encoding: prepared(codes),
    decoding: prepared([random_code(edit rng, 9, 8)].list() + codes.reversed()),
  }

  expect decoder_undoes_encoder(samples, cuts, limits, limits, lists)
  expect decode_undoes_encode(samples, limits, 1 + rng.below(100), limits, lists)
  expect cut_stream_is_noticed(words, cuts, rng.below(words.size + 1), limits, limits, lists)
  expect presets_do_no_harm(samples, limits, lists.encoding)
  stream = encode(words, limits, 1 + rng.below(100), lists.encoding)
  decode_anything(with_damage(edit rng, stream), limits, lists.decoding)
}

test "a code of your own comes back, and so do its words" (seed: u32, rest: List<u8>) {
  var rng = random.new(seed)
  code = random_code(edit rng, 2 + rng.below(255), 1 + rng.below(32))
  words = random_symbols(edit rng, code, 1 + rng.below(500))
  expect description_reads_back(code, rest, 32) == code
  expect preset_reads_back(Preset(code), Limits { max_length: 32 }) == Preset(code)
  expect unpack_undoes_pack(code, words.map(word => u8(word)), words.map(word => u16(word)), words)
}

test "skips" (seed: u32, cuts: Cuts) {
  var rng = random.new(seed)
  count = 1 + rng.below(100)
  stream = encode(random_block(edit rng, 256, 2 * count), block_size: count)
  var bytes = Decoder<u8>.new(), halves = Decoder<u16>.new(), words = Decoder<u32>.new()
  expect skip_passes_one_block(edit words, stream, cuts.chunks) == count
  bytes.push(stream)
  halves.push(with_damage(edit rng, stream))
  expect skip_counts_what_is_read(bytes, halves, words)
  expect words.next()?.size == count
  words.finish()
}
