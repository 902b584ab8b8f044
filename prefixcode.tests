import random
import ./src/fixtures { widest }
import ./src/helpers { decoded, varint }
import ./src/samples { random_block }

test "counting and packing, worked by hand" {
  counts = count_symbols("abacab".bytes)
  expect counts.size == 256 and counts[97..101] == [3, 2, 1, 0]
  code = Code.from_counts(counts, 15)
  expect pack(code, "abacab".bytes) == [0b0_10_0_11_0_1, 0]
}

test "a symbol with no word is refused, wherever it is" {
  code = Code.from_lengths([1, 0, 1])
  var symbols = List.filled(6, u16(2))
  number = u16(each(1, 3))
  symbols[each(0..6)] = number
  expect pack(code, symbols) fails UnknownSymbol { number: found } and found == number
  expect count_symbols([u16(2), 300]) fails UnknownSymbol { number: 300 }
}

test "unpacking accepts only what packing writes" {
  table = Table(Code.from_lengths([1, 2, 3]))
  expect unpack<u8>(table, [0b0_10_110_00], 3) == [0, 1, 2]
  expect unpack<u8>(table, [], 0) == []
  expect unpack<u8>(table, [0b0_10_110_01], 3) fails :wrong_size
  expect unpack<u8>(table, [0b0_10_110_00, 0], 3) fails :wrong_size
  expect unpack<u8>(table, [0b0_10_110_11], 4) fails :truncated
  expect unpack<u8>(table, [0], 1 << 56) fails :truncated
  expect unpack<u8>(table, [0b0_10_111_00], 3) fails :unknown_word
}

type Suit = clubs | diamonds | hearts | spades

Suit is Symbol {
  fn number(self) -> u32 { u32(Int(self)) }
  fn from_number(number: u32) -> Suit? { Suit.all.get(number) }
}

test "a type of the user's own can be a symbol" (suits: List<Suit>) {
  code = Code.from_counts(count_symbols(suits, 4), 3)
  expect unpack<Suit>(Table(code), pack(code, suits), suits.size) == suits
}

test "a symbol that doesn't fit the type is refused, and not cut down" {
  code = Code.from_counts(count_symbols([u16(1), 256], 257), 15)
  expect unpack<u8>(Table(code), pack(code, [u16(1), 256]), 2) fails :unknown_word
}

test "decoding undoes encoding" (bytes: List<u8>, block_size: BlockSize) {
  expect decode<u8>(encode(bytes, block_size: block_size)) == bytes
}

test "any cap that has room for the symbols will do" (bytes: List<u8>, max_length: MaxLength) {
  limits = Limits { max_length }
  if Set.of(bytes).size > 1 << max_length {
    expect encode(bytes, limits) fails TooManySymbols { .. }
  } else {
    expect decode<u8>(encode(bytes, limits), limits) == bytes
  }
}

test "every u16 fits under the default cap" {
  limits = Limits { alphabet_size: 65_536 }
  symbols = List.filled_by(70_000, i => u16.wrap(i * 7))
  encoded = encode(symbols, limits)
  expect decode<u16>(encoded, limits) == symbols
  expect decode<u16>(encoded) fails :alphabet_too_large
}

test "only a whole stream is decoded" {
  encoded = encode("she sells sea shells by the sea shore".bytes, block_size: 10)
  expect decode<u8>(encoded) == "she sells sea shells by the sea shore".bytes
  for size in 0..encoded.size { expect decode<u8>(encoded[..size]) fails :truncated }
  expect decode<u8>(encoded + encoded) fails :trailing_bytes
}

test "a few bytes can't make a decoder build a huge table" {
  // The block has one symbol, and its description gives a word of 24 bits to each of 2^24.
  description: List<u8> = [0, 0, 0, 0x80, 0, 0, 0xde, 0xe0, 0x98, 0, 0, 0x07, 0xff, 0xff, 0xe0]
  expect decode<u32>([19, 3] + description + [0, 0, 0, 0], widest) fails :bad_description
}

test "a decoder with the widest limits reads a small stream in little memory" {
  expect decode<u32>(encode([u8(7), 200, 7]), widest) == [7, 200, 7]
}

test "an encoder with the widest alphabet writes short blocks quickly" {
  text = "she sells sea shells by the sea shore".repeat(10)
  expect encode(text.bytes, Limits { alphabet_size: 1 << 32 }, 3)
    == encode(text.bytes, Limits {}, 3)
}

// Work in proportion to the alphabet, or to the largest symbol, would pass a test's limit of steps.
test "symbols from anywhere in a u32 get the words that their ranks would" (seed: u32) {
  var rng = random.new(seed)
  scattered = List.filled_by(300, _ => u32.wrap(rng.next()) >> rng.below(32))
  ids = Set.of(scattered + [0, u32.max_value()]).keys().sorted()
  ranks = random_block(edit rng, ids.size, 1 + rng.below(2 << rng.below(12)))
  symbols = ranks.map(rank => ids[rank])
  limits = Limits { alphabet_size: 1 << 32, max_length: 9 + rng.below(24) }

  // A stream ends with its last block's words, and then a zero.
  words = pack(Code.from_counts(count_symbols(ranks, ids.size), limits.max_length), ranks)
  expect encode(symbols, limits).ends_with(words + [0])
  expect decode<u32>(encode(symbols, limits, 1 + rng.below(symbols.size)), limits) == symbols

  // The first symbol that's outside the alphabet is the one that's reported.
  largest = symbols.max() else panic("there's a symbol")
  alphabet_size = rng.below(Int(largest) + 1)
  expect encode(symbols, Limits { ..limits, alphabet_size }) fails UnknownSymbol { number }
    and symbols.first_where(symbol => symbol >= alphabet_size) == number
}

const shells = "she sells sea shells"

test "encode makes blocks of block_size or max_block_size, whichever is smaller" {
  limits = Limits { max_block_size: 8 }
  expect encode(shells.bytes, limits) == encode(shells.bytes, block_size: 8)
  expect decoded<u8>(encode(shells.bytes, limits), limits).map(block => block.utf8_lossy())
    == ["she sell", "s sea sh", "ells"]
  expect decoded<u8>(encode(shells.bytes, limits, 5), limits).map(block => block.utf8_lossy())
    == ["she s", "ells ", "sea s", "hells"]
}

test "an Encoder refuses a block that's over its limit, and the stream goes on" {
  var encoder = Encoder(Limits { max_block_size: 8 })
  var stream = encoder.block("she sell".bytes)
  expect encoder.block("s sea she".bytes) fails BlockTooLarge { symbol_count: 9, max_block_size: 8 }
  stream += encoder.block("s sea sh".bytes)
  stream += encoder.block("ells".bytes)
  expect stream + encoder.finish() == encode(shells.bytes, block_size: 8)
}

test "a block's size is refused before its symbols are" {
  var encoder = Encoder(Limits { alphabet_size: 100, max_length: 1, max_block_size: 2 })
  expect encoder.block(each("abc", "xyz").bytes) fails BlockTooLarge { .. }
}

test "the costliest symbols fit in blocks of one" {
  limits = Limits { ..widest, max_block_size: 1 }
  symbols = [u32.max_value(), 0]
  var encoder = Encoder(limits)
  blocks = encoder.block(symbols[..1]) + encoder.block(symbols[1..])
  expect encode(symbols, limits) == blocks + encoder.finish()
  expect decode<u32>(encode(symbols, limits), limits) == symbols
}

// Symbols that are far apart and occur once each make the longest description.
test "a block takes at most 16 bytes for each symbol, and 64 more" (seed: u32) {
  var rng = random.new(seed)
  var encoder = Encoder(widest)
  symbols = List.filled_by(1 + rng.below(2 << rng.below(12)), _ => u32.wrap(rng.next()))
  expect encoder.block(symbols).size <= 16 * symbols.size + 64
}

test "a false size is refused as soon as it has arrived, if there's a limit" {
  var limited = Decoder<u8>.new(Limits { max_block_size: 1000 }), unlimited = Decoder<u8>.new()
  for _ in 0..5 {
    limited.push([0xff])
    unlimited.push([0xff])
    expect limited.next() is none and unlimited.next() is none
  }

  limited.push([0x01])
  for _ in 0..2 { expect limited.next() fails :block_too_large }
  expect limited.finish() fails :block_too_large

  unlimited.push([0x01])
  expect unlimited.next() is none
  expect unlimited.finish() fails :truncated
}

test "a limit of 1,000 allows a size of 16,064, and no more" {
  limits = Limits { max_block_size: 1000 }
  var within = Decoder<u8>.new(limits), beyond = Decoder<u8>.new(limits)
  within.push([0xc0, 0x7d])
  expect within.next() is none
  expect decode<u8>([0xc0, 0x7d], limits) fails :truncated

  beyond.push([0xc1, 0x7d])
  expect beyond.next() fails :block_too_large
  expect decode<u8>([0xc1, 0x7d], limits) fails :block_too_large
}

test "a block with more symbols than the limit is refused" {
  stream = encode(shells.bytes)
  expect decode<u8>(stream, Limits { max_block_size: 20 }) == shells.bytes
  expect decode<u8>(stream, Limits { max_block_size: 19 }) fails :block_too_large

  var decoder = Decoder<u8>.new(Limits { max_block_size: 19 })
  decoder.push(stream)
  expect decoder.next() fails :block_too_large
  expect decoder.finish() fails :block_too_large
}

test "the blocks before one that's too large are returned first" {
  var encoder = Encoder(), decoder = Decoder<u8>.new(Limits { max_block_size: 8 })
  decoder.push(encoder.block("ells".bytes) + encoder.block(shells.bytes) + encoder.finish())
  expect decoder.finish() fails UnreadBlock {}
  expect decoder.next() is some(block) and block == "ells".bytes
  expect decoder.next() fails :block_too_large
}

test "a huge limit is exact too, and by default no size or count is too large" {
  // This limit allows a size of 2^64 - 16.
  (within, beyond) = (varint(u64.max_value() - 15), varint(u64.max_value() - 14))
  limits = Limits { max_block_size: (1 << 60) - 5 }
  expect decode<u8>(within, limits) fails :truncated
  expect decode<u8>(beyond, limits) fails :block_too_large
  expect decode<u8>(varint(u64.max_value())) fails :truncated
  expect decode<u8>([10] + varint(u64.max_value()) + [0]) fails :truncated
}

// test/short_blocks.stet times these.
test "short blocks reuse a code of 65,536 words" {
  limits = Limits { alphabet_size: 65_536, max_length: 20 }
  var encoder = Encoder(limits), symbols = List.filled_by(262_144, i => u16(i % 65_536))
  var stream = encoder.block(symbols)
  for k in 0..2000 {
    update = List.filled_by(10, i => u16((31 * k + 977 * i) % 65_536))
    block = encoder.block(update)

    // Each symbol is its own word, after the block's size and its head.
    expect block.size == 22 and block == [21, 20] + update.flat_map(s => s.be_bytes().list())
    stream += block
    symbols += update
  }

  expect decode<u16>(stream + encoder.finish(), limits) == symbols
}
