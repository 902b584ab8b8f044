import ./fixtures { widest }
import ./helpers { decoded, encoded, from_hex }

test "the format, worked by hand" {
  first: List<u8> = [0, 1, 1]
  second: List<u8> = [1, 0]
  description: List<u8> = [0b011_00000, 0b00000_000, 0b000_001_0_0]
  expect encoded([first, second]) == [5, 7] + description + [0b011_00000, 2, 4, 0b10_000000, 0]
  expect encoded([List<u8>()]) == [0] and decoded<u8>([0]) == []
}

test "lane starts, worked by hand" {
  var encoder = Encoder()
  _ = encoder.block([u8(0), 1])
  block = encoder.block(List.filled(2048, u8(1)))

  // The size is 265 and the head is 4096. Then come 512, 1024 and 1536, in 17 bits each.
  expect block[..11] == [0x89, 0x02, 0x80, 0x20, 0x01, 0x00, 0x01, 0x00, 0x00, 0xc0, 0x00]
  expect block[11..] == List.filled(256, u8(0xff))
}

// With so few symbols, a block is often covered by the code before it.
type Few = u8 where it < 5

test "blocks come back as they were, however they're split" (blocks: List<List<Few>>, size: u8) {
  bytes = blocks.map(block => block.map(symbol => u8(symbol)))
  expect decoded<u8>(encoded(bytes), chunk_size: 1 + Int(size))
    == bytes.filter(block => not block.is_empty())
}

test "a block is never larger for having come after others" (blocks: List<List<(Few, u8)>>) {
  var encoder = Encoder()
  for runs in blocks {
    block = runs.flat_map(((symbol, count)) => List.filled(count, u8(symbol)))
    var alone = Encoder()
    expect encoder.block(block).size <= alone.block(block).size
  }
}

// The three lengths of block each find their words in a different way.
test "short and long blocks share a code of far-apart ids" {
  var encoder = Encoder(widest)
  blocks = [2, 100_000, 500_000, 2].map(count => {
    encoder.block(List.filled_by(count, i => u32(i % 2 * 3_000_000)))
  })

  expect blocks.map(block => block.size) == [17, 12_514, 62_515, 3]
  expect blocks[1].ends_with(List.filled(100_000 / 8, u8(0x55)))
  expect blocks[2].ends_with(List.filled(500_000 / 8, u8(0x55)))
  expect blocks[3] == from_hex("02 04 40")
}

test "a refused block leaves the stream usable" {
  var encoder = Encoder(Limits { alphabet_size: 100, max_length: 1 })
  first = encoder.block("abba".bytes)
  expect encoder.block("abc".bytes) fails TooManySymbols { symbol_count: 3, max_length: 1 }
  expect encoder.block("ad".bytes) fails UnknownSymbol { number: 100 }
  second = encoder.block("bab".bytes)
  expect first + second + encoder.finish() == encoded([copy "abba".bytes, copy "bab".bytes])
}
