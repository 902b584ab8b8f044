# prefixcode

A Stet package that builds the best prefix code whose words are no longer than a cap, of up to 32 bits. It finds the lengths by package-merge, and assigns the words in DEFLATE's canonical order, so only the lengths need storing. It decodes with two-level lookup tables. In a stream, a block gets a fresh code only if it needs one, or if that repays the cost of describing it.

Add it with `stet add DIR local/prefixcode`, where DIR is this folder. demo/main.stet is a tour.

## Encode and decode

```stet
import local/prefixcode

fn main() {
  encoded = prefixcode.encode("she sells sea shells".bytes)
  Console.print(prefixcode.decode<u8>(encoded).utf8_lossy())
}
```

A symbol is a u8, a u16, a u32, or a type of yours that's a `Symbol`. An `Alphabet` numbers anything else, such as words or sparse ids. Both calls take `Limits { alphabet_size, max_length, max_block_size }`, whose defaults are 256, 16 and no limit, and the decoder's should be at least the encoder's.

**If you decode outside input, set `max_block_size`,** which is the most symbols in a block. Without it, one false size makes a Decoder keep all that it's pushed. With a limit of N, a block that says it has over N symbols, or over 16 × N + 64 bytes, fails with `:block_too_large`. `encode` keeps its blocks within the limit, and `Encoder.block` refuses a larger one with `BlockTooLarge`. The limit isn't stored in the stream, so both ends have to agree on it.

## Data that comes in pieces

```stet
import local/prefixcode { Decoder, Encoder, Limits }

fn main() {
  limits = Limits { max_block_size: 65_536 }
  var encoder = Encoder(limits), stream = List<u8>()
  stream.extend(encoder.block("she sells sea shells".bytes))
  stream.extend(encoder.block("she sees seals".bytes))  // This reuses the first block's code.
  stream.extend(encoder.finish())

  var decoder = Decoder<u8>.new(limits)
  for chunk in stream.chunks(5) {
    decoder.push(chunk)
    while decoder.next() is some(block) { Console.print(block.utf8_lossy()) }
  }

  decoder.finish()  // This fails if the stream was cut short.
}
```

## Skip a block
`decoder.skip()` passes over the next block without decoding it, and returns how many symbols it says it has. Like `next`, it returns none if no whole block is waiting, and you can mix the two in any order.

```stet
import local/prefixcode { Decoder, Encoder, Limits }

fn main() {
  limits = Limits { max_block_size: 1000 }
  var encoder = Encoder(limits), decoder = Decoder<u8>.new(limits)
  for record in ["she sells sea shells", "she sees seals", "a quick brown fox"] {
    decoder.push(encoder.block(record.bytes))
  }

  decoder.push(encoder.finish())
  if decoder.skip() is some(count) { Console.print("skipped {count} symbols") }  // 20

  // Read the other records, and get past any that can't be read.
  loop {
    record = decoder.next() catch damage {
      if decoder.skip() is some(count) { Log.line("lost {count} symbols: {damage}") }
      continue
    }

    Console.print((record else break).utf8_lossy())
  }

  decoder.finish()  // A skipped block counts as read.
}
```

- A skip needs only the block's size and its number of symbols, so it gets past damaged words, a damaged code or an unknown preset. It fails as `next` does if the block is too large, if one of those two is damaged, or if bytes follow the stream's end. A failure changes nothing.
- The number is only what the block says. In a damaged block, it can be anything up to `max_block_size`.
- Later blocks can still reuse a skipped block's code, however many of its words were damaged or lost. If that code is malformed, unknown or beyond the limits, reading them fails for the same reason until a block has its own, so skip them too. They also fail, with `:truncated`, if the code has over eight words for each byte after its block's number of symbols, so that a few bytes can't take much memory.
- **After you skip a damaged block, later reads can be wrong with no failure.** The bytes can't show which part of a block is damaged, so a skip trusts its size, whether it says it has a code, and any code that's well formed. The blocks after it may then be read in the wrong code, and a damaged size can pass two records as one. If that matters, give each record a checksum and a number.
- A skip takes tens of nanoseconds, however many symbols the block has. The exception is a block with a fresh code, if the next block reuses that or its first few bytes haven't been pushed. Then the skip builds the code's table, which takes a few microseconds for bytes, but most of a read's time if few of the block's symbols repeat. So push all that you have before you skip.

## Presets for short messages
A short message can spend more on describing its code than the code saves. A preset is a code that both ends already have, so a block names it in four bytes.

```stet
import local/prefixcode { Limits, Preset, Presets }

fn main() {
  // Train a preset on typical messages, and ship its description to both ends.
  limits = Limits { max_block_size: 1000 }
  lines = "she sells sea shells\n".repeat(100).lines()
  stored = Preset.train(lines.map(line => copy line.bytes), limits).description()

  // Each end reads it back, and prepares its list once for any number of streams.
  preset = Preset.from_description(stored, limits)
  presets = Presets([preset], limits)
  Console.print("using preset {preset.id.hex(8)}")

  encoded = prefixcode.encode("she sees seals".bytes, limits, presets: presets)
  Console.print(prefixcode.decode<u8>(encoded, limits, presets).utf8_lossy())
}
```

`Encoder(limits, presets)` and `Decoder<u8>.new(limits, presets)` take a list too. Training gives every symbol of the alphabet a word, even one that's not in the samples. `Preset(code)` makes a preset of any code of yours.

- Each block takes the cheapest of the previous code, a preset and a fresh code. A stream that takes no preset has the same bytes as with no list.
- A decoder needs the presets that were taken, in any order and among any others. At one that it lacks, it fails with `:unknown_preset(id)`. So to replace a preset, add the new one to the decoders' lists first, and keep the old one there for as long as its messages last.
- `Presets` fails with a `BadPreset` if a preset has a word beyond the limits, or two different ones have the same id. Give streams those same limits. Under tighter ones, an encoder passes over a preset that's beyond them, and a decoder refuses it.
- **An id catches mix-ups, but not forgery.** It's the CRC-32 of the description with its highest bit set, so anyone can make another preset with the same id. Get your presets from a source that you trust.

## A format of your own

```stet
import local/prefixcode { Code, Table }

fn main() {
  code = Code.from_counts([40, 20, 10, 5, 2, 1], 4)
  if code.word(2) is some(word) { Console.print("{word}") }  // 1100
  description = prefixcode.describe(code)
  packed = prefixcode.pack(code, [u16(0), 5, 1])

  (received, _) = prefixcode.read_description(description, 6, 4)
  Console.print("{prefixcode.unpack<u16>(Table(received), packed, 3)}")  // [0, 5, 1]
}
```

| Other calls | What they do |
|-|-|
| `count_symbols(symbols, alphabet_size)` | Makes the counts for `Code.from_counts` |
| `Code.from_lengths(lengths)` | Builds the canonical code from lengths that you have |
| `code.cost(counts)` | Gives the total in bits, or none if a counted symbol has no word |
| `choose_code(previous, counts, max_length)` | Answers `:reuse`, or `:fresh(code, description)`. Start from `Code.empty()` |
| `table.read(edit reader)` | Reads one word from a `cursor/bits` reader, among fields of your own |

## Good to know
- The formats are at the top of src/stream.stet and src/description.stet. There's no checksum, so a flipped bit can give wrong symbols.
- An alphabet has at most 2^32 symbols, and counts can add up to 2^56.
- A stream's `alphabet_size` can be as large as 2^32, so any u32 can be a symbol. But a `Code` has an item for each symbol of the alphabet, so `count_symbols`, `read_description` and `Preset.train` take time and memory in proportion to it. So can `Preset.from_description`, since a few bytes can give every symbol a word.
- Spreading ids apart adds at most 32 bytes of memory for each symbol of a block, plus 32 MB for each core, whether you encode or decode. That's beside the stream itself, whose descriptions get longer. It does slow an encoder, which sorts such a block and searches for its words. That takes 20 to 150 ns for each symbol if the block has up to 100,000 different ids, and up to a microsecond if it has millions. It's quicker again once the highest id is under 32 times the block's size. An `Alphabet` can number such ids from 0. These are single blocks, drawn from 4,000,000 ids:

  | Symbols | Ids numbered from 0 | Ids 1,000 apart |
  |-|-|-|
  | 10,000,000 | 0.8 s, 150 MB | 11 s, 150 MB |
  | 100,000,000 | 4 s, 350 MB | 95 s, 450 MB |
  | 130,000,000 | 6 s, 450 MB | 17 s, 1.5 GB |

  The memory includes the stream, but not the symbols.
- A block's time depends on its own symbols, and hardly at all on the size of the code that it reuses. Ten symbols take an Encoder about a microsecond under a code of 65,536 words. For that, it keeps its current code's words between blocks, which take at most 2 KB or 256 bytes for each symbol of the longest block that used them, and never over 16 MB plus 24 bytes for each.
- Once a list is prepared, a message's time hardly depends on its presets' sizes, even if every block switches preset. With presets of 65,536 words, a block of ten symbols takes about a microsecond to encode and less to decode. It does depend on how many there are, since an encoder tries each one for each block, which `encode` does on one core. Streams share a list's tables, and its words take at most 16 MB for a preset, plus 24 bytes for each word.
- A Decoder keeps what it's pushed until it's read or skipped. So call `next` or `skip` after each `push`, and stop pushing at a failure that you don't skip past.
- A stream that you're given holds at most twice its size in memory, plus a few kilobytes. While `encode` runs, it takes room for the stream that it expects to write, which it judges from samples of a long input, and up to three times the stream's size if it has to grow that.
- Decoding a stream takes time and memory in proportion to its size, whatever the limits. The worst hostile streams that we've made decode at 1 MB/s on one core, and take up to 200 times their size in memory for each core that `decode` uses.
- `encode` and `decode` share a long stream's blocks among the processor's cores. The bytes and the failures are the same on any number of them, and `STET_CORES` sets a limit. An Encoder or a Decoder uses only its caller's thread.

## Speed
These are from bench/load.stet on a shared Xeon server, in millions of symbols a second. They vary by a quarter from run to run.

| Data | `encode`, 1 core | 4 cores | `decode`, 1 core | 4 cores | A Decoder |
|-|-|-|-|-|-|
| Mixed bytes, in blocks of 65,536 | 700 | 1,700 | 900 | 2,800 | 900 |
| The same, in blocks of 4,096 | 370 | 900 | 600 | 2,000 | 650 |
| u16 word numbers, from 50,000 | 110 | 260 | 220 | 730 | 240 |
| Texts of 200 to 2,000 bytes, each a stream | 320 | 320 | 400 | 400 | 470 |

In bench/main.stet, a code for a million symbols takes 0.4 s to build.

## What's proved
proved.stet states most of these rules, and the others are claims in src/. A rule about symbols is proved for u8, u16 and u32, but not for a `Symbol` of yours. No proof rules out running out of memory, which can happen on a very long block even if it's undamaged.

**Codes**
- No word of a `Code` begins another.
- `Code.from_counts` gives a word within the cap to every symbol that occurs, and no other such prefix code, canonical or not, has a smaller total. Every word has at least one bit. Within the sizes above, it fails only if there's no such code.
- `choose_code` reuses the previous code exactly when that's within the cap, covers every counted symbol, and takes no more bits than the best code plus its description.
- An Encoder writes each block in the cheapest code that covers it. It compares the code that it last used, each preset within its limits plus 32 bits, and a best prefix code within the cap plus its description. A tie goes to the earlier of those, and among presets to the earlier in the list.

**Presets**
- `Presets` refuses a list exactly when a preset has a word beyond the limits, or two different ones have the same id.
- A stored preset reads back with the same words, under any limits that it fits.
- Presets never make an Encoder's first block larger, or change whether it's refused. An Encoder never uses a code that's beyond its limits.
- If a block names an id, a Decoder only reads it if its list has a preset with that id and within its limits, which then becomes its code. No other block brings a preset in. If the list lacks the id, `next` fails with `:unknown_preset(id)`, unless the block is too large.

**Round trips**
- A Decoder gives back exactly the symbols that an Encoder was given, however they were split into blocks and the bytes into chunks, if its limits are no tighter and its list has the presets that the stream names.
- An Encoder fails with `BlockTooLarge` exactly when a block has over `max_block_size` symbols. It refuses any other only if a symbol is outside the alphabet, or no code within the cap could cover it. The default limits will do for any bytes. A failure leaves an Encoder or a Decoder as it was.
- `decode` undoes `encode` on the same terms, for a short stream. That's one of under 65,536 bytes, with either a single block or under 131,072 symbols. Longer ones are only tested, even with `STET_CORES=1`.
- `unpack` undoes `pack`, which only refuses a symbol that has no word.
- `Table.read` succeeds exactly when a whole word is next, and then returns its symbol and moves past just that word.
- `read_description` undoes `describe`, whatever bytes follow.

**Skipping**
- A skip passes a block exactly when that block is whole, isn't too large and says that it has at least one symbol. It then returns that number and moves past the bytes that the block's size gives, however they were split into chunks. Otherwise it changes nothing.
- If `next` would have returned a block, `skip` returns how many symbols that has.
- On an undamaged stream from an Encoder, with the limits and presets that a round trip needs, no mix of skips and reads fails, and each read gives exactly the symbols at its place in the stream. That doesn't hold once you skip a damaged block: a later one that reuses its code can give wrong symbols without failing.
- Whatever happened to a skipped block's words, a sound block that comes next and reuses its code is read with that code. That takes a code that's well formed and within the limits, or a preset in the list. A fresh one can't have more words than its block says it has symbols, or over eight for each byte after that number.
- After a block that names a preset is skipped, the Decoder has either that preset, within its limits, or no code at all. It never keeps an earlier code.

**Bad input, of any size**
- No input makes `decode`, `unpack`, `read_description`, `Table.read` or a call of a Decoder panic or loop forever.
- If `decode` accepts a stream, then neither it nor `Decoder.finish` accepts that stream cut short. Nor do they accept an Encoder's stream cut short.
- With a `max_block_size` of N, whenever `next` or `skip` returns none, at most 16 × N + 74 bytes are unread, and no block that they return or skip has over N symbols. After a `push`, a Decoder holds no more bytes that it has read than bytes that it hasn't.
- `next`, `skip` and `finish` fail with `:block_too_large` once the next block's size has arrived and is over 16 × N + 64, or once that block is whole and says that it has over N symbols.
- A Decoder never returns an empty block. The table that it builds for a block has no more words than the block says it has symbols, and at most eight for each of the block's bytes.
- `decode` and `unpack` return at most eight symbols for each byte, and `unpack` returns as many as you asked for. `Table.read` only returns symbols of its code's alphabet, and `read_description` only gives words to symbols of the one that you ask for.

In the whole package, no index is out of range and no sum overflows. `Encoder.block`, `pack` and `describe` never loop forever.

The proofs take the standard library's own claims on trust. `stet add` doesn't run them, so it still lists some loops and calls of `panic`.

## What's checked at run time
The rules about encoding, `describe` and `choose_code` are proved for calls that don't panic. The encoders panic, and don't write a wrong stream, if a block or a description has no room or isn't the size that was planned, or a symbol has no word in the chosen code. That those checks always pass is only tested.

## What's only tested
- **Longer streams come back exactly from `encode` and `decode`.** Each core runs the proved code for a block, but a proof can't follow `parallel.parts`, so it can't say that each block gets the right code and the right place. Batches and parts of any size are compared with src/plain.tests in their bytes, symbols and failures, and test/large.stet compares real threads with an Encoder and a Decoder. If you need the proof for a long stream, use those two.
- `encode` chooses the same codes as an Encoder would. Among equally good codes, both choose that of `Code.from_counts`. `choose_code` succeeds for any counts that have a code.
- Training gives the code that `Code.from_counts` would for the samples' counts plus 1, and fails as that and `count_symbols` do. An id is the CRC-32 that's described above, and is the same after it's read back. A stream that takes no preset has the bytes that it would with no list.
- Damage other than a cut is refused where the format rules it out, and with the right failure. So is a fresh code or a stored preset beyond the reader's `alphabet_size` or `max_length`, and a stream beyond the `max_block_size` of `decode`, which uses a Decoder's check.
- In a damaged stream, `skip` gives the same failures as `next` for a damaged size or number, or bytes after the end. A block that reuses a code that was itself refused fails as that did. Random mixes of skips and reads are compared with src/plain.tests.
- What this page says about time and memory. test/short_blocks.stet times blocks that reuse a large code, and messages that switch between large presets. test/skipping.stet times skips. test/memory.stet runs encoders and decoders under limits on their memory, and slow/full_size.stet does that for blocks of 130 million symbols.
- Descriptions are compact, and an Alphabet gives its values back.
- The formats are those that the comments give, and the words are in DEFLATE's order. These have examples worked by hand.
