# prefixcode

A Stet package that builds the best prefix code whose words are no longer than a cap, of up to 32 bits. It finds the lengths by package-merge, and assigns the words in DEFLATE's canonical order, so only the lengths need storing. It decodes with two-level lookup tables. In a stream, a block gets a fresh code only if it needs one, or if that repays the cost of describing it.

Add it with `stet add DIR local/prefixcode`, where DIR is this folder. demo/main.stet is a tour.

## Encode and decode

```stet
import local/prefixcode

fn main() {
  encoded = prefixcode.encode("she sells sea shells".bytes)
  Console.print(prefixcode.decode<u8>(encoded).utf8_lossy())
}
```

A symbol is a u8, a u16, a u32, or a type of yours that's a `Symbol`. An `Alphabet` numbers anything else, such as words or sparse ids. Both calls take `Limits { alphabet_size, max_length, max_block_size }`, whose defaults are 256, 16 and no limit, and the decoder's should be at least the encoder's.

**If you decode outside input, set `max_block_size`,** which is the most symbols in a block. Without it, one false size makes a Decoder keep all that it's pushed. With a limit of N, a block that says it has over N symbols, or over 16 × N + 64 bytes, fails with `:block_too_large`. `encode` keeps its blocks within the limit, and `Encoder.block` refuses a larger one with `BlockTooLarge`. The limit isn't stored in the stream, so both ends have to agree on it.

## Data that comes in pieces

```stet
import local/prefixcode { Decoder, Encoder, Limits }

fn main() {
  limits = Limits { max_block_size: 65_536 }
  var encoder = Encoder(limits), stream = List<u8>()
  stream.extend(encoder.block("she sells sea shells".bytes))
  stream.extend(encoder.block("she sees seals".bytes))  // This reuses the first block's code.
  stream.extend(encoder.finish())

  var decoder = Decoder<u8>.new(limits)
  for chunk in stream.chunks(5) {
    decoder.push(chunk)
    while decoder.next() is some(block) { Console.print(block.utf8_lossy()) }
  }

  decoder.finish()  // This fails if the stream was cut short.
}
```

## A format of your own

```stet
import local/prefixcode { Code, Table }

fn main() {
  code = Code.from_counts([40, 20, 10, 5, 2, 1], 4)
  if code.word(2) is some(word) { Console.print("{word}") }  // 1100
  description = prefixcode.describe(code)
  packed = prefixcode.pack(code, [u16(0), 5, 1])

  (received, _) = prefixcode.read_description(description, 6, 4)
  Console.print("{prefixcode.unpack<u16>(Table(received), packed, 3)}")  // [0, 5, 1]
}
```

| Other calls | What they do |
|-|-|
| `count_symbols(symbols, alphabet_size)` | Makes the counts for `Code.from_counts` |
| `Code.from_lengths(lengths)` | Builds the canonical code from lengths that you have |
| `code.cost(counts)` | Gives the total in bits, or none if a counted symbol has no word |
| `choose_code(previous, counts, max_length)` | Answers `:reuse`, or `:fresh(code, description)`. Start from `Code.empty()` |
| `table.read(edit reader)` | Reads one word from a `cursor/bits` reader, among fields of your own |

## Good to know
- The formats are at the top of src/stream.stet and src/description.stet. There's no checksum, so a flipped bit can give wrong symbols.
- An alphabet has at most 2^32 symbols, and counts can add up to 2^56.
- A stream's `alphabet_size` can be as large as 2^32, so any u32 can be a symbol. A block that's far shorter than its alphabet is sorted and searched, which takes tens of nanoseconds for each symbol. But a `Code` has an item for each symbol of the alphabet, so `count_symbols` and `read_description` take time and memory in proportion to it.
- A block's time depends on its own symbols, and hardly at all on the size of the code that it reuses. Ten symbols take an Encoder about a microsecond under a code of 65,536 words. For that, it keeps its current code's words between blocks, which take at most 2 KB or 256 bytes for each symbol of the longest block that used them.
- A Decoder keeps what it's pushed until `next` reads it. So call `next` after each `push`, and stop pushing once it fails.
- Decoding a stream takes time and memory in proportion to its size, whatever the limits. The worst hostile streams that we've made decode at 1 MB/s on one core, and take up to 200 times their size in memory.
- `encode` and `decode` share a long stream's blocks among the processor's cores. The bytes and the failures are the same on any number of them, and `STET_CORES` sets a limit. An Encoder or a Decoder uses only its caller's thread.

## Speed
These are from bench/load.stet on a shared Xeon server, in millions of symbols a second. They vary by a quarter from run to run.

| Data | `encode`, 1 core | 4 cores | `decode`, 1 core | 4 cores | A Decoder |
|-|-|-|-|-|-|
| Mixed bytes, in blocks of 65,536 | 700 | 1,700 | 900 | 2,800 | 900 |
| The same, in blocks of 4,096 | 370 | 900 | 600 | 2,000 | 650 |
| u16 word numbers, from 50,000 | 110 | 260 | 220 | 730 | 240 |
| Texts of 200 to 2,000 bytes, each a stream | 320 | 320 | 400 | 400 | 470 |

In bench/main.stet, a code for a million symbols takes 0.4 s to build.

## What's proved
proved.stet states most of these, and the others are claims on the types and functions that are named. A rule about symbols is proved for u8, u16 and u32, but not for a `Symbol` of yours.

**Codes**
- No word of a `Code` begins another.
- `Code.from_counts` gives a word within the cap to every symbol that occurs, and no other such prefix code, canonical or not, has a smaller total. Every word has at least one bit. Within the sizes above, it fails only if there's no such code.
- `choose_code` reuses the previous code exactly when that's within the cap, covers every counted symbol, and takes no more bits than the best code plus its description.
- Streams have quicker code for these jobs, which is proved too. `Plan.of` counts a block's symbols and finds the lengths of a best prefix code within the cap, and `words_for` gives those their canonical words. `Plan.lay_out` reuses the previous code exactly when it covers the block, and takes no more bits than that best code plus its description. An Encoder applies those to its own cap and the code that it last used.

**Round trips**
- A Decoder gives back exactly the symbols that an Encoder was given, however they were split into blocks and the bytes into chunks, if its limits are no tighter.
- An Encoder fails with `BlockTooLarge` exactly when a block has over `max_block_size` symbols. It refuses any other only if a symbol is outside the alphabet, or no code within the cap could cover it. The default limits will do for any bytes. A failure leaves an Encoder or a Decoder as it was.
- `decode` undoes `encode`, if its limits are no tighter, when both stay on one core. That's for a stream of under 65,536 bytes, with one block or under 131,072 symbols.
- `unpack` undoes `pack`, which only refuses a symbol that has no word.
- `Table.read` succeeds exactly when a whole word is next, and then returns its symbol and moves past just that word.
- `read_description` undoes `describe`, whatever bytes follow.

**Bad input, of any size**
- No input makes `decode`, `unpack`, `read_description`, `Table.read` or a call of a Decoder panic or loop forever, short of running out of memory.
- If `decode` accepts a stream, then neither it nor `Decoder.finish` accepts that stream cut short. Nor do they accept an Encoder's stream cut short.
- With a `max_block_size` of N, whenever `next` returns none, at most 16 × N + 74 bytes are unread, and no block that it returns has over N symbols. After a `push`, a Decoder holds no more bytes that it has read than bytes that it hasn't.
- `next` and `finish` fail with `:block_too_large` once the next block's size has arrived and is over 16 × N + 64, or once that block is whole and says that it has over N symbols.
- A Decoder never returns an empty block, and the table that it keeps has no more words than it has returned symbols.
- `decode` and `unpack` return at most eight symbols for each byte, and `unpack` returns as many as you asked for. `Table.read` returns a symbol of the alphabet, and a description never gives a word to a symbol outside it.

In the whole package, no index is out of range and no sum overflows. `Encoder.block`, `pack` and `describe` never loop forever.

The proofs take the standard library's own claims on trust. `stet add` doesn't run them, so it still lists some loops and calls of `panic`.

## What's checked at run time
The rules about encoding, `describe` and `choose_code` are proved for calls that return. The encoders panic, and don't write a wrong stream, if a block or a description has no room or isn't the size that was planned, or a symbol has no word in the chosen code. That those checks always pass is only tested.

## What's only tested
- **Longer streams come back exactly from `encode` and `decode`.** Each core runs the proved code for a block, but a proof can't follow `parallel.parts`, so it can't say that each block gets the right code and the right place. Batches and parts of any size are compared with src/plain.tests in their bytes, symbols and failures, and test/large.stet compares real threads with an Encoder and a Decoder. If you need the proof for a long stream, use those two.
- `encode` chooses the same codes as an Encoder would. Among equally good codes, both choose that of `Code.from_counts`.
- Damage other than a cut is refused where the format rules it out, and with the right failure. So is a stream beyond the decoder's `max_length`, and one beyond the `max_block_size` of `decode`, which uses a Decoder's check.
- What "Good to know" says about time and memory. test/short_blocks.stet times blocks that reuse a large code.
- Descriptions are compact, and an Alphabet gives its values back.
- The formats are those that the comments give, and the words are in DEFLATE's order. These have examples worked by hand.
