# prefixcode

This Stet package compresses symbols by giving the common ones short bit codes, as Huffman coding does. It builds the best prefix code whose words are no longer than a cap, of up to 32 bits, so that small tables can decode it quickly. Use its own stream format, or use its codes in a format of yours.

## Encode and decode
In your project, run `stet add DIR local/prefixcode`, where DIR is this folder. Save this program as src/main.stet, and run `stet run src/main.stet`.

```stet
import local/prefixcode

fn main() {
  text = "she sells sea shells by the sea shore. ".repeat(100)
  encoded = prefixcode.encode(text.bytes)
  decoded = prefixcode.decode<u8>(encoded)
  Console.print("{text.size} bytes became {encoded.size}.")
  Console.print(decoded[..38].utf8_lossy())
}
```

It prints:

```
3900 bytes became 1567.
she sells sea shells by the sea shore.
```

A symbol is a u8, a u16, a u32, or a type of yours that's a `Symbol`. An `Alphabet` numbers anything else, such as words. A stream is a series of blocks, and each block takes the cheapest of the previous code, a preset and a fresh code of its own.

## Limits
Both calls take a `Limits`. It isn't stored in the stream, so give the decoder limits that are at least the encoder's.

| Field | What it limits | Default | Largest |
|-|-|-|-|
| `alphabet_size` | Every symbol is below it | 256 | 2^32 |
| `max_length` | The bits in a word | 16 | 32 |
| `max_block_size` | The symbols in a block | No limit | No limit |

**If you decode outside input, set `max_block_size`.** Without it, one false size makes a Decoder keep all that it's pushed. With a limit of N, a block that says it has over N symbols, or over 16 × N + 64 bytes, fails with `:block_too_large`.

### You can get wrong symbols with no failure
- A stream has no checksum, so a flipped bit can go unnoticed.
- After you skip a damaged block, later reads can be wrong. A skip trusts the block's size, whether it says it has a code, and any code that's well formed. So later blocks may be read in the wrong code, or two records may pass as one. If that matters, give each record a checksum and a number.
- Two presets can share an id by accident, since it has only 31 bits of a CRC-32, and anyone can forge one. A decoder that has only the wrong preset reads with it. Prepare your presets in one list, which refuses such a pair, and get them from a source that you trust.

### A stream can be larger than you'd expect
- Without a preset, very short blocks can outgrow their input. A million random hex digits take 1.9 MB in blocks of 8, and 0.6 MB in blocks of 64.
- A preset can enlarge a stream of many blocks, because each block chooses without looking ahead. "acgt" 10,000 times, in blocks of 4, takes 30,009 bytes with no presets. It takes 70,005 with one that was trained on "she sells sea shells".

### Wide alphabets take memory and time
- A `Code` has an item for each symbol of the alphabet, so `count_symbols`, `read_description` and `Preset.train` take memory in proportion to it. `Preset.train` takes 7 GB for an alphabet of 2^26, and for 2^32 with a cap of 32 it ends the program.
- Under those widest limits, reading a stored preset of 16 bytes can take 0.9 GB.
- A stream can have any u32 as a symbol, but far-apart ids slow an encoder if the highest is over 32 times the block's size. One block of 100 million symbols from 4 million ids takes 95 s if they're 1,000 apart, and 4 s if an `Alphabet` numbers them from 0.
- The worst hostile streams that we've made decode at 1 MB/s on one core, and take up to 200 times their size in memory for each core that `decode` uses.

## Data that comes in pieces

```stet
import local/prefixcode { Decoder, Encoder, Limits }

fn main() {
  limits = Limits { max_block_size: 65_536 }
  var encoder = Encoder(limits), stream = List<u8>()
  stream.extend(encoder.block("she sells sea shells".bytes))
  stream.extend(encoder.block("she sees seals".bytes))  // This reuses the first block's code.
  stream.extend(encoder.finish())

  var decoder = Decoder<u8>.new(limits)
  for chunk in stream.chunks(5) {
    decoder.push(chunk)
    while decoder.next() is some(block) { Console.print(block.utf8_lossy()) }
  }

  decoder.finish()  // This fails if the stream was cut short.
}
```

`decoder.skip()` passes over the next block without decoding it, and returns how many symbols it says it has. A failure changes nothing, so it takes a skip to get past a damaged block. A Decoder keeps what it's pushed until that's read or skipped, so stop pushing at a failure that you don't skip past. Skips are quickest if you first push all that you have.

## Presets for short messages
A short message can spend more on describing its code than the code saves. A preset is a code that both ends already have, so a block names it in four bytes.

```stet
import local/prefixcode { Preset, Presets }

fn main() {
  // Train a preset on typical messages, and ship its description to both ends.
  stored = Preset.train(List.filled(100, copy "she sells sea shells".bytes)).description()

  // Each end prepares its list once, for any number of streams.
  presets = Presets([Preset.from_description(stored)])
  encoded = prefixcode.encode("she sees seals".bytes, presets: presets)
  Console.print(prefixcode.decode<u8>(encoded, presets: presets).utf8_lossy())
}
```

An Encoder and a Decoder take a list too. A decoder fails with `:unknown_preset(id)` at a preset that it lacks. So add a new preset to the decoders' lists first, and keep an old one there for as long as its messages last.

## A format of your own

```stet
import local/prefixcode { Code, Table }

fn main() {
  code = Code.from_counts([40, 20, 10, 5, 2, 1], 4)  // No word has over 4 bits.
  description = prefixcode.describe(code)
  packed = prefixcode.pack(code, [u16(0), 5, 1])

  (received, _) = prefixcode.read_description(description, 6, 4)
  Console.print("{prefixcode.unpack<u16>(Table(received), packed, 3)}")  // [0, 5, 1]
}
```

The lengths come from package-merge, and the words are in DEFLATE's canonical order, so only the lengths need storing. `stet doc prefixcode.stet` lists the other calls, demo/main.stet is a tour, and NOTES.md has the finer rules. The formats are at the top of src/format.stet and src/description.stet.

## Speed
These rates are from bench/load.stet on a shared Xeon server, in millions of symbols a second, and they vary by a quarter. `encode` and `decode` share a long stream among the cores, up to `STET_CORES`. An Encoder or a Decoder uses only its caller's thread.

| Data | `encode`, 1 core | 4 cores | `decode`, 1 core | 4 cores | A Decoder |
|-|-|-|-|-|-|
| Mixed bytes, in blocks of 65,536 | 700 | 1,700 | 900 | 2,800 | 900 |
| The same, in blocks of 4,096 | 370 | 900 | 600 | 2,000 | 650 |
| u16 word numbers, from 50,000 | 110 | 260 | 220 | 730 | 240 |
| Texts of 200 to 2,000 bytes, each a stream | 320 | 320 | 400 | 400 | 470 |

## What's proved
proved.stet states most of these rules, and the others are claims in src/. They hold for u8, u16 and u32, but aren't proved for a `Symbol` of yours. The proofs trust the standard library's claims, and don't rule out running out of memory. `stet add` doesn't run them, so it still lists some loops and calls of `panic`.

- **Codes are the best possible.** No word begins another. `Code.from_counts` gives every symbol that occurs a word of at least one bit within the cap, and no other such prefix code has a smaller total. For counts that add up to 2^56 or less, it fails only if there's no such code.
- **Each block gets the cheapest code that covers it.** An Encoder compares the previous code, each preset within its limits plus 32 bits, and a best code plus its description. So presets never make its first block larger. `choose_code` makes the same choice without presets.
- **Symbols come back exactly.** A Decoder returns what an Encoder was given, however that was split into blocks and chunks, if its limits are no tighter and it has the presets that were taken. An Encoder only refuses a block that's too large, has a symbol outside the alphabet, or has no code within the cap.
- **`decode` undoes `encode` for a short stream,** on the same terms. That's one of under 65,536 bytes, with either a single block or under 131,072 symbols. `unpack` undoes `pack`, and descriptions and stored presets read back with the same words under any limits that they fit.
- **Presets keep to their ids and the limits.** A Decoder only reads a block that names an id with a preset that has that id and is within its limits.
- **A skip passes exactly one block,** and returns as many symbols as a read would have. On an undamaged stream, with the limits and presets that a round trip needs, any mix of skips and reads gives the right symbols. Whatever happened to a skipped block's words, its sound code serves a sound block that comes next and reuses it, unless it's a fresh code with over eight words for each byte after the block's number of symbols.
- **Bad input is safe.** No input makes `decode`, `unpack`, `read_description`, `Table.read` or a Decoder panic or loop forever. A stream that's cut short is never taken for a whole one, and `decode` returns at most eight symbols for each byte. With a `max_block_size` of N, a Decoder never returns more than N symbols at once, or waits with over 16 × N + 74 bytes unread.

## What's checked at run time
The rules about encoding, `describe` and `choose_code` are proved for calls that don't panic. The encoders check on every call that a block has the size that was planned and that each symbol has a word, and they panic rather than write a wrong stream. That those checks always pass is only tested.

## What's only tested
- **Longer streams come back exactly from `encode` and `decode`,** even on one core. A proof can't follow how their blocks are shared out, so the tests compare them with an Encoder, a Decoder and the plain version in src/plain.tests. If you need the proof for a long stream, use an Encoder and a Decoder.
- `encode` chooses the same codes as an Encoder would.
- Training gives the best code for the samples' counts plus 1, and a preset's id stays the same when it's stored.
- Damage other than a cut is refused where the format rules it out, and with the right failure. So is a fresh code or a stored preset that's beyond the reader's limits.
- The formats are those that the comments give, descriptions are compact, and an Alphabet gives its values back.
- The scripts in test/ and slow/ check the main rules about time and memory in NOTES.md. The figures on this page were measured by hand.
