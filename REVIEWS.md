# Reviews

## 2027-01-07, at 6b32f75

### What I tried
I used callers that aren't committed, on a machine with 4 cores and 24 GB.

- 2,092 random streams of up to 8 million symbols: u8, u16, u32 and a `Symbol` with no number 0, with caps from 1 to 32, alphabets up to 2^32, blocks from 1 symbol up, and trained presets that were stored and read back. `encode` gave an Encoder's bytes, and `decode` and random mixes of chunks, skips and reads gave the right symbols. With flipped bits, cuts and tighter caps, `decode` and a Decoder always agreed.
- Every flipped bit after the size of a block with a fresh code, in several streams, and then reading on as README.md shows.
- One block of 2^32 + 5 bytes, blocks of up to 130 million u32s, codes for 2^20 symbols with many ties, a list of 20,000 presets, and an empty alphabet.

### Bugs, worst first
Bytes are in hex. The streams in 1 and 3 go to a `Decoder<u8>` with the default limits, which calls `skip` whenever `next` fails.

1. **After a refused block is skipped, an undamaged block can be read as wrong symbols, with no failure.**
   - Input: `15 29 03 A8 46 42 6C 08 38 08 1C E2 E7 0D 00 BC D0 B6 8E D7 8B 00 02 06 8E 00`. That's an Encoder's stream of "she sells sea shells" and "sea", with one bit of the description flipped: the 38 was 30.
   - Right answer: the second read fails. README.md says that if a skipped block's code was damaged, reading the blocks that reuse it "fails for the same reason until a block has its own".
   - What it did: the first read failed with `:unknown_word`, the skip returned 20, the second read returned "seh", and `finish` succeeded.
   - A second input: `08 11 03 20 00 41 01 87 55 08 10 03 30 00 41 01 8F 55 02 0C E0 00`. That's "abababab", "cdcdcdcd" and "dddccc", where the 10 was 11. The second block's size and number of symbols are intact. It failed with `:wrong_size` and was skipped, and then the third was read in the first block's code, as "bbbaaa".
   - It's rare. In a stream of 400 short records, it followed 3 of the 56,258 flips that made a read fail, and one turned "id=74739 qty=73" into "id=84829 qty=82". A stream has no checksum, but here the Decoder had already refused the block.

2. **A sound stream that `encode` wrote stops `decode` and a Decoder with "The program ran out of memory", when they've used about 1 GB of 24.**
   - Input: 130,000,000 u32s, where symbol i is i mod 8,000,000, except that the first is 4,294,967,295. The limits are `alphabet_size: 1 << 32`, `max_length: 32` and `max_block_size: 130_000_000`, and that's the `block_size` too. The stream has 372,924,269 bytes.
   - Right answer: the symbols. README.md says that any u32 can be a symbol, and that a round trip is exact. If the first symbol is 8,000,000 instead, the stream is 11 bytes shorter, and both decode it in under 2 GB.
   - What it did: `decode` and `Decoder.next` each ended the program with exit code 102. A stream of the same kind with 299 MB was decoded.

3. **A skipped block's sound code is lost if too many of its words are missing.**
   - Input: `08 79 03 20 00 41 01 87 55 02 08 60 00`. That's "ab" 30 times and then "abba". The first block has lost its last seven bytes of words, and its size, number of symbols and description are all right.
   - Right answer: after the skip, "abba". NOTES.md says that a skipped block's code becomes the previous code "even if its words are damaged", and counts lost words as damage that a skip gets past. With one more byte of words, and the size 09, it does read "abba".
   - What it did: the skip returned 60, and then the undamaged second block failed with `:truncated`.

4. **Encoding one long block of many sparse ids takes minutes, where seconds would do.**
   - Input: 130,000,000 u32s, drawn at random from 4,000,000 evenly spaced ids, as one block with `alphabet_size: 1 << 32` and `max_length: 32`.
   - Right answer: README.md says that such a block takes "tens of nanoseconds for each symbol". With the ids numbered from 0 in an alphabet of 4,000,000, it takes 5 s.
   - What it did: `encode` took 107 s, or 830 ns for each symbol. Ten million such symbols took 8 s.

### Known gaps that could hurt, for the owner to decide
- **An encoder's memory can be 64 times its input's.** README.md allows 256 bytes for each symbol of a block. One block of 2^25 u32s (128 MB), with just 256 different ids spread over an alphabet of 2^30, took 8.2 GB. With one symbol fewer, it took 0.3 GB. At that rate, 2^27 symbols in an alphabet of 2^32 would take 32 GB, which I didn't run.
- **A skip can take nearly as long as a read,** though the ticket asks that its time hardly depend on the number of symbols. I pushed one block at a time, and no symbol repeated. Skipping 1,000 symbols took 0.04 ms, and skipping a million took 19 ms, against 23 ms to read them.
- **A damaged size can make a skip pass two records unnoticed.** `08 11 03 20 00 41 01 87 55 02 08 60 02 08 90 02 08 30 00` has four records. With its first 02 changed to 05, two skips returned 8 and 4, the next read gave the fourth record in place of the third, and `finish` succeeded.
- **A stored preset can be a memory bomb under wide limits.** With `alphabet_size: 1 << 32` and `max_length: 32`, `Preset.from_description` took 0.9 GB for the 16 bytes `00 00 00 20 00 00 0E 72 09 80 00 00 1F FF FF E0`, which have 2^26 words. A description of 2^32 words is only a few bytes longer.
- **Two presets can share an id by accident.** I met a pair after 42,291 random ones. A decoder that had only the other one gave wrong symbols, with no failure, for 278 of 833 messages of four symbols.
