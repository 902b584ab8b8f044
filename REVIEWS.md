# Reviews

## 2027-01-07, at 6b32f75

### What I tried
I used callers that aren't committed, on a machine with 4 cores and 24 GB.

- 2,092 random streams of up to 8 million symbols: u8, u16, u32 and a `Symbol` with no number 0, with caps from 1 to 32, alphabets up to 2^32, blocks from 1 symbol up, and trained presets that were stored and read back. `encode` gave an Encoder's bytes, and `decode` and random mixes of chunks, skips and reads gave the right symbols. With flipped bits, cuts and tighter caps, `decode` and a Decoder always agreed.
- Every flipped bit after the size of a block with a fresh code, in several streams, and then reading on as README.md shows.
- One block of 2^32 + 5 bytes, blocks of up to 130 million u32s, codes for 2^20 symbols with many ties, a list of 20,000 presets, and an empty alphabet.

### Bugs, worst first
Bytes are in hex. The streams in 1 and 3 go to a `Decoder<u8>` with the default limits, which calls `skip` whenever `next` fails.

1. **After a refused block is skipped, an undamaged block can be read as wrong symbols, with no failure.**
   - Input: `15 29 03 A8 46 42 6C 08 38 08 1C E2 E7 0D 00 BC D0 B6 8E D7 8B 00 02 06 8E 00`. That's an Encoder's stream of "she sells sea shells" and "sea", with one bit of the description flipped: the 38 was 30.
   - Right answer: the second read fails. README.md says that if a skipped block's code was damaged, reading the blocks that reuse it "fails for the same reason until a block has its own".
   - What it did: the first read failed with `:unknown_word`, the skip returned 20, the second read returned "seh", and `finish` succeeded.
   - A second input: `08 11 03 20 00 41 01 87 55 08 10 03 30 00 41 01 8F 55 02 0C E0 00`. That's "abababab", "cdcdcdcd" and "dddccc", where the 10 was 11. The second block's size and number of symbols are intact. It failed with `:wrong_size` and was skipped, and then the third was read in the first block's code, as "bbbaaa".
   - It's rare. In a stream of 400 short records, it followed 3 of the 56,258 flips that made a read fail, and one turned "id=74739 qty=73" into "id=84829 qty=82". A stream has no checksum, but here the Decoder had already refused the block.

2. **A sound stream that `encode` wrote stops `decode` and a Decoder with "The program ran out of memory", when they've used about 1 GB of 24.**
   - Input: 130,000,000 u32s, where symbol i is i mod 8,000,000, except that the first is 4,294,967,295. The limits are `alphabet_size: 1 << 32`, `max_length: 32` and `max_block_size: 130_000_000`, and that's the `block_size` too. The stream has 372,924,269 bytes.
   - Right answer: the symbols. README.md says that any u32 can be a symbol, and that a round trip is exact. If the first symbol is 8,000,000 instead, the stream is 11 bytes shorter, and both decode it in under 2 GB.
   - What it did: `decode` and `Decoder.next` each ended the program with exit code 102. A stream of the same kind with 299 MB was decoded.

3. **A skipped block's sound code is lost if too many of its words are missing.**
   - Input: `08 79 03 20 00 41 01 87 55 02 08 60 00`. That's "ab" 30 times and then "abba". The first block has lost its last seven bytes of words, and its size, number of symbols and description are all right.
   - Right answer: after the skip, "abba". NOTES.md says that a skipped block's code becomes the previous code "even if its words are damaged", and counts lost words as damage that a skip gets past. With one more byte of words, and the size 09, it does read "abba".
   - What it did: the skip returned 60, and then the undamaged second block failed with `:truncated`.

4. **Encoding one long block of many sparse ids takes minutes, where seconds would do.**
   - Input: 130,000,000 u32s, drawn at random from 4,000,000 evenly spaced ids, as one block with `alphabet_size: 1 << 32` and `max_length: 32`.
   - Right answer: README.md says that such a block takes "tens of nanoseconds for each symbol". With the ids numbered from 0 in an alphabet of 4,000,000, it takes 5 s.
   - What it did: `encode` took 107 s, or 830 ns for each symbol. Ten million such symbols took 8 s.

### Known gaps that could hurt, for the owner to decide
- **An encoder's memory can be 64 times its input's.** README.md allows 256 bytes for each symbol of a block. One block of 2^25 u32s (128 MB), with just 256 different ids spread over an alphabet of 2^30, took 8.2 GB. With one symbol fewer, it took 0.3 GB. At that rate, 2^27 symbols in an alphabet of 2^32 would take 32 GB, which I didn't run.
- **A skip can take nearly as long as a read,** though the ticket asks that its time hardly depend on the number of symbols. I pushed one block at a time, and no symbol repeated. Skipping 1,000 symbols took 0.04 ms, and skipping a million took 19 ms, against 23 ms to read them.
- **A damaged size can make a skip pass two records unnoticed.** `08 11 03 20 00 41 01 87 55 02 08 60 02 08 90 02 08 30 00` has four records. With its first 02 changed to 05, two skips returned 8 and 4, the next read gave the fourth record in place of the third, and `finish` succeeded.
- **A stored preset can be a memory bomb under wide limits.** With `alphabet_size: 1 << 32` and `max_length: 32`, `Preset.from_description` took 0.9 GB for the 16 bytes `00 00 00 20 00 00 0E 72 09 80 00 00 1F FF FF E0`, which have 2^26 words. A description of 2^32 words is only a few bytes longer.
- **Two presets can share an id by accident.** I met a pair after 42,291 random ones. A decoder that had only the other one gave wrong symbols, with no failure, for 278 of 833 messages of four symbols.

## 2027-01-07, at e83f34c

The code is the same as in the review above, so its four bugs stand. I looked where it didn't.

### What I tried
I used callers that aren't committed, on a machine with 4 cores and 24 GB. None of these gave a wrong answer.

- 10,708 random codes from `Code.from_lengths`, with unused patterns and words of up to 32 bits, on 1, 3 and 4 cores, and 108 as JavaScript. Each went through `describe`, `read_description`, `pack`, `unpack` and `Table.read` among other fields, and was a preset for a stream of up to 10 million symbols. The symbols were u8, u16, u32 and a `Symbol` with gaps in its numbers, and each stream was also decoded as u8.
- 14 patterns that can trouble a sort or a hash, of up to 4 million items, through `encode`, `Code.from_counts` and `Alphabet.of`. The only slow one was the random sparse ids of bug 4 above.
- A stream of 4.5 GB in 70,000 blocks, `encode` and `decode` inside a caller's own parallel loop with one shared list of presets, and README.md's five examples after `stet add`.
- Memory: keeping many results, working under a limit, and hostile streams on several cores.

### Bugs, worst first
1. **A stream that `encode` returns can hold on to as much memory as its input took, so a program that keeps streams runs out.**
   - Input: 500 lists of 5,000,000 bytes, each 0, 1, 0, 1 and so on or 1, 0, 1, 0. Make each in turn, `encode` it with the defaults, and keep only the result. Do that inside `tasks.isolated` with `memory: 1 << 30`.
   - Right answer: all 500 streams, which come to 313 MB. Keeping data small in memory is a main use of compressing it. The same loop finishes under that limit if it gets the streams from an Encoder, or keeps a fresh copy of each of `encode`'s.
   - What it did: the task stopped with "the work ran out of memory" after fewer than 190 streams, when those came to under 120 MB. Lists of 4,000,000 bytes stop it too.
   - With no limit, it costs real memory, though how much depends on what else the program does. I encoded 1,000 such lists of 5 to 6 million symbols, of varying sizes, and decoded each once as a check. The streams came to 0.7 GB, and keeping them took 3.6 GB. For u16s in an alphabet of 65,536 it took 9.8 GB, against 11 GB for the inputs. With fresh copies it took 0.7 GB, and with an Encoder 1.3 GB.
   - One call can fail too. Under a limit of 160 MB, making one such list of 100 MB and encoding it ran out of memory. Its stream has 12.5 MB, and an Encoder wrote it within the limit.

### Known gaps that could hurt, for the owner to decide
- **On several cores, a hostile stream takes more memory than README.md's "200 times".** A sound stream of 4,522,593 bytes took `decode<u32>` 1.6 GB on 4 cores, which is 360 times its size. It took 0.6 GB on one core, and a Decoder took 0.4 GB. Its first block is 2^25 zeros, under a fresh code in which 0 has one bit and the other symbols below 2^25 have 32. Then 40 blocks of 65,536 zeros reuse that code. It needs wide limits: I used `alphabet_size: 1 << 32`, `max_length: 32` and a `max_block_size` of a billion.
- **A preset can more than double a stream of many short blocks.** README.md only promises no harm to the first block. "acgt" 10,000 times, in blocks of 4, takes 30,009 bytes with no list. It takes 70,005 with a preset that was trained on 100 samples of "she sells sea shells". Each block does take its cheapest choice.
- **Short blocks can come out far larger than their input.** A million random hex digits take 1,880,287 bytes in blocks of 8, and 1,264,225 in blocks of 16, against 584,949 in blocks of 64. That follows the rules, since a block that lacks a digit gets a code that the next can't reuse. README.md recommends presets for short messages, but doesn't say that a long stream of short records needs one too.
- **Training on a wide alphabet ends the program, however few the samples.** `Preset.train` on the three u32s 1, 2, 3, with `max_length: 32`, took 9 s and 7 GB for an alphabet of 2^26. For 2^32, which README.md allows so that any u32 can be a symbol, it stopped with "The program ran out of memory", and not with a failure that a caller can catch.
