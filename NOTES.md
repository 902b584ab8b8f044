# Notes

## Rules that must always hold
1. No code word begins another.
2. Every symbol that I counted gets a code word, and none is longer than my cap. I'm refused only if that's impossible.
3. Every word has at least one bit, even if only one symbol occurs. No other such prefix code within the cap gives a smaller total for my counts.
4. A block is written in the cheapest code that covers all of its symbols: the previous code, a preset plus 32 bits, or the best fresh code plus its description. A tie goes to the earlier of those, and among presets to the earlier in the list. So presets never make a message of one block larger.
5. I get back exactly the symbols that I encoded, however the bytes are split on the way. That takes an undamaged stream, the same or looser limits, `max_block_size` included, and a list that has the presets that were taken, in any order and among any others. A stream stores no checksum and no limit.
6. Damaged input never crashes the decoder or makes it take memory out of proportion to the stream, and a stream that's cut short is never taken for a whole one.
7. A fresh code has no more words than its block has symbols. A decoder refuses one that has, with `:bad_description`. A preset may have more.
8. With a `max_block_size` of N, whenever `next` or `skip` returns none, at most 16 × N + 74 of the bytes that I pushed are still unread. No block that they return or skip has more than N symbols.
9. A block is never decoded with a preset other than one whose id was named, and no preset lets a stream get past its limits.
10. A skip moves past exactly one block, however the bytes were split into chunks. If the block could have been read, the skip returns how many symbols that would have given.
11. A skipped block's sound code serves the blocks that reuse it, whatever happened to its words. The one exception is a fresh code with more than eight words for each byte that follows the block's number of symbols.
12. Spreading my ids apart never adds more memory than 32 bytes for each symbol of a block, plus 32 MB for each core, whether I encode or decode. That leaves out the stream itself, and a preset counts as a block with a symbol for each of its words.
13. A stream that I'm given holds at most twice its size in memory, plus a few kilobytes.

## Other rules

### Codes and blocks
- The same counts and cap always give the same code. Among symbols with equal counts, a lower one never gets a shorter word than a higher one. Counts can add up to 2^56.
- A block with no symbols isn't written, and a decoder refuses one with `:bad_header`.
- `encode` makes blocks of `block_size` or `max_block_size` symbols, whichever is smaller. `Encoder.block` never splits a block: it refuses one that's over the limit with `BlockTooLarge`, before any other failure.
- A refused block leaves an Encoder as it was, and the stream can go on.
- The bytes and the failures are the same on any number of cores.

### Damage
- `decode`, `next`, `skip` and `finish` fail with `:block_too_large` as soon as a block's whole size has arrived and is too large. If it's the number of symbols, they do once the block is whole, before its code or words are looked at. Earlier blocks, and their failures, come first.
- At a whole block with any other damage, or an unknown preset, `finish` fails with `UnreadBlock`.
- Padding has to be zeros, and nothing may follow a stream's last byte. A varint with needless bytes is accepted, even the zero that ends a stream, though it's never written. One of over 64 bits fails with `:bad_header`.
- Lengths may leave patterns unused. Meeting such a pattern, or a symbol that doesn't fit the type being decoded, fails with `:unknown_word`.

### Presets
- A preset that's taken becomes the previous code. One that's never taken has no effect on a stream, and none can save a block that would be refused.
- Training fails at the first symbol outside the alphabet, and otherwise if the cap has too few words for the alphabet. `max_block_size` doesn't limit a sample.
- A preset is just its words, so codes that differ only in how many symbols follow their last word make the same one. Its id is the CRC-32 of the description that `describe` writes, with the highest bit set, even if it was read from another description of those words. Nothing may follow a stored preset.
- Preparing refuses the first preset in the list that has a word outside the alphabet, a word over the cap, or the id of an earlier one with other words, in that order. The same preset twice is harmless, and so is one with no words, which is never taken.
- Under tighter limits than a list was prepared for, an encoder passes over a preset that's beyond them. A decoder refuses a block that names one, with `:alphabet_too_large` or else `:word_too_long`, as it would that code's description.
- A block whose code starts with a 1 bit names a preset. If it ends inside the id, it fails with `:truncated`. An unknown id is reported after the check for a block that's too large, and before any damage to its words.

### Skipping
- A skip needs only a block's size and its number of symbols to be sound, and a skipped block counts as read. It returns none if no whole block is waiting. It fails as reading does at a block that's too large, a damaged size or number, or bytes after the stream's end.
- A skip returns a block's number of symbols even if the block has too few bytes for that many. That number is only damaged, with `:bad_header`, if it's 0 or its varint doesn't end.
- If a skipped block's code is malformed, unknown, beyond the limits or the exception in rule 11, then reading a block that reuses it fails as reading the skipped block would, and never falls back on an earlier code. For a fresh code in a block with fewer bits than symbols, that's always `:truncated`. Such a block can be skipped too.

### Time and memory
- A block's time depends on its own symbols, and hardly at all on the size of the code that it reuses, or on the sizes of the presets in a prepared list. An encoder does try each preset for each block, which `encode` does on one core.
- An Encoder keeps its current code's words between blocks. They take at most 2 KB, or 256 bytes for each symbol of the longest block that used them. Neither they nor a prepared preset's words take over 16 MB plus 24 bytes for each word.
- While `encode` runs, it takes room for the stream that it expects from samples of its input, and up to three times the stream's size if it has to grow that.
- Decoding takes time in proportion to the stream's size, whatever the limits. After a `push`, a Decoder holds no more bytes that it has read than bytes that it hasn't.
- A skip's time hardly depends on how many symbols its block has. It does build the table for a fresh code if the next block reuses it, or if that block's head hasn't arrived, which takes time for each word of the code.
