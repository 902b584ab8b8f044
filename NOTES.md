# Notes

## Open questions about the spec
- **Does rule 15 count the stream itself, or a prepared preset?** Far-apart ids make every fresh code's description longer, and streams have to keep their bytes, so over many blocks the stream alone can grow by more than the rule allows. So the rule leaves the stream out, and rule 16 limits that. A preset has no block, so it counts as one with a symbol for each of its words.

## Rules that must always hold
1. No code word begins another.
2. Every symbol that I counted gets a code word, and none is longer than my cap. I'm refused only if that's impossible.
3. Every word has at least one bit, even if only one symbol occurs. No other such prefix code within the cap gives a smaller total for my counts.
4. The previous table is reused only when it covers every symbol of the block, and costs no more than the best fresh code plus that code's description, or than any preset plus its id. A tie reuses.
5. I get back exactly the symbols that I encoded, however the bytes are split on the way. That's about undamaged streams: a stream has no checksum.
6. Damaged input never crashes the decoder or makes it take memory out of proportion to the stream, and a stream that's cut short is never taken for a whole one.
7. A fresh code has no more words than its block has symbols. A decoder refuses one that has, with `:bad_description`. A preset may have more.
8. With a `max_block_size` of N, whenever `next` or `skip` returns none, at most 16 × N + 74 of the bytes that I pushed are still unread. No block that they return or skip has more than N symbols.
9. Whatever is encoded under some limits decodes exactly under the same or looser ones, `max_block_size` included, if the decoder's list has the presets that were taken, in any order and among any others. No limit is stored in the stream.
10. No block could have been written in fewer bits by another of its three choices: the previous code, a preset plus 32 bits, or a fresh code plus its description. So presets never make a message of one block larger.
11. A block is never decoded with a preset other than one whose id was named.
12. No preset lets a stream get past its limits.
13. A skip moves past exactly one block, however the bytes were split into chunks.
14. If the block could have been read, the number that a skip returns is how many symbols reading would have given.
15. Spreading my ids apart never adds more memory than 32 bytes for each symbol of a block, plus 32 MB for each core, whether I encode or decode.
16. A stream that I'm given holds at most twice its size in memory, plus a few kilobytes.
17. A skipped block's sound code serves the blocks that reuse it, whatever happened to its words. The one exception is a fresh code with more than eight words for each byte that follows the block's number of symbols.

## Other rules
- The same counts and cap always give the same code. Among symbols with equal counts, a lower one never gets a shorter word than a higher one.
- A block with no symbols isn't written, and a decoder refuses one with `:bad_header`.
- `encode` makes blocks of `block_size` or `max_block_size` symbols, whichever is smaller. `Encoder.block` never splits a block: it refuses one that's over the limit with `BlockTooLarge`, before any other failure.
- With a `max_block_size` of N, `decode`, `next`, `skip` and `finish` fail with `:block_too_large` as soon as a block's whole first varint is over 16 × N + 64. So they do at a whole block that says it has more than N symbols, before its code or words are looked at. Earlier blocks, and their failures, come first. At a whole block with any other damage, or an unknown preset, `finish` fails with `UnreadBlock`.
- A block's time depends on its own symbols, and hardly at all on the size of the code that it reuses, or on the sizes of the presets in a prepared list.
- A refused block leaves an Encoder as it was, and the stream can go on. A damaged block leaves a Decoder as it was, so reading fails there again until the block is skipped.
- Padding has to be zeros, and nothing may follow a stream's last byte. A varint with needless bytes is accepted, even the zero that ends a stream, though it's never written.
- Lengths may leave patterns unused. Meeting such a pattern, or a symbol that doesn't fit the type being decoded, fails with `:unknown_word`.
- A tie among a block's choices goes to the previous code, then to the earliest preset in the list, and then to a fresh code. A preset that's taken becomes the previous code.
- A stream that takes no preset has the bytes that it would have with no list, and a list doesn't change which blocks are refused.
- Training adds 1 to the count of every symbol of the alphabet. It fails at the first symbol outside the alphabet, and otherwise if the cap has too few words for the alphabet. `max_block_size` doesn't limit a sample.
- A preset is just its words, so codes that differ only in how many symbols follow their last word make the same one. Its id is the CRC-32 of the description that `describe` writes, with the highest bit set, even if it was read from another description of those words. Nothing may follow a stored preset.
- Preparing refuses the first preset in the list that has a word outside the alphabet, a word over the cap, or the id of an earlier one with other words. The same preset twice is harmless, and so is one with no words, which is never taken.
- A block whose code starts with a 1 bit names a preset. If it ends inside the id, it fails with `:truncated`. If the id isn't in the list, or there's no list, it fails with `:unknown_preset(id)`, after the check for a block that's too large and before any damage to its words.
- Under tighter limits than a list was prepared for, an encoder passes over a preset that has a word beyond the stream's cap or alphabet. A decoder refuses to read a block that names one, with `:alphabet_too_large` or `:word_too_long`, as it would that code's description.
- A skip needs only a block's size and its number of symbols to be sound, and a skipped block counts as read. It returns none if no whole block is waiting. It fails as reading does at a block that's too large, a damaged size or number, or bytes after the stream's end, and then changes nothing.
- A skip returns a block's number of symbols even if the block has too few bytes for that many, up to `max_block_size`. That number is only damaged, with `:bad_header`, if it's 0 or its varint doesn't end.
- A skip trusts a block's size, whether it says it has a code, and any code that's well formed, even if reading that block failed.
- If a skipped block's code is malformed, unknown, beyond the limits or the exception in rule 17, then reading a block that reuses it fails as reading the skipped block would, and never falls back on an earlier code. For a fresh code in a block with fewer bits than symbols, that's always `:truncated`. Such a block can be skipped too.
- A skip's time hardly depends on how many symbols its block has. It does build the table for a fresh code if the next block reuses it, or if that block's head hasn't arrived, which takes time for each word of the code.
