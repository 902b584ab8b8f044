# Notes

## Open questions about the spec
- **May a code word be empty?** If only one symbol occurs, a word of no bits would give the smallest total. We say no, and give it one bit, as DEFLATE does, so that a few bytes can never decode to a huge output. "The smallest total" is among codes whose words have at least one bit.
- **"Costs no more" than what?** We compare the block under the previous code with the block under the best fresh code plus that code's description. A tie goes to the previous code.
- **May a block's fresh code have words that the block doesn't need?** We refuse one that has more words than its block has symbols, with `:bad_description`, since otherwise 26 bytes could ask a decoder for a table of 50 GB. Our encoders never write one. The alternative would let another writer send a large, fixed code with a short first block, and would need a limit on words in `Limits`.
- **Should a stream have a checksum?** It has none, so we take "decoding is exact" to be about undamaged streams. Of all the single bits that could be flipped in one short text's stream, 83% gave wrong symbols and no failure. A checksum would cost four bytes for each block and some speed, and would change the format.
- **Should a Decoder limit a block's size?** It doesn't, since an encoder's blocks can be any size. It keeps what it's pushed until the block is whole, so after a damaged or hostile size it holds all the rest of the input, and only `finish` fails. The alternative is a largest block in `Limits`.

## Rules that must always hold
1. No code word begins another.
2. Every symbol that I counted gets a code word, and none is longer than my cap. I'm refused only if that's impossible.
3. No other prefix code within the cap gives a smaller total for my counts.
4. The previous table is reused only when it covers every symbol of the block and costs no more.
5. I get back exactly the symbols that I encoded, however the bytes are split on the way.
6. Damaged input never crashes the decoder or makes it take memory out of proportion to the stream, and a stream that's cut short is never taken for a whole one.

## Other rules
- The same counts and cap always give the same code. Among symbols with equal counts, a lower one never gets a shorter word than a higher one.
- A block with no symbols isn't written, and a decoder refuses one with `:bad_header`.
- A refused block leaves an Encoder as it was, and the stream can go on. A damaged block leaves a Decoder as it was, so it fails there again.
- Padding has to be zeros, and nothing may follow a stream's last byte. A varint with needless bytes is accepted, even the zero that ends a stream, though it's never written.
- Lengths may leave patterns unused. Meeting such a pattern, or a symbol that doesn't fit the type being decoded, fails with `:unknown_word`.
