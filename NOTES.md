# Notes

## Open questions about the spec
- **How should `finish` fail at a whole block that has too many symbols?** The ticket says that such a block "fails in the same way" as a false size, so we fail with `:block_too_large`, as `next` does. At a whole block with any other damage, `finish` still fails with `UnreadBlock`.

## Rules that must always hold
1. No code word begins another.
2. Every symbol that I counted gets a code word, and none is longer than my cap. I'm refused only if that's impossible.
3. Every word has at least one bit, even if only one symbol occurs. No other such prefix code within the cap gives a smaller total for my counts.
4. The previous table is reused only when it covers every symbol of the block, and costs no more than the best fresh code plus that code's description. A tie reuses.
5. I get back exactly the symbols that I encoded, however the bytes are split on the way. That's about undamaged streams: a stream has no checksum.
6. Damaged input never crashes the decoder or makes it take memory out of proportion to the stream, and a stream that's cut short is never taken for a whole one.
7. A fresh code has no more words than its block has symbols. A decoder refuses one that has, with `:bad_description`.
8. With a `max_block_size` of N, whenever `next` returns none, at most 16 × N + 74 of the bytes that I pushed are still unread. No block that it returns has more than N symbols.
9. Whatever is encoded under some limits decodes exactly under the same or looser ones, `max_block_size` included. No limit is stored in the stream.

## Other rules
- The same counts and cap always give the same code. Among symbols with equal counts, a lower one never gets a shorter word than a higher one.
- A block with no symbols isn't written, and a decoder refuses one with `:bad_header`.
- `encode` makes blocks of `block_size` or `max_block_size` symbols, whichever is smaller. `Encoder.block` never splits a block: it refuses one that's over the limit with `BlockTooLarge`, before any other failure.
- With a `max_block_size` of N, `decode`, `next` and `finish` fail with `:block_too_large` as soon as a block's whole first varint is over 16 × N + 64. So they do at a whole block that says it has more than N symbols, before its code or words are looked at. Earlier blocks, and their failures, come first.
- A block's time depends on its own symbols, and hardly at all on the size of the code that it reuses.
- A refused block leaves an Encoder as it was, and the stream can go on. A damaged block leaves a Decoder as it was, so it fails there again.
- Padding has to be zeros, and nothing may follow a stream's last byte. A varint with needless bytes is accepted, even the zero that ends a stream, though it's never written.
- Lengths may leave patterns unused. Meeting such a pattern, or a symbol that doesn't fit the type being decoded, fails with `:unknown_word`.
