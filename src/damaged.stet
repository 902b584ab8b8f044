// The ways in which input can fail to decode.

pub type Damaged =
  | truncated
  | unknown_word
  | wrong_size
  | bad_header
  | trailing_bytes
  | bad_description
  | alphabet_too_large
  | word_too_long
  | block_too_large
  | unknown_preset(u32)  // This has the id that a block named.

Damaged is Shown {
  fn text(self) -> LogLine {
    match self {
      :truncated => "the encoded data ends too soon"
      :unknown_word => "the encoded data has bits that aren't the word of any symbol"
      :wrong_size => "the encoded data isn't the right size for its symbols"
      :bad_header => "a block's header is damaged"
      :trailing_bytes => "there's more data after the end of the stream"
      :bad_description => "a code's description is damaged"
      :alphabet_too_large => "a code has more symbols than the decoder's alphabet_size"
      :word_too_long => "a code has a word that's longer than the decoder's max_length"
      :block_too_large => "a block is larger than the decoder's max_block_size allows"
      :unknown_preset(id) => "a block names the preset {id.hex(8)}, which the decoder wasn't given"
    }
  }
}
