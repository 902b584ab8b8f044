// The ways in which input can fail to decode.

pub type Damaged =
  | truncated     // The input ends too soon.
  | unknown_word  // Some bits aren't the word of any symbol.
  | wrong_size    // The words don't take up just the space that they were given.

Damaged is Shown {
  fn text(self) -> LogLine {
    match self {
      :truncated => "the encoded data ends too soon"
      :unknown_word => "the encoded data has bits that aren't the word of any symbol"
      :wrong_size => "the encoded data isn't the right size for its symbols"
    }
  }
}
