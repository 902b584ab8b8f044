// A tour of the package.

import prefixcode { Alphabet, Code, Decoder, Encoder, Limits, Preset, Presets }

// A tighter cap shortens the rare symbols' words, and adds a little to the total.
fn show_caps() {
  counts: List<Size> = [40, 20, 10, 5, 2, 1]
  for max_length in [5, 4, 3] {
    code = Code.from_counts(counts, max_length)
    var line = "At most {max_length} bits:"
    for symbol in 0..counts.size {
      if code.word(symbol) is some(word) { line.add(" {word}") }
    }

    cost = code.cost(counts) else panic("a code covers its own counts")
    Console.print("{line} ({cost} bits in all)")
  }
}

// The second block reuses the first one's code. The third has new letters, so it gets its own.
fn show_stream() {
  var encoder = Encoder(), decoder = Decoder<u8>.new()
  for text in ["she sells sea shells", "she sees seals sell", "a quick brown fox"] {
    block = encoder.block(text.bytes)
    decoder.push(block)
    while decoder.next() is some(bytes) {
      Console.print("{block.size} bytes: {bytes.utf8_lossy()}")
    }
  }

  decoder.push(encoder.finish())
  decoder.finish()
}

// Whole words can be symbols. The stream has only their numbers, so both ends need the alphabet.
fn show_words() {
  words = "to be or not to be".words().map(word => Text(word))
  alphabet = Alphabet.of(words)
  limits = Limits { alphabet_size: alphabet.size() }
  encoded = prefixcode.encode(alphabet.to_symbols(words), limits)
  decoded = alphabet.to_values(prefixcode.decode<u32>(encoded, limits))
  Console.print("{encoded.size} bytes: {decoded.join(" ")}")
}

// A short message is smaller if it can name a code that both ends have.
fn show_preset() {
  samples = List.filled(100, copy "she sells sea shells".bytes)
  stored = Preset.train(samples).description()
  presets = Presets([Preset.from_description(stored)])
  message = "she sees seals".bytes
  encoded = prefixcode.encode(message, presets: presets)
  decoded = prefixcode.decode<u8>(encoded, presets: presets).utf8_lossy()
  Console.print(
    "{encoded.size} bytes, and {prefixcode.encode(message).size} with no preset: {decoded}"
  )
}

fn main() {
  show_caps()
  show_stream()
  show_words()
  show_preset()
}
