import ./code { Code }
import ./encoder { Encoder }
import ./fixtures { eight, preset_p, preset_q, presets_with_one_id }

test "a preset with a word over the cap or outside the alphabet is refused" {
  expect Presets([preset_p()], Limits { alphabet_size: 8, max_length: 7 }).prepared.size == 1
  expect Presets([preset_p()], Limits { ..eight, max_length: 6 }) fails :word_too_long(0xb346_30a0)
  expect Presets([preset_p()], Limits { alphabet_size: 7 }) fails :outside_alphabet(0xb346_30a0)
}

test "only a preset's words have to be in the alphabet" {
  presets = [Preset(Code.from_lengths([1, 1, 0, 0])), Preset(Code.empty())]
  expect Presets(presets, Limits { alphabet_size: 2, max_length: 1 }).prepared.size == 2
}

test "the same preset twice is accepted" {
  expect Presets([preset_p(), preset_q(), preset_p()], eight).prepared.size == 3
}

test "two presets with different words and the same id are refused" {
  limits = Limits { alphabet_size: 16 }
  (first, second) = presets_with_one_id()
  expect Presets([each(first, second)], limits).prepared.size == 1
  expect Presets([first, second], limits) fails :same_id(0x877d_5195)
  expect Presets([second, preset_p(), first], limits) fails :same_id(0x877d_5195)
}

test "a preset with symbols from all over a u32 is prepared in little memory" {
  // The description is that of a block with two symbols, between its head and its words.
  limits = Limits { alphabet_size: 1 << 32 }
  var encoder = Encoder(limits)
  block = encoder.block([7, u32.max_value()])
  preset = Preset.from_description(block[2..block.size - 1], limits)
  expect Presets([preset], limits).prepared[0].table.symbols == [7, u32.max_value()]
}
