import random
import ./code { Code }
import ./samples { plain_pack, random_code, random_symbols, staircase }

test "each group has the whole words at the start of its bits" {
  max_length = each(1, 2, 3, 5, 9, 12, 13, 20)
  var rng = random.new(max_length), groups = Groups {}
  table = Table(each(random_code(edit rng, 256, max_length), staircase(max_length)))
  groups.fill(table)
  for index in 0..1 << group_bits {
    var size = 0, width = 0, symbols = u32(0)
    while size < max_group
        and table.find((u64(index) << (64 - group_bits)) <<% width) is some(entry)
        and width + entry.length <= group_bits {
      symbols |= entry.symbol << (8 * size)
      (size, width) = (size + 1, width + entry.length)
    }

    expect groups.symbols[index] == symbols and groups.moves[index] == (size << size_shift) + width
  }
}

test "lanes that move at different speeds all get near their ends" {
  max_length = each(4, 12, 13, 32)
  var rng = random.new(each(0..6))
  code = each(random_code(edit rng, 256, max_length), staircase(max_length))
  lanes = List.filled_by(lane_count, _ => {
    any_words = random_symbols(edit rng, code, 400)
    if rng.chance(0.5) { any_words } else { List.filled(400, any_words[0]) }
  })

  symbols = lanes.flatten()
  var starts = [Position(0); lane_count], out = List.filled(symbols.size, u8(0))
  for lane in 0..lane_count { starts[lane] = bits_of(code, symbols[..400 * lane]) }
  progress = read_groups(Table(code), plain_pack(code, symbols), starts, edit out)
  for lane, place in progress.places {
    expect 400 * (lane + 1) - 64 <= place <= 400 * (lane + 1)
    expect out[400 * lane..place].map(byte => u32(byte)) == symbols[400 * lane..place]
    expect progress.positions[lane] == bits_of(code, symbols[..place])
  }
}

fn bits_of(code: Code, symbols: [u32]) -> Int { symbols.sum(symbol => Int(code.lengths[symbol])) }
