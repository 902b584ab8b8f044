// Turns bits back into symbols.
//
// Each lookup has to wait for the one before it, to learn where its word starts. So if we know
// where several parts of the input start, we read them side by side, in lanes.

import hint
import cursor/bits
import ./damaged { Damaged }
import ./lookup { Entry, RootBits, Table, small_root }
import ./symbol { Symbol }

// How many of the bits from `bits.peek_at` are sure to be valid.
const window_bits = 57

// Reads `count` symbols, which have to take up all of `input`, apart from its padding of zeros.
// Lane i starts at bit `starts[i]`, and has `count / lanes` symbols. The last has the rest too.
pub fn unpack_lanes<S: Symbol, lanes>(
  table: Table,
  input: [u8],
  starts: [Size; lanes],
  count: Size,
) -> List<S> fails Damaged {
  // Every word has a bit, so a false count can't make us allocate much.
  end = 8 * input.size
  if count > end { fail :truncated }

  var positions = [0; lanes], symbols = List<S>()
  for lane in 0..lanes { positions[lane] = starts[lane] }
  if count > 0 {
    // A Symbol has no default value, so the list starts out full of the first one.
    symbols = List.filled(count, symbol_of<S>(word_at(table, input, starts[0])))
    read_lanes(table, input, edit positions, edit symbols)
  }

  last = positions[lanes - 1]
  if last > end { fail :truncated }
  for lane in 1..lanes {
    if positions[lane - 1] != starts[lane] { fail :wrong_size }
  }

  if end - last >= 8 or bits.peek_at(input, last) != 0 { fail :wrong_size }
  symbols
}

// Bits past the end of the input read as zeros, so the caller has to check where each lane ends.
simd fn read_lanes<S: Symbol, lanes>(
  table: Table,
  input: [u8],
  edit positions: [Int; lanes],
  edit out: [S],
) fails Damaged {
  // With a constant for the usual width, the inner loop is unrolled.
  done = if table.root_bits == small_root {
    read_rounds(table, small_root, input, edit positions, edit out)
  } else {
    read_rounds(table, table.root_bits, input, edit positions, edit out)
  }

  share = out.size / lanes
  for lane in 0..lanes {
    end = if lane == lanes - 1 { out.size } else { (lane + 1) * share }
    for at in lane * share + done..end {
      entry = word_at(table, input, positions[lane])
      positions[lane] += entry.length
      out[at] = symbol_of<S>(entry)
    }
  }
}

// In each round, every lane loads a window of bits, and reads as many short words as are sure to be
// in it. Returns how many symbols each lane has read.
inline fn read_rounds<S: Symbol, lanes>(
  table: Table,
  root_bits: RootBits,
  input: [u8],
  edit positions: [Int; lanes],
  edit out: [S],
) -> Size fails Damaged {
  root = table.root[..1 << root_bits]
  share = out.size / lanes
  per_round = window_bits / root_bits
  var done = 0, windows = [u64(0); lanes]
  while done + per_round <= share {
    for lane in 0..lanes { windows[lane] = bits.peek_at(input, positions[lane]) }
    for step in 0..per_round {
      for lane in 0..lanes {
        var entry = root[Int(windows[lane] >> (64 - root_bits))]
        windows[lane] <<%= entry.length
        if entry.length == 0 {
          hint.cold_path()
          entry = word_at(table, input, positions[lane])
          windows[lane] = bits.peek_at(input, positions[lane] + entry.length)
        }

        positions[lane] += entry.length
        out[lane * share + done + step] = symbol_of<S>(entry)
      }
    }

    done += per_round
  }

  done
}

inline fn word_at(table: Table, input: [u8], position: Int) -> Entry fails Damaged {
  entry = table.find(bits.peek_at(input, position))
  if entry.length == 0 { fail :unknown_word }
  entry
}

inline fn symbol_of<S: Symbol>(entry: Entry) -> S fails Damaged {
  S.from_number(entry.value) else fail :unknown_word
}
