// Reads the words of a flat Table, whose root has each word's symbol as well as its length.

import cursor/bits
import ./damaged { Damaged }
import ./lanes {
  Position, Positions, Progress, Rows, lane_count, read_rows, row_size, window_at, window_bits,
}
import ./lookup { Cell, Table, length_in, max_flat_bits, symbol_in }
import ./symbol { Symbol, to_symbols }

// Reads the lanes side by side, until one of them is near its end.
pub simd fn read_flat_lanes<S: Symbol>(
  table: Table,
  input: [u8],
  starts: Positions,
  edit out: [S],
) -> Progress fails Damaged {
  share = out.size / lane_count
  var positions = starts, rows = [[Cell(0); row_size]; lane_count], done = 0
  loop {
    decreases share - done

    count = read_cells(table, input, edit positions, edit rows, min(share - done, row_size))
    if count == 0 { return Progress.in_step(share, done, positions) }
    for lane in 0..lane_count {
      start = lane * share + done
      to_symbols(rows[lane][..count], edit out[start..start + count], cell => symbol_in(cell))
    }

    done += count
  }
}

// Puts the cells of up to `count` of each lane's words in its row, and returns how many.
simd fn read_cells(
  table: Table,
  input: [u8],
  edit positions: Positions,
  edit rows: Rows<Cell>,
  count: Size,
) -> Size {
  require count <= row_size
  claim result <= count

  if table.root_bits <= window_bits / 5 {
    read_rows(input, edit positions, edit rows, 0, count, 5, window => look(table, window))
  } else {
    read_rows(input, edit positions, edit rows, 0, count, 4, window => look(table, window))
  }
}

// The shift only reads six bits of its count, so the mask takes no instruction.
inline fn look(table: Table, window: u64) -> (Cell, Int)? {
  cell = table.cell_at(window)
  (cell, Int(cell & 63))
}

// Fills `out` from the words at `start`, and returns where they end.
pub simd fn read_flat_lane<S: Symbol>(
  table: Table,
  input: [u8],
  start: Position,
  edit out: [S],
) -> Position fails Damaged {
  var position = start, window = bits.peek_at(input, start)
  for edit symbol in out {
    ahead = bits.peek_at(input, position)
    cell = table.cell_at(window)
    symbol = S.from_number(symbol_in(cell)) else fail :unknown_word
    window = ahead <<% length_in(cell)
    position += length_in(cell)
  }

  position
}
