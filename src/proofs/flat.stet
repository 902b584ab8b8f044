// What the cells in a flat table's rows stand for.

part of flat

// A batch whose items are cells.
spec fn batch_of(code: [Entry], input: [u8], origins: Positions) -> Batch<Cell> {
  Batch {
    code,
    items: cells_of(code),
    input,
    origins: [origins[0], origins[1], origins[2], origins[3]],
  }
}

spec fn cell_for(entry: Entry) -> Cell? { Cell(256 * u16(entry.symbol % 256) + u16(entry.length)) }

spec fn cells_of(code: [Entry]) -> [Cell?] {
  opaque

  claim result.size == code.size
  claim every i in 0..code.size { result[i] == cell_for(code[i]) }

  code.map(entry => cell_for(entry))
}

spec fn is_flat_batch(batch: Batch<Cell>, table: Table, input: [u8]) -> Bool {
  table.is_flat
    and batch.code == table.code
    and batch.input == input
    and batch.items == cells_of(table.code)
}

// These are the symbols and the lengths of the words from `start`.
spec fn are_cells(code: [Entry], input: [u8], start: Int, cells: [Cell]) -> Bool {
  every i in 0..cells.size {
    symbol_in(cells[i]) == nth(code, input, start, i)
      and length_in(cells[i]) == length_at(code, input, end_after(code, input, start, i))
  }
}

proof fn row_has_cells(
  batch: Batch<Cell>,
  table: Table,
  input: [u8],
  lane: Int,
  row: [Cell],
  count: Int,
) {
  require is_flat_batch(batch, table, input), batch.is_row(lane, row, count)
  claim are_cells(table.code, input, batch.origins.get(lane) else 0, row[..count])

  prove every i in 0..count {
    symbol_in(row[i]) == batch.number_of(lane, i)
      and length_in(row[i]) == length_for(table.code, batch.number_of(lane, i))
  } by {
    prove row[i] == cell_for(table.code[place_of(table.code, batch.number_of(lane, i))])
  }
}

proof fn lengths_add_up(code: [Entry], input: [u8], start: Int, cells: [Cell], from: Int, to: Int) {
  require are_cells(code, input, start, cells), 0 <= from <= to <= cells.size
  decreases to
  claim end_after(code, input, start, to)
    == end_after(code, input, start, from) + cells[from..to].sum(cell => Int(length_in(cell)))

  if from < to { lengths_add_up(code, input, start, cells, from, to - 1) }
}
