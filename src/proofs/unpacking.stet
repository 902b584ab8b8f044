// What the symbols in a table's rows stand for.

part of unpacking

// A batch whose items are symbols.
spec fn batch_of<S: Symbol>(code: [Entry], input: [u8], origins: Positions) -> Batch<S> {
  Batch {
    code,
    items: symbols_of<S>(code),
    input,
    origins: [origins[0], origins[1], origins[2], origins[3]],
  }
}

spec fn symbols_of<S: Symbol>(code: [Entry]) -> [S?] {
  opaque

  claim result.size == code.size
  claim every i in 0..code.size { identical(result[i], S.from_number(code[i].symbol)) }

  code.map(entry => S.from_number(entry.symbol))
}

spec fn are_converted<S: Symbol>(symbols: [S], table: Table) -> Bool {
  symbols.size == table.symbols.size
    and every i in 0..symbols.size { is_symbol(symbols[i], table.symbols[i]) }
}

proof fn row_has_symbols<S: Symbol>(batch: Batch<S>, lane: Int, row: [S], count: Int) {
  require identical(batch.items, symbols_of<S>(batch.code)), batch.is_row(lane, row, count)
  claim are_read(batch.code, batch.input, batch.origins.get(lane) else 0, row, 0, count)
}
