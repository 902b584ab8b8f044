// Turns bits back into symbols.

must only panic explicitly

part proofs/unpacking

import cursor/bits
import ./damaged { Damaged }
import ./flat { read_flat_lane, read_flat_lanes }
import ./groups { read_groups, suits_groups }
import ./lanes {
  Batch, Position, Positions, Progress, Rows, are_in_reach, are_in_step, are_rows, are_starts,
  are_stepping, is_in_reach, lane_count, lane_steps, lanes_go_on, max_start, read_rows, row_size,
  window_at, window_bits, word_is_an_item,
}
import ./lookup { Entry, Table }
import ./reading {
  are_read, can_read, end_after, has_symbol, is_filled, is_symbol, is_window_at, lane_can_be_read,
  lane_is_placed, nth, word_is_taken, zeros_are_peeked,
}
import ./spelling { symbol_at, window_has_word }
import ./symbol { Symbol, to_symbols }

// The input is just this many words, any lanes start where they should, and the type has each
// symbol.
pub spec fn is_readable<S: Symbol>(
  code: [Entry],
  input: [u8],
  count: Int,
  starts: Positions?,
) -> Bool {
  is_filled(code, input, count)
    and can_read<S>(code, input, 0, count)
    and if starts is some(known) { are_starts(code, input, known, count / lane_count) }
}

// Appends `count` symbols, as `unpack_over` reads them. After a failure, they mean nothing.
pub fn unpack_into<S: Symbol>(
  edit symbols: List<S>,
  table: Table,
  input: [u8],
  count: Size,
  starts: Positions? = none,
) fails Damaged {
  proved require if starts is some(known) { are_in_reach(known, 0) }
  claim if succeeds {
    symbols.size == old symbols.size + count and count <= 8 * input.size
  }

  claim if is_readable<S>(table.code, input, count, starts) {
    succeeds
      and identical(symbols[..old symbols.size], old symbols)
      and are_read(table.code, input, 0, symbols[old symbols.size..], 0, count)
  }

  // Every word has a bit, so a false count can't make us allocate much.
  if count > 8 * input.size { fail :truncated }

  // A Symbol has no default value, so the new space is filled with the first one.
  before = symbols.size
  if count > 0 {
    var window = window_at(input, 0)
    prove nth(table.code, input, 0, 0) == symbol_at(table.code, input, 0)
    symbols.grow_by(count, take_symbol<S>(table, edit window, proof_only(input), 0))
  }

  unpack_over(edit symbols[before..], table, input, starts)
}

// Fills `out` with symbols, whose words have to take up all of `input`, apart from its padding of
// zeros. Given `starts`, it reads four lanes, each with a quarter and the last with the rest too.
pub fn unpack_over<S: Symbol>(edit out: [S], table: Table, input: [u8], starts: Positions?)
    fails Damaged {
  proved require if starts is some(known) { are_in_reach(known, 0) }
  claim if is_readable<S>(table.code, input, out.size, starts) {
    succeeds and are_read(table.code, input, 0, out, 0, out.size)
  }

  bit_count = 8 * input.size
  if out.size > bit_count { fail :truncated }
  end = match starts {
    some(known) => read_four_lanes(table, input, known, edit out)
    none => read_lane(table, input, 0, edit out)
  }

  proof if is_filled(table.code, input, out.size) {
    zeros_are_peeked(input, end_after(table.code, input, 0, out.size))
  }

  if bit_count - end >= 8 or bits.peek_at(input, end) != 0 { fail :wrong_size }
}

// Fills `out`, and returns where the last lane ends.
fn read_four_lanes<S: Symbol>(
  table: Table,
  input: [u8],
  starts: Positions,
  edit out: [S],
) -> Position fails Damaged {
  proved require are_in_reach(starts, 0)
  claim if is_readable<S>(table.code, input, out.size, starts) {
    succeeds
      and are_read(table.code, input, 0, out, 0, out.size)
      and result == end_after(table.code, input, 0, out.size)
  }

  {
    progress = if suits_groups<S>(table, input, out.size) {
      read_groups(table, input, starts, edit out)
    } else if table.is_flat {
      read_flat_lanes(table, input, starts, edit out)
    } else {
      read_most(table, input, starts, edit out)
    }

    finish_lanes(table, input, starts, progress, edit out)
  } catch _ {
    read_in_order(table, input, starts, edit out)
  }
}

// Converting a table's symbols isn't worth it for a block that's this many times smaller.
const max_symbols_per_word = 16

// Reads an equal share of the symbols from each lane, in batches.
simd fn read_most<S: Symbol>(
  table: Table,
  input: [u8],
  starts: Positions,
  edit out: [S],
) -> Progress fails Damaged {
  proved require are_in_reach(starts, 0)
  claim if succeeds { result.is_within(out.size / lane_count) }
  claim if succeeds and are_starts(table.code, input, starts, out.size / lane_count) {
    result.is_right(table.code, input, out, out.size / lane_count)
  }

  share = out.size / lane_count
  spec is_sound = are_starts(table.code, input, starts, share)
  if share == 0 or table.symbols.size > max_symbols_per_word * out.size {
    return Progress.in_step(share, 0, starts)
  }

  // A narrower type takes less of the cache, and a symbol needn't be converted each time it's read.
  var symbols = List.filled(table.symbols.size, out[0])
  to_symbols(table.symbols, edit symbols, number => number)
  var positions = starts, rows = [[out[0]; row_size]; lane_count], done = 0
  while done < share {
    invariant 0 <= done <= share and are_in_reach(positions, done)
    invariant if is_sound { are_in_step(table.code, input, out, positions, share, done) }
    decreases share - done

    count = min(share - done, row_size)
    read_batch(table, symbols, input, edit positions, edit rows, count)
    proof lanes_go_on(table.code, input, share, done, count)
    for lane in 0..lane_count {
      invariant if is_sound {
        are_stepping(table.code, input, out, share, done, count, lane)
      }

      spec before = out
      out[lane * share + done..][..count].copy_from(rows[lane][..count])
      proof if is_sound {
        lane_steps(table.code, input, before, out, share, done, count, lane)
      }
    }

    done += count
  }

  Progress.in_step(share, share, positions)
}

// Puts each lane's next `count` symbols in its row.
simd fn read_batch<S: Symbol>(
  table: Table,
  symbols: [S],
  input: [u8],
  edit positions: Positions,
  edit rows: Rows<S>,
  count: Size,
) fails Damaged {
  require count <= row_size
  proved require are_converted(symbols, table)
  claim if succeeds {
    every lane in 0..lane_count {
      are_read(table.code, input, (old positions)[lane], rows[lane], 0, count)
        and positions[lane] == end_after(table.code, input, (old positions)[lane], count)
    }
  }

  proved require are_in_reach(positions, 1 << 48)
  claim if succeeds {
    every lane in 0..lane_count {
      positions[lane] <= max((old positions)[lane], max_start) + 64 * count
    }
  }

  batch: ProofOnly<Batch<S>> = proof_only(batch_of<S>(table.code, input, positions))
  var done: Size = 0
  while done < count {
    decreases count - done

    done = match table.per_round {
      1 => read_common_words<S, 1>(
        table,
        symbols,
        input,
        edit positions,
        edit rows,
        done,
        count,
        batch,
      )
      2 => read_common_words<S, 2>(
        table,
        symbols,
        input,
        edit positions,
        edit rows,
        done,
        count,
        batch,
      )
      3 => read_common_words<S, 3>(
        table,
        symbols,
        input,
        edit positions,
        edit rows,
        done,
        count,
        batch,
      )
      else => read_common_words<S, 4>(
        table,
        symbols,
        input,
        edit positions,
        edit rows,
        done,
        count,
        batch,
      )
    }

    if done == count { break }
    for lane in 0..lane_count {
      invariant every each in 0..lane_count {
        batch.is_row(each, rows[each], done + Int(each < lane))
          and positions[each] == batch.end_of(each, done + Int(each < lane))
      }

      invariant every each in 0..lane_count {
        positions[each] <= max((old positions)[each], max_start) + 64 * (done + Int(each < lane))
      }

      entry = table.find(bits.peek_at(input, positions[lane])) else fail :unknown_word
      proof window_has_word(
        table.code,
        bits.peek_at(input, positions[lane]),
        input,
        positions[lane],
        window_bits,
        entry.symbol,
        entry.length,
      )
      rows[lane][done] = S.from_number(entry.symbol) else fail :unknown_word
      positions[lane] += entry.length
    }

    done += 1
  }

  prove every lane in 0..lane_count {
    are_read(table.code, input, (old positions)[lane], rows[lane], 0, count)
  } by {
    row_has_symbols(batch, lane, rows[lane], count)
  }
}

simd fn read_common_words<S: Symbol, per_round>(
  table: Table,
  symbols: [S],
  input: [u8],
  edit positions: Positions,
  edit rows: Rows<S>,
  start: Size,
  end: Size,
  batch: ProofOnly<Batch<S>>,
) -> Size {
  require start <= end <= row_size
  proved require are_converted(symbols, table), per_round == min(table.per_round, 4)
  proved require batch.code == table.code,
    identical(batch.items, symbols_of<S>(table.code)),
    batch.input == input
  proved require are_rows(batch, rows, positions, start)
  claim start <= result <= end and are_rows(batch, rows, positions, result)
  claim every lane in 0..lane_count { positions[lane] <= max((old positions)[lane], max_start) }

  prove every window: u64 {
    if table.find_common(symbols, window) is some((symbol, length)) {
      batch.finds(window, symbol, length)
    }
  } by {
    if table.find_common(symbols, window) is some((symbol, length)) {
      word_is_an_item(batch, window, symbol, table.symbols[table.place_for(window, length)], length)
    }
  }

  read_rows(input, edit positions, edit rows, start, end, per_round, batch, window => {
    (symbol, length) = try table.find_common(symbols, window)
    (symbol, Int(length))
  })
}

// Reads what's left of each lane, and returns where the last one ends.
fn finish_lanes<S: Symbol>(
  table: Table,
  input: [u8],
  starts: Positions,
  progress: Progress,
  edit out: [S],
) -> Position fails Damaged {
  proved require progress.is_within(out.size / lane_count)
  claim if is_readable<S>(table.code, input, out.size, starts)
      and progress.is_right(table.code, input, old out, out.size / lane_count) {
    succeeds
      and are_read(table.code, input, 0, out, 0, out.size)
      and result == end_after(table.code, input, 0, out.size)
  }

  spec is_sound = is_readable<S>(table.code, input, out.size, starts)
    and progress.is_right(table.code, input, out, out.size / lane_count)
  Progress { places, positions } = progress
  share = out.size / lane_count
  last = lane_count - 1
  last_end = finish_lane(table, input, positions[last], edit out, places[last], out.size)
  for lane in 0..last {
    invariant if is_sound {
      are_read(table.code, input, 0, out, 0, lane * share)
        and are_read(table.code, input, 0, out, last * share, out.size)
        and every each in lane..last {
          are_read(table.code, input, 0, out, each * share, places[each])
        }
    }

    end = finish_lane(table, input, positions[lane], edit out, places[lane], (lane + 1) * share)
    if end != starts[lane + 1] { fail :wrong_size }
  }

  last_end
}

// Fills a range of `out` from the words at `start`, and returns where they end.
inline fn finish_lane<S: Symbol>(
  table: Table,
  input: [u8],
  start: Position,
  edit out: [S],
  from: Size,
  to: Size,
) -> Position fails Damaged {
  spec is_sound = is_readable<S>(table.code, input, old out.size, none)
    and start == end_after(table.code, input, 0, from)
  proved require from <= to <= out.size, is_in_reach(start, 1 << 48)
  claim if is_sound {
    succeeds
      and are_read(table.code, input, 0, out, from, to)
      and result == end_after(table.code, input, 0, to)
  }

  claim every i in 0..out.size { from <= i < to or identical(out[i], (old out)[i]) }

  proof if is_sound {
    lane_can_be_read<S>(table.code, input, out.size, from, to - from)
  }

  end = read_lane(table, input, start, edit out[from..to])
  proof if is_sound { lane_is_placed(table.code, input, out, from, to - from) }
  end
}

// Damaged lanes can fail in several ways at once, and which is met first depends on the fast loops.
// So we read them again in this order, and the same input always gets the same failure:
//
//   1. Each lane's whole rounds of words, which can only fail with `:unknown_word`.
//   2. The rest of the last lane, and then whether it ran past the input, which is `:truncated`.
//   3. The same for each other lane in turn, and whether it ends where the next one starts, which
//      is otherwise `:wrong_size`.
fn read_in_order<S: Symbol>(table: Table, input: [u8], starts: Positions, edit out: [S]) -> Position
    fails Damaged {
  proved require are_in_reach(starts, 0)
  claim if is_readable<S>(table.code, input, out.size, starts) {
    succeeds
      and are_read(table.code, input, 0, out, 0, out.size)
      and result == end_after(table.code, input, 0, out.size)
  }

  share = out.size / lane_count
  done = share - share % words_per_round(table)

  spec is_sound = is_readable<S>(table.code, input, out.size, starts)
  var positions = starts
  for lane in 0..lane_count {
    invariant if is_sound {
      are_stepping(table.code, input, out, share, 0, done, lane) and every each in 0..lane {
        positions[each] == end_after(table.code, input, 0, each * share + done)
      }
    }

    spec before = out
    proof if is_sound {
      lane_can_be_read<S>(table.code, input, out.size, lane * share, done)
    }

    positions[lane] = read_words(table, input, starts[lane], edit out[lane * share..][..done])
    proof if is_sound {
      lane_steps(table.code, input, before, out, share, 0, done, lane)
    }
  }

  finish_lanes(table, input, starts, Progress.in_step(share, done, positions), edit out)
}

// A round is as many lookups as fit in a window, for a root table that's wide enough to number the
// code's words, within these bounds, and at least half as wide as its longest word. The fast loops
// no longer work that way. But a change to these numbers would change which failure some damaged
// streams get, so they don't follow `window_bits` or the real table.
const round_window_bits = 57
const min_round_root_bits = 11
const max_round_root_bits = 16

inline fn words_per_round(table: Table) -> Int {
  root_bits = table.symbols.size.bit_width().clamp(min_round_root_bits, max_round_root_bits)
  round_window_bits / max(root_bits, table.longest.ceil_div(2))
}

// Fills `out` from the words at `start`, and returns where they end.
fn read_lane<S: Symbol>(table: Table, input: [u8], start: Position, edit out: [S]) -> Position
    fails Damaged {
  spec last = end_after(table.code, input, start, out.size)
  proved require is_in_reach(start, 1 << 48)
  claim succeeds == (can_read<S>(table.code, input, start, out.size) and last <= 8 * input.size)
  claim if succeeds {
    are_read(table.code, input, start, out, 0, out.size) and result == last
  }

  end = if table.is_flat {
    read_flat_lane(table, input, start, edit out)
  } else {
    read_words(table, input, start, edit out)
  }

  if end > 8 * input.size { fail :truncated }
  end
}

// The same, but it may go past the end of the input.
simd fn read_words<S: Symbol>(table: Table, input: [u8], start: Position, edit out: [S]) -> Position
    fails Damaged {
  proved require is_in_reach(start, 1 << 48)
  claim succeeds == can_read<S>(table.code, input, start, out.size)
  claim if succeeds {
    are_read(table.code, input, start, out, 0, out.size)
      and result == end_after(table.code, input, start, out.size)
  }

  var position = start, done = 0
  per_round = window_bits / max(table.longest, 1)
  while done < out.size {
    invariant are_read(table.code, input, start, out, 0, done)
      and position == end_after(table.code, input, start, done)
    decreases out.size - done

    var window = window_at(input, position)
    end = min(done + per_round, out.size)
    for at in done..end {
      invariant are_read(table.code, input, start, out, 0, at)
        and window.trailing_zeros() <= (at - done) * table.longest
      invariant is_window_at(window, input, position, end_after(table.code, input, start, at))

      out[at] = take_symbol<S>(table, edit window, proof_only(input), position)
    }

    prove (end - done) * table.longest <= window_bits
    (position, done) = (position + window.trailing_zeros(), end)
  }

  position
}

// Takes the next word from a window that was filled at `base`.
inline fn take_symbol<S: Symbol>(
  table: Table,
  edit window: u64,
  input: ProofOnly<List<u8>>,
  base: Position,
) -> S fails Damaged {
  spec used = (old window).trailing_zeros()
  spec number = symbol_at(table.code, input, base + used)
  proved require used + table.longest <= window_bits, is_window_at(window, input, base, base + used)
  claim succeeds == has_symbol<S>(number)
  claim if succeeds {
    is_symbol(result, number) and window.trailing_zeros() <= used + table.longest
  }

  claim if succeeds {
    is_window_at(window, input, base, end_after(table.code, input, base + used, 1))
  }

  entry = table.find(window) else fail :unknown_word

  proof word_is_taken(table.code, input, base + used, 0, base, window, entry.symbol, entry.length)
  window <<%= entry.length
  S.from_number(entry.symbol) else fail :unknown_word
}
