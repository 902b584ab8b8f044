// Reads the words of a flat Table, whose root has each word's symbol as well as its length.

must only panic explicitly

part proofs/flat

import cursor/bits { shift_matches, word_matches }
import ./damaged { Damaged }
import ./entries { length_for, place_of }
import ./lanes {
  Batch, Position, Positions, Progress, Rows, are_in_reach, are_in_step, are_rows, are_starts,
  are_stepping, is_in_reach, lane_count, lane_steps, lanes_go_on, max_start, max_sure_round,
  read_rows, row_size,
}
import ./lookup { Cell, Entry, Table, length_in, max_flat_bits, symbol_in }
import ./reading { are_read, bytes_read_as_themselves, can_read, end_after, nth, reading_goes_on }
import ./spelling { length_at, window_has_word }
import ./symbol { Symbol, to_symbols }

// Reads the lanes side by side, until one of them is near its end.
pub simd fn read_flat_lanes<S: Symbol>(
  table: Table,
  input: [u8],
  starts: Positions,
  edit out: [S],
) -> Progress fails Damaged {
  proved require table.is_flat, are_in_reach(starts, 0)
  claim if succeeds { result.is_within(out.size / lane_count) }
  claim if succeeds and are_starts(table.code, input, starts, out.size / lane_count) {
    result.is_right(table.code, input, out, out.size / lane_count)
  }

  share = out.size / lane_count
  spec is_sound = are_starts(table.code, input, starts, share)
  if table.is_identity()
      and input.size >= out.size
      and starts == [0, 8 * share, 16 * share, 24 * share] {
    proof bytes_read_as_themselves(table.code, input, lane_count * share)
    to_symbols(input[..lane_count * share], edit out[..lane_count * share], byte => byte)
    return Progress.in_step(share, share, [8 * share, 16 * share, 24 * share, 32 * share])
  }

  has_short_words = are_short(out.size, 8 * input.size)
  var positions = starts, rows = [[Cell(0); row_size]; lane_count], done = 0
  loop {
    invariant if is_sound { are_in_step(table.code, input, out, positions, share, done) }
    decreases share - done

    wanted = min(share - done, row_size)
    count = read_cells(table, input, edit positions, edit rows, wanted, has_short_words)
    proof lanes_go_on(table.code, input, share, done, count)
    if count == 0 { return Progress.in_step(share, done, positions) }
    for lane in 0..lane_count {
      invariant if is_sound {
        are_stepping(table.code, input, out, share, done, count, lane)
      }

      spec before = out
      start = lane * share + done
      to_symbols(rows[lane][..count], edit out[start..start + count], cell => symbol_in(cell))
      proof if is_sound {
        lane_steps(table.code, input, before, out, share, done, count, lane)
      }
    }

    done += count
  }
}

// Whether `count` words in this many bits are short enough that nine nearly always fit in a window.
inline fn are_short(count: Size, bit_count: Int) -> Bool { bit_count < 5 * count }

// After a round that didn't fit, each lane reads this many words in rounds that are sure to.
const careful_count = 3 * max_sure_round

// Puts the cells of up to `count` of each lane's words in its row, and returns how many. Each
// refill makes the lookups wait, so the rounds are as long as will usually fit.
simd fn read_cells(
  table: Table,
  input: [u8],
  edit positions: Positions,
  edit rows: Rows<Cell>,
  count: Size,
  has_short_words: Bool,
) -> Size {
  require count <= row_size
  proved require table.is_flat
  claim result <= count
  claim every lane in 0..lane_count {
    are_cells(table.code, input, (old positions)[lane], rows[lane][..result])
      and positions[lane] == end_after(table.code, input, (old positions)[lane], result)
  }

  claim every lane in 0..lane_count { positions[lane] <= max((old positions)[lane], max_start) }

  batch: ProofOnly<Batch<Cell>> = proof_only(batch_of(table.code, input, positions))
  var done: Size = 0
  loop {
    decreases count - done

    stop = if has_short_words {
      read_rounds<9>(table, input, edit positions, edit rows, done, count, batch)
    } else {
      read_rounds<6>(table, input, edit positions, edit rows, done, count, batch)
    }

    end = min(stop + careful_count, count)
    done = read_rounds<max_sure_round>(table, input, edit positions, edit rows, stop, end, batch)
    if done == stop { break }
  }

  prove every lane in 0..lane_count {
    are_cells(table.code, input, (old positions)[lane], rows[lane][..done])
  } by {
    row_has_cells(batch, table, input, lane, rows[lane], done)
  }

  done
}

simd fn read_rounds<per_round>(
  table: Table,
  input: [u8],
  edit positions: Positions,
  edit rows: Rows<Cell>,
  start: Size,
  end: Size,
  batch: ProofOnly<Batch<Cell>>,
) -> Size {
  require start <= end <= row_size
  proved require is_flat_batch(batch, table, input), are_rows(batch, rows, positions, start)
  claim start <= result <= end and are_rows(batch, rows, positions, result)
  claim every lane in 0..lane_count { positions[lane] <= max((old positions)[lane], max_start) }

  prove every window: u64 {
    batch.finds(window, table.cell_at(window), length_in(table.cell_at(window)))
  }

  read_rows(
    input,
    edit positions,
    edit rows,
    start,
    end,
    per_round,
    batch,
    window => look(table, window),
  )
}

// The shift only reads six bits of its count, so the mask takes no instruction.
inline fn look(table: Table, window: u64) -> (Cell, Int)? {
  cell = table.cell_at(window)
  (cell, Int(cell & 63))
}

// A shorter lane isn't worth splitting.
const min_count_to_split = 96

// About how many words each part of a split lane reads past the start of the next.
const overlap = 14

// Fills `out` from the words at `start`, and returns where they end.
//
// A lane has no starts to read from side by side, so we guess some. A guess is usually in the
// middle of a word, and reads wrong words at first. But it soon ends one where a true word ends,
// and from there on it's right. A guess that never does is just wasted, since each is checked.
pub simd fn read_flat_lane<S: Symbol>(
  table: Table,
  input: [u8],
  start: Position,
  edit out: [S],
) -> Position fails Damaged {
  proved require table.is_flat, is_in_reach(start, 1 << 48)
  claim succeeds == can_read<S>(table.code, input, start, out.size)
  claim if succeeds {
    are_read(table.code, input, start, out, 0, out.size)
      and result == end_after(table.code, input, start, out.size)
  }

  var next = Place { symbol: 0, bit: start, start: proof_only(start) }
  if out.size >= min_count_to_split {
    var rows = [[Cell(0); row_size]; lane_count]
    while out.size - next.symbol >= min_count_to_split {
      // A lane's start is only a guess, but no symbol is kept until it's known to be right.
      invariant next.is_right(table, input, out) and next.start == start
      decreases out.size - next.symbol

      (words_left, bits_left) = (out.size - next.symbol, 8 * input.size - next.bit)
      guesses = guess_starts(table, next.bit, bits_left, words_left) else break
      has_short_words = are_short(words_left, bits_left)
      var ends = copy guesses
      count = read_cells(table, input, edit ends, edit rows, row_size, has_short_words)
      if count == 0 { break }
      for lane in 0..lane_count {
        join(table, input, rows[lane][..count], guesses[lane], ends[lane], edit next, edit out)
      }
    }
  }

  var window = bits.peek_at(input, next.bit)
  while next.symbol < out.size {
    decreases out.size - next.symbol

    spec position = next.bit

    // Loading the next window from before this word keeps the load from waiting for the lookup.
    ahead = bits.peek_at(input, next.bit)
    window = ahead <<% next.read_word(table, input, window, edit out)
    proof shift_matches(ahead, input, position, 57, next.bit - position)
  }

  next.bit
}

// A symbol's index, and the bit at which its word is known to start.
type Place { symbol: Size, bit: Position, start: ProofOnly<Int> }

// All the symbols before it have been read, from the words at `start`.
spec fn Place.is_right<S: Symbol>(self, table: Table, input: [u8], out: [S]) -> Bool {
  table.is_flat
    and is_in_reach(@start, 1 << 48)
    and @bit == end_after(table.code, input, @start, @symbol)
    and are_read(table.code, input, @start, out, 0, @symbol)
}

// Reads the word at the top of `window`, and returns its length.
inline fn Place.read_word<S: Symbol>(
  edit self,
  table: Table,
  input: [u8],
  window: u64,
  edit out: [S],
) -> Int fails Damaged {
  proved require @symbol < out.size,
    @is_right(table, input, out),
    word_matches(window, input, @bit, max_flat_bits)
  claim if fails { not can_read<S>(table.code, input, old @start, out.size) }
  claim if succeeds {
    @symbol == old @symbol + 1 and @start == old @start and @is_right(table, input, out)
  }

  claim if succeeds { result == @bit - old @bit and 0 <= result <= max_flat_bits }

  cell = table.cell_at(window)
  proof window_has_word(
    table.code,
    window,
    input,
    @bit,
    max_flat_bits,
    symbol_in(cell),
    length_in(cell),
  )
  out[@symbol] = S.from_number(symbol_in(cell)) else fail :unknown_word
  @symbol += 1
  @bit = Position.of(@bit + length_in(cell)) else panic("a lane never gets this far")
  length_in(cell)
}

// Spaces the starts so that each part reaches the next, at about the time that the rows are full or
// the last part comes to the end of the input.
inline fn guess_starts(table: Table, start: Position, bits_left: Int, count: Size) -> Positions? {
  proved require count > 0, bits_left + start <= 1 << 51
  claim if result is some(guesses) { guesses[0] == start and are_in_reach(guesses, 0) }

  if bits_left < 64 { return none }

  // This has four bits after the point.
  mean_length = min(16 * bits_left / count, 16 * table.root_bits)
  widest = min(
    (bits_left - 64 - overlap * mean_length / 16) / lane_count,
    (row_size - 2 * overlap) * mean_length / 16,
  )
  if widest < table.root_bits { return none }

  // If all words have the same length, no other guess would ever come right.
  step = widest - widest % table.root_bits
  [start, start + step, start + 2 * step, start + 3 * step]
}

// Takes the cells that were read between `guess` and `end`, from the first that's a true word.
inline fn join<S: Symbol>(
  table: Table,
  input: [u8],
  cells: [Cell],
  guess: Position,
  end: Position,
  edit next: Place,
  edit out: [S],
) fails Damaged {
  proved require next.is_right(table, input, out), are_cells(table.code, input, guess, cells)
  proved require end == end_after(table.code, input, guess, cells.size)
  claim if fails { not can_read<S>(table.code, input, old next.start, out.size) }
  claim if succeeds {
    next.is_right(table, input, out)
      and next.start == old next.start
      and next.symbol >= old next.symbol
  }

  claim if succeeds and guess == old next.bit and cells.size > 0 and old next.symbol < out.size {
    next.symbol > old next.symbol
  }

  var wrong = 0, bit = Int(guess)
  loop {
    invariant next.is_right(table, input, out)
      and next.start == old next.start
      and next.symbol >= old next.symbol
    invariant wrong <= cells.size and bit == end_after(table.code, input, guess, wrong)
    invariant if guess == old next.bit { next.bit == guess and wrong == 0 }
    decreases out.size - next.symbol

    while bit < next.bit and wrong < cells.size {
      invariant wrong <= cells.size and bit == end_after(table.code, input, guess, wrong)
      invariant if guess == old next.bit { wrong == 0 }
      decreases cells.size - wrong

      bit += length_in(cells[wrong])
      wrong += 1
    }

    if bit == next.bit { break }
    if wrong == cells.size or next.symbol == out.size { return }
    _ = next.read_word(table, input, bits.peek_at(input, next.bit), edit out)
  }

  right = cells[wrong..].first_items(out.size - next.symbol)
  proof {
    reading_goes_on(table.code, input, guess, wrong, right.size)
    reading_goes_on(table.code, input, next.start, next.symbol, right.size)
    lengths_add_up(table.code, input, guess, cells, wrong, wrong + right.size)
  }

  prove every i in 0..right.size {
    symbol_in(right[i]) == nth(table.code, input, next.start, next.symbol + i)
  }

  to_symbols(right, edit out[next.symbol..next.symbol + right.size], cell => symbol_in(cell))
  next.symbol += right.size
  is_whole = wrong + right.size == cells.size
  next.bit = if is_whole { end } else { bit + right.sum(cell => Int(length_in(cell))) }
}
