// A lane is a run of words that's read in order.
//
// Each lookup has to wait for the one before it, to learn where its word starts. One lane would
// leave most of the processor idle, so the fast loops read four side by side. They name each one,
// since the compiler would put an array of them in a vector.

must only panic explicitly

part proofs/lanes

import cursor/bits { shift_matches, word_matches }
import ./entries { is_code, place_of }
import ./lookup { Entry }
import ./reading {
  are_read, end_after, is_window_at, lane_is_placed, marker_is_set, nth, word_is_taken,
}
import ./spelling { starts_with_word }
import ./symbol { Symbol }

pub const lane_count = 4

// How many bits a lane can use up between refills.
pub const window_bits = 57

// A bit of the input. Those past its end read as zeros.
pub type Position = Int where 0 <= it <= 1 << 60

pub type Positions = [Position; lane_count]

// No lane starts past this bit, which leaves room to read far beyond the end of any input.
pub const max_start = 1 << 52

// A lane that has read `count` words can't have got further than this.
pub spec fn is_in_reach(position: Int, count: Int) -> Bool { position <= max_start + 64 * count }

pub spec fn are_in_reach(positions: Positions, count: Int) -> Bool {
  every lane in 0..lane_count { is_in_reach(positions[lane], count) }
}

// How far each lane has got: the place of its next symbol, and the start of its next word.
pub data Progress { places: [Size; lane_count], positions: Positions }

// No lane has gone outside its share of the symbols.
pub spec fn Progress.is_within(self, share: Int) -> Bool {
  every lane in 0..lane_count {
    lane * share <= @places[lane] <= (lane + 1) * share and is_in_reach(@positions[lane], share)
  }
}

// Each lane starts at the word of its first symbol.
pub spec fn are_starts(code: [Entry], input: [u8], starts: Positions, share: Int) -> Bool {
  every lane in 0..lane_count { starts[lane] == end_after(code, input, 0, lane * share) }
}

// Each lane has read the right symbols so far, and has come to the next one's word.
pub spec fn Progress.is_right<S: Symbol>(
  self,
  code: [Entry],
  input: [u8],
  out: [S],
  share: Int,
) -> Bool {
  every lane in 0..lane_count {
    are_read(code, input, 0, out, lane * share, @places[lane])
      and @positions[lane] == end_after(code, input, 0, @places[lane])
  }
}

// The same, of lanes that have each read `done`.
pub spec fn are_in_step<S: Symbol>(
  code: [Entry],
  input: [u8],
  out: [S],
  positions: Positions,
  share: Int,
  done: Int,
) -> Bool {
  every lane in 0..lane_count {
    are_read(code, input, 0, out, lane * share, lane * share + done)
      and positions[lane] == end_after(code, input, 0, lane * share + done)
  }
}

// The lanes before `lane` have read `count` more symbols than the others, which have read `done`.
pub spec fn are_stepping<S: Symbol>(
  code: [Entry],
  input: [u8],
  out: [S],
  share: Int,
  done: Int,
  count: Int,
  lane: Int,
) -> Bool {
  every each in 0..lane_count {
    are_read(
      code,
      input,
      0,
      out,
      each * share,
      each * share + done + if each < lane { count } else { 0 },
    )
  }
}

// Each lane has `share` symbols, of which it has read `done`.
pub fn Progress.in_step(share: Size, done: Size, positions: Positions) -> Progress {
  proved require done <= share <= 1 << 48, are_in_reach(positions, share)
  claim result.is_within(share) and result.positions == positions
  claim every lane in 0..lane_count { result.places[lane] == lane * share + done }

  Progress { places: [done, share + done, 2 * share + done, 3 * share + done], positions }
}

// A window holds the input's next bits at its top. Its lowest 1 is a marker, which moves up as bits
// are shifted out, so `trailing_zeros` says how many have been used.
pub inline fn window_at(input: [u8], position: Position) -> u64 {
  claim result.trailing_zeros() == 0 and word_matches(result, input, position, window_bits)

  proof marker_is_set(bits.peek_at(input, position), input, position)
  bits.peek_at(input, position) | 1
}

// The same, for a position that isn't in the last eight bytes of the input.
pub inline fn inner_window_at(input: [u8], position: Position) -> u64? {
  claim (result is not none) == (position <= 8 * input.size - 64)
  claim if result is some(window) {
    window.trailing_zeros() == 0 and word_matches(window, input, position, window_bits)
  }

  if position > 8 * input.size - 64 { return none }
  proof {
    spec word = input.load_be64(position >> 3)
    loaded_word_matches(input, position >> 3)
    shift_matches(word, input, 8 * (position >> 3), 64, position & 7)
    marker_is_set(word <<% (position & 7), input, position)
  }

  (input.load_be64(position >> 3) <<% (position & 7)) | 1
}

pub type Windows = (u64, u64, u64, u64)

// How many words a lane reads between refills.
pub type RoundSize = Int where 1 <= it <= 9

// The words of a round up to this size have to fit in a window. A longer round is a gamble.
pub const max_sure_round = 4

// Room for what each lane reads in one batch. One register can address all four rows.
pub const row_size = 540
pub type Rows<T: Plain> = [[T; row_size]; lane_count]

// Fills the rows from `start`, with rounds of `per_round` words, and returns where it stopped.
// `look` returns what to store for the word at the top of a window, and the word's length. Anything
// unusual is left to the caller, since code for it would crowd the registers. So this stops before
// a round that would pass `end`, is near the end of the input, has a word that `look` doesn't know,
// or turns out not to fit in a window.
pub inline fn read_rows<T: Plain>(
  input: [u8],
  edit positions: Positions,
  edit rows: Rows<T>,
  start: Size,
  end: Size,
  per_round: RoundSize,
  batch: ProofOnly<Batch<T>>,
  look: fn(u64) -> (T, Int)?,
) -> Size {
  proved require start <= end <= row_size,
    batch.input == input,
    are_rows(batch, rows, positions, start)
  proved require every window: u64 {
    if look(window) is some((item, length)) {
      batch.finds(window, item, length) and length <= longest_in(per_round)
    }
  }

  claim start <= result <= end and are_rows(batch, rows, positions, result)
  claim every lane in 0..lane_count { positions[lane] <= max((old positions)[lane], max_start) }

  var done = start, at = (positions[0], positions[1], positions[2], positions[3])
  while done + per_round <= end {
    invariant start <= done <= end and are_rows(batch, rows, [at.0, at.1, at.2, at.3], done)
    decreases end - done

    var windows = (
      inner_window_at(input, at.0) else break,
      inner_window_at(input, at.1) else break,
      inner_window_at(input, at.2) else break,
      inner_window_at(input, at.3) else break,
    )

    // Each lane starts its round with a full window.
    proof {
      round_starts(batch, 0, rows[0], windows.0, done)
      round_starts(batch, 1, rows[1], windows.1, done)
      round_starts(batch, 2, rows[2], windows.2, done)
      round_starts(batch, 3, rows[3], windows.3, done)
    }

    if not read_round(edit windows, edit rows, done, per_round, batch, look) { break }
    if per_round > max_sure_round
        and (windows.0.trailing_zeros() > window_bits
          or windows.1.trailing_zeros() > window_bits
          or windows.2.trailing_zeros() > window_bits
          or windows.3.trailing_zeros() > window_bits) {
      break
    }

    proof {
      round_ends(batch, 0, rows[0], windows.0, done, done + per_round)
      round_ends(batch, 1, rows[1], windows.1, done, done + per_round)
      round_ends(batch, 2, rows[2], windows.2, done, done + per_round)
      round_ends(batch, 3, rows[3], windows.3, done, done + per_round)
    }

    at.0 += windows.0.trailing_zeros()
    at.1 += windows.1.trailing_zeros()
    at.2 += windows.2.trailing_zeros()
    at.3 += windows.3.trailing_zeros()
    done += per_round
  }

  positions = [at.0, at.1, at.2, at.3]
  done
}

// The longest word that a round of this size may have.
pub spec fn longest_in(per_round: Int) -> Int { window_bits / per_round.clamp(1, max_sure_round) }

inline fn read_round<T: Plain>(
  edit windows: Windows,
  edit rows: Rows<T>,
  done: Size,
  size: RoundSize,
  batch: ProofOnly<Batch<T>>,
  look: fn(u64) -> (T, Int)?,
) -> Bool {
  proved require done + size <= row_size, are_in_round(batch, rows, windows, done, 0, size)
  proved require every window: u64 {
    if look(window) is some((item, length)) {
      batch.finds(window, item, length) and length <= longest_in(size)
    }
  }

  claim are_kept(batch, rows, done)
    and (not result or are_in_round(batch, rows, windows, done, size, size))

  // The compiler wouldn't unroll a loop here.
  read_column(edit windows, edit rows, done, 0, size, batch, look)
    and (size < 2 or read_column(edit windows, edit rows, done, 1, size, batch, look))
    and (size < 3 or read_column(edit windows, edit rows, done, 2, size, batch, look))
    and (size < 4 or read_column(edit windows, edit rows, done, 3, size, batch, look))
    and (size < 5 or read_column(edit windows, edit rows, done, 4, size, batch, look))
    and (size < 6 or read_column(edit windows, edit rows, done, 5, size, batch, look))
    and (size < 7 or read_column(edit windows, edit rows, done, 6, size, batch, look))
    and (size < 8 or read_column(edit windows, edit rows, done, 7, size, batch, look))
    and (size < 9 or read_column(edit windows, edit rows, done, 8, size, batch, look))
}

inline fn read_column<T: Plain>(
  edit windows: Windows,
  edit rows: Rows<T>,
  done: Size,
  column: Size,
  size: RoundSize,
  batch: ProofOnly<Batch<T>>,
  look: fn(u64) -> (T, Int)?,
) -> Bool {
  proved require done + column < row_size, are_in_round(batch, rows, windows, done, column, size)
  proved require every window: u64 {
    if look(window) is some((item, length)) {
      batch.finds(window, item, length) and length <= longest_in(size)
    }
  }

  claim are_kept(batch, rows, done)
    and (not result or are_in_round(batch, rows, windows, done, column + 1, size))

  take_word(edit windows.0, edit rows[0], 0, done, column, size, batch, look)
    and take_word(edit windows.1, edit rows[1], 1, done, column, size, batch, look)
    and take_word(edit windows.2, edit rows[2], 2, done, column, size, batch, look)
    and take_word(edit windows.3, edit rows[3], 3, done, column, size, batch, look)
}

inline fn take_word<T: Plain>(
  edit window: u64,
  edit row: [T; row_size],
  lane: Int,
  done: Size,
  column: Size,
  size: RoundSize,
  batch: ProofOnly<Batch<T>>,
  look: fn(u64) -> (T, Int)?,
) -> Bool {
  proved require done + column < row_size, batch.is_in_round(lane, row, window, done, done + column)
  proved require every each: u64 {
    if look(each) is some((item, length)) {
      batch.finds(each, item, length) and length <= longest_in(size)
    }
  }

  claim batch.is_in_round(lane, row, window, done, done + column + Int(result))
  claim window.trailing_zeros() <= (old window).trailing_zeros() + longest_in(size)

  (found, length) = look(window) else return false
  proof round_goes_on(batch, lane, row, window, done, done + column, found, length)
  row[done + column] = found
  window <<%= length
  true
}
