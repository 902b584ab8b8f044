// A lane is a run of words that's read in order.
//
// Each lookup has to wait for the one before it, to learn where its word starts. One lane would
// leave most of the processor idle, so the fast loops read four side by side. They name each one,
// since the compiler would put an array of them in a vector.

must only panic explicitly

import cursor/bits

pub const lane_count = 4

// How many bits a lane can use up between refills.
pub const window_bits = 57

// A bit of the input. Those past its end read as zeros.
pub type Position = Int where 0 <= it <= 1 << 60

pub type Positions = [Position; lane_count]

// No lane starts past this bit, which leaves room to read far beyond the end of any input.
pub const max_start = 1 << 52

// A lane that has read `count` words can't have got further than this.
pub spec fn is_in_reach(position: Int, count: Int) -> Bool { position <= max_start + 64 * count }

pub spec fn are_in_reach(positions: Positions, count: Int) -> Bool {
  every lane in 0..lane_count { is_in_reach(positions[lane], count) }
}

// How far each lane has got: the place of its next symbol, and the start of its next word.
pub data Progress { places: [Size; lane_count], positions: Positions }

// No lane has gone outside its share of the symbols.
pub spec fn Progress.is_within(self, share: Int) -> Bool {
  every lane in 0..lane_count {
    lane * share <= @places[lane] <= (lane + 1) * share and is_in_reach(@positions[lane], share)
  }
}

// Each lane has `share` symbols, of which it has read `done`.
pub fn Progress.in_step(share: Size, done: Size, positions: Positions) -> Progress {
  proved require done <= share <= 1 << 48, are_in_reach(positions, share)
  claim result.is_within(share) and result.positions == positions

  Progress { places: [done, share + done, 2 * share + done, 3 * share + done], positions }
}

// A window holds the input's next bits at its top. Its lowest 1 is a marker, which moves up as bits
// are shifted out, so `trailing_zeros` says how many have been used.
pub inline fn window_at(input: [u8], position: Position) -> u64 {
  bits.peek_at(input, position) | 1
}

// The same, for a position that isn't in the last eight bytes of the input.
pub inline fn inner_window_at(input: [u8], position: Position) -> u64? {
  if position > 8 * input.size - 64 { return none }
  (input.load_be64(position >> 3) <<% (position & 7)) | 1
}

// How many words a lane reads between refills.
pub type RoundSize = Int where 1 <= it <= 9

// The words of a round up to this size have to fit in a window. A longer round is a gamble.
pub const max_sure_round = 4

// Room for what each lane reads in one batch. One register can address all four rows.
pub const row_size = 540
pub type Rows<T: Plain> = [[T; row_size]; lane_count]

// Fills the rows from `start`, with rounds of `per_round` words, and returns where it stopped.
// `look` returns what to store for the word at the top of a window, and the word's length. Anything
// unusual is left to the caller, since code for it would crowd the registers. So this stops before
// a round that would pass `end`, is near the end of the input, has a word that `look` doesn't know,
// or turns out not to fit in a window.
pub inline fn read_rows<T: Plain>(
  input: [u8],
  edit positions: Positions,
  edit rows: Rows<T>,
  start: Size,
  end: Size,
  per_round: RoundSize,
  look: fn(u64) -> (T, Int)?,
) -> Size {
  proved require start <= end <= row_size
  claim start <= result <= end
  claim every lane in 0..lane_count { positions[lane] <= max((old positions)[lane], max_start) }

  var done = start, at = (positions[0], positions[1], positions[2], positions[3])
  while done + per_round <= end {
    invariant at.0 <= max(positions[0], max_start) and at.1 <= max(positions[1], max_start)
    invariant at.2 <= max(positions[2], max_start) and at.3 <= max(positions[3], max_start)

    var windows = (
      inner_window_at(input, at.0) else break,
      inner_window_at(input, at.1) else break,
      inner_window_at(input, at.2) else break,
      inner_window_at(input, at.3) else break,
    )

    // The compiler wouldn't unroll a loop here.
    if not (read_column(edit windows, edit rows, done, look)
        and (per_round < 2 or read_column(edit windows, edit rows, done + 1, look))
        and (per_round < 3 or read_column(edit windows, edit rows, done + 2, look))
        and (per_round < 4 or read_column(edit windows, edit rows, done + 3, look))
        and (per_round < 5 or read_column(edit windows, edit rows, done + 4, look))
        and (per_round < 6 or read_column(edit windows, edit rows, done + 5, look))
        and (per_round < 7 or read_column(edit windows, edit rows, done + 6, look))
        and (per_round < 8 or read_column(edit windows, edit rows, done + 7, look))
        and (per_round < 9 or read_column(edit windows, edit rows, done + 8, look))) {
      break
    }

    if per_round > max_sure_round
        and (windows.0.trailing_zeros() > window_bits
          or windows.1.trailing_zeros() > window_bits
          or windows.2.trailing_zeros() > window_bits
          or windows.3.trailing_zeros() > window_bits) {
      break
    }

    at.0 += windows.0.trailing_zeros()
    at.1 += windows.1.trailing_zeros()
    at.2 += windows.2.trailing_zeros()
    at.3 += windows.3.trailing_zeros()
    done += per_round
  }

  positions = [at.0, at.1, at.2, at.3]
  done
}

inline fn read_column<T: Plain>(
  edit windows: (u64, u64, u64, u64),
  edit rows: Rows<T>,
  at: Int,
  look: fn(u64) -> (T, Int)?,
) -> Bool {
  rows[0][at] = take_word(edit windows.0, look) else return false
  rows[1][at] = take_word(edit windows.1, look) else return false
  rows[2][at] = take_word(edit windows.2, look) else return false
  rows[3][at] = take_word(edit windows.3, look) else return false
  true
}

inline fn take_word<T: Plain>(edit window: u64, look: fn(u64) -> (T, Int)?) -> T? {
  (found, length) = try look(window)
  window <<%= length
  found
}
