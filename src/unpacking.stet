// Turns bits back into symbols.
//
// Each lookup has to wait for the one before it, to learn where its word starts. So if we know
// where the quarters of the input start, we read them side by side, in four lanes.

import cursor/bits
import ./damaged { Damaged }
import ./lookup { Entry, RootBits, Table, small_root }
import ./symbol { Symbol }

pub const lanes = 4

// The bit at which each lane starts. A lane has count / 4 symbols, and the last has the rest too.
pub type LaneStarts = [Size; lanes]

// How many of the bits from `bits.peek_at` are sure to be valid.
const window_bits = 57

// The furthest that a lane can be when it's resumed, since it began at a Size and has filled at
// most one list. Filling another can't take it twice as far, so its position never overflows.
const max_start = 1 << 57

// Appends `count` symbols, whose words have to take up all of `input`, apart from its padding of
// zeros. After a failure, what was appended means nothing.
pub fn unpack_into<S: Symbol>(
  edit symbols: List<S>,
  table: Table,
  input: [u8],
  count: Size,
  starts: LaneStarts? = none,
) fails Damaged {
  claim if succeeds {
    symbols.size == old symbols.size + count and count <= 8 * input.size
  }

  // Every word has a bit, so a false count can't make us allocate much.
  bit_count = 8 * input.size
  if count > bit_count { fail :truncated }

  // A Symbol has no default value, so the new space is filled with the first one.
  before = symbols.size
  if count > 0 {
    symbols.grow_by(count, symbol_of<S>(word_at(table, input, 0)))
  }

  end = match starts {
    some(known) => read_four_lanes(table, input, known, edit symbols[before..])
    none => read_lane(table, input, 0, edit symbols[before..])
  }

  if bit_count - end >= 8 or bits.peek_at(input, end) != 0 { fail :wrong_size }
}

// Fills `out` from the words at `start`, and returns where they end.
simd fn read_lane<S: Symbol>(table: Table, input: [u8], start: Int, edit out: [S]) -> Int
    fails Damaged {
  require 0 <= start <= max_start
  claim if succeeds { 0 <= result <= 8 * input.size }

  var lane = Lane { position: start }
  per_window = window_bits / table.root_bits
  for done in 0..out.size by per_window {
    invariant 0 <= lane.position <= start + 32 * done

    lane.refill(input)
    for at in done..min(done + per_window, out.size) {
      invariant 0 <= lane.position <= start + 32 * at

      out[at] = lane.next<S>(table, table.root, table.root_bits, input)
    }
  }

  // Bits past the end of the input read as zeros, so the loops needn't watch for it.
  if lane.position > 8 * input.size { fail :truncated }
  lane.position
}

// Fills `out`, and returns where the last lane ends.
simd fn read_four_lanes<S: Symbol>(
  table: Table,
  input: [u8],
  starts: LaneStarts,
  edit out: [S],
) -> Int fails Damaged {
  // A constant for the usual width frees a register, and needs no test of the root's size.
  (done, positions) = if table.root_bits == small_root {
    read_rounds(table, small_root, input, starts, edit out)
  } else {
    read_rounds(table, table.root_bits, input, starts, edit out)
  }

  share = out.size / lanes
  last_end = read_lane(table, input, positions[lanes - 1], edit out[(lanes - 1) * share + done..])
  for lane in 0..lanes - 1 {
    end = read_lane(
      table,
      input,
      positions[lane],
      edit out[lane * share + done..(lane + 1) * share],
    )
    if end != starts[lane + 1] { fail :wrong_size }
  }

  last_end
}

// In each round, every lane reads as many words as are sure to be in its window. Returns how many
// symbols each lane has read, and where they stopped. The lanes are written out, since an array of
// them wouldn't stay in registers.
inline fn read_rounds<S: Symbol>(
  table: Table,
  root_bits: RootBits,
  input: [u8],
  starts: LaneStarts,
  edit out: [S],
) -> (Size, [Int; lanes]) fails Damaged {
  require root_bits == table.root_bits
  claim if succeeds {
    result.0 <= out.size / lanes and result.1.all(position => 0 <= position <= max_start)
  }

  root = table.root[..1 << root_bits]
  share = out.size / lanes
  per_window = window_bits / root_bits
  var first = Lane { position: starts[0] }, second = Lane { position: starts[1] }
  var third = Lane { position: starts[2] }, fourth = Lane { position: starts[3] }
  var done = 0
  while done + per_window <= share {
    invariant first.is_near(done)
      and second.is_near(done)
      and third.is_near(done)
      and fourth.is_near(done)

    first.refill(input)
    second.refill(input)
    third.refill(input)
    fourth.refill(input)
    for at in done..done + per_window {
      invariant first.is_near(at)
        and second.is_near(at)
        and third.is_near(at)
        and fourth.is_near(at)

      out[at] = first.next<S>(table, root, root_bits, input)
      out[share + at] = second.next<S>(table, root, root_bits, input)
      out[2 * share + at] = third.next<S>(table, root, root_bits, input)
      out[3 * share + at] = fourth.next<S>(table, root, root_bits, input)
    }

    done += per_window
  }

  (done, [first.position, second.position, third.position, fourth.position])
}

// The top bits of `window` are the input's bits from `position` on.
type Lane { position: Int, window: u64 = 0 }

// A lane could have got here by reading this many words.
spec fn Lane.is_near(self, words: Int) -> Bool { 0 <= @position <= (1 << 56) + 32 * words }

inline fn Lane.refill(edit self, input: [u8]) { @window = bits.peek_at(input, @position) }

// Reads a word. It needs `root_bits` valid bits in the window, and uses up no more than that.
inline fn Lane.next<S: Symbol>(
  edit self,
  table: Table,
  root: [Entry],
  root_bits: RootBits,
  input: [u8],
) -> S fails Damaged {
  require root.size == 1 << root_bits, 0 <= @position <= 2 * max_start
  claim old @position <= @position <= old @position + 32

  entry = root[Int(@window >> (64 - root_bits))]
  if entry.length == 0 {
    long = word_at(table, input, @position)
    @position += long.length
    @refill(input)
    return symbol_of<S>(long)
  }

  @position += entry.length
  @window <<%= entry.length
  symbol_of<S>(entry)
}

inline fn word_at(table: Table, input: [u8], position: Int) -> Entry fails Damaged {
  entry = table.find(bits.peek_at(input, position))
  if entry.length == 0 { fail :unknown_word }
  entry
}

inline fn symbol_of<S: Symbol>(entry: Entry) -> S fails Damaged {
  S.from_number(entry.value) else fail :unknown_word
}
