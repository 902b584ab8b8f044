// Reads several short words with one lookup. The table for that takes a while to build, so it's
// only for long blocks of bytes.

must only panic explicitly

import cursor/bits
import ./damaged { Damaged }
import ./lanes {
  Position, Positions, Progress, are_in_reach, inner_window_at, lane_count, max_start,
}
import ./lookup { Table, taken }
import ./symbol { Symbol }

const group_bits = 12
const max_group = 4

// The table is written a vector at a time, so it has room for one more at its end.
const per_store = 8
const table_size = (1 << group_bits) + per_store

// A lane stops this many symbols short of its end, so that a round never writes past it.
const margin = 32

// A move's low bits are how many bits a group has, and its top three are how many words.
const size_shift = 13

inline fn is_empty(move: u16) -> Bool { move < 1 << size_shift }

// For each string of bits, the whole words at its start. There are none if the first is too long.
type Groups {
  symbols: [u32; table_size] = [0; table_size],  // A byte each, with the first one lowest.
  moves: [u16; table_size] = [0; table_size],
}

// Whether `read_groups` can read these words, and would be quicker than one lookup for each.
pub fn suits_groups<S: Symbol>(table: Table, input: [u8], count: Size) -> Bool {
  count >= 16_384
    and table.alphabet_size <= 256
    and (input.size < count - count / 5 or not table.is_flat)
    and table.symbols.all(number => S.from_number(number) is not none)
}

// Groups of up to n words are made from groups of up to n - 1, by putting a word in front. Those
// are needed for every width that can be left over, so the strings of w bits are stored from index
// 2^w.
simd fn Groups.fill(edit self, table: Table) {
  var other = Groups {}
  shortest = table.shortest()
  for width in shortest..group_bits - 3 * shortest + 1 {
    other.prepend(1 << width, width, table, self)
  }

  for width in shortest..group_bits - 2 * shortest + 1 { @prepend(1 << width, width, table, other) }
  for width in shortest..group_bits - shortest + 1 { other.prepend(1 << width, width, table, self) }
  @prepend(0, group_bits, table, other)
}

// Works out the groups for the strings of `width` bits, and stores them from `start` on. What a
// store spills past a word's span is overwritten by the next one.
simd fn Groups.prepend(edit self, start: Int, width: Int, table: Table, rests: Groups) {
  require 1 <= width <= group_bits, 0 <= start <= (1 << group_bits) - (1 << width)

  var at = start
  end = start + (1 << width)
  for length in 1..min(width, table.longest) + 1 {
    invariant at == start + (taken(table.code, length - 1) << (width - length + 1))
      and start <= at <= end

    span = 1 << (width - length)
    move = u16((1 << size_shift) + length)
    symbols = table.symbols_of_length(length)
    for rank, symbol in symbols {
      invariant at == start + (2 * taken(table.code, length - 1) + rank) * span
        and start <= at <= end

      // The table's words never take more than all the patterns.
      prove at + span <= end by {
        cases length
        cases width
      }

      // Testing this once spares each store below a test of its own.
      if at + span > end { never }

      for offset in 0..span by per_store {
        (from, to) = (span + offset, at + offset)
        for k in 0..per_store { @symbols[to + k] = (rests.symbols[from + k] <<% 8) | symbol }
        for k in 0..per_store { @moves[to + k] = rests.moves[from + k] +% move }
      }

      at += span
    }
  }

  for to in at..end by per_store {
    for k in 0..per_store { @symbols[to + k] = 0 }
    for k in 0..per_store { @moves[to + k] = 0 }
  }
}

// Reads the lanes side by side, until all are near their ends.
pub simd fn read_groups<S: Symbol>(
  table: Table,
  input: [u8],
  starts: Positions,
  edit out: [S],
) -> Progress fails Damaged {
  proved require are_in_reach(starts, 0)
  claim if succeeds { result.is_within(out.size / lane_count) }

  var groups = Groups {}
  groups.fill(table)
  share = out.size / lane_count
  var progress = Progress.in_step(share, 0, starts)
  loop {
    invariant progress.is_within(share)
    decreases 4 * out.size - total_of(progress.places)

    // Lanes move at different speeds. One that has finished shadows another, and writes the same.
    var sources = [0, 1, 2, 3], leader = -1
    for lane in 0..lane_count {
      invariant leader == -1 or (0 <= leader < lane and sources[leader] == leader)
      invariant every each in lane..lane_count { sources[each] == each }
      invariant every each in 0..lane {
        sources[each] == -1 or (sources[each] == each and can_go_on(progress, each, share, input))
      }

      if progress.places[lane] <= (lane + 1) * share - margin
          and progress.positions[lane] <= 8 * input.size - 64 {
        leader = lane
      } else {
        sources[lane] = -1
      }
    }

    if leader < 0 { return progress }
    var crew = copy progress, limits = [0; lane_count]
    for lane in 0..lane_count {
      invariant every each in 0..lane {
        crew.places[each] <= limits[each] <= out.size - margin
          and crew.positions[each] <= 8 * input.size - 64
          and (sources[each] < 0
            or (crew.places[each] == progress.places[each]
              and limits[each] == (each + 1) * share - margin))
      }

      source = if sources[lane] < 0 { leader } else { lane }
      crew.places[lane] = progress.places[source]
      crew.positions[lane] = progress.positions[source]
      limits[lane] = (source + 1) * share - margin
    }

    read_to_limits(table, groups, input, edit crew, limits, edit out)
    spec before = progress
    for lane in 0..lane_count {
      invariant progress.is_within(share)
      invariant every each in 0..lane_count {
        progress.places[each]
          == if each < lane and sources[each] >= 0 {
            crew.places[each]
          } else {
            before.places[each]
          }
      }

      if sources[lane] < 0 { continue }
      progress.places[lane] = crew.places[lane]
      progress.positions[lane] = crew.positions[lane]
    }
  }
}

spec fn total_of(places: [Int; lane_count]) -> Int { places[0] + places[1] + places[2] + places[3] }

spec fn can_go_on(lanes: Progress, lane: Int, share: Int, input: [u8]) -> Bool {
  0 <= lane < lane_count
    and lanes.places[lane] <= (lane + 1) * share - margin
    and lanes.positions[lane] <= 8 * input.size - 64
}

// Every lane has room for a round, in its symbols and in the input.
spec fn can_start(lanes: Progress, limits: [Int; lane_count], input: [u8]) -> Bool {
  every lane in 0..lane_count {
    lanes.places[lane] <= limits[lane] and lanes.positions[lane] <= 8 * input.size - 64
  }
}

// Reads until a lane passes its limit or is near the end of the input.
inline fn read_to_limits<S: Symbol>(
  table: Table,
  groups: Groups,
  input: [u8],
  edit lanes: Progress,
  limits: [Int; lane_count],
  edit out: [S],
) fails Damaged {
  proved require can_start(lanes, limits, input), limits.all(limit => limit <= out.size - margin)
  claim if succeeds {
    every lane in 0..lane_count {
      (old lanes).places[lane] < lanes.places[lane] <= limits[lane] + margin
        and lanes.positions[lane] <= max_start
    }
  }

  loop {
    invariant lanes == old lanes or every lane in 0..lane_count {
      (old lanes).places[lane] < lanes.places[lane] <= limits[lane] + margin
        and lanes.positions[lane] <= max_start
    }

    decreases out.size - lanes.places[0]

    if not read_rounds(groups, input, edit lanes, limits, edit out) { return }
    spec stuck = lanes
    for lane in 0..lane_count {
      invariant every each in 0..lane_count {
        lanes.places[each] == stuck.places[each] + Int(each < lane)
          and lanes.positions[each] <= stuck.positions[each] + if each < lane { 32 } else { 0 }
      }

      entry = table.find(bits.peek_at(input, lanes.positions[lane])) else fail :unknown_word
      out[lanes.places[lane]] = S.from_number(entry.symbol) else fail :unknown_word
      lanes.places[lane] += 1
      lanes.positions[lane] += entry.length
    }
  }
}

// The same, but it returns true if it stopped sooner, because a lane has come to a word that's too
// long for a group.
simd fn read_rounds<S: Symbol>(
  groups: Groups,
  input: [u8],
  edit lanes: Progress,
  limits: [Int; lane_count],
  edit out: [S],
) -> Bool {
  require limits.all(limit => limit <= out.size - margin)
  claim if not can_start(old lanes, limits, input) { not result and lanes == old lanes }
  claim if can_start(old lanes, limits, input) {
    every lane in 0..lane_count {
      (old lanes).places[lane] + Int(not result) <= lanes.places[lane] < limits[lane] + margin
        and lanes.positions[lane] <= 8 * input.size
    }
  }

  filler = out.first() else return false
  var places = (lanes.places[0], lanes.places[1], lanes.places[2], lanes.places[3])
  var is_stuck = false
  while places.0 <= limits[0]
      and places.1 <= limits[1]
      and places.2 <= limits[2]
      and places.3 <= limits[3] {
    invariant not is_stuck and lanes.places == (old lanes).places
    invariant (lanes.positions == (old lanes).positions
        and [places.0, places.1, places.2, places.3] == lanes.places)
      or (can_start(old lanes, limits, input)
        and lanes.places[0] < places.0 < limits[0] + margin
        and lanes.places[1] < places.1 < limits[1] + margin
        and lanes.places[2] < places.2 < limits[2] + margin
        and lanes.places[3] < places.3 < limits[3] + margin
        and lanes.positions.all(position => position <= 8 * input.size))
    decreases out.size - places.0

    var windows = (
      inner_window_at(input, lanes.positions[0]) else break,
      inner_window_at(input, lanes.positions[1]) else break,
      inner_window_at(input, lanes.positions[2]) else break,
      inner_window_at(input, lanes.positions[3]) else break,
    )

    _ = groups.read_each(edit windows, edit places, edit out, filler)
    _ = groups.read_each(edit windows, edit places, edit out, filler)
    _ = groups.read_each(edit windows, edit places, edit out, filler)
    moves = groups.read_each(edit windows, edit places, edit out, filler)
    lanes.positions[0] += windows.0.trailing_zeros()
    lanes.positions[1] += windows.1.trailing_zeros()
    lanes.positions[2] += windows.2.trailing_zeros()
    lanes.positions[3] += windows.3.trailing_zeros()
    if is_empty(moves.0) or is_empty(moves.1) or is_empty(moves.2) or is_empty(moves.3) {
      is_stuck = true
      break
    }
  }

  lanes.places = [places.0, places.1, places.2, places.3]
  is_stuck
}

// Reads a group from each lane, and returns their moves.
inline fn Groups.read_each<S: Symbol>(
  self,
  edit windows: (u64, u64, u64, u64),
  edit places: (Size, Size, Size, Size),
  edit out: [S],
  filler: S,
) -> (u16, u16, u16, u16) {
  (
    @read(edit windows.0, edit places.0, edit out, filler),
    @read(edit windows.1, edit places.1, edit out, filler),
    @read(edit windows.2, edit places.2, edit out, filler),
    @read(edit windows.3, edit places.3, edit out, filler),
  )
}

// It always writes a whole group, and what's past the last word is overwritten later.
inline fn Groups.read<S: Symbol>(
  self,
  edit window: u64,
  edit place: Size,
  edit out: [S],
  filler: S,
) -> u16 {
  index = Int(window >> (64 - group_bits))
  numbers = @symbols[index].le_bytes()
  for k in 0..max_group { out[place + k] = S.from_number(numbers[k]) else filler }
  move = @moves[index]
  place += move >> size_shift
  window <<%= move & 63
  move
}
