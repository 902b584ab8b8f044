// Reads several short words with one lookup. The table for that takes a while to build, so it's
// only for long blocks of bytes.

must only panic explicitly

part proofs/groups

import cursor/bits { number_at }
import ./damaged { Damaged }
import ./entries { is_code, length_for }
import ./lanes {
  Position, Positions, Progress, Windows, are_in_reach, are_starts, inner_window_at, lane_count,
  max_start, window_bits,
}
import ./lookup { Entry, Table, count_of_length, taken }
import ./reading { are_read, can_read, end_after, is_symbol, is_window_at, nth, window_moves }
import ./spelling { is_word, number_splits, top, window_has_number, window_has_word, word_is_found }
import ./symbol { Symbol }

const group_bits = 12
const max_group = 4

// The table is written a vector at a time, so it has room for one more at its end.
const per_store = 8
const table_size = (1 << group_bits) + per_store

// A lane stops this many symbols short of its end, so that a round never writes past it.
const margin = 32

// A move's low bits are how many bits a group has, and its top three are how many words.
const size_shift = 13

inline fn is_empty(move: u16) -> Bool { move < 1 << size_shift }

// For each string of bits, the whole words at its start. There are none if the first is too long.
type Groups {
  symbols: [u32; table_size] = [0; table_size],  // A byte each, with the first one lowest.
  moves: [u16; table_size] = [0; table_size],
}

// Whether `read_groups` can read these words, and would be quicker than one lookup for each.
pub fn suits_groups<S: Symbol>(table: Table, input: [u8], count: Size) -> Bool {
  claim if result { table.alphabet_size <= 256 }

  count >= 16_384
    and table.alphabet_size <= 256
    and (input.size < count - count / 5 or not table.is_flat)
    and table.symbols.all(number => S.from_number(number) is not none)
}

// Groups of up to n words are made from groups of up to n - 1, by putting a word in front. Those
// are needed for every width that can be left over, so the strings of w bits are stored from index
// 2^w.
simd fn Groups.fill(edit self, table: Table) {
  proved require table.alphabet_size <= 256, is_clear(self, table_size)
  claim has_groups(table.code, self, 0, 1 << group_bits, group_bits, max_group)

  var other = Groups {}
  shortest = table.shortest()
  other.fill_widths(table, self, shortest, 1)
  @fill_widths(table, other, shortest, 2)
  other.fill_widths(table, self, shortest, 3)
  @prepend(0, group_bits, table, other, proof_only(shortest), proof_only(max_group))
}

// Makes the groups of up to `depth` words, for each width that the words before them can leave.
inline fn Groups.fill_widths(edit self, table: Table, rests: Groups, shortest: Int, depth: Int) {
  spec widest = group_bits - (max_group - depth) * shortest
  proved require has_none_shorter(table, shortest),
    1 <= depth < max_group,
    is_clear(self, 1 << shortest)
  proved require has_widths(table.code, rests, widest - shortest, depth - 1)
  claim is_clear(self, 1 << shortest) and has_widths(table.code, self, widest, depth)

  proof clear_widths_have_groups(table.code, self, min(shortest - 1, widest), depth)
  for width in shortest..group_bits - (max_group - depth) * shortest + 1 {
    invariant is_clear(self, 1 << shortest)
      and has_widths(table.code, self, min(width - 1, widest), depth)

    @prepend(1 << width, width, table, rests, proof_only(shortest), proof_only(depth))
  }
}

// Works out the groups for the strings of `width` bits, and stores them from `start` on. What a
// store spills past a word's span is overwritten by the next one.
simd fn Groups.prepend(
  edit self,
  start: Int,
  width: Int,
  table: Table,
  rests: Groups,
  shortest: ProofOnly<Int>,
  depth: ProofOnly<Int>,
) {
  require 1 <= width <= group_bits, 0 <= start <= (1 << group_bits) - (1 << width)
  proved require has_none_shorter(table, shortest), 1 <= depth <= max_group
  proved require has_widths(table.code, rests, width - shortest, depth - 1)
  claim has_groups(table.code, self, start, 1 << width, width, depth)
    and agree_below(old self, self, start)

  var at = start
  end = start + (1 << width)
  for length in 1..min(width, table.longest) + 1 {
    invariant at == start + (taken(table.code, length - 1) << (width - length + 1))
      and start <= at <= end
    invariant has_groups(table.code, self, start, at - start, width, depth)
      and agree_below(old self, self, start)

    span = 1 << (width - length)
    move = u16((1 << size_shift) + length)
    symbols = table.symbols_of_length(length)
    for rank, symbol in symbols {
      invariant at == start + (2 * taken(table.code, length - 1) + rank) * span
        and start <= at <= end

      // The table's words never take more than all the patterns.
      prove at + span <= end by { cases length }

      // Testing this once spares each store below a test of its own.
      if at + span > end { never }

      @put_in_front(at, span, symbol, move, rests)
      prove every to in at..at + span {
        is_group(table.code, to - start, width, @symbols[to], @moves[to], depth)
      } by {
        spec from = span + to - at
        word_goes_in_front(
          table.code,
          symbol,
          2 * taken(table.code, length - 1) + rank,
          length,
          width,
          to - at,
          rests.symbols[from],
          rests.moves[from],
          depth - 1,
        )
      }

      at += span
    }
  }

  @clear(at, end)
}

// Stores the groups for a word's span, from those of the bits that are left after it.
inline fn Groups.put_in_front(
  edit self,
  at: Int,
  span: Int,
  symbol: u32,
  move: u16,
  rests: Groups,
) {
  proved require 0 <= at, 1 <= span <= 1 << (group_bits - 1), at + span <= 1 << group_bits
  claim agree_below(old self, self, at)
  claim every to in at..at + span {
    @symbols[to] == (rests.symbols[span + to - at] <<% 8) | symbol
      and @moves[to] == rests.moves[span + to - at] +% move
  }

  for offset in 0..span by per_store {
    (from, to) = (span + offset, at + offset)
    for k in 0..per_store { @symbols[to + k] = (rests.symbols[from + k] <<% 8) | symbol }
    for k in 0..per_store { @moves[to + k] = rests.moves[from + k] +% move }
  }
}

inline fn Groups.clear(edit self, start: Int, end: Int) {
  proved require 0 <= start <= end <= 1 << group_bits
  claim agree_below(old self, self, start)
    and every at in start..end { @symbols[at] == 0 and @moves[at] == 0 }

  for to in start..end by per_store {
    for k in 0..per_store { @symbols[to + k] = 0 }
    for k in 0..per_store { @moves[to + k] = 0 }
  }
}

// Reads the lanes side by side, until all are near their ends.
pub simd fn read_groups<S: Symbol>(
  table: Table,
  input: [u8],
  starts: Positions,
  edit out: [S],
) -> Progress fails Damaged {
  spec is_sound = are_starts(table.code, input, starts, old out.size / lane_count)
    and can_read<S>(table.code, input, 0, old out.size)
  proved require table.alphabet_size <= 256, are_in_reach(starts, 0)
  claim if succeeds { result.is_within(out.size / lane_count) }
  claim if succeeds and is_sound {
    result.is_right(table.code, input, out, out.size / lane_count)
  }

  var groups = Groups {}
  groups.fill(table)
  share = out.size / lane_count
  var progress = Progress.in_step(share, 0, starts)
  loop {
    invariant progress.is_within(share)
      and if is_sound { progress.is_right(table.code, input, out, share) }
    decreases 4 * out.size - total_of(progress.places)

    // Lanes move at different speeds. One that has finished shadows another, and writes the same.
    var sources = [0, 1, 2, 3], leader = -1
    for lane in 0..lane_count {
      invariant leader == -1 or (0 <= leader < lane and sources[leader] == leader)

      if progress.places[lane] <= (lane + 1) * share - margin
          and progress.positions[lane] <= 8 * input.size - 64 {
        leader = lane
      } else {
        sources[lane] = -1
      }
    }

    if leader < 0 { return progress }
    var crew = copy progress, limits = [0; lane_count]
    for lane in 0..lane_count {
      source = if sources[lane] < 0 { leader } else { lane }
      crew.places[lane] = progress.places[source]
      crew.positions[lane] = progress.positions[source]
      limits[lane] = (source + 1) * share - margin
    }

    spec first = crew
    plan: ProofOnly<Crew<S>> = proof_only(
      Crew {
        is_sound,
        code: table.code,
        input,
        before: out,
        firsts: crew.places[..],
        limits: limits[..],
      }
    )
    proof crew_starts(plan, crew, limits, progress, share, out)
    read_to_limits(table, groups, input, edit crew, limits, edit out, plan)
    proof if is_sound { crew_ends(plan, first, crew, limits, progress, share, out) }
    for lane in 0..lane_count {
      if sources[lane] < 0 { continue }
      progress.places[lane] = crew.places[lane]
      progress.positions[lane] = crew.positions[lane]
    }
  }
}

spec fn total_of(places: [Int; lane_count]) -> Int { places[0] + places[1] + places[2] + places[3] }

// Every lane has room for a round, in its symbols and in the input.
spec fn can_start(lanes: Progress, limits: [Int; lane_count], input: [u8]) -> Bool {
  every lane in 0..lane_count {
    lanes.places[lane] <= limits[lane] and lanes.positions[lane] <= 8 * input.size - 64
  }
}

// Reads until a lane passes its limit or is near the end of the input.
simd fn read_to_limits<S: Symbol>(
  table: Table,
  groups: Groups,
  input: [u8],
  edit lanes: Progress,
  limits: [Int; lane_count],
  edit out: [S],
  crew: ProofOnly<Crew<S>>,
) fails Damaged {
  proved require crew.code == table.code,
    crew.limits == limits[..],
    crew.can_use(groups, input, out.size)
  proved require crew.is_at(out, lanes.places), crew.is_on_track(lanes.places, lanes.positions)
  claim if succeeds {
    crew.is_at(out, lanes.places) and crew.is_on_track(lanes.places, lanes.positions)
  }

  require limits.all(limit => limit <= out.size - margin)
  proved require can_start(lanes, limits, input)
  claim if succeeds {
    every lane in 0..lane_count {
      (old lanes).places[lane] < lanes.places[lane] <= limits[lane] + margin
        and lanes.positions[lane] <= max_start
    }
  }

  loop {
    invariant lanes == old lanes or every lane in 0..lane_count {
      (old lanes).places[lane] < lanes.places[lane] <= limits[lane] + margin
        and lanes.positions[lane] <= max_start
    }

    decreases out.size - lanes.places[0]

    if not read_rounds(groups, input, edit lanes, limits, edit out, crew) { return }
    spec (stuck, before) = (lanes, out)
    for lane in 0..lane_count {
      invariant every each in 0..lane_count {
        lanes.places[each] == stuck.places[each] + Int(each < lane)
          and lanes.positions[each] <= stuck.positions[each] + if each < lane { 32 } else { 0 }
      }

      invariant crew.is_on_track(lanes.places, lanes.positions)
        and changes_only(before, out, stuck.places, 1)
      invariant if crew.is_sound {
        every each in 0..lane {
          is_symbol(out[stuck.places[each]], nth(table.code, input, 0, stuck.places[each]))
        }
      }

      window = bits.peek_at(input, lanes.positions[lane])
      entry = table.find(window) else fail :unknown_word
      proof window_has_word(
        table.code,
        window,
        input,
        lanes.positions[lane],
        window_bits,
        entry.symbol,
        entry.length,
      )
      out[lanes.places[lane]] = S.from_number(entry.symbol) else fail :unknown_word
      lanes.places[lane] += 1
      lanes.positions[lane] += entry.length
    }

    proof if crew.is_sound { crew_moves(crew, before, out, stuck.places, lanes.places, 1) }
  }
}

// The same, but it returns true if it stopped sooner, because a lane has come to a word that's too
// long for a group.
simd fn read_rounds<S: Symbol>(
  groups: Groups,
  input: [u8],
  edit lanes: Progress,
  limits: [Int; lane_count],
  edit out: [S],
  crew: ProofOnly<Crew<S>>,
) -> Bool {
  require limits.all(limit => limit <= out.size - margin)
  proved require crew.limits == limits[..], crew.can_use(groups, input, out.size)
  proved require crew.is_at(out, lanes.places), crew.is_on_track(lanes.places, lanes.positions)
  claim crew.is_at(out, lanes.places) and crew.is_on_track(lanes.places, lanes.positions)
  claim if not can_start(old lanes, limits, input) { not result and lanes == old lanes }
  claim if can_start(old lanes, limits, input) {
    every lane in 0..lane_count {
      (old lanes).places[lane] + Int(not result) <= lanes.places[lane] < limits[lane] + margin
        and lanes.positions[lane] <= 8 * input.size
    }
  }

  filler = out.first() else return false
  var places = (lanes.places[0], lanes.places[1], lanes.places[2], lanes.places[3])
  var is_stuck = false
  while places.0 <= limits[0]
      and places.1 <= limits[1]
      and places.2 <= limits[2]
      and places.3 <= limits[3] {
    invariant crew.is_at(out, listed(places)) and crew.is_on_track(listed(places), lanes.positions)
    invariant not is_stuck and lanes.places == (old lanes).places
    invariant (lanes.positions == (old lanes).positions
        and [places.0, places.1, places.2, places.3] == lanes.places)
      or (can_start(old lanes, limits, input)
        and lanes.places[0] < places.0 < limits[0] + margin
        and lanes.places[1] < places.1 < limits[1] + margin
        and lanes.places[2] < places.2 < limits[2] + margin
        and lanes.places[3] < places.3 < limits[3] + margin
        and lanes.positions.all(position => position <= 8 * input.size))
    decreases out.size - places.0

    var windows = (
      inner_window_at(input, lanes.positions[0]) else break,
      inner_window_at(input, lanes.positions[1]) else break,
      inner_window_at(input, lanes.positions[2]) else break,
      inner_window_at(input, lanes.positions[3]) else break,
    )

    bases: ProofOnly<Positions> = proof_only(lanes.positions)
    _ = groups.read_each(edit windows, edit places, edit out, filler, crew, bases, 0)
    _ = groups.read_each(edit windows, edit places, edit out, filler, crew, bases, 1)
    _ = groups.read_each(edit windows, edit places, edit out, filler, crew, bases, 2)
    moves = groups.read_each(edit windows, edit places, edit out, filler, crew, bases, 3)
    lanes.positions[0] += windows.0.trailing_zeros()
    lanes.positions[1] += windows.1.trailing_zeros()
    lanes.positions[2] += windows.2.trailing_zeros()
    lanes.positions[3] += windows.3.trailing_zeros()
    if is_empty(moves.0) or is_empty(moves.1) or is_empty(moves.2) or is_empty(moves.3) {
      is_stuck = true
      break
    }
  }

  lanes.places = [places.0, places.1, places.2, places.3]
  prove listed(places) == lanes.places[..]
  is_stuck
}

type Places = (Size, Size, Size, Size)

// Reads a group from each lane, and returns their moves.
inline fn Groups.read_each<S: Symbol>(
  self,
  edit windows: Windows,
  edit places: Places,
  edit out: [S],
  filler: S,
  crew: ProofOnly<Crew<S>>,
  bases: ProofOnly<Positions>,
  done: Int,
) -> (u16, u16, u16, u16) {
  proved require crew.can_use(self, crew.input, out.size),
    crew.is_at(out, listed(places)),
    crew.has_room(listed(places), max_group + 1)
  proved require 0 <= done < 4, crew.has_windows(windows, bases, places, done)
  claim crew.is_at(out, listed(places)) and crew.has_windows(windows, bases, places, done + 1)
  claim places.0 == (old places).0 + (result.0 >> size_shift)
    and places.1 == (old places).1 + (result.1 >> size_shift)
  claim places.2 == (old places).2 + (result.2 >> size_shift)
    and places.3 == (old places).3 + (result.3 >> size_shift)

  proof if crew.is_sound { crew_keeps_apart(crew, out, listed(places), max_group) }
  moves = (
    @read(edit windows.0, edit places.0, edit out, filler, crew, proof_only(bases[0]), done),
    @read(edit windows.1, edit places.1, edit out, filler, crew, proof_only(bases[1]), done),
    @read(edit windows.2, edit places.2, edit out, filler, crew, proof_only(bases[2]), done),
    @read(edit windows.3, edit places.3, edit out, filler, crew, proof_only(bases[3]), done),
  )

  proof if crew.is_sound {
    prove are_read(crew.code, crew.input, 0, out, (old places).0, places.0)
    prove are_read(crew.code, crew.input, 0, out, (old places).1, places.1)
    prove are_read(crew.code, crew.input, 0, out, (old places).2, places.2)
    crew_moves(crew, old out, out, listed(old places), listed(places), max_group)
    crew_keeps_twins(crew, old out, listed(old places), listed(places))
  }

  moves
}

// It always writes a whole group, and what's past the last word is overwritten later.
inline fn Groups.read<S: Symbol>(
  self,
  edit window: u64,
  edit place: Size,
  edit out: [S],
  filler: S,
  crew: ProofOnly<Crew<S>>,
  base: ProofOnly<Int>,
  done: Int,
) -> u16 {
  proved require crew.can_use(self, crew.input, out.size),
    0 <= done < 4,
    crew.has_window(window, base, place, done)
  claim result == @moves[Int(old window >> (64 - group_bits))]
  claim place == old place + (result >> size_shift) and window == old window <<% (result & 63)
  claim every i in 0..out.size {
    old place <= i < old place + max_group or identical(out[i], (old out)[i])
  }

  claim crew.has_window(window, base, place, done + 1)
  claim if crew.is_sound {
    place <= old place + max_group and are_read(crew.code, crew.input, 0, out, old place, place)
  }

  index = Int(window >> (64 - group_bits))
  numbers = @symbols[index].le_bytes()
  for k in 0..max_group { out[place + k] = S.from_number(numbers[k]) else filler }
  move = @moves[index]
  proof if crew.is_sound {
    spec position = end_after(crew.code, crew.input, 0, place)
    window_has_number(
      window,
      crew.input,
      position,
      window_bits - window.trailing_zeros(),
      group_bits,
    )
    group_is_small(crew.code, index, group_bits, @symbols[index], move, max_group)
    group_is_read(crew.code, crew.input, place, group_bits, @symbols[index], move, max_group)
    bytes_are_in_order(@symbols[index])
    window_moves(window, crew.input, base, position, move & 63)
    prove every i in place..place + (move >> size_shift) {
      is_symbol(out[i], nth(crew.code, crew.input, 0, i))
    }
  }

  place += move >> size_shift
  window <<%= move & 63
  move
}
