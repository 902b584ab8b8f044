// Why each group has the words at the start of its bits, and why four lanes don't spoil one
// another's symbols.

part of groups

// The group has up to `depth` words, which a string of `width` bits starts with.
spec fn is_group(
  code: [Entry],
  index: Int,
  width: Int,
  symbols: Int,
  move: Int,
  depth: Int,
) -> Bool {
  opaque

  decreases depth

  if move == 0 { return symbols == 0 }
  length = length_for(code, symbols % 256)
  depth > 0
    and symbols >= 0
    and 1 <= length <= width <= group_bits
    and move >= (1 << size_shift) + length
    and is_word(code, symbols % 256, index >> (width - length), length)
    and is_group(
      code,
      index % (1 << (width - length)),
      width - length,
      symbols / 256,
      move - (1 << size_shift) - length,
      depth - 1,
    )
}

proof fn group_is_small(
  code: [Entry],
  index: Int,
  width: Int,
  symbols: Int,
  move: Int,
  depth: Int,
) {
  require is_group(code, index, width, symbols, move, depth),
    0 <= depth <= max_group,
    0 <= width <= group_bits
  decreases depth
  claim 0 <= symbols < 1 << (8 * depth)
    and 0 <= move
    and move / (1 << size_shift) <= depth
    and move % (1 << size_shift) <= width

  if move != 0 {
    spec length = length_for(code, symbols % 256)
    group_is_small(
      code,
      index % (1 << (width - length)),
      width - length,
      symbols / 256,
      move - (1 << size_shift) - length,
      depth - 1,
    )
  }
}

// These entries are the groups for the first `count` strings of `width` bits.
spec fn has_groups(
  code: [Entry],
  groups: Groups,
  start: Int,
  count: Int,
  width: Int,
  depth: Int,
) -> Bool {
  0 <= start and start + count <= table_size and every at in start..start + count {
    is_group(code, at - start, width, groups.symbols[at], groups.moves[at], depth)
  }
}

// There are groups for each width up to `widest`.
spec fn has_widths(code: [Entry], groups: Groups, widest: Int, depth: Int) -> Bool {
  widest < group_bits and every width in 0..widest + 1 {
    has_groups(code, groups, 1 << width, 1 << width, width, depth)
  }
}

spec fn is_clear(groups: Groups, end: Int) -> Bool {
  every at in 0..min(end, table_size) { groups.symbols[at] == 0 and groups.moves[at] == 0 }
}

spec fn agree_below(groups: Groups, others: Groups, end: Int) -> Bool {
  every at in 0..min(end, table_size) {
    groups.symbols[at] == others.symbols[at] and groups.moves[at] == others.moves[at]
  }
}

spec fn has_none_shorter(table: Table, shortest: Int) -> Bool {
  1 <= shortest <= 32
    and table.alphabet_size <= 256
    and every length in 1..min(shortest, table.longest + 1) {
      count_of_length(table.code, length) == 0
    }
}

proof fn clear_widths_have_groups(code: [Entry], groups: Groups, widest: Int, depth: Int) {
  require widest < group_bits, widest < 0 or is_clear(groups, 2 << widest)
  claim has_widths(code, groups, widest, depth)
}

proof fn index_splits(pattern: Int, offset: Int, bits: Int) {
  require 0 <= bits <= group_bits, 0 <= pattern, 0 <= offset < 1 << bits
  claim (pattern * (1 << bits) + offset) >> bits == pattern
    and (pattern * (1 << bits) + offset) % (1 << bits) == offset
}

proof fn word_goes_in_front(
  code: [Entry],
  symbol: u32,
  pattern: Int,
  length: Int,
  width: Int,
  offset: Int,
  symbols: u32,
  move: u16,
  depth: Int,
) {
  require symbol < 256,
    is_word(code, symbol, pattern, length),
    pattern >= 0,
    1 <= length <= width <= group_bits
  require 0 <= offset < 1 << (width - length),
    0 <= depth < max_group,
    is_group(code, offset, width - length, symbols, move, depth)
  claim is_group(
    code,
    pattern * (1 << (width - length)) + offset,
    width,
    (symbols <<% 8) | symbol,
    move +% u16((1 << size_shift) + length),
    depth + 1,
  )

  group_is_small(code, offset, width - length, symbols, move, depth)
}

spec fn byte_at(symbols: Int, k: Int) -> Int {
  if k <= 0 { symbols % 256 } else { byte_at(symbols / 256, k - 1) }
}

proof fn bytes_are_in_order(symbols: u32) {
  claim every k in 0..max_group { symbols.le_bytes()[k] == byte_at(symbols, k) }
}

proof fn group_is_read(
  code: [Entry],
  input: [u8],
  place: Int,
  width: Int,
  symbols: Int,
  move: Int,
  depth: Int,
) {
  spec position = end_after(code, input, 0, place)

  require is_code(code), place >= 0, 0 <= width <= group_bits, 0 <= depth <= max_group
  require is_group(code, number_at(input, position, width), width, symbols, move, depth)
  decreases depth

  spec count = move / (1 << size_shift)
  claim end_after(code, input, 0, place + count) == position + move % (1 << size_shift)
  claim every i in place..place + count { nth(code, input, 0, i) == byte_at(symbols, i - place) }

  spec index = number_at(input, position, width)
  group_is_small(code, index, width, symbols, move, depth)
  unfold is_group(code, index, width, symbols, move, depth)
  if move != 0 {
    spec length = length_for(code, symbols % 256)
    spec rest = number_at(input, position + length, width - length)
    number_splits(input, position, length, width - length)
    index_splits(number_at(input, position, length), rest, width - length)
    word_is_found(code, input, position, symbols % 256)
    group_is_read(
      code,
      input,
      place + 1,
      width - length,
      symbols / 256,
      move - (1 << size_shift) - length,
      depth - 1,
    )
  }
}

// Four lanes that are read together. Each started at its first place, when the symbols were as
// `before`. Nothing is claimed of them unless the input is sound.
spec data Crew<S: Symbol> {
  is_sound: Bool,
  code: List<Entry>,
  input: List<u8>,
  before: List<S>,
  firsts: List<Int>,
  limits: List<Int>,
}

spec fn Crew.can_use(self, groups: Groups, input: [u8], size: Int) -> Bool {
  @input == input
    and (not @is_sound
      or (is_code(@code)
        and can_read<S>(@code, input, 0, size)
        and has_groups(@code, groups, 0, 1 << group_bits, group_bits, max_group)))
}

// Any two lanes are twins or keep apart. Each has read up to its place, and changed only its own.
spec fn Crew.is_at(self, out: [S], places: [Int]) -> Bool {
  opaque

  not @is_sound
    or (@firsts.size == lane_count
      and @limits.size == lane_count
      and places.size == lane_count
      and out.size == @before.size
      and (every j in 0..lane_count {
        @firsts[j] <= places[j]
          and are_read(@code, @input, 0, out, @firsts[j], places[j])
          and every k in 0..lane_count {
            (@firsts[j] == @firsts[k] and places[j] == places[k])
              or @limits[j] + margin <= @firsts[k]
              or @limits[k] + margin <= @firsts[j]
          }
      })
      and every i in 0..out.size {
        identical(out[i], @before[i])
          or any j in 0..lane_count { @firsts[j] <= i < @limits[j] + margin }
      })
}

spec fn Crew.has_room(self, places: [Int], room: Int) -> Bool {
  @limits.size == lane_count
    and places.size == lane_count
    and every j in 0..lane_count { places[j] + room <= @limits[j] + margin }
}

spec fn Crew.is_on_track(self, places: [Int], positions: Positions) -> Bool {
  not @is_sound
    or (places.size == lane_count
      and every j in 0..lane_count { positions[j] == end_after(@code, @input, 0, places[j]) })
}

spec fn are_apart(places: [Int], room: Int) -> Bool {
  every j in 0..places.size {
    every k in 0..places.size {
      places[j] == places[k] or places[j] + room <= places[k] or places[k] + room <= places[j]
    }
  }
}

// Nothing has changed but the `room` symbols from each place.
spec fn changes_only<S: Symbol>(before: [S], after: [S], places: [Int], room: Int) -> Bool {
  before.size == after.size and places.size == lane_count and every i in 0..after.size {
    identical(after[i], before[i])
      or places[0] <= i < places[0] + room
      or places[1] <= i < places[1] + room
      or places[2] <= i < places[2] + room
      or places[3] <= i < places[3] + room
  }
}

proof fn crew_keeps_apart<S: Symbol>(crew: Crew<S>, out: [S], places: [Int], room: Int) {
  require crew.is_sound, crew.is_at(out, places), crew.has_room(places, room)
  claim are_apart(places, room)
}

proof fn crew_moves<S: Symbol>(
  crew: Crew<S>,
  before: [S],
  after: [S],
  from: [Int],
  to: [Int],
  room: Int,
) {
  require crew.is_sound,
    crew.is_at(before, from),
    crew.has_room(from, room),
    changes_only(before, after, from, room),
    to.size == lane_count,
    room > 0
  require every j in 0..lane_count {
    from[j] <= to[j]
      and are_read(crew.code, crew.input, 0, after, from[j], to[j])
      and every k in 0..lane_count { from[j] != from[k] or to[j] == to[k] }
  }

  claim crew.is_at(after, to)
}

spec fn listed(places: Places) -> [Int] {
  [Int(places.0), Int(places.1), Int(places.2), Int(places.3)]
}

// The window has come to the word for this place, after so many groups.
spec fn Crew.has_window(self, window: u64, base: Int, place: Int, count: Int) -> Bool {
  not @is_sound
    or (window.trailing_zeros() <= count * group_bits
      and is_window_at(window, @input, base, end_after(@code, @input, 0, place)))
}

spec fn Crew.has_windows(
  self,
  windows: Windows,
  bases: Positions,
  places: Places,
  count: Int,
) -> Bool {
  @has_window(windows.0, bases[0], places.0, count)
    and @has_window(windows.1, bases[1], places.1, count)
    and @has_window(windows.2, bases[2], places.2, count)
    and @has_window(windows.3, bases[3], places.3, count)
    and (not @is_sound
      or ((places.0 != places.1 or windows.0 == windows.1)
        and (places.0 != places.2 or windows.0 == windows.2)
        and (places.0 != places.3 or windows.0 == windows.3)
        and (places.1 != places.2 or windows.1 == windows.2)
        and (places.1 != places.3 or windows.1 == windows.3)
        and (places.2 != places.3 or windows.2 == windows.3)))
}

// The crew's lanes are those that can go on, and copies of those.
spec fn are_chosen(
  crew: Progress,
  limits: [Int; lane_count],
  progress: Progress,
  share: Int,
  done: Int,
) -> Bool {
  every each in 0..done {
    any source in 0..lane_count {
      crew.places[each] == progress.places[source]
        and crew.positions[each] == progress.positions[source]
        and limits[each] == (source + 1) * share - margin
    }
  }
}

proof fn crew_starts<S: Symbol>(
  crew: Crew<S>,
  lanes: Progress,
  limits: [Int; lane_count],
  progress: Progress,
  share: Int,
  out: [S],
) {
  require crew.firsts == lanes.places[..],
    crew.limits == limits[..],
    identical(crew.before, out),
    share >= 0,
    lane_count * share <= out.size
  require progress.is_within(share), are_chosen(lanes, limits, progress, share, lane_count)
  require not crew.is_sound or progress.is_right(crew.code, crew.input, out, share)
  claim crew.is_at(out, lanes.places) and crew.is_on_track(lanes.places, lanes.positions)
}

proof fn crew_ends<S: Symbol>(
  crew: Crew<S>,
  first: Progress,
  last: Progress,
  limits: [Int; lane_count],
  progress: Progress,
  share: Int,
  out: [S],
) {
  require crew.is_sound,
    crew.firsts == first.places[..],
    crew.limits == limits[..],
    crew.is_at(out, last.places)
  require progress.is_within(share), are_chosen(first, limits, progress, share, lane_count)
  require progress.is_right(crew.code, crew.input, crew.before, share)
  claim progress.is_right(crew.code, crew.input, out, share)
  claim every lane in 0..lane_count {
    are_read(crew.code, crew.input, 0, out, first.places[lane], last.places[lane])
  }
}

// Lanes that were apart never meet.
proof fn crew_keeps_twins<S: Symbol>(crew: Crew<S>, out: [S], from: [Int], to: [Int]) {
  require crew.is_sound,
    crew.is_at(out, from),
    crew.has_room(from, max_group + 1),
    to.size == lane_count
  require every j in 0..lane_count { from[j] <= to[j] <= from[j] + max_group }
  claim every j in 0..lane_count {
    every k in 0..lane_count { from[j] == from[k] or to[j] != to[k] }
  }
}
