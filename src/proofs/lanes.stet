// Why a round of lookups fills each lane's row with its next words.

part of lanes

// What a batch's rows are meant to hold. Each lane's words start at its origin, and each entry of
// the code has an item that stands for it.
pub spec data Batch<T: Plain> {
  code: List<Entry>,
  items: List<T?>,
  input: List<u8>,
  origins: List<Int>,
}

pub spec fn Batch.end_of(self, lane: Int, count: Int) -> Int {
  end_after(@code, @input, @origins.get(lane) else 0, count)
}

pub spec fn Batch.number_of(self, lane: Int, index: Int) -> Int {
  nth(@code, @input, @origins.get(lane) else 0, index)
}

pub spec fn Batch.stands_for(self, item: T, number: Int) -> Bool {
  place_of(@code, number) >= 0
    and @items.get(place_of(@code, number)) is some(some(found))
    and identical(found, item)
}

pub spec fn Batch.is_row(self, lane: Int, row: [T], count: Int) -> Bool {
  0 <= count <= row.size and every i in 0..count { @stands_for(row[i], @number_of(lane, i)) }
}

// Each lane has read this many words into its row.
pub spec fn are_rows<T: Plain>(
  batch: Batch<T>,
  rows: Rows<T>,
  positions: Positions,
  count: Int,
) -> Bool {
  is_code(batch.code) and every lane in 0..lane_count {
    batch.is_row(lane, rows[lane], count) and positions[lane] == batch.end_of(lane, count)
  }
}

// The item stands for a word of this length, which the window starts with.
pub spec fn Batch.finds(self, window: u64, item: T, length: Int) -> Bool {
  opaque

  claim if result { 0 <= length <= 32 }

  any entry in @code {
    starts_with_word(@code, window, entry.symbol, length) and @stands_for(item, entry.symbol)
  }
}

pub proof fn word_is_an_item<T: Plain>(
  batch: Batch<T>,
  window: u64,
  item: T,
  number: Int,
  length: Int,
) {
  require starts_with_word(batch.code, window, number, length), batch.stands_for(item, number)
  claim batch.finds(window, item, length)
}

// The round started after `done` words, and this lane has now looked up `count`. Unless its window
// has run dry, those are right.
spec fn Batch.is_in_round(self, lane: Int, row: [T], window: u64, done: Int, count: Int) -> Bool {
  opaque

  claim if result { @is_row(lane, row, done) }

  is_code(@code)
    and done <= count
    and @is_row(lane, row, done)
    and is_window_at(window, @input, @end_of(lane, done), @end_of(lane, count))
    and (window.trailing_zeros() > window_bits or @is_row(lane, row, count))
}

spec fn are_kept<T: Plain>(batch: Batch<T>, rows: Rows<T>, done: Int) -> Bool {
  batch.is_row(0, rows[0], done)
    and batch.is_row(1, rows[1], done)
    and batch.is_row(2, rows[2], done)
    and batch.is_row(3, rows[3], done)
}

spec fn are_in_round<T: Plain>(
  batch: Batch<T>,
  rows: Rows<T>,
  windows: Windows,
  done: Int,
  count: Int,
  size: Int,
) -> Bool {
  most = count * longest_in(size)
  batch.is_in_round(0, rows[0], windows.0, done, done + count)
    and windows.0.trailing_zeros() <= most
    and batch.is_in_round(1, rows[1], windows.1, done, done + count)
    and windows.1.trailing_zeros() <= most
    and batch.is_in_round(2, rows[2], windows.2, done, done + count)
    and windows.2.trailing_zeros() <= most
    and batch.is_in_round(3, rows[3], windows.3, done, done + count)
    and windows.3.trailing_zeros() <= most
}

proof fn round_starts<T: Plain>(batch: Batch<T>, lane: Int, row: [T], window: u64, done: Int) {
  require is_code(batch.code), batch.is_row(lane, row, done), window.trailing_zeros() == 0
  require word_matches(window, batch.input, batch.end_of(lane, done), window_bits)
  claim batch.is_in_round(lane, row, window, done, done)
}

proof fn round_goes_on<T: Plain>(
  batch: Batch<T>,
  lane: Int,
  row: [T],
  window: u64,
  done: Int,
  count: Int,
  item: T,
  length: Int,
) {
  require batch.is_in_round(lane, row, window, done, count),
    batch.finds(window, item, length),
    0 <= count < row.size
  claim batch.is_in_round(lane, row.with_item_at(count, item), window <<% length, done, count + 1)
  claim (window <<% length).trailing_zeros() <= window.trailing_zeros() + length

  spec found = batch.code.first_where(
    entry => starts_with_word(batch.code, window, entry.symbol, length)
      and batch.stands_for(item, entry.symbol)
  )
  if found is some(entry) {
    word_is_taken(
      batch.code,
      batch.input,
      batch.origins.get(lane) else 0,
      count,
      batch.end_of(lane, done),
      window,
      entry.symbol,
      length,
    )
  }
}

proof fn round_ends<T: Plain>(
  batch: Batch<T>,
  lane: Int,
  row: [T],
  window: u64,
  done: Int,
  count: Int,
) {
  require batch.is_in_round(lane, row, window, done, count), window.trailing_zeros() <= window_bits
  claim batch.is_row(lane, row, count)
    and batch.end_of(lane, count) == batch.end_of(lane, done) + window.trailing_zeros()
}

proof fn loaded_word_matches(input: [u8], at: Size) {
  require at + 8 <= input.size
  claim word_matches(input.load_be64(at), input, 8 * at, 64)

  spec word = input.load_be64(at)
  prove every byte in 0..8 { input[at + byte] == u8.wrap(word >> (56 - 8 * byte)) }
}

pub proof fn lane_steps<S: Symbol>(
  code: [Entry],
  input: [u8],
  before: [S],
  after: [S],
  share: Int,
  done: Int,
  count: Int,
  lane: Int,
) {
  spec first = lane * share + done

  require 0 <= lane < lane_count,
    done >= 0,
    count >= 0,
    done + count <= share,
    lane_count * share <= after.size,
    before.size == after.size
  require are_stepping(code, input, before, share, done, count, lane)
  require are_read(
    code,
    input,
    end_after(code, input, 0, first),
    after[first..first + count],
    0,
    count,
  )
  require every i in 0..after.size { first <= i < first + count or identical(after[i], before[i]) }

  claim are_stepping(code, input, after, share, done, count, lane + 1)

  lane_is_placed(code, input, after, first, count)
}

pub proof fn lanes_go_on(code: [Entry], input: [u8], share: Int, done: Int, count: Int) {
  require share >= 0, done >= 0, count >= 0
  claim every lane in 0..lane_count {
    end_after(code, input, end_after(code, input, 0, lane * share + done), count)
      == end_after(code, input, 0, lane * share + done + count)
  }
}
