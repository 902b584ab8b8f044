// Why a mask's ones are the symbols that occur, and why the counts make a tally.

part of tally

// Each symbol has its count among the first `size` numbers, and none of those is past the counts.
spec fn has_counts(counts: [Int], numbers: [u32], size: Int) -> Bool {
  0 <= size <= numbers.size
    and (every i in 0..size { numbers[i] < counts.size })
    and every symbol in 0..counts.size { counts[symbol] == times_in(numbers, size, symbol) }
}

// The mask's bits from `from` on say which of the symbols from `start` on occur.
spec fn marks(mask: u64, counts: [Int], start: Int, from: Int) -> Bool {
  0 <= start <= counts.size - per_mask
    and every k in 0..per_mask { has_bit(mask, k) == (k >= from and counts[start + k] > 0) }
}

spec fn found_below(counts: [Int], end: Int) -> Int {
  require 0 <= end <= counts.size
  claim 0 <= result <= end

  if end == 0 { 0 } else { found_below(counts, end - 1) + Int(counts[end - 1] > 0) }
}

proof fn more_are_found(counts: [Int], early: Int, late: Int) {
  require 0 <= early <= late <= counts.size
  decreases late
  claim found_below(counts, early) <= found_below(counts, late)
  claim if every i in early..late { counts[i] <= 0 } {
    found_below(counts, early) == found_below(counts, late)
  }

  if early < late { more_are_found(counts, early, late - 1) }
}

proof fn ones_are_found(mask: u64, counts: [Int], start: Int, k: Int) {
  require marks(mask, counts, start, 0), 0 <= k < per_mask
  decreases per_mask - k
  claim (mask >> k).count_ones()
    == found_below(counts, start + per_mask) - found_below(counts, start + k)

  if k < 63 { ones_are_found(mask, counts, start, k + 1) }
}

// The first `size` entries are the symbols below `end` that occur, and they have their counts.
spec fn lists(entries: [Entry], counts: [Int], size: Int, all: [Int], end: Int) -> Bool {
  0 <= end <= all.size
    and size == found_below(all, end)
    and size <= entries.size
    and size <= counts.size
    and (every i in 0..size {
      entries[i].symbol < end
        and counts[i] > 0
        and counts[i] == all[entries[i].symbol]
        and found_below(all, entries[i].symbol) == i
    })
    and every symbol in 0..end {
      if all[symbol] > 0 {
        found_below(all, symbol) < size and entries[found_below(all, symbol)].symbol == symbol
      }
    }
}

proof fn list_is_tally(entries: [Entry], counts: [Int], all: [Int], numbers: [u32]) {
  require lists(entries, counts, entries.size, all, all.size), counts.size == entries.size
  require has_counts(all, numbers, numbers.size)
  claim is_tally(entries, counts, numbers)

  prove every i in 0..numbers.size { place_of(entries, numbers[i]) >= 0 } by {
    counted_if_it_occurs(numbers, numbers.size, numbers[i])
  }
}

spec fn widened(counts: [u32]) -> [Int] {
  claim result.size == counts.size
  claim every i in 0..counts.size { result[i] == counts[i] }

  counts.map(count => Int(count))
}

// Between them, the four tables have the counts of the first `size` numbers, which are all bytes.
spec fn add_up(a: Counts, b: Counts, c: Counts, d: Counts, numbers: [u32], size: Int) -> Bool {
  0 <= size <= numbers.size and (every i in 0..size { numbers[i] < 256 }) and every byte in 0..256 {
    Int(a[byte]) + b[byte] + c[byte] + d[byte] == times_in(numbers, size, byte)
  }
}
