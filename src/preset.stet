// A code that both ends of a stream already have, so that a block only has to name it.

must only panic explicitly

import crc
import ./code { Code }
import ./damaged { Damaged }
import ./described { description_of, is_description }
import ./description { describe_entries, is_allowed, read_entries }
import ./entries { entries_in, is_code, numbers_of, times_in }
import ./format { id_mark }
import ./lengths { CountsTooLarge, Length, MaxLength, TooManySymbols }
import ./limits { Limits }
import ./lookup { Entry, entries_of }
import ./rules { is_best }
import ./streamed { fits }
import ./symbol { AlphabetSize, Symbol, UnknownSymbol, count_symbols }
import ./tally { tally }

// It keeps only the symbols that have words, so it's the same for any alphabet that has those.
pub type Preset { pub readonly id: u32, internal readonly entries: List<Entry>, longest: Length }
  claim is_code(@entries) and @id >= id_mark
  claim every entry in @entries { entry.length <= @longest }
  claim @longest == 0 or any entry in @entries { entry.length == @longest }

Preset is Equal

// Makes a preset of any code, even one that leaves symbols out.
pub fn Preset.new(code: Code) -> Preset {
  claim result.entries == entries_in(code.lengths)

  preset_of(entries_of(code))
}

// Returns the best code within the cap for the samples' counts. Each symbol of the alphabet is
// counted once more, so those that aren't in the samples have words too.
pub fn Preset.train<S: Symbol>(samples: [List<S>], limits: Limits = Limits {}) -> Preset
    fails UnknownSymbol | TooManySymbols | CountsTooLarge {
  Preset(trained_code(samples.flatten(), limits.alphabet_size, limits.max_length))
}

fn trained_code<S: Symbol>(symbols: [S], alphabet_size: AlphabetSize, max_length: MaxLength) -> Code
    fails UnknownSymbol | TooManySymbols | CountsTooLarge {
  spec numbers = numbers_of(symbols)
  claim if succeeds {
    is_best(result.lengths, training_counts(numbers, alphabet_size), max_length)
  }

  // The counts of a wide alphabet take gigabytes, so we don't make them just to be refused.
  if alphabet_size > 1 << max_length {
    _ = tally(symbols, alphabet_size)
    fail TooManySymbols { symbol_count: alphabet_size, max_length }
  }

  counts = count_symbols(symbols, alphabet_size).map(count => Size(count + 1))
  Code.from_counts(counts, max_length)
}

spec fn training_counts(numbers: [u32], alphabet_size: Int) -> [Int] {
  range_list(0, alphabet_size).map(number => times_in(numbers, numbers.size, number) + 1)
}

fn preset_of(take entries: List<Entry>) -> Preset {
  proved require is_code(entries)
  claim result.entries == old entries

  longest = entries.max_by(entry => entry.length)?.length else 0
  Preset { id: crc.crc32(0, describe_entries(entries)) | id_mark, entries, longest }
}

// It has no word over the cap or outside the alphabet.
pub spec fn Preset.fits(self, limits: Limits) -> Bool { fits(@entries, limits) }

pub spec fn Preset.has_same_words(self, other: Preset) -> Bool { @entries == other.entries }

// The size of the smallest alphabet that has all of its words.
internal fn Preset.alphabet_size(self) -> AlphabetSize {
  if @entries.last() is some(last) { Int(last.symbol) + 1 } else { 0 }
}

// A limit that a preset is beyond.
pub type Excess = alphabet_size | max_length

// Returns none if it's within the limits. If it's beyond both, the alphabet is the one that's
// reported, as it is by a reader of its description.
internal inline fn Preset.excess(self, limits: Limits) -> Excess? {
  claim (result is none) == fits(@entries, limits)

  if @alphabet_size() > limits.alphabet_size { return :alphabet_size }
  if @longest > limits.max_length { :max_length } else { none }
}

// Returns the bytes to store, which are those that `describe` gives for its code.
pub fn Preset.description(self) -> List<u8> {
  claim is_description(description_of(result), @entries, result.size)

  describe_entries(@entries)
}

// Reads a stored preset. It refuses one that's beyond the limits, or has more bytes after it.
pub fn Preset.from_description(stored: [u8], limits: Limits = Limits {}) -> Preset fails Damaged {
  claim if description_of(stored) is some(found)
      and is_allowed(found, limits.alphabet_size, limits.max_length)
      and found.size == stored.size {
    succeeds and result.entries == found.entries
  }

  (entries, size) = read_entries(stored, limits.alphabet_size, limits.max_length)
  if size < stored.size { fail :trailing_bytes }
  preset_of(entries)
}
