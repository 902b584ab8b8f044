// Builds the best prefix codes whose words are no longer than a cap, and codes symbols with them.
//
//     encoded = prefixcode.encode("she sells sea shells".bytes)
//     decoded = prefixcode.decode<u8>(encoded)
//
// For data that comes in pieces, use an Encoder and a Decoder. For a format of your own, start from
// `Code.from_counts`.

pub module

// The decoders read outside bytes, so every index, shift and sum has to be proved safe.
must only panic explicitly

import ./src/alphabet
import ./src/choice
import ./src/code
import ./src/damaged
import ./src/decoder
import ./src/description
import ./src/encoder
import ./src/frames { is_whole }
import ./src/lengths
import ./src/limits { default_block_size }
import ./src/lookup
import ./src/packing
import ./src/preset
import ./src/presets as preset_list
import ./src/symbol
import ./src/unpacking { unpack_into }
import ./src/whole

// A stream's `alphabet_size`, `max_length` and `max_block_size`, which is the most symbols in a
// block. The defaults are 256, 16 and no limit.
pub type Limits = limits.Limits

// Writes a stream, a block at a time.
pub type Encoder = encoder.Encoder

// Reads a stream that arrives in chunks of any size, and can skip its blocks. For outside input,
// set `max_block_size`.
pub type Decoder<S: Symbol> = decoder.Decoder<S>

// A prefix code for the symbols 0, 1, 2 and so on. Make one with `Code.from_counts`.
pub type Code = code.Code

// A code that both ends already have. Make one with `Preset.train` or `Preset(code)`.
pub type Preset = preset.Preset

// A list of presets that's prepared once, by `Presets(list, limits)`, for any number of streams.
pub type Presets = preset_list.Presets

// One symbol's bits in a Code. It prints as they're sent, such as 110.
pub type Word = code.Word

// The lookup tables that decode a Code. Make them with `Table(code)`.
pub type Table = lookup.Table

// Either `:reuse`, or `:fresh(code, description)`.
pub type Choice = choice.Choice

// What can be encoded: a u8, a u16, a u32, or a type of yours that says how it's numbered.
pub trait Symbol = symbol.Symbol

// Numbers values of any other type, such as words. Make one with `Alphabet.of(values)`.
pub type Alphabet<T: Key + Copy + Owned> = alphabet.Alphabet<T>

// An alphabet of size n has the symbols from 0 to n - 1.
pub type AlphabetSize = symbol.AlphabetSize

// A number of symbols in a block, which is at least 1.
pub type BlockSize = limits.BlockSize

// The number of bits in a symbol's word, up to 32, or 0 if it has none.
pub type Length = lengths.Length

// A cap on the length of a code's words, from 1 to 32.
pub type MaxLength = lengths.MaxLength

// The failures. Each one prints as a message that explains it.
pub type TooManySymbols = lengths.TooManySymbols
pub type BlockTooLarge = encoder.BlockTooLarge
pub type CountsTooLarge = lengths.CountsTooLarge
pub type Oversubscribed = code.Oversubscribed
pub type BadPreset = preset_list.BadPreset
pub type Damaged = damaged.Damaged
pub type UnreadBlock = decoder.UnreadBlock
pub type UnknownValue = alphabet.UnknownValue
pub type UnknownSymbol = symbol.UnknownSymbol

// Returns a whole stream, in blocks of `block_size` symbols, which is 65,536 by default, or of
// `max_block_size` if that's fewer. Smaller blocks follow changes in the data more closely, but
// spend more on describing codes. A block takes one of the presets if that's cheapest, and then the
// decoder needs it too.
pub fn encode<S: Symbol>(
  symbols: [S],
  limits: Limits = Limits {},
  block_size: BlockSize = default_block_size,
  presets: Presets = Presets.empty(),
) -> List<u8> fails UnknownSymbol | TooManySymbols {
  whole.encode(symbols, limits, min(block_size, limits.max_block_size), presets)
}

// Returns the symbols of a whole stream. There are at most eight for each byte of it.
pub fn decode<S: Symbol>(
  encoded: [u8],
  limits: Limits = Limits {},
  presets: Presets = Presets.empty(),
) -> List<S> fails Damaged {
  claim if succeeds { result.size <= 8 * encoded.size and is_whole(encoded) }

  whole.decode<S>(encoded, limits, presets)
}

// Returns how often each of the symbols from 0 to `alphabet_size - 1` occurs.
pub fn count_symbols<S: Symbol>(symbols: [S], alphabet_size: AlphabetSize = 256) -> List<Size>
    fails UnknownSymbol {
  symbol.count_symbols(symbols, alphabet_size)
}

// Returns just the symbols' words, highest bit first, and padded with zeros to a whole byte.
pub fn pack<S: Symbol>(code: Code, symbols: [S]) -> List<u8> fails UnknownSymbol {
  packing.pack(code, symbols)
}

// Undoes `pack`, given the number of symbols that were packed.
pub fn unpack<S: Symbol>(table: Table, packed: [u8], count: Size) -> List<S> fails Damaged {
  claim if succeeds { result.size == count and count <= 8 * packed.size }

  var symbols = List<S>()
  unpack_into(edit symbols, table, packed, count)
  symbols
}

// Returns a compact description of a code's lengths, which is all that a decoder needs of it.
pub fn describe(code: Code) -> List<u8> { description.describe(code) }

// Reads the description at the start of `input`, and returns its code and its size in bytes. It
// refuses a code that has a word outside the alphabet, or one that's longer than `max_length`.
pub fn read_description(
  input: [u8],
  alphabet_size: AlphabetSize,
  max_length: MaxLength,
) -> (Code, Size) fails Damaged {
  description.read_description(input, alphabet_size, max_length)
}

// Chooses the code for a block with these counts. It's `:reuse` if the previous code is within the
// cap, covers every symbol, and takes no more bits than the best code plus its description.
pub fn choose_code(previous: Code, counts: [Size], max_length: MaxLength) -> Choice
    fails TooManySymbols | CountsTooLarge {
  require counts.size <= symbol.max_alphabet_size

  choice.choose_code(previous, counts, max_length)
}
