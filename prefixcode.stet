// Builds the best prefix codes whose words are no longer than a cap.

pub module

import ./src/code
import ./src/damaged
import ./src/lengths
import ./src/lookup

// A prefix code for the symbols 0, 1, 2 and so on. Make one with `Code.from_counts`.
pub type Code = code.Code

// One symbol's bits in a Code. It prints as they're sent, such as 110.
pub type Word = code.Word

// The lookup tables that decode a Code. Make them with `Table(code)`.
pub type Table = lookup.Table

// The number of bits in a symbol's word, up to 32, or 0 if it has none.
pub type Length = lengths.Length

// A cap on the length of a code's words, from 1 to 32.
pub type MaxLength = lengths.MaxLength

pub type TooManySymbols = lengths.TooManySymbols
pub type CountsTooLarge = lengths.CountsTooLarge
pub type Oversubscribed = code.Oversubscribed
pub type Damaged = damaged.Damaged
