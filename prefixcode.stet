// Builds the best prefix codes whose words are no longer than a cap.

pub module

import ./src/lengths

// The number of bits in a symbol's word, up to 32, or 0 if it has none.
pub type Length = lengths.Length

// A cap on the length of a code's words, from 1 to 32.
pub type MaxLength = lengths.MaxLength

pub type TooManySymbols = lengths.TooManySymbols
pub type CountsTooLarge = lengths.CountsTooLarge
