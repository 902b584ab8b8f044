// Decides whether a block's own code would repay the cost of describing it.

import ./code { Code }
import ./description { describe }
import ./lengths { CountsTooLarge, MaxLength, TooManySymbols }
import ./symbol { max_alphabet_size }

// A fresh code comes with its description.
pub type Choice = reuse | fresh(Code, List<u8>)

pub fn choose_code(previous: Code, counts: [Size], max_length: MaxLength) -> Choice
    fails TooManySymbols | CountsTooLarge {
  require counts.size <= max_alphabet_size

  best = Code.from_counts(counts, max_length)
  description = describe(best)
  words_cost = best.cost(counts) else never
  if previous.longest() <= max_length
      and previous.cost(counts) is some(cost)
      and cost <= words_cost + 8 * description.size {
    :reuse
  } else {
    :fresh(best, description)
  }
}
