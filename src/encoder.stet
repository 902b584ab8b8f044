// Writes a stream, a block at a time. format.stet has the format.

must only panic explicitly

import ./block { Plan }
import ./entries { is_code, numbers_of }
import ./last_code { LastCode }
import ./lengths { TooManySymbols }
import ./limits { BlockSize, Limits }
import ./presets { Presets }
import ./streamed { are_blocks_for, blocks_end, blocks_go_on, can_be_coded, fits, is_stream_for }
import ./symbol { Symbol, UnknownSymbol }
import ./words { Words }

// An Encoder was given more symbols at once than its limits allow.
pub data BlockTooLarge { symbol_count: Size, max_block_size: BlockSize }

BlockTooLarge is Shown {
  fn text(self) -> LogLine {
    "{@symbol_count} symbols don't fit in a block whose max_block_size is {@max_block_size}"
  }
}

// Writes a stream, a block at a time.
pub unique type Encoder {
  pub readonly limits: Limits,
  pub readonly presets: Presets,
  last: LastCode = LastCode.empty(),
  // Finding these takes time for each word of a fresh code, so they're kept for the blocks that
  // reuse it. A preset has its own.
  words: Words? = none,
  // Only proofs keep these: all the bytes that have been returned, and the symbols that they're
  // for.
  pub readonly sent: ProofOnly<List<u8>> = proof_only([]),
  pub readonly numbers: ProofOnly<List<u32>> = proof_only([]),
}
  claim is_code(@last.entries()) and fits(@last.entries(), @limits)
  claim are_blocks_for(@sent, @numbers, @last.entries(), @limits, @presets.list)
  claim if @words is some(words) { words.code == @last.entries() }

pub fn Encoder.new(limits: Limits = Limits {}, presets: Presets = Presets.empty()) -> Encoder {
  claim result.limits == limits
    and result.presets.list == presets.list
    and result.sent == []
    and result.numbers == []

  Encoder { limits, presets }
}

// Returns the bytes of the next block, or no bytes if there are no symbols. A failure changes
// nothing, so the stream can go on without that block.
pub fn Encoder.block<S: Symbol>(edit self, symbols: [S]) -> List<u8>
    fails BlockTooLarge | UnknownSymbol | TooManySymbols {
  spec is_too_large = symbols.size > (old @limits).max_block_size
  spec previous = (old @last).entries()
  claim @limits == old @limits and @presets.list == old @presets.list
  claim if succeeds {
    @sent == old @sent + result and @numbers == old @numbers + numbers_of(symbols)
  }

  claim (fails BlockTooLarge) == is_too_large
  claim if fails {
    identical(self, old self) and (is_too_large or not can_be_coded(numbers_of(symbols), @limits))
  }

  // Its presets and its last code have no say in which blocks are refused.
  claim if symbols.size > 0 and not is_too_large {
    if Plan.of(symbols, @limits.alphabet_size, @limits.max_length) returns _ {
      succeeds
    } else {
      fails
    }
  }

  // It chooses among a best code within its cap, its presets and the code that it last used.
  claim if succeeds
      and symbols.size > 0
      and Plan.of(symbols, @limits.alphabet_size, @limits.max_length) returns best {
    layout = best.lay_out(previous, old @presets, @limits)
    result.size == layout.size() and @last.entries() == best.code_in(layout, previous)
  }

  if symbols.size > @limits.max_block_size {
    fail BlockTooLarge { symbol_count: symbols.size, max_block_size: @limits.max_block_size }
  }

  if symbols.is_empty() { return [] }
  plan = Plan.of(symbols, @limits.alphabet_size, @limits.max_length)
  layout = plan.lay_out(@last.entries(), @presets, @limits)
  if layout.source is not :previous or (@words is some(kept) and kept.are_slow_for(symbols.size)) {
    @words = none
  }

  var out = List.filled(layout.size() + 8, u8(0))
  if @last.next_preset(layout.source) is some(taken) {
    plan.write(symbols, layout, taken.words, proof_only(previous), @presets.list, edit out)
  } else {
    words = @words.take() else Words(@last.next_entries(plan, layout.source), symbols.size)
    plan.write(symbols, layout, words, proof_only(previous), @presets.list, edit out)
    @words = words
  }

  out.truncate(layout.size())
  proof blocks_go_on(
    @sent,
    @numbers,
    previous,
    out,
    plan.numbers,
    plan.code_in(layout, previous),
    @limits,
    @presets.list,
  )
  (@sent, @numbers) = (proof_only(@sent + out), proof_only(@numbers + plan.numbers))
  @last.move_past(plan, layout.source)
  out
}

// Returns the bytes that end the stream. Without them, a decoder says that it was cut short.
pub fn Encoder.finish(take self) -> List<u8> {
  claim is_stream_for(
    (old self).sent + result,
    (old self).numbers,
    (old self).limits,
    (old self).presets.list,
  )

  proof blocks_end(@sent, @numbers, @last.entries(), @limits, @presets.list)
  [0]
}
