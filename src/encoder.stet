// Writes a stream, a block at a time. format.stet has the format.

must only panic explicitly

import ./block { Plan }
import ./entries { is_code, numbers_of }
import ./lengths { TooManySymbols }
import ./limits { BlockSize, Limits }
import ./lookup { Entry }
import ./presets { Prepared, Presets }
import ./streamed { are_blocks_for, blocks_end, blocks_go_on, can_be_coded, fits, is_stream_for }
import ./symbol { Symbol, UnknownSymbol }
import ./words { Words }

// An Encoder was given more symbols at once than its limits allow.
pub data BlockTooLarge { symbol_count: Size, max_block_size: BlockSize }

BlockTooLarge is Shown {
  fn text(self) -> LogLine {
    "{@symbol_count} symbols don't fit in a block whose max_block_size is {@max_block_size}"
  }
}

// Writes a stream, a block at a time.
pub unique type Encoder {
  pub readonly limits: Limits,
  pub readonly presets: Presets,
  // The code that it last used is a preset, or else one of its own.
  preset: Frozen<Prepared>? = none,
  code: List<Entry> = [],
  // Finding these takes time for each word of its own code, so they're kept for the blocks that
  // reuse it.
  words: Words? = none,
  // Only proofs keep these: all the bytes that have been returned, and the symbols that they're
  // for.
  pub readonly sent: ProofOnly<List<u8>> = proof_only([]),
  pub readonly numbers: ProofOnly<List<u32>> = proof_only([]),
}
  claim is_code(@code) and fits(last_code(@preset, @code), @limits)
  claim are_blocks_for(@sent, @numbers, last_code(@preset, @code), @limits, @presets.list)
  claim if @words is some(words) { words.code == @code }

inline fn last_code(preset: Frozen<Prepared>?, own: [Entry]) -> [Entry] {
  if preset is some(taken) { taken.preset.entries } else { own }
}

pub fn Encoder.new(limits: Limits = Limits {}, presets: Presets = Presets.empty()) -> Encoder {
  claim result.limits == limits
    and result.presets.list == presets.list
    and result.sent == []
    and result.numbers == []

  Encoder { limits, presets }
}

// Returns the bytes of the next block, or no bytes if there are no symbols. A failure changes
// nothing, so the stream can go on without that block.
pub fn Encoder.block<S: Symbol>(edit self, symbols: [S]) -> List<u8>
    fails BlockTooLarge | UnknownSymbol | TooManySymbols {
  spec is_too_large = symbols.size > (old @limits).max_block_size
  spec previous = last_code(old @preset, old @code)
  claim @limits == old @limits and @presets.list == old @presets.list
  claim if succeeds {
    @sent == old @sent + result and @numbers == old @numbers + numbers_of(symbols)
  }

  claim (fails BlockTooLarge) == is_too_large
  claim if fails {
    identical(self, old self) and (is_too_large or not can_be_coded(numbers_of(symbols), @limits))
  }

  // Its presets and its last code have no say in which blocks are refused.
  claim if symbols.size > 0 and not is_too_large {
    if Plan.of(symbols, @limits.alphabet_size, @limits.max_length) returns _ {
      succeeds
    } else {
      fails
    }
  }

  // It chooses among a best code within its cap, its presets and the code that it last used.
  claim if succeeds
      and symbols.size > 0
      and Plan.of(symbols, @limits.alphabet_size, @limits.max_length) returns best {
    layout = best.lay_out(previous, old @presets, @limits)
    result.size == layout.size() and last_code(@preset, @code) == best.code_in(layout, previous)
  }

  if symbols.size > @limits.max_block_size {
    fail BlockTooLarge { symbol_count: symbols.size, max_block_size: @limits.max_block_size }
  }

  if symbols.is_empty() { return [] }
  plan = Plan.of(symbols, @limits.alphabet_size, @limits.max_length)
  layout = plan.lay_out(last_code(@preset, @code), @presets, @limits)
  match layout.source {
    :previous => if @words is some(kept) and kept.are_slow_for(symbols.size) { @words = none }
    :preset(taken) => (@preset, @code, @words) = (taken, [], none)
    :fresh => (@preset, @words) = (none, none)
  }

  is_fresh = layout.source is :fresh
  var out = List.filled(layout.size() + 8, u8(0))
  if @preset is some(taken) {
    plan.write(symbols, layout, taken.words, proof_only(previous), @presets.list, edit out)
  } else {
    words =
      @words.take() else Words(if is_fresh { plan.entries[..] } else { @code[..] }, symbols.size)
    plan.write(symbols, layout, words, proof_only(previous), @presets.list, edit out)
    @words = words
  }

  out.truncate(layout.size())
  proof blocks_go_on(
    @sent,
    @numbers,
    previous,
    out,
    plan.numbers,
    plan.code_in(layout, previous),
    @limits,
    @presets.list,
  )
  (@sent, @numbers) = (proof_only(@sent + out), proof_only(@numbers + plan.numbers))
  if is_fresh { @code = plan.into_entries() }
  out
}

// Returns the bytes that end the stream. Without them, a decoder says that it was cut short.
pub fn Encoder.finish(take self) -> List<u8> {
  claim is_stream_for(
    (old self).sent + result,
    (old self).numbers,
    (old self).limits,
    (old self).presets.list,
  )

  proof blocks_end(@sent, @numbers, last_code(@preset, @code), @limits, @presets.list)
  [0]
}
