// Encodes a stream that's all in memory. A long one is shared among the processor's cores, and gets
// the same bytes as from an Encoder.

import parallel
import ./block { Layout, Plan, Words }
import ./lengths { TooManySymbols }
import ./stream { Encoder, Limits }
import ./symbol { Symbol, UnknownSymbol }

// Less work than this isn't worth waking other threads for.
const min_count_to_share = 1 << 17

// About how many symbols are planned before any of them is written.
const batch_size = 1 << 22

pub fn encode<S: Symbol>(symbols: [S], limits: Limits, block_size: Int) -> List<u8>
    fails UnknownSymbol | TooManySymbols {
  require block_size >= 1

  if block_size < symbols.size and symbols.size >= min_count_to_share {
    return encode_in_batches(symbols, limits, block_size, blocks_per_batch(limits, block_size))
  }

  var encoder = Encoder(limits)
  first = symbols.first_items(block_size)
  var out = encoder.block(first)
  for block in symbols[first.size..].chunks(block_size) { out.extend(encoder.block(block)) }
  out.push(0)
  out
}

// A plan takes memory in proportion to the alphabet, so a large one makes the batches smaller.
fn blocks_per_batch(limits: Limits, block_size: Int) -> Int {
  blocks = batch_size / (min(block_size, 65_536) + 3 * max(limits.alphabet_size, 256))
  if blocks < 4 { max(blocks, 1) } else { blocks - blocks % 4 }
}

fn encode_in_batches<S: Symbol>(
  symbols: [S],
  limits: Limits,
  block_size: Int,
  per_batch: Int,
) -> List<u8> fails UnknownSymbol | TooManySymbols {
  var out = List<u8>(), size = 0, previous: Words? = none
  for batch in symbols.chunks(per_batch * block_size) {
    blocks = batch.chunks(block_size).list()
    var plans =
      parallel.map(blocks, block => Plan.of(block, limits.alphabet_size, limits.max_length))

    // Only this step has to go in order. A block's owner is the plan whose code it's written in.
    var layouts = List<(Layout, Int?)>(), bounds: List<Int> = [size], owner: Int? = none
    for at, plan in plans {
      layout = plan.lay_out(words_of(owner, plans, previous))
      if layout.is_fresh { owner = at }
      layouts.push((layout, owner))
      size += layout.size()
      bounds.push(size)
    }

    // A new list of zeros takes no memory until it's written, and growing one would copy it.
    if out.is_empty() and batch.size < symbols.size {
      out = List.filled(symbols.size / 8 * (limits.alphabet_size.bit_width()), 0)
    }

    out.grow_to(size + 1, 0)
    parallel.parts(edit out, bounds, (at, edit part) => {
      (layout, source) = layouts[at]
      words =
        words_of(source, plans, previous) else panic("a block only reuses a code that's there")
      plans[at].write(blocks[at], layout, words, edit part)
    })

    if owner is some(at) { previous = take plans.swap_remove(at).words }
  }

  out.truncate(size + 1)
  out
}

fn words_of(owner: Int?, plans: [Plan], previous: read Words?) -> read Words? {
  if owner is some(at) { plans[at].words } else { previous }
}
