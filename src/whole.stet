// Encodes or decodes a stream that's all in memory. A long one is shared among the processor's
// cores, with the same results and failures as from an Encoder or a Decoder.

must only panic explicitly

import parallel
import ./block { Layout, Plan, Source }
import ./block_reader { Current, append_block, code_in, fill_block, read_code }
import ./damaged { Damaged }
import ./encoder { BlockTooLarge, Encoder }
import ./entries { is_code, numbers_of }
import ./frames { Head, block_is_counted, count_in, frame_at, is_whole }
import ./last_code { LastCode }
import ./lengths { TooManySymbols, longest_word }
import ./limits { BlockSize, Limits, default_block_size }
import ./presets { Presets }
import ./streamed {
  are_symbols, can_be_coded, is_read_up_to, is_stream_for, next_block_is_sound, reading_moves_on,
  sound_stream,
}
import ./symbol { Symbol, UnknownSymbol }
import ./words { Words }

// Less work than this isn't worth waking other threads for.
const min_count_to_share = 1 << 17

// About how many symbols are planned before any of them is written.
const batch_size = 1 << 22

pub fn encode<S: Symbol>(
  symbols: [S],
  limits: Limits,
  block_size: Int,
  presets: Presets,
) -> List<u8> fails UnknownSymbol | TooManySymbols {
  require 1 <= block_size <= limits.max_block_size
  claim if not is_worth_sharing(symbols.size, block_size) {
    if succeeds {
      is_stream_for(result, numbers_of(symbols), limits, presets.list)
    } else {
      not can_be_coded(numbers_of(symbols), limits)
    }
  }

  if is_worth_sharing(symbols.size, block_size) {
    return encode_in_batches(
      symbols,
      limits,
      block_size,
      blocks_per_batch(limits, block_size),
      presets,
    )
  }

  var encoder = Encoder(limits, presets), done = min(block_size, symbols.size)
  var out = encoder.block(symbols[..done]) catch BlockTooLarge(_) { never }
  while done < symbols.size {
    invariant 0 <= done <= symbols.size
      and encoder.limits == limits
      and encoder.presets.list == presets.list
      and encoder.sent == out
      and encoder.numbers == numbers_of(symbols[..done])
    decreases symbols.size - done

    block = symbols[done..].first_items(block_size)
    out.extend(encoder.block(block) catch BlockTooLarge(_) { never })
    done += block.size
  }

  out.extend(encoder.finish())
  out
}

pub fn is_worth_sharing(count: Size, block_size: Int) -> Bool {
  block_size < count and count >= min_count_to_share
}

// A plan takes memory for each different symbol in its block, so many make the batches smaller.
fn blocks_per_batch(limits: Limits, block_size: Int) -> Int {
  require block_size >= 1
  claim 1 <= result <= 1 << 13

  most_words = min(limits.alphabet_size, block_size)
  blocks = batch_size / (min(block_size, default_block_size) + 3 * max(most_words, 256))
  if blocks < 4 { max(blocks, 1) } else { blocks - blocks % 4 }
}

fn encode_in_batches<S: Symbol>(
  symbols: [S],
  limits: Limits,
  block_size: Int,
  per_batch: Int,
  presets: Presets,
) -> List<u8> fails UnknownSymbol | TooManySymbols {
  require 1 <= block_size <= 1 << 48, 1 <= per_batch <= 1 << 13

  var out = List<u8>(), size: Size = 0, last = LastCode.empty()
  for stretch in symbols.chunks(per_batch * block_size) {
    blocks = stretch.chunks(block_size).list()
    plans = parallel.map(blocks, block => Plan.of(block, limits.alphabet_size, limits.max_length))
    batch = Batch.lay_out(plans, last, size, presets, limits)
    size = batch.end

    // The cores share the work of bringing in a new list's pages, but growing it is left to one.
    if out.is_empty() {
      out = List.filled(size + 1 + likely_room(symbols[stretch.size..], limits, block_size), 0)
    }

    // The extra zero ends the stream, unless another batch is written over it.
    out.grow_to(size + 1, 0)
    batch.write(blocks, presets, edit out)
    last = batch.into_last_code()
  }

  trim(edit out, size + 1)
  out
}

// Blocks whose codes and places in the stream are settled, so they can be written in any order.
type Batch {
  before: LastCode,
  plans: List<Plan>,
  // With each layout is the place of the last block so far that has a code. If there's none, it's
  // that of the first block, which reuses the code from before the batch.
  layouts: List<(Layout, Size)>,
  bounds: List<Int>,
  end: Size,
}
  claim is_code(@before.entries()) and are_bounds(@bounds, @end)
  claim @layouts.size == @plans.size and every at, laid_out in @layouts { laid_out.1 <= at }

// Only this step has to go in order. The first block starts at `start`.
fn Batch.lay_out(
  take plans: List<Plan>,
  take before: LastCode,
  start: Size,
  presets: Presets,
  limits: Limits,
) -> Batch {
  proved require is_code(before.entries())

  var layouts = List<(Layout, Size)>(), bounds: List<Int> = [start], end = start
  var coded_at: Size = 0, source: Source = :previous
  for at, plan in plans {
    invariant are_bounds(bounds, end) and coded_at <= at

    layout = plan.lay_out(before.next_entries(plans[coded_at], source), presets, limits)
    if layout.source is not :previous { (coded_at, source) = (at, layout.source) }
    end = Size.of(end + layout.size()) else panic("a stream fits in memory")
    layouts.push((layout, coded_at))
    bounds.push(end)
  }

  Batch { before, plans, layouts, bounds, end }
}

// Writes each block at its place in `out`, which is the whole stream.
fn Batch.write<S: Symbol>(self, blocks: [[S]], presets: Presets, edit out: [u8]) {
  require @end <= out.size

  parallel.parts(edit out, @bounds, (at, edit part) => {
    (layout, coded_at) = @layouts.get(at) else panic("each part has a layout")
    block = blocks.get(at) else panic("each part has a block")
    plan = @plans[at]
    source = @layouts[coded_at].0.source
    if @before.next_preset(source) is some(taken) {
      return plan.write(block, layout, taken.words, taken.words.code, presets.list, edit part)
    }

    // Only the last block can have fewer symbols than a fresh code has words, so none are kept.
    words = Words(@before.next_entries(@plans[coded_at], source), block.size)
    plan.write(block, layout, words, words.code, presets.list, edit part)
  })
}

fn Batch.into_last_code(take self) -> LastCode {
  claim is_code(result.entries())

  var Batch { before, plans, layouts, .. } = take self
  if layouts.last() is some((_, coded_at)) {
    before.move_past(plans.swap_remove(coded_at), layouts[coded_at].0.source)
  }

  before
}

// Growing at most doubles a list, so only a bad guess can leave more spare room than bytes.
fn trim(edit out: List<u8>, size: Int) {
  require size >= 0

  is_mostly_spare = out.size - size > size
  out.truncate(size)
  if is_mostly_spare { out.shrink_to_fit() }
}

const sample_count = 32
const max_sample_size = 65_536

type SampleBits = Int where 0 <= it <= longest_word * max_sample_size

// Guesses how many bytes the symbols' words will take, and adds a quarter. It plans samples from
// all over them, since data can change, and those come to at most a 32nd of the symbols.
fn likely_room<S: Symbol>(symbols: [S], limits: Limits, block_size: BlockSize) -> Size {
  stretch = symbols.size / sample_count
  size = min(stretch / 32, min(block_size, max_sample_size))
  if size == 0 { return 0 }

  bits = parallel.filled_by(sample_count, at => {
    // Steps of the golden ratio keep the samples from falling in with a pattern that repeats.
    start = at * stretch + (stretch - size) / 1000 * (at * 618 % 1000)

    // A block that has to be refused is found in its turn.
    sample = symbols[start..start + size]
    SampleBits(Plan.of(sample, limits.alphabet_size, limits.max_length).bit_count catch _ { 0 })
  })

  bytes = i128(bits.sum()) * (stretch / size) / 8
  Size.of(bytes + bytes / 4) else panic("a stream fits in memory")
}

// The fewest bytes of a stream that are worth a thread's while.
const min_part_size = 1 << 15

pub const min_size_to_share = 2 * min_part_size

// With this many parts, the cores finish at about the same time.
const max_parts = 64

pub fn decode<S: Symbol>(input: [u8], limits: Limits, presets: Presets) -> List<S> fails Damaged {
  claim if succeeds { result.size <= 8 * input.size and is_whole(input) }
  claim if input.size < min_size_to_share
      and sound_stream<S>(input, limits, presets.list) is some(numbers) {
    succeeds and are_symbols(result, numbers)
  }

  if input.size >= min_size_to_share
      and decode_in_parts<S>(input, limits, max(input.size / max_parts, min_part_size), presets)
        is some(symbols) {
    return symbols
  }

  var symbols = List<S>(), current: Current? = none, position: Size = 0
  loop {
    invariant position <= input.size and symbols.size <= 8 * position
    invariant is_whole(input) == is_whole(input[position..])

    // If the stream is sound, we have its first symbols, and the rest of it has the others.
    invariant is_read_up_to(
      input,
      symbols,
      input[position..],
      code_in(current),
      limits,
      presets.list,
      0,
    )
    decreases input.size - position

    spec (done, previous) = (symbols, code_in(current))
    proof if sound_stream<S>(input, limits, presets.list) is not none {
      next_block_is_sound(input, done, input[position..], previous, limits, presets.list, 0)
    }

    match frame_at(input, position, limits.max_block_size) {
      :incomplete => fail :truncated
      :block(start, end) => {
        append_block(edit symbols, edit current, input[start..end], limits, presets)
        proof reading_moves_on(
          input,
          done,
          input[position..],
          previous,
          limits,
          symbols[done.size..],
          code_in(current),
          presets.list,
          0,
        )

        position = end
      }
      :end => return symbols
    }
  }
}

// Some blocks in a row. If the first reuses a code, `coded_block` is the earlier one that has it.
type Part { blocks: [u8], count: Int, coded_block: [u8]? }
  claim @count == count_in(@blocks)

// A part was given the wrong place for its symbols. That would take a fault in `parallel.parts`,
// which has no claim that a proof could rely on.
data Misplaced {}

// Returns none if the stream has to be read in order. That's so if a header is damaged, since there
// may be other damage before it, and if there's no symbol 0 to fill the new list with.
fn decode_in_parts<S: Symbol>(
  input: [u8],
  limits: Limits,
  part_size: Int,
  presets: Presets,
) -> List<S>? fails Damaged {
  claim if succeeds and result is some(symbols) {
    symbols.size <= 8 * input.size and is_whole(input)
  }

  filler = try S.from_number(0)
  (parts, bounds) = try (split(input, limits, part_size) catch _ { none })
  var symbols = List.filled(bounds.last() else 0, filler)
  parallel.parts(
    edit symbols,
    bounds,
    (at, edit out) => read_part(parts, at, limits, presets, edit out),
  ) catch Misplaced(_) {
    return none
  }

  symbols
}

spec fn are_bounds(bounds: [Int], end: Int) -> Bool {
  bounds.size > 0
    and bounds[bounds.size - 1] == end
    and end >= 0
    and every at in 1..bounds.size { 0 <= bounds[at - 1] <= bounds[at] <= end }
}

// Returns the parts, and the bounds between their symbols.
fn split(input: [u8], limits: Limits, part_size: Int) -> (List<Part>, List<Int>)? fails Damaged {
  claim if succeeds and result is some((_, bounds)) {
    are_bounds(bounds, bounds.last() else 0)
      and (bounds.last() else 0) <= 8 * input.size
      and is_whole(input)
  }

  var parts = List<Part>(), bounds: List<Int> = [0], count = 0, counted = 0
  var part_start: Size = 0, position: Size = 0, last_coded: [u8]? = none, inherited: [u8]? = none
  loop {
    invariant part_start <= position <= input.size
      and is_whole(input) == is_whole(input[position..])
    invariant are_bounds(bounds, counted) and counted <= count <= 8 * position
    invariant every to in position..input.size + 1 {
      count_in(input[part_start..to]) == count - counted + count_in(input[position..to])
    }

    decreases input.size - position

    frame = frame_at(input, position, limits.max_block_size)
    if frame is :end or position - part_start >= part_size {
      blocks = input[part_start..position]
      parts.push(Part { blocks, count: count - counted, coded_block: inherited })
      bounds.push(count)
      (part_start, counted, inherited) = (position, count, last_coded)
    }

    if frame is :end { return (parts, bounds) }
    :block(start, end) = frame else return none
    head = Head.of(input[start..end])
    if head.count > 8 * (end - start) { return none }
    if head.has_code {
      last_coded = input[start..end]
      if position == part_start { inherited = none }
    }

    prove every to in end..input.size + 1 {
      count_in(input[position..to]) == head.count + count_in(input[end..to])
    } by {
      block_is_counted(input, position, to)
    }

    (count, position) = (count + head.count, end)
  }
}

fn read_part<S: Symbol>(parts: [Part], at: Int, limits: Limits, presets: Presets, edit out: [S])
    fails Damaged | Misplaced {
  part = parts.get(at) else fail Misplaced {}
  if part.count != out.size { fail Misplaced {} }

  var current: Current? = none, position: Size = 0, done = 0
  if part.coded_block is some(block) {
    head = Head.of(block)
    current = read_code(block[head.size..], head.count, limits, presets).0
  }

  while frame_at(part.blocks, position, limits.max_block_size) is :block(start, end) {
    invariant position <= part.blocks.size and done >= 0
    invariant done + count_in(part.blocks[position..]) == out.size
    decreases part.blocks.size - position

    block = part.blocks[start..end]
    head = Head.of(block)

    // The block's symbols are among those that are still to come.
    proof block_is_counted(part.blocks, position, part.blocks.size)
    fill_block(
      edit out[done..done + head.count],
      edit current,
      block[head.size..],
      head.has_code,
      limits,
      presets,
    )
    (position, done) = (end, done + head.count)
  }
}
