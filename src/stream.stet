// A stream is a series of blocks, and then a zero byte. Each block has:
//
//   a varint     the size in bytes of the rest of the block
//   a varint     twice the number of symbols, plus 1 if the block has a fresh code
//   the code     its description, if it's fresh. Otherwise the previous block's code is used
//   lane starts  in a block of 2,048 symbols or more, the bits at which the words of the last three
//                quarters start. A quarter is count / 4 symbols, and the last has the rest too.
//                Each start has as many bits as 32 * count has, and zeros pad them to a whole byte
//   the words    padded with zeros to a whole byte
//
// Varints are LEB128, and all else has its highest bit first. The lane starts take the same space
// under any code, so the code with fewer bits never makes the larger block.

must only panic explicitly

import cursor/bits
import ./block { Plan, min_count_for_lanes, start_width }
import ./damaged { Damaged }
import ./description { read_table }
import ./entries { is_code, lengths_of }
import ./frames { Head, frame_at, frame_is_kept, frame_size, is_whole, starts_with_block }
import ./lanes { Position, Positions, are_in_reach, lane_count }
import ./lengths { MaxLength, TooManySymbols }
import ./lookup { Entry, Table }
import ./rules { is_within }
import ./symbol { AlphabetSize, Symbol, UnknownSymbol }
import ./unpacking { unpack_into }

// What a stream's codes can have in them. A decoder's limits have to be at least the encoder's.
pub data Limits { alphabet_size: AlphabetSize = 256, max_length: MaxLength = 16 }

// Writes a stream, a block at a time.
pub unique type Encoder { limits: Limits, code: List<Entry> = [] }
  claim is_code(@code) and is_within(lengths_of(@code), @limits.max_length)

pub fn Encoder.new(limits: Limits = Limits {}) -> Encoder { Encoder { limits } }

// Returns the bytes of the next block, or no bytes if there are no symbols. A failure changes
// nothing, so the stream can go on without that block.
pub fn Encoder.block<S: Symbol>(edit self, symbols: [S]) -> List<u8>
    fails UnknownSymbol | TooManySymbols {
  if symbols.is_empty() { return [] }
  plan = Plan.of(symbols, @limits.alphabet_size, @limits.max_length)
  layout = plan.lay_out(@code)
  var out = List.filled(layout.size() + 8, u8(0))
  plan.write(symbols, layout, @code, edit out)
  if layout.is_fresh { @code = plan.into_entries() }
  out.truncate(layout.size())
  out
}

// Returns the bytes that end the stream. Without them, a decoder says that it was cut short.
pub fn Encoder.finish(take self) -> List<u8> { [0] }

// Reads a stream that arrives in chunks of any size. After each `push`, call `next` until it
// returns none. When the input ends, call `finish`.
pub type Decoder<S: Symbol> {
  limits: Limits,
  table: Table?,
  buffer: List<u8>,
  position: Size,
  // All the bytes that have been pushed, which only proofs keep.
  pub readonly pushed: ProofOnly<List<u8>> = proof_only([]),
} where position <= buffer.size
  // However the stream goes on, it's whole just if the part that hasn't been read is.
  claim every more: Bytes {
    is_whole(@pushed + more.bytes) == is_whole(@buffer[@position..] + more.bytes)
  }

spec data Bytes { bytes: List<u8> }

// `Decoder.finish` was called while `next` still had a block to return.
pub data UnreadBlock {}

UnreadBlock is Shown {
  fn text(self) -> LogLine { "the decoder still has a block that hasn't been read" }
}

pub fn Decoder.new(limits: Limits = Limits {}) -> Decoder<S> {
  claim result.pushed == []

  Decoder { limits, table: none, buffer: [], position: 0 }
}

// Adds the next bytes of the stream.
pub fn Decoder.push(edit self, chunk: [u8]) {
  claim @pushed == old @pushed + chunk

  // Waiting until half of the buffer has been read keeps the cost of moving the rest linear.
  if 2 * @position >= @buffer.size { @buffer.remove_range(0, replace(edit @position, 0)) }
  @buffer.extend(chunk)
  @pushed = proof_only(@pushed + chunk)
  prove every more: Bytes {
    is_whole(@pushed + more.bytes) == is_whole(@buffer[@position..] + more.bytes)
  } by {
    spec both = Bytes { bytes: chunk + more.bytes }
    prove @pushed + more.bytes == old @pushed + both.bytes
    prove @buffer[@position..] + more.bytes == (old @buffer)[old @position..] + both.bytes
  }
}

// Returns the next block's symbols, or none if no whole block is waiting. A failure changes
// nothing, so a damaged block can't be skipped by mistake.
pub fn Decoder.next(edit self) -> List<S>? fails Damaged {
  claim @pushed == old @pushed

  :block(start, end) = frame_at(@buffer, @position) else return none
  var symbols = List<S>()
  append_block(edit symbols, edit @table, @buffer[start..end], @limits)
  prove every more: Bytes {
    is_whole(@buffer[@position..] + more.bytes) == is_whole(@buffer[end..] + more.bytes)
  } by {
    frame_is_kept(@buffer[@position..], @buffer[@position..] + more.bytes)
    prove (@buffer[@position..] + more.bytes)[end - @position..] == @buffer[end..] + more.bytes
  }

  @position = end
  symbols
}

// Fails unless the whole stream has arrived, and all of its blocks have been read.
pub fn Decoder.finish(self) fails Damaged | UnreadBlock {
  claim if succeeds { is_whole(@pushed) }

  spec nothing = Bytes { bytes: [] }
  prove is_whole(@pushed + nothing.bytes) == is_whole(@buffer[@position..] + nothing.bytes)
  match frame_at(@buffer, @position) {
    :incomplete => fail Damaged.truncated
    :block(_, _) => fail UnreadBlock {}
    :end => {}
  }
}

// Appends a block's symbols. If it has a fresh code, that replaces `table` once all have been read.
pub fn append_block<S: Symbol>(
  edit symbols: List<S>,
  edit table: Table?,
  block: [u8],
  limits: Limits,
) fails Damaged {
  claim if succeeds { symbols.size <= old symbols.size + 8 * block.size }

  head = Head.of(block)
  if head.is_fresh {
    (fresh, size) = read_table(block[head.size..], limits.alphabet_size, limits.max_length)
    append_words(edit symbols, fresh, block[head.size + size..], head.count)
    table = fresh
  } else {
    append_words(edit symbols, table else fail :bad_header, block[head.size..], head.count)
  }
}

// Appends the symbols of the part of a block that follows its code.
inline fn append_words<S: Symbol>(edit symbols: List<S>, table: Table, input: [u8], count: Int)
    fails Damaged {
  proved require count >= 0
  claim if succeeds { symbols.size <= old symbols.size + 8 * input.size }

  (starts, words) = read_starts(input, count)
  unpack_into(edit symbols, table, words, count, starts)
}

// Returns any lane starts, and the words after them.
pub inline fn read_starts(input: [u8], count: Int) -> (Positions?, [u8]) fails Damaged {
  proved require count >= 0
  claim if succeeds { result.1.size <= input.size and count <= 8 * input.size }
  claim if succeeds and result.0 is some(starts) { are_in_reach(starts, 0) }

  if count > 8 * input.size { fail :truncated }
  if count < min_count_for_lanes { return (none, input) }

  var reader = bits.reader(input), starts = [Position(0); lane_count]
  for lane in 1..lane_count {
    invariant are_in_reach(starts, 0)

    start = reader.unsigned(start_width(count)) catch _ { fail Damaged.truncated }
    if start > 8 * input.size { fail :bad_header }
    starts[lane] = start
  }

  if reader.align() != 0 { fail :bad_header }
  (starts, input[reader.bytes_read().size..])
}
