// Reads or skips a stream's blocks as they arrive. format.stet has the format.

must only panic explicitly

import ./block_reader { Current, append_block, code_in, is_named_preset, read_code, words_built }
import ./damaged { Damaged }
import ./frames {
  Head, first_has_code, frame_at, is_too_large, is_whole, may_reuse_code, shows_no_reuse,
  starts_with_block,
}
import ./limits { Limits }
import ./lookup { Entry }
import ./presets { Presets }
import ./snapshot { Snapshot }
import ./streamed { are_symbols, sound_stream }
import ./symbol { Symbol }

// Reads a stream that arrives in chunks of any size. After each `push`, call `next` or `skip`
// until it returns none. When the input ends, call `finish`.
pub type Decoder<S: Symbol> {
  pub readonly limits: Limits,
  pub readonly presets: Presets,
  current: Current?,
  buffer: List<u8>,
  position: Size,
  // Only proofs keep these: all the bytes that have been pushed, all the symbols returned, and
  // the sum of the numbers that skips have returned.
  pub readonly pushed: ProofOnly<List<u8>> = proof_only([]),
  pub readonly returned: ProofOnly<List<S>> = proof_only([]),
  skipped: ProofOnly<Total> = proof_only(Total { count: 0 }),
} where position <= buffer.size
  claim @snapshot().is_in_step()
  // A table that it builds is never larger than the symbols that it has passed, however generous
  // its limits are.
  claim words_built(@current) <= @returned.size + @skipped.count and @skipped.count >= 0

// A number of symbols, which may be too large for an Int.
spec data Total { count: Int }

spec fn Decoder.snapshot(self) -> Snapshot<S> {
  Snapshot {
    limits: @limits,
    presets: @presets.list,
    pushed: @pushed,
    unread: @buffer[@position..],
    code: code_in(@current),
    returned: @returned,
    skipped: @skipped.count,
  }
}

// No whole block is waiting.
pub spec fn Decoder.is_drained(self) -> Bool { not starts_with_block(@buffer[@position..]) }

// The bytes that were pushed, and haven't been read or skipped.
pub spec fn Decoder.unread(self) -> [u8] { @buffer[@position..] }

// The code that the next block is read with, unless that has its own.
pub spec fn code_held<S: Symbol>(decoder: Decoder<S>) -> [Entry] { code_in(decoder.current) }

// How many symbols have been returned or skipped.
pub spec fn Decoder.passed(self) -> Int { @returned.size + @skipped.count }

// How many of the bytes that were pushed haven't been read.
pub spec fn Decoder.unread_size(self) -> Int { @buffer.size - @position }

// What has arrived of the next block shows that it's beyond the limit.
pub spec fn Decoder.is_at_too_large(self) -> Bool {
  is_too_large(@buffer[@position..], @limits.max_block_size)
}

// Its code is the preset in its list that has this id, and that's within its limits.
spec fn Decoder.has_preset(self, id: Int) -> Bool {
  is_named_preset(@current, id, @presets.list, @limits)
}

// It has either no code to read with, or the one that `earlier`'s next block is in.
spec fn Decoder.has_no_other_code(self, earlier: Decoder<S>) -> Bool {
  if @current is none | some(:refused(_)) { return true }
  if not first_has_code(earlier.unread()) { return identical(@current, earlier.current) }
  if earlier.snapshot().named_id() is some(id) {
    @has_preset(id)
  } else {
    @current is some(:fresh(_))
  }
}

// `Decoder.finish` was called while `next` still had a block to return.
pub data UnreadBlock {}

UnreadBlock is Shown {
  fn text(self) -> LogLine { "the decoder still has a block that hasn't been read" }
}

pub fn Decoder.new(limits: Limits = Limits {}, presets: Presets = Presets.empty()) -> Decoder<S> {
  claim result.limits == limits
    and result.presets.list == presets.list
    and result.pushed == []
    and result.returned.size == 0
    and result.skipped.count == 0
    and result.unread() == []
    and result.is_drained()

  Decoder { limits, presets, current: none, buffer: [], position: 0 }
}

// Adds the next bytes of the stream.
pub fn Decoder.push(edit self, chunk: [u8]) {
  spec before = (old self).snapshot()
  claim identical(@snapshot(), before.after_push(chunk))

  // It never keeps more bytes that it has read than bytes that it hasn't.
  claim @unread_size() == (old self).unread_size() + chunk.size and @position <= @unread_size()

  // Waiting until half of the buffer has been read keeps the cost of moving the rest linear.
  if 2 * @position >= @buffer.size { @buffer.remove_range(0, replace(edit @position, 0)) }
  @buffer.extend(chunk)
  @pushed = proof_only(@pushed + chunk)
  proof before.push_keeps_step(chunk)
}

// Returns the next block's symbols, or none if no whole block is waiting. A failure changes
// nothing, so it takes a `skip` to get past a damaged block.
pub fn Decoder.next(edit self) -> List<S>? fails Damaged {
  spec before = (old self).snapshot()
  claim if succeeds and result is some(block) {
    before.has_count(block.size)
      and identical(@snapshot(), before.after_read(block, code_held(self)))
  } else {
    identical(self, old self) and (fails or before.is_waiting())
  }

  // It reads any sound block, and whatever was skipped, it gives a sound stream's own symbols.
  claim if before.sound_block() is some(found) {
    succeeds
      and result is some(block)
      and are_symbols(block, found.numbers)
      and code_held(self) == found.code
  }

  claim if succeeds and result is some(block) { before.goes_on_with(block) }
  claim if fails { before.is_unsound() }
  claim if (old self).is_at_too_large() { fails :block_too_large }

  // A block is only read with the preset that it names, and no other block can bring one in.
  claim if before.unknown_id() is some(id) { fails :unknown_preset(reported) and reported == id }
  claim match before.named_id() {
    some(id) => if succeeds and result is not none { @has_preset(id) }
    none => @current is not some(:preset(_)) or identical(@current, old @current)
  }

  proof before.damage_is_final()
  :block(start, end) = frame_at(@buffer, @position, @limits.max_block_size) else return none
  var symbols = List<S>()
  append_block(edit symbols, edit @current, @buffer[start..end], @limits, @presets)
  @position = end
  @returned = proof_only(@returned + symbols)
  proof before.read_keeps_step(symbols, code_in(@current))
  symbols
}

// Passes over the next block without decoding its symbols, and returns how many it says it has, or
// none if no whole block is waiting. Only the block's size and that number have to be sound. A
// failure changes nothing. It trusts the size, whether the block says it has a code, and any code
// that's well formed, so later reads can be wrong if one of those was damaged.
pub fn Decoder.skip(edit self) -> Int? fails Damaged {
  spec before = (old self).snapshot()
  claim if succeeds and result is some(count) {
    before.has_count(count) and identical(@snapshot(), before.after_skip(code_held(self)))
  } else {
    identical(self, old self) and (fails or before.is_waiting())
  }

  claim (succeeds and result is not none) == before.can_skip()
  claim if fails { before.can_never_skip() and before.is_unsound() }
  claim (fails :block_too_large) == (old self).is_at_too_large()

  // It keeps the block's code if that's sound, unless the next block shows that it's not needed.
  claim if before.can_skip() and before.sound_code() is some(code) {
    code_held(self) == code or shows_no_reuse(@unread())
  }

  claim if before.can_skip() { @has_no_other_code(old self) }

  proof before.damage_is_final()
  :block(start, end) = frame_at(@buffer, @position, @limits.max_block_size) else return none
  block = @buffer[start..end]
  head = Head.of(block)

  // Later blocks must never be read with the code before this one's. A large table takes most of a
  // block's time, so it's only built if they might need it.
  if not may_reuse_code(@buffer[end..]) {
    @current = none
  } else if head.has_code {
    @current = read_code(block[head.size..], head.count, @limits, @presets).0 catch damage {
      :refused(damage)
    }
  }

  @position = end
  @skipped = proof_only(Total { count: @skipped.count + head.count })
  proof before.skip_keeps_step(code_in(@current))
  head.count
}

// Fails unless the whole stream has arrived, and all of its blocks have been read or skipped.
pub fn Decoder.finish(self) fails Damaged | UnreadBlock {
  claim succeeds == (is_whole(@pushed) and @is_drained())
  claim (fails :block_too_large) == @is_at_too_large()
  claim if succeeds and sound_stream<S>(@pushed, @limits, @presets.list) is some(numbers) {
    @passed() == numbers.size and (@skipped.count > 0 or are_symbols(@returned, numbers))
  }

  proof @snapshot().nothing_is_left()
  match frame_at(@buffer, @position, @limits.max_block_size) {
    :incomplete => fail Damaged.truncated
    :block(_, _) => fail UnreadBlock {}
    :end => {}
  }
}
