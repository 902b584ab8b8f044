// Reads or skips a stream's blocks as they arrive. format.stet has the format.

must only panic explicitly

import ./block_reader { Current, append_block, code_in, is_named_preset, read_code, words_built }
import ./damaged { Damaged }
import ./frames {
  Head, can_skip, first_block, first_count, first_has_code, frame_at, frame_is_kept, frame_size,
  no_reuse_is_kept, shows_no_reuse, is_too_large, is_whole, may_reuse_code, starts_with_block,
  too_large_is_kept,
}
import ./limits { Limits }
import ./lookup { Entry }
import ./preset { Preset }
import ./presets { Presets }
import ./streamed {
  More, are_symbols, are_symbols_at, skipping_moves_on, block_of, code_of_block, has_symbols, id_in,
  is_read_up_to, preset_with, next_block_is_sound, reading_moves_on, sound_stream,
}
import ./symbol { Symbol }

// Reads a stream that arrives in chunks of any size. After each `push`, call `next` or `skip`
// until it returns none. When the input ends, call `finish`.
pub type Decoder<S: Symbol> {
  pub readonly limits: Limits,
  pub readonly presets: Presets,
  current: Current?,
  buffer: List<u8>,
  position: Size,
  // Only proofs keep these: all the bytes that have been pushed, all the symbols returned, and
  // the sum of the numbers that skips have returned.
  pub readonly pushed: ProofOnly<List<u8>> = proof_only([]),
  pub readonly returned: ProofOnly<List<S>> = proof_only([]),
  skipped: ProofOnly<Total> = proof_only(Total { count: 0 }),
} where position <= buffer.size
  claim every more: More {
    is_in_step(
      @pushed,
      @returned,
      @buffer[@position..],
      code_in(@current),
      @limits,
      more.bytes,
      @presets.list,
      @skipped.count,
    )
  }
  // A table that it builds is never larger than the symbols that it has passed, however generous
  // its limits are.
  claim words_built(@current) <= @returned.size + @skipped.count and @skipped.count >= 0

// A number of symbols, which may be too large for an Int.
spec data Total { count: Int }

// However the stream goes on, it's whole just if the unread part is, and that part has the symbols
// that haven't been returned or skipped.
spec fn is_in_step<S: Symbol>(
  pushed: [u8],
  returned: [S],
  unread: [u8],
  code: [Entry],
  limits: Limits,
  more: [u8],
  presets: [Preset],
  skipped: Int,
) -> Bool {
  is_whole(pushed + more) == is_whole(unread + more)
    and is_read_up_to(pushed + more, returned, unread + more, code, limits, presets, skipped)
}

// No whole block is waiting.
pub spec fn Decoder.is_drained(self) -> Bool { not starts_with_block(@buffer[@position..]) }

// The bytes that were pushed, and haven't been read or skipped.
pub spec fn Decoder.unread(self) -> [u8] { @buffer[@position..] }

// The code that the next block is read with, unless that has its own.
pub spec fn code_held<S: Symbol>(decoder: Decoder<S>) -> [Entry] { code_in(decoder.current) }

// How many symbols have been returned or skipped.
pub spec fn Decoder.passed(self) -> Int { @returned.size + @skipped.count }

// How many of the bytes that were pushed haven't been read.
pub spec fn Decoder.unread_size(self) -> Int { @buffer.size - @position }

// What has arrived of the next block shows that it's beyond the limit.
pub spec fn Decoder.is_at_too_large(self) -> Bool {
  is_too_large(@buffer[@position..], @limits.max_block_size)
}

// `Decoder.finish` was called while `next` still had a block to return.
pub data UnreadBlock {}

UnreadBlock is Shown {
  fn text(self) -> LogLine { "the decoder still has a block that hasn't been read" }
}

pub fn Decoder.new(limits: Limits = Limits {}, presets: Presets = Presets.empty()) -> Decoder<S> {
  claim result.limits == limits
    and result.presets.list == presets.list
    and result.pushed == []
    and result.returned.size == 0
    and result.skipped.count == 0
    and result.unread() == []
    and result.is_drained()

  Decoder { limits, presets, current: none, buffer: [], position: 0 }
}

// Adds the next bytes of the stream.
pub fn Decoder.push(edit self, chunk: [u8]) {
  claim @limits == old @limits
    and @presets.list == old @presets.list
    and @pushed == old @pushed + chunk
    and identical(@returned, old @returned)
    and @skipped.count == old @skipped.count
  claim @unread() == (old self).unread() + chunk and code_held(self) == code_held(old self)

  // It never keeps more bytes that it has read than bytes that it hasn't.
  claim @unread_size() == (old self).unread_size() + chunk.size and @position <= @unread_size()

  // Waiting until half of the buffer has been read keeps the cost of moving the rest linear.
  if 2 * @position >= @buffer.size { @buffer.remove_range(0, replace(edit @position, 0)) }
  @buffer.extend(chunk)
  @pushed = proof_only(@pushed + chunk)
  prove every more: More {
    is_in_step(
      @pushed,
      @returned,
      @buffer[@position..],
      code_in(@current),
      @limits,
      more.bytes,
      @presets.list,
      @skipped.count,
    )
  } by {
    spec both = More { bytes: chunk + more.bytes }
    spec unread = (old @buffer)[old @position..]
    prove is_in_step(
      old @pushed,
      @returned,
      unread,
      code_in(@current),
      @limits,
      both.bytes,
      @presets.list,
      @skipped.count,
    )
    prove @pushed + more.bytes == old @pushed + both.bytes
    prove @buffer[@position..] + more.bytes == unread + both.bytes
  }
}

// Returns the next block's symbols, or none if no whole block is waiting. A failure changes
// nothing, so it takes a `skip` to get past a damaged block.
pub fn Decoder.next(edit self) -> List<S>? fails Damaged {
  claim @limits == old @limits and @presets.list == old @presets.list and @pushed == old @pushed
  claim if succeeds and result is some(block) {
    block.size > 0 and identical(@returned, old @returned + block)
  } else {
    identical(self, old self)
  }

  claim @skipped.count == old @skipped.count
  claim if succeeds and result is none { @is_drained() }

  // It reads one block, which has as many symbols as it says.
  spec waiting = (old self).unread()
  claim if succeeds and result is some(block) {
    block.size == first_count(waiting) and @unread() == waiting[frame_size(waiting)..]
  }

  // It reads any block that's sound in its code, whatever damage came before.
  claim if can_skip(waiting, @limits.max_block_size)
      and block_of(first_block(waiting), code_held(old self), @limits, @presets.list) is some(found)
      and has_symbols<S>(found.numbers) {
    succeeds
      and result is some(block)
      and are_symbols(block, found.numbers)
      and code_held(self) == found.code
  }

  // Whatever was skipped, those are a sound stream's symbols at that place.
  claim if succeeds and result is some(block) {
    every more: More {
      if sound_stream<S>(@pushed + more.bytes, @limits, @presets.list) is some(numbers) {
        are_symbols_at(block, numbers, (old self).passed())
      }
    }
  }

  // Whatever it's pushed, it never waits for or returns more than its limit allows.
  claim if succeeds {
    match result {
      none => @unread_size() <= 16 * @limits.max_block_size + 74
      some(block) => block.size <= @limits.max_block_size
    }
  }

  claim if (old self).is_at_too_large() { fails :block_too_large }

  // A block that names a preset is only read with the one that has that id, and within the limits.
  spec named = id_in(first_block((old @buffer)[old @position..]))
  claim if succeeds and result is not none and named is some(id) {
    is_named_preset(@current, id, @presets.list, @limits)
  }

  claim if named is some(id)
      and preset_with(@presets.list, id) is none
      and not (old self).is_at_too_large() {
    fails :unknown_preset(reported) and reported == id
  }

  // No other block can bring in a preset.
  claim named is not none or @current is not some(:preset(_)) or identical(@current, old @current)

  // It never fails on the start of a sound stream.
  claim if fails {
    every more: More {
      sound_stream<S>(@pushed + more.bytes, @limits, @presets.list) is none
    }
  }

  spec (unread, previous) = (@buffer[@position..], code_in(@current))
  prove every more: More {
    if @is_at_too_large() {
      sound_stream<S>(@pushed + more.bytes, @limits, @presets.list) is none
    }
  } by {
    too_large_is_kept(unread, unread + more.bytes, @limits.max_block_size)
  }

  :block(start, end) = frame_at(@buffer, @position, @limits.max_block_size) else return none
  prove every more: More {
    if sound_stream<S>(@pushed + more.bytes, @limits, @presets.list) is not none {
      block_of(@buffer[start..end], previous, @limits, @presets.list) is some(block)
        and has_symbols<S>(block.numbers)
    }
  } by {
    frame_is_kept(unread, unread + more.bytes)
  }

  var symbols = List<S>()
  append_block(edit symbols, edit @current, @buffer[start..end], @limits, @presets)
  prove every more: More {
    is_in_step(
      @pushed,
      @returned + symbols,
      @buffer[end..],
      code_in(@current),
      @limits,
      more.bytes,
      @presets.list,
      @skipped.count,
    )
      and if sound_stream<S>(@pushed + more.bytes, @limits, @presets.list) is some(numbers) {
        are_symbols_at(symbols, numbers, @returned.size + @skipped.count)
      }
  } by {
    frame_is_kept(unread, unread + more.bytes)
    reading_moves_on(
      @pushed + more.bytes,
      @returned,
      unread + more.bytes,
      previous,
      @limits,
      symbols,
      code_in(@current),
      @presets.list,
      @skipped.count,
    )
  }

  @position = end
  @returned = proof_only(@returned + symbols)
  symbols
}

// Passes over the next block without decoding its symbols, and returns how many it says it has, or
// none if no whole block is waiting. Only the block's size and that number have to be sound. A
// failure changes nothing. It trusts the size, whether the block says it has a code, and any code
// that's well formed, so later reads can be wrong if one of those was damaged.
pub fn Decoder.skip(edit self) -> Int? fails Damaged {
  spec waiting = (old self).unread()
  claim @limits == old @limits and @presets.list == old @presets.list and @pushed == old @pushed
  claim identical(@returned, old @returned)

  // It moves past exactly one block, and nothing else in that block can stop it.
  claim (succeeds and result is not none) == can_skip(waiting, @limits.max_block_size)
  claim if succeeds and result is some(count) {
    count == first_count(waiting)
      and @unread() == waiting[frame_size(waiting)..]
      and @skipped.count == old @skipped.count + count
  } else {
    identical(self, old self)
  }

  claim if succeeds {
    match result {
      none => @is_drained() and @unread_size() <= 16 * @limits.max_block_size + 74
      some(count) => count <= @limits.max_block_size
    }
  }

  claim (fails :block_too_large) == (old self).is_at_too_large()

  // It only fails if more bytes wouldn't help.
  claim if fails {
    every more: More { not can_skip(waiting + more.bytes, @limits.max_block_size) }
  }

  // It never fails on the start of a sound stream.
  claim if fails {
    every more: More {
      sound_stream<S>(@pushed + more.bytes, @limits, @presets.list) is none
    }
  }

  // It keeps the block's code if that's sound, unless the next block shows that it's not needed.
  claim if succeeds
      and result is not none
      and not shows_no_reuse(@unread())
      and code_of_block(first_block(waiting), code_held(old self), @limits, @presets.list)
        is some(code) {
    code_held(self) == code
  }

  // It leaves either no code to read with, or the one that this block is in.
  claim if succeeds and result is not none and @current is some(:fresh(_) | :preset(_)) {
    if not first_has_code(waiting) {
      identical(@current, old @current)
    } else if id_in(first_block(waiting)) is some(id) {
      is_named_preset(@current, id, @presets.list, @limits)
    } else {
      @current is some(:fresh(_))
    }
  }

  spec (unread, previous) = (@buffer[@position..], code_in(@current))
  prove every more: More {
    if can_skip(unread + more.bytes, @limits.max_block_size) {
      not @is_at_too_large() and (@is_drained() or first_count(unread) > 0)
    }
  } by {
    too_large_is_kept(unread, unread + more.bytes, @limits.max_block_size)
    if starts_with_block(unread) { frame_is_kept(unread, unread + more.bytes) }
  }

  prove every more: More {
    if sound_stream<S>(@pushed + more.bytes, @limits, @presets.list) is not none {
      not @is_at_too_large() and (@is_drained() or first_count(unread) > 0)
    }
  } by {
    too_large_is_kept(unread, unread + more.bytes, @limits.max_block_size)
    next_block_is_sound(
      @pushed + more.bytes,
      @returned,
      unread + more.bytes,
      previous,
      @limits,
      @presets.list,
      @skipped.count,
    )
    if starts_with_block(unread) { frame_is_kept(unread, unread + more.bytes) }
  }

  :block(start, end) = frame_at(@buffer, @position, @limits.max_block_size) else return none
  block = @buffer[start..end]
  head = Head.of(block)

  // Later blocks must never be read with the code before this one's. A large table takes most of a
  // block's time, so it's only built if they might need it.
  if not may_reuse_code(@buffer[end..]) {
    @current = none
  } else if head.has_code {
    @current = read_code(block[head.size..], head.count, @limits, @presets).0 catch damage {
      :refused(damage)
    }
  }

  prove shows_no_reuse(@buffer[end..])
    or if block_of(block, previous, @limits, @presets.list) is some(found) {
      code_in(@current) == found.code
    }

  prove every more: More {
    is_in_step(
      @pushed,
      @returned,
      @buffer[end..],
      code_in(@current),
      @limits,
      more.bytes,
      @presets.list,
      @skipped.count + head.count,
    )
  } by {
    spec rest = unread + more.bytes
    frame_is_kept(unread, rest)
    prove rest[frame_size(rest)..] == @buffer[end..] + more.bytes
    if shows_no_reuse(@buffer[end..]) {
      no_reuse_is_kept(@buffer[end..], @buffer[end..] + more.bytes)
    }

    skipping_moves_on(
      @pushed + more.bytes,
      @returned,
      rest,
      previous,
      @limits,
      code_in(@current),
      @presets.list,
      @skipped.count,
    )
  }

  @position = end
  @skipped = proof_only(Total { count: @skipped.count + head.count })
  head.count
}

// Fails unless the whole stream has arrived, and all of its blocks have been read or skipped.
pub fn Decoder.finish(self) fails Damaged | UnreadBlock {
  claim succeeds == (is_whole(@pushed) and @is_drained())
  claim (fails :block_too_large) == @is_at_too_large()
  claim if succeeds and sound_stream<S>(@pushed, @limits, @presets.list) is some(numbers) {
    @passed() == numbers.size and (@skipped.count > 0 or are_symbols(@returned, numbers))
  }

  proof if sound_stream<S>(@pushed, @limits, @presets.list) is not none {
    next_block_is_sound(
      @pushed,
      @returned,
      @buffer[@position..],
      code_in(@current),
      @limits,
      @presets.list,
      @skipped.count,
    )
  }

  match frame_at(@buffer, @position, @limits.max_block_size) {
    :incomplete => fail Damaged.truncated
    :block(_, _) => fail UnreadBlock {}
    :end => {}
  }
}
