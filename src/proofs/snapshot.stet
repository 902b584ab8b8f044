// Why each call of a Decoder keeps it in step with its stream.

part of snapshot

pub proof fn Snapshot.push_keeps_step(self, chunk: [u8]) {
  require @is_in_step()
  claim @after_push(chunk).is_in_step()

  prove every more: More { @after_push(chunk).is_in_step_with(more) } by {
    spec both = More { bytes: chunk + more.bytes }
    prove @is_in_step_with(both)
    prove @pushed + chunk + more.bytes == @pushed + both.bytes
    prove @unread + chunk + more.bytes == @unread + both.bytes
  }
}

pub proof fn Snapshot.read_keeps_step(self, symbols: [S], code: [Entry]) {
  require @is_in_step(), starts_with_block(@unread)
  require is_block_read(first_block(@unread), @code, @limits, symbols, code, @presets)
  claim @after_read(symbols, code).is_in_step() and @goes_on_with(symbols)

  prove every more: More {
    @after_read(symbols, code).is_in_step_with(more)
      and if @stream_with(more) is some(numbers) {
        are_symbols_at(symbols, numbers, @returned.size + @skipped)
      }
  } by {
    spec (whole, rest) = (@pushed + more.bytes, @unread + more.bytes)
    frame_is_kept(@unread, rest)
    reading_moves_on(whole, @returned, rest, @code, @limits, symbols, code, @presets, @skipped)
  }
}

// A skip has to leave a sound block's code, unless the next block shows that it's not needed.
pub proof fn Snapshot.skip_keeps_step(self, code: [Entry]) {
  spec after = @after_block()

  require @is_in_step(), starts_with_block(@unread)
  require shows_no_reuse(after) or @sound_code() is none or @sound_code() == code

  claim @after_skip(code).is_in_step()

  prove every more: More { @after_skip(code).is_in_step_with(more) } by {
    spec (whole, rest) = (@pushed + more.bytes, @unread + more.bytes)
    frame_is_kept(@unread, rest)
    if shows_no_reuse(after) { no_reuse_is_kept(after, after + more.bytes) }
    skipping_moves_on(whole, @returned, rest, @code, @limits, code, @presets, @skipped)
  }
}

// What has arrived of a block that's too large, or all of one that's damaged, stays that way.
pub proof fn Snapshot.damage_is_final(self) {
  spec (is_large, is_here) =
    (is_too_large(@unread, @limits.max_block_size), starts_with_block(@unread))

  require @is_in_step()

  claim if is_large or (is_here and not @can_skip()) { @can_never_skip() }
  claim if is_large or (is_here and @sound_block() is none) { @is_unsound() }

  prove every more: More {
    if can_skip(@unread + more.bytes, @limits.max_block_size) {
      not is_large and (not is_here or @can_skip())
    }
  } by {
    if is_here { frame_is_kept(@unread, @unread + more.bytes) }
  }

  prove every more: More {
    if @stream_with(more) is not none {
      not is_large and (not is_here or @sound_block() is not none)
    }
  } by {
    spec (whole, rest) = (@pushed + more.bytes, @unread + more.bytes)
    too_large_is_kept(@unread, rest, @limits.max_block_size)
    next_block_is_sound(whole, @returned, rest, @code, @limits, @presets, @skipped)
  }
}

// Once no block is left of a sound stream, all of its symbols have been returned or skipped.
pub proof fn Snapshot.nothing_is_left(self) {
  require @is_in_step()
  claim is_whole(@pushed) == is_whole(@unread)
  claim if not starts_with_block(@unread)
      and sound_stream<S>(@pushed, @limits, @presets) is some(numbers) {
    @returned.size + @skipped == numbers.size and (@skipped > 0 or are_symbols(@returned, numbers))
  }

  if sound_stream<S>(@pushed, @limits, @presets) is not none {
    next_block_is_sound(@pushed, @returned, @unread, @code, @limits, @presets, @skipped)
  }
}
