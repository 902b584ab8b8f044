// A Decoder at one moment, as its claims see it, and what each call makes of that. None of this is
// compiled.

part proofs/snapshot

import ./frames {
  can_skip, first_block, first_count, frame_is_kept, frame_size, is_too_large, is_whole,
  no_reuse_is_kept, shows_no_reuse, starts_with_block, too_large_is_kept,
}
import ./limits { Limits }
import ./lookup { Entry }
import ./preset { Preset }
import ./streamed {
  Block, More, are_symbols, are_symbols_at, block_of, code_of_block, has_symbols, id_in,
  is_block_read, is_read_up_to, next_block_is_sound, preset_with, reading_moves_on,
  skipping_moves_on, sound_stream,
}
import ./symbol { Symbol }

pub spec data Snapshot<S: Symbol> {
  limits: Limits,
  presets: List<Preset>,
  pushed: List<u8>,
  unread: List<u8>,
  code: List<Entry>,  // The next block is read with this, unless it has its own.
  returned: List<S>,
  skipped: Int,  // The sum of the numbers that skips have returned.
}

// However the stream goes on, it's whole just if the unread part is, and that part has the symbols
// that haven't been returned or skipped.
pub spec fn Snapshot.is_in_step(self) -> Bool {
  every more: More { @is_in_step_with(more) }
}

spec fn Snapshot.is_in_step_with(self, more: More) -> Bool {
  (whole, rest) = (@pushed + more.bytes, @unread + more.bytes)
  is_whole(whole) == is_whole(rest)
    and is_read_up_to(whole, @returned, rest, @code, @limits, @presets, @skipped)
}

pub spec fn Snapshot.after_push(self, chunk: [u8]) -> Snapshot<S> {
  Snapshot { ..self, pushed: @pushed + chunk, unread: @unread + chunk }
}

// The next block has been read as these symbols, and has left this code.
pub spec fn Snapshot.after_read(self, symbols: [S], code: [Entry]) -> Snapshot<S> {
  Snapshot { ..self, unread: @after_block(), code, returned: @returned + symbols }
}

// The next block has been skipped, and has left this code.
pub spec fn Snapshot.after_skip(self, code: [Entry]) -> Snapshot<S> {
  Snapshot { ..self, unread: @after_block(), code, skipped: @skipped + first_count(@unread) }
}

pub spec fn Snapshot.after_block(self) -> [u8] { @unread[frame_size(@unread)..] }

// The next block says that it has this many symbols, and that's within the limit.
pub spec fn Snapshot.has_count(self, count: Int) -> Bool {
  count == first_count(@unread) and 0 < count <= @limits.max_block_size
}

// No whole block is unread, and no more bytes are than the limit allows, whatever was pushed.
pub spec fn Snapshot.is_waiting(self) -> Bool {
  not starts_with_block(@unread) and @unread.size <= 16 * @limits.max_block_size + 74
}

// The next block is whole and within the limit, and its number of symbols is sound.
pub spec fn Snapshot.can_skip(self) -> Bool { can_skip(@unread, @limits.max_block_size) }

// More bytes wouldn't make that so.
pub spec fn Snapshot.can_never_skip(self) -> Bool {
  every more: More { not can_skip(@unread + more.bytes, @limits.max_block_size) }
}

// The next block, if it's sound in its code, whatever damage came before.
pub spec fn Snapshot.sound_block(self) -> Block? {
  found = try block_of(first_block(@unread), @code, @limits, @presets)
  if @can_skip() and has_symbols<S>(found.numbers) { found } else { none }
}

// The next block's code, if that's sound, whatever its words are.
pub spec fn Snapshot.sound_code(self) -> List<Entry>? {
  code_of_block(first_block(@unread), @code, @limits, @presets)
}

// The id that the next block names, if it has arrived and names one.
pub spec fn Snapshot.named_id(self) -> Int? { id_in(first_block(@unread)) }

// The same, if the block isn't too large and the list has no such preset.
pub spec fn Snapshot.unknown_id(self) -> Int? {
  id = try @named_id()
  is_unknown = preset_with(@presets, id) is none
  if is_unknown and not is_too_large(@unread, @limits.max_block_size) { id } else { none }
}

// The numbers of all the stream's symbols, if it's sound when it ends with these bytes.
spec fn Snapshot.stream_with(self, more: More) -> List<u32>? {
  sound_stream<S>(@pushed + more.bytes, @limits, @presets)
}

// No sound stream starts with what was pushed.
pub spec fn Snapshot.is_unsound(self) -> Bool {
  every more: More { @stream_with(more) is none }
}

// In any sound stream that does, these come next after those that were returned or skipped.
pub spec fn Snapshot.goes_on_with(self, symbols: [S]) -> Bool {
  every more: More {
    if @stream_with(more) is some(numbers) {
      are_symbols_at(symbols, numbers, @returned.size + @skipped)
    }
  }
}
