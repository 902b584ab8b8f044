// Why later bytes never change a frame, and so no whole stream is the start of another.

part of frames

proof fn varint_end_is_kept(short: [u8], long: [u8], at: Int) {
  require short.is_prefix_of(long), at >= 0
  decreases 10 - at
  claim if leb128.end(short, at) > 0 or 0 < leb128.end(long, at) <= short.size {
    leb128.end(short, at) == leb128.end(long, at)
  }

  claim leb128.end(long, at) == 0 or leb128.end(long, at) > at

  if at < 10 { varint_end_is_kept(short, long, at + 1) }
}

proof fn varint_value_is_kept(short: [u8], long: [u8], size: Int) {
  require short.is_prefix_of(long), size <= short.size
  decreases size
  claim leb128.value(short, size) == leb128.value(long, size)

  if size > 0 { varint_value_is_kept(short, long, size - 1) }
}

pub proof fn frame_is_kept(short: [u8], long: [u8]) {
  require short.is_prefix_of(long), frame_size(short) > 0 or 0 < frame_size(long) <= short.size
  claim frame_size(short) == frame_size(long) and first_block(short) == first_block(long)
  claim starts_with_block(short) == starts_with_block(long)
    and leb128.first(short) == leb128.first(long)

  varint_end_is_kept(short, long, 0)
  varint_value_is_kept(short, long, leb128.end(short, 0))
}

pub proof fn too_large_is_kept(short: [u8], long: [u8], max_block_size: BlockSize) {
  require short.is_prefix_of(long)
  claim if is_too_large(short, max_block_size) { is_too_large(long, max_block_size) }

  varint_end_is_kept(short, long, 0)
  varint_value_is_kept(short, long, leb128.end(short, 0))
}

// However the bytes go on, they don't start with a block that reuses a code.
pub proof fn no_reuse_is_kept(short: [u8], long: [u8]) {
  require short.is_prefix_of(long), shows_no_reuse(short)
  claim first_count(long) == 0 or first_has_code(long)

  spec start = leb128.end(short, 0)
  first_varint_is_kept(short[start..], long[start..])
  if starts_with_block(long) { first_varint_is_kept(first_block(long), long[start..]) }
}

proof fn first_varint_is_kept(short: [u8], long: [u8]) {
  require short.is_prefix_of(long)
  claim if leb128.end(short, 0) > 0 {
    leb128.end(short, 0) == leb128.end(long, 0) and leb128.first(short) == leb128.first(long)
  }

  varint_end_is_kept(short, long, 0)
  varint_value_is_kept(short, long, leb128.end(short, 0))
}

pub proof fn whole_has_no_whole_start(bytes: [u8], size: Int) {
  require is_whole(bytes), 0 <= size < bytes.size
  decreases bytes.size
  claim not is_whole(bytes[..size])

  if frame_size(bytes[..size]) > 0 {
    frame_is_kept(bytes[..size], bytes)
    spec first = frame_size(bytes)
    if starts_with_block(bytes) { whole_has_no_whole_start(bytes[first..], size - first) }
  }
}

// The block at `position` adds its count to any range that has all of it.
pub proof fn block_is_counted(input: [u8], position: Int, to: Int) {
  require 0 <= position <= to <= input.size, starts_with_block(input[position..])
  require position + frame_size(input[position..]) <= to

  spec rest = input[position..]
  claim count_in(input[position..to])
    == leb128.first(first_block(rest)) / 2 + count_in(input[position + frame_size(rest)..to])

  frame_is_kept(input[position..to], rest)
}

// The bytes start with a size that never ends, or go on past the end of a stream.
spec fn is_beyond_hope(bytes: [u8]) -> Bool {
  (leb128.end(bytes, 0) == 0 and bytes.size >= leb128.max_size)
    or (0 < frame_size(bytes) < bytes.size and not starts_with_block(bytes))
}

proof fn nothing_mends(bytes: [u8], more: [u8]) {
  require is_beyond_hope(bytes)
  claim not is_whole(bytes + more) and not starts_with_block(bytes + more)

  first_varint_is_kept(bytes, bytes + more)
  varint_end_is_kept(bytes, bytes + more, 0)
}
