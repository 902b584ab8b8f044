// Why the blocks that are written read back, one after another.

part of streamed

proof fn starts_read_back(input: [u8], code: [Entry], numbers: [u32], lanes: Int) {
  require 0 <= lanes < lane_count,
    numbers.size <= 1 << 48,
    has_bits(input, 0, start_fields(code, numbers, lanes))
  decreases lanes

  spec width = start_width(numbers.size)
  claim every lane in 0..lanes {
    number_at(input, lane * width, width)
      == bits_of(code, numbers[..(lane + 1) * (numbers.size / lane_count)])
  }

  if lanes > 0 {
    spec start = bits_of(code, numbers[..lanes * (numbers.size / lane_count)])
    starts_read_back(input, code, numbers, lanes - 1)
    field_reads_back(input, (lanes - 1) * width, start, width)
  }
}

pub proof fn body_reads_back(input: [u8], code: [Entry], numbers: [u32]) {
  require is_code(code), has_words(code, numbers), numbers.size <= 1 << 48

  spec size = starts_size(numbers.size)

  require input.size == size + size_of(spelled(code, numbers)),
    is_written(input[..size], input[size..], code, numbers)

  claim body_of(code, input, numbers.size) == numbers

  packed_words_read_back(code, input[size..], numbers)
  if numbers.size >= min_count_for_lanes {
    spec fields = start_fields(code, numbers, lane_count - 1)
    start_is_kept(input[..size], input, fields)
    padding_is_zero(input, fields)
    starts_read_back(input, code, numbers, lane_count - 1)
    spec (width, starts) =
      (start_width(numbers.size), true_starts(code, input[size..], numbers.size))
    prove number_at(input, 0 * width, width) == starts[1]
      and number_at(input, 1 * width, width) == starts[2]
      and number_at(input, 2 * width, width) == starts[3]
  }

  prove is_body(code, input, numbers)
  prove range_list(0, numbers.size).map(i => u32.wrap(nth(code, input[size..], 0, i))) == numbers
  unfold body_of(code, input, numbers.size)
}

spec fn is_id_of(bytes: [u8], code: [Entry], presets: [Preset]) -> Bool {
  bytes.size == id_size
    and id_at(bytes) is some(id)
    and preset_with(presets, id) is some(preset)
    and preset.entries == code
}

// A block's parts are in order: its size, its head, any description or id, and its body.
pub proof fn block_reads_back(
  bytes: [u8],
  head_at: Int,
  code_at: Int,
  body_at: Int,
  has_code: Bool,
  previous: [Entry],
  code: [Entry],
  numbers: [u32],
  presets: [Preset],
) {
  require 0 < head_at < code_at <= body_at <= bytes.size <= 1 << 48, 0 < numbers.size <= 1 << 48
  require bytes[..head_at] == leb128.encoding(bytes.size - head_at),
    bytes.size - head_at <= max_body_size(numbers.size)
  require bytes[head_at..code_at] == leb128.encoding(2 * numbers.size + Int(has_code))
  require code.size > 0
    and if has_code {
      (describes(bytes[code_at..body_at], code) and code.size <= numbers.size)
        or is_id_of(bytes[code_at..body_at], code, presets)
    } else {
      code_at == body_at and code == previous
    }

  require body_of(code, bytes[body_at..], numbers.size) == numbers
  claim is_block_for(bytes, previous, code, numbers, presets)

  spec block = bytes[head_at..]
  prove block[code_at - head_at..] == bytes[code_at..]
    and bytes[code_at..][body_at - code_at..] == bytes[body_at..]
  if has_code and describes(bytes[code_at..body_at], code) {
    prove is_description(description_of(bytes[code_at..]), code, body_at - code_at)
    description_starts_with_zero(bytes[code_at..])
  }
}

proof fn block_is_next(
  block: [u8],
  more: [u8],
  previous: [Entry],
  code: [Entry],
  numbers: [u32],
  limits: Limits,
  presets: [Preset],
) {
  require is_block_for(block, previous, code, numbers, presets),
    fits(code, limits),
    numbers.size <= limits.max_block_size
  claim if stream_of(more, code, limits, presets) is some(rest) {
    stream_of(block + more, previous, limits, presets) == numbers + rest
  }

  frame_is_kept(block, block + more)
}

pub proof fn blocks_go_on(
  bytes: [u8],
  numbers: [u32],
  previous: [Entry],
  block: [u8],
  added: [u32],
  code: [Entry],
  limits: Limits,
  presets: [Preset],
) {
  require are_blocks_for(bytes, numbers, previous, limits, presets),
    is_block_for(block, previous, code, added, presets),
    fits(code, limits),
    added.size <= limits.max_block_size
  claim are_blocks_for(bytes + block, numbers + added, code, limits, presets)

  prove every others: Limits {
    every more: More {
      if allows(others, limits) and stream_of(more.bytes, code, others, presets) is some(rest) {
        stream_of(bytes + block + more.bytes, [], others, presets) == numbers + added + rest
      }
    }
  } by {
    block_is_next(block, more.bytes, previous, code, added, others, presets)
  }
}

pub proof fn blocks_end(
  bytes: [u8],
  numbers: [u32],
  code: [Entry],
  limits: Limits,
  presets: [Preset],
) {
  require are_blocks_for(bytes, numbers, code, limits, presets)
  claim is_stream_for(bytes + [0], numbers, limits, presets)

  spec end = More { bytes: [0] }
  unfold are_blocks_for(bytes, numbers, code, limits, presets)
  leb128.reads_back(end.bytes, 0)
  prove every others: Limits {
    if allows(others, limits) { stream_of(bytes + end.bytes, [], others, presets) == numbers }
  } by {
    unfold stream_of(end.bytes, code, others, presets)
  }

  prove stream_of(bytes + end.bytes, [], limits, presets) == numbers
}

// A sound stream's next block is sound, and so is the rest.
pub proof fn next_block_is_sound<S: Symbol>(
  whole: [u8],
  done: [S],
  rest: [u8],
  code: [Entry],
  limits: Limits,
  presets: [Preset],
  skipped: Int,
) {
  require is_read_up_to(whole, done, rest, code, limits, presets, skipped),
    sound_stream<S>(whole, limits, presets) is not none
  claim is_whole(rest) and not is_too_large(rest, limits.max_block_size)
  claim if starts_with_block(rest) {
    block_of(first_block(rest), code, limits, presets) is some(block)
      and has_symbols<S>(block.numbers)
  }

  claim if not starts_with_block(rest)
      and sound_stream<S>(whole, limits, presets) is some(numbers) {
    done.size + skipped == numbers.size and (skipped > 0 or are_symbols(done, numbers))
  }
}

// If the block was sound, the symbols are its own and the code is the one that it leaves.
pub spec fn is_block_read<S: Symbol>(
  block: [u8],
  previous: [Entry],
  limits: Limits,
  symbols: [S],
  code: [Entry],
  presets: [Preset],
) -> Bool {
  if block_of(block, previous, limits, presets) is some(found) and has_symbols<S>(found.numbers) {
    are_symbols(symbols, found.numbers) and code == found.code
  }
}

pub proof fn reading_moves_on<S: Symbol>(
  whole: [u8],
  done: [S],
  rest: [u8],
  previous: [Entry],
  limits: Limits,
  symbols: [S],
  code: [Entry],
  presets: [Preset],
  skipped: Int,
) {
  require is_read_up_to(whole, done, rest, previous, limits, presets, skipped),
    starts_with_block(rest)
  require is_block_read(first_block(rest), previous, limits, symbols, code, presets)
  claim is_read_up_to(
    whole,
    done + symbols,
    rest[frame_size(rest)..],
    code,
    limits,
    presets,
    skipped,
  )
  claim if sound_stream<S>(whole, limits, presets) is some(numbers) {
    are_symbols_at(symbols, numbers, done.size + skipped)
  }
}

// A skip has to leave the block's code, unless the next block has no use for it.
pub proof fn skipping_moves_on<S: Symbol>(
  whole: [u8],
  done: [S],
  rest: [u8],
  previous: [Entry],
  limits: Limits,
  code: [Entry],
  presets: [Preset],
  skipped: Int,
) {
  spec after = rest[frame_size(rest)..]

  require is_read_up_to(whole, done, rest, previous, limits, presets, skipped),
    starts_with_block(rest)
  require first_count(after) == 0
    or first_has_code(after)
    or if block_of(first_block(rest), previous, limits, presets) is some(found) {
      code == found.code
    }

  claim is_read_up_to(whole, done, after, code, limits, presets, skipped + first_count(rest))

  if block_of(first_block(rest), previous, limits, presets) is some(found) {
    if code != found.code { code_is_not_needed(after, found.code, code, limits, presets) }
  }
}

proof fn code_is_not_needed(
  bytes: [u8],
  one: [Entry],
  other: [Entry],
  limits: Limits,
  presets: [Preset],
) {
  require first_count(bytes) == 0 or first_has_code(bytes)
  claim stream_of(bytes, one, limits, presets) == stream_of(bytes, other, limits, presets)
}

// A sound stream reads the same with any list that has the presets which it names.
pub proof fn other_list_will_do(
  bytes: [u8],
  previous: [Entry],
  limits: Limits,
  encoding: [Preset],
  decoding: [Preset],
) {
  require stream_of(bytes, previous, limits, encoding) is not none
  require has_taken(bytes, encoding, decoding), have_own_ids(decoding)
  decreases bytes.size
  claim stream_of(bytes, previous, limits, decoding) == stream_of(bytes, previous, limits, encoding)

  if starts_with_block(bytes)
      and block_of(first_block(bytes), previous, limits, encoding) is some(block) {
    prove block_of(first_block(bytes), previous, limits, decoding) == block

    other_list_will_do(bytes[frame_size(bytes)..], block.code, limits, encoding, decoding)
  }
}
