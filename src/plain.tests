// The format, written and read in the plainest way. The tests compare the fast code with it, in its
// bytes and in its failures.

import crc
import cursor
import leb128
import cursor/bits
import ./code { Code, Oversubscribed }
import ./damaged { Damaged }
import ./lengths { Length, MaxLength }
import ./limits { Limits }
import ./samples { plain_pack }
import ./symbol { Symbol, UnknownSymbol }

// Lets a test compare two calls that may fail.
pub type Outcome<T: Owned> = returned(T) | refused(Damaged)

pub fn outcome<T: Owned>(run: fn() -> T fails Damaged) -> Outcome<T> {
  :returned(run() catch damage { return :refused(damage) })
}

pub fn plain_encode(blocks: [List<u32>], limits: Limits, presets: [Code] = []) -> List<u8> {
  var stream = List<u8>(), code = Code.empty()
  for symbols in blocks {
    if symbols.is_empty() { continue }
    var counts = List<Size>.filled(limits.alphabet_size, 0)
    for number in symbols {
      if number >= counts.size { fail UnknownSymbol { number } }
      counts[number] += 1
    }

    best = Code.from_counts(counts, limits.max_length)

    // Each choice is a code and the bytes that say so. The first of the cheapest is taken.
    var choices: List<(Code, List<u8>)> = [(code, [])]
    for preset in presets {
      if excess_of(preset, limits) is none {
        choices.push((preset, plain_id(preset).be_bytes().list()))
      }
    }

    choices.push((best, plain_describe(best)))
    choices.retain(((each, _)) => each.cost(counts) is not none)
    costs = choices.map(
      ((each, bytes)) => (each.cost(counts) else panic("it covers them")) + 8 * bytes.size
    )
    (chosen, said) =
      choices[costs.find_where(cost => cost == costs.min()) else panic("the best code covers them")]
    code = chosen

    var block = List<u8>()
    leb128.put(edit block, u64(2 * symbols.size + Int(not said.is_empty())))
    block.extend(said)
    if symbols.size >= 2048 { block.extend(lane_starts(code, symbols)) }
    block.extend(plain_pack(code, symbols))
    leb128.put(edit stream, u64(block.size))
    stream.extend(block)
  }

  stream + [0]
}

fn lane_starts(code: Code, symbols: [u32]) -> List<u8> {
  var writer = bits.Writer.new()
  for lane in 1..4 {
    start = symbols[..lane * (symbols.size / 4)].sum(symbol => Int(code.lengths[symbol]))
    writer.put(start, (32 * symbols.size).bit_width())
  }

  writer.finish()
}

pub fn plain_describe(code: Code) -> List<u8> {
  lengths = code.lengths[..1 + (code.lengths.find_last_where(length => length > 0) else -1)]
  var writer = bits.Writer.new()
  write_number(edit writer, lengths.size + 1)
  shortest = lengths.filter(length => length > 0).min() else return writer.finish()

  // Each token is its kind, and its number or 0.
  var tokens = List<(Int, Int)>()
  for run in lengths.chunks_by(length => length) {
    if run[0] == 0 {
      tokens.push((0, run.size))
    } else if run.size >= 5 {
      tokens.extend([(2 + run[0] - shortest, 0), (1, run.size - 4)])
    } else {
      tokens.grow_by(run.size, (2 + run[0] - shortest, 0))
    }
  }

  var counts = List<Size>.filled(3 + code.longest() - shortest, 0)
  for (kind, _) in tokens { counts[kind] += 1 }
  token_code = Code.from_counts(counts, 7)
  writer.put(shortest - 1, 5)
  writer.put(code.longest() - 1, 5)
  for length in token_code.lengths { writer.put(length, 3) }
  for (kind, number) in tokens {
    writer.put(token_code.patterns[kind], token_code.lengths[kind])
    if number > 0 { write_number(edit writer, number) }
  }

  writer.finish()
}

fn write_number(edit writer: bits.Writer, number: Int) {
  writer.unary(u32(number.bit_width() - 1))
  writer.put(number, number.bit_width() - 1)
}

// A code's symbols, by the length and the pattern of their words.
type Dictionary { symbols: Map<(Int, u64), u32>, longest: Int }

fn Dictionary.new(code: Code) -> Dictionary {
  var symbols = Map<(Int, u64), u32>()
  for symbol, length in code.lengths {
    if length > 0 {
      symbols[(Int(length), u64(code.patterns[symbol]))] = u32(symbol)
    }
  }

  Dictionary { symbols, longest: code.longest() }
}

// Returns the symbol and the length of the word at the top of `window`.
fn Dictionary.find(self, window: u64) -> (u32, Int) fails Damaged {
  for length in 1..=@longest {
    if @symbols.get((length, window >> (64 - length))) is some(symbol) { return (symbol, length) }
  }

  fail :unknown_word
}

pub fn plain_read_description(input: [u8], limits: Limits, max_words: Int) -> (Code, Size)
    fails Damaged {
  var reader = bits.reader(input)
  var lengths = read_lengths(edit reader, limits, max_words) catch cursor.Error(_) {
    fail Damaged.truncated
  }

  if lengths.count(length => length > 0) > max_words or reader.align() != 0 {
    fail :bad_description
  }

  lengths.grow_to(limits.alphabet_size, 0)
  (code_with(lengths), reader.bytes_read().size)
}

fn read_lengths(edit reader: bits.Reader, limits: Limits, max_words: Int) -> List<Length> {
  var lengths = List<Length>(), word_count = 0
  size = read_number(edit reader) - 1
  if size == 0 { return lengths }
  if size > limits.alphabet_size { fail Damaged.alphabet_too_large }

  shortest = reader.unsigned(5) + 1
  longest = reader.unsigned(5) + 1
  if longest > limits.max_length { fail Damaged.word_too_long }
  if shortest > longest { fail Damaged.bad_description }

  var token_lengths = List<Length>()
  for _ in 0..3 + longest - shortest { token_lengths.push(reader.unsigned(3)) }
  tokens = Dictionary(code_with(token_lengths))
  while lengths.size < size {
    (kind, token_length) = tokens.find(reader.peek())
    reader.skip(token_length)
    (length, run) = match kind {
      0 => (0, read_number(edit reader))
      1 => (Int(lengths.last() else fail Damaged.bad_description), read_number(edit reader) + 3)
      else => (shortest + Int(kind) - 2, 1)
    }

    if run > size - lengths.size { fail Damaged.bad_description }
    lengths.grow_by(run, length)
    if length > 0 { word_count += run }

    // A repeat that makes too many words is refused at once, before any damage that follows it.
    if kind == 1 and length > 0 and word_count > max_words { fail Damaged.bad_description }
  }

  lengths
}

fn code_with(take lengths: List<Length>) -> Code {
  Code.from_lengths(lengths) catch Oversubscribed(_) { fail Damaged.bad_description }
}

fn read_number(edit reader: bits.Reader) -> Int {
  more_digits = reader.unary()
  if more_digits > 32 { fail Damaged.bad_description }
  (1 << more_digits) + reader.unsigned(more_digits)
}

fn plain_id(preset: Code) -> u32 {
  crc.crc32(0, plain_describe(preset) catch _ { panic("any code can be described") }) | 0x8000_0000
}

// Returns why a stream with these limits can't use the preset, or none if it can.
fn excess_of(preset: Code, limits: Limits) -> Damaged? {
  if preset.lengths.find_last_where(length => length > 0) is some(last)
      and last >= limits.alphabet_size {
    return :alphabet_too_large
  }

  if preset.longest() > limits.max_length { :word_too_long } else { none }
}

pub fn plain_decode<S: Symbol>(input: [u8], limits: Limits, presets: [Code] = []) -> List<S>
    fails Damaged {
  var symbols = List<S>(), code: Dictionary? = none, position = 0
  while plain_block(input, edit position, limits) is some(block) {
    var at = 0
    if block.has_code { code = read_code(block, edit at, limits, presets) }
    symbols.extend(read_words<S>(code else fail :bad_header, block.rest[at..], block.count))
  }

  // The last frame has to have been the end, and not a part of one.
  if leb128.read(input, edit position) != 0 { fail :truncated }
  symbols
}

// What a block's head says, and the bytes after that.
pub data PlainBlock { count: Int, has_code: Bool, rest: List<u8> }

// Moves past the next block, if a whole one is there.
pub fn plain_block(input: [u8], edit position: Int, limits: Limits) -> PlainBlock? fails Damaged {
  var start = position
  size = leb128.read(input, edit start) else {
    if input.size - position < leb128.max_size { return none }
    fail :bad_header
  }

  if i128(size) - 64 > 16 * i128(limits.max_block_size) { fail :block_too_large }
  if size == 0 and start < input.size { fail :trailing_bytes }
  if size == 0 or size > input.size - start { return none }
  block = input[start..start + Int(size)]

  var at = 0
  head = leb128.read(block, edit at) else fail :bad_header
  if head < 2 { fail :bad_header }
  if head / 2 > limits.max_block_size { fail :block_too_large }
  position = start + block.size
  PlainBlock { count: Int(head / 2), has_code: head % 2 == 1, rest: block[at..] }
}

// Reads the last of the blocks, whether the others were read or skipped.
pub fn plain_read_last<S: Symbol>(blocks: [PlainBlock], limits: Limits, presets: [Code]) -> List<S>
    fails Damaged {
  var at = 0
  owner = blocks.last_where(block => block.has_code) else fail :bad_header
  code = read_code(owner, edit at, limits, presets)
  last = blocks[blocks.size - 1]
  read_words<S>(code, last.rest[if last.has_code { at } else { 0 }..], last.count)
}

// Sets `size` to the number of bytes that the code takes.
fn read_code(block: PlainBlock, edit size: Int, limits: Limits, presets: [Code]) -> Dictionary
    fails Damaged {
  if block.rest.size > 0 and block.rest[0] >> 7 == 1 {
    id = block.rest.be32(0) else fail :truncated
    preset = presets.first_where(each => plain_id(each) == id) else fail :unknown_preset(id)
    if excess_of(preset, limits) is some(damage) { fail damage }
    size = 4
    return Dictionary(preset)
  }

  // A block that's too short for its symbols only has a code if that's sound and not too large.
  (fresh, description_size) = plain_read_description(block.rest, limits, block.count) catch damage {
    fail if block.count > 8 * block.rest.size { :truncated } else { damage }
  }

  if fresh.lengths.count(length => length > 0) > 8 * block.rest.size { fail :truncated }
  size = description_size
  Dictionary(fresh)
}

fn read_words<S: Symbol>(code: Dictionary, input: [u8], count: Int) -> List<S> fails Damaged {
  if count > 8 * input.size { fail :truncated }
  var reader = bits.reader(input), starts: List<Int> = [0]
  if count >= 2048 {
    for _ in 1..4 {
      starts.push(reader.unsigned((32 * count).bit_width()) catch _ { fail Damaged.truncated })
      if starts.last() is some(start) and start > 8 * input.size { fail :bad_header }
    }

    if reader.align() != 0 { fail :bad_header }
  }

  words = input[reader.bytes_read().size..]
  if count > 8 * words.size { fail :truncated }

  // The order decides which failure is reported, if there are several. The lanes go side by side
  // for whole rounds. Then the last is finished, and then the others.
  share = count / starts.size
  root_bits = max(11, max(min(code.symbols.size.bit_width(), 16), code.longest.ceil_div(2)))
  side_by_side = share - share % (57 / root_bits)
  var lanes = List.filled(starts.size, List<S>()), ends = copy starts
  for lane in 0..starts.size {
    for _ in 0..side_by_side { lanes[lane].push(read_word<S>(code, words, edit ends[lane])) }
  }

  last = starts.size - 1
  for turn in 0..starts.size {
    lane = (last + turn) % starts.size
    for _ in side_by_side..if lane == last { count - last * share } else { share } {
      lanes[lane].push(read_word<S>(code, words, edit ends[lane]))
    }

    if ends[lane] > 8 * words.size { fail :truncated }
    if lane < last and ends[lane] != starts[lane + 1] { fail :wrong_size }
  }

  if 8 * words.size - ends[last] >= 8 or bits.peek_at(words, ends[last]) != 0 { fail :wrong_size }
  lanes.flatten()
}

fn read_word<S: Symbol>(code: Dictionary, input: [u8], edit position: Int) -> S fails Damaged {
  (number, length) = code.find(bits.peek_at(input, position))
  position += length
  S.from_number(number) else fail :unknown_word
}
