// Runs calls under a limit on their memory, which a plain test can't do at these sizes. A
// limit counts memory that's only reserved, and keeps a call on one core.

import prefixcode { AlphabetSize, Code, Decoder, Encoder, Length, Limits, Preset, Presets, Symbol }
import random
import runtime
import tasks

const mb = 1 << 20
const widest = Limits { alphabet_size: 1 << 32, max_length: 32 }

fn fits_in<E: Copy>(memory: Int, work: concurrent fn() fails E) -> Bool fails E {
  tasks.isolated(limits: tasks.Limits { memory }, work) catch tasks.StopReport(report) {
    if report.reason is not :memory { panic("the work was stopped: {report}") }
    return false
  }

  true
}

// Returns the least memory that the work needs, to within 2 MB. Each try that's stopped is logged.
fn memory_for<E: Copy>(work: concurrent fn() fails E) -> Int fails E {
  steps = (512).partition_point(step => not fits_in(2 * mb * (step + 1), work))
  2 * mb * (steps + 1)
}

fn decode_whole(stream: [u8], limits: Limits, expected: [u32]) {
  if prefixcode.decode<u32>(stream, limits) != expected { panic("the symbols came back changed") }
}

fn decode_pushed(stream: [u8], limits: Limits, expected: [u32]) {
  var decoder = Decoder<u32>.new(limits), done = 0
  decoder.push(stream)
  while decoder.next() is some(block) {
    if block != expected[done..][..block.size] { panic("a block came back changed") }
    done += block.size
  }

  decoder.finish()
  if done != expected.size { panic("some symbols were lost") }
}

fn one_far_id() {
  var symbols = List.filled_by(1_300_000, i => u32(i % 80_000))
  symbols[0] = u32.max_value()
  stream = prefixcode.encode(symbols, widest, symbols.size)
  if stream.size != 2_657_910 { panic("the stream with one far id changed") }
  decode_whole(stream, widest, symbols)
  if not fits_in(32 * mb, () => decode_whole(stream, widest, symbols))
      or not fits_in(32 * mb, () => decode_pushed(stream, widest, symbols)) {
    panic("one far id made a decoder run out of memory")
  }
}

fn few_far_ids(alphabet_size: AlphabetSize) {
  symbols = List.filled_by(4_194_304, i => u32(i % 256 * 524_288))
  is_done = fits_in(256 * mb, () => {
    stream = prefixcode.encode(symbols, Limits { ..widest, alphabet_size }, symbols.size)
    if stream.size != 4_195_577 { panic("the stream of far-apart ids changed") }
  })

  if not is_done { panic("far-apart ids made an encoder run out of memory") }
}

// The same symbols twice: with their ids numbered from 0, and spread apart.
type Pair { dense: List<u32>, spread: List<u32>, id_count: Size, block_size: Int }

// Draws one or two blocks, whose highest id is spread to about `reach` times the size of a block.
fn drawn_pair(edit rng: random.Rng, reach: Int) -> Pair {
  block_size = 500_000 + rng.below(1_000_000)
  id_count = 2 + rng.below(block_size >> (4 * rng.below(4)))
  dense = List.filled_by(block_size * (1 + rng.below(2)), _ => u32(rng.below(id_count)))

  // The ids are evenly spaced, or in clumps, or all together but for the last.
  clump = [1, 5, id_count - 1][rng.below(3)]
  gap = (min(reach * block_size, 1 << 32) - id_count) / max((id_count - 1) / clump, 1)
  Pair { spread: dense.map(id => u32(id + id / clump * gap)), dense, id_count, block_size }
}

// The most memory that spreading ids apart may add, on one core.
fn Pair.allowance(self) -> Int { 32 * @block_size + 32 * mb }

fn Pair.compare_decoding<E: Copy>(self, decode: concurrent fn([u8], Limits, [u32]) fails E) {
  dense = prefixcode.encode(@dense, widest, @block_size)
  spread = prefixcode.encode(@spread, widest, @block_size)
  needed = memory_for(() => decode(dense, widest, @dense))
  if not fits_in(needed + @allowance(), () => decode(spread, widest, @spread)) {
    panic("spreading {@id_count} ids apart took a decoder too much memory")
  }
}

fn Pair.compare_encoding<E: Copy>(self, encode: concurrent fn([u32], Limits, Int) fails E) {
  needed = memory_for(() => encode(@dense, tightest_for(@dense), @block_size))
  @check_encoding(needed, encode)
}

// `needed` is the memory that the dense ids take.
fn Pair.check_encoding<E: Copy>(
  self,
  needed: Int,
  encode: concurrent fn([u32], Limits, Int) fails E,
) {
  for limits in [tightest_for(@spread), widest] {
    if not fits_in(needed + @allowance(), () => encode(@spread, limits, @block_size)) {
      panic("spreading {@id_count} ids apart took an encoder too much memory")
    }
  }
}

fn tightest_for(symbols: [u32]) -> Limits {
  Limits { ..widest, alphabet_size: Int(symbols.max() else 0) + 1 }
}

fn encode_whole(symbols: [u32], limits: Limits, block_size: Int) {
  _ = prefixcode.encode(symbols, limits, block_size)
}

fn encode_by_block(symbols: [u32], limits: Limits, block_size: Int) {
  var encoder = Encoder(limits)
  for block in symbols.chunks(block_size) { _ = encoder.block(block) }
}

fn spread_ids() {
  var rng = random.new(1)
  for reach in [2, 3, 4, 8, 16, 31, 33, 100, 10_000] {
    pair = drawn_pair(edit rng, reach)
    pair.compare_decoding(decode_whole)
    pair.compare_decoding(decode_pushed)
    pair.compare_encoding(encode_whole)
    pair.compare_encoding(encode_by_block)
  }
}

// The worst case for an Encoder: no id comes twice, so it holds one large code as it makes the
// next.
fn distinct_ids() {
  count = 3_000_000
  dense = List.filled_by(2 * count, i => u32(i))
  needed = memory_for(() => encode_by_block(dense, tightest_for(dense), count))
  for gap in [1, 2, 15, 700] {
    spread = dense.map(id => u32(id * gap + id / 8))
    pair = Pair { dense: copy dense, spread, id_count: dense.size, block_size: count }
    pair.check_encoding(needed, encode_by_block)
  }
}

// A prepared preset keeps its words as an Encoder does for a block with that many symbols.
fn spread_preset() {
  count = 500_000
  list = [1, 30].map(gap => {
    Preset(Code.from_lengths(List.filled_by(count * gap, id => Length(20 * Int(id % gap == 0)))))
  })

  needed = memory_for(() => { _ = Presets(list[..1], widest) })
  if not fits_in(needed + 32 * count + 32 * mb, () => { _ = Presets(list[1..], widest) }) {
    panic("spreading a preset's ids apart took too much memory")
  }
}

fn alternating(count: Size, first: Int) -> List<u8> {
  List.filled_by(count, i => u8((i + first) % 2))
}

fn kept_streams() {
  is_done = fits_in(256 * mb, () => {
    streams = List.filled_by(100, k => prefixcode.encode(alternating(5_000_000, k)))
    if streams.sum(stream => stream.size) != 62_608_100 { panic("the kept streams changed") }
  })

  if not is_done { panic("keeping streams took too much memory") }
}

fn long_input() {
  is_done = fits_in(160 * mb, () => {
    stream = prefixcode.encode(alternating(100_000_000, 0))
    if stream.size != 12_521_367 { panic("the long input's stream changed") }
  })

  if not is_done { panic("encoding a long input took too much memory") }
}

// Draws bytes that take one bit each, apart from some noise that takes eight. That's nowhere, at
// the start, at the end, in every 16th block or everywhere.
fn drawn_bytes(edit rng: random.Rng, count: Size, shape: Int) -> List<u8> {
  List.filled_by(count, i => {
    is_noise = match shape {
      0 => false
      1 => i < count / 8
      2 => i > count - count / 8
      3 => i / 65_536 % 16 == 0
      else => true
    }

    u8(rng.next() & if is_noise { 255 } else { 1 })
  })
}

fn memory_left() -> Int {
  runtime.read(:memory_left) else panic("the work has a limit")
}

// Checks what it takes to write a stream, and what that then holds.
fn check_stream<E: Copy>(write: concurrent fn() -> List<u8> fails E) fails E {
  size = write().size

  // The runtime counts in steps of a few KB, so a short stream is measured over several copies.
  copies = 1 + min(mb / size, 20)
  is_done = fits_in(3 * size + 12 * mb, () => {
    before = memory_left()
    streams = List.filled_by(copies, _ => write())
    if before - memory_left() > streams.sum(stream => 2 * stream.size + 4096) {
      panic("a stream holds over twice its size")
    }
  })

  if not is_done {
    panic("writing a stream took far more memory than it has bytes")
  }
}

fn check_streams<S: Symbol>(symbols: [S], limits: Limits, block_size: Int) {
  check_stream(() => prefixcode.encode(symbols, limits, block_size))
  check_stream(() => {
    var encoder = Encoder(limits)
    encoder.block(symbols)
  })
}

fn drawn_streams() {
  var rng = random.new(2)
  for most in [1000, 130_000, 8_000_000, 48_000_000] {
    for shape in 0..5 {
      bytes = drawn_bytes(edit rng, most / 2 + rng.below(most / 2), shape)
      check_streams(bytes, Limits {}, 65_536)
      check_streams(bytes, Limits { alphabet_size: 65_536 }, 2000 << rng.below(12))
      check_streams(bytes.map(byte => u32(byte)), widest, 1 << 20)
    }
  }
}

// Each block has two bytes of its own, so a sample that spans two blocks takes nearly twice the
// bits.
fn misleading_samples() {
  bytes = List.filled_by(48_000_000, i => u8(i / 16_384 % 128 * 2 + i % 2))
  check_stream(() => prefixcode.encode(bytes, block_size: 16_384))
}

fn main() {
  drawn_streams()
  misleading_samples()
  kept_streams()
  long_input()
  spread_ids()
  distinct_ids()
  spread_preset()
  one_far_id()
  few_far_ids(1 << 32)
  few_far_ids(1 << 27)
}
