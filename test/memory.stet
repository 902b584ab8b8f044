// Runs calls under a limit on their memory, which a plain test can't do at these sizes.

import prefixcode { Decoder, Limits }
import tasks

const mb = 1 << 20
const wide = Limits { alphabet_size: 1 << 32, max_length: 32 }

fn fits_in<E: Copy>(memory: Int, work: concurrent fn() fails E) -> Bool fails E {
  tasks.isolated(limits: tasks.Limits { memory }, work) catch tasks.StopReport(report) {
    if report.reason is not :memory { panic("the work was stopped: {report}") }
    return false
  }

  true
}

fn decode_whole(stream: [u8], limits: Limits, expected: [u32]) {
  if prefixcode.decode<u32>(stream, limits) != expected { panic("the symbols came back changed") }
}

fn decode_pushed(stream: [u8], limits: Limits, expected: [u32]) {
  var decoder = Decoder<u32>.new(limits), done = 0
  decoder.push(stream)
  while decoder.next() is some(block) {
    if block != expected[done..][..block.size] { panic("a block came back changed") }
    done += block.size
  }

  decoder.finish()
  if done != expected.size { panic("some symbols were lost") }
}

fn one_far_id() {
  var symbols = List.filled_by(1_300_000, i => u32(i % 80_000))
  symbols[0] = u32.max_value()
  stream = prefixcode.encode(symbols, wide, symbols.size)
  if stream.size != 2_657_910 { panic("the stream with one far id changed") }
  if not fits_in(32 * mb, () => decode_whole(stream, wide, symbols))
      or not fits_in(32 * mb, () => decode_pushed(stream, wide, symbols)) {
    panic("one far id made a decoder run out of memory")
  }
}

fn main() { one_far_id() }
