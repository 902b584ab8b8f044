import system { FakeLog, FakeStdout }

test "the tour" {
  var stdout = FakeStdout.new()
  code = with Console = edit stdout, Log = FakeLog.new() { main() }
  expect code == 0
  expect stdout.out.utf8_lossy().lines() == [
    "At most 5 bits: 0 10 110 1110 11110 11111 (145 bits in all)",
    "At most 4 bits: 0 10 1100 1101 1110 1111 (152 bits in all)",
    "At most 3 bits: 00 01 100 101 110 111 (174 bits in all)",
    "22 bytes: she sells sea shells",
    "8 bytes: she sees seals sell",
    "24 bytes: a quick brown fox",
    "9 bytes: to be or not to be",
    "12 bytes, and 20 with no preset: she sees seals",
  ]
}
