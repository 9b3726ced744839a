import system { FakeLog, FakeStdout }

test "the demo copies a pointer, explains two bad reads, and exports" {
  var stdout = FakeStdout.new()
  code = with Console = edit stdout, Log = FakeLog.new() { main() }
  expect code == 0
  expect stdout.out.utf8_lossy().lines() == [
    "second.name before the copy: can't use 4 bytes at block2+4: bytes 4 to 7 are unset",
    "second.name after it: pointer(block0+1)",
    "first.name, damaged: can't use 4 bytes at block1+4: byte 6 should be piece 2 of a pointer to "
      + "block0+1, but is the number 0",
    "block2: 0700000000000000",
    "  at 4, fill in block0+1",
    "  at 1, 3 bytes are unset",
    "block0: 68656c6c6f00",
  ]
}
