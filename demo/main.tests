import system { FakeLog, FakeStdout }

test "the proposed format is narrower than binary16, and closer" {
  var stdout = FakeStdout.new()
  code = with Console = edit stdout, Log = FakeLog.new() { main() }
  expect code == 0
  printed = stdout.out.utf8_lossy()
  expect printed.contains("2880 bytes, and off by up to 0.250")
  expect printed.contains("0 exact, 0 rounded, 0 vanished, 1440 overflowed")
  expect printed.contains("2340 bytes, and off by up to 0.062")
  expect printed.ends_with("At noon it was 993.362, which was stored as 993.375.\n")
}
