import system { FakeLog, FakeStdout }

test "the monitor reports the hum at first, and later just the two signals" {
  var stdout = FakeStdout.new()
  code = with Console = edit stdout, Log = FakeLog.new() { main() }
  expect code == 0

  printed = stdout.out.utf8_lossy()
  peaks = printed.lines().filter(line => line.starts_with("  bin ")).map(line => line.cut(':').0)
  expect peaks == ["  bin 30", "  bin 8", "  bin 56"]
}
