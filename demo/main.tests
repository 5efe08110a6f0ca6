import system { FakeLog, FakeStdout }

test "the commuter's week shows a refund, and ends on two passes" {
  var stdout = FakeStdout.new()
  code = with Console = edit stdout, Log = FakeLog.new() { main() }
  expect code == 0

  printed = stdout.out.utf8_lossy()
  expect printed.contains("Mon 08:00 inner      2.80       -1.40  Inner day\n")
  expect printed.ends_with("Inner week, Anywhere 24 hours\nPaid 41.80, against 54.00 in singles.\n")
}
