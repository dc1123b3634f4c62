import system { FakeLog, FakeStdout }

test "one write is translated, and the other faults" {
  var stdout = FakeStdout.new()
  code = with Console = edit stdout, Log = FakeLog.new() { main() }
  expect code == 0
  expect stdout.out.utf8_lossy() == "100001234\nthe page isn't writable\n"
}
