import system { FakeLog, FakeStdout }

test "the room is grown, and trimmed to the root" {
  var stdout = FakeStdout.new()
  code = with Console = edit stdout, Log = FakeLog.new() { main() }
  expect code == 0
  expect stdout.out.utf8_lossy() == "1 used, 0 free\n"
}
