import system { FakeLog, FakeStdout }

test "the child shares the parent's code and heap" {
  var stdout = FakeStdout.new()
  code = with Console = edit stdout, Log = FakeLog.new() { main() }
  expect code == 0
  expect stdout.out.utf8_lossy() == "8 KiB at 100000\n1048576 KiB at 100000000\n"
}

test "growing the parent doesn't reach the child's root" {
  var parent = new_table(0)
  parent.set_room(65)
  expect parent.read_word(new_table(1).root()) is none
}
