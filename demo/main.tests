import system { FakeLog, FakeStdout }

test "the heap is split, rejoined and freed" {
  var stdout = FakeStdout.new()
  code = with Console = edit stdout, Log = FakeLog.new() { main() }
  expect code == 0
  expect stdout.out.utf8_lossy() == """
    Mapped 1 GiB. Tables in use: 2
      write 0x40001234 -> 0x100001234, in a page of 1048576 KiB
      execute 0x40001234 faults: the page isn't executable
    Made its first page read-only. Tables in use: 4
      write 0x40000000 faults: the page isn't writable
      write 0x40001234 -> 0x100001234, in a page of 4 KiB
      write 0x40200000 -> 0x100200000, in a page of 2048 KiB
    Couldn't unmap a guard page, as the change needs max_tables to be 1 larger. Tables in use: 4
      read 0x60000000 -> 0x120000000, in a page of 2048 KiB
    Made the first page writable again. Tables in use: 2
      write 0x40000000 -> 0x100000000, in a page of 1048576 KiB
    Unmapped it all. Tables in use: 1
      read 0x40000000 faults: the address isn't mapped

    """
}
