import system { FakeLog, FakeStdout }

test "the child shares the parent's code and heap" {
  var stdout = FakeStdout.new()
  code = with Console = edit stdout, Log = FakeLog.new() { main() }
  expect code == 0
  expect stdout.out.utf8_lossy() == "8 KiB at 100000\n1048576 KiB at 100000000\n"
}

test "a fork that's refused leaves the parent able to write" {
  var tables: List<PageTable> = [PageTable.new(1), new_table(1)]
  load_program(edit tables[1])
  expect fork(edit tables, 1, 0) fails :out_of_tables(3)
  expect tables[1].translate(0x4000_0000, :write, :user) succeeds

  tables[0].set_room(4)
  fork(edit tables, 1, 0)
  expect tables[each(0, 1)].translate(0x4000_0000, :write, :user) fails :not_writable
}

test "growing the parent doesn't reach the child's root" {
  var parent = new_table(0)
  parent.set_room(65)
  expect parent.read_word(new_table(1).root()) is none
}

// Whether a table could ever be in this stretch of physical memory, if the room grew to the cap.
fn may_grow_into(table: PageTable, start: Physical, size: u64) -> Bool {
  u64(table.root()) < u64(start) + size and u64(start) < u64(table.root()) + most_tables * 4096
}

test "up to the cap, no process's tables reach another's, or a mapped page" (one: u8, other: u8) {
  table = new_table(one)
  var neighbor = new_table(other)
  load_program(edit neighbor)
  expect one == other or not may_grow_into(table, neighbor.root(), most_tables * 4096)
  for region in neighbor.regions(0, lower_half) {
    expect not may_grow_into(table, region.physical, region.size)
  }
}
