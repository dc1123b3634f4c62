import pagetable { Physical, Refusal, Virtual }
import system { FakeLog, FakeStdout }

test "the room is grown, and trimmed to the root" {
  var stdout = FakeStdout.new()
  code = with Console = edit stdout, Log = FakeLog.new() { main() }
  expect code == 0
  expect stdout.out.utf8_lossy() == "1 used, 0 free\n"
}

fn map_growing(edit table: PageTable, virtual: Virtual, physical: Physical, size: u64, cap: Size) {
  table.map(virtual, physical, size, read_only) catch :out_of_tables(short_by) {
    grow(edit table, short_by, cap)
    table.map(virtual, physical, size, read_only)
  }
}

test "a request that's far past the cap is refused, and the program goes on" {
  var table = PageTable.new(1, 0x10_0000)
  expect map_growing(edit table, 0, 0x1000, 1 << 47, 8192) fails :out_of_tables(67_240_192)
  expect table.regions(0, 1 << 47).count() == 0 and table.free_tables() == 0

  map_growing(edit table, 0x40_0000, 0x10_0000, 8 * kib, 8192)
  expect table.translate(0x40_1000, :read, :user) == 0x10_1000
}

type Count = Int where 1 <= it <= 300

// Shortages of one table are the most that can be repeated, so they follow the drawn ones.
test "any shortages are met within the cap, by few copies, or else passed on" (
  start: Count,
  cap: Count,
  drawn: List<Count>,
) {
  var table = PageTable.new(start), room: Int = start, copied = 0
  for short_by in drawn.map(it => Int(it)) + List.filled(300, 1) {
    if room + short_by > cap {
      expect grow(edit table, short_by, cap) fails (Refusal.out_of_tables(short_by))
      expect table.free_tables() + 1 == room
      continue
    }

    grow(edit table, short_by, cap)
    needed = room + short_by
    copied += room
    room = table.free_tables() + 1
    expect needed <= room <= min(cap, 2 * needed)

    // A shortage comes when the room is full, and `set_room` then copies all of it.
    expect copied <= 2 * room
  }
}
