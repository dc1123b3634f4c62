// README.md shows this program, and tests/readme.tests checks that the two are the same.

import pagetable { PageTable, Permissions, Refusal, gib, kib }

const most_tables = 8192  // The kernel chooses this cap on a process's room.
const read_only = Permissions { user: true }

// Makes room for a change that was short, or passes its refusal on if it can't fit within the cap.
pub fn grow(edit table: PageTable, short_by: Int, cap: Size) fails Refusal {
  room = table.used_tables() + table.free_tables()
  if short_by > cap - room { fail :out_of_tables(short_by) }

  // Setting the room copies every table, so at least double it, as far as the cap allows.
  table.set_room(min(room + max(room, short_by), cap))
}

fn main() {
  // The frames for `most_tables` from this base on are above all that's mapped, and kept for it.
  var table = PageTable.new(2, 0x2_0000_0000)
  table.map(0x4000_0000, 0x1_0000_0000, gib, Permissions { writable: true, user: true })

  table.protect(0x4000_1000, 4 * kib, read_only) catch :out_of_tables(short_by) {
    grow(edit table, short_by, most_tables)
    table.protect(0x4000_1000, 4 * kib, read_only)
  }

  // Give back as many frames as possible.
  table.unmap(0x4000_0000, gib)
  table.set_room(table.used_tables()) catch :table_in_the_way(least_room) {
    table.set_room(least_room)
  }

  Console.print("{table.used_tables()} used, {table.free_tables()} free")  // 1 used, 0 free
}
