// README.md shows this program, and tests/readme.tests checks that the two are the same.

import pagetable { PageTable, Permissions, gib, kib }

const most_tables = 8192
const read_only = Permissions { user: true }

pub fn grow(edit table: PageTable, short_by: Int, _cap: Size) {
  table.set_room(table.used_tables() + table.free_tables() + short_by)
}

fn main() {
  var table = PageTable.new(2, 0x10_0000)
  table.map(0x4000_0000, 0x1_0000_0000, gib, Permissions { writable: true, user: true })

  table.protect(0x4000_1000, 4 * kib, read_only) catch :out_of_tables(short_by) {
    grow(edit table, short_by, most_tables)
    table.protect(0x4000_1000, 4 * kib, read_only)
  }

  // Give back as many frames as possible.
  table.unmap(0x4000_0000, gib)
  table.set_room(table.used_tables()) catch :table_in_the_way(least_room) {
    table.set_room(least_room)
  }

  Console.print("{table.used_tables()} used, {table.free_tables()} free")  // 1 used, 0 free
}
