// README.md shows this program, and tests/readme.tests checks that the two are the same.

import pagetable { PageTable, Permissions, gib, kib }

const read_only = Permissions { user: true }

fn main() {
  var table = PageTable.new(2, 0x10_0000)
  table.map(0x4000_0000, 0x1_0000_0000, gib, Permissions { writable: true, user: true })

  table.protect(0x4000_1000, 4 * kib, read_only) catch :out_of_tables(short_by) {
    table.set_room(table.used_tables() + table.free_tables() + short_by)
    table.protect(0x4000_1000, 4 * kib, read_only)
  }

  // Give back as many frames as possible.
  table.unmap(0x4000_0000, gib)
  table.set_room(table.used_tables()) catch :table_in_the_way(least_room) {
    table.set_room(least_room)
  }

  Console.print("{table.used_tables()} used, {table.free_tables()} free")  // 1 used, 0 free
}
