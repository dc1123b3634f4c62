// README.md shows this program, and tests/readme.tests checks that the two are the same.

import pagetable { PageTable, Permissions, Physical, Virtual, gib, kib }

fn main() {
  var table = PageTable.new(64)  // It has room for 64 tables.

  // Map a gigabyte that a user may write, and then make its first page read-only.
  heap = Virtual(0x4000_0000)
  table.map(heap, Physical(0x1_0000_0000), gib, Permissions { writable: true, user: true })
  table.protect(heap, 4 * kib, Permissions { user: true })

  physical = table.translate(heap + 0x1234, :write, :user)
  Console.print(u64(physical).hex(1))  // 100001234

  _ = table.translate(heap, :write, :user) catch fault {
    Console.print("{fault}")  // the page isn't writable
  }
}
