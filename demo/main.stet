// Gives a process a gigabyte of heap, and shows what happens to the tables as parts of it change.

import pagetable { Access, PageTable, Permissions, Physical, Virtual, gib, kib, mib }

const heap = Virtual(0x4000_0000)
const read_only = Permissions { user: true }
const read_write = Permissions { user: true, writable: true }

fn main() {
  var table = PageTable.new(4)

  table.map(heap, Physical(0x1_0000_0000), gib, read_write)
  report(table, "Mapped 1 GiB")
  touch(table, heap + 0x1234, :write)
  touch(table, heap + 0x1234, :execute)

  table.protect(heap, 4 * kib, read_only)
  report(table, "Made its first page read-only")
  touch(table, heap, :write)
  touch(table, heap + 0x1234, :write)
  touch(table, heap + 0x20_0000, :write)

  // This would split a second 2 MiB page, and all four tables are in use.
  guard = heap + Virtual(512 * mib)
  table.unmap(guard, 4 * kib) catch refusal {
    report(table, "Couldn't unmap a guard page, as {refusal}")
  }

  touch(table, guard, :read)

  table.protect(heap, 4 * kib, read_write)
  report(table, "Made the first page writable again")
  touch(table, heap, :write)

  table.unmap(heap, gib)
  report(table, "Unmapped it all")
  touch(table, heap, :read)
}

fn report(table: PageTable, what: Str) {
  Console.print("{what}. Tables in use: {table.used_tables()}")
}

fn touch(table: PageTable, at: Virtual, access: Access) {
  attempt = "  {access} 0x{u64(at).hex(1)}"
  physical = table.translate(at, access, :user) catch fault {
    Console.print("{attempt} faults: {fault}")
    return
  }

  page = table.lookup(at) else panic("an address that translates is mapped")
  Console.print("{attempt} -> 0x{u64(physical).hex(1)}, in a page of {page.size / kib} KiB")
}
