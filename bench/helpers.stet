// What the benchmarks share. Each change here is made together with the one that undoes it, so that
// it can be timed again and again.

import pagetable { PageTable, Permissions, Physical, Virtual, kib }

pub const page = 4 * kib
pub const writable = Permissions { writable: true }

// Up to a gigabyte of small pages, no two of which are contiguous, with no table to spare.
pub fn scattered_process(size: u64) -> PageTable {
  var table = PageTable.new(515)
  for at in u64(0)..size by Int(page) {
    table.map(Virtual(at), Physical(2 * at), page, Permissions { user: true, writable: true })
  }

  table.set_room(table.used_tables())
  table
}

pub fn map_and_undo(edit table: PageTable, at: Virtual, physical: Physical, size: u64) -> Int {
  table.map(at, physical, size, writable)
  table.unmap(at, size)
  table.used_tables()
}

pub fn protect_and_undo(edit table: PageTable, at: Virtual, size: u64) -> Int {
  table.protect(at, size, Permissions {})
  table.protect(at, size, writable)
  table.used_tables()
}
