// What the scripts in this folder share. It has no `main`, so it isn't run as one of them.

import pagetable { PageTable, Permissions, Physical, Refusal, Virtual, kib }
import ../demo/room { grow }

pub const page = 4 * kib
pub const half: u64 = 1 << 47

pub fn ensure(condition: Bool, what: Str) {
  if not condition { panic("expected that {what}") }
}

// Maps the first `size` bytes one small page at a time, each to twice its own address, so that no
// two are contiguous. The room grows as README.md shows, up to the cap.
pub fn map_scattered_pages(edit table: PageTable, size: u64, permissions: Permissions, cap: Size)
    fails Refusal {
  for at in u64(0)..size by Int(page) {
    table.map(Virtual(at), Physical(2 * at), page, permissions) catch :out_of_tables(short_by) {
      grow(edit table, short_by, cap)
      table.map(Virtual(at), Physical(2 * at), page, permissions)
    }
  }
}
