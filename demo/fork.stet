// README.md shows this program, and tests/readme.tests checks that the two are the same.

import pagetable { PageTable, Permissions, Physical, gib, kib }

const most_tables = 8192  // The kernel chooses this cap on a process's room.
const lower_half: u64 = 1 << 47
const no_writing = Permissions { executable: true, user: true }

pub fn fork(edit tables: List<PageTable>, parent: Int, child: Int) {
  claim never allocates

  tables.edit_two(parent, child, (from, to) => share_pages(edit from, edit to))
}

pub fn share_pages(edit parent: PageTable, edit child: PageTable) {
  // Copy first, so that if that's refused, neither has changed. Limiting a whole half splits no
  // page, so it takes no tables.
  child.copy_from(parent, 0, 0, lower_half, no_writing)
  parent.limit(0, lower_half, no_writing)
}

// Each process has frames of its own for `most_tables`, above all that's mapped, to grow into.
fn new_table(process: Int) -> PageTable {
  PageTable.new(64, Physical(0x2_0000_0000 + u64(process * most_tables) * 4 * kib))
}

fn load_program(edit table: PageTable) {
  table.map(0x40_0000, 0x10_0000, 8 * kib, Permissions { executable: true, user: true })
  table.map(0x4000_0000, 0x1_0000_0000, gib, Permissions { writable: true, user: true })
}

fn main() {
  (parent, child) = (0, 1)
  var tables: List<PageTable> = [new_table(parent), new_table(child)]
  load_program(edit tables[parent])
  fork(edit tables, parent, child)

  // These are the frames that the two now share: 8 KiB at 100000, and 1048576 KiB at 100000000.
  for region in tables[child].regions(0, lower_half) {
    Console.print("{region.size / kib} KiB at {u64(region.physical).hex(1)}")
  }
}
