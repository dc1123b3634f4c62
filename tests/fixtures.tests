// The sizes, the permissions and the parts of a process that the tests of worked cases share.

import pagetable { PageTable, Permissions, Physical, Region, Virtual, gib, kib }
import ./processor { read_tree }

// These are in bytes.
pub const page = 4 * kib
pub const half: u64 = 1 << 47

pub const upper_half = Virtual(0xffff_8000_0000_0000)

// Each is named for what it allows: w is writable, x is executable and u is user.
pub const u = Permissions { user: true }
pub const wu = Permissions { writable: true, user: true }
pub const xu = Permissions { executable: true, user: true }
pub const wxu = Permissions { writable: true, executable: true, user: true }

pub fn map_code(edit table: PageTable) { table.map(0x40_0000, 0x10_0000, 8 * kib, xu) }

// Its first gigabyte is one page.
pub fn map_heap(edit table: PageTable, size: u64 = gib) {
  table.map(0x4000_0000, 0x1_0000_0000, size, wu)
}

pub fn map_stack(edit table: PageTable) { table.map(0x7fff_ffff_f000, 0x20_0000, page, wu) }

pub fn region(virtual: Virtual, physical: Physical, size: u64, permissions: Permissions) -> Region {
  Region { virtual, physical, size, permissions }
}

// The frames of the tables in use, counted from the root's. Each comes before those it links to.
pub fn frames(table: PageTable) -> List<Int> {
  read_tree(table).tables.keys().map(at => Int((at - u64(table.root())) / page))
}
