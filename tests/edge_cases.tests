// Worked cases in which several rules meet, with the exact frames, words and refusals.

import pagetable { PageTable, Permissions, Physical, kib, mib }
import ./fixtures { frames, half, map_code, region, u, upper_half, wu, wxu, xu }

const base = Physical(0x10_0000)

// The second of these needs a table at the start of its range, and frees one at the end.
fn with_two_maps(room: Size) -> PageTable {
  var table = PageTable.new(room, base)
  table.map(0x60_1000, 0x60_1000, 0x1f_f000, wu)
  table.map(0x40_1000, 0x40_1000, 2 * mib, wu)
  table
}

test "a frame that a change only frees further on is left as a gap, if there's another to take" {
  var table = with_two_maps(64)
  expect table.lookup(0x60_0000)?.size == 2 * mib and frames(table) == [0, 1, 2, 4]
  expect table.set_room(4) fails :table_in_the_way(5)
  expect frames(with_two_maps(4)) == [0, 1, 2, 3]
}

test "a table that a large page replaces keeps its old entries" {
  var table = PageTable.new(4, base)
  table.map(0x20_0000, 0x80_1000, 2 * mib, wu)
  table.remap(0x20_0000, 0x80_0000, 2 * mib, wu)
  expect table.used_tables() == 3 and table.read_word(0x10_2008) == 0x8000_0000_0080_0087
  expect table.read_word(0x10_3008) == 0x8000_0000_0080_2007
}

test "a page table can be its own source, but a copy can't overlap its original" {
  var table = PageTable.new(64, base)
  map_code(edit table)
  table.copy_from(table, 0x40_0000, 0x60_0000, 8 * kib, u)
  expect table.used_tables() == 5
  expect table.regions(0, half).list()
    == [region(0x40_0000, 0x10_0000, 8 * kib, xu), region(0x60_0000, 0x10_0000, 8 * kib, u)]
  expect table.copy_from(table, 0x40_0000, 0x40_1000, 8 * kib, u) fails :already_mapped(0x40_1000)
}

test "a copy of the kernel's half stays the kernel's, and leaves a gap when it's unmapped" {
  var source = PageTable.new(7, base), table = PageTable.new(7, base)
  map_code(edit source)
  source.map(upper_half, 0, 2 * mib, Permissions { writable: true })
  table.copy_from(source, upper_half, upper_half, half, wxu)
  table.copy_from(source, 0, 0, half, xu)
  expect table.translate(upper_half + 0x10, :write, :kernel) == 0x10
  expect table.translate(upper_half + 0x10, :read, :user) fails :kernel_only

  table.unmap(upper_half, half)
  expect frames(table) == [0, 3, 4, 5]
  expect table.set_room(4) fails :table_in_the_way(6)
}

test "a limit of no permissions leaves a page mapped, for the kernel to read" {
  var table = PageTable.new(4, base)
  map_code(edit table)
  table.limit(0, half, Permissions {})
  expect table.regions(0, half).list() == [region(0x40_0000, 0x10_0000, 8 * kib, Permissions {})]
  expect table.translate(0x40_0010, :read, :kernel) == 0x10_0010
  expect table.translate(0x40_0010, :execute, :kernel) fails :not_executable
  expect table.translate(0x40_0010, :read, :user) fails :kernel_only
}

test "an empty range may be mapped already, or a hole, but its addresses have to be valid" {
  var table = PageTable.new(4, base)
  map_code(edit table)
  table.map(0x40_0000, 0, 0, wu)
  table.protect(0x50_0000, 0, wu)
  expect table.regions(0, half).list() == [region(0x40_0000, 0x10_0000, 8 * kib, xu)]
  expect frames(table) == [0, 1, 2, 3]
  expect table.map(0x8000_0000_0000, 0, 0, wu) fails :outside_virtual_space
  expect table.map(0, 0x10_0000_0000_0000, 0, wu) fails :outside_physical_space
}
