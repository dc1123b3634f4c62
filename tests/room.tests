// Gives a page table more room or less, after it's made.

import pagetable { PageTable, Permissions, Physical, Virtual, gib, kib, mib }
import ./fixtures { frames, half, map_code, map_heap, map_stack, page, u, wu, xu }

const base = Physical(0x10_0000)

// These small pages take 513 tables.
fn map_unaligned_heap(edit table: PageTable) { table.map(0x4000_0000, 0x1_0000_1000, gib, wu) }

// Every word of the first frames.
fn words(table: PageTable, count: Int) -> List<u64?> {
  List.filled_by(count * 512, i => table.read_word(table.root() + Physical(u64(i) * 8)))
}

test "a change that was short succeeds once that many tables are added, and no sooner" {
  var table = PageTable.new(2, base)
  map_heap(edit table)
  expect table.protect(0x4000_1000, page, u) fails :out_of_tables(2)
  table.set_room(3)
  expect table.protect(0x4000_1000, page, u) fails :out_of_tables(1)
  table.set_room(4)
  table.protect(0x4000_1000, page, u)
  expect table.used_tables() == 4 and table.free_tables() == 0
}

test "growing leaves the tables in their frames, and adds free ones" {
  var table = PageTable.new(4, base)
  table.map(0x20_0000, 0x80_1000, 2 * mib, wu)
  before = words(table, 4)
  table.set_room(1000)
  expect table.used_tables() == 4 and table.free_tables() == 996 and table.root() == 0x10_0000
  expect words(table, 4) == before
  expect table.read_word(0x10_0000) == 0x10_1007
  expect table.read_word(0x10_3008) == 0x8000_0000_0080_2007
  expect table.translate(0x3f_ffff, :write, :user) == 0xa0_0fff
  expect table.read_word(0x4e_7ff8) is not none and table.read_word(0x4e_8000) is none

  map_unaligned_heap(edit table)
  expect table.used_tables() == 517
}

test "the room can be trimmed to the tables in use, and no further" {
  var table = PageTable.new(64, base)
  map_code(edit table)
  expect table.set_room(3) fails :out_of_tables(1)
  expect table.set_room(0) fails :out_of_tables(4)
  expect table.free_tables() == 60

  table.set_room(4)
  expect table.read_word(0x10_3ff8) is not none and table.read_word(0x10_4000) is none
  expect table.translate(0x40_0010, :execute, :user) == 0x10_0010
  expect table.map(0x60_0000, 0, page, wu) fails :out_of_tables(1)
  expect table.map(0x40_2000, 0, page, wu) succeeds
}

test "freed tables can be cut off, and their frames added again" {
  var table = PageTable.new(64, base)
  map_code(edit table)
  table.unmap(0x40_0000, 8 * kib)
  table.set_room(1)
  expect map_code(edit table) fails :out_of_tables(3)
  table.set_room(4)
  expect map_code(edit table) succeeds
}

test "the room can't run past the end of physical memory" {
  var table = PageTable.new(1, 0xf_ffff_ffff_c000)
  expect table.set_room(each(5, 1 << 52, 1 << 56)) fails :outside_physical_space
  expect table.used_tables() == 1 and table.free_tables() == 0
  table.set_room(4)
  expect map_code(edit table) succeeds
}

test "a copy that was short succeeds once that many tables are added" {
  var source = PageTable.new(64, base), table = PageTable.new(1, base)
  map_code(edit source)
  map_heap(edit source)
  map_stack(edit source)
  expect table.copy_from(source, 0, 0, half, xu) fails :out_of_tables(6)

  table.set_room(7)
  table.copy_from(source, 0, 0, half, xu)
  expect table.regions(0, half).count() == 3

  before = words(table, 7)
  table.set_room(7)
  expect words(table, 7) == before
}

// Its four tables are in frames 0, 4, 5 and 6, and the three frames between have been freed.
fn with_gap() -> PageTable {
  var table = PageTable.new(64, base)
  map_stack(edit table)
  map_code(edit table)
  table.unmap(0x7fff_ffff_f000, page)
  table
}

test "asking for the same room leaves even freed tables as they were" {
  var table = with_gap()
  before = words(table, 65)
  table.set_room(64)
  expect words(table, 65) == before
}

test "a table in use is neither cut off nor moved" {
  var table = with_gap()
  before = words(table, 65)
  expect table.set_room(each(3, 4, 5, 6)) fails :table_in_the_way(7)
  expect table.free_tables() == 60 and words(table, 65) == before

  table.set_room(7)
  expect table.used_tables() == 4 and table.free_tables() == 3
  after = words(table, 7)
  expect after[..512] == before[..512] and after[4 * 512..] == before[4 * 512..7 * 512]
  expect table.translate(0x40_0010, :execute, :user) == 0x10_0010

  map_stack(edit table)
  expect table.free_tables() == 0
}

test "above a gap, every room that's too small is refused with the least that works" {
  var table = PageTable.new(1000, base)
  map_unaligned_heap(edit table)
  map_code(edit table)
  table.unmap(0x4000_0000, gib)
  expect frames(table) == [0, 1, 515, 516]

  before = words(table, 517)
  expect table.set_room(each(0, 3, 4, 516)) fails :table_in_the_way(517)
  expect table.free_tables() == 996 and words(table, 517) == before

  table.set_room(517)
  table.map(0x60_0000, 0x90_0000, page, wu)
  expect frames(table) == [0, 1, 515, 516, 2]
}

test "a copy into a new page table closes the gaps" {
  source = with_gap()
  var table = PageTable.new(source.used_tables(), base)
  expect table.copy_from(source, 0, 0, half, xu) succeeds
}

test "after an exec, new tables take the first frames, whichever change makes them" {
  var table = PageTable.new(1000, base)
  map_unaligned_heap(edit table)
  table.unmap(0x4000_0000, gib)
  match each(0..3) {
    0 => map_code(edit table)
    1 => {
      var source = PageTable.new(4, 0x100_0000)
      map_code(edit source)
      table.copy_from(source, 0, 0, half, xu)
    }
    else => {
      map_heap(edit table)
      table.protect(0x4000_1000, page, u)
    }
  }

  expect frames(table) == [0, 1, 2, 3]
  expect table.set_room(4) succeeds
}

test "a new table takes the lowest free frame, and not the one that was freed last" {
  var table = PageTable.new(64, base)
  for i in u64(1)..=4 { table.map(Virtual(i * 2 * mib), 0x90_0000, page, wu) }
  expect frames(table) == [0, 1, 2, 3, 4, 5, 6]
  table.unmap(0x20_0000, page)
  table.unmap(0x60_0000, page)
  table.map(0xa0_0000, 0x90_0000, page, wu)
  expect frames(table) == [0, 1, 2, 4, 6, 3]

  table.unmap(0x80_0000, page)
  expect table.set_room(5) succeeds
}

test "a freed table keeps its old links, though a frame that it linked to is used again" {
  var table = PageTable.new(64, base)
  table.map(0, 0x1000, 2 * mib, wu)
  for at in [2 * mib, gib] { table.map(Virtual(at), 0, page, wu) }
  table.unmap(Virtual(2 * mib), page)
  table.map(Virtual(gib + 2 * mib), 0, page, wu)
  expect frames(table) == [0, 1, 2, 3, 5, 6, 4]

  // Frame 4 is then taken by a short table, and the first short one is written out in full.
  table.unmap(Virtual(gib), gib)
  table.map(Virtual(2 * mib), 0x1000, 2 * mib, wu)
  table.protect(0, page, u)
  expect frames(table) == [0, 1, 2, 3, 4]
  expect table.read_word(0x10_5000) == 0x10_6007 and table.read_word(0x10_5008) == 0x10_4007
}

test "the room may grow over a frame that a user can write, and a table may then take it" {
  var table = PageTable.new(4, base)
  table.map(0x40_0000, 0x10_4000, page, wu)
  expect table.set_room(5) succeeds

  table.map(0x60_0000, 0x90_0000, page, Permissions {})
  expect table.read_word(table.translate(0x40_0000, :write, :user)) == 0x8000_0000_0090_0001
}
