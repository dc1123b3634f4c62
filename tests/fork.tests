// Lists, limits and copies ranges, as a kernel does to fork a process.

import pagetable { PageTable, Permissions, Physical, Region, Virtual, gib, kib, mib }
import ./fixtures { half, map_code, map_heap, map_stack, page, region, u, upper_half, wu, wxu, xu }

fn process() -> PageTable {
  var table = PageTable.new(64)
  map_code(edit table)
  table.map(0x40_2000, 0x10_2000, page, wu)
  map_heap(edit table, gib + page)
  map_stack(edit table)
  table
}

// The process's regions, with these permissions for all but its code.
fn process_regions(others: Permissions) -> List<Region> {
  [
    region(0x40_0000, 0x10_0000, 8 * kib, xu),
    region(0x40_2000, 0x10_2000, page, others),
    region(0x4000_0000, 0x1_0000_0000, gib + page, others),
    region(0x7fff_ffff_f000, 0x20_0000, page, others),
  ]
}

fn with_gigabyte(max_tables: Size) -> PageTable {
  var table = PageTable.new(max_tables)
  map_heap(edit table)
  table
}

fn is_one_gigabyte(table: PageTable, virtual: Virtual, permissions: Permissions) -> Bool {
  table.used_tables() == 2
    and table.lookup(virtual)
      == pagetable.Mapping { virtual, physical: 0x1_0000_0000, size: gib, permissions }
}

test "a limit write-protects a process, and passes over its holes" {
  var table = process()
  table.limit(0, half, xu)
  expect table.used_tables() == 9 and table.regions(0, half).list() == process_regions(u)
  expect table.translate(0x4000_0000, :write, :user) fails :not_writable
  expect table.translate(0x40_0010, :execute, :user) == 0x10_0010
  expect table.translate(0x40_2000, :execute, :user) fails :not_executable
  expect table.translate(0x40_3000, :read, :kernel) fails :not_present
}

test "a limit keeps just the permissions that both have" (had: Permissions, limit: Permissions) {
  var table = PageTable.new(4)
  table.map(upper_half, Physical(gib), each(page, 2 * mib, gib), had)
  table.limit(upper_half, gib, limit)
  expect table.lookup(upper_half)?.permissions == Permissions {
    writable: had.writable and limit.writable,
    executable: had.executable and limit.executable,
    user: had.user and limit.user,
  }
}

test "a limit rejoins pages that become alike" {
  var table = with_gigabyte(4)
  table.protect(0x4000_1000, page, u)
  table.limit(0, half, u)
  expect is_one_gigabyte(table, 0x4000_0000, u)
}

test "a limit only splits a page that it alters" {
  var table = with_gigabyte(2)
  table.limit(0x4000_0000, page, wxu)
  expect is_one_gigabyte(table, 0x4000_0000, wu)
  expect table.limit(0x4000_0000, page, u) fails :out_of_tables(2)
  expect is_one_gigabyte(table, 0x4000_0000, wu)
}

test "a limit can use a table that it only frees further on" {
  var table = PageTable.new(4)
  table.map(0, 0x1_0000_0000, 4 * mib, wu)
  table.protect(0x20_1000, page, u)
  expect table.free_tables() == 0

  table.limit(0x1f_f000, 0x20_1000, u)
  expect table.lookup(0x20_0000)?.size == 2 * mib
  expect table.regions(0, half).list()
    == [region(0, 0x1_0000_0000, 0x1f_f000, wu), region(0x1f_f000, 0x1_001f_f000, 0x20_1000, u)]
}

test "a limit checks its range, and an empty one does nothing" {
  var table = with_gigabyte(2)
  expect table.limit(0x800, each(0, page), u) fails :misaligned
  expect table.limit(0, page + 1, u) fails :misaligned
  expect table.limit(0, half + page, u) fails :outside_virtual_space
  expect table.limit(Virtual(half), 0, u) fails :outside_virtual_space
  table.limit(0x4000_0000, 0, u)
  expect is_one_gigabyte(table, 0x4000_0000, wu)
}

test "a listing gives the longest regions, cut at the ends of its range" {
  table = process()
  expect table.regions(0, half).list() == process_regions(wu)
  expect table.regions(0x7fff_f000, 12 * kib).list()
    == [region(0x7fff_f000, 0x1_3fff_f000, 8 * kib, wu)]
  expect table.regions(0x4000_1000, page).list() == [region(0x4000_1000, 0x1_0000_1000, page, wu)]
  expect table.regions(0x50_0000, mib).count() == 0
}

test "a listing gives one region at a time, so it can be stopped early" {
  table = process()
  var regions = table.regions(0, half)
  expect regions.next() == process_regions(wu)[0]
  expect regions.next() == process_regions(wu)[1]
}

test "a listing checks its range, and an empty one lists nothing" {
  table = process()
  expect table.regions(0x800, each(0, page)) fails :misaligned
  expect table.regions(0, page + 1) fails :misaligned
  expect table.regions(0, half + page) fails :outside_virtual_space
  expect table.regions(Virtual(half), 0) fails :outside_virtual_space
  expect table.regions(0x40_0000, 0).count() == 0
}

test "a listing reaches the last byte of the address space" {
  var table = PageTable.new(257)
  table.map(upper_half, 0, half, u)
  expect table.regions(upper_half, half).list() == [region(upper_half, 0, half, u)]
  expect table.regions(0, half).count() == 0
}

test "a region ends where physical memory does" {
  size = each(page, mib, 2 * mib, gib)
  last = Physical((1 << 52) - size)
  var table = PageTable.new(4)
  table.map(0, last, size, u)
  table.map(Virtual(size), 0, size, u)
  expect table.regions(0, half).list()
    == [region(0, last, size, u), region(Virtual(size), 0, size, u)]
}

test "a fork leaves both processes with the same pages, and neither able to write" {
  var parent = process(), child = PageTable.new(9, 0x7000)
  child.copy_from(parent, 0, 0, half, xu)
  expect parent.regions(0, half).list() == process_regions(wu)

  parent.limit(0, half, xu)
  for table in [parent, child] {
    expect table.used_tables() == 9 and table.regions(0, half).list() == process_regions(u)
    expect table.translate(0x4000_0000, :write, :user) fails :not_writable
    expect table.translate(0x40_0010, :execute, :user) == 0x10_0010
    expect table.translate(0x40_2000, :execute, :user) fails :not_executable
  }

  child.unmap(0, half)
  expect parent.regions(0, half).list() == process_regions(u)
}

test "a later change to the source doesn't show in its copy" {
  var source = process(), table = PageTable.new(9)
  table.copy_from(source, 0, 0, half, wxu)
  source.unmap(0, half)
  expect table.regions(0, half).list() == process_regions(wu)
}

test "a copy that doesn't fit leaves the table empty" {
  var table = PageTable.new(8)
  expect table.copy_from(process(), 0, 0, half, xu) fails :out_of_tables(1)
  expect table.used_tables() == 1 and table.regions(0, half).count() == 0
}

test "a copy is refused if anything is mapped here, even where the source has a hole" {
  var table = PageTable.new(64)
  table.map(0x50_0000, 0, page, wu)
  expect table.copy_from(process(), 0, 0, half, xu) fails :already_mapped(0x50_0000)
  expect table.regions(0, half).list() == [region(0x50_0000, 0, page, wu)]
}

test "a copy can go to the other half, and come back" {
  var table = PageTable.new(64), back = PageTable.new(2)
  top = Virtual(0xffff_ffff_c000_0000)
  table.copy_from(process(), 0x4000_0000, top, gib, wxu)
  expect is_one_gigabyte(table, top, wu)
  expect table.regions(upper_half, half).list() == [region(top, 0x1_0000_0000, gib, wu)]

  back.copy_from(table, top, 0, gib, wxu)
  expect is_one_gigabyte(back, 0, wu)
}

test "a large page arrives as smaller ones where it isn't aligned" {
  var table = PageTable.new(64)
  expect table.copy_from(process(), 0x4000_0000, 0x4000_1000, gib, wxu) fails :out_of_tables(453)

  table.copy_from(process(), 0x4000_0000, 0x4020_0000, gib, wxu)
  expect table.used_tables() == 4
  expect table.lookup(0x4020_0000 + Virtual(each(0, gib - 1)))?.size == 2 * mib
}

test "pages that a copy's limit makes alike are joined, and take no tables" {
  var source = with_gigabyte(4), table = PageTable.new(2)
  source.protect(0x4000_1000, page, u)
  expect table.copy_from(source, 0x4000_0000, 0x4000_0000, gib, wxu) fails :out_of_tables(2)

  table.copy_from(source, 0x4000_0000, 0x4000_0000, gib, u)
  expect is_one_gigabyte(table, 0x4000_0000, u)
}

test "a copy can use a table that it only frees further on" {
  var source = PageTable.new(64), table = PageTable.new(4)
  source.map(0x1000, 0x9000, page, wu)
  source.map(0x40_0000, 0x80_0000, page, wu)
  table.map(0x40_1000, 0x80_1000, 0x1f_f000, wu)
  expect table.free_tables() == 0

  table.copy_from(source, 0, 0, 0x40_1000, wxu)
  expect table.used_tables() == 4 and table.lookup(0x40_0000)?.size == 2 * mib
  expect table.regions(0, half).list()
    == [region(0x1000, 0x9000, page, wu), region(0x40_0000, 0x80_0000, 2 * mib, wu)]
}

test "a copy keeps the place where physical memory ends and starts again" {
  last = Physical((1 << 52) - mib)
  var source = PageTable.new(4), table = PageTable.new(4)
  source.map(0, last, mib, u)
  source.map(Virtual(mib), 0, mib, u)
  table.copy_from(source, 0, upper_half, 2 * mib, u)
  expect table.regions(upper_half, half).list()
    == [region(upper_half, last, mib, u), region(upper_half + Virtual(mib), 0, mib, u)]
}

test "a copy checks both of its ranges, and an empty one does nothing" {
  var table = with_gigabyte(64)
  (source, size) = (process(), each(0, page))
  expect table.copy_from(source, 0x800, 0, size, u) fails :misaligned
  expect table.copy_from(source, 0, 0x800, size, u) fails :misaligned
  expect table.copy_from(source, 0, 0, page + 1, u) fails :misaligned
  expect table.copy_from(source, Virtual(half), 0, size, u) fails :outside_virtual_space
  expect table.copy_from(source, 0, Virtual(half), size, u) fails :outside_virtual_space
  expect table.copy_from(source, 0x1000, upper_half, half, u) fails :outside_virtual_space
  expect table.copy_from(source, 0, upper_half + 0x1000, half, u) fails :outside_virtual_space

  table.copy_from(source, 0x40_0000, 0x4000_0000, 0, u)
  expect is_one_gigabyte(table, 0x4000_0000, wu)
}
