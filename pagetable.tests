const page = 4 * kib
const read_only = Permissions {}
const writable = Permissions { writable: true }
const upper_half = Virtual(0xffff_8000_0000_0000)

fn PageTable.page_size(self, at: u64) -> u64? { @lookup(Virtual(at))?.size }

test "one page takes a table at each level" {
  var table = PageTable.new(4)
  table.map(0x5000, 0x9000, page, writable)
  expect table.lookup(0x5abc)
    == Mapping { virtual: 0x5000, physical: 0x9000, size: page, permissions: writable }
  expect table.lookup(0x4fff) is none and table.lookup(0x6000) is none
  expect table.used_tables() == 4 and table.free_tables() == 0
}

test "a range gets the largest pages that fit each part of it" {
  var table = PageTable.new(16)
  start = gib - 2 * mib - page
  table.map(Virtual(start), Physical(start + 8 * gib), gib + 4 * mib + 2 * page, writable)
  starts = [start, gib - 2 * mib, gib, 2 * gib, 2 * gib + 2 * mib]
  expect starts.filter_map(at => table.page_size(at)) == [page, 2 * mib, gib, 2 * mib, page]
}

test "a large page needs its physical address to be aligned too" {
  var table = PageTable.new(16)
  table.map(0, Physical(page), 2 * mib, writable)
  table.map(Virtual(gib), Physical(2 * mib), gib, writable)
  expect table.page_size(0) == page and table.page_size(gib) == 2 * mib
}

test "pages that are mapped one by one are joined when the last arrives" {
  var table = PageTable.new(16)
  table.map(Virtual(2 * mib), Physical(gib + 2 * mib), gib - 2 * mib, writable)
  for i in 0..512 {
    expect table.page_size(2 * mib) == 2 * mib
    table.map(Virtual(u64(i) * page), Physical(gib + u64(i) * page), page, writable)
  }

  expect table.page_size(0) == gib and table.used_tables() == 2
}

test "an overlap is refused, at its first address" {
  var table = PageTable.new(16)
  table.map(upper_half + 0x3000, 0, page, writable)
  expect table.map(upper_half, 0, gib, read_only) fails :already_mapped(0xffff_8000_0000_3000)
}

test "the last page of each address space can be mapped" {
  var table = PageTable.new(16)
  last = Virtual(each(u64(0x7fff_ffff_f000), 0xffff_ffff_ffff_f000))
  expect table.map(last, 0, 2 * page, writable) fails :outside_virtual_space
  expect table.map(0, 0xf_ffff_ffff_f000, 2 * page, writable) fails :outside_physical_space
  table.map(last, 0xf_ffff_ffff_f000, page, writable)
  expect table.lookup(last + 0xfff)
    == Mapping { virtual: last, physical: 0xf_ffff_ffff_f000, size: page, permissions: writable }
}

test "a run doesn't wrap around the end of physical memory" {
  var table = PageTable.new(4)
  table.map(0, Physical((1 << 52) - mib), mib, writable)
  table.map(Virtual(mib), 0, mib, writable)
  expect table.page_size(0) == page and table.page_size(mib) == page
  expect table.translate(Virtual(mib - 1), :read, :kernel) == Physical((1 << 52) - 1)
  expect table.translate(Virtual(mib), :read, :kernel) == 0
}

test "bad ranges are refused, and an empty one does nothing" {
  var table = PageTable.new(16)
  expect table.map(1, 0, page, writable) fails :misaligned
  expect table.map(0, 1, page, writable) fails :misaligned
  expect table.map(0, 0, page + 1, writable) fails :misaligned
  expect table.map(0x8000_0000_0000, 0, page, writable) fails :outside_virtual_space
  expect table.map(0, 0, 1 << 48, writable) fails :outside_virtual_space
  expect table.map(0, Physical(1 << 52), page, writable) fails :outside_physical_space
  table.map(0, 0, 0, writable)
  expect table.used_tables() == 1
}

test "the tables' own memory has to be possible" {
  expect PageTable.new(0) fails :out_of_tables(1)
  expect PageTable.new(1, 0x800) fails :misaligned
  expect PageTable.new(2, 0xf_ffff_ffff_f000) fails :outside_physical_space
}

test "a mapping that doesn't fit says how many tables it lacks" {
  var table = PageTable.new(3)
  expect table.map(0, Physical(page), 4 * mib, writable) fails :out_of_tables(2)
  expect table.used_tables() == 1 and table.lookup(0) is none
}

test "a full memory takes a page that needs no new table" {
  var table = PageTable.new(4)
  table.map(0, 0, page, writable)
  table.map(Virtual(page), 0, page, writable)
  expect table.map(Virtual(2 * mib), 0, page, writable) fails :out_of_tables(1)
}

test "a change can use a table that it only frees further on" {
  var table = PageTable.new(4)
  table.map(Virtual(3 * mib), Physical(3 * mib), mib, writable)
  expect table.free_tables() == 0

  // The first half of this needs a table, and the second completes a large page.
  table.map(Virtual(mib), Physical(mib), 2 * mib, writable)
  expect table.page_size(mib) == page and table.page_size(2 * mib) == 2 * mib
}

test "an address keeps its offset in a page of any size" {
  size = each(page, 2 * mib, gib)
  var table = PageTable.new(4)
  table.map(upper_half, Physical(3 * gib), size, read_only)
  offset = each(0, 0x123, size - 1)
  expect table.translate(upper_half + Virtual(offset), :read, :kernel) == Physical(3 * gib + offset)
}

test "a fault gives its first reason" {
  var table = PageTable.new(4)
  table.map(0x1000, 0x1000, page, read_only)
  table.map(0x2000, 0x2000, page, Permissions { user: true, executable: true })
  table.map(0x3000, 0x3000, page, Permissions { user: true, writable: true })

  expect table.translate(0x1_0000_0000_1000, :read, :kernel) fails :not_canonical
  expect table.translate(0, :write, :user) fails :not_present
  expect table.translate(0x1000, each(Access.all), :user) fails :kernel_only
  expect table.translate(0x2000, :write, each(Mode.all)) fails :not_writable
  expect table.translate(0x3000, :execute, each(Mode.all)) fails :not_executable
  expect table.translate(0x2000, :execute, :user) == 0x2000
  expect table.translate(0x3000, :write, :kernel) == 0x3000
}

test "each fault has its own message" {
  expect Fault.all.map(fault => "{fault}") == [
    "the address is between the two halves of the address space",
    "the address isn't mapped",
    "the page is only for the kernel",
    "the page isn't writable",
    "the page isn't executable",
  ]
}

test "each refusal has its own message, with its address or its count" {
  refusals: List<Refusal> = [
    :misaligned,
    :outside_virtual_space,
    :outside_physical_space,
    :already_mapped(upper_half),
    :not_mapped(0),
    :out_of_tables(512),
    :table_in_the_way(7),
  ]

  expect refusals.map(refusal => "{refusal}") == [
    "addresses and sizes have to be multiples of 4 KiB",
    "the range isn't within one half of the 48-bit address space",
    "the range doesn't fit in 52 bits of physical address",
    "0xffff800000000000 is already mapped",
    "0x0 isn't mapped",
    "the change needs max_tables to be 512 larger",
    "a table would be cut off, unless max_tables is at least 7",
  ]
}

test "the tables can be read from the simulated memory" {
  var table = PageTable.new(2, 0x10_0000)
  table.map(Virtual(gib), Physical(2 * gib), gib, writable)
  expect table.root() == 0x10_0000
  expect table.read_word(0x10_0000) == 0x10_1007
  expect table.read_word(0x10_1008) == 0x8000_0000_8000_0083
  expect table.read_word(Physical(each(u64(0xf_fff8), 0x10_0004, 0x10_2000, 1 << 63))) is none
}

test "a hole splits a large page, and filling it joins the page again" {
  var table = PageTable.new(4)
  table.map(0, Physical(gib), gib, writable)
  table.unmap(Virtual(3 * mib), page)
  expect table.lookup(Virtual(3 * mib)) is none and table.used_tables() == 4
  expect table.page_size(0) == 2 * mib and table.page_size(3 * mib + page) == page
  expect table.translate(Virtual(3 * mib - 1), :write, :kernel) == Physical(gib + 3 * mib - 1)

  table.map(Virtual(3 * mib), Physical(gib + 3 * mib), page, writable)
  expect table.page_size(0) == gib and table.used_tables() == 2
}

test "tables are freed as they empty" {
  var table = PageTable.new(16)
  table.map(0, Physical(page), 4 * mib, writable)
  table.unmap(0, 3 * mib)
  expect table.used_tables() == 4
  table.unmap(Virtual(3 * mib), each(mib, 1 << 46))
  expect table.used_tables() == 1
}

test "unmapping what isn't mapped needs no tables" {
  var table = PageTable.new(1)
  expect table.unmap(Virtual(page), page) succeeds
  expect table.unmap(upper_half, 1 << 47) succeeds
}

test "an unmap that can't split a page leaves all of its range mapped" {
  var table = PageTable.new(3)
  table.map(0, 0, 2 * gib, writable)
  expect table.unmap(0, gib + page) fails :out_of_tables(1)
  expect table.page_size(0) == gib and table.page_size(gib) == gib
}

test "unmapping part of a table that was mapped all at once doesn't count on freeing it" {
  var table = PageTable.new(4)
  table.map(0, Physical(page), 2 * mib, writable)
  table.map(Virtual(2 * mib), 0, 2 * mib, writable)
  expect table.unmap(Virtual(mib), 2 * mib) fails :out_of_tables(1)

  table.unmap(0, 3 * mib)
  expect table.page_size(0) is none and table.page_size(3 * mib) == page
}

test "remap replaces small pages with a large one, and the other way round" {
  var table = PageTable.new(4)
  table.map(Virtual(page), 0, page, read_only)
  table.remap(0, Physical(gib), gib, writable)
  expect table.page_size(page) == gib and table.used_tables() == 2

  table.remap(Virtual(page), 0, page, read_only)
  expect table.translate(Virtual(page), :read, :kernel) == 0
  expect table.translate(Virtual(2 * page), :write, :kernel) == Physical(gib + 2 * page)
}

test "protecting one page splits a large one, and undoing that joins it again" {
  var table = PageTable.new(4)
  table.map(0, Physical(gib), gib, writable)
  table.protect(Virtual(page), page, read_only)
  expect table.translate(Virtual(page), :write, :kernel) fails :not_writable
  expect table.translate(Virtual(page), :read, :kernel) == Physical(gib + page)
  expect table.translate(Virtual(each(page - 1, 2 * page, gib - 1)), :write, :kernel) succeeds

  table.protect(Virtual(page), page, writable)
  expect table.page_size(page) == gib and table.used_tables() == 2
}

test "a change that alters nothing needs no table" {
  var table = PageTable.new(2)
  table.map(0, Physical(gib), gib, writable)
  expect table.protect(Virtual(page), page, writable) succeeds
  expect table.remap(Virtual(page), Physical(gib + page), page, writable) succeeds
  expect table.protect(Virtual(page), page, read_only) fails :out_of_tables(2)
}

test "a range with a hole isn't protected at all" {
  var table = PageTable.new(4)
  table.map(0, 0, 2 * page, writable)
  expect table.protect(0, 3 * page, read_only) fails :not_mapped(0x2000)
  expect table.translate(0, :write, :kernel) succeeds
}

test "every change checks its range" {
  var table = PageTable.new(16)
  expect table.remap(0, 1, page, writable) fails :misaligned
  expect table.remap(0, 0xf_ffff_ffff_f000, 2 * page, writable) fails :outside_physical_space
  expect table.unmap(0, page - 1) fails :misaligned
  expect table.protect(0x800, page, writable) fails :misaligned

  // This would reach from the lower half across the gap, and into the upper.
  across = u64(upper_half) + page
  expect table.unmap(0, across) fails :outside_virtual_space
  expect table.protect(0, across, writable) fails :outside_virtual_space
  expect table.unmap(upper_half, u64(0) -% page) fails :outside_virtual_space
}

test "a single page is checked like any range, even where its table is already there" {
  var table = PageTable.new(4)
  table.map(0x1000, 0, page, writable)
  (free, alias) = (Virtual(0x2000), Virtual(each(1 << 48, 0xffff << 48) + page))
  expect table.map(0x1000, 0, page, writable) fails :already_mapped(0x1000)
  expect table.protect(free, page, writable) fails :not_mapped(0x2000)
  expect table.map(free + 1, 0, page, writable) fails :misaligned
  expect table.map(free, 1, page, writable) fails :misaligned
  expect table.remap(free, 1, page, writable) fails :misaligned
  expect table.map(free, Physical(1 << 52), page, writable) fails :outside_physical_space
  expect table.remap(free, Physical(1 << 52), page, writable) fails :outside_physical_space
  expect table.unmap(alias, page) fails :outside_virtual_space
  expect table.lookup(alias) is none
  expect table.lookup(free) is none and table.translate(0x1000, :write, :kernel) == 0
}

test "any numbers are either refused or mapped" (virtual: u64, physical: u64, size: u64) {
  mask = ~(each(1, page, gib) - 1)
  (at, to, bytes) = (Virtual(virtual & mask), Physical(physical & mask), size & mask)
  var table = PageTable.new(8)
  table.map(at, to, bytes, writable) catch _ {
    expect table.used_tables() == 1
    return
  }

  if bytes > 0 {
    expect table.translate(at + Virtual(bytes - 1), :write, :kernel) == to + Physical(bytes - 1)
  }

  table.unmap(at, bytes)
  expect table.used_tables() == 1
}

test "a processor finds the page that lookup does" {
  var table = PageTable.new(8, 0x7000)
  table.map(upper_half, Physical(gib), gib + 2 * mib + page, writable)
  table.map(upper_half + Virtual(2 * gib), Physical(page), 2 * mib, read_only)
  at = upper_half + Virtual(each(0, gib, gib + 2 * mib, gib + 3 * mib, 2 * gib, 512 * gib) + 0x123)
  expect table.walk_as_processor(at) == table.lookup(at)
}

test "the listing that's proved is the one that callers get" {
  var table = PageTable.new(8)
  table.map(upper_half, Physical(gib), gib + page, writable)
  table.protect(upper_half + Virtual(page), page, read_only)
  listed = table.listing(upper_half, 2 * gib)
  expect listed.size == 3 and listed == table.regions(upper_half, 2 * gib).list()
}
