// Runs the built package on the largest ranges there are, and on millions of small pages.

import pagetable { PageTable, Permissions, Physical, Region, Virtual, gib }
import ./helpers { ensure, half, map_scattered_pages, page }

const upper_half = Virtual(0xffff_8000_0000_0000)
const read_only = Permissions {}
const writable = Permissions { writable: true }

fn whole_address_space() {
  var table = PageTable.new(513)
  table.map(0, 0, half, writable)
  table.map(upper_half, Physical(half), half, writable)
  ensure(table.used_tables() == 513, "256 TiB takes the root and 512 tables")

  // It would take 2^26 tables of small pages, and 2^17 tables above those.
  var lacking = 0
  table.remap(0, Physical(page), half, writable) catch :out_of_tables(short_by) {
    lacking = short_by
  }

  ensure(lacking == (1 << 26) + (1 << 17), "a misaligned half is refused with its exact need")

  table.protect(0, half, read_only)
  last = Virtual(u64.max_value())
  ensure(table.translate(last, :write, :kernel) == Physical(2 * half - 1), "the upper half is kept")

  table.unmap(0, half)
  table.unmap(upper_half, half)
  ensure(table.used_tables() == 1, "only the root is left")
}

// Its memory has exactly the tables that the small pages need.
fn small_pages(size: u64) {
  gigabytes = Int(size / gib)
  var table = PageTable.new(1 + gigabytes.ceil_div(512) + gigabytes * 513)
  table.map(0, Physical(page), size, writable)
  ensure(table.free_tables() == 0, "every table is used")

  table.protect(Virtual(page), size - 2 * page, read_only)
  for at in u64(0)..size by Int(page) {
    found = table.lookup(Virtual(at)) else panic("every page is mapped")
    ensure(found.physical == Physical(at + page), "protecting moves nothing")
    ensure(
      found.permissions.writable == (at == 0 or at == size - page),
      "only the ends are writable",
    )
  }

  for at in u64(0)..size by Int(page) { table.remap(Virtual(at), Physical(at), page, writable) }
  ensure(table.used_tables() == 1 + gigabytes.ceil_div(512), "the pages are joined into gigabytes")
}

// Each of a half's gigabytes is a region of its own.
fn fork_of_a_half() {
  var parent = PageTable.new(257), child = PageTable.new(257)
  parent.map(0, 0, half, writable)
  for at in u64(0)..half by Int(2 * gib) { parent.protect(Virtual(at), gib, read_only) }
  ensure(parent.regions(0, half).count() == 1 << 17, "every gigabyte is listed")

  var lacking = 0
  child.copy_from(parent, Virtual(page), 0, half - page, writable) catch :out_of_tables(short_by) {
    lacking = short_by
  }

  ensure(lacking == (1 << 26) + (1 << 17), "a misaligned copy is refused with its exact need")

  child.copy_from(parent, 0, upper_half, half, read_only)
  ensure(child.regions(upper_half, half).map(it => it.size) == [half], "the copy is one region")
  parent.limit(0, half, read_only)
  ensure(parent.regions(0, half).map(it => it.size) == [half], "so is the limited source")
}

// No two of its pages are contiguous, and the copy's lie differently across their tables.
fn fork_of_scattered_pages(size: u64) {
  room = Int(size / gib) * 513 + 2
  var parent = PageTable.new(room)
  map_scattered_pages(edit parent, size, writable, room)

  var child = PageTable.new(parent.used_tables() + 2)
  child.copy_from(parent, 0, upper_half + Virtual(page), half - page, writable)
  ensure(child.free_tables() == 0, "the last page takes two more tables")
  child.limit(upper_half, half, read_only)

  var at: u64 = 0
  for region in child.regions(upper_half, half) {
    virtual = upper_half + Virtual(at + page)
    expected = Region { virtual, physical: Physical(2 * at), size: page, permissions: read_only }
    ensure(region == expected, "each page is listed in its turn")
    at += page
  }

  ensure(at == size, "every page is listed")
}

// Starts with room for the root, and has twice the cap that it needs.
fn growing_and_trimming(size: u64) {
  var table = PageTable.new(1)
  map_scattered_pages(edit table, size, writable, 2 * Int(size / gib) * 513)

  table.set_room(table.used_tables())
  ensure(table.free_tables() == 0, "it's trimmed to the tables that it uses")
  for at in u64(0)..size by Int(page) {
    ensure(table.translate(Virtual(at), :write, :kernel) == Physical(2 * at), "each page is kept")
  }

  table.unmap(0, half)
  table.set_room(1)
  ensure(table.read_word(Physical(page)) is none, "only the root's frame is left")
}

fn main() {
  whole_address_space()
  small_pages(16 * gib)
  fork_of_a_half()
  fork_of_scattered_pages(16 * gib)
  growing_and_trimming(16 * gib)
}
