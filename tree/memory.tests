import ./address { Permissions }

const read_only = Permissions {}

fn only(page: PageNumber) -> Pages { Pages { first: page, last: page } }

test "a released table is used again" {
  var memory = Memory.new(99, 3)
  first = memory.allocate(0, 0, entry.empty)
  second = memory.allocate(0, 512, entry.empty)
  expect memory.address_of(first) == 100 * 4096 and memory.address_of(second) == 101 * 4096
  expect memory.frames.free_count() == 0 and memory.frames.used_count == 3

  memory.set(first, 7, entry.leaf(0, 0x1000, read_only))
  memory.release(first)
  expect memory.allocate(0, 0, entry.empty) == first
  expect memory.collapsed(first, 0, only(0)) == entry.empty
}

test "only frames of the memory can be read" {
  var memory = Memory.new(99, 2)
  expect memory.read(100, 2) == 0
  _ = memory.allocate(0, 513, entry.leaf(0x20_0000, 0x8000, read_only))
  expect memory.read(100, 2) == x86.leaf(0xa000, read_only, 0)
  expect memory.read(each(98, 101), 0) is none
}

test "a table collapses again once its odd entry is put back" {
  slot = each(0, 1, 63, 64, 510, 511)
  changed = only(each(slot, 300))
  large = entry.leaf(0, 0x20_0000, read_only)
  var memory = Memory.new(0, 2)
  table = memory.allocate(0, 0, large)
  memory.set(table, slot, each(entry.empty, large.with_permissions(Permissions { user: true })))
  expect memory.collapsed(table, 0, changed) is none

  memory.set(table, slot, large)
  expect memory.collapsed(table, 0, changed) == large
}

test "links aren't mistaken for a run" {
  stride = each(0, 512 * 512)
  var memory = Memory.new(0, 2)
  table = memory.allocate(1, 0, entry.empty)
  for slot in 0..slot_count {
    memory.set(table, slot, entry.link((1 << 30) + slot * stride))
  }

  expect memory.collapsed(table, 1, only(0)) is none
}

test "a short table reads the same as a full one, until its frame is used again" {
  slot = each(0, 511)
  var memory = Memory.new(100, 2)
  var table = memory.allocate_short(512, entry.leaf(0x20_0000, 0x8000, read_only))
  if each(false, true) { table = memory.lengthen(table, 512) }
  expect memory.address_of(table) == 101 * 4096

  memory.release(table)
  expect memory.read(101, slot) == x86.leaf(Physical(u64(8 + slot) * 4096), read_only, 0)
  _ = memory.allocate(0, 512, entry.empty)
  expect memory.read(101, slot) == 0
}

test "a block that a short table gives up goes to the next frame that needs one" {
  leaf = entry.leaf(0, 0x8000, read_only)
  var memory = Memory.new(99, 3)
  block = memory.allocate(0, 0, entry.empty)
  short = memory.shorten(block, 0, leaf)
  expect memory.allocate(0, 512, entry.empty) == block
  expect memory.address_of(short) == 100 * 4096 and memory.address_of(block) == 101 * 4096
  expect memory.read(100, 1) == x86.leaf(0x9000, read_only, 0) and memory.read(101, 1) == 0
}

test "a resized memory keeps a table in its frame, though its block is cut off" {
  leaf = entry.leaf(0, 0x8000, read_only)
  var memory = Memory.new(99, 4)
  short = memory.allocate_short(0, leaf)
  spare = [memory.allocate(0, 512, entry.empty), memory.allocate(0, 1024, entry.empty)]
  table = memory.lengthen(short, 0)
  memory.set(root, 5, entry.link(table))
  expect table == 3 * slot_count and memory.least_capacity() == 4
  for each in spare { memory.release(each) }
  expect memory.least_capacity() == 2

  memory = memory.resized(2)
  expect memory.read(99, 5) == x86.link(100 * 4096)
  expect memory.read(100, 1) == x86.leaf(0x9000, read_only, 0) and memory.read(101, 0) is none
}

test "a resized memory keeps its links to short tables, and lends the frames between them" {
  leaf = entry.leaf(0, 0x8000, read_only)
  var memory = Memory.new(0, 40)
  freed = memory.allocate(0, 0, leaf)
  for slot in 2..35 {
    memory.set(root, slot, entry.link(memory.allocate_short(0, leaf)))
  }

  memory.release(freed)

  capacity = each(35, 39, 41, 100)
  memory = memory.resized(capacity)
  expect memory.frames.free_count() == capacity - 34
  expect memory.address_of(memory.allocate(0, 0, entry.empty)) == 4096
  for slot in 2..35 {
    expect memory.read(0, slot) == x86.link(Physical(u64(slot) * 4096))
    expect memory.read(slot, 511) == x86.leaf(0x20_7000, read_only, 0)
  }
}
