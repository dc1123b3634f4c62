import ./address { Permissions }

const read_only = Permissions {}

test "a released table is used again" {
  var memory = Memory.new(100, 2)
  first = memory.allocate(0, entry.empty)
  second = memory.allocate(0, entry.empty)
  expect memory.frame_of(first) == 100 and memory.frame_of(second) == 101
  expect memory.free_count == 0 and memory.used_count() == 2

  memory.set(first, 0, 7, entry.leaf(1, read_only, 0))
  memory.release(first)
  expect memory.allocate(0, entry.empty) == first
  expect memory.collapsed(first, 0) == entry.empty
}

test "only frames of the memory can be read" {
  var memory = Memory.new(100, 1)
  _ = memory.allocate(0, entry.leaf(8, read_only, 0))
  expect memory.read(100, 2) == entry.leaf(10, read_only, 0)
  expect memory.read(each(99, 101), 0) is none
}

test "a table collapses again once its odd entry is put back" {
  slot = each(0, 1, 510, 511)
  var memory = Memory.new(0, 1)
  id = memory.allocate(0, entry.leaf(512, read_only, 0))
  memory.set(id, 0, slot, each(entry.empty, entry.leaf(512 + slot, Permissions { user: true }, 0)))
  expect memory.collapsed(id, 0) is none

  memory.set(id, 0, slot, entry.leaf(512 + slot, read_only, 0))
  expect memory.collapsed(id, 0) == entry.leaf(512, read_only, 1)
}

test "links to evenly spaced tables aren't mistaken for a run" {
  var memory = Memory.new(0, 1)
  id = memory.allocate(1, entry.empty)
  for slot in 0..slot_count { memory.set(id, 1, slot, entry.link(slot * 512)) }
  expect memory.collapsed(id, 1) is none
}
