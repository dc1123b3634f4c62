// The tree of tables, and the walks that read and change it.
//
// Between calls, the tree is as small as it can be: no table but the root could be replaced by one
// entry.

import ./address { Frame }
import ./change { Change }
import ./entry { Entry, Level, root_level }
import ./memory { Memory, TableId }
import ./pages { PageNumber, Pages, slot_of }

pub type Tree { pub readonly memory: Memory }

// The root is the first table to be allocated, and is never released.
pub const root: TableId = 0

pub fn Tree.new(base: Frame, capacity: Size) -> Tree {
  var memory = Memory.new(base, capacity)
  _ = memory.allocate(root_level, entry.empty)
  Tree { memory }
}

// Returns the leaf or the empty entry that covers a page, and its level.
pub fn Tree.walk(self, page: PageNumber) -> (Entry, Level) {
  var table = root
  for level in reverse 1..root_level + 1 {
    found = @memory.get(table, slot_of(page, level))
    if not found.is_link(level) { return (found, level) }
    table = @memory.follow(found)
  }

  (@memory.get(table, slot_of(page, 0)), 0)
}

// Returns the first page of the range that's mapped.
pub fn Tree.find_mapped(self, range: Pages) -> PageNumber? { @find_in(root, root_level, range) }

fn Tree.find_in(self, table: TableId, level: Level, range: Pages) -> PageNumber? {
  decreases level

  for part in range.parts(level) {
    found = @memory.get(table, slot_of(part.first, level))
    if found.is_link(level) {
      if @find_in(@memory.follow(found), level - 1, part) is some(page) { return page }
    } else if found.is_present() {
      return part.first
    }
  }

  none
}

// Returns how many more free tables the change might need than there are.
pub fn Tree.shortfall(self, range: Pages, change: Change) -> Int {
  max(change.split_count(root_level, range) - @memory.free_count, 0)
}

// Makes a change that has no shortfall.
pub fn Tree.apply(edit self, range: Pages, change: Change) {
  @apply_in(root, root_level, range, change)
}

fn Tree.apply_in(edit self, table: TableId, level: Level, range: Pages, change: Change) {
  decreases level

  for part in range.parts(level) {
    slot = slot_of(part.first, level)
    current = @memory.get(table, slot)
    if change.in_place(current, level, part) is some(updated) {
      @memory.set(table, level, slot, updated)
      continue
    }

    child = if current.is_link(level) {
      @memory.follow(current)
    } else {
      @split(table, level, slot)
    }

    @apply_in(child, level - 1, part, change)
    @join(table, level, slot)
  }
}

// Replaces a large leaf or an empty entry with a new table that says the same thing.
fn Tree.split(edit self, table: TableId, level: Level, slot: entry.Slot) -> TableId {
  child = @memory.allocate(level - 1, @memory.get(table, slot).split(level - 1))
  @memory.set(table, level, slot, entry.link(@memory.frame_of(child)))
  child
}

// Replaces a link with one entry, and frees its table, if one entry can say the same thing.
fn Tree.join(edit self, table: TableId, level: Level, slot: entry.Slot) {
  child = @memory.follow(@memory.get(table, slot))
  joined = @memory.collapsed(child, level - 1) else return
  @memory.set(table, level, slot, joined)
  @memory.release(child)
}
