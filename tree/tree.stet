// The tree of tables, and the walks that read and change it.
//
// Between calls, the tree is as small as it can be: no table but the root could be replaced by one
// entry.

import ./address { Frame }
import ./change { Change }
import ./entry { Entry, Level, Slot, root_level, slot_count }
import ./memory { Memory, TableId }
import ./pages { PageNumber, Pages, slot_of }

pub type Tree { pub readonly memory: Memory }

// The root is the first table to be allocated, and is never released.
pub const root: TableId = 0

pub fn Tree.new(base: Frame, capacity: Size) -> Tree {
  var memory = Memory.new(base, capacity)
  _ = memory.allocate(root_level, entry.empty)
  Tree { memory }
}

// Returns the leaf or the empty entry that covers a page, and its level.
pub fn Tree.walk(self, page: PageNumber) -> (Entry, Level) {
  var table = root
  for level in reverse 1..root_level + 1 {
    found = @memory.get(table, slot_of(page, level))
    if not found.is_link(level) { return (found, level) }
    table = @memory.follow(found)
  }

  (@memory.get(table, slot_of(page, 0)), 0)
}

// A range, and the lowest table that holds all of it. Work on the range starts there and not at the
// root, which matters most for a small one. It's only valid until the tree changes.
pub type Scope {
  range: Pages,
  level: Level,

  // The tables on the way down, by their level. Those below `level` mean nothing.
  path: [TableId; root_level + 1],
}

fn Scope.table(self) -> TableId { @path[@level] }

pub fn Tree.scope_of(self, range: Pages) -> Scope {
  var path = [root; root_level + 1]
  for level in reverse 1..root_level + 1 {
    found = @memory.get(path[level], slot_of(range.first, level))

    // A range that fills an entry stops above it, where the entry can be replaced in one step.
    if not found.is_link(level) or range.touched_count(level) > 1 or range.fills(level) {
      return Scope { range, level, path }
    }

    path[level - 1] = @memory.follow(found)
  }

  Scope { range, level: 0, path }
}

// Returns the first page of the range that's mapped.
pub fn Tree.find_mapped(self, scope: Scope) -> PageNumber? {
  @find_in(scope.table(), scope.level, scope.range, true)
}

// Returns the first page of the range that isn't mapped.
pub fn Tree.find_hole(self, scope: Scope) -> PageNumber? {
  @find_in(scope.table(), scope.level, scope.range, false)
}

fn Tree.find_in(self, table: TableId, level: Level, range: Pages, is_mapped: Bool) -> PageNumber? {
  decreases level

  if @memory.is_one_run(table) {
    return if @memory.get(table, 0).is_present() == is_mapped { range.first } else { none }
  }

  for part in range.parts(level) {
    found = @memory.get(table, slot_of(part.first, level))
    if found.is_link(level) {
      if @find_in(@memory.follow(found), level - 1, part, is_mapped) is some(page) { return page }
    } else if found.is_present() == is_mapped {
      return part.first
    }
  }

  none
}

// Returns how many tables too few the memory has for the result of a change, or 0 if it would fit.
pub fn Tree.shortfall(self, scope: Scope, change: Change) -> Int {
  // There's usually room even for the worst case, and then no walk is needed.
  if change.split_count(scope.level, scope.range) <= @memory.free_count { return 0 }

  // The scope's own table and those above it don't matter. They're only freed if none are added.
  (growth, _) = @forecast(scope.table(), scope.level, scope.range, change)
  max(growth - @memory.free_count, 0)
}

// Works out what `apply_in` would do to a table, without doing it. Returns the number of tables
// that would be added below it, less those freed, and the entry that could then replace it.
fn Tree.forecast(
  self,
  table: TableId,
  level: Level,
  range: Pages,
  change: Change,
) -> (Int, Entry?) {
  decreases level

  var entries = @memory.copy_of(table), growth = 0
  if level == 0 {
    change.apply_to_row(
      edit entries[slot_of(range.first, 0)..slot_of(range.last, 0) + 1],
      range.first,
    )
    return (0, memory.collapse(entries, 0))
  }

  for part in range.parts(level) {
    edit current = entries[slot_of(part.first, level)]
    if change.in_place(current, level, part) is some(updated) {
      if current.is_link(level) { growth -= @subtree_size(@memory.follow(current), level - 1) }
      current = updated
    } else if current.is_link(level) {
      (growth_below, joined) = @forecast(@memory.follow(current), level - 1, part, change)
      growth += growth_below
      if joined is some(updated) {
        growth -= 1
        current = updated
      }
    } else {
      growth += change.split_count(level, part)
      current = entry.link(0)  // It doesn't matter where the new table would be.
    }
  }

  (growth, if level < root_level { memory.collapse(entries, level) } else { none })
}

// Makes a change that has no shortfall.
//
// The tables that it needs early in the range may be ones that it only frees later on. So a pass
// skips what it has no table for, and a second pass finishes the job. Making a change twice does no
// harm. Two passes are enough, since no table is freed above one that's added: the first pass frees
// all that will be freed.
pub fn Tree.apply(edit self, scope: Scope, change: Change) {
  is_complete = @apply_in(scope.table(), scope.level, scope.range, change)
    or @apply_in(scope.table(), scope.level, scope.range, change)
  if not is_complete { panic("the forecast said that the change would fit") }

  for level in scope.level + 1..root_level + 1 {
    if not @join(scope.path[level], level, slot_of(scope.range.first, level)) { break }
  }
}

// Returns false if it skipped part of the range for lack of a free table.
fn Tree.apply_in(edit self, table: TableId, level: Level, range: Pages, change: Change) -> Bool {
  decreases level

  // Nothing is split or joined at level 0, so several entries there are changed by vector loops.
  if level == 0 and range.size() > 1 {
    @memory.update_row(table, slot_of(range.first, 0), slot_of(range.last, 0), (edit row) => {
      change.apply_to_row(edit row, range.first)
    })

    return true
  }

  var is_complete = true
  for part in range.parts(level) {
    slot = slot_of(part.first, level)
    current = @memory.get(table, slot)
    if change.in_place(current, level, part) is some(updated) {
      @memory.set(table, level, slot, updated)
      if current.is_link(level) { @release_subtree(@memory.follow(current), level - 1) }
    } else if current.is_link(level) or @memory.free_count > 0 {
      child = if current.is_link(level) {
        @memory.follow(current)
      } else {
        @split(table, level, slot)
      }

      if not @apply_in(child, level - 1, part, change) { is_complete = false }
      _ = @join(table, level, slot)
    } else {
      is_complete = false
    }
  }

  is_complete
}

// Replaces a large leaf or an empty entry with a new table that says the same thing.
fn Tree.split(edit self, table: TableId, level: Level, slot: Slot) -> TableId {
  child = @memory.allocate(level - 1, @memory.get(table, slot).split(level - 1))
  @memory.set(table, level, slot, entry.link(@memory.frame_of(child)))
  child
}

// Replaces a link with one entry, and frees its table, if one entry can say the same thing. Returns
// whether it did.
fn Tree.join(edit self, table: TableId, level: Level, slot: Slot) -> Bool {
  child = @memory.follow(@memory.get(table, slot))
  joined = @memory.collapsed(child, level - 1) else return false
  @memory.set(table, level, slot, joined)
  @memory.release(child)
  true
}

// Frees a table and all those below it. Tables at level 0 have no links, so they aren't even read.
fn Tree.release_subtree(edit self, table: TableId, level: Level) {
  decreases level

  if level > 0 {
    for slot in 0..slot_count {
      found = @memory.get(table, slot)
      if found.is_link(level) { @release_subtree(@memory.follow(found), level - 1) }
    }
  }

  @memory.release(table)
}

// The number of tables that `release_subtree` would free.
fn Tree.subtree_size(self, table: TableId, level: Level) -> Int {
  decreases level

  var size = 1
  if level > 0 {
    for slot in 0..slot_count {
      found = @memory.get(table, slot)
      if found.is_link(level) { size += @subtree_size(@memory.follow(found), level - 1) }
    }
  }

  size
}
