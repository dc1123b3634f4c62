// The simulated physical memory that holds the tables.
//
// Beside each table is a count of its breaks: the entries that don't carry on the run of the entry
// before. A table with no breaks is all empty, or all one stretch of contiguous memory with the
// same permissions. So one comparison says whether a table can be freed or rejoined, with no scan.

import ./address { Frame, frame_count }
import ./entry { Entry, Level, Slot, slot_count }

// A table's position in the memory.
pub type TableId = Frame

pub type Memory {
  base: Frame,
  tables: List<[Entry; slot_count]>,
  breaks: List<u16>,

  // A stack of the tables that aren't in use. It has room for all of them, so it never grows.
  free: List<TableId>,
  pub readonly free_count: Size,
}

pub fn Memory.new(base: Frame, capacity: Size) -> Memory {
  require base + capacity <= frame_count

  Memory {
    base,
    tables: List.filled(capacity, [entry.empty; slot_count]),
    breaks: List.filled(capacity, u16(0)),
    free: List.filled_by(capacity, i => capacity - 1 - i),
    free_count: capacity,
  }
}

pub fn Memory.used_count(self) -> Int { @tables.size - @free_count }

// Takes a free table, and fills it with the run that starts with `first`.
pub simd fn Memory.allocate(edit self, level: Level, first: Entry) -> TableId {
  require @free_count > 0

  @free_count -= 1
  id = @free[@free_count]
  entry.write_run(edit @tables[id], level, first)
  @breaks[id] = 0
  id
}

pub fn Memory.release(edit self, id: TableId) {
  @free[@free_count] = id
  @free_count += 1
}

pub fn Memory.frame_of(self, id: TableId) -> Frame { @base + id }

// Returns the table that a link leads to.
pub fn Memory.follow(self, link: Entry) -> TableId { link.frame() - @base }

pub fn Memory.get(self, id: TableId, slot: Slot) -> Entry { @tables[id][slot] }

pub fn Memory.copy_of(self, id: TableId) -> [Entry; slot_count] { @tables[id] }

// Reads an entry by its frame, as the processor would. It's none for a frame outside this memory.
pub fn Memory.read(self, frame: Int, slot: Slot) -> Entry? {
  (try @tables.get(frame - @base))[slot]
}

pub fn Memory.set(edit self, id: TableId, level: Level, slot: Slot, value: Entry) {
  edit entries = @tables[id]
  previous = replace(edit entries[slot], value)

  var breaks = Int(@breaks[id])
  if slot > 0 {
    left = entries[slot - 1]
    breaks += Int(is_break(left, value, level)) - Int(is_break(left, previous, level))
  }

  if slot < slot_count - 1 {
    right = entries[slot + 1]
    breaks += Int(is_break(value, right, level)) - Int(is_break(previous, right, level))
  }

  @breaks[id] = u16(breaks)
}

// Lets `update` change the entries from `first` to `last` of a table at level 0, all in one go.
pub fn Memory.update_row(
  edit self,
  id: TableId,
  first: Slot,
  last: Slot,
  update: fn(edit [Entry]),
) {
  edit entries = @tables[id]

  // The breaks that can change are those in the row, and between it and its two neighbors.
  from = max(first - 1, 0)
  to = min(last + 2, slot_count)
  elsewhere = if to - from == slot_count {
    0
  } else {
    Int(@breaks[id]) - count_breaks(entries[from..to], 0)
  }

  update(edit entries[first..last + 1])
  @breaks[id] = u16(elsewhere + count_breaks(entries[from..to], 0))
}

// Whether the table is all empty, or all one run of leaves.
pub fn Memory.is_one_run(self, id: TableId) -> Bool { @breaks[id] == 0 }

// Returns the one entry, a level up, that says all that this table does, if there is one.
pub fn Memory.collapsed(self, id: TableId, level: Level) -> Entry? {
  require level < entry.root_level

  if @is_one_run(id) { @tables[id][0].joined(level + 1) } else { none }
}

// Like `collapsed`, for entries that aren't in the memory and so have no count.
pub fn collapse(entries: [Entry; slot_count], level: Level) -> Entry? {
  require level < entry.root_level

  if count_breaks(entries, level) == 0 { entries[0].joined(level + 1) } else { none }
}

simd fn count_breaks(entries: [Entry], level: Level) -> Int {
  var count = 0
  for i in 1..entries.size { count += Int(is_break(entries[i - 1], entries[i], level)) }
  count
}

// A link is never part of a run, even if two tables happen to lie one large page apart.
fn is_break(left: Entry, right: Entry, level: Level) -> Bool {
  left.is_link(level) | (right != left.advanced(1, level))
}
