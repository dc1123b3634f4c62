// The simulated physical memory that holds the tables.
//
// It's one list of entries, with 512 for each frame. A table goes by the position of its first one.

import ./address { Frame, Physical, frame_address, frame_count }
import ./entry { Entry, Level, Position, Slot, slot_count, span }
import ./pages { PageNumber, Pages, address_of, slot_of }
import ./x86

// Which addresses a table is for. `read` needs it to turn a leaf's offset into a physical address.
data Coverage { first_page: PageNumber, level: Level }

pub type Memory {
  base: Frame,

  // This starts as zeros, so the host only has to supply the parts that get used.
  entries: List<Entry>,

  // These go by a frame's index in this memory.
  coverage: List<Coverage>,
  pub readonly used_count: Size,

  // A stack of the frames that have been freed. It has room for all of them, so it never grows.
  freed: List<Size>,
  freed_count: Size,
} where entries.size >= slot_count

// No table links to the one at position 0, so this is only found in a frame that was never used.
const unwritten = Entry(0)

pub fn Memory.new(base: Frame, capacity: Size) -> Memory {
  require capacity > 0, base + capacity <= frame_count

  Memory {
    base,
    entries: List.filled(capacity * slot_count, unwritten),
    coverage: List.filled(capacity, Coverage { first_page: 0, level: 0 }),
    used_count: 0,
    freed: List.filled(capacity, 0),
    freed_count: 0,
  }
}

pub fn Memory.free_count(self) -> Int { @coverage.size - @used_count }

// Takes a free frame for the table at `level` that covers `page`, and fills it with one entry.
pub simd fn Memory.allocate(edit self, level: Level, page: PageNumber, fill: Entry) -> Position {
  require @free_count() > 0

  // With none freed, the frames in use are the first ones.
  var index = @used_count
  if @freed_count > 0 {
    @freed_count -= 1
    index = @freed[@freed_count]
  }

  @used_count += 1
  @coverage[index] = Coverage { first_page: page & ~(span(level) * slot_count - 1), level }
  table = index * slot_count
  @entries[table..table + slot_count].fill(fill)
  table
}

pub fn Memory.release(edit self, table: Position) {
  @freed[@freed_count] = table / slot_count
  @freed_count += 1
  @used_count -= 1
}

pub fn Memory.address_of(self, table: Position) -> Physical {
  frame_address(@base + table / slot_count)
}

pub fn Memory.at(self, position: Position) -> Entry { @entries[position] }

// Returns the position of a slot in the table that an entry links to, or none if it isn't a link.
// Those others are larger than any position, so one comparison also serves as the bounds check.
pub inline fn Memory.follow(self, link: Entry, slot: Slot) -> Position? {
  claim if result is some(found) { found < @entries.size }

  position = u64(link) | u64(slot)
  if position < u64(@entries.size) { Int(position) } else { none }
}

// Moves from an entry to a slot of the table below it, or stays where it is if there's no such
// table.
pub inline fn Memory.descend(self, from: Position, slot: Slot) -> Position {
  position = u64(@entries[from]) | u64(slot)
  if position < u64(@entries.size) { Int(position) } else { from }
}

pub fn Memory.get(self, table: Position, slot: Slot) -> Entry { @entries[table + slot] }

pub fn Memory.set(edit self, table: Position, slot: Slot, value: Entry) {
  @entries[table + slot] = value
}

// The entries that a range has in a table at level 0.
pub fn Memory.row(self, table: Position, range: Pages) -> edit [Entry] {
  @entries[table + slot_of(range.first, 0)..table + slot_of(range.last, 0) + 1]
}

pub fn Memory.copy_of(self, table: Position) -> [Entry; slot_count] {
  var entries = [entry.empty; slot_count]
  entries.copy_from(@entries[table..table + slot_count])
  entries
}

// Reads an entry by its frame, as the processor would. It's none for a frame outside this memory.
pub fn Memory.read(self, frame: Int, slot: Slot) -> u64? {
  index = frame - @base
  Coverage { first_page, level } = try @coverage.get(index)
  found = @get(index * slot_count, slot)
  if found == unwritten or found.is_empty() { return 0 }
  if found.is_link() { return x86.link(@address_of(found.table())) }

  page = address_of(first_page + slot * span(level))
  x86.leaf(found.physical_of(page), found.permissions(), level)
}

// Returns the one entry, a level up, that says all that this table does, if there is one.
pub fn Memory.collapsed(self, table: Position, level: Level, changed: Pages) -> Entry? {
  collapse(@entries[table..table + slot_count], level, changed)
}

// If a table has an entry that differs from those that were just changed, it's most often next to
// them. Looking there first saves a scan for each page when a table is filled or emptied in order.
pub inline fn collapse(entries: [Entry], level: Level, changed: Pages) -> Entry? {
  require entries.size == slot_count, level < entry.root_level

  first = slot_of(changed.first, level)
  last = slot_of(changed.last, level)
  candidate = entries[first]
  is_uniform = candidate.fits(level + 1)
    and entries[(last + 1) % slot_count] == candidate
    and entries[(first + slot_count - 1) % slot_count] == candidate
    and all_equal(entries, candidate)
  if is_uniform { candidate } else { none }
}

simd fn all_equal(entries: [Entry], expected: Entry) -> Bool {
  require entries.size == slot_count

  for start in 0..slot_count by 64 {
    var differences: u64 = 0
    for i in 0..64 { differences |= u64(entries[start + i]) ^ u64(expected) }
    if differences != 0 { return false }
  }

  true
}
