// The simulated physical memory that holds the tables.
//
// It's one list of entries, with 512 for each frame. A table goes by the position of its first one.
//
// A table of small pages that's mapped all at once has 512 equal entries. Such a table takes a
// frame like any other, but is kept short, as one entry, until part of it changes. After the
// frames, the list has a place for each one's short form. A gigabyte of them is 4 KiB, and stays in
// the cache.

import ./address { Frame, Physical, Virtual, frame_address, frame_count }
import ./entry { Entry, Level, Position, Slot, slot_count, span }
import ./pages { PageNumber, Pages, address_of, slot_at, slot_of }
import ./x86

// What `read` needs to know about the table in a frame. It takes the addresses that the table is
// for to turn a leaf's offset into a physical address.
data Usage { first_page: PageNumber, level: Level, is_short: Bool }

pub type Memory {
  base: Frame,

  // This starts as zeros, so the host only has to supply the parts that get used.
  entries: List<Entry>,
  short_start: Position,

  // These go by a frame's index in this memory.
  usage: List<Usage>,
  pub readonly used_count: Size,

  // A stack of the frames that have been freed. It has room for all of them, so it never grows.
  freed: List<Size>,
  freed_count: Size,
} where slot_count <= short_start <= entries.size

// The root is the first table to be allocated, and is never released.
pub const root: Position = 0

// No table links to the root, so this is only found in a frame that was never used.
const unwritten = Entry(0)

pub fn Memory.new(base: Frame, capacity: Size) -> Memory {
  require capacity > 0, base + capacity <= frame_count

  Memory {
    base,
    entries: List.filled(capacity * slot_count + capacity.ceil_div(32) * 64, unwritten),
    short_start: capacity * slot_count,
    usage: List.filled(capacity, Usage { first_page: 0, level: 0, is_short: false }),
    used_count: 0,
    freed: List.filled(capacity, 0),
    freed_count: 0,
  }
}

pub fn Memory.free_count(self) -> Int { @usage.size - @used_count }

// Takes a free frame for the table at `level` that covers `page`, and fills it with one entry.
pub fn Memory.allocate(edit self, level: Level, page: PageNumber, fill: Entry) -> Position {
  @fill_frame(@take_frame(level, page), fill)
}

// Like `allocate`, for a table at level 0 that's kept short.
pub fn Memory.allocate_short(edit self, page: PageNumber, leaf: Entry) -> Position {
  @fill_short(@take_frame(0, page), leaf)
}

// Replaces all the entries of a table at level 0, and returns the position of its short form.
pub fn Memory.shorten(edit self, table: Position, leaf: Entry) -> Position {
  @fill_short(@index_of(table), leaf)
}

// Writes a short table out in full, and returns its new position.
pub fn Memory.lengthen(edit self, table: Position) -> Position {
  @fill_frame(@index_of(table), @entries[table])
}

fn Memory.take_frame(edit self, level: Level, page: PageNumber) -> Size {
  require @free_count() > 0

  // With none freed, the frames in use are the first ones.
  var index = @used_count
  if @freed_count > 0 {
    @freed_count -= 1
    index = @freed[@freed_count]
  }

  @used_count += 1
  @usage[index] = Usage {
    first_page: page & ~(span(level) * slot_count - 1),
    level,
    is_short: false,
  }

  index
}

simd fn Memory.fill_frame(edit self, index: Size, fill: Entry) -> Position {
  table = index * slot_count
  @entries[table..table + slot_count].fill(fill)
  @usage[index].is_short = false
  table
}

fn Memory.fill_short(edit self, index: Size, leaf: Entry) -> Position {
  table = @short_place(index)
  @entries[table] = leaf
  @usage[index].is_short = true
  table
}

pub fn Memory.release(edit self, table: Position) {
  @freed[@freed_count] = @index_of(table)
  @freed_count += 1
  @used_count -= 1
}

// Only the last 32 of every 64 places are used, for the sake of `place_of`.
fn Memory.short_place(self, index: Size) -> Position {
  @short_start + index / 32 * 64 + 32 + index % 32
}

// For a link, returns the position of a slot in its table. For other entries, the result is larger
// than any position.
//
// A full table starts at a multiple of 512, so the shift leaves its slot alone. For a short one
// it's at least 32, and turns every slot into 0. An `if` here would often be compiled as a branch.
inline fn place_of(link: Entry, slot: Slot) -> u64 {
  u64(link) | (u64(slot) >> Int(u64(link) % 64))
}

pub fn Memory.is_short(self, table: Position) -> Bool { table >= @short_start }

// Whether an entry links to a table that has all 512 of its entries.
pub fn Memory.links_to_full(self, link: Entry) -> Bool { u64(link) < u64(@short_start) }

fn Memory.index_of(self, table: Position) -> Size {
  if @is_short(table) { (table - @short_start) / 64 * 32 + table % 32 } else { table / slot_count }
}

pub fn Memory.address_of(self, table: Position) -> Physical {
  frame_address(@base + @index_of(table))
}

// Returns the leaf or the empty entry that covers a canonical address, and its level.
//
// A processor can't guess the size of a page, and a wrong guess costs more than a whole walk. So
// this never branches on it: a walk that meets a large page just reads it again at each level
// below. Only a link is small enough to be a position, so the test for one is also the bounds
// check.
pub inline fn Memory.walk(self, address: Virtual) -> (Entry, Level) {
  end = u64(@entries.size)
  upper = u64(@entries[root + slot_at(address, 3)]) | u64(slot_at(address, 2))

  // Keep this an entry. If it's none, the compiler makes the last choice below a branch, and
  // bench/kernel.stet takes twice as long.
  if upper >= end { return (entry.empty, 3) }

  below_upper = u64(@entries[Int(upper)]) | u64(slot_at(address, 1))
  middle = if below_upper < end { below_upper } else { upper }
  below_middle = place_of(@entries[Int(middle)], slot_at(address, 0))
  lower = if below_middle < end { below_middle } else { middle }
  (@entries[Int(lower)], Int(middle == upper) + Int(lower == middle))
}

// Returns the position of a canonical address's entry, if that's in a full table at level 0.
pub inline fn Memory.small_entry(self, address: Virtual) -> Position? {
  var position = u64(root + slot_at(address, 3))
  for level in reverse 0..3 {
    position = u64(@entries[Int(position)]) | u64(slot_at(address, level))
    if position >= u64(@short_start) { return none }
  }

  Int(position)
}

pub inline fn Memory.at(self, position: Position) -> edit Entry { @entries[position] }

// Whether the entries on both sides of one are the same as it. The ends of a table count as
// adjacent.
pub inline fn Memory.matches_neighbors(self, position: Position) -> Bool {
  table = position & ~(slot_count - 1)
  @get(table, (position + 1) % slot_count) == @entries[position]
    and @get(table, (position + slot_count - 1) % slot_count) == @entries[position]
}

// This and the next two are for a table that isn't short, or for slot 0 of one that is.
pub fn Memory.get(self, table: Position, slot: Slot) -> Entry { @entries[table + slot] }

pub fn Memory.set(edit self, table: Position, slot: Slot, value: Entry) {
  @entries[table + slot] = value
}

// The entries that a range has in a table at level 0.
pub fn Memory.row(self, table: Position, range: Pages) -> edit [Entry] {
  @entries[table + slot_of(range.first, 0)..table + slot_of(range.last, 0) + 1]
}

pub fn Memory.copy_of(self, table: Position) -> [Entry; slot_count] {
  var entries = [entry.empty; slot_count]
  if @is_short(table) {
    entries.fill(@entries[table])
  } else {
    entries.copy_from(@entries[table..table + slot_count])
  }

  entries
}

// Reads an entry by its frame, as the processor would. It's none for a frame outside this memory.
pub fn Memory.read(self, frame: Int, slot: Slot) -> u64? {
  index = frame - @base
  Usage { first_page, level, is_short } = try @usage.get(index)
  found = @entries[if is_short { @short_place(index) } else { index * slot_count + slot }]
  if found == unwritten or found.is_empty() { return 0 }
  if found.is_link() { return x86.link(@address_of(found.table())) }

  page = address_of(first_page + slot * span(level))
  x86.leaf(found.physical_of(page), found.permissions(), level)
}

// Returns the one entry, a level up, that says all that this table does, if there is one.
pub fn Memory.collapsed(self, table: Position, level: Level, changed: Pages) -> Entry? {
  collapse(@entries[table..table + slot_count], level, changed)
}

// If a table has an entry that differs from those that were just changed, it's most often next to
// them. Looking there first saves a scan for each page when a table is filled or emptied in order.
pub inline fn collapse(entries: [Entry], level: Level, changed: Pages) -> Entry? {
  require entries.size == slot_count, level < entry.root_level

  first = slot_of(changed.first, level)
  last = slot_of(changed.last, level)
  candidate = entries[first]
  is_uniform = candidate.fits(level + 1)
    and entries[(last + 1) % slot_count] == candidate
    and entries[(first + slot_count - 1) % slot_count] == candidate
    and all_equal(entries, candidate)
  if is_uniform { candidate } else { none }
}

simd fn all_equal(entries: [Entry], expected: Entry) -> Bool {
  require entries.size == slot_count

  for start in 0..slot_count by 64 {
    var differences: u64 = 0
    for i in 0..64 { differences |= u64(entries[start + i]) ^ u64(expected) }
    if differences != 0 { return false }
  }

  true
}
