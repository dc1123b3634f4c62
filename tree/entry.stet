// One packed entry of a table, laid out as x86-64 does it:
//
//   bit 0        present
//   bit 1        writable
//   bit 2        user
//   bit 7        large: above level 0, the entry is a page, and not a link to a table
//   bits 12-51   the frame
//   bit 63       no execute
//
// A "leaf" is an entry that maps a page of any size.

import ./address { Frame, Permissions, frame_count, page_bits }

pub const slot_bits = 9
pub const slot_count = 1 << slot_bits

// The position of an entry in its table.
pub type Slot = Int where 0 <= it < slot_count

// An entry covers 4 KiB at level 0, 2 MiB at level 1, 1 GiB at level 2 and 512 GiB at level 3.
pub type Level = Int where 0 <= it <= root_level
pub const root_level = 3

// The number of 4 KiB pages that one entry covers.
pub fn span(level: Level) -> Int { 1 << (slot_bits * level) }

// Whether a leaf at this level can start at the frame. There are no pages of 512 GiB.
pub fn can_start_leaf(frame: Int, level: Level) -> Bool {
  claim result == (level < 3 and frame % span(level) == 0)

  level < root_level and frame & (span(level) - 1) == 0
}

pub type Entry = distinct u64

pub const empty = Entry(0)

const present_bit: u64 = 1 << 0
const writable_bit: u64 = 1 << 1
const user_bit: u64 = 1 << 2
const large_bit: u64 = 1 << 7
const frame_mask: u64 = (frame_count - 1) << page_bits
const no_execute_bit: u64 = 1 << 63

pub fn leaf(frame: Frame, permissions: Permissions, level: Level) -> Entry {
  claim result.is_present() and not result.is_link(level)
  claim result.frame() == frame and result.permissions() == permissions

  size_bit = if level > 0 { large_bit } else { 0 }
  Entry((u64(frame) << page_bits) | present_bit | size_bit | permission_bits(permissions))
}

// The processor allows only what every entry on the way to a page allows. So a link allows
// everything, and leaves the decision to the leaf.
pub fn link(table: Frame) -> Entry {
  claim result.is_link(1) and result.is_link(2) and result.is_link(3) and result.frame() == table
  claim result.permissions() == Permissions { writable: true, executable: true, user: true }

  Entry((u64(table) << page_bits) | present_bit | writable_bit | user_bit)
}

fn permission_bits(permissions: Permissions) -> u64 {
  (if permissions.writable { writable_bit } else { 0 })
    | (if permissions.user { user_bit } else { 0 })
    | (if permissions.executable { 0 } else { no_execute_bit })
}

pub fn Entry.is_present(self) -> Bool { u64(self) & present_bit != 0 }

pub fn Entry.is_link(self, level: Level) -> Bool {
  level > 0 and u64(self) & (present_bit | large_bit) == present_bit
}

pub fn Entry.frame(self) -> Frame { Int((u64(self) & frame_mask) >> page_bits) }

pub fn Entry.permissions(self) -> Permissions {
  Permissions {
    writable: u64(self) & writable_bit != 0,
    executable: u64(self) & no_execute_bit == 0,
    user: u64(self) & user_bit != 0,
  }
}

pub fn Entry.with_permissions(self, permissions: Permissions) -> Entry {
  claim result.permissions() == permissions and result.frame() == @frame()
  claim result.is_present() == @is_present() and result.is_link(1) == @is_link(1)

  Entry((u64(self) & ~(writable_bit | user_bit | no_execute_bit)) | permission_bits(permissions))
}

// For a leaf or an empty entry, returns the entry `count` slots on in an unbroken run: a leaf for
// the memory that comes next, or another empty entry. A run that passes the end of physical memory
// carries into bit 52, and so equals no real entry.
pub fn Entry.advanced(self, count: Slot, level: Level) -> Entry {
  step = (u64(self) & present_bit) <<% (page_bits + slot_bits * level)
  Entry(u64(self) +% step *% u64(count))
}

pub inline fn write_run(edit row: [Entry], level: Level, first: Entry) {
  step = first.advanced(1, level) -% first
  var next = first
  for edit each in row {
    each = next
    next = next +% step
  }
}

// For a large leaf or an empty entry, returns the first entry of the run that says the same thing
// in a table at `lower_level`.
pub fn Entry.split(self, lower_level: Level) -> Entry {
  if lower_level == 0 { Entry(u64(self) & ~large_bit) } else { self }
}

// For the first entry of a run that fills a table, returns the one entry at `upper_level` that says
// the same thing, if there is one.
pub fn Entry.joined(self, upper_level: Level) -> Entry? {
  claim if not @is_present() { result == empty }
  claim if @is_present() {
    (result is not none) == (upper_level < 3 and @frame() % span(upper_level) == 0)
  }

  claim if @is_present() and result is some(large) {
    large.is_present()
      and not large.is_link(upper_level)
      and large.frame() == @frame()
      and large.permissions() == @permissions()
  }

  if not @is_present() { return empty }
  if can_start_leaf(@frame(), upper_level) { Entry(u64(self) | large_bit) } else { none }
}

// Splitting a large page gives pieces that lead to the same memory, with the same permissions.
pub proof fn split_keeps_meaning(frame: Frame, permissions: Permissions, level: Level, slot: Slot) {
  require level > 0, can_start_leaf(frame, level)

  claim leaf(frame, permissions, level).split(level - 1).advanced(slot, level - 1)
      == leaf(frame + slot * span(level - 1), permissions, level - 1) by {
    cases level
  }
}
