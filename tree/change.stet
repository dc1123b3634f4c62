// What a change does to one entry, and how many tables it can need.

import ./address { Permissions }
import ./entry { Entry, Level, can_start_leaf, span }
import ./pages { PageNumber, Pages }

// A mapping sends each page to the frame that's `offset` further on. Only a range that's all
// mapped may be protected.
pub type Change = map(offset: Int, permissions: Permissions) | unmap | protect(Permissions)

// Returns what the entry that covers `page` would be if the change were made to all of it. It's
// none if that would take a table.
pub fn Change.of_whole(self, current: Entry, level: Level, page: PageNumber) -> Entry? {
  match self {
    :map(offset, permissions) => {
      frame = (page & ~(span(level) - 1)) + offset
      if can_start_leaf(frame, level) { entry.leaf(frame, permissions, level) } else { none }
    }
    :unmap => entry.empty
    :protect(permissions) => if current.is_link(level) {
      none
    } else {
      current.with_permissions(permissions)
    }
  }
}

// Returns what `current` becomes when `part` of it is changed. It's none if the change has to be
// made in a table below it.
pub fn Change.in_place(self, current: Entry, level: Level, part: Pages) -> Entry? {
  whole = try @of_whole(current, level, part.first)

  // An entry that the change wouldn't alter is never split, however little of it the range covers.
  if part.fills(level) or whole == current { whole } else { none }
}

// Makes the change to a row of entries at level 0, the first of which is for `page`.
pub simd fn Change.apply_to_row(self, edit row: [Entry], page: PageNumber) {
  match self {
    :map(offset, permissions) =>
      entry.write_run(edit row, 0, entry.leaf(page + offset, permissions, 0))
    :unmap => row.fill(entry.empty)
    :protect(permissions) => for edit leaf in row { leaf = leaf.with_permissions(permissions) }
  }
}

// The number of tables that the change adds if it has to split every entry that it can't replace,
// from this level down.
pub fn Change.split_count(self, level: Level, range: Pages) -> Int {
  var count = 0
  for lower in 1..=level {
    is_aligned = match self {
      :map(offset, _) => can_start_leaf(offset, lower)
      :unmap | :protect(_) => true
    }

    count += if is_aligned { range.partial_count(lower) } else { range.touched_count(lower) }
  }

  count
}
