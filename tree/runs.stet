// Reads a range as runs of pages that have the same entry, whatever sizes of page they're kept in.

part of tree

// The pages from the start of a range to `last` all have this entry, a leaf or the empty one.
pub data Run { value: Entry, last: PageNumber }

// As a limit, this leaves every entry as it is.
pub const no_limit = Permissions { writable: true, executable: true, user: true }

// Returns the leaf or the empty entry that covers a page.
inline fn Tree.entry_at(self, page: PageNumber) -> Entry {
  proved require @is_valid()
  claim result == @layout.at(page) and result.is_normal()

  (found, level) = @memory.walk(address_of(page))
  proof @end_is_known(page, level)
  found
}

// Whether every page of a range has this entry.
fn Tree.is_all(self, range: Pages, value: Entry) -> Bool {
  proved require @is_valid()
  claim result == every page in range.first..=range.last { @layout.at(page) == value }

  @find_other(root, root_level, range, value, no_limit) is none
}

// Returns the longest run at the start of a range, as it would be under a limit.
pub fn Tree.first_run(self, range: Pages, limit: Permissions) -> Run {
  proved require @is_valid()
  claim range.has(result.last) and result.value.is_normal()
  claim every page in range.first..=result.last {
    @layout.at(page).limited_to(limit) == result.value
  }

  claim result.last == range.last or @layout.at(result.last + 1).limited_to(limit) != result.value

  value = @entry_at(range.first).limited_to(limit)
  end = @find_other(root, root_level, range, value, limit) else (range.last + 1)
  Run { value, last: end - 1 }
}

// Returns the first page of the range whose entry wouldn't be `value` under a limit.
fn Tree.find_other(
  self,
  table: Position,
  level: Level,
  range: Pages,
  value: Entry,
  limit: Permissions,
) -> PageNumber? {
  decreases level
  proved require @is_valid() and @memory.holds_range(table, level, range)
  claim if result is some(page) {
    range.has(page) and @layout.at(page).limited_to(limit) != value
  }

  claim every page in range.first..(if result is some(at) { Int(at) } else { range.last + 1 }) {
    @layout.at(page).limited_to(limit) == value
  }

  if level == 0 {
    proof @row_is_known(table, range)
    row = @memory.row(table, range)
    return range.first + try row.find_where(each => each.limited_to(limit) != value)
  }

  for part in range.parts(level) {
    invariant _rest.are_left_of(range, level)
    invariant every page in range.first.._rest.start { @layout.at(page).limited_to(limit) == value }

    spec child = node_at(part.first, level)
    proof nodes.page_is_in_child(part.first, @memory.owner(table))
    proof @entry_is_known(table, part.first, level)
    proof if @memory.has_table(child) and not @memory.has_full_table(child) {
      @short_table_is_known(child)
    }

    found = @memory.get(table, slot_of(part.first, level))
    if @memory.links_to_full(found) {
      if @find_other(found.table(), level - 1, part, value, limit) is some(page) { return page }
    } else {
      // A short table's one entry stands for all of its pages.
      shared = if found.is_link() { @memory.get(found.table(), 0) } else { found }
      if shared.limited_to(limit) != value { return part.first }
    }
  }

  none
}
