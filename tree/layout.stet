// What a page table means, with no tree: one entry for each of the 2^36 small pages. Claims
// compare the real tree with this, and none of it runs.

part proofs/gains, proofs/layout

import ./change { Change }
import ./entry { Entry, Level, slot_count }
import ./nodes { Node, index_at, node_at, nodes_at, nodes_nest, numbered, top }
import ./pages { PageNumber, Pages, page_count }
import ./transfer { Transfer }

pub spec type Layout { leaves: List<Entry> } where leaves.size == page_count

pub spec fn Layout.at(self, page: Int) -> Entry {
  opaque

  @leaves.get(page) else entry.empty
}

pub spec fn unmapped() -> Layout {
  opaque

  claim every page in 0..page_count { result.at(page) == entry.empty }

  Layout { leaves: range_list(0, page_count).map(_ => entry.empty) }
}

// The layout after a change, which is made to each page of its range and to no other.
pub spec fn Layout.changed(self, range: Pages, change: Change) -> Layout {
  opaque

  claim every page in 0..page_count {
    result.at(page) == if range.has(page) { change.applied_to(@at(page)) } else { @at(page) }
  }

  Layout {
    leaves: range_list(0, page_count).map(page => {
      if range.has(page) { change.applied_to(@at(page)) } else { @at(page) }
    }),
  }
}

// The layout after a copy, which gives each page of its range an entry from `source`.
pub spec fn Layout.with_copy(self, source: Layout, transfer: Transfer) -> Layout {
  opaque

  claim result.is_copy_of(source, transfer) and @differs_within(result, top, transfer.range)

  Layout {
    leaves: range_list(0, page_count).map(page => {
      if transfer.range.has(page) { source.copy_at(transfer, page) } else { @at(page) }
    }),
  }
}

// For a source, the entry that a copy gives to a page of its range.
pub spec fn Layout.copy_at(self, transfer: Transfer, page: Int) -> Entry {
  transfer.applied_to(@at(page - transfer.range.first + transfer.origin))
}

pub spec fn Layout.is_copy_of(self, source: Layout, transfer: Transfer) -> Bool {
  opaque

  every page in transfer.range.first..=transfer.range.last {
    @at(page) == source.copy_at(transfer, page)
  }
}

// In this node, only the range's pages can be different in `goal`.
pub spec fn Layout.differs_within(self, goal: Layout, node: Node, range: Pages) -> Bool {
  node.spans(range)
    and every page in node.first()..node.end() { range.has(page) or goal.at(page) == @at(page) }
}

pub spec fn Layout.allows(self, range: Pages, change: Change) -> Bool {
  every page in range.first..=range.last { change.suits(@at(page)) }
}

// The change is allowed, and makes this node's pages what they are in `goal`.
pub spec fn Layout.leads_to(self, goal: Layout, node: Node, range: Pages, change: Change) -> Bool {
  node.spans(range) and every page in node.first()..node.end() {
    if range.has(page) {
      change.suits(@at(page)) and goal.at(page) == change.applied_to(@at(page))
    } else {
      goal.at(page) == @at(page)
    }
  }
}

pub spec fn Layout.is_all(self, node: Node, value: Entry) -> Bool {
  every page in node.first()..node.end() { @at(page) == value }
}

// `found` is the range's first page that's mapped, or with `is_mapped` false, its first hole.
pub spec fn Layout.has_first(self, range: Pages, is_mapped: Bool, found: PageNumber?) -> Bool {
  (if found is some(page) { range.has(page) and @at(page).is_empty() != is_mapped })
    and every page in range.first..(if found is some(at) { Int(at) } else { range.last + 1 }) {
      @at(page).is_empty() == is_mapped
    }
}

// No one entry can cover the node, since its pages differ, or wouldn't make an aligned page.
pub spec fn Layout.needs_table(self, node: Node) -> Bool {
  opaque

  first = @at(node.first())
  node.level == 4 or not (@is_all(node, first) and first.fits(node.level))
}

// The one entry that can cover the node, if there is one.
pub spec fn Layout.one_entry_for(self, node: Node) -> Entry? {
  if @needs_table(node) { none } else { @at(node.first()) }
}

// The fewest tables that can hold it: the root, and one for each other node that needs one.
pub spec fn Layout.table_count(self) -> Int {
  opaque

  1 + @needed_at(1, nodes_at(1)) + @needed_at(2, nodes_at(2)) + @needed_at(3, nodes_at(3))
}

// How many of the first `end` nodes at a level need a table.
pub spec fn Layout.needed_at(self, level: Level, end: Int) -> Int {
  opaque

  claim 0 <= result <= max(end, 0)

  range_list(0, end).count(index => @needs_table(numbered(level, index)))
}

// The number of tables for nodes that end by this page, from `level` down.
pub spec fn Layout.tables_before(self, level: Level, page: Int) -> Int {
  opaque

  claim 0 <= result <= level * max(page, 0)

  if level == 0 {
    0
  } else {
    @tables_before(level - 1, page) + @needed_at(level, index_at(page, level))
  }
}

// The number of tables for nodes within this one, from `level` down.
pub spec fn Layout.tables_in(self, node: Node, level: Level) -> Int {
  @tables_before(level, node.end()) - @tables_before(level, node.first())
}

// How many more of those `goal` needs.
pub spec fn Layout.gain_in(self, goal: Layout, node: Node, level: Level) -> Int {
  goal.tables_in(node, level) - @tables_in(node, level)
}
