// What a page table means, with no tree: one entry for each of the 2^36 small pages. Claims
// compare the real tree with this, and none of it runs.

import ./change { Change }
import ./entry { Entry, slot_count }
import ./nodes { Node, nodes_nest }
import ./pages { PageNumber, Pages, page_count }

pub spec type Layout { leaves: List<Entry> } where leaves.size == page_count

pub spec fn Layout.at(self, page: Int) -> Entry {
  opaque

  @leaves.get(page) else entry.empty
}

pub spec fn unmapped() -> Layout {
  opaque

  claim every page in 0..page_count { result.at(page) == entry.empty }

  Layout { leaves: range_list(0, page_count).map(_ => entry.empty) }
}

// The layout after a change, which is made to each page of its range and to no other.
pub spec fn Layout.changed(self, range: Pages, change: Change) -> Layout {
  opaque

  claim every page in 0..page_count {
    result.at(page) == if range.has(page) { change.applied_to(@at(page)) } else { @at(page) }
  }

  Layout {
    leaves: range_list(0, page_count).map(page => {
      if range.has(page) { change.applied_to(@at(page)) } else { @at(page) }
    }),
  }
}

pub spec fn Layout.is_all(self, node: Node, value: Entry) -> Bool {
  every page in node.first()..node.end() { @at(page) == value }
}

// `found` is the range's first page that's mapped, or with `is_mapped` false, its first hole.
pub spec fn Layout.has_first(self, range: Pages, is_mapped: Bool, found: PageNumber?) -> Bool {
  (if found is some(page) { range.has(page) and @at(page).is_empty() != is_mapped })
    and every page in range.first..(if found is some(at) { Int(at) } else { range.last + 1 }) {
      @at(page).is_empty() == is_mapped
    }
}

// No one entry can cover the node, since its pages differ, or wouldn't make an aligned page.
pub spec fn Layout.needs_table(self, node: Node) -> Bool {
  opaque

  first = @at(node.first())
  node.level == 4 or not (@is_all(node, first) and first.fits(node.level))
}

pub proof fn Layout.is_decided_by_pages(self, other: Layout) {
  require every page in 0..page_count { @at(page) == other.at(page) }

  claim self == other

  prove every page in 0..page_count { @leaves[page] == other.leaves[page] } by {
    prove @at(page) == other.at(page)
  }
}

pub proof fn Layout.needs_same(self, other: Layout, node: Node) {
  require every page in node.first()..node.end() { @at(page) == other.at(page) }

  claim @needs_table(node) == other.needs_table(node)
}

// A table can only be reached through the ones above it.
pub proof fn Layout.needs_tables_above(self, inner: Node, outer: Node) {
  require inner.is_within(outer), @needs_table(inner)

  claim @needs_table(outer)

  nodes_nest(inner, outer)
  if outer.level < 4 {
    entry.fits_lower_levels(@at(outer.first()), inner.level, outer.level)
  }
}

pub proof fn Layout.joins_children(self, node: Node, value: Entry) {
  require node.level > 0, every slot in 0..slot_count { @is_all(node.child(slot), value) }

  claim @is_all(node, value)

  prove every page in node.first()..node.end() { @at(page) == value } by {
    nodes.page_is_in_child(page, node)
  }
}
