// Lemmas about layouts, and the tables that they need.

part of layout

pub proof fn Layout.is_decided_by_pages(self, other: Layout) {
  require every page in 0..page_count { @at(page) == other.at(page) }

  claim self == other

  prove every page in 0..page_count { @leaves[page] == other.leaves[page] } by {
    prove @at(page) == other.at(page)
  }
}

pub proof fn Layout.needs_same(self, other: Layout, node: Node) {
  require every page in node.first()..node.end() { @at(page) == other.at(page) }

  claim @needs_table(node) == other.needs_table(node)
}

// A table can only be reached through the ones above it.
pub proof fn Layout.needs_tables_above(self, inner: Node, outer: Node) {
  require inner.is_within(outer), @needs_table(inner)

  claim @needs_table(outer)

  nodes_nest(inner, outer)
  if outer.level < 4 {
    entry.fits_lower_levels(@at(outer.first()), inner.level, outer.level)
  }
}

pub proof fn Layout.joins_children(self, node: Node, value: Entry) {
  require node.level > 0, every slot in 0..slot_count { @is_all(node.child(slot), value) }

  claim @is_all(node, value)

  prove every page in node.first()..node.end() { @at(page) == value } by {
    nodes.page_is_in_child(page, node)
  }
}

pub proof fn Layout.counts_next(self, level: Level, index: Int) {
  require 0 <= index

  claim @needed_at(level, index + 1)
    == @needed_at(level, index) + Int(@needs_table(numbered(level, index)))
}
