// Lemmas about layouts, and the tables that they need.

part of layout

pub proof fn Layout.is_decided_by_pages(self, other: Layout) {
  require every page in 0..page_count { @at(page) == other.at(page) }

  claim self == other
}

pub proof fn Layout.needs_same(self, other: Layout, node: Node) {
  require every page in node.first()..node.end() { @at(page) == other.at(page) }

  claim @needs_table(node) == other.needs_table(node)
}

// A table can only be reached through the ones above it.
pub proof fn Layout.needs_tables_above(self, inner: Node, outer: Node) {
  require inner.is_within(outer), @needs_table(inner)

  claim @needs_table(outer)

  nodes_nest(inner, outer)
}

pub proof fn Layout.joins_children(self, node: Node, value: Entry) {
  require node.level > 0, every slot in 0..slot_count { @is_all(node.child(slot), value) }

  claim @is_all(node, value)

  prove every page in node.first()..node.end() { @at(page) == value } by {
    nodes.page_is_in_child(page, node)
  }
}

pub proof fn Layout.counts_next(self, level: Level, index: Int) {
  require 0 <= index

  claim @needed_at(level, index + 1)
    == @needed_at(level, index) + Int(@needs_table(numbered(level, index)))
}

// `Change.in_place` gives the goal's one entry for a node. If it gives none for a leaf or an empty
// entry, the goal can't do without a table there.
pub proof fn Layout.in_place_is_right(
  self,
  goal: Layout,
  node: Node,
  part: Pages,
  change: Change,
  current: Entry,
) {
  require node.level < 4, @leads_to(goal, node, part, change)
  require current.is_link()
    or (current.is_normal() and current.fits(node.level) and @is_all(node, current))

  claim if change.in_place(current, node.level, part) is some(updated) {
    updated.is_normal()
      and updated.fits(node.level)
      and goal.is_all(node, updated)
      and not goal.needs_table(node)
  } else {
    current.is_link() or goal.needs_table(node)
  }

  nodes.filled_node_is_the_range(node, part)
  prove change.suits(@at(part.first))
  if not current.is_link() {
    change.result_is_known(current, node.level)
    prove part.has(node.end() - 1) or goal.at(node.end() - 1) == current
  }
}
