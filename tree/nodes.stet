// The places in the tree, as proofs name them. None of this runs.
//
// A node is the aligned stretch of pages that one entry covers, whether or not that entry exists
// just now. If it's a link, the node "has a table", whose entries are those of its 512 children.

import ./address { Virtual }
import ./entry { Level, Slot, span }
import ./pages { PageNumber, Pages, page_count, slot_at, slot_of }

// Level 4 has one node, which covers every page. Its table is the root.
pub type Height = Int where 0 <= it <= 4

// `index` counts the nodes of one level, from page 0 up.
pub data Node { level: Height, index: Size } where index < 1 << (36 - 9 * level)

pub const top = Node { level: 4, index: 0 }

// The number of pages in a node.
pub spec fn width(level: Int) -> Int {
  match level {
    0 => 1
    1 => 512
    2 => 512 * 512
    3 => 512 * 512 * 512
    else => page_count
  }
}

pub spec fn index_at(page: Int, level: Int) -> Int {
  match level {
    0 => page
    1 => page / 512
    2 => page / (512 * 512)
    3 => page / (512 * 512 * 512)
    else => page / page_count
  }
}

pub spec fn Node.first(self) -> Int {
  opaque

  claim 0 <= result and result + width(@level) <= page_count

  match @level {
    0 => @index
    1 => @index * 512
    2 => @index * (512 * 512)
    3 => @index * (512 * 512 * 512)
    else => 0
  }
}

// The page after its last.
pub spec fn Node.end(self) -> Int {
  opaque

  claim @first() < result <= page_count

  @first() + width(@level)
}

pub spec fn Node.holds(self, page: Int) -> Bool { @first() <= page < @end() }

pub spec fn Node.touches(self, range: Pages) -> Bool {
  @first() <= range.last and range.first < @end()
}

pub spec fn Node.spans(self, range: Pages) -> Bool {
  @first() <= range.first and range.last < @end()
}

pub spec fn Node.is_covered_by(self, range: Pages) -> Bool {
  range.first <= @first() and @end() <= range.last + 1
}

// A node counts as being within itself.
pub spec fn Node.is_within(self, other: Node) -> Bool {
  @level <= other.level and other.holds(@first())
}

pub spec fn Node.pages(self) -> Pages { Pages { first: @first(), last: @end() - 1 } }

pub spec fn node_at(page: PageNumber, level: Height) -> Node {
  opaque

  claim result.level == level and result.holds(page)

  Node { level, index: index_at(page, level) }
}

// The top is its own parent.
pub spec fn Node.parent(self) -> Node {
  opaque

  claim result.level == min(@level + 1, 4)
  claim result.first() <= @first() and @end() <= result.end()

  Node { level: min(@level + 1, 4), index: @index / 512 }
}

pub spec fn Node.slot(self) -> Slot {
  opaque

  @index % 512
}

pub spec fn Node.child(self, slot: Slot) -> Node {
  opaque

  require @level > 0
  claim result.level == @level - 1 and result.parent() == self and result.slot() == slot

  Node { level: @level - 1, index: @index * 512 + slot }
}

// Where one of its children starts, or with a slot of 512, where the last one ends.
pub spec fn Node.edge(self, slot: Int) -> Int {
  opaque

  require @level > 0, 0 <= slot <= 512
  claim if slot == 0 { result == @first() }
  claim if slot == 512 { result == @end() }

  if slot < 512 { @child(slot).first() } else { @end() }
}

// The number of the page that a canonical address is in.
pub spec fn page_at(address: Virtual) -> PageNumber { Int(u64(address) / 4096 % (1 << 36)) }

// Two nodes are either apart, or one is within the other.
pub proof fn nodes_nest(inner: Node, outer: Node) {
  require inner.level <= outer.level, inner.first() < outer.end(), outer.first() < inner.end()

  claim outer.first() <= inner.first() and inner.end() <= outer.end()
  claim if inner.level == outer.level { inner == outer }
}

// `nodes_nest`, for all the nodes that could be inside this one.
pub proof fn all_nest_in(outer: Node) {
  claim every inner: Node {
    if inner.level <= outer.level and inner.first() < outer.end() and outer.first() < inner.end() {
      outer.first() <= inner.first()
        and inner.end() <= outer.end()
        and (inner.level < outer.level or inner == outer)
    }
  }
}

// A node is below this one exactly when its parent is within it.
pub proof fn parents_nest_in(outer: Node) {
  require outer.level < 4

  claim every inner: Node {
    inner.parent().is_within(outer) == (inner != outer and inner.is_within(outer))
  } by {
    all_nest_in(outer)
  }
}

pub proof fn child_is_between_edges(node: Node, slot: Slot) {
  require node.level > 0

  claim node.child(slot).first() == node.edge(slot)
    and node.child(slot).end() == node.edge(slot + 1)
}

pub proof fn page_is_in_child(page: PageNumber, node: Node) {
  require node.level > 0, node.holds(page)

  claim node_at(page, node.level) == node
  claim node.child(slot_of(page, node.level - 1)) == node_at(page, node.level - 1)
}

pub proof fn slot_leads_to_node(page: PageNumber, level: Level) {
  claim node_at(page, level).parent() == node_at(page, level + 1)
  claim node_at(page, level).slot() == slot_of(page, level)
  claim node_at(page, level + 1).child(slot_of(page, level)) == node_at(page, level)
}

pub proof fn address_has_its_pages_slots(address: Virtual, level: Level) {
  claim slot_at(address, level) == slot_of(page_at(address), level)
}

// A node of this level starts at the page, or the last one ends there.
pub spec fn is_edge(page: Int, level: Level) -> Bool {
  page == page_count or (0 <= page < page_count and node_at(page, level).first() == page)
}

// The number of nodes at a level.
pub spec fn nodes_at(level: Int) -> Int { index_at(page_count, level) }

// The node with this index, or the top if there's none.
pub spec fn numbered(level: Height, index: Int) -> Node {
  if 0 <= index < nodes_at(level) { Node { level, index } } else { top }
}

pub proof fn small_node_is_a_page(node: Node) {
  require node.level == 0

  claim node.end() == node.first() + 1 and node.parent().end() == node.parent().first() + 512
  claim node.first() == node.parent().first() + node.slot()
  claim node == node_at(node.first(), 0)
}

pub proof fn last_page_is_masked(page: PageNumber, level: Level) {
  spec end = node_at(page, level).end()
  claim page | (span(level) - 1) == end - 1
  claim end == page_count or node_at(end, level).first() == end
}

pub proof fn filled_node_is_the_range(node: Node, range: Pages) {
  require node.level < 4, node.spans(range)

  claim range.fills(node.level) == (range == node.pages())
}

// The nodes of one level that are within a node have a run of indexes.
pub proof fn indexes_are_within(outer: Node, level: Level) {
  require level <= outer.level

  spec (from, to) = (index_at(outer.first(), level), index_at(outer.end(), level))
  claim 0 <= from < to <= nodes_at(level)
  claim if level == outer.level { from == outer.index and to == from + 1 }
  claim every node: Node {
    if node.level == level { node.is_within(outer) == (from <= node.index < to) }
  }
}

// A page's node at one level is in the run of each node above that holds the page.
pub proof fn indexes_nest(page: PageNumber, level: Level, inner: Node, outer: Node) {
  require level <= inner.level <= outer.level, inner.holds(page), outer.holds(page)

  claim 0
    <= index_at(outer.first(), level)
    <= index_at(inner.first(), level)
    <= node_at(page, level).index
  claim node_at(page, level).index
    < index_at(inner.end(), level)
    <= index_at(outer.end(), level)
    <= nodes_at(level)
}

// The nodes of a level that end by a page are those with an index below its own.
pub proof fn index_parts_nodes(page: Int, level: Level) {
  require 0 <= page <= page_count

  spec index = index_at(page, level)
  claim 0 <= index <= nodes_at(level)
  claim every node: Node {
    if node.level == level {
      if node.index < index {
        node.end() <= page
      } else {
        node.first() >= page or not is_edge(page, level)
      }
    }
  }
}

// How many whole nodes the pages `first..=last` have, with and without the first of them.
pub proof fn count_is_one_more(first: PageNumber, last: PageNumber, level: Level) {
  spec node = node_at(first, level)

  require node.first() == first, node.end() <= last + 1

  spec count = (last + 1 - first) / span(level)
  claim count >= 1 and count - 1 == (last + 1 - node.end()) / span(level)
  claim first + count * span(level) == node.end() + (count - 1) * span(level)
  claim if count == 1 { first + count * span(level) == node.end() }
  claim if count > 1 {
    node.end() <= last and node_at(node.end(), level).end() <= last + 1
  }
}
