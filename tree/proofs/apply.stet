// Why a change reaches its goal, which is the layout that it should leave.

part of tree

// The goal needs each table below this node, apart from those that touch the pages `from..to`.
spec fn Tree.is_tidy_below(self, goal: Layout, node: Node, from: Int, to: Int) -> Bool {
  every other: Node {
    if other.level < node.level and node.holds(other.first()) and @memory.has_table(other) {
      goal.needs_table(other) or (from < to and from < other.end() and other.first() < to)
    }
  }
}

// The pages `from..to` have reached the goal, though if it isn't complete, some may be as they
// were. No other page has changed.
spec fn Tree.has_moved(
  self,
  before: Tree,
  goal: Layout,
  from: Int,
  to: Int,
  is_complete: Bool,
) -> Bool {
  every page in 0..page_count {
    is_same = @layout.at(page) == before.layout.at(page)
    if from <= page < to {
      @layout.at(page) == goal.at(page) or (is_same and not is_complete)
    } else {
      is_same
    }
  }
}

// A pass has changed those pages, and no tables but the ones below this node.
spec fn Tree.has_advanced(
  self,
  before: Tree,
  goal: Layout,
  node: Node,
  from: Int,
  to: Int,
  is_complete: Bool,
) -> Bool {
  @follows(before)
    and @has_moved(before, goal, from, to, is_complete)
    and (is_complete or goal.needs_table(node))
    and every other: Node {
      (other.level < node.level and node.holds(other.first()))
        or @memory.home(other) == before.memory.home(other)
    }
}

// A pass has dealt with the part of its range that's in one entry.
spec fn Tree.has_changed_part(
  self,
  before: Tree,
  goal: Layout,
  child: Node,
  part: Pages,
  is_complete: Bool,
) -> Bool {
  opaque

  @follows(before)
    and @has_moved(before, goal, part.first, part.last + 1, is_complete)
    and (is_complete or goal.needs_table(child))
    and every other: Node {
      if other.is_within(child) {
        not @memory.has_table(other) or goal.needs_table(other)
      } else {
        @memory.home(other) == before.memory.home(other)
      }
    }
}

// It's all that a range has in one of this node's children.
spec fn is_part_of(part: Pages, range: Pages, node: Node) -> Bool {
  child = node_at(part.first, max(node.level - 1, 0))
  node.level > 1
    and node.spans(range)
    and part.first == max(range.first, child.first())
    and part.last == min(range.last, child.end() - 1)
}

proof fn Tree.part_is_ready(
  self,
  start: Tree,
  goal: Layout,
  node: Node,
  range: Pages,
  part: Pages,
  change: Change,
  is_complete: Bool,
) {
  require is_part_of(part, range, node), start.layout.leads_to(goal, node, range, change)
  require @has_moved(start, goal, range.first, part.first, is_complete)
  require @is_tidy_below(goal, node, part.first, range.last + 1)

  spec child = node_at(part.first, node.level - 1)
  claim child.parent() == node and @layout.leads_to(goal, child, part, change)
  claim @is_tidy_below(goal, child, part.first, part.last + 1)

  nodes.page_is_in_child(part.first, node)
  nodes.all_nest_in(child)
}

proof fn Tree.part_was_skipped(self, goal: Layout, child: Node, part: Pages) {
  require @is_valid(), 0 < child.level < 4, goal.needs_table(child), not @memory.has_table(child)

  claim @has_changed_part(self, goal, child, part, false)
  claim if @has_room_for(goal) { @memory.frames.used_count < @capacity() }

  has_none_below(@memory, child)
  if @has_room_for(goal) { @has_frame_for(goal, child) }
}

proof fn Tree.part_was_shortened(
  self,
  before: Tree,
  goal: Layout,
  child: Node,
  part: Pages,
  leaf: Entry,
) {
  require child.level == 1, part == child.pages(), goal.is_all(child, leaf), not leaf.fits(1)
  require @differs_in_table(before, child), @layout == before.layout.changed(part, :put(leaf))

  claim @has_changed_part(before, goal, child, part, true)

  nodes.all_nest_in(child)
  prove goal.at(child.first()) == leaf
  prove goal.needs_table(child) and @memory.is_valid()
}

// The part's table was opened, changed, and then joined if it could be.
proof fn Tree.part_was_joined(
  self,
  before: Tree,
  opened: Tree,
  changed: Tree,
  goal: Layout,
  child: Node,
  part: Pages,
  change: Change,
  is_complete: Bool,
) {
  require 0 < child.level < 4, before.layout.leads_to(goal, child, part, change)
  require opened.differs_in_table(before, child), opened.layout == before.layout
  require changed.has_advanced(opened, goal, child, part.first, part.last + 1, is_complete)
  require changed.is_tidy_below(goal, child, 0, 0)
  require @differs_in_table(changed, child), @layout == changed.layout
  require @is_settled(child)

  claim @has_changed_part(before, goal, child, part, is_complete)

  nodes.all_nest_in(child)
  if is_complete { @layout.needs_same(goal, child) }
  prove every slot in 0..slot_count {
    if @memory.has_table(child.child(slot)) { goal.needs_table(child) }
  } by {
    goal.needs_tables_above(child.child(slot), child)
  }

  prove not @memory.has_table(child) or goal.needs_table(child)
}

proof fn Tree.part_was_done(
  self,
  start: Tree,
  before: Tree,
  goal: Layout,
  node: Node,
  range: Pages,
  part: Pages,
  was_complete: Bool,
  is_part_complete: Bool,
) {
  require is_part_of(part, range, node)

  spec child = node_at(part.first, node.level - 1)

  require before.has_advanced(start, goal, node, range.first, part.first, was_complete)
  require before.is_tidy_below(goal, node, part.first, range.last + 1)
  require @has_changed_part(before, goal, child, part, is_part_complete)

  claim @has_advanced(
    start,
    goal,
    node,
    range.first,
    part.last + 1,
    was_complete and is_part_complete,
  )
  claim @is_tidy_below(goal, node, part.last + 1, range.last + 1)
  claim if before.has_room_for(goal) { @has_room_for(goal) }

  nodes.page_is_in_child(part.first, node)
  nodes.all_nest_in(child)
  if goal.needs_table(child) { goal.needs_tables_above(child, node) }
}
