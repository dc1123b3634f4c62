// How many tables a layout gains by a change, and why `Change.split_count` counts them.

part of layout

// How many more of the nodes `from..to` of a level need a table in `goal`.
spec fn Layout.gain_at(self, goal: Layout, level: Level, from: Int, to: Int) -> Int {
  (goal.needed_at(level, to) - goal.needed_at(level, from))
    - (@needed_at(level, to) - @needed_at(level, from))
}

spec fn is_in_run(node: Node, level: Level, from: Int, to: Int) -> Bool {
  node.level == level and from <= node.index < to
}

// Each node in a run gains a table, loses one or stays as it was.
proof fn Layout.gain_is_bounded(self, goal: Layout, level: Level, from: Int, to: Int) {
  require 0 <= from <= to <= nodes_at(level)
  decreases to

  spec gain = @gain_at(goal, level, from, to)
  claim if every node: Node {
    if is_in_run(node, level, from, to) { goal.needs_table(node) == @needs_table(node) }
  } {
    gain == 0
  }

  claim if every node: Node {
    if is_in_run(node, level, from, to) and goal.needs_table(node) { @needs_table(node) }
  } {
    gain <= 0
  }

  if from < to {
    @gain_is_bounded(goal, level, from, to - 1)
    @counts_next(level, to - 1)
    goal.counts_next(level, to - 1)
  }
}

proof fn Layout.run_needs_none(self, level: Level, from: Int, to: Int) {
  require 0 <= from <= to <= nodes_at(level)
  require every node: Node {
    if is_in_run(node, level, from, to) { not @needs_table(node) }
  }

  decreases to

  claim @needed_at(level, to) == @needed_at(level, from)

  if from < to { @run_needs_none(level, from, to - 1) }
}

proof fn Layout.needs_none_in(self, node: Node, level: Level) {
  require level <= node.level, not @needs_table(node)
  decreases level

  claim @tables_in(node, level) == 0

  if level > 0 {
    @needs_none_in(node, level - 1)
    prove every inner: Node {
      if inner.is_within(node) { not @needs_table(inner) }
    } by {
      if @needs_table(inner) { @needs_tables_above(inner, node) }
    }

    @run_needs_none(level, index_at(node.first(), level), index_at(node.end(), level))
  }
}

// The tables within a node are its own and those below it.
pub proof fn Layout.counts_node(self, node: Node) {
  require 0 < node.level < 4

  claim @tables_in(node, node.level) == @tables_in(node, node.level - 1) + Int(@needs_table(node))
  claim @needs_table(node) or @tables_in(node, node.level) == 0

  @counts_next(node.level, node.index)
  if not @needs_table(node) { @needs_none_in(node, node.level) }
}

// One entry covers the node, and the change would alter it.
pub spec fn Layout.is_split_by(self, node: Node, change: Change) -> Bool {
  not @needs_table(node) and change.applied_to(@at(node.first())) != @at(node.first())
}

// What a change does to one node's need of a table.
proof fn Layout.node_gain_is_known(
  self,
  goal: Layout,
  outer: Node,
  node: Node,
  range: Pages,
  change: Change,
) {
  require @leads_to(goal, outer, range, change), node.is_within(outer), node.level < 4

  spec is_kept_whole = node.is_covered_by(range) and change.is_aligned_at(node.level)
  claim node.touches(range) or goal.needs_table(node) == @needs_table(node)
  claim if is_kept_whole and goal.needs_table(node) { @needs_table(node) }
  claim if @is_split_by(outer, change) {
    not @needs_table(node) and (is_kept_whole or not node.touches(range) or goal.needs_table(node))
  }

  nodes_nest(node, outer)
  spec first = @at(node.first())
  if not node.touches(range) { @needs_same(goal, node) }
  if is_kept_whole and (change is :put(_) or not @needs_table(node)) {
    change.keeps_alignment(first, node.level)
  }

  if @is_split_by(outer, change) {
    if @needs_table(node) { @needs_tables_above(node, outer) }
    if node.touches(range) {
      prove goal.at(max(node.first(), range.first)) == change.applied_to(first)
      prove range.has(node.end() - 1) or goal.at(node.end() - 1) == first
    }
  }
}

// At one level, a change gains nothing outside the nodes that hold its ends and those between.
proof fn Layout.level_gain_is_in_range(
  self,
  goal: Layout,
  outer: Node,
  range: Pages,
  change: Change,
  level: Level,
  from: Int,
  to: Int,
) {
  require @leads_to(goal, outer, range, change), level <= outer.level

  spec (start, end) = (index_at(outer.first(), level), index_at(outer.end(), level))

  require 0 <= from <= node_at(range.first, level).index,
    node_at(range.last, level).index < to <= nodes_at(level)
  require start <= from, to <= end

  claim @gain_at(goal, level, start, end) == @gain_at(goal, level, from, to)

  nodes.indexes_are_within(outer, level)
  prove every node: Node {
    if is_in_run(node, level, start, from) or is_in_run(node, level, to, end) {
      goal.needs_table(node) == @needs_table(node)
    }
  }

  @gain_is_bounded(goal, level, start, from)
  @gain_is_bounded(goal, level, to, end)
}

proof fn Layout.level_gain_is_known(
  self,
  goal: Layout,
  outer: Node,
  range: Pages,
  change: Change,
  level: Level,
) {
  require @leads_to(goal, outer, range, change), level <= outer.level

  spec gain = @gain_at(goal, level, index_at(outer.first(), level), index_at(outer.end(), level))
  claim gain <= change.splits_at(level, range)
  claim if @is_split_by(outer, change) { gain == change.splits_at(level, range) }

  spec (first, last) = (node_at(range.first, level), node_at(range.last, level))
  @level_gain_is_in_range(goal, outer, range, change, level, first.index, last.index + 1)
  @end_gain_is_known(goal, outer, first, range, change)
  if first != last {
    @end_gain_is_known(goal, outer, last, range, change)

    @covered_gain_is_known(goal, outer, range, change, level, first.index + 1, last.index)
  }
}

// A node that holds one end of the range.
proof fn Layout.end_gain_is_known(
  self,
  goal: Layout,
  outer: Node,
  node: Node,
  range: Pages,
  change: Change,
) {
  require @leads_to(goal, outer, range, change),
    node.is_within(outer),
    node.level < 4,
    node.touches(range)

  spec gain = @gain_at(goal, node.level, node.index, node.index + 1)
  spec most = Int(not (node.is_covered_by(range) and change.is_aligned_at(node.level)))
  claim gain <= most and if @is_split_by(outer, change) { gain == most }

  @node_gain_is_known(goal, outer, node, range, change)
  @counts_next(node.level, node.index)
}

// The nodes between the range's ends.
proof fn Layout.covered_gain_is_known(
  self,
  goal: Layout,
  outer: Node,
  range: Pages,
  change: Change,
  level: Level,
  from: Int,
  to: Int,
) {
  require @leads_to(goal, outer, range, change), 0 <= from <= to <= nodes_at(level)
  require every node: Node {
    if is_in_run(node, level, from, to) { node.is_within(outer) and node.is_covered_by(range) }
  }

  decreases to

  spec gain = @gain_at(goal, level, from, to)
  spec most = if change.is_aligned_at(level) { 0 } else { to - from }
  claim gain <= most and if @is_split_by(outer, change) { gain == most }

  if from < to {
    @covered_gain_is_known(goal, outer, range, change, level, from, to - 1)
    @end_gain_is_known(goal, outer, numbered(level, to - 1), range, change)
  }
}

// `Change.split_count` is never too low, and it's exact where the change splits a single entry.
pub proof fn Layout.split_count_is_right(
  self,
  goal: Layout,
  node: Node,
  range: Pages,
  change: Change,
  level: Level,
) {
  require @leads_to(goal, node, range, change), level <= node.level
  decreases level

  claim @gain_in(goal, node, level) <= change.splits_up_to(level, range)
  claim if @is_split_by(node, change) {
    @gain_in(goal, node, level) == change.splits_up_to(level, range)
  }

  if level > 0 {
    @split_count_is_right(goal, node, range, change, level - 1)
    @level_gain_is_known(goal, node, range, change, level)
  }
}

// The gain from `level` down, between the start of one node and the end of another.
pub spec fn Layout.gain_across(self, goal: Layout, first: Node, last: Node, level: Level) -> Int {
  (goal.tables_before(level, last.end()) - goal.tables_before(level, first.first()))
    - (@tables_before(level, last.end()) - @tables_before(level, first.first()))
}

// All of a change's gain is between two nodes that hold the ends of its range.
pub proof fn Layout.gain_is_in_range(
  self,
  goal: Layout,
  outer: Node,
  range: Pages,
  change: Change,
  height: nodes.Height,
  level: Level,
) {
  require @leads_to(goal, outer, range, change), level <= height <= outer.level
  decreases level

  spec first = node_at(range.first, height)
  spec last = node_at(range.last, height)
  claim @gain_in(goal, outer, level) == @gain_across(goal, first, last, level)

  if level > 0 {
    @gain_is_in_range(goal, outer, range, change, height, level - 1)
    nodes.indexes_nest(range.last, level, last, outer)
    @level_gain_is_in_range(
      goal,
      outer,
      range,
      change,
      level,
      index_at(first.first(), level),
      index_at(last.end(), level),
    )
  }
}

// If a range is within a node that has a table, that table and those above it can only be lost.
pub proof fn Layout.gain_is_below(
  self,
  goal: Layout,
  node: Node,
  range: Pages,
  change: Change,
  level: Level,
) {
  require @leads_to(goal, top, range, change), node.spans(range), @needs_table(node)
  require 0 <= node.level - 1 <= level
  decreases level

  spec gain = @gain_in(goal, node, node.level - 1)
  claim @gain_in(goal, top, level) <= gain
  claim if goal.needs_table(node) { @gain_in(goal, top, level) == gain }

  if level == node.level - 1 {
    @gain_is_in_range(goal, top, range, change, node.level, level)
  } else {
    above = node_at(range.first, level)
    nodes_nest(node, above)
    @gain_is_below(goal, node, range, change, level - 1)
    @level_gain_is_in_range(goal, top, range, change, level, above.index, above.index + 1)
    @needs_tables_above(node, above)
    @counts_next(level, above.index)
    goal.counts_next(level, above.index)
  }
}

pub proof fn Layout.counts_all(self) { claim @table_count() == 1 + @tables_in(top, 3) }

pub proof fn Layout.count_is_natural(self, node: Node, level: Level) {
  require level <= node.level
  decreases level

  claim @tables_in(node, level) >= 0

  if level > 0 { @count_is_natural(node, level - 1) }
}

// How many more tables `goal` needs for the nodes of one level that end by this page.
pub spec fn Layout.gain_before(self, goal: Layout, level: Level, page: Int) -> Int {
  goal.needed_at(level, index_at(page, level)) - @needed_at(level, index_at(page, level))
}

// Nothing is gained before a range's first node, or after its last.
pub proof fn Layout.gains_nothing_outside(
  self,
  goal: Layout,
  range: Pages,
  level: Level,
  page: Int,
) {
  require @differs_within(goal, top, range), 0 <= page <= page_count

  spec gain = @gain_before(goal, level, page)
  claim if page <= range.first { gain == 0 }
  claim if page > range.last and nodes.is_edge(page, level) {
    gain == @gain_before(goal, level, page_count)
  }

  prove every node: Node {
    node.touches(range) or goal.needs_table(node) == @needs_table(node)
  }

  spec index = index_at(page, level)
  nodes.index_parts_nodes(page, level)
  @gain_is_bounded(goal, level, 0, index)
  @gain_is_bounded(goal, level, index, nodes_at(level))
}

pub proof fn Layout.next_gain_is_known(self, goal: Layout, level: Level, page: PageNumber) {
  spec node = node_at(page, level)
  claim nodes.is_edge(node.end(), level)
  claim @gain_before(goal, level, node.end())
    == @gain_before(goal, level, page) + Int(goal.needs_table(node)) - Int(@needs_table(node))

  nodes.last_page_is_masked(page, level)
  @counts_next(level, node.index)
}

// The pages `first..=last` were unmapped, and all get one entry. They fill `count` nodes.
pub proof fn Layout.filled_gain_is_known(
  self,
  goal: Layout,
  level: Level,
  first: PageNumber,
  last: PageNumber,
  value: Entry,
  count: Int,
) {
  require node_at(first, level).first() == first, node_at(first, level).end() <= last + 1
  require count == (last + 1 - first) / entry.span(level)
  require every page in first..=last { @at(page) == entry.empty and goal.at(page) == value }
  decreases count

  spec end = first + count * entry.span(level)
  claim first < end <= last + 1 and nodes.is_edge(end, level)
  claim @gain_before(goal, level, end)
    == @gain_before(goal, level, first) + if value.fits(level) { 0 } else { count }

  spec node = node_at(first, level)
  nodes.count_is_one_more(first, last, level)
  @next_gain_is_known(goal, level, first)
  prove not @needs_table(node) and goal.needs_table(node) == not value.fits(level)
  if count > 1 {
    @filled_gain_is_known(goal, level, node.end(), last, value, count - 1)
  }
}
