// Why a copy reaches its goal, and why the forecast of its tables is exact.

part of tree

// `goal` has this tree's copy, and `part` is within the copy's range.
spec fn Tree.is_source_of(self, goal: Layout, transfer: Transfer, part: Pages) -> Bool {
  @is_valid()
    and goal.is_copy_of(@layout, transfer)
    and transfer.range.first <= part.first
    and part.last <= transfer.range.last
}

// The run starts where `part` does, and goes on to its end or to a page that differs.
spec fn starts_with(goal: Layout, part: Pages, run: Run) -> Bool {
  part.first <= run.last
    and run.value.is_normal()
    and (every page in part.first..=run.last { goal.at(page) == run.value })
    and (run.last >= part.last or goal.at(run.last + 1) != run.value)
}

// A run of the source's entries under the limit is a run of the copy's.
proof fn Tree.run_is_copied(
  self,
  goal: Layout,
  transfer: Transfer,
  part: Pages,
  limited: Entry,
  last: PageNumber,
) {
  spec distance = transfer.origin - transfer.range.first

  require @is_source_of(goal, transfer, part), part.has(last), limited.is_normal()
  require every page in part.first + distance..=last + distance {
    @layout.at(page).limited_to(transfer.limit) == limited
  }

  require last == part.last or @layout.at(last + distance + 1).limited_to(transfer.limit) != limited

  spec value = transfer.applied_to(limited)
  claim starts_with(goal, part, Run { value, last })

  prove @layout.at(part.first + distance).limited_to(transfer.limit) == limited
  prove limited.limited_to(transfer.limit) == limited
  prove every page in part.first..=last { goal.at(page) == value } by {
    prove goal.at(page) == @layout.copy_at(transfer, page)
  }

  if last < part.last {
    @page_is_normal(last + distance + 1, 3)
    transfer.keeps_runs(@layout.at(last + distance + 1), limited)
  }
}

// A page's nodes need tables above the level where its walk ends, and not from there down.
proof fn Tree.tables_are_above_end(self, page: PageNumber, level: Level, end_level: Level) {
  spec (node, end) = (node_at(page, level), node_at(page, end_level))

  require @is_sound(), @memory.ends_at(end)

  claim @layout.needs_table(node) == (end_level < level)

  if end_level < level {
    @layout.needs_tables_above(end.parent(), node)
  } else if @layout.needs_table(node) {
    nodes.nodes_nest(node, end)
    @layout.needs_tables_above(node, end)
  }
}

// Only the tables that the range touches can become needless.
proof fn Tree.copy_is_ready(self, goal: Layout, range: Pages) {
  require @is_sound(), @layout.differs_within(goal, top, range)

  claim @is_tidy_below(goal, top, range.first, range.last + 1)

  prove every node: Node {
    if @memory.has_table(node) and not node.touches(range) { goal.needs_table(node) }
  }
}

proof fn Tree.part_can_be_copied(
  self,
  start: Tree,
  goal: Layout,
  node: Node,
  range: Pages,
  part: Pages,
  is_complete: Bool,
) {
  require is_part_of(part, range, node), start.layout.differs_within(goal, node, range)
  require @has_moved(start, goal, range.first, part.first, is_complete)
  require @is_tidy_below(goal, node, part.first, range.last + 1)

  spec child = node_at(part.first, node.level - 1)
  claim child.parent() == node and @layout.differs_within(goal, child, part)
  claim @is_tidy_below(goal, child, part.first, part.last + 1)
}

// The part's table, which the goal needs, was opened and then filled.
proof fn Tree.part_was_copied(
  self,
  before: Tree,
  opened: Tree,
  goal: Layout,
  child: Node,
  part: Pages,
  is_complete: Bool,
) {
  require 0 < child.level < 4, goal.needs_table(child)
  require opened.differs_in_table(before, child), opened.layout == before.layout
  require @has_advanced(opened, goal, child, part.first, part.last + 1, is_complete)
  require @is_tidy_below(goal, child, 0, 0)

  claim @has_changed_part(before, goal, child, part, is_complete)
}
