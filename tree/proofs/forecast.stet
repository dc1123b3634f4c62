// Why the forecast of a change's tables is exact.

part of tree

// In a sound tree, an entry is a link exactly when its node needs a table.
proof fn Tree.sound_entry_is_known(self, node: Node) {
  require @is_sound(), node.level < 4, @memory.has_table(node.parent())

  spec found = @memory.entry_of(node)
  claim stands_for(found, @layout, node)
  claim if found.is_link() {
    @memory.home(node) == found.table() and @memory.owner(found.table()) == node
  }

  claim found.is_link() or (found.is_normal() and @layout.tables_in(node, node.level) == 0)

  prove @memory.is_valid() and @memory.is_linked(node)
  if not @memory.has_table(node) { prove @layout.at(node.first()) == found }
  if node.level > 0 { @layout.counts_node(node) }
}

// It's the entry that a sound tree has for this node of a layout, apart from where a link leads.
spec fn stands_for(found: Entry, goal: Layout, node: Node) -> Bool {
  if goal.needs_table(node) {
    found.is_link()
  } else {
    found == goal.at(node.first()) and not found.is_link()
  }
}

// This copy of a node's table has the goal's entries, apart from those for the pages `next..=last`,
// which are still the tree's.
spec fn Tree.foresees(
  self,
  goal: Layout,
  node: Node,
  next: Int,
  last: Int,
  entries: [Entry],
) -> Bool {
  node.level > 0 and entries.size == slot_count and every slot in 0..slot_count {
    child = node.child(slot)
    if next <= last and next < child.end() and child.first() <= last {
      entries[slot] == @memory.entry_of(child)
    } else {
      stands_for(entries[slot], goal, child)
    }
  }
}

// The tables that are gained in the entries for the pages `next..=last`.
spec fn Tree.gain_left(self, goal: Layout, level: Level, next: Int, last: PageNumber) -> Int {
  if not 0 <= next <= last { return 0 }
  @layout.gain_across(goal, node_at(next, level), node_at(last, level), level)
}

proof fn Tree.forecast_starts(
  self,
  goal: Layout,
  node: Node,
  range: Pages,
  change: Change,
  entries: [Entry],
) {
  require @is_sound(),
    node.level > 0,
    @memory.has_table(node),
    @layout.leads_to(goal, node, range, change)
  require entries.size == slot_count,
    every slot in 0..slot_count { entries[slot] == @memory.entry_of(node.child(slot)) }

  claim @foresees(goal, node, range.first, range.last, entries)
  claim @layout.gain_in(goal, node, node.level - 1)
    == @gain_left(goal, node.level - 1, range.first, range.last)

  @layout.gain_is_in_range(goal, node, range, change, node.level - 1, node.level - 1)
  prove every slot in 0..slot_count {
    node.child(slot).touches(range) or stands_for(entries[slot], goal, node.child(slot))
  } by {
    @sound_entry_is_known(node.child(slot))
    @layout.needs_same(goal, node.child(slot))
  }
}

proof fn Tree.row_is_foreseen(
  self,
  goal: Layout,
  node: Node,
  range: Pages,
  change: Change,
  stored: [Entry],
  entries: [Entry],
) {
  require @is_sound(),
    node.level == 1,
    @memory.has_table(node),
    @layout.leads_to(goal, node, range, change)
  require stored.size == slot_count, entries.size == slot_count
  require every slot in 0..slot_count { stored[slot] == @memory.entry_of(node.child(slot)) }
  require every slot in 0..slot_count {
    entries[slot]
      == if slot_of(range.first, 0) <= slot <= slot_of(range.last, 0) {
        change.applied_to(stored[slot])
      } else {
        stored[slot]
      }
  }

  claim every slot in 0..slot_count { stands_for(entries[slot], goal, node.child(slot)) } by {
    child = node.child(slot)
    nodes.small_node_is_a_page(child)
    @sound_entry_is_known(child)
    if range.has(child.first()) { change.result_is_known(stored[slot], 0) }
  }
}

proof fn Tree.part_is_foreseeable(
  self,
  goal: Layout,
  node: Node,
  range: Pages,
  part: Pages,
  change: Change,
  entries: [Entry],
) {
  require @is_sound(),
    is_part_of(part, range, node),
    @memory.has_table(node),
    @layout.leads_to(goal, node, range, change)
  require @foresees(goal, node, part.first, range.last, entries)

  spec level = node.level - 1
  spec child = node_at(part.first, level)
  claim child.parent() == node and @layout.leads_to(goal, child, part, change)
  claim entries[slot_of(part.first, level)] == @memory.entry_of(child)
  claim stands_for(@memory.entry_of(child), @layout, child)
  claim @gain_left(goal, level, part.first, range.last)
    == @layout.gain_in(goal, child, level) + @gain_left(goal, level, part.last + 1, range.last)

  nodes.page_is_in_child(part.first, node)
  @sound_entry_is_known(child)
  nodes.last_page_is_masked(part.first, level)
}

proof fn Tree.part_was_foreseen(
  self,
  goal: Layout,
  node: Node,
  range: Pages,
  part: Pages,
  before: [Entry],
  entries: [Entry],
) {
  require is_part_of(part, range, node), @foresees(goal, node, part.first, range.last, before)

  spec child = node_at(part.first, node.level - 1)
  spec changed = slot_of(part.first, node.level - 1)

  require entries.size == slot_count, stands_for(entries[changed], goal, child)
  require every slot in 0..slot_count { slot == changed or entries[slot] == before[slot] }

  claim @foresees(goal, node, part.last + 1, range.last, entries)

  nodes.page_is_in_child(part.first, node)
}

// A table's entries are all one that fits a level up, exactly when its node doesn't need it.
proof fn collapse_is_right(goal: Layout, node: Node, entries: [Entry]) {
  require node.level > 0, entries.size == slot_count
  require every slot in 0..slot_count { stands_for(entries[slot], goal, node.child(slot)) }

  spec is_uniform = node.level < 4
    and entries[0].fits(node.level)
    and every slot in 0..slot_count { entries[slot] == entries[0] }
  claim goal.one_entry_for(node) == if is_uniform { entries[0] } else { none }

  if is_uniform {
    goal.joins_children(node, entries[0])
  } else if not goal.needs_table(node) {
    prove every slot in 0..slot_count { entries[slot] == goal.at(node.first()) } by {
      if goal.needs_table(node.child(slot)) { goal.needs_tables_above(node.child(slot), node) }
    }
  }
}

// What a change gains below its scope's table says by how much it doesn't fit.
proof fn Tree.gain_decides_shortfall(self, scope: Scope, change: Change) {
  require @is_sound(), @has_scope(scope), @layout.allows(scope.range, change)

  spec goal = @layout.changed(scope.range, change)
  spec gain = @layout.gain_in(goal, scope.node(), scope.level)
  claim max(goal.table_count() - @capacity(), 0) == max(gain - @memory.frames.free_count(), 0)
  claim gain <= change.splits_up_to(scope.level, scope.range)

  @has_fewest_tables()
  @layout.counts_all()
  @layout.gain_is_below(goal, scope.node(), scope.range, change, 3)
  @layout.split_count_is_right(goal, scope.node(), scope.range, change, scope.level)
  if not goal.needs_table(scope.node()) {
    goal.counts_node(scope.node())
    @layout.count_is_natural(scope.node(), scope.level)
  }
}
