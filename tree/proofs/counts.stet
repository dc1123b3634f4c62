// How the number of tables in use compares with the number that a layout needs.

part of tree

// Each node that needs a table has one.
proof fn Tree.has_needed_table(self, node: Node) {
  require @is_valid(), @layout.needs_table(node)
  decreases 4 - node.level

  claim @memory.has_table(node)

  if node.level < 4 {
    @layout.needs_tables_above(node, node.parent())
    @has_needed_table(node.parent())
  }
}

proof fn Tree.has_fewer_at(self, goal: Layout, level: Level, end: Int) {
  require @has_only_tables_for(goal), 0 <= end
  decreases end

  claim @memory.tables_at(level, end) <= goal.needed_at(level, end)
  claim (@memory.tables_at(level, end) == goal.needed_at(level, end)) == every index in 0..end {
    @memory.has_table(numbered(level, index)) == goal.needs_table(numbered(level, index))
  }

  if end > 0 { @has_fewer_at(goal, level, end - 1) }
}

// A sound tree has the fewest tables that it can.
pub proof fn Tree.has_fewest_tables(self) {
  require @is_sound()

  claim @memory.frames.used_count == @layout.table_count() <= @capacity()

  @memory.used_count_is_known()
  prove every node: Node { @memory.has_table(node) == @layout.needs_table(node) } by {
    if @layout.needs_table(node) { @has_needed_table(node) }
  }

  @has_fewer_at(@layout, 2, nodes_at(2))
}

// The goal fits in the memory, and no table is in use that it can do without.
spec fn Tree.has_room_for(self, goal: Layout) -> Bool {
  @has_only_tables_for(goal) and goal.table_count() <= @capacity()
}

// So there's a free frame for each table that's still missing.
proof fn Tree.has_frame_for(self, goal: Layout, node: Node) {
  require @is_valid(), @has_room_for(goal), 0 < node.level < 4
  require goal.needs_table(node), not @memory.has_table(node)

  claim @memory.frames.used_count < @capacity()

  @memory.used_count_is_known()
  prove numbered(node.level, node.index) == node and node.index < nodes_at(node.level)

  @has_fewer_at(goal, 1, nodes_at(1))
  @has_fewer_at(goal, 2, nodes_at(2))
  @has_fewer_at(goal, 3, nodes_at(3))
}
