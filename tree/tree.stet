// The tree of tables, and the walks that read and change it.
//
// Between calls, the tree is as small as it can be: no table but the root could be replaced by one
// entry.
//
// Each walk is proved against the tree's layout (layout.stet). proofs/tree.stet has the lemmas.

part copying, proofs/apply, proofs/copying, proofs/counts, proofs/forecast, proofs/tree, runs

import ./address { Frame, Permissions, Virtual }
import ./change { Change }
import ./entry { Entry, Level, Position, root_level, slot_count, span }
import ./layout { Layout }
import ./memory { Memory, root }
import ./nodes { Node, node_at, nodes_at, numbered, page_at, top }
import ./pages { PageNumber, Pages, address_of, block_at, page_count, slot_of }
import ./rows
import ./transfer { Transfer }

pub type Tree { pub readonly memory: Memory, pub readonly layout: ProofOnly<Layout> }

// Wherever a walk ends, it finds what the layout has for every page there.
pub spec fn Tree.is_valid(self) -> Bool {
  opaque

  @memory.is_tree() and every node: Node {
    if @memory.ends_at(node) { @layout.is_all(node, @memory.entry_of(node)) }
  }
}

// It has no table that a layout doesn't need.
pub spec fn Tree.has_only_tables_for(self, goal: Layout) -> Bool {
  every node: Node {
    if @memory.has_table(node) { goal.needs_table(node) }
  }
}

// This is what holds between calls.
pub spec fn Tree.is_sound(self) -> Bool { @is_valid() and @has_only_tables_for(@layout) }

pub spec fn Tree.capacity(self) -> Int { @memory.frames.lent.size }

// It's valid, and has the frames that it had before.
pub spec fn Tree.follows(self, before: Tree) -> Bool {
  @is_valid() and @memory.follows(before.memory)
}

// If this node has a table, it can't be joined: its pages need it, or it links to others.
spec fn Tree.is_settled(self, node: Node) -> Bool {
  require node.level > 0

  not @memory.has_table(node)
    or @layout.needs_table(node)
    or any slot in 0..slot_count { @memory.has_table(node.child(slot)) }
}

// Only this node's table may have come, gone or moved.
spec fn Tree.differs_in_table(self, before: Tree, node: Node) -> Bool {
  @follows(before) and every other: Node {
    other == node or @memory.home(other) == before.memory.home(other)
  }
}

pub fn Tree.new(base: Frame, capacity: Size) -> Tree {
  proved require capacity > 0 and base + capacity <= address.frame_count
  claim result.is_sound() and result.layout == layout.unmapped() and result.capacity() == capacity
  claim result.memory.base == base

  Tree { memory: Memory.new(base, capacity), layout: proof_only(layout.unmapped()) }
}

// Gives the memory more frames or fewer. None that's in use may be cut off.
pub fn Tree.resize(edit self, capacity: Size) {
  proved require @is_sound() and @memory.has_tables_within(capacity)
  proved require @memory.base + capacity <= address.frame_count
  claim @is_sound() and @layout == old @layout and @capacity() == capacity
  claim @memory.has_tables_of(old @memory)

  @memory = @memory.resized(capacity)
}

// A range, and the lowest table that holds all of it and isn't short. Work on the range starts
// there and not at the root, which matters most for a small one. It's only valid until the tree
// changes.
pub type Scope {
  pub readonly range: Pages,
  level: Level,

  // The tables on the way down, by their level. Those below `level` mean nothing.
  path: [Position; root_level + 1],
}

fn Scope.table(self) -> Position { @path[@level] }

// The node that its table is for.
spec fn Scope.node(self) -> Node { node_at(@range.first, @level + 1) }

pub spec fn Tree.has_scope(self, scope: Scope) -> Bool {
  scope.node().spans(scope.range) and @has_path(scope, scope.level)
}

// The scope's path is right from the root down to this level.
spec fn Tree.has_path(self, scope: Scope, lowest: Level) -> Bool {
  every level in lowest..root_level + 1 {
    @memory.home(node_at(scope.range.first, level + 1)) == scope.path[level]
      and not @memory.is_short(scope.path[level])
  }
}

pub fn Tree.scope_of(self, range: Pages) -> Scope {
  proved require @is_valid()
  claim @has_scope(result) and result.range == range
  claim if range.size() == 1 and @memory.has_full_table(node_at(range.first, 1)) {
    result.level == 0
  }

  var path = [root; root_level + 1]
  for level in reverse 1..root_level + 1 {
    invariant @has_scope(Scope { range, level: level - 1, path })

    proof @entry_is_known(path[level], range.first, level)
    found = @memory.get(path[level], slot_of(range.first, level))

    // A range that fills an entry stops above it, where the entry can be replaced in one step.
    if not @memory.links_to_full(found) or range.touched_count(level) > 1 or range.fills(level) {
      proof if @memory.has_table(node_at(range.first, 1)) {
        has_tables_above(@memory, node_at(range.first, 1), node_at(range.first, level))
      }

      return Scope { range, level, path }
    }

    path[level - 1] = found.table()
  }

  Scope { range, level: 0, path }
}

// Returns the first page of the range that's mapped.
pub fn Tree.find_mapped(self, scope: Scope) -> PageNumber? {
  proved require @is_valid() and @has_scope(scope)
  claim @layout.has_first(scope.range, true, result)

  @find_in(scope.table(), scope.level, scope.range, true)
}

// Returns the first page of the range that isn't mapped.
pub fn Tree.find_hole(self, scope: Scope) -> PageNumber? {
  proved require @is_valid() and @has_scope(scope)
  claim @layout.has_first(scope.range, false, result)

  @find_in(scope.table(), scope.level, scope.range, false)
}

fn Tree.find_in(self, table: Position, level: Level, range: Pages, is_mapped: Bool) -> PageNumber? {
  decreases level
  proved require @is_valid() and @memory.holds_range(table, level, range)
  claim @layout.has_first(range, is_mapped, result)

  if level == 0 {
    proof @row_is_known(table, range)
    return range.first + try rows.find(@memory.row(table, range), is_mapped)
  }

  // All the pages of a short table are mapped, so a link to one counts as a leaf.
  for part in range.parts(level) {
    invariant _rest.are_left_of(range, level)
    invariant every page in range.first.._rest.start { @layout.at(page).is_empty() == is_mapped }

    spec child = node_at(part.first, level)
    proof nodes.page_is_in_child(part.first, @memory.owner(table))
    proof @entry_is_known(table, part.first, level)
    proof if @memory.has_table(child) and not @memory.has_full_table(child) {
      @short_table_is_known(child)
    }

    found = @memory.get(table, slot_of(part.first, level))
    if @memory.links_to_full(found) {
      if @find_in(found.table(), level - 1, part, is_mapped) is some(page) { return page }
    } else if found.is_empty() != is_mapped {
      return part.first
    }
  }

  none
}

// Returns how many tables too few the memory has for the result of a change, or 0 if it would fit.
pub fn Tree.shortfall(self, scope: Scope, change: Change) -> Int {
  spec after = @layout.changed(scope.range, change)

  proved require @is_sound() and @has_scope(scope) and @layout.allows(scope.range, change)
  claim result == max(after.table_count() - @capacity(), 0)

  proof @gain_decides_shortfall(scope, change)

  // There's usually room even for the worst case, and then no walk is needed.
  if change.split_count(scope.level, scope.range) <= @memory.frames.free_count() { return 0 }

  // The scope's own table and those above it don't matter. They're only freed if none are added.
  (growth, _) = @forecast(scope.table(), scope.level, scope.range, change, proof_only(after))
  max(growth - @memory.frames.free_count(), 0)
}

// Works out what `apply_in` would do to a table, without doing it. Returns the number of tables
// that would be added below it, less those freed, and the entry that could then replace it.
fn Tree.forecast(
  self,
  table: Position,
  level: Level,
  range: Pages,
  change: Change,
  goal: ProofOnly<Layout>,
) -> (Int, Entry?) {
  spec node = node_at(range.first, level + 1)

  decreases level
  proved require @is_sound()
    and @memory.home(node) == table
    and @layout.leads_to(goal, node, range, change)
  claim result.0 == @layout.gain_in(goal, node, level)
  claim result.1 == goal.one_entry_for(node)

  var entries = @memory.copy_of(table), growth = 0
  spec stored = entries
  if level == 0 {
    change.apply_to_row(edit entries[slot_of(range.first, 0)..slot_of(range.last, 0) + 1])
    proof @row_is_foreseen(goal, node, range, change, stored, entries)
    proof collapse_is_right(goal, node, entries)
    return (0, rows.collapse(entries, 0, range))
  }

  proof @forecast_starts(goal, node, range, change, entries)
  for part in range.parts(level) {
    invariant _rest.are_left_of(range, level)
    invariant growth
      == @layout.gain_in(goal, node, level) - @gain_left(goal, level, _rest.start, range.last)
    invariant @foresees(goal, node, _rest.start, range.last, entries)

    spec before = entries
    spec child = node_at(part.first, level)
    proof @part_is_foreseeable(goal, node, range, part, change, entries)
    proof {
      @entry_is_known(table, part.first, level)
      @layout.counts_node(child)
      goal.counts_node(child)
    }

    edit current = entries[slot_of(part.first, level)]
    proof @layout.in_place_is_right(goal, child, part, change, current)
    if change.in_place(current, level, part) is some(updated) {
      if current.is_link() { growth -= @subtree_size(current.table(), level - 1) }
      current = updated
    } else if current.is_link() {
      (growth_below, joined) = @forecast(current.table(), level - 1, part, change, goal)
      growth += growth_below
      if joined is some(updated) {
        growth -= 1
        current = updated
      }
    } else {
      proof @layout.split_count_is_right(goal, child, part, change, level)
      growth += change.split_count(level, part)
      current = entry.link(0)  // It doesn't matter where the new table would be.
    }

    proof @part_was_foreseen(goal, node, range, part, before, entries)
  }

  proof collapse_is_right(goal, node, entries)
  (growth, if level < root_level { rows.collapse(entries, level, range) } else { none })
}

// Makes a change that has no shortfall.
//
// The tables that it needs early in the range may be ones that it only frees later on. So a pass
// skips what it has no table for, and a second pass finishes the job. Making a change twice does no
// harm. Two passes are enough, since no table is freed above one that's added: the first pass frees
// all that will be freed.
pub fn Tree.apply(edit self, scope: Scope, change: Change) {
  spec after = (old @layout).changed(scope.range, change)

  proved require @is_sound() and @has_scope(scope) and @layout.allows(scope.range, change)
  proved require after.table_count() <= @capacity()
  claim @is_sound() and @follows(old self) and @layout == after

  proof @change_is_ready(scope, change)
  if scope.level == 0 {
    @change_row(scope.table(), scope.range, change)
  } else {
    goal: ProofOnly<Layout> = proof_only(after)
    var is_complete = @apply_in(scope.table(), scope.level, scope.range, change, goal)
    if not is_complete {
      proof @second_pass_is_ready(old self, scope, change)
      is_complete = @apply_in(scope.table(), scope.level, scope.range, change, goal)
    }

    // The second pass never runs out of tables.
    prove is_complete
    if not is_complete { panic("the forecast said that the change would fit") }
    proof @layout.is_decided_by_pages(after)
  }

  proof @scope_was_changed(old self, scope, change)
  @join_above(scope)
}

// Replaces the entry that `Memory.small_entry` found for an address. That never takes a table.
pub inline fn Tree.set_small(edit self, position: Position, address: Virtual, value: Entry) {
  spec node = node_at(page_at(address), 0)

  proved require @is_sound() and pages.is_canonical(address) and value.is_normal()
  proved require @memory.is_in_full_table(position) and @memory.node_stored_at(position) == node
  claim @is_sound()
    and @follows(old self)
    and @layout == (old @layout).changed(node.pages(), :put(value))
  claim @memory.frames.used_count <= old @memory.frames.used_count

  @memory.set_at(position, value)
  @layout = proof_only(@layout.changed(node.pages(), :put(value)))
  proof @small_entry_was_set(old self, page_at(address), value)
  if value.fits(1) and @memory.matches_neighbors(position) { @join_above_page(address) }
}

fn Tree.join_above_page(edit self, address: Virtual) {
  proved require @is_valid() and pages.is_canonical(address)
  proved require @memory.has_full_table(node_at(page_at(address), 1))
    and @is_tidy_off_path(page_at(address), 1)
  claim @is_sound() and @follows(old self) and @layout == old @layout
  claim @memory.frames.used_count <= old @memory.frames.used_count

  page = pages.page_of(address) else panic("an address that has an entry is canonical")
  @join_above(@scope_of(Pages { first: page, last: page }))
}

// Joins the table of a scope that was just changed, and then each one above, for as long as it can.
inline fn Tree.join_above(edit self, scope: Scope) {
  proved require @is_valid()
    and @has_scope(scope)
    and @is_tidy_off_path(scope.range.first, scope.level + 1)
  claim @is_sound() and @follows(old self) and @layout == old @layout
  claim @memory.frames.used_count <= old @memory.frames.used_count

  for level in scope.level + 1..root_level + 1 {
    // Only this table and those above it may still be needless.
    invariant @is_tidy_off_path(scope.range.first, level)
    invariant @has_path(scope, level - 1)

    spec before = self
    proof nodes.slot_leads_to_node(scope.range.first, level)
    is_joined = @join(scope.path[level], level, scope.range)
    proof @path_was_joined(before, scope.range.first, level)
    if not is_joined { break }
  }
}

// Returns false if it skipped part of the range for lack of a free table. Either way, it leaves no
// table below this one that the goal doesn't need.
fn Tree.apply_in(
  edit self,
  table: Position,
  level: Level,
  range: Pages,
  change: Change,
  goal: ProofOnly<Layout>,
) -> Bool {
  spec node = node_at(range.first, level + 1)

  decreases level
  proved require @is_valid() and @memory.home(node) == table and not @memory.is_short(table)
  proved require @layout.leads_to(goal, node, range, change)
  proved require @is_tidy_below(goal, node, range.first, range.last + 1)
  claim @has_advanced(old self, goal, node, range.first, range.last + 1, result)
  claim @is_tidy_below(goal, node, 0, 0)
  claim if (old self).has_room_for(goal) { result }

  if level == 0 {
    @change_row(table, range, change)
    return true
  }

  var is_complete = true
  for part in range.parts(level) {
    invariant _rest.are_left_of(range, level)
    invariant @has_advanced(old self, goal, node, range.first, _rest.start, is_complete)
    invariant if (old self).has_room_for(goal) { is_complete and @has_room_for(goal) }

    // Only the tables for the parts that are left may still be needless.
    invariant @is_tidy_below(goal, node, _rest.start, range.last + 1)

    var is_part_complete = true
    spec before = self
    spec child = node_at(part.first, level)
    proof @part_is_ready(old self, goal, node, range, part, change, is_complete)
    proof @entry_is_known(table, part.first, level)
    current = @memory.get(table, slot_of(part.first, level))
    proof @layout.in_place_is_right(goal, child, part, change, current)
    if change.in_place(current, level, part) is some(updated) {
      @replace(table, level, part.first, updated)
      prove @has_changed_part(before, goal, child, part, true)
    } else if not current.is_link() and @memory.frames.free_count() == 0 {
      is_part_complete = false
      proof @part_was_skipped(goal, child, part)
    } else if level == 1 and @short_form(current, part, change, goal) is some(leaf) {
      @make_short(table, part.first, leaf)
      proof @part_was_shortened(before, goal, child, part, leaf)
    } else {
      below = @open(table, level, part.first)
      spec opened = self
      is_part_complete = @apply_in(below, level - 1, part, change, goal)
      spec changed = self
      _ = @join(table, level, part)
      proof @part_was_joined(before, opened, changed, goal, child, part, change, is_part_complete)
    }

    proof @part_was_done(old self, before, goal, node, range, part, is_complete, is_part_complete)
    if not is_part_complete { is_complete = false }
  }

  is_complete
}

// For a change to the table below an entry at level 1, returns the leaf that would fill that table,
// if that's known without reading it. The leaf isn't aligned, or the change could be made in place.
fn Tree.short_form(
  self,
  current: Entry,
  part: Pages,
  change: Change,
  goal: ProofOnly<Layout>,
) -> Entry? {
  spec node = node_at(part.first, 1)

  proved require @is_valid()
    and @memory.has_table(node.parent())
    and @memory.entry_of(node) == current
  proved require @layout.leads_to(goal, node, part, change)
    and change.in_place(current, 1, part) is none
  claim if result is some(leaf) {
    part == node.pages() and leaf.is_normal() and not leaf.fits(1) and goal.is_all(node, leaf)
  }

  proof nodes.filled_node_is_the_range(node, part)
  prove change.suits(@layout.at(part.first)) and @memory.is_valid() and @memory.is_linked(node)
  if not part.fills(1) { return none }
  if change is :put(leaf) { return leaf }
  if not current.is_link() or not @memory.is_short(current.table()) { return none }
  proof @short_table_is_known(node)
  proof change.result_is_known(@memory.entry_of(node.child(0)), 1)
  change.applied_to(@memory.get(current.table(), 0))
}

// Makes a change to a range within one full table at level 0.
inline fn Tree.change_row(edit self, table: Position, range: Pages, change: Change) {
  proved require @is_valid()
    and @memory.holds_range(table, 0, range)
    and @layout.allows(range, change)
  claim @is_valid() and @memory.has_same_tables(old @memory)
  claim @layout == (old @layout).changed(range, change)

  proof @row_is_known(table, range)
  @memory.change_row(table, range, change)
  @layout = proof_only(@layout.changed(range, change))
  proof @row_was_changed(old self, table, range, change)
}

// Puts a leaf or the empty entry in place of the entry for `page`, and frees any tables below it.
inline fn Tree.replace(edit self, table: Position, level: Level, page: PageNumber, value: Entry) {
  spec node = node_at(page, level)

  proved require @has_entry_in(table, node) and value.is_normal() and value.fits(level)
  claim @follows(old self) and @layout == (old @layout).changed(node.pages(), :put(value))
  claim every other: Node {
    @memory.home(other) == if other.is_within(node) { none } else { (old @memory).home(other) }
  }

  proof @entry_is_known(table, page, level)
  slot = slot_of(page, level)
  current = @memory.get(table, slot)
  @memory.set(table, slot, value)
  proof { (old self).subtree_is_linked(@memory, node) }
  if current.is_link() { @release_subtree(current.table(), level - 1) }
  @layout = proof_only(@layout.changed(node.pages(), :put(value)))
  proof @entry_was_replaced(old self, node, value)
}

// Gives the entry for `page` at level 1 a short table, in place of whatever it had.
inline fn Tree.make_short(edit self, table: Position, page: PageNumber, leaf: Entry) {
  spec node = node_at(page, 1)

  proved require @has_entry_in(table, node) and leaf.is_normal() and not leaf.fits(1)
  proved require @memory.has_table(node) or @memory.frames.free_count() > 0
  claim @differs_in_table(old self, node) and @memory.has_table(node)
  claim @layout == (old @layout).changed(node.pages(), :put(leaf))

  proof @entry_is_known(table, page, 1)
  slot = slot_of(page, 1)
  current = @memory.get(table, slot)
  child = if current.is_link() {
    @memory.shorten(current.table(), page, leaf)
  } else {
    @memory.allocate_short(page, leaf)
  }

  @memory.set(table, slot, entry.link(child))
  @layout = proof_only(@layout.changed(node.pages(), :put(leaf)))
  proof @table_was_filled(old self, node, leaf)
}

// Returns a table with all of its entries, that says the same as the entry for `page` does. For a
// large leaf or an empty entry, that takes a new one.
fn Tree.open(edit self, table: Position, level: Level, page: PageNumber) -> Position {
  spec node = node_at(page, level)

  proved require @has_entry_in(table, node) and level > 0
  proved require @memory.has_table(node) or @memory.frames.free_count() > 0

  // A split keeps every address's translation and permissions.
  claim @differs_in_table(old self, node) and @layout == old @layout
  claim @memory.home(node) == result and not @memory.is_short(result)

  proof @entry_is_known(table, page, level)
  slot = slot_of(page, level)
  current = @memory.get(table, slot)
  if @memory.links_to_full(current) { return current.table() }

  spec fill = if current.is_link() { @memory.entry_of(node.child(0)) } else { current }
  proof if current.is_link() { @short_table_is_known(node) }
  child = if current.is_link() {
    @memory.lengthen(current.table(), page)
  } else {
    @memory.allocate(level - 1, page, current)
  }

  @memory.set(table, slot, entry.link(child))
  proof entry.fits_lower_levels(fill, level - 1, level)
  proof @table_was_filled(old self, node, fill)
  child
}

// Replaces the link to a range that was just changed with one entry, and frees its table, if one
// entry can say the same thing. Returns whether it did.
inline fn Tree.join(edit self, table: Position, level: Level, changed: Pages) -> Bool {
  spec node = node_at(changed.first, level)

  proved require @has_entry_in(table, node) and @memory.has_full_table(node)

  // A join keeps every address's translation and permissions.
  claim @differs_in_table(old self, node) and @layout == old @layout
  claim @memory.has_table(node) == not result
  claim @is_settled(node) and @memory.frames.used_count <= old @memory.frames.used_count

  proof @entry_is_known(table, changed.first, level)
  slot = slot_of(changed.first, level)
  child = @memory.get(table, slot).table()
  proof @table_is_uniform_if_pages_are(node)
  joined = @memory.collapsed(child, level - 1, changed) else return false
  @memory.set(table, slot, joined)
  @memory.release(child)
  proof { (old self).uniform_table_is_known(node) }
  proof @entry_was_replaced(old self, node, joined)
  true
}

// Frees a table and all those below it. Tables at level 0 have no links, so they aren't even read.
fn Tree.release_subtree(edit self, table: Position, level: Level) {
  spec node = (old @memory).owner(table)

  decreases level
  proved require @memory.is_valid() and @memory.is_in_use(table) and node.level == level + 1
  proved require level < root_level and is_linked_below(@memory, node)
  claim @memory.follows(old @memory) and @layout == old @layout
  claim every other: Node {
    @memory.home(other) == if other.is_within(node) { none } else { (old @memory).home(other) }
  }

  claim every other: Node {
    other.parent().is_within(node) or @memory.entry_of(other) == (old @memory).entry_of(other)
  }

  proof nodes.all_nest_in(node)
  if level > 0 {
    for slot in 0..slot_count {
      // The tables below the earlier slots are freed, and nothing else has changed.
      invariant is_cleared_up_to(@memory, old @memory, node, node.edge(slot))

      spec before = @memory
      proof next_child_is_linked(@memory, old @memory, node, slot)
      found = @memory.get(table, slot)
      if found.is_link() {
        // It's much quicker not to recurse for the lowest tables, which are nearly all of them.
        below = found.table()
        if level == 1 { @memory.release(below) } else { @release_subtree(below, level - 1) }

        // This table can still be read once it's freed, and the link has to go on naming the same
        // frame, whoever is lent that frame's block next (memory/releasing.stet).
        @memory.pin_link(table, slot)
      }

      proof child_was_cleared(@memory, before, old @memory, node, slot)
    }
  }

  @memory.release(table)
}

// The number of tables that `release_subtree` would free.
fn Tree.subtree_size(self, table: Position, level: Level) -> Int {
  spec node = @memory.owner(table)

  decreases level
  proved require @is_sound()
    and @memory.is_in_use(table)
    and node.level == level + 1
    and level < root_level
  claim result == @layout.tables_in(node, level + 1)

  proof @layout.counts_node(node)
  var size = 1
  if level > 0 {
    for slot in 0..slot_count {
      invariant size
        == 1
          + @layout.tables_before(level, node.edge(slot))
          - @layout.tables_before(level, node.first())

      proof nodes.child_is_between_edges(node, slot)
      proof @sound_entry_is_known(node.child(slot))
      found = @memory.get(table, slot)
      if found.is_link() { size += @subtree_size(found.table(), level - 1) }
    }
  }

  size
}
