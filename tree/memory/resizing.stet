// Makes a memory with more frames or fewer, in which each table has the frame that it had.
//
// A table's position can't be kept. The short places start where the blocks end, and a low frame
// may have been lent a high block. So each table is copied to a position that its frame decides,
// and its links are changed to match. Freed tables are left behind, since their old links may lead
// to frames that are cut off.

part of memory

// The number of frames up to and including the last that's in use.
pub fn Memory.least_capacity(self) -> Size {
  proved require @is_valid()
  claim @has_tables_within(result) and not @has_tables_within(result - 1)
  claim @frames.used_count <= result <= @frames.lent.size

  count = @frames.marks().size
  proof @frame_is_in_use(count - 1)
  count
}

// Returns a memory of `capacity` frames that has the same tree. Its free frames read as zeros.
pub fn Memory.resized(self, capacity: Size) -> Memory {
  proved require @is_tree() and @has_tables_within(capacity) and @base + capacity <= frame_count
  claim result.is_tree() and result.has_tables_of(self) and result.frames.lent.size == capacity

  is_used = @frames.marks()
  proof @frame_is_in_use(is_used.size - 1)
  var memory = Memory.blank(@base, capacity), has_block = List.filled(is_used.size, false)
  for index in 0..is_used.size {
    invariant memory.has_copied(self, index) and memory.tables.size == capacity

    // The blocks that are taken are those of the full tables that have been copied.
    invariant every i, is_full in has_block {
      is_full == (i < index and is_used[i] and not @is_short(@tables[i]))
    }

    if not is_used[index] { continue }
    has_block[index] = not @is_short(@tables[index])
    memory.copy_frame(self, index)
  }

  memory.frames = Pool.with_lent(capacity, is_used)
  memory.blocks = Pool.with_lent(capacity, has_block)
  memory.frame_of = @frame_of
  memory.node_of = proof_only(range_list(0, capacity).map(i => @node_of.get(i) else top))
  proof memory.copy_is_valid(self)
  proof memory.copy_is_same_tree(self)
  memory
}

fn Memory.copy_frame(edit self, source: Memory, index: Index) {
  proved require source.is_tree() and source.has_tables_within(@tables.size)
  proved require @has_copied(source, index) and source.is_used(index)
  claim @has_copied(source, index + 1) and @tables.size == old @tables.size

  proof source.frame_is_in_use(index)
  from = source.tables[index]
  to = @position_for(source, from)
  size = if source.is_short(from) { 1 } else { slot_count }
  @tables[index] = to
  @coverage[index] = source.coverage[index]
  @block_owners[index] = index
  for slot in 0..size {
    invariant @has_readable_entries()
    invariant every at in 0..@entries.size {
      to <= at < to + size or @entries[at] == (old @entries)[at]
    }

    invariant every i in 0..slot {
      @entries[to + i] == @counterpart(source, source.entries[from + i])
    }

    proof @entry_has_counterpart(source, index, slot)
    @entries[to + slot] = @entry_for(source, source.entries[from + slot])
  }
}

// Where one of the source's tables goes. A full one takes the block with its frame's number.
fn Memory.position_for(self, source: Memory, table: Position) -> Position {
  index = source.index_of(table)
  if source.is_short(table) { @short_place(index) } else { index * slot_count }
}

fn Memory.entry_for(self, source: Memory, found: Entry) -> Entry {
  if found.is_link() { entry.link(@position_for(source, found.table())) } else { found }
}
