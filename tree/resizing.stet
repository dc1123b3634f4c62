// Makes a memory with more frames or fewer, in which each table has the frame that it had.
//
// A table's position can't be kept. The short places start where the blocks end, and a low frame
// may have been lent a high block. So each table is copied to a position that its frame decides,
// and its links are changed to match. Freed tables are left behind, since their old links may lead
// to frames that are cut off.

part of memory

// The number of frames up to and including the last that's in use.
pub fn Memory.least_capacity(self) -> Size { @frames.marks().size }

pub fn Memory.resized(self, capacity: Size) -> Memory {
  is_used = @frames.marks()
  var memory = Memory.blank(@base, capacity), has_block = List.filled(is_used.size, false)
  for index in 0..is_used.size {
    if not is_used[index] { continue }
    has_block[index] = not @is_short(@tables[index])
    memory.copy_frame(self, index)
  }

  memory.frames = Pool.with_lent(capacity, is_used)
  memory.blocks = Pool.with_lent(capacity, has_block)
  memory
}

fn Memory.copy_frame(edit self, source: Memory, index: Index) {
  from = source.tables[index]
  to = @position_for(source, from)
  @tables[index] = to
  @coverage[index] = source.coverage[index]
  @block_owners[index] = index
  for slot in 0..(if source.is_short(from) { 1 } else { slot_count }) {
    @entries[to + slot] = @entry_for(source, source.entries[from + slot])
  }
}

// Where one of the source's tables goes. A full one takes the block with its frame's number.
fn Memory.position_for(self, source: Memory, table: Position) -> Position {
  index = source.index_of(table)
  if source.is_short(table) { @short_place(index) } else { index * slot_count }
}

fn Memory.entry_for(self, source: Memory, found: Entry) -> Entry {
  if found.is_link() { entry.link(@position_for(source, found.table())) } else { found }
}
