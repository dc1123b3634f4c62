// A processor that walks the simulated memory finds the page that `lookup` does.

part of pagetable

// Walks the tables as x86-64 does, by `root` and `read_word` alone. Only its claim and a test use
// it.
fn PageTable.walk_as_processor(self, virtual: Virtual) -> Mapping? {
  require is_canonical(virtual)
  claim result == @lookup(virtual)

  var table = @root()
  for level in reverse 0..4 {
    invariant @table_of(node_at(page_at(virtual), level)) == table

    proof @word_is_known(virtual, level)
    size: u64 = 4096 << (9 * level)
    found = @read_word(table + Physical(u64(virtual) / size % 512 * 8))
    prove found == @tree.memory.word_of(node_at(page_at(virtual), level))
    word = try found
    if word & 1 == 0 { return none }

    table = Physical(word & 0x000f_ffff_ffff_f000)
    permissions = Permissions {
      writable: word & 2 != 0,
      user: word & 4 != 0,
      executable: word >> 63 == 0,
    }

    if level == 0 or word & 0x80 != 0 {
      return Mapping {
        virtual: Virtual(u64(virtual) / size * size),
        physical: table,
        size,
        permissions,
      }
    }

    // A link takes away no permission.
    prove permissions == Permissions { writable: true, user: true, executable: true }
  }

  none
}

proof fn PageTable.word_is_known(self, virtual: Virtual, level: Level) {
  spec node = node_at(page_at(virtual), level)

  require is_canonical(virtual), @tree.memory.has_table(node_at(page_at(virtual), level + 1))

  spec word = @tree.memory.word_of(node)
  spec size = 4096 << (9 * level)
  claim node_at(page_at(virtual), level + 1).child(u64(virtual) / size % 512) == node
  claim if @table_of(node) is some(table) {
    level > 0 and word == x86.link(table)
  } else if @lookup(virtual) is some(page) {
    word == x86.leaf(page.physical, page.permissions, level)
      and x86.is_frame_address(page.physical)
      and page.size == size
      and u64(page.virtual) == u64(virtual) / size * size
  } else {
    word == 0
  }

  nodes.slot_leads_to_node(page_at(virtual), level)
  @tree.end_is_known(page_at(virtual), level)
  address_is_cut(virtual, level)
  if not @tree.memory.has_table(node) {
    @lookup_ends_at(virtual, level)
    leaf = @tree.memory.entry_of(node)
    if not leaf.is_empty() { mapping_is_aligned(leaf, level, virtual, virtual) }
  }
}

proof fn address_is_cut(virtual: Virtual, level: Level) {
  require is_canonical(virtual)

  spec size = 4096 << (9 * level)
  spec start = u64(virtual) & ~(page_size(level) - 1)
  claim size == page_size(level) and start == u64(virtual) / size * size
  claim u64(virtual) / size % 512 == pages.slot_of(page_at(virtual), level)
  claim u64(address_of(node_at(page_at(virtual), level).first())) == start

  cases level
}

proof fn PageTable.lookup_ends_at(self, virtual: Virtual, level: Level) {
  spec node = node_at(page_at(virtual), level)

  require is_canonical(virtual), @tree.memory.ends_at(node)

  spec leaf = @tree.memory.entry_of(node)
  claim @lookup(virtual) == if leaf.is_empty() { none } else { mapping_of(leaf, level, virtual) }

  (_, found) = @tree.memory.walk(virtual)
  @tree.has_one_end(page_at(virtual), min(level, found), max(level, found))
}

// A table that's in the same frame, with the same entries, reads the same.
proof fn PageTable.words_are_kept(self, before: PageTable) {
  require @tree.memory.has_tables_of(before.tree.memory)

  claim every at: Physical {
    if before.has_table_at(at) { @read_word(at) == before.read_word(at) }
  }

  prove every at: Physical {
    every node: Node {
      if before.table_of(node) == Physical(u64(at) / 4096 * 4096) {
        @read_word(at) == before.read_word(at)
      }
    }
  }
}
