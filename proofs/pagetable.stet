// From the tree's pages and entries to the addresses that callers see.

part of pagetable

spec fn Request.precondition(self) -> Precondition {
  match @action {
    :map(_, _) => :unmapped
    :remap(_, _) | :unmap | :limit(_) => :anything
    :protect(_) => :mapped
  }
}

spec fn target_by(leaf: Entry, at: Virtual) -> Target {
  Target { physical: u64(leaf.physical_of(at)), permissions: leaf.permissions() }
}

// What a search of a request's pages says of its addresses.
proof fn PageTable.search_is_known(self, request: Request, found: PageNumber?) {
  require request.is_valid(), request.precondition() is not :anything
  require request.pages() is some(range)
    and @tree.layout.has_first(range, request.action is :map(_, _), found)

  claim if found is some(page) {
    @first_objects_to(request, address_of(page))
  } else {
    @accepts(request)
  }
}

proof fn PageTable.request_was_done(self, request: Request, before: PageTable) {
  require before.accepts(request),
    @tree.layout == before.layout_after(request),
    @tree.follows(before.tree)

  claim @has_done(request, before) and @is_same_outside(request, before)

  prove every at: Virtual {
    @target_of(at)
      == if request.holds(at) {
        request.target_after(at, before.target_of(at))
      } else {
        before.target_of(at)
      }
  } by {
    if request.holds(at) {
      request.leaf_is_known(at, before.tree.layout.at(page_at(at)))
    }
  }
}

// What the entry for an address in a request's range becomes.
proof fn Request.leaf_is_known(self, at: Virtual, before: Entry) {
  require @is_valid(), @holds(at)

  spec leaf = @change().applied_to(before)
  claim match @action {
    :map(physical, permissions) | :remap(physical, permissions) => not leaf.is_empty()
      and leaf.permissions() == permissions
      and u64(leaf.physical_of(at)) == u64(physical) + (u64(at) - u64(@virtual))
    :unmap => leaf.is_empty()
    :protect(permissions) => leaf.is_empty() == before.is_empty()
      and leaf.permissions() == permissions
      and leaf.physical_of(at) == before.physical_of(at)
    :limit(limit) => leaf.is_empty() == before.is_empty()
      and (leaf.is_empty() or target_by(leaf, at) == target_by(before, at).limited_to(limit))
  }

  if @action is :map(physical, permissions) | :remap(physical, permissions) {
    entry.leaf_keeps_step(@virtual, physical, permissions, at)
  }
}

// A change to the one entry that `single_page` found is the whole of its request.
proof fn PageTable.small_request_was_done(self, request: Request, before: PageTable) {
  spec node = node_at(page_at(request.virtual), 0)
  spec current = before.tree.layout.at(node.first())

  require request.is_valid(), request.size == 4096, @tree.follows(before.tree)
  require request.precondition() is :anything
    or current.is_empty() == (request.precondition() is :unmapped)
  require @tree.layout
    == before.tree.layout.changed(node.pages(), :put(request.change().applied_to(current)))

  claim @has_done(request, before) and @is_same_outside(request, before)

  @request_was_done(request, before)
}

// The leaf that a walk ends at is a page, and no larger one could hold its address.
proof fn PageTable.page_is_known(self, virtual: Virtual, leaf: Entry, level: Level) {
  spec node = node_at(page_at(virtual), level)

  require is_in_a_half(virtual, 0), @tree.memory.ends_at(node), @tree.layout.is_all(node, leaf)
  require leaf.is_normal(), leaf.fits(level), not leaf.is_empty()

  spec page = mapping_of(leaf, level, virtual)
  claim page.holds(virtual) and @could_be_page(page)
  claim every other: Mapping {
    if other.holds(virtual) and @could_be_page(other) { other.size <= page.size }
  } by {
    larger = if other.size == 1 << 30 { 2 } else { 1 }
    if other.size > page.size {
      @page_needs_no_table(other, larger, virtual)
      nodes.nodes_nest(node.parent(), node_at(page_at(virtual), larger))
      @tree.layout.needs_tables_above(node.parent(), node_at(page_at(virtual), larger))
    }
  }

  prove every at: Virtual {
    if page.holds(at) {
      @target_of(at) == Target {
        physical: u64(page.physical) + (u64(at) - u64(page.virtual)),
        permissions: page.permissions,
      }
    }
  } by {
    mapping_is_aligned(leaf, level, virtual, at)
  }
}

proof fn mapping_is_aligned(leaf: Entry, level: Level, virtual: Virtual, at: Virtual) {
  require is_in_a_half(virtual, 0), leaf.fits(level), not leaf.is_empty()

  spec page = mapping_of(leaf, level, virtual)
  claim level < 3 and page.size == [4096, 1 << 21, 1 << 30][level] and page.holds(virtual)
  claim u64(page.virtual) % page.size == 0 and u64(page.physical) % page.size == 0
  claim if page.holds(at) {
    is_in_a_half(at, 0) and node_at(page_at(virtual), level).holds(page_at(at))
  }

  claim if page.holds(at) {
    u64(leaf.physical_of(at)) == u64(page.physical) + (u64(at) - u64(page.virtual))
  }
}

proof fn PageTable.page_has_one_leaf(self, page: Mapping, at: Virtual) {
  require @could_be_page(page), page.holds(at)

  spec leaf = entry.leaf(page.virtual, page.physical, page.permissions)
  spec found = @tree.layout.at(page_at(at))
  claim found == leaf

  prove @target_of(at) == Target {
    physical: u64(page.physical) + (u64(at) - u64(page.virtual)),
    permissions: page.permissions,
  }

  @tree.page_is_normal(page_at(at), 3)
  entry.same_target_is_same_leaf(found, leaf, at)
}

// All of a stretch that could be one page has the same entry in the layout, and that entry fits.
proof fn PageTable.page_needs_no_table(self, page: Mapping, level: Level, virtual: Virtual) {
  require @could_be_page(page), page.holds(virtual), page.size == page_size(level), 0 < level < 3

  spec node = node_at(page_at(virtual), level)
  claim not @tree.layout.needs_table(node)

  leaf = entry.leaf(page.virtual, page.physical, page.permissions)
  prove @target_of(virtual) is not none
    and @target_of(page.virtual) is some(start)
    and start.physical == u64(page.physical)
  prove is_in_a_half(virtual, 0) and u64(page.physical) < 1 << 52
  prove u64(page.virtual) % 4096 == 0 and u64(page.physical) % 4096 == 0 and leaf.fits(level)

  prove every number in node.first()..node.end() { @tree.layout.at(number) == leaf } by {
    page.holds_its_pages(level, virtual, number)
    @page_has_one_leaf(page, address_of(number))
  }
}

proof fn Mapping.holds_its_pages(self, level: Level, virtual: Virtual, number: PageNumber) {
  require @size == page_size(level), level < 3, u64(@virtual) % @size == 0, @holds(virtual)
  require is_in_a_half(virtual, 0), node_at(page_at(virtual), level).holds(number)

  claim @holds(address_of(number)) and page_at(address_of(number)) == number
}
