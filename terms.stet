// The terms in which pagetable.stet makes its claims. None of this runs. It has its own numbers and
// exact arithmetic, so that a slip in the code's masks can't satisfy it.
//
// Each term comes before its uses, so this can be read from the top. Those that aren't `pub` tie
// the others to the tree, and to its layout of one entry for each small page (tree/layout.stet).

part of pagetable

// 1. Ranges of virtual addresses

pub spec fn is_within(at: Virtual, start: Virtual, size: u64) -> Bool {
  u64(start) <= u64(at) < u64(start) + size
}

pub spec fn is_aligned(virtual: Virtual, size: u64) -> Bool {
  u64(virtual) % 4096 == 0 and size % 4096 == 0
}

// The range is within the lowest 2^47 addresses, or the highest.
pub spec fn is_in_a_half(virtual: Virtual, size: u64) -> Bool {
  end = if u64(virtual) < 1 << 47 { 1 << 47 } else { 1 << 64 }
  u64(virtual) >= end - (1 << 47) and u64(virtual) + size <= end
}

// The refusal says something that's wrong with this virtual range.
pub spec fn may_refuse_range(virtual: Virtual, size: u64, refusal: Refusal) -> Bool {
  (refusal is :misaligned and not is_aligned(virtual, size))
    or (refusal is :outside_virtual_space and not is_in_a_half(virtual, size))
}

// 2. Where an address leads, and who may use it

// Where one byte's address leads, and what it allows.
pub spec data Target { physical: Int, permissions: Permissions }

// It leads to the same place, and allows only what both it and the limit do.
pub spec fn Target.limited_to(self, limit: Permissions) -> Target {
  Target {
    physical: @physical,
    permissions: Permissions {
      writable: @permissions.writable and limit.writable,
      executable: @permissions.executable and limit.executable,
      user: @permissions.user and limit.user,
    },
  }
}

// What the page table means. Each change claims what it does to this, and `translate` and `lookup`
// claim to agree with it.
pub spec fn PageTable.target_of(self, virtual: Virtual) -> Target? {
  opaque

  leaf = @tree.layout.at(page_at(virtual))
  if not is_in_a_half(virtual, 0) or leaf.is_empty() { return none }
  Target { physical: u64(leaf.physical_of(virtual)), permissions: leaf.permissions() }
}

pub spec fn allows(permissions: Permissions, access: Access, mode: Mode) -> Bool {
  (mode is :kernel or permissions.user) and match access {
    :read => true
    :write => permissions.writable
    :execute => permissions.executable
  }
}

// The first reason why an access isn't allowed, if there is one.
pub spec fn PageTable.fault_at(self, virtual: Virtual, access: Access, mode: Mode) -> Fault? {
  if not is_in_a_half(virtual, 0) { return :not_canonical }
  target = @target_of(virtual) else return :not_present
  if mode is :user and not target.permissions.user { return :kernel_only }
  if access is :write and not target.permissions.writable { return :not_writable }
  if access is :execute and not target.permissions.executable { return :not_executable }
  none
}

// Each access that's allowed at `at` is allowed at `other_at` in `other`, and reaches the same
// byte.
pub spec fn PageTable.allows_no_more(
  self,
  at: Virtual,
  other: PageTable,
  other_at: Virtual,
) -> Bool {
  if @target_of(at) is some(target) {
    other.target_of(other_at) is some(original)
      and target.physical == original.physical
      and every access: Access {
        every mode: Mode {
          if allows(target.permissions, access, mode) { allows(original.permissions, access, mode) }
        }
      }
  }
}

// Every address outside the range leads where it did, with the permissions that it had.
pub spec fn PageTable.is_same_outside_range(
  self,
  start: Virtual,
  size: u64,
  before: PageTable,
) -> Bool {
  every at: Virtual {
    is_within(at, start, size) or @target_of(at) == before.target_of(at)
  }
}

// 3. Pages

pub spec fn Mapping.holds(self, at: Virtual) -> Bool { is_within(at, @virtual, @size) }

// It has one of the three sizes, and its memory is aligned, contiguous and uniformly protected.
pub spec fn PageTable.could_be_page(self, page: Mapping) -> Bool {
  opaque

  (page.size == 4096 or page.size == 1 << 21 or page.size == 1 << 30)
    and u64(page.virtual) % page.size == 0
    and u64(page.physical) % page.size == 0
    and every at: Virtual {
      if page.holds(at) {
        @target_of(at) == Target {
          physical: u64(page.physical) + (u64(at) - u64(page.virtual)),
          permissions: page.permissions,
        }
      }
    }
}

// 4. The tables and their memory

// The physical address at which the tables' memory starts.
pub spec fn PageTable.base(self) -> Int { @tree.memory.base * 4096 }

// Its room: the number of frames in that memory.
pub spec fn PageTable.max_tables(self) -> Int { @tree.capacity() }

// The fewest tables that can hold what's mapped (`Layout.table_count`).
pub spec fn PageTable.tables_needed(self) -> Int { @tree.layout.table_count() }

// The physical address of a node's table, if it has one. A node is the aligned stretch of pages
// that one entry covers (tree/nodes.stet).
spec fn PageTable.table_of(self, node: Node) -> Physical? {
  @tree.memory.frame_address_of(try @tree.memory.home(node))
}

// The address is in a table that's in use.
pub spec fn PageTable.has_table_at(self, at: Physical) -> Bool {
  any node: Node { @table_of(node) == Physical(u64(at) / 4096 * 4096) }
}

// 5. Mapping, remapping, unmapping, protecting and limiting

pub spec type Action =
  | map(Physical, Permissions)
  | remap(Physical, Permissions)
  | unmap
  | protect(Permissions)
  | limit(Permissions)

// One call of a change other than a copy.
pub spec data Request { virtual: Virtual, size: u64, action: Action }

pub spec fn Request.holds(self, at: Virtual) -> Bool { is_within(at, @virtual, @size) }

pub spec fn Request.physical(self) -> Physical? {
  match @action {
    :map(physical, _) | :remap(physical, _) => physical
    :unmap | :protect(_) | :limit(_) => none
  }
}

pub spec fn Request.is_aligned(self) -> Bool {
  is_aligned(@virtual, @size) and u64(@physical() else 0) % 4096 == 0
}

pub spec fn Request.is_in_physical_space(self) -> Bool {
  if @physical() is some(start) { u64(start) < 1 << 52 and u64(start) + @size <= 1 << 52 }
}

pub spec fn Request.is_valid(self) -> Bool {
  @is_aligned() and is_in_a_half(@virtual, @size) and @is_in_physical_space()
}

// `map` can't be given an address that's mapped, nor `protect` one that isn't.
pub spec fn PageTable.objects_to(self, request: Request, at: Virtual) -> Bool {
  request.holds(at) and match request.action {
    :map(_, _) => @target_of(at) is not none
    :protect(_) => @target_of(at) is none
    :remap(_, _) | :unmap | :limit(_) => false
  }
}

pub spec fn PageTable.first_objects_to(self, request: Request, at: Virtual) -> Bool {
  @objects_to(request, at)
    and every other: Virtual { other >= at or not @objects_to(request, other) }
}

// Nothing but a lack of tables could stop the request.
pub spec fn PageTable.accepts(self, request: Request) -> Bool {
  request.is_valid() and every at: Virtual { not @objects_to(request, at) }
}

// Where an address in its range should lead afterward.
pub spec fn Request.target_after(self, at: Virtual, before: Target?) -> Target? {
  match @action {
    :map(physical, permissions) | :remap(physical, permissions) => Target {
      physical: u64(physical) + (u64(at) - u64(@virtual)),
      permissions,
    }
    :unmap => none
    :protect(permissions) => Target { physical: (try before).physical, permissions }
    :limit(limit) => (try before).limited_to(limit)
  }
}

// The pages of a valid request, unless it has none.
spec fn Request.pages(self) -> Pages? {
  first = page_at(@virtual)
  if @size < 4096 or first + @size / 4096 > page_count { return none }
  Pages { first, last: first + @size / 4096 - 1 }
}

spec fn Request.change(self) -> Change {
  match @action {
    :map(physical, permissions) | :remap(physical, permissions) =>
      :put(entry.leaf(@virtual, physical, permissions))
    :unmap => :put(entry.empty)
    :protect(permissions) => :protect(permissions)
    :limit(limit) => :limit(limit)
  }
}

spec fn PageTable.layout_after(self, request: Request) -> Layout {
  if request.pages() is some(range) {
    @tree.layout.changed(range, request.change())
  } else {
    @tree.layout
  }
}

// The fewest tables that could hold the request's result.
pub spec fn PageTable.tables_needed_after(self, request: Request) -> Int {
  @layout_after(request).table_count()
}

// The request was a fair one, and was carried out in the same memory.
pub spec fn PageTable.has_done(self, request: Request, before: PageTable) -> Bool {
  before.accepts(request)
    and @tables_needed() == before.tables_needed_after(request)
    and @max_tables() == before.max_tables()
    and @base() == before.base()
    and every at: Virtual {
      if request.holds(at) {
        @target_of(at) == request.target_after(at, before.target_of(at))
      }
    }
}

pub spec fn PageTable.is_same_outside(self, request: Request, before: PageTable) -> Bool {
  @is_same_outside_range(request.virtual, request.size, before)
}

// The reason that's given for a refusal is true.
pub spec fn PageTable.may_refuse(self, request: Request, refusal: Refusal) -> Bool {
  match refusal {
    :misaligned => not request.is_aligned()
    :outside_virtual_space => not is_in_a_half(request.virtual, request.size)
    :outside_physical_space => not request.is_in_physical_space()
    :already_mapped(at) => request.action is :map(_, _) and @first_objects_to(request, at)
    :not_mapped(at) => request.action is :protect(_) and @first_objects_to(request, at)
    :out_of_tables(short_by) => @accepts(request)
      and short_by > 0
      and short_by == @tables_needed_after(request) - @max_tables()
    :table_in_the_way(_) => false
  }
}

// 6. Copies

// One call of `copy_from`, apart from its source.
pub spec data CopyRequest { from: Virtual, to: Virtual, size: u64, limit: Permissions }

pub spec fn CopyRequest.holds(self, at: Virtual) -> Bool { is_within(at, @to, @size) }

// The address at the same offset in the source's range. It doesn't wrap for an address that a valid
// request holds (`pages_are_known`).
pub spec fn CopyRequest.original_of(self, at: Virtual) -> Virtual {
  Virtual(u64(@from) +% (u64(at) -% u64(@to)))
}

pub spec fn CopyRequest.is_valid(self) -> Bool {
  is_aligned(@from, @size)
    and is_in_a_half(@from, @size)
    and is_aligned(@to, @size)
    and is_in_a_half(@to, @size)
}

// Nothing but a lack of tables could stop the copy.
pub spec fn PageTable.accepts_copy(self, request: CopyRequest) -> Bool {
  request.is_valid() and every at: Virtual { not request.holds(at) or @target_of(at) is none }
}

// A valid request's pages, unless it has none.
spec fn CopyRequest.transfer(self) -> Transfer? {
  (first, origin, count) = (page_at(@to), page_at(@from), @size / 4096)
  if count == 0 or max(first, origin) + count > page_count { return none }
  Transfer { range: Pages { first, last: first + count - 1 }, origin, limit: @limit }
}

// The fewest tables that could hold the copy's result.
pub spec fn PageTable.tables_needed_with(self, request: CopyRequest, source: PageTable) -> Int {
  transfer = request.transfer() else return @tables_needed()
  @tree.layout.with_copy(source.tree.layout, transfer).table_count()
}

// The request was a fair one, and was carried out in the same memory.
pub spec fn PageTable.has_copied(
  self,
  request: CopyRequest,
  source: PageTable,
  before: PageTable,
) -> Bool {
  before.accepts_copy(request)
    and @tables_needed() == before.tables_needed_with(request, source)
    and @max_tables() == before.max_tables()
    and @base() == before.base()
    and every at: Virtual {
      if request.holds(at) {
        @target_of(at) == source.target_of(request.original_of(at))?.limited_to(request.limit)
      }
    }
}

// The reason that's given for refusing a copy is true.
pub spec fn PageTable.may_refuse_copy(
  self,
  request: CopyRequest,
  source: PageTable,
  refusal: Refusal,
) -> Bool {
  match refusal {
    :already_mapped(at) => request.holds(at)
      and @target_of(at) is not none
      and every other: Virtual {
        other >= at or not request.holds(other) or @target_of(other) is none
      }
    :out_of_tables(short_by) => @accepts_copy(request)
      and short_by > 0
      and short_by == @tables_needed_with(request, source) - @max_tables()
    else => may_refuse_range(request.from, request.size, refusal)
      or may_refuse_range(request.to, request.size, refusal)
  }
}

// 7. Listings

pub spec fn Region.holds(self, at: Virtual) -> Bool { is_within(at, @virtual, @size) }

// The address after its last.
pub spec fn Region.end(self) -> Int { u64(@virtual) + @size }

// Where it says that an address leads, or would if it went on that far.
pub spec fn Region.target_of(self, at: Virtual) -> Target {
  Target { physical: u64(@physical) + (u64(at) - u64(@virtual)), permissions: @permissions }
}

// The address is in the listing's range, and after all that has been listed.
pub spec fn Regions.has_left(self, at: Virtual) -> Bool {
  opaque

  is_in_a_half(at, 0) and @start <= page_at(at) < @end
}

pub spec fn Regions.has_mapped(self, at: Virtual) -> Bool {
  @has_left(at) and @table.target_of(at) is not none
}

// In what's left to list, the region is true, only holes come before it, and it can't be longer.
pub spec fn Regions.starts_with(self, region: Region) -> Bool {
  region.size > 0 and every at: Virtual {
    if region.holds(at) {
      @has_left(at) and @table.target_of(at) == region.target_of(at)
    } else if at < region.virtual {
      not @has_mapped(at)
    } else {
      u64(at) > region.end() or not @has_left(at) or @table.target_of(at) != region.target_of(at)
    }
  }
}

// 8. Rooms

// No table would be cut off if the memory ended after this many frames.
pub spec fn PageTable.has_tables_within(self, room: Int) -> Bool {
  every node: Node {
    if @table_of(node) is some(table) { u64(table) + 4096 <= @base() + room * 4096 }
  }
}

// The room is within physical memory, and keeps every table.
pub spec fn PageTable.accepts_room(self, room: Int) -> Bool {
  @base() + room * 4096 <= 1 << 52 and @has_tables_within(room)
}

pub spec fn PageTable.has_least_room(self, room: Int) -> Bool {
  @accepts_room(room) and every smaller in 0..room { not @accepts_room(smaller) }
}

// The reason that's given for refusing a room is true. A table is only in the way if there's a free
// frame below it, so that the least room is more than the tables need.
pub spec fn PageTable.may_refuse_room(self, room: Int, refusal: Refusal) -> Bool {
  match refusal {
    :outside_physical_space => @base() + room * 4096 > 1 << 52
    :out_of_tables(short_by) => short_by > 0 and short_by == @tables_needed() - room
    :table_in_the_way(least_room) =>
      max(@tables_needed(), room) < least_room and @has_least_room(least_room)
    :misaligned | :outside_virtual_space | :already_mapped(_) | :not_mapped(_) => false
  }
}

// Any change or copy that had this refusal before now has no true reason to be refused.
pub spec fn PageTable.mends(self, shortage: Refusal, before: PageTable) -> Bool {
  every refusal: Refusal {
    (every request: Request {
      if before.may_refuse(request, shortage) { not @may_refuse(request, refusal) }
    })
      and every request: CopyRequest {
        every source: PageTable {
          if before.may_refuse_copy(request, source, shortage) {
            not @may_refuse_copy(request, source, refusal)
          }
        }
      }
  }
}
