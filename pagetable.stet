// A four-level page table in simulated memory, whose entries read as those of x86-64.
//
//     var table = PageTable.new(64)
//     table.map(Virtual(0x4000_0000), Physical(0x8000_0000), gib, Permissions { writable: true })
//     physical = table.translate(Virtual(0x4000_1234), :write, :kernel)
//
// Each change takes a whole range, and either happens completely or is refused and changes nothing.
// The table chooses the sizes of pages itself, and always uses the largest that fit.
//
// terms.stet defines the words that the claims here use, and proofs/ has their lemmas.

pub module

part proofs/copying, proofs/listing, proofs/pagetable, proofs/processor, terms

import ./tree/address { Frame, frame_count, page_bits, page_bytes }
import ./tree/change { Change }
import ./tree/entry { Entry, Level, Position, obstacles_to, page_size }
import ./tree/layout { Layout }
import ./tree/memory
import ./tree/nodes { Node, node_at, page_at }
import ./tree/pages {
  PageNumber, Pages, address_of, is_canonical, page_count, page_of, pages_per_half,
}
import ./tree/transfer { Transfer }
import ./tree/tree { Tree, no_limit }
import ./tree/x86

pub type Virtual = address.Virtual
pub type Physical = address.Physical
pub type Permissions = address.Permissions

pub const kib: u64 = 1 << 10
pub const mib: u64 = 1 << 20
pub const gib: u64 = 1 << 30

// Why a call was refused.
pub type Refusal =
  | misaligned
  | outside_virtual_space
  | outside_physical_space
  | already_mapped(Virtual)
  | not_mapped(Virtual)
  | out_of_tables(short_by: Int)
  | table_in_the_way(least_room: Int)

Refusal is Shown {
  fn text(self) -> Text {
    match self {
      :misaligned => "addresses and sizes have to be multiples of 4 KiB"
      :outside_virtual_space => "the range isn't within one half of the 48-bit address space"
      :outside_physical_space => "the range doesn't fit in 52 bits of physical address"
      :already_mapped(at) => "0x{u64(at).hex(1)} is already mapped"
      :not_mapped(at) => "0x{u64(at).hex(1)} isn't mapped"
      :out_of_tables(short_by) => "the change needs max_tables to be {short_by} larger"
      :table_in_the_way(least_room) =>
        "a table would be cut off, unless max_tables is at least {least_room}"
    }
  }
}

pub type Access = read | write | execute

// Who makes an access. The kernel may use a user's pages, but is held to their other permissions.
pub type Mode = kernel | user

// Why an access isn't allowed. If there are several reasons, it's the first of them here.
pub type Fault = not_canonical | not_present | kernel_only | not_writable | not_executable

Fault is Shown {
  fn text(self) -> Text {
    match self {
      :not_canonical => "the address is between the two halves of the address space"
      :not_present => "the address isn't mapped"
      :kernel_only => "the page is only for the kernel"
      :not_writable => "the page isn't writable"
      :not_executable => "the page isn't executable"
    }
  }
}

// One page of 4 KiB, 2 MiB or 1 GiB, with the addresses at which it starts.
pub data Mapping { virtual: Virtual, physical: Physical, size: u64, permissions: Permissions }

// A stretch that's mapped, physically contiguous and alike in permissions, whatever its pages are.
pub data Region { virtual: Virtual, physical: Physical, size: u64, permissions: Permissions }

pub type PageTable { tree: Tree }
  // Its tables say just what's mapped, and it has none that it could do without.
  claim @tree.is_sound()

// Makes an empty page table whose memory has room for `max_tables` tables, counting the root. They
// take 4 KiB each, from the physical address `base` on, and all of that memory is reserved now.
pub fn PageTable.new(max_tables: Size, base: Physical = 0) -> PageTable fails Refusal {
  claim succeeds
    == (max_tables > 0 and u64(base) % 4096 == 0 and u64(base) + max_tables * 4096 <= 1 << 52)
  claim if succeeds {
    result.max_tables() == max_tables and result.base() == u64(base)
  }

  claim if succeeds {
    every at: Virtual { result.target_of(at) is none }
  }

  // The reason that's given for a refusal is true.
  claim if fails refusal {
    match refusal {
      :misaligned => u64(base) % 4096 != 0
      :outside_physical_space => u64(base) >= 1 << 52 or u64(base) + max_tables * 4096 > 1 << 52
      :out_of_tables(short_by) => max_tables == 0 and short_by == 1
      :outside_virtual_space | :already_mapped(_) | :not_mapped(_) | :table_in_the_way(_) => false
    }
  }

  claim never panics

  first = first_frame(base, max_tables)
  if max_tables == 0 { fail :out_of_tables(1) }
  PageTable { tree: Tree.new(first, max_tables) }
}

// Moves the end of the tables' memory, so that it has room for `max_tables` tables. Each table
// stays in its frame, so the room can't end before the last frame that's in use. This reserves a
// new memory on the host, copies the tables to it and gives the old one back.
pub fn PageTable.set_room(edit self, max_tables: Size) fails Refusal {
  claim succeeds == (old self).accepts_room(max_tables)
  claim if succeeds {
    @used_tables() + @free_tables() == max_tables == @max_tables()
  }

  claim if fails refusal { (old self).may_refuse_room(max_tables, refusal) }
  claim if fails or max_tables == old @max_tables() { identical(self, old self) }

  // The room that a refusal points to is the least that succeeds.
  claim if fails :out_of_tables(short_by) { @has_least_room(max_tables + short_by) }
  claim if fails :table_in_the_way(least_room) { @has_least_room(least_room) }

  // Only the end of the memory moves.
  claim @base() == old @base() and @tables_needed() == old @tables_needed()
  claim every at: Virtual { @target_of(at) == (old self).target_of(at) }
  claim every node: Node { @table_of(node) == (old self).table_of(node) }
  claim every at: Physical {
    if (old self).has_table_at(at) { @read_word(at) == (old self).read_word(at) }
  }

  // A change that was short by just the tables that were added can't be refused now.
  spec shortage = Refusal.out_of_tables(max_tables - old @max_tables())
  claim if succeeds { @mends(shortage, old self) }

  claim never panics
  claim terminates

  used = @used_tables()
  if max_tables == used + @free_tables() { return }

  _ = first_frame(@root(), max_tables)
  least_room = @tree.memory.least_capacity()
  if max_tables < least_room {
    if least_room > used { fail :table_in_the_way(least_room) }
    fail :out_of_tables(used - max_tables)
  }

  @tree.resize(max_tables)
  proof @words_are_kept(old self)
}

// Maps `size` bytes, none of which may be mapped already.
pub inline fn PageTable.map(
  edit self,
  virtual: Virtual,
  physical: Physical,
  size: u64,
  permissions: Permissions,
) fails Refusal {
  spec request = Request { virtual, size, action: :map(physical, permissions) }
  claim if succeeds { @has_done(request, old self) }
  claim @is_same_outside(request, old self)
  claim if fails refusal { (old self).may_refuse(request, refusal) }
  claim if fails { identical(self, old self) }
  claim never panics except ["deep recursion"]
  claim never allocates
  claim terminates

  leaf = entry.leaf(virtual, physical, permissions)
  if is_frame(physical)
      and @single_page(virtual, size) is some(at)
      and @tree.memory.at(at).is_empty() {
    @tree.set_small(at, virtual, leaf)
    proof @small_request_was_done(request, old self)
  } else {
    @change_range(virtual, physical, size, :put(leaf), :unmapped, proof_only(request))
  }
}

// Like `map`, but replaces whatever the range held.
pub inline fn PageTable.remap(
  edit self,
  virtual: Virtual,
  physical: Physical,
  size: u64,
  permissions: Permissions,
) fails Refusal {
  spec request = Request { virtual, size, action: :remap(physical, permissions) }
  claim if succeeds { @has_done(request, old self) }
  claim @is_same_outside(request, old self)
  claim if fails refusal { (old self).may_refuse(request, refusal) }
  claim if fails { identical(self, old self) }
  claim never panics except ["deep recursion"]
  claim never allocates
  claim terminates

  leaf = entry.leaf(virtual, physical, permissions)
  if is_frame(physical) and @single_page(virtual, size) is some(at) {
    @tree.set_small(at, virtual, leaf)
    proof @small_request_was_done(request, old self)
  } else {
    @change_range(virtual, physical, size, :put(leaf), :anything, proof_only(request))
  }
}

// Unmaps whatever is mapped in the range. Cutting into a large page takes new tables, so even this
// can run out of them.
pub inline fn PageTable.unmap(edit self, virtual: Virtual, size: u64) fails Refusal {
  spec request = Request { virtual, size, action: :unmap }
  claim if succeeds { @has_done(request, old self) }
  claim @is_same_outside(request, old self)
  claim if fails refusal { (old self).may_refuse(request, refusal) }
  claim if fails { identical(self, old self) }
  claim never panics except ["deep recursion"]
  claim never allocates
  claim terminates

  if @single_page(virtual, size) is some(at) {
    @tree.set_small(at, virtual, entry.empty)
    proof @small_request_was_done(request, old self)
  } else {
    @change_range(virtual, none, size, :put(entry.empty), :anything, proof_only(request))
  }
}

// Sets the permissions of a range, all of which has to be mapped.
pub inline fn PageTable.protect(edit self, virtual: Virtual, size: u64, permissions: Permissions)
    fails Refusal {
  spec request = Request { virtual, size, action: :protect(permissions) }
  claim if succeeds { @has_done(request, old self) }
  claim @is_same_outside(request, old self)
  claim if fails refusal { (old self).may_refuse(request, refusal) }
  claim if fails { identical(self, old self) }
  claim never panics except ["deep recursion"]
  claim never allocates
  claim terminates

  if @single_page(virtual, size) is some(at) and not @tree.memory.at(at).is_empty() {
    @tree.set_small(at, virtual, @tree.memory.at(at).with_permissions(permissions))
    proof @small_request_was_done(request, old self)
  } else {
    @change_range(virtual, none, size, :protect(permissions), :mapped, proof_only(request))
  }
}

// Leaves each mapped address in the range only those of its permissions that `limit` has too. Holes
// are passed over.
pub fn PageTable.limit(edit self, virtual: Virtual, size: u64, limit: Permissions) fails Refusal {
  spec request = Request { virtual, size, action: :limit(limit) }
  claim if succeeds { @has_done(request, old self) }
  claim @is_same_outside(request, old self)
  claim if fails refusal { (old self).may_refuse(request, refusal) }
  claim if fails { identical(self, old self) }

  // No access goes anywhere that it couldn't before.
  claim every at: Virtual { @allows_no_more(at, old self, at) }

  claim never panics except ["deep recursion"]
  claim never allocates
  claim terminates

  @change_range(virtual, none, size, :limit(limit), :anything, proof_only(request))
}

// Makes `size` bytes at `to` map what `source` maps at `from`, with the same holes. Each address
// gets only those of its original's permissions that `limit` has too. None of the range here may be
// mapped already, even where the source has a hole.
//
// If both page tables are in one list or map, reach them by its `edit_two`. For
// `tables[child].copy_from(tables[parent], …)`, Stet first copies the source's whole room.
pub fn PageTable.copy_from(
  edit self,
  source: PageTable,
  from: Virtual,
  to: Virtual,
  size: u64,
  limit: Permissions,
) fails Refusal {
  spec request = CopyRequest { from, to, size, limit }
  claim if succeeds { @has_copied(request, source, old self) }
  claim @is_same_outside_range(to, size, old self)
  claim if fails refusal { (old self).may_refuse_copy(request, source, refusal) }
  claim if fails { identical(self, old self) }

  // An access to the copy goes nowhere that the same access to its original couldn't.
  claim if succeeds {
    every at: Virtual {
      if request.holds(at) { @allows_no_more(at, source, request.original_of(at)) }
    }
  }

  claim never panics except ["deep recursion"]
  claim never allocates
  claim terminates

  (some(originals), some(range)) = (pages_from(from, size), pages_from(to, size)) else return
  found = @tree.find_mapped(@tree.scope_of(range))
  proof @copy_search_is_known(request, range, found)
  if found is some(page) { fail :already_mapped(address_of(page)) }

  transfer = Transfer { range, origin: originals.first, limit }
  shortfall = @tree.copy_shortfall(source.tree, transfer)
  if shortfall > 0 { fail :out_of_tables(shortfall) }
  @tree.copy_from(source.tree, transfer)
  proof @copy_was_done(request, source, old self, transfer)
}

// Most changes are to one small page whose table is already there. For such a range, this returns
// the position of its entry. All others, and every refusal, are left to `change_range`.
inline fn PageTable.single_page(self, virtual: Virtual, size: u64) -> Position? {
  spec page = page_at(virtual)
  claim if result is some(at) {
    size == 4096
      and u64(virtual) % 4096 == 0
      and is_in_a_half(virtual, size)
      and is_canonical(virtual)
      and @tree.memory.is_valid()
      and @tree.memory.is_in_full_table(at)
      and @tree.memory.node_stored_at(at) == node_at(page, 0)
      and @tree.memory.entry_of(node_at(page, 0)) == @tree.layout.at(page)
      and @tree.layout.at(page).is_normal()
  }

  proof @tree.end_is_known(page, 0)
  if size != page_bytes or u64(virtual) % page_bytes != 0 or not is_canonical(virtual) {
    return none
  }

  @tree.memory.small_entry(virtual)
}

// What a range has to hold before a change.
type Precondition = anything | unmapped | mapped

// Checks any change, and makes it or refuses it.
fn PageTable.change_range(
  edit self,
  virtual: Virtual,
  physical: Physical?,
  size: u64,
  change: Change,
  precondition: Precondition,
  request: ProofOnly<Request>,
) fails Refusal {
  proved require virtual == request.virtual
    and physical == request.physical()
    and size == request.size
  proved require change == request.change() and precondition == request.precondition()
  claim if succeeds { @has_done(request, old self) }
  claim @is_same_outside(request, old self)
  claim if fails refusal { (old self).may_refuse(request, refusal) }
  claim if fails { identical(self, old self) }

  if physical is some(start) { _ = first_frame(start, whole_pages(size)) }
  range = pages_from(virtual, size) else return
  scope = @tree.scope_of(range)
  match precondition {
    :anything => {}
    :unmapped => {
      found = @tree.find_mapped(scope)
      proof @search_is_known(request, found)
      if found is some(page) { fail :already_mapped(address_of(page)) }
    }
    :mapped => {
      found = @tree.find_hole(scope)
      proof @search_is_known(request, found)
      if found is some(page) { fail :not_mapped(address_of(page)) }
    }
  }

  shortfall = @tree.shortfall(scope, change)
  if shortfall > 0 { fail :out_of_tables(shortfall) }
  @tree.apply(scope, change)
  proof @request_was_done(request, old self)
}

// Returns where an access goes, or fails with the reason for its fault.
pub inline fn PageTable.translate(self, virtual: Virtual, access: Access, mode: Mode) -> Physical
    fails Fault {
  claim succeeds == (@fault_at(virtual, access, mode) is none)
  claim if succeeds {
    @target_of(virtual) is some(target) and u64(result) == target.physical
  }

  claim if fails fault { @fault_at(virtual, access, mode) == fault }

  // It agrees with `lookup`, and keeps the address's offset in its page.
  claim succeeds == (@lookup(virtual) is some(found) and allows(found.permissions, access, mode))
  claim if succeeds and @lookup(virtual) is some(found) {
    u64(result) - u64(found.physical) == u64(virtual) - u64(found.virtual)
  }

  claim never panics
  claim never allocates
  claim terminates

  if not is_canonical(virtual) { fail :not_canonical }
  (leaf, level) = @tree.memory.walk(virtual)
  proof @tree.end_is_known(page_at(virtual), level)
  if is_barred(leaf, access, mode) { fail fault_of(leaf, access, mode) }
  leaf.physical_of(virtual)
}

inline fn is_barred(leaf: Entry, access: Access, mode: Mode) -> Bool {
  claim result == (leaf.is_empty() or not allows(leaf.permissions(), access, mode))

  leaf.has_any(obstacles[Int(access)][Int(mode)])
}

// These go by access, and then by mode.
const obstacles = [
  [obstacles_to(Permissions {}), obstacles_to(Permissions { user: true })],
  [
    obstacles_to(Permissions { writable: true }),
    obstacles_to(Permissions { writable: true, user: true }),
  ],
  [
    obstacles_to(Permissions { executable: true }),
    obstacles_to(Permissions { executable: true, user: true }),
  ],
]

// Returns the first reason why an entry doesn't allow an access.
fn fault_of(leaf: Entry, access: Access, mode: Mode) -> Fault {
  if leaf.is_empty() { return :not_present }
  if mode is :user and not leaf.permissions().user { return :kernel_only }
  if access is :write { :not_writable } else { :not_executable }
}

// Returns the page that an address is in, whatever its permissions are.
pub fn PageTable.lookup(self, virtual: Virtual) -> Mapping? {
  claim (result is none) == (@target_of(virtual) is none)
  claim if result is some(page) { page.holds(virtual) and @could_be_page(page) }

  // A stretch that could be one large page is one.
  claim if result is some(page) {
    every other: Mapping {
      if other.holds(virtual) and @could_be_page(other) { other.size <= page.size }
    }
  }

  claim never panics
  claim never allocates
  claim terminates

  if not is_canonical(virtual) { return none }
  (leaf, level) = @tree.memory.walk(virtual)
  if leaf.is_empty() { return none }

  proof @page_is_known(virtual, leaf, level)
  mapping_of(leaf, level, virtual)
}

// Lists what's mapped in a range, in ascending order. Each region is as long as it can be within
// the range, and is only looked for when it's asked for, so a loop over them can stop early.
pub fn PageTable.regions(self, virtual: Virtual, size: u64) -> Regions fails Refusal {
  claim succeeds == (is_aligned(virtual, size) and is_in_a_half(virtual, size))
  claim if succeeds {
    identical(result.table, self)
      and every at: Virtual { result.has_left(at) == is_within(at, virtual, size) }
  }

  claim if fails refusal { may_refuse_range(virtual, size, refusal) }
  claim never panics
  claim never allocates

  range = pages_from(virtual, size) else return Regions { table: self, start: 0, end: 0 }
  Regions { table: self, start: range.first, end: range.last + 1 }
}

// A listing. It borrows its page table, and still has the pages `start..end` to look at.
pub type Regions { table: read PageTable, start: Size, end: Size } where start <= end <= page_count
  claim @end <= pages_per_half or @start >= pages_per_half

pub Regions is Iterator {
  fn next(edit self) -> Region? {
    claim identical(@table, old @table)
    claim if result is some(region) {
      (old self).starts_with(region) and every at: Virtual {
        @has_left(at) == ((old self).has_left(at) and u64(at) >= region.end())
      }
    } else {
      every at: Virtual { not @has_left(at) and not (old self).has_mapped(at) }
    }

    claim never panics except ["deep recursion"]
    claim never allocates
    claim terminates

    while @start < @end {
      decreases @end - @start

      // Only holes have been passed over.
      invariant every page in old @start..@start { @table.tree.layout.at(page).is_empty() }

      virtual = address_of(@start)
      run = @table.tree.first_run(Pages { first: @start, last: @end - 1 }, no_limit)
      if run.value.is_empty() {
        @start = run.last + 1
        continue
      }

      // Pages that lead to the last frame and then to the first can have the same entry.
      physical = run.value.physical_of(virtual)
      count = min(run.last + 1 - @start, frame_count - Int(u64(physical) >> page_bits))
      size = u64(count) << page_bits
      region = Region { virtual, physical, size, permissions: run.value.permissions() }
      prove u64(physical) % 4096 == 0 and size == count * 4096
      proof { (old self).region_is_first(region, @start, count, run.value) }
      @start += count
      return region
    }

    none
  }
}

// The number of tables in use, counting the root.
pub fn PageTable.used_tables(self) -> Int {
  claim result == @tables_needed() <= @max_tables()

  proof @tree.has_fewest_tables()
  @tree.memory.frames.used_count
}

pub fn PageTable.free_tables(self) -> Int {
  claim result == @max_tables() - @tables_needed()

  proof @tree.has_fewest_tables()
  @tree.memory.frames.free_count()
}

// The physical address of the root table, which a kernel would load into CR3.
pub fn PageTable.root(self) -> Physical {
  claim u64(result) == @base() and @table_of(nodes.top) == result
  claim never panics

  @tree.memory.address_of(memory.root)
}

// Reads eight bytes of the simulated memory, as a processor does when it walks the tables. It's
// none unless the address is a multiple of 8 inside that memory. A free table may hold stale
// entries.
pub fn PageTable.read_word(self, at: Physical) -> u64? {
  claim (result is not none)
    == (u64(at) % 8 == 0 and @base() <= u64(at) < @base() + @max_tables() * 4096)

  // proofs/processor.stet shows from this that a processor finds the page that `lookup` does.
  claim every node: Node {
    if u64(at) % 8 == 0 and @table_of(node) == Physical(u64(at) / 4096 * 4096) {
      result == @tree.memory.word_of(node.child(u64(at) % 4096 / 8))
    }
  }

  claim never panics

  if u64(at) % 8 != 0 { return none }
  @tree.memory.read(Int(u64(at) >> page_bits), Int(u64(at) % page_bytes / 8))
}

fn mapping_of(leaf: Entry, level: Level, virtual: Virtual) -> Mapping {
  start = Virtual(u64(virtual) & ~(page_size(level) - 1))
  Mapping {
    virtual: start,
    physical: leaf.physical_of(start),
    size: page_size(level),
    permissions: leaf.permissions(),
  }
}

fn whole_pages(bytes: u64) -> Size fails Refusal {
  if bytes % page_bytes != 0 { fail :misaligned }
  Int(bytes >> page_bits)
}

// Whether an address is aligned, and within physical memory.
fn is_frame(physical: Physical) -> Bool { u64(physical) & ~((frame_count - 1) << page_bits) == 0 }

// Checks a range of `count` frames, and returns the first.
fn first_frame(physical: Physical, count: Size) -> Frame fails Refusal {
  first = whole_pages(u64(physical))
  if first >= frame_count or count > frame_count - first { fail :outside_physical_space }
  first
}

// Checks a virtual range, and returns its pages. It's none if the range is empty.
fn pages_from(virtual: Virtual, size: u64) -> Pages? fails Refusal {
  count = whole_pages(size)
  if u64(virtual) % page_bytes != 0 { fail :misaligned }
  first = page_of(virtual) else fail :outside_virtual_space
  if count > pages_per_half - first % pages_per_half { fail :outside_virtual_space }
  if count == 0 { none } else { Pages { first, last: first + count - 1 } }
}
