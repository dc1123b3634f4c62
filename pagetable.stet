// A four-level page table in simulated memory, with the entries of x86-64.
//
//     var table = PageTable.new(64)
//     table.map(Virtual(0x4000_0000), Physical(0x8000_0000), gib, Permissions { writable: true })
//
// Each change takes a whole range, and either happens completely or is refused and changes nothing.
// The table chooses the sizes of pages itself, and always uses the largest that fit.

pub module

import ./tree/address { Frame, frame_address, frame_count, page_bits, page_bytes }
import ./tree/change { Change }
import ./tree/entry { Entry, Level, span }
import ./tree/pages { PageNumber, Pages, address_of, page_of, pages_per_half }
import ./tree/tree { Tree }

pub type Virtual = address.Virtual
pub type Physical = address.Physical
pub type Permissions = address.Permissions

pub const kib: u64 = 1 << 10
pub const mib: u64 = 1 << 20
pub const gib: u64 = 1 << 30

// Why a call was refused.
pub type Refusal =
  | misaligned
  | outside_virtual_space
  | outside_physical_space
  | already_mapped(Virtual)
  | out_of_tables(short_by: Int)

Refusal is Shown {
  fn text(self) -> Text {
    match self {
      :misaligned => "addresses and sizes have to be multiples of 4 KiB"
      :outside_virtual_space => "the range isn't within one half of the 48-bit address space"
      :outside_physical_space => "the range doesn't fit in 52 bits of physical address"
      :already_mapped(at) => "0x{u64(at).hex(1)} is already mapped"
      :out_of_tables(short_by) => "the change needs max_tables to be {short_by} larger"
    }
  }
}

// One page of 4 KiB, 2 MiB or 1 GiB, with the addresses at which it starts.
pub data Mapping { virtual: Virtual, physical: Physical, size: u64, permissions: Permissions }

pub type PageTable { tree: Tree }

// Makes an empty page table whose memory has room for `max_tables` tables, counting the root. They
// take 4 KiB each, from the physical address `base` on, and all of that memory is allocated now.
pub fn PageTable.new(max_tables: Size, base: Physical = 0) -> PageTable fails Refusal {
  first = first_frame(base, max_tables)
  if max_tables == 0 { fail :out_of_tables(1) }
  PageTable { tree: Tree.new(first, max_tables) }
}

// Maps `size` bytes, none of which may be mapped already.
pub fn PageTable.map(
  edit self,
  virtual: Virtual,
  physical: Physical,
  size: u64,
  permissions: Permissions,
) fails Refusal {
  claim if fails { identical(self, old self) }

  frame = first_frame(physical, whole_pages(size))
  range = pages_from(virtual, size) else return
  if @tree.find_mapped(range) is some(page) { fail :already_mapped(address_of(page)) }
  @commit(range, :map(frame - range.first, permissions))
}

fn PageTable.commit(edit self, range: Pages, change: Change) fails Refusal {
  claim if fails { identical(self, old self) }

  shortfall = @tree.shortfall(range, change)
  if shortfall > 0 { fail :out_of_tables(shortfall) }
  @tree.apply(range, change)
}

// Returns the page that an address is in.
pub fn PageTable.lookup(self, virtual: Virtual) -> Mapping? {
  page = try page_of(virtual)
  (leaf, level) = @tree.walk(page)
  if leaf.is_present() { mapping_of(leaf, level, page) } else { none }
}

// The number of tables in use, counting the root.
pub fn PageTable.used_tables(self) -> Int { @tree.memory.used_count() }

pub fn PageTable.free_tables(self) -> Int { @tree.memory.free_count }

fn mapping_of(leaf: Entry, level: Level, page: PageNumber) -> Mapping {
  Mapping {
    virtual: address_of(page & ~(span(level) - 1)),
    physical: frame_address(leaf.frame()),
    size: u64(span(level)) * page_bytes,
    permissions: leaf.permissions(),
  }
}

fn whole_pages(bytes: u64) -> Size fails Refusal {
  if bytes % page_bytes != 0 { fail :misaligned }
  Int(bytes >> page_bits)
}

// Checks a range of `count` frames, and returns the first.
fn first_frame(physical: Physical, count: Size) -> Frame fails Refusal {
  first = whole_pages(u64(physical))
  if first >= frame_count or count > frame_count - first { fail :outside_physical_space }
  first
}

// Checks a virtual range, and returns its pages. It's none if the range is empty.
fn pages_from(virtual: Virtual, size: u64) -> Pages? fails Refusal {
  count = whole_pages(size)
  if u64(virtual) % page_bytes != 0 { fail :misaligned }
  first = page_of(virtual) else fail :outside_virtual_space
  if count > pages_per_half - first % pages_per_half { fail :outside_virtual_space }
  if count == 0 { none } else { Pages { first, last: first + count - 1 } }
}
