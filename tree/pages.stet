// Ranges of 4 KiB virtual pages, and how they fall across the entries of a table.

import ./address { Virtual, page_bits }
import ./entry { Level, Slot, slot_bits, slot_count, span }
import ./nodes { node_at, page_at }

// A virtual address has 48 bits, and its top 16 copy bit 47. That leaves a half at each end of the
// 64-bit numbers. Pages are numbered through the lower half and then the upper, with no gap.
pub const page_count = 1 << (48 - page_bits)
pub const pages_per_half = page_count / 2
const sign_bits: u64 = 0xffff << 48

pub type PageNumber = Int where 0 <= it < page_count

// Whether an address is in one of the halves. Moving it up by a half puts both at the bottom.
pub fn is_canonical(address: Virtual) -> Bool { (u64(address) +% (1 << 47)) >> 48 == 0 }

// Returns none for an address between the halves.
pub fn page_of(address: Virtual) -> PageNumber? {
  claim (result is none) == (0x0000_8000_0000_0000 <= address < 0xffff_8000_0000_0000)
  claim result is none or result == page_at(address)
  claim if result is some(page) { u64(address_of(page)) == u64(address) & ~u64(0xfff) }

  if is_canonical(address) { Int((u64(address) & ~sign_bits) >> page_bits) } else { none }
}

pub fn address_of(page: PageNumber) -> Virtual {
  claim u64(result) == page * 4096 + if page < 1 << 35 { 0 } else { 0xffff << 48 }

  Virtual((u64(page) << page_bits) | sign_of(page))
}

fn sign_of(page: PageNumber) -> u64 {
  if page >= pages_per_half { sign_bits } else { 0 }
}

// Returns the entry, in a table at this level, that covers the page.
pub fn slot_of(page: PageNumber, level: Level) -> Slot {
  (page >> (slot_bits * level)) & (slot_count - 1)
}

// Like `slot_of`, for an address.
pub fn slot_at(address: Virtual, level: Level) -> Slot {
  Int((u64(address) >> (page_bits + slot_bits * level)) & (slot_count - 1))
}

// A range that isn't empty. It includes both ends.
pub data Pages { first: PageNumber, last: PageNumber } where first <= last

pub fn Pages.size(self) -> Int { @last - @first + 1 }

pub spec fn Pages.has(self, page: Int) -> Bool { @first <= page <= @last }

// For a range that lies within one entry at this level, whether it's all of that entry.
pub fn Pages.fills(self, level: Level) -> Bool { @size() == span(level) }

// All the pages of the entry at this level that covers a page.
pub fn block_at(page: PageNumber, level: Level) -> Pages {
  claim result == node_at(page, level).pages()

  Pages { first: page & ~(span(level) - 1), last: page | (span(level) - 1) }
}

// Cuts the range into one part for each entry that it touches at this level.
pub fn Pages.parts(self, level: Level) -> Parts { Parts { start: @first, last: @last, level } }

pub type Parts { pub readonly start: Size, last: PageNumber, level: Level }

// These are the parts that are left of a range, from the start of one of them.
pub spec fn Parts.are_left_of(self, range: Pages, level: Level) -> Bool {
  @level == level
    and @last == range.last
    and range.first <= @start <= range.last + 1
    and (@start == range.first or @start > @last or node_at(@start, level).first() == @start)
}

pub Parts is Iterator {
  fn next(edit self) -> Pages? {
    claim result is none or old @start < @start <= @last + 1
    claim (result is none) == (old @start > @last)
    claim if result is some(part) {
      part.first == old @start
        and part.last + 1 == @start
        and @start == min(node_at(part.first, @level).end(), @last + 1)
        and (@start > @last or node_at(@start, @level).first() == @start)
    }

    if @start > @last { return none }
    part = Pages { first: @start, last: min(@start | (span(@level) - 1), @last) }
    @start = part.last + 1
    part
  }
}

// The number of entries at this level that the range touches.
pub fn Pages.touched_count(self, level: Level) -> Int {
  claim result == node_at(@last, level).index - node_at(@first, level).index + 1
  claim (result <= 1) == node_at(@first, level).spans(self)

  (@last >> (slot_bits * level)) - (@first >> (slot_bits * level)) + 1
}

// The number of entries at this level that the range covers only some of. It's at most two.
pub fn Pages.partial_count(self, level: Level) -> Int {
  spec first = node_at(@first, level)
  spec last = node_at(@last, level)
  claim result
    == Int(not first.is_covered_by(self)) + Int(first != last and not last.is_covered_by(self))

  starts_inside = @first & (span(level) - 1) != 0
  ends_inside = (@last + 1) & (span(level) - 1) != 0
  min(Int(starts_inside) + Int(ends_inside), @touched_count(level))
}
