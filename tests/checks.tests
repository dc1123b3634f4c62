// Compares what a page table answers with what the model says.

import pagetable { Access, Fault, Mode, PageTable, Physical, Refusal, Virtual }
import random { Rng }
import ./model { Model, first_upper_page, huge, large, page_count, pages_per_half }
import ./processor { Block, read_tree }
import ./steps { Range, physical, virtual }

// Returns the first reason why the model doesn't allow an access to a page, if there is one.
fn expected_fault(model: Model, page: Int, access: Access, mode: Mode) -> Fault? {
  if pages_per_half <= page < first_upper_page { return :not_canonical }
  [stretch] = model.within(page, page + 1) else return :not_present
  if mode is :user and not stretch.permissions.user { return :kernel_only }
  if access is :write and not stretch.permissions.writable { return :not_writable }
  if access is :execute and not stretch.permissions.executable { return :not_executable }
  none
}

// Compares `translate` with the model, for every kind of access to one byte of a page.
fn check_translations(table: PageTable, model: Model, page: Int, byte: u64) {
  at = virtual(page) + Virtual(byte)
  for access in Access.all {
    for mode in Mode.all {
      if expected_fault(model, page, access, mode) is some(fault) {
        expect table.translate(at, access, mode) fails (fault)
      } else {
        frame = page + model.within(page, page + 1)[0].offset
        expect table.translate(at, access, mode) == physical(frame) + Physical(byte)
      }
    }
  }
}

// Compares `lookup` with the model, at the last byte of a page.
fn check_lookup(table: PageTable, model: Model, page: Int) {
  at = virtual(page) + 4095
  [stretch] = model.within(page, page + 1) else {
    expect table.lookup(at) is none
    return
  }

  whole = model.stretches.first_where(it => it.end > page) else panic("the page is in a stretch")
  size =
    [huge, large, 1].first_where(it => whole.holds_page(page, it)) else panic("any page holds 1")
  expect table.lookup(at) == pagetable.Mapping {
    virtual: virtual(page / size * size),
    physical: physical(page / size * size + stretch.offset),
    size: u64(size) * 4096,
    permissions: stretch.permissions,
  }
}

// Compares a listing with the model, whose stretches are as long as they can be.
pub fn check_listing(table: PageTable, model: Model, range: Range) {
  expect table.regions(virtual(range.start), range.bytes()).list()
    == model.within(range.start, range.end).map(it => pagetable.Region {
      virtual: virtual(it.start),
      physical: physical(it.start + it.offset),
      size: u64(it.end - it.start) * 4096,
      permissions: it.permissions,
    })
}

// Tries both sides of each end of a range, and a page anywhere in it.
pub fn check_around(table: PageTable, model: Model, range: Range, edit rng: Rng) {
  Range { start, end } = range
  for near in [start - 1, start, rng.between(start, end), end - 1, end] {
    page = near.floor_mod(page_count)
    check_lookup(table, model, page)
    for byte in [0, u64(rng.below(4096)), 4095] { check_translations(table, model, page, byte) }
  }
}

// Checks the tables against those that were there before a call. None has changed its frame, and
// none that's new has passed over a frame that stayed free.
fn check_frames(table: PageTable, before: Map<u64, Block>) {
  after = read_tree(table).tables
  old_addresses = Map.of_pairs(before.map((at, block) => (block, at)))
  var lowest_free = u64(table.root())
  while before.has(lowest_free) or after.has(lowest_free) { lowest_free += 4096 }
  for at, block in after {
    if old_addresses.get(block) is some(old_address) {
      expect at == old_address
    } else {
      expect at < lowest_free
    }
  }
}

pub fn refusal_of(call: fn() fails Refusal) -> Refusal? {
  call() catch refusal { return refusal }
  none
}

// Makes a call, which has to be refused just as expected, and to keep the rules for frames.
pub fn check_call(
  edit table: PageTable,
  expected: Refusal?,
  call: fn(edit PageTable) fails Refusal,
) {
  before = read_tree(table).tables
  actual = refusal_of(() => call(edit table))
  expect actual == expected
  check_frames(table, before)
}
