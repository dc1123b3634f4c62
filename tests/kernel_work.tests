// Does a kernel's work, like that of bench/kernel.stet, on a page table and on the plain version.

import pagetable { PageTable, Permissions, Physical, Virtual }
import random { Rng }
import ./model { huge, pages_per_half }
import ./plain { PlainTable }

// These count pages of 4 KiB.
const direct_map = 0xf_fff8_8800_0000
const heap = 0x5_5555_5763
const heap_size = 65_536
const gigabytes = 0x7_0000_0000
const libraries = 0x7_f3a1_c2e5

const read_only = Permissions { user: true }
const read_write = Permissions { user: true, writable: true }

type Both { table: PageTable, plain: PlainTable }

fn bytes(pages: Int) -> u64 { u64(pages) * 4096 }

fn Both.map(edit self, page: Int, frame: Int, count: Int) {
  @table.map(Virtual(bytes(page)), Physical(bytes(frame)), bytes(count), read_write)
  @plain.change(page, page + count, :map(frame - page, read_write))
}

fn Both.remap_page(edit self, page: Int, frame: Int) {
  @table.remap(Virtual(bytes(page)), Physical(bytes(frame)), 4096, read_write)
  @plain.change(page, page + 1, :map(frame - page, read_write))
}

fn Both.unmap(edit self, page: Int, count: Int) {
  @table.unmap(Virtual(bytes(page)), bytes(count))
  @plain.change(page, page + count, :unmap)
}

fn Both.protect(edit self, page: Int, count: Int, permissions: Permissions) {
  @table.protect(Virtual(bytes(page)), bytes(count), permissions)
  @plain.change(page, page + count, :protect(permissions))
}

fn Both.check(self, edit rng: Rng) {
  @plain.check_memory(@table)
  for start in [direct_map, heap, gigabytes, gigabytes + huge, libraries] {
    for _ in 0..2000 {
      at = bytes(start) + u64(rng.below(1 << 30))
      var actual: u64? = none
      { actual = u64(@table.translate(Virtual(at), :read, :kernel)) } catch :not_present {}
      expect actual == @plain.translate(at)
    }
  }
}

fn Both.run_process(edit self, edit rng: Rng) {
  var next = libraries
  for _ in 0..100 {
    count = rng.between(8, 768)
    @map(next, rng.below(60 * huge), count)
    @protect(next, rng.between(1, count - 1), Permissions { user: true, executable: true })
    next += count
  }

  for page in heap..heap + heap_size { @map(page, rng.below(64 * huge), 1) }
  for i, frame in [8 * huge, 16 * huge + 5] {
    @map(gigabytes + i * huge, frame, huge)
    @protect(gigabytes + i * huge, huge, read_only)
  }

  @check(edit rng)

  @protect(heap, heap_size, read_only)
  for _ in 0..16_000 {
    @remap_page(heap + rng.below(heap_size), rng.below(64 * huge))
  }

  for _ in 0..2000 { @unmap(heap + rng.below(heap_size - 16), rng.between(1, 16)) }
  for _ in 0..500 {
    page = direct_map + rng.below(64 * huge)
    @protect(page, 1, read_only)
    @protect(page, 1, read_write)
  }

  @check(edit rng)
  @unmap(0, pages_per_half)
}

test "a kernel's work leaves the same memory as in the plain version" {
  set_time_limit(120s)
  var both = Both { table: PageTable.new(800), plain: PlainTable.new(800, 0) }
  var rng = random.new(1)
  both.map(direct_map, 0, 64 * huge)
  for _ in 0..3 { both.run_process(edit rng) }
  both.check(edit rng)
  expect both.table.used_tables() == 2
}
