// Times a kernel's work: processes that run one after another, in one page table.
//
//     stet build bench/kernel.stet -o tmp/kernel && tmp/kernel [PROCESSES]
//
// It prints a checksum of the table's answers, and logs the time that each part of the work took.
// Those times include drawing the random numbers.

import pagetable { Mode, PageTable, Permissions, Physical, Virtual, gib, kib, mib }
import random { Rng }
import ./helpers { page }

const physical_memory = 64 * gib

const code = Permissions { user: true, executable: true }
const read_only = Permissions { user: true }
const read_write = Permissions { user: true, writable: true }
const kernel_data = Permissions { writable: true }

data Region { start: Virtual, size: u64, mode: Mode = :user }

fn Region.at(self, offset: u64) -> Virtual { @start + Virtual(offset) }

const direct_map = Region { start: 0xffff_8880_0000_0000, size: physical_memory, mode: :kernel }
const heap = Region { start: 0x5555_5576_3000, size: 256 * mib }
const aligned_gigabyte = Region { start: 0x7000_0000_0000, size: gib }
const unaligned_gigabyte = Region { start: 0x7000_8000_0000, size: gib }
const first_library = Virtual(0x7f3a_1c2e_5000)

type Part = libraries | faults | gigabytes | translations | remaps | unmaps | splits | exit

type Kernel { table: PageTable, rng: Rng, libraries_size: u64 = 0, checksum: u64 = 0 }

// A random multiple of 4 KiB, below `limit`.
fn Kernel.pages_below(edit self, limit: u64) -> u64 { @rng.next().mul_high(limit / page) * page }

fn Kernel.frames_for(edit self, size: u64) -> Physical {
  Physical(@pages_below(physical_memory - size))
}

fn Kernel.map_libraries(edit self) {
  @libraries_size = 0
  for _ in 0..100 {
    at = first_library + Virtual(@libraries_size)
    size = 32 * kib + @pages_below(3 * mib - 28 * kib)
    @table.map(at, @frames_for(size), size, read_write)
    @table.protect(at, page + @pages_below(size - page), code)
    @libraries_size += size
  }
}

fn Kernel.fault_in_heap(edit self) {
  for offset in u64(0)..heap.size by Int(page) {
    @table.map(heap.at(offset), @frames_for(page), page, read_write)
  }
}

fn Kernel.map_gigabytes(edit self) {
  @table.map(aligned_gigabyte.start, Physical(8 * gib), gib, read_write)
  @table.map(unaligned_gigabyte.start, Physical(16 * gib + 5 * page), gib, read_write)
  @table.protect(aligned_gigabyte.start, gib, read_only)
  @table.protect(unaligned_gigabyte.start, gib, read_only)
}

// Each address is in a random region, so a processor can't predict the size of its page.
fn Kernel.translate_addresses(edit self) {
  libraries = Region { start: first_library, size: @libraries_size }
  regions = [libraries, heap, aligned_gigabyte, unaligned_gigabyte, direct_map]
  var rng = random.new(@rng.next()), sum: u64 = 0
  for _ in 0..500_000 {
    bits = rng.next()
    region = regions[Int(((bits & 0xffff) * 5) >> 16)]
    sum = sum +% u64(@table.translate(region.at(bits.mul_high(region.size)), :read, region.mode))
  }

  @checksum = @checksum +% sum
}

fn Kernel.copy_on_write(edit self) {
  @table.protect(heap.start, heap.size, read_only)
  for _ in 0..16_000 {
    @table.remap(heap.at(@pages_below(heap.size)), @frames_for(page), page, read_write)
  }
}

fn Kernel.unmap_short_ranges(edit self) {
  for _ in 0..2000 {
    size = page + @pages_below(16 * page)
    @table.unmap(heap.at(@pages_below(heap.size - size)), size)
  }
}

fn Kernel.split_and_rejoin(edit self) {
  for _ in 0..500 {
    at = direct_map.at(@pages_below(direct_map.size))
    @table.protect(at, page, Permissions {})
    @table.protect(at, page, kernel_data)
  }
}

fn Kernel.run(edit self, part: Part) {
  match part {
    :libraries => @map_libraries()
    :faults => @fault_in_heap()
    :gigabytes => @map_gigabytes()
    :translations => @translate_addresses()
    :remaps => @copy_on_write()
    :unmaps => @unmap_short_ranges()
    :splits => @split_and_rejoin()
    :exit => @table.unmap(0, 1 << 47)
  }

  @checksum = @checksum *% 31 +% u64(@table.used_tables())
}

fn main() {
  processes = Env.args().first()?.to_int() else 300
  var kernel = Kernel { table: PageTable.new(4096), rng: random.new(1) }
  kernel.table.map(direct_map.start, 0, direct_map.size, kernel_data)

  var times = Part.all.map(_ => 0s)
  for _ in 0..processes {
    for i, part in Part.all {
      start = Clock.monotonic()
      kernel.run(part)
      times[i] += Clock.monotonic() - start
    }
  }

  Console.print("{processes} processes, checksum {kernel.checksum.hex(16)}")
  for i, part in Part.all { Log.line("{part}: {times[i].micros()} us") }
}
