// Times listing, limiting and copying the lower half. A copy is timed together with the unmap that
// undoes it.

import pagetable { PageTable, Permissions, gib }
import extra/timing
import ./helpers { page, scattered_process }

const half: u64 = 1 << 47
const code = Permissions { user: true, executable: true }
const read_write = Permissions { user: true, writable: true }

// Six pages in nine tables.
fn small_process() -> PageTable {
  var table = PageTable.new(9)
  table.map(0x40_0000, 0x10_0000, 2 * page, code)
  table.map(0x40_2000, 0x10_2000, page, read_write)
  table.map(0x4000_0000, 0x1_0000_0000, gib + page, read_write)
  table.map(0x7fff_ffff_f000, 0x20_0000, page, read_write)
  table
}

fn limit(edit table: PageTable, size: u64) -> Int {
  table.limit(0, size, code)
  table.used_tables()
}

fn copy_and_undo(edit table: PageTable, source: PageTable, size: u64) -> Int {
  table.copy_from(source, 0, 0, size, code)
  table.unmap(0, size)
  table.used_tables()
}

fn main() {
  sizes = timing.inputs([half])
  var small = small_process(), scattered = scattered_process(gib), child = PageTable.new(515)
  report = timing.run((edit bench) => {
    bench.time("list six pages", sizes, size => small.regions(0, size).count())
    bench.time("limit them", sizes, size => limit(edit small, size))
    bench.time("copy them and undo", sizes, size => copy_and_undo(edit child, small, size))
    bench.time("list 1 GiB of scattered pages", sizes, size => scattered.regions(0, size).count())
    bench.time("limit those", sizes, size => limit(edit scattered, size))
    bench.time("copy those and undo", sizes, size => copy_and_undo(edit child, scattered, size))
  })

  Console.print(report.text())
}
