// Times changes that make and free tables, at several rooms. Each memory is full, but for free
// frames at both of its ends, which is the most that a search for the lowest can be given to do.

import pagetable { PageTable, Physical, Virtual, gib, mib }
import extra/timing
import ./helpers { map_and_undo, page, protect_and_undo, writable }

const upper_half = Virtual(0xffff_8000_0000_0000)

// The first gigabyte is one page. Frame 2 is free, and so are the frames after the small pages.
fn nearly_full(gigabytes: Int) -> PageTable {
  var table = PageTable.new((gigabytes + 2) * 514)
  table.map(0, 0, gib, writable)
  table.unmap(0, 2 * mib)
  table.map(upper_half, Physical(page), u64(gigabytes) * gib, writable)
  table.map(0, 0, 2 * mib, writable)
  table
}

fn main() {
  (first, second) = (timing.inputs([Virtual(0)]), timing.inputs([Virtual(gib)]))
  var tables: List<PageTable> = [nearly_full(0), nearly_full(128), nearly_full(1024)]
  report = timing.run((edit bench) => {
    for edit table in tables {
      room = "room {table.used_tables() + table.free_tables()}"
      bench.time("split and rejoin, {room}", first, at => protect_and_undo(edit table, at, page))
      bench.time(
        "1 GiB of small pages and undo, {room}",
        second,
        at => map_and_undo(edit table, at, Physical(page), gib),
      )
    }
  })

  Console.print(report.text())
}
