// Times the package. Each case leaves its table as it found it, so a change is timed together with
// the one that undoes it.

import pagetable { PageTable, Permissions, Physical, Virtual, gib, mib }
import random
import extra/timing
import ./helpers { map_and_undo, page, protect_and_undo, writable }

// A table whose first gigabyte is mapped. It's one page if `physical` is aligned.
fn with_gigabyte(physical: Physical, max_tables: Size) -> PageTable {
  var table = PageTable.new(max_tables)
  table.map(0, physical, gib, writable)
  table
}

fn unmap_and_undo(edit table: PageTable, at: Virtual) -> Int {
  table.unmap(at, page)
  table.map(at, Physical(u64(at) + page), page, writable)
  table.used_tables()
}

// Makes the smallest useful table, uses it once and drops it.
fn use_tiny_table(at: Virtual) -> Physical {
  var table = PageTable.new(4)
  table.map(at, 0, page, writable)
  table.translate(at, :write, :kernel)
}

// Walks down to a small page as an emulated processor would.
fn walk_by_words(table: PageTable, at: Virtual) -> Physical {
  var next = table.root()
  for shift in [39, 30, 21, 12] {
    slot = (u64(at) >> shift) & 511
    word = table.read_word(next + Physical(8 * slot)) else panic("links stay in the memory")
    next = Physical(word & 0x000f_ffff_ffff_f000)
  }

  next
}

fn main() {
  var rng = random.new(1)
  pages = timing.inputs(List.filled_by(4096, _ => Virtual(u64(rng.below(1 << 18)) * page)))
  gigabytes = timing.inputs([Virtual(gib), Virtual(2 * gib)])
  half = timing.inputs([u64(1) << 47])
  origin = timing.inputs([Virtual(0)])

  var large = with_gigabyte(0, 1024)
  var small = with_gigabyte(Physical(page), 2048)
  var full = with_gigabyte(Physical(page), 515)
  var unused = PageTable.new(257)

  // Each of these tables has one odd page in its middle, which keeps it from being freed or joined.
  var sparse = PageTable.new(515), nearly_large = with_gigabyte(0, 515)
  for at in mib..gib by Int(2 * mib) {
    sparse.map(Virtual(at), 0, page, writable)
    nearly_large.protect(Virtual(at), page, Permissions { user: true })
  }

  low_pages =
    timing.inputs(List.filled_by(4096, _ => Virtual(u64(rng.below(1 << 18) & ~256) * page)))

  report = timing.run((edit bench) => {
    bench.time("translate, in a 1 GiB page", pages, at => large.translate(at, :read, :kernel))
    bench.time("translate, in 4 KiB pages", pages, at => small.translate(at, :read, :kernel))
    bench.time("translate, with a fault", pages, at => small.translate(at, :read, :user) catch _ {
      0
    })

    bench.time("look up, in 4 KiB pages", pages, at => small.lookup(at))
    bench.time("walk by read_word", pages, at => walk_by_words(small, at))
    bench.time("make and use a table of 16 KiB", pages, at => use_tiny_table(at))
    bench.time(
      "map and unmap 4 KiB, in a nearly empty table",
      low_pages,
      at => map_and_undo(edit sparse, at, 0, page),
    )
    bench.time(
      "protect 4 KiB and undo, in a nearly large page",
      low_pages,
      at => protect_and_undo(edit nearly_large, at, page),
    )
    bench.time("unmap and map 4 KiB", pages, at => unmap_and_undo(edit small, at))
    bench.time("protect 4 KiB and undo", pages, at => protect_and_undo(edit small, at, page))
    bench.time("the same, with no free table", pages, at => protect_and_undo(edit full, at, page))
    bench.time(
      "split 1 GiB to 4 KiB and rejoin",
      pages,
      at => protect_and_undo(edit large, at, page),
    )
    bench.time(
      "map and unmap 1 GiB, aligned",
      gigabytes,
      at => map_and_undo(edit large, at, 0, gib),
    )
    bench.time(
      "map and unmap 1 GiB of 4 KiB pages",
      gigabytes,
      at => map_and_undo(edit large, at, 0x1000, gib),
    )
    bench.time(
      "protect 1 GiB of 4 KiB pages and undo",
      origin,
      at => protect_and_undo(edit small, at, gib),
    )
    bench.time("the same, with no free tables", origin, at => protect_and_undo(edit full, at, gib))
    bench.time(
      "map and unmap 128 TiB, aligned",
      half,
      size => map_and_undo(edit unused, 0, 0, size),
    )
  })

  Console.print(report.text())
}
