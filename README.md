# pagetable
This package is a four-level page table for kernel writers. A page table is the tree that turns a
program's virtual addresses into places in physical memory. You map, unmap, protect, list, limit and
copy whole ranges, and ask where an address leads or why it faults.

The package uses pages of 1 GiB and 2 MiB wherever they fit. It splits them when part of one changes,
rejoins them when they can be one again, and frees tables as they empty. The tables are kept in
simulated physical memory, which an emulated processor can read as x86-64 tables. There's no TLB, and
there are no accessed, dirty, global or caching bits.

## A first program
Make a program, and add this package to it:

```sh
stet new hello tool empty
cd hello
stet add PATH/TO/THIS/FOLDER kernel/pagetable
```

Put this in src/main.stet, and run it with `stet run`. Its last two comments show what it prints.

```stet
import kernel/pagetable { PageTable, Permissions, Physical, Virtual, gib, kib }

fn main() {
  var table = PageTable.new(64)  // It has room for 64 tables.

  // Map a gigabyte that a user may write, and then make its first page read-only.
  heap = Virtual(0x4000_0000)
  table.map(heap, Physical(0x1_0000_0000), gib, Permissions { writable: true, user: true })
  table.protect(heap, 4 * kib, Permissions { user: true })

  physical = table.translate(heap + 0x1234, :write, :user)
  Console.print(u64(physical).hex(1))  // 100001234

  _ = table.translate(heap, :write, :user) catch fault {
    Console.print("{fault}")  // the page isn't writable
  }
}
```

You can also run it in this folder, with `stet run demo/first.stet`. For a longer one that shows pages
being split and rejoined, run `stet run demo/main.stet`.

## Words
- A **table** is one node of the tree. It has 512 entries, and takes 4 KiB. The **root** is the top one.
- A **frame** is an aligned 4 KiB of physical memory. Each table is in a frame of its own.
- A page table's **room** is the number of frames that it has for its tables. They lie side by side,
  from the physical address that's called its **base**, and make up the tables' memory. The calls name
  the room `max_tables`.
- **The host** is the real machine that runs your program. Physical memory is only simulated, so
  the pages that you map take none of the host's memory. Only the room does.
- A **change** is a call of `map`, `remap`, `unmap`, `protect`, `limit` or `copy_from`.
- A **hole** is a stretch of virtual addresses that isn't mapped.
- A **half** is the lowest or the highest 128 TiB of the 64-bit addresses. Together they make up the
  48-bit address space.

## Calls
`Permissions` says whether a page is `writable`, `executable` and open to a `user`. Each is false unless
you ask for it.

| Call | What it does |
|-|-|
| `PageTable.new(max_tables, base = 0)` | Makes an empty page table, with a room of `max_tables` frames from the physical address `base` on. |
| `set_room(max_tables)` | Grows or trims the room at its end, and leaves each table in its frame. |
| `map(virtual, physical, size, permissions)` | Maps a range, or fails with `:already_mapped(address)`. |
| `remap(virtual, physical, size, permissions)` | Maps a range in place of whatever it held. |
| `unmap(virtual, size)` | Unmaps whatever is in a range. |
| `protect(virtual, size, permissions)` | Sets a range's permissions, or fails with `:not_mapped(address)` at a hole. |
| `limit(virtual, size, limit)` | Leaves each mapped address only those of its permissions that `limit` has too. It passes over holes. |
| `copy_from(source, from, to, size, limit)` | Makes the range at `to` map what another page table maps at `from`, with the same holes, and with permissions limited as above. It fails with `:already_mapped(address)` unless all of the range at `to` is unmapped. |
| `regions(virtual, size)` | Lists what's mapped in a range, in ascending order, as an iterator that you can stop early. Each `Region` has a `virtual`, a `physical`, a `size` and `permissions`. |
| `translate(virtual, access, mode)` | Returns the physical address for a `:read`, `:write` or `:execute` by the `:kernel` or a `:user`. Or it fails with the first of `:not_canonical`, `:not_present`, `:kernel_only`, `:not_writable` and `:not_executable` that applies. |
| `lookup(virtual)` | Returns the page that holds an address, with its size and permissions, or none. |
| `used_tables()`, `free_tables()` | Count tables. The root is one of them. |
| `root()`, `read_word(physical)` | Let an emulated processor walk the tables for itself. |

Addresses and sizes in a change or a listing are multiples of 4 KiB. A range lies within one half of
the 48-bit address space, and within 52 bits of physical address. Otherwise the call fails with
`:misaligned`, `:outside_virtual_space` or `:outside_physical_space`. A copy's two ranges may be in
different halves, and its page sizes are chosen afresh.

A region is a longest stretch within the range that's mapped, physically contiguous and alike in
permissions, whatever pages it's made of. A listing borrows its page table, so the compiler won't let
you change that table until you've finished with the listing.

Any change can fail with `:out_of_tables(short_by)`, even `unmap`, since cutting into a large page
takes tables. That happens only if the finished tree wouldn't fit.

`set_room` refuses a room that's too small with `:table_in_the_way(least_room)` if any free frame lies
below a table in use, and otherwise with `:out_of_tables(short_by)`. Either points to the least room
that succeeds. It can also fail with `:outside_physical_space`.

**A call that fails changes nothing.** If it has several things wrong with it, it may be refused for any
of them.

## A fork
For copy-on-write, the child gets the parent's pages, and both lose the permission to write. Code
stays executable, and data doesn't become so. The example below is demo/fork.stet.

```stet
import kernel/pagetable { PageTable, Permissions, Physical, gib, kib }

const most_tables = 8192  // The kernel chooses this cap on a process's room.
const lower_half: u64 = 1 << 47
const no_writing = Permissions { executable: true, user: true }

pub fn fork(edit tables: List<PageTable>, parent: Int, child: Int) {
  claim never allocates

  tables.edit_two(parent, child, (from, to) => share_pages(edit from, edit to))
}

pub fn share_pages(edit parent: PageTable, edit child: PageTable) {
  // Copy first, so that if that's refused, neither has changed. Limiting a whole half splits no
  // page, so it takes no tables.
  child.copy_from(parent, 0, 0, lower_half, no_writing)
  parent.limit(0, lower_half, no_writing)
}

// Each process has frames of its own for `most_tables`, above all that's mapped, to grow into.
fn new_table(process: Int) -> PageTable {
  PageTable.new(64, Physical(0x2_0000_0000 + u64(process * most_tables) * 4 * kib))
}

fn load_program(edit table: PageTable) {
  table.map(0x40_0000, 0x10_0000, 8 * kib, Permissions { executable: true, user: true })
  table.map(0x4000_0000, 0x1_0000_0000, gib, Permissions { writable: true, user: true })
}

fn main() {
  (parent, child) = (0, 1)
  var tables: List<PageTable> = [new_table(parent), new_table(child)]
  load_program(edit tables[parent])
  fork(edit tables, parent, child)

  // These are the frames that the two now share: 8 KiB at 100000, and 1048576 KiB at 100000000.
  for region in tables[child].regions(0, lower_half) {
    Console.print("{region.size / kib} KiB at {u64(region.physical).hex(1)}")
  }
}
```

**Don't write `tables[child].copy_from(tables[parent], …)`.** Stet can't tell that those are two page
tables, so it first copies the parent's whole room on the host, with no warning, however little is
mapped. `edit_two` lends both and copies neither, so this fork costs the same at any room. A `Map` has
`edit_two` too, and for process records, pass it
`(from, to) => share_pages(edit from.table, edit to.table)`. Keep `claim never allocates` on your own
fork, and `stet prove` will refuse the costly form.

A limit doesn't remember what it took away, so the kernel has to know which pages were writable.

## More room, or less
A refusal says how many tables a change lacks. Add that many, and it succeeds. But don't add just
that many each time, since each `set_room` copies all the tables on the host. And keep a cap: one
process's request can be short by 67 million tables, and a room that the host can't reserve ends the
program. The example below is demo/room.stet.

```stet
import kernel/pagetable { PageTable, Permissions, Refusal, gib, kib }

const most_tables = 8192  // The kernel chooses this cap on a process's room.
const read_only = Permissions { user: true }

// Makes room for a change that was short, or passes its refusal on if it can't fit within the cap.
pub fn grow(edit table: PageTable, short_by: Int, cap: Size) fails Refusal {
  room = table.used_tables() + table.free_tables()
  if short_by > cap - room { fail :out_of_tables(short_by) }

  // Setting the room copies every table, so at least double it, as far as the cap allows.
  table.set_room(min(room + max(room, short_by), cap))
}

fn main() {
  // The frames for `most_tables` from this base on are above all that's mapped, and kept for it.
  var table = PageTable.new(2, 0x2_0000_0000)
  table.map(0x4000_0000, 0x1_0000_0000, gib, Permissions { writable: true, user: true })

  table.protect(0x4000_1000, 4 * kib, read_only) catch :out_of_tables(short_by) {
    grow(edit table, short_by, most_tables)
    table.protect(0x4000_1000, 4 * kib, read_only)
  }

  // Give back as many frames as possible.
  table.unmap(0x4000_0000, gib)
  table.set_room(table.used_tables()) catch :table_in_the_way(least_room) {
    table.set_room(least_room)
  }

  Console.print("{table.used_tables()} used, {table.free_tables()} free")  // 1 used, 0 free
}
```

**Growing takes the frames after the tables' memory, and the package can't know whose they are.** So
set aside frames for the whole cap, as this example and the fork do. Otherwise `set_room` still
succeeds, and a new table may land where it does harm:
- **In another page table's memory.** Two tables then have one physical address, and a real machine
  would write one over the other, even over that process's root. Here each page table's memory is
  simulated apart, so nothing shows it.
- **In a frame that's mapped.** The table takes the place of that page's contents. If a user may write
  the page, that user can then write your tables, and so reach any physical memory.

**Tables never move, so trimming stops at the last one that's in use.** A new table always takes the
lowest free frame, but one that's freed can leave a gap below the others, and that can be most of the
room. To close those gaps, copy into a new page table, and load that one's root.

## What it costs in the host's memory
**Budget 4 KiB of the host's memory for each frame of the room, however little is mapped.** If each
process has a page table of its own, keep its room near what it needs.

- **`PageTable.new` reserves the whole room at once.** A program's first few page tables usually cost
  only what they use, but that's up to the host's allocator, and later ones cost more. With a room of
  4,096 and one page mapped, one page table took under 1 MB, a thousand took 5.8 GB, and making and
  dropping them in turn took over 1 ms each.
- **Changes, listings, `translate` and `lookup` take no memory from the host.**
- **`set_room` reserves a whole new room,** copies the tables in use to it and gives the old one back.
  So it holds both for a moment, even when it trims. Asking for the same room costs nothing.
- **Trimming may not shrink your program.** Trimming a thousand page tables from 256 tables to 4 took
  one from 1 GB to 38 MB. But the allocator may keep that memory to use again, so a program that has
  trimmed many times may not shrink at all.
- **A copy of a whole `PageTable` value always takes its whole room.** Stet makes one, with no warning,
  if the source of `copy_from` might be the page table that it changes. That goes for a page table
  that's its own source, and for two in one list or map, unless you reach them by `edit_two`. With a
  room of 65,536, such a fork took 261 MB.
- **`PageTable.new` and `set_room` end the program if the host can't reserve the room.** A host that
  overcommits may only run out later, as the tables are used.

Frames that you only set aside to grow into cost the host nothing until you grow.

## Speed
These are the best times on one core of a 2.7 GHz Xeon. bench/kernel.stet does the work of 300
processes, each with about 85,000 changes and 500,000 translations, in 1 s and 2 to 4 MB.

The table is from bench/main.stet. A change's time is half that of doing and undoing it.

| | About |
|-|-|
| Translate an address | 3 to 4 ns |
| Map, unmap or protect one small page | 4 ns, or 25 ns if its table is nearly empty or nearly one large page |
| Map or unmap an aligned gigabyte | 20 ns |
| Split a gigabyte down to one small page, or rejoin it | 70 ns |
| Map or unmap a gigabyte of small pages | 3 us |
| Protect a gigabyte of small pages that have been changed one by one | 0.1 ms |
| Map or unmap an aligned 128 TiB | 0.2 ms |
| Walk four levels by `read_word` | 25 ns |

The room hardly matters. In bench/frames.stet, making and freeing tables takes at most about an eighth
longer in a nearly full room of 527,364 than in one of 1,028.

These are from bench/fork.stet, and each is for the whole lower half. The times go by the tables
involved, and not by the size of holes or large pages.

| | List | Limit | Copy, and unmap again |
|-|-|-|-|
| A process of six pages, in nine tables | 8 us | 10 us | 50 us |
| A gigabyte of small pages, no two of them contiguous | 6 ms | 0.1 ms | 1.7 ms |

These are from bench/room.stet. The time of `set_room` goes by the tables in use, and by the new room
if the host clears it, however few tables are added or cut off.

| | Grow, and trim again |
|-|-|
| 4 tables, from a room of 4 to 5 | 4 us |
| 4 tables, from a room of 4 to 4,096 | 1.5 ms |
| 515 tables, from a room of 515 to 516 | 0.7 ms |

Entries are packed in a form that's quick to walk (tree/entry.stet), and a table of small pages
that's mapped all at once is stored as one entry (tree/memory.stet). `read_word` converts each word
as it's read, so `translate` is much the faster way to find where an address goes.

## What's proved
These hold for every page table and all arguments. The claims are in pagetable.stet, and terms.stet
defines their words.

- **A new page table maps nothing, and a change does what was asked** to each byte of its range:
  - After `map` or `remap`, it leads to its physical address, with the permissions given.
  - After `unmap`, it leads nowhere.
  - After `protect`, it leads where it did, with the new permissions.
  - After `limit`, it leads where it did, and keeps just the permissions that the limit has too. A hole
    stays a hole.
  - After `copy_from`, it leads where its original does, with that one's permissions, limited in the
    same way. A hole is copied as a hole.
- **Limiting and copying never grant an access.** Each access that's allowed afterward was allowed
  at that address, or at its original, and reaches the same byte. `copy_from` can't alter its source,
  since it's only given it to read.
- **A listing shows every mapped byte of its range exactly once,** in ascending order and as
  `translate` finds it, and shows nothing else. No two of its regions could be one
  (proofs/listing.stet).
- **A change never alters an address outside its range,** whatever it splits, joins or frees.
- **`translate` follows those changes.** It returns the exact physical address, or the first fault
  that applies. It agrees with `lookup`, and keeps an address's exact offset in that page.
- **Large pages are used wherever they're allowed, and nowhere else.** The page that `lookup`
  returns is aligned, contiguous and uniformly protected, and no larger one around the address is.
  It's none exactly when the address isn't mapped.
- **The tables are as few as they can be.** `used_tables` counts the root, and one table for each
  aligned 2 MiB, 1 GiB or 512 GiB that has something mapped and can't be one page.
- **A call is refused exactly when it should be, and the reason that it gives is true.** That covers
  changes, `regions`, `PageTable.new` and `set_room`.
  - `:already_mapped` and `:not_mapped` give the first such address.
  - `:out_of_tables` means that the finished tree would need exactly `short_by` more tables than
    there's room for.
  - When a room is too small, `least_room`, or that room plus `short_by`, is the least that succeeds.
    It's `:table_in_the_way` exactly when that's more than the tables in use.
- **A new table takes the lowest frame that's free as it's made** (tree/memory/lending.stet). The
  order in which a change makes and frees its tables is only tested.
- **A refused change or `set_room` leaves the page table and its memory exactly as they were.** So does
  asking for the room that it already has.
- **`set_room` only moves the end of the memory.** The base stays, every address leads where it
  did, and each table in use stays in its frame and reads as before. Once it succeeds, the used and
  free tables add up to the room, and just that many frames can be read.
- **A change that was short by some tables succeeds once `set_room` has added that many.**
- **A processor finds what `lookup` does.** A walk by `root` and `read_word` that reads each word as
  x86-64 would reaches the same page, with the same size and permissions, and each link on the way
  allows everything (proofs/processor.stet). The root stays at `base`, and `read_word` is none
  exactly when the address is outside the tables' memory or isn't a multiple of 8.
- **Changes, `set_room`, `translate`, `lookup` and each step of a listing always end, and never panic.**
  Nor do `PageTable.new`, `root` and `read_word` panic. That leaves out the host running out of memory
  or of stack, though each walk only recurses once for each level.

The proofs compare the tree with a layout that has one entry for each small page (tree/layout.stet),
and go down to the places of full and short tables in the memory (tree/memory.stet). The compiler
also checks that changes, listings, `translate`, `lookup` and the `fork` above never allocate, in this
package's native build.

A program that says `must not panic` is still refused when it calls this package. To rely on the
proofs, put `claim never panics except ["deep recursion"]` on your own function instead.

## What's only tested
- In a free frame, `read_word` gives a freed table's old entries, or zeros if the frame was never used.
  After the room has changed, what it gives there isn't promised.
- A change leaves the tables below the root in their frames, and makes those nearer the root first.
- The `grow` above keeps to its cap and is quick when it's repeated, and the fork's processes have space
  to grow. test/readme.stet times that growth, and forks in a list, a map and process records.
- Faults and refusals print the right messages, and the examples here print what they say.

Times, and the memory that the host gets back, are only measured. The x86-64 format is written out by
hand in the claims and again in the tests, and neither has been compared with a real processor.

The main tests make random changes to both a page table and a model, which is a plain list of ranges,
often with the room nearly full. The changes range from one page to whole entries of the root, and the
base may be anywhere. After each, the tests read the whole tree back as a processor would, list it,
compare both with the model, and try every kind of access on both sides of the range's ends. They also
compare every word of the memory with a plain version of the tree, as does a test of a kernel's work.
Random copies between two page tables, and random rooms, are checked in the same way.

test/large.stet maps the whole address space, and four million small pages. It also forks a half and
that many pages, and grows from one table to hold them.

## Where things are
- pagetable.stet has the public calls and their claims, and terms.stet defines the claims' words.
- tree/ has the private code. Start with tree/tree.stet for the walks, and tree/memory.stet for how
  tables are stored. Each begins with a list of its parts.
- proofs/ and tree/proofs/ have the lemmas. `stet prove` checks all the claims.
- tests/ has the tests that use the package as a caller would, and the model, the plain version and
  the processor that they compare it with. A module's own tests are beside it, as pagetable.tests is.
  `stet test` runs all of those.
- test/ has scripts, which run the built package on the largest inputs and against the clock. They
  only run with `stet test --scripts`.
- demo/ has this page's examples, and bench/ has the benchmarks. To time one, build it first, as in
  `stet build bench/main.stet -o tmp/bench && tmp/bench`.
