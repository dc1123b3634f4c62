# pagetable
A four-level page table for kernel writers, kept as packed entries in simulated memory. You
map, unmap and protect whole ranges. It uses pages of 1 GiB and 2 MiB wherever they fit, splits them
when part of one changes, rejoins them when they can be one again, and frees tables as they empty.
An emulated processor reads the memory as x86-64 tables.

Add it to a program with `stet add PATH/TO/THIS/FOLDER kernel/pagetable`, and then:

```stet
import kernel/pagetable { PageTable, Permissions, Physical, Virtual, gib, kib }

fn main() {
  var table = PageTable.new(64)  // Its memory has room for 64 tables.
  heap = Virtual(0x4000_0000)
  table.map(heap, Physical(0x1_0000_0000), gib, Permissions { writable: true, user: true })
  table.protect(heap, 4 * kib, Permissions { user: true })

  physical = table.translate(heap + 0x1234, :write, :user)
  Console.print(u64(physical).hex(1))  // 100001234

  _ = table.translate(heap, :write, :user) catch fault {
    Console.print("{fault}")  // the page isn't writable
  }
}
```

demo/main.stet goes further. Build and run it with `stet build demo/main.stet -o tmp/demo && tmp/demo`.

## Calls
| Call | What it does |
|-|-|
| `PageTable.new(max_tables, base = 0)` | Makes an empty table. Its memory is `max_tables` × 4 KiB at the physical address `base`, and is all reserved at once. The host only has to supply the part that gets used. |
| `map(virtual, physical, size, permissions)` | Maps a range, or fails with `:already_mapped(address)`. |
| `remap(virtual, physical, size, permissions)` | Maps a range in place of whatever it held. |
| `unmap(virtual, size)` | Unmaps whatever is in a range. |
| `protect(virtual, size, permissions)` | Sets a range's permissions, or fails with `:not_mapped(address)` at a hole. |
| `translate(virtual, access, mode)` | Returns the physical address for a `:read`, `:write` or `:execute` by the `:kernel` or a `:user`. Or it fails with the first of `:not_canonical`, `:not_present`, `:kernel_only`, `:not_writable` and `:not_executable` that applies. |
| `lookup(virtual)` | Returns the page that holds an address, with its size and permissions, or none. |
| `used_tables()`, `free_tables()` | Count tables. The root is one of them. |
| `root()`, `read_word(physical)` | Let an emulated processor walk the tables for itself. |

Addresses and sizes in a change are multiples of 4 KiB. A range lies within one half of the 48-bit
address space, and within 52 bits of physical address. Otherwise the call fails with `:misaligned`,
`:outside_virtual_space` or `:outside_physical_space`.

Any change can fail with `:out_of_tables(short_by)`, even `unmap`, since cutting into a large page
takes tables. That happens only if the finished tree wouldn't fit. **A call that fails changes nothing.**

There's no TLB, and there are no accessed, dirty, global or caching bits.

## Speed
These are the best times on one core of a 2.7 GHz Xeon. bench/kernel.stet does the work of 300
processes, each with about 85,000 changes and 500,000 translations, in 1 s and 2 to 4 MB.

The table is from bench/main.stet. A change's time is half that of doing and undoing it.

| | About |
|-|-|
| Translate an address | 3 to 4 ns |
| Map, unmap or protect one small page | 4 ns, or 25 ns if its table is nearly empty or nearly one large page |
| Map or unmap an aligned gigabyte | 20 ns |
| Split a gigabyte down to one small page, or rejoin it | 65 ns |
| Map or unmap a gigabyte of small pages | 2.5 us |
| Protect a gigabyte of small pages that have been changed one by one | 0.1 ms |
| Map or unmap an aligned 128 TiB | 0.2 ms |
| Walk four levels by `read_word` | 25 ns |

Entries are packed in a form that's quick to walk (tree/entry.stet), and a table of small pages
that's mapped all at once is stored as one entry (tree/memory.stet). `read_word` converts each word
as it's read, so `translate` is much the faster way to find where an address goes.

## What's proved
- A change that's refused, for any reason, leaves the page table and its memory exactly as they were.
- `translate` succeeds exactly when `lookup` finds a page whose permissions allow the access, and it
  keeps the address's offset in that page, modulo 2^52. That the page is the right one, and that the
  sum never wraps, are only tested.
- Changes, `translate` and `lookup` always end. The compiler also checks that they never allocate.
- For single entries: a page's physical address and permissions read back as they were packed, new
  permissions leave its address alone, and an entry that passes the test for a large page describes
  aligned, contiguous memory.

## What's only tested
The walks that change the tree aren't proved, and nor is the memory. So these are tested:
- A change does what was asked inside its range, and alters no address outside it.
- Large pages are used exactly where memory is aligned, contiguous and uniformly protected, and the
  tree has the fewest tables that it can.
- A change is refused only when it should be, and a refusal or a fault gives the right reason.
- `read_word` gives the x86-64 form of each entry.

The main test makes random changes to both the table and a plain list of ranges, often with the
memory nearly full. After each, it reads the whole tree back as a processor would, and compares the
two. It also compares every word of the memory with a plain version of the tree, as does a test of a
kernel's work. test/large.stet runs the whole address space, and four million small pages.

Indexes and sums that the compiler couldn't prove safe are checked at run time, and so is the
forecast that a change will fit. Only a bug in this package could make one of those panic.
`PageTable.new` ends the program if the host can't reserve the memory that you ask for. A host that
overcommits may only run out later, as the tables are used.
