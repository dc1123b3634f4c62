# pagetable
A four-level page table for kernel writers, kept as packed x86-64 entries in simulated memory. You
map, unmap and protect whole ranges. It uses pages of 1 GiB and 2 MiB wherever they fit, splits them
when part of one changes, rejoins them when they can be one again, and frees tables as they empty.

Add it to a program with `stet add PATH/TO/THIS/FOLDER kernel/pagetable`, and then:

```stet
import kernel/pagetable { PageTable, Permissions, Physical, Virtual, gib, kib }

fn main() {
  var table = PageTable.new(64)  // Its memory has room for 64 tables.
  heap = Virtual(0x4000_0000)
  table.map(heap, Physical(0x1_0000_0000), gib, Permissions { writable: true, user: true })
  table.protect(heap, 4 * kib, Permissions { user: true })

  physical = table.translate(heap + 0x1234, :write, :user)
  Console.print(u64(physical).hex(1))  // 100001234

  _ = table.translate(heap, :write, :user) catch fault {
    Console.print("{fault}")  // the page isn't writable
  }
}
```

demo/main.stet goes further. Build and run it with `stet build demo/main.stet -o tmp/demo && tmp/demo`.

## Calls
| Call | What it does |
|-|-|
| `PageTable.new(max_tables, base = 0)` | Makes an empty table. Its memory is `max_tables` × 4 KiB at the physical address `base`, and is all allocated at once. |
| `map(virtual, physical, size, permissions)` | Maps a range, or fails with `:already_mapped(address)`. |
| `remap(virtual, physical, size, permissions)` | Maps a range in place of whatever it held. |
| `unmap(virtual, size)` | Unmaps whatever is in a range. |
| `protect(virtual, size, permissions)` | Sets a range's permissions, or fails with `:not_mapped(address)` at a hole. |
| `translate(virtual, access, mode)` | Returns the physical address for a `:read`, `:write` or `:execute` by the `:kernel` or a `:user`. Or it fails with the first of `:not_canonical`, `:not_present`, `:kernel_only`, `:not_writable` and `:not_executable` that applies. |
| `lookup(virtual)` | Returns the page that holds an address, with its size and permissions, or none. |
| `used_tables()`, `free_tables()` | Count tables. The root is one of them. |
| `root()`, `read_word(physical)` | Let an emulated processor walk the tables for itself. |

Addresses and sizes in a change are multiples of 4 KiB. A range lies within one half of the 48-bit
address space, and within 52 bits of physical address. Otherwise the call fails with `:misaligned`,
`:outside_virtual_space` or `:outside_physical_space`.

Any change can fail with `:out_of_tables(short_by)`, even `unmap`, since cutting into a large page
takes tables. That happens only if the finished tree wouldn't fit. **A call that fails changes nothing.**

There's no TLB, and there are no accessed, dirty, global or caching bits.

## Speed
From bench/main.stet, on one core of a 2.7 GHz Xeon. A change's time is half that of doing and undoing it.

| | About |
|-|-|
| Translate an address | 6 to 12 ns |
| Map, unmap or protect one small page | 50 ns |
| Map or unmap an aligned gigabyte | 35 ns |
| Split a gigabyte down to one small page, or rejoin it | 160 ns |
| Map, unmap or protect a gigabyte of small pages | 0.1 to 0.2 ms |
| Map or unmap an aligned 128 TiB | 1 ms |

## What's proved
- A change that's refused, for any reason, leaves the page table and its memory exactly as they were.
- `translate` succeeds exactly when `lookup` finds a page whose permissions allow the access, and it
  keeps the address's offset in that page. That the page is the right one is only tested.
- Changes, `translate` and `lookup` always end. The compiler also checks that they never allocate.
- For single entries: a page's frame and permissions read back as they were packed, new permissions
  leave its frame alone, the pieces of a split page have its memory and permissions, and a joined
  page is aligned and has the frame and permissions of its first piece.

## What's only tested
The walks that change the tree aren't proved. So these are tested:
- A change does what was asked inside its range, and alters no address outside it.
- Large pages are used exactly where memory is aligned, contiguous and uniformly protected, and the
  tree has the fewest tables that it can.
- A change is refused only when it should be, and a refusal or a fault gives the right reason.

The main test makes random changes to both the table and a plain list of ranges, often with the
memory nearly full. After each, it reads the whole tree back as a processor would, and compares the
two. test/large.stet runs the whole address space, and four million small pages.

Indexes and sums that the compiler couldn't prove safe are checked at run time, and so is the
forecast that a change will fit. Only a bug in this package could make one of those panic.
`PageTable.new` ends the program if the host can't supply the memory that you ask for.
