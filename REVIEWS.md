# Reviews

## 2027-01-06, at b3dae47
**I found no bug.**

### What I tried
From a separate program that added the package:
- 1.1 million random calls, in optimized and development builds, against a model of my own. They mixed
  every change, copies between two page tables and within one, whole-value copies, and rooms. Ranges lay
  around the edges of pages, tables, halves and physical memory, and the room was usually nearly full.
  After each call I compared the refusal, the counts, the listing, translations and the tables' words.
  No table changed its frame, and a change that was short succeeded with just that many more tables.
- Growing to 525,315 tables for 1 TiB of small pages (0.02 s), and copying four million pages of
  alternating permissions at four alignments (at most 0.24 s each, with growing and listing).
- README.md's three examples, changing a page table during a listing (it doesn't compile), and a
  caller's own `never panics` claim (it's proved).

I also ran the demo, tests/room.tests and bench/room.stet. They do what README.md says.

### For the owner to decide
README.md or NOTES.md names each of these gaps. I tried them, and each could hurt a user.

1. **Trimming may give back few frames.** With room for 1,000, map 1 GiB at 0x4000_0000 to
   0x1_0000_1000 and 8 KiB at 0x40_0000, and unmap the gigabyte. Four tables are in use, but the least
   room is 517. `set_room(3)` says "the change needs max_tables to be 1 larger", and `set_room(4)` is
   then refused too. This is the open question in NOTES.md.
2. **Trimming may not shrink the program.** Make 1,000 page tables with room for 256, give each 253
   tables, unmap down to 4, and trim each to 4. Resident memory falls from 1 GB to 33 MB, much as
   README.md says. With a second and a third thousand in the same program, it only falls to 464 MB and
   831 MB. If every other one is trimmed first, the third round stays at 1.08 GB, for 49 MB of room.
   It's no leak, since the next round uses that memory again. Is that enough for "gives back"?
3. **Growing by just `short_by`, as README.md's example does, takes quadratic time.** From a room of 1,
   mapping 16 GiB of scattered small pages one at a time took 39 s. Doubling, as the text below the
   example advises, took 0.04 s.
4. **A room that the host can't reserve ends the program.** `set_room(1_000_000_000)` stops with "The
   program ran out of memory", which isn't a refusal. A caller that adds whatever `short_by` says needs
   a cap of its own, since a process's request can make it millions.
5. **Growing doesn't check whose frames it takes.** With room for 4 at 0x10_0000, map 0x40_0000 to
   0x10_4000 as writable by a user, set the room to 5, and map a kernel page at 0x60_0000. A user's write
   at 0x40_0000 now leads to that kernel page's entry. And in README.md's fork, the child's root is the
   very next frame after the parent's memory, so growing the parent overlaps it.

## 2027-01-07, at 748fff4
**I found one bug, in time and memory. I found no wrong answer.**

### The bug: a fork between page tables in one List or Map takes the parent's whole room from the host
**Input.** A kernel keeps its processes' page tables in a list. The parent has room for 65,536 tables,
and maps only 8 KiB at 0x40_0000, in 4 tables. The child is empty, and has room for 64.

```stet
fn fork(edit tables: List<PageTable>, parent: Int, child: Int) {
  tables[child].copy_from(tables[parent], 0, 0, 1 << 47, Permissions { executable: true, user: true })
}
```

**The right answer** is a copy that takes tens of microseconds and no memory, whatever the parent's room.
NOTES.md says that no change takes memory from the host, and that a copy's time goes by the tables
involved. README.md's one exception is a page table that's its own source, and these are two.

**What it did,** in a release, with the child unmapped after each fork:

| The parent's room | Forks | Time | Peak memory |
|-|-|-|-|
| 4,096 | 1,000 | 1.3 s | 19 MB |
| 65,536 | 1,000 | 46 s | 261 MB |
| 525,315, as for 1 TiB of small pages | 1 | 0.75 s | 2.1 GB |

The same forks through `tables.edit_two(parent, child, …)` took about 0.02 s a thousand, and the program
stayed under 14 MB at each room. A `Map<Int, PageTable>` and a list of process records are as slow as the
list. Two fields of one record aren't. The call succeeds, and neither
`stet check` nor the release warns, though `stet check --copies` shows that the source is copied at the
call. README.md doesn't mention `edit_two`.

### What else I tried
From a separate program that added the package, and where the last review didn't look:
- What free frames read, which is only tested. Over 80,000 random calls, no free frame's words changed
  while it was free and the room stayed, no freed table gained a link, and no word had a stray bit.
- 20,000 random calls in plain, `--dev`, `--min`, `--no-avx512`, JavaScript and Wasm builds. All six gave
  the same refusals, counts, listings and sampled words.
- 8,192 pages spread over a whole half, with no spare table and with 2,000. Listing, limiting, copying at
  four alignments or region by region, and refusing 128 TiB each took at most about 0.1 s.
- Listing the last page of both address spaces, and reading on after a listing's end.
- Reaching the private tree, forging a listing and swapping a virtual address with a physical one. None
  compiles. A caller that says `must not panic` is refused, as README.md says.

### For the owner to decide
**Trimming can be stopped by a new table that could have had a low frame.** This adds to gap 1 above.
With room for 1,000, map 1 GiB at 0x4000_0000 to 0x1_0000_1000 and unmap it, so that only the root is
left. Then map 8 KiB at 0x40_0000, as after an exec. Four tables are in use, and the least room is 515,
though frames 1 to 3 were free when the new tables were made. With `set_room(999)` before that last map,
it trims to 4. Nothing promises which frame a table takes, but the ticket often trims, and this case
needs no table to be moved.
