# Reviews

## 2027-01-06, at b3dae47
**I found no bug.**

### What I tried
From a separate program that added the package:
- 1.1 million random calls, in optimized and development builds, against a model of my own. They mixed
  every change, copies between two page tables and within one, whole-value copies, and rooms. Ranges lay
  around the edges of pages, tables, halves and physical memory, and the room was usually nearly full.
  After each call I compared the refusal, the counts, the listing, translations and the tables' words.
  No table changed its frame, and a change that was short succeeded with just that many more tables.
- Growing to 525,315 tables for 1 TiB of small pages (0.02 s), and copying four million pages of
  alternating permissions at four alignments (at most 0.24 s each, with growing and listing).
- README.md's three examples, changing a page table during a listing (it doesn't compile), and a
  caller's own `never panics` claim (it's proved).

I also ran the demo, tests/room.tests and bench/room.stet. They do what README.md says.

### For the owner to decide
README.md or NOTES.md names each of these gaps. I tried them, and each could hurt a user.

1. **Trimming may give back few frames.** With room for 1,000, map 1 GiB at 0x4000_0000 to
   0x1_0000_1000 and 8 KiB at 0x40_0000, and unmap the gigabyte. Four tables are in use, but the least
   room is 517. `set_room(3)` says "the change needs max_tables to be 1 larger", and `set_room(4)` is
   then refused too. This is the open question in NOTES.md.
2. **Trimming may not shrink the program.** Make 1,000 page tables with room for 256, give each 253
   tables, unmap down to 4, and trim each to 4. Resident memory falls from 1 GB to 33 MB, much as
   README.md says. With a second and a third thousand in the same program, it only falls to 464 MB and
   831 MB. If every other one is trimmed first, the third round stays at 1.08 GB, for 49 MB of room.
   It's no leak, since the next round uses that memory again. Is that enough for "gives back"?
3. **Growing by just `short_by`, as README.md's example does, takes quadratic time.** From a room of 1,
   mapping 16 GiB of scattered small pages one at a time took 39 s. Doubling, as the text below the
   example advises, took 0.04 s.
4. **A room that the host can't reserve ends the program.** `set_room(1_000_000_000)` stops with "The
   program ran out of memory", which isn't a refusal. A caller that adds whatever `short_by` says needs
   a cap of its own, since a process's request can make it millions.
5. **Growing doesn't check whose frames it takes.** With room for 4 at 0x10_0000, map 0x40_0000 to
   0x10_4000 as writable by a user, set the room to 5, and map a kernel page at 0x60_0000. A user's write
   at 0x40_0000 now leads to that kernel page's entry. And in README.md's fork, the child's root is the
   very next frame after the parent's memory, so growing the parent overlaps it.
