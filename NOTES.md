# Notes

## Open questions
SPEC.md is a brief, so these were decided here.

- **Should the tables' memory grow as it's needed?** It doesn't. `new` reserves all of it, so that no
  change allocates. The price is that many roomy page tables, or a copy of one, can take gigabytes
  while nearly empty, and that `new` ends the program if the host refuses. Growing would mend that,
  but a change could then run out of the host's memory partway through.
- **Which machine?** The entries read as those of x86-64 with four levels: 48-bit virtual addresses in
  two halves, 52-bit physical addresses, and pages of 4 KiB, 2 MiB and 1 GiB.
- **Does the host have to store the very words that a processor reads?** No. The tree has four levels
  of packed entries, and each table takes a frame of the simulated memory, but that memory is only
  seen through `read_word`, which gives the x86-64 form. That makes `translate` faster, and
  `read_word` slower.
- **What if a new mapping overlaps an old one?** `map` refuses it, since that's usually a bug.
  `remap` is the call that replaces what was there.
- **What if a range has holes?** `unmap` passes over them, as munmap does. `protect` refuses the
  whole range, and changes none of it.
- **Can a page be mapped but unreadable?** No, since x86-64 has no such entry. Unmap a guard page.

## Rules that must always hold
1. An address leads where I last mapped it, with the permissions that I last gave it. Any other
   access faults, and says why.
2. Changing a range never alters the translation or the permissions of an address outside it.
3. A large entry is used only where the memory is aligned, contiguous and uniformly protected.
4. A change that's refused, for lack of table space or anything else, leaves everything as it was.
5. The tables are as few as they can be. A stretch that could be one large entry is one, and a
   table that empties is freed.
6. I'm only told that table space has run out if the result of my change really wouldn't fit.

## Other rules
- A change of size 0 does nothing, but its addresses still have to be valid.
- The kernel may use a user's pages, and may not write to read-only ones. That's x86-64 with CR0.WP
  set, and without SMEP or SMAP. So the kernel may also run a user's executable page.
- A processor that reads the tables needs EFER.NXE set, and has to support pages of 1 GiB.
- Any physical memory may be mapped, more than once too, and so may the memory that holds the tables,
  even as writable by a user.
- Pages from separate calls are joined like any others, so `lookup` may return a page that's larger
  than the range that was mapped.
- A freed table isn't cleared until it's used again, so `read_word` can show its old entries.
