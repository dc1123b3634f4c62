# Notes

## Open questions
None.

## Rules that must always hold
Mapping, remapping, unmapping, protecting, limiting and copying are all changes. README.md explains
the other words.

1. An address leads where I last mapped or copied it to lead, with the permissions that I last gave
   or left it. Any other access faults, and says why.
2. Changing a range never alters the translation or the permissions of an address outside it.
3. A large entry is used only where the memory is aligned, contiguous and uniformly protected.
4. A call that's refused, for any reason, changes nothing. Nor does asking for the room that I
   already have.
5. The tables are as few as they can be. A stretch that could be one large entry is one, and a
   table that empties is freed.
6. A shortage is exact. I'm only told that table space has run out if the result of my change really
   wouldn't fit, and then by the exact number, so the change succeeds once I add that many. When a
   room is refused as too small, the room that the refusal points to is the least that succeeds.
7. A listing shows every mapped byte of its range exactly once, as translating finds it, and nothing
   else. No two of its regions could be one.
8. Limiting or copying never gives an address a permission that it, or its original, didn't have.
9. A copy leads exactly where its original does, and leaves the source as it was.
10. A new table takes the lowest frame that's free at that moment, and never moves from it. Of several
    along one path, the one nearer the root is made first.
11. Setting the room only moves the end of the tables' memory. No table is cut off, and each reads as
    before. The used and free tables then add up to the room, and just that many frames can be read.
12. A fork that's written as README.md shows costs the same whatever the parent's room.

## Other rules
- A change works through its range from the lowest address up. So a frame that it only frees further
  on may be left free, below a table that it has just made.
- A mapped page can always be read, so even a limit of no permissions leaves it mapped. Unmap a
  guard page.
- A call of size 0 lists or does nothing, but its addresses still have to be valid. For a copy,
  that's both starts.
- Physical memory doesn't wrap around, so a region ends at its last byte even if the next page leads
  to address 0.
- The kernel may use a user's pages, and may not write to read-only ones. That's x86-64 with CR0.WP
  set, and without SMEP or SMAP. So the kernel may also run a user's executable page.
- A processor that reads the tables needs EFER.NXE set, and has to support pages of 1 GiB.
- Any physical memory may be mapped, more than once too, and so may the memory that holds the tables,
  even as writable by a user.
- Pages from separate calls are joined like any others, so `lookup` may return a page that's larger
  than the range that was mapped.
