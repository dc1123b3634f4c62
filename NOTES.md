# Notes

## Open questions
None.

## Rules that must always hold
Mapping, remapping, unmapping, protecting, limiting and copying are all changes.

1. An address leads where I last mapped or copied it to lead, with the permissions that I last gave
   or left it. Any other access faults, and says why.
2. Changing a range never alters the translation or the permissions of an address outside it.
3. A large entry is used only where the memory is aligned, contiguous and uniformly protected.
4. A change that's refused, for lack of table space or anything else, leaves everything as it was.
5. The tables are as few as they can be. A stretch that could be one large entry is one, and a
   table that empties is freed.
6. I'm only told that table space has run out if the result of my change really wouldn't fit, and
   then by the exact number.
7. A listing shows every mapped byte of its range exactly once, as translating finds it, and nothing
   else. No two of its regions could be one.
8. Limiting or copying never gives an address a permission that it, or its original, didn't have.
9. A copy leads exactly where its original does, and leaves the source as it was.
10. Setting the room only moves the end of the tables' memory. Every table stays in its frame and
    reads as before, so none is ever cut off. If it's refused, or is the room that I already have,
    nothing changes.
11. Once the room is set, the used and free tables add up to it, and just that many frames can be read.
12. A change that was short by some number of tables succeeds after I add that many.
13. A fork that's written as README.md shows costs the same whatever the parent's room.
14. A new table takes the lowest frame that's free at that moment, and no table ever changes its frame.
    Of several along one path, the one nearer the root is made first.
15. When a room is refused as too small, the room that the refusal points to is the least that succeeds.

## Other rules
- `new` reserves all of the tables' memory. Only `set_room` grows it, or gives some back. No change or
  listing takes memory from the host.
- The time of a listing, a limit or a copy goes by the tables involved, and not by the size of holes
  or large pages. Changes keep their speed at any room.
- A change works through its range from the lowest address up. So a frame that it only frees further
  on may be left free, below a table that it has just made.
- The entries read as those of x86-64 with four levels: 48-bit virtual addresses in two halves,
  52-bit physical addresses, and pages of 4 KiB, 2 MiB and 1 GiB. The host needn't store those very
  words, since the memory is only seen through `read_word`.
- `map` refuses a range that overlaps an old mapping, and `remap` replaces what was there. A copy
  refuses one too, even where its source has a hole.
- `unmap` and a limit pass over holes, and a copy keeps them. `protect` refuses the whole range.
- A mapped page can always be read, so even a limit of no permissions leaves it mapped. Unmap a
  guard page.
- A call of size 0 lists or does nothing, but its addresses still have to be valid. For a copy,
  that's both starts.
- A call with several things wrong may be refused for any of them.
- Physical memory doesn't wrap around, so a region ends at its last byte even if the next page leads
  to address 0.
- The kernel may use a user's pages, and may not write to read-only ones. That's x86-64 with CR0.WP
  set, and without SMEP or SMAP. So the kernel may also run a user's executable page.
- A processor that reads the tables needs EFER.NXE set, and has to support pages of 1 GiB.
- Any physical memory may be mapped, more than once too, and so may the memory that holds the tables,
  even as writable by a user. Likewise, the room may grow over any frames.
- Pages from separate calls are joined like any others, so `lookup` may return a page that's larger
  than the range that was mapped.
- A freed table isn't cleared until it's used again, so `read_word` can show its old entries. What a
  free frame reads after the room has changed isn't promised.
