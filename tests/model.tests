// A plain version of the page table: a sorted list of what's mapped, with no tree. It calls none of
// the package's code. Addresses are counted in 4 KiB pages here, so that they fit in an Int.

import pagetable { Permissions }

// The number of pages in 2 MiB, in 1 GiB and in one half of the address space.
pub const large = 512
pub const huge = 512 * 512
pub const pages_per_half = 1 << 35

// Pages are numbered through all of the 64-bit addresses, so there's a gap between the halves.
pub const page_count = 1 << 52
pub const first_upper_page = page_count - pages_per_half

pub const frame_count = 1 << 40

// The pages from `start` up to `end` lead to the frames that are `offset` further on.
pub data Stretch { start: Int, end: Int, offset: Int, permissions: Permissions }

// The same frames, at pages that are `distance` further on.
pub fn Stretch.moved(self, distance: Int) -> Stretch {
  Stretch { ..self, start: @start + distance, end: @end + distance, offset: @offset - distance }
}

pub fn Stretch.limited_to(self, limit: Permissions) -> Stretch {
  permissions = Permissions {
    writable: @permissions.writable and limit.writable,
    executable: @permissions.executable and limit.executable,
    user: @permissions.user and limit.user,
  }

  Stretch { ..self, permissions }
}

// Neighbors that could be one stretch always are, so two models with the same meaning are equal.
pub data Model { stretches: List<Stretch> = [] }

// Adds a stretch that comes after all the others.
pub fn Model.push(edit self, next: Stretch) {
  if next.start >= next.end { return }
  if edit @stretches.last() is some(last)
      and last.end == next.start
      and last.offset == next.offset
      and last.permissions == next.permissions {
    last.end = next.end
  } else {
    @stretches.push(next)
  }
}

pub fn Model.within(self, start: Int, end: Int) -> List<Stretch> {
  @stretches
    .map(it => Stretch { ..it, start: max(it.start, start), end: min(it.end, end) })
    .filter(it => it.start < it.end)
}

// Returns the model with `inside` in place of what was between `start` and `end`.
pub fn Model.replaced(self, start: Int, end: Int, inside: List<Stretch>) -> Model {
  var model = Model {}
  for stretch in @within(0, start) + inside + @within(end, page_count) { model.push(stretch) }
  model
}

pub fn Model.first_hole(self, start: Int, end: Int) -> Int? {
  var at = start
  for stretch in @within(start, end) {
    if stretch.start == at { at = stretch.end }
  }

  if at < end { at } else { none }
}

// Whether the block of `size` pages around `page` can be one page: it's aligned, contiguous and
// uniformly protected.
pub fn Stretch.holds_page(self, page: Int, size: Int) -> Bool {
  start = page / size * size
  size <= huge and @offset % size == 0 and @start <= start and start + size <= @end
}

// The fewest tables that can hold the model. Apart from the root, there's one for each block of
// 2 MiB, 1 GiB or 512 GiB that has something mapped and can't be one page.
pub fn Model.tables_needed(self) -> Int {
  var count = 1
  for size in [large, huge, 512 * huge] {
    // Stretches can share the blocks at their ends, but not those in between.
    var end_blocks = Set<Int>()
    for stretch in @stretches {
      for page in [stretch.start, stretch.end - 1] {
        if not stretch.holds_page(page, size) { _ = end_blocks.add(page / size) }
      }

      between = (stretch.end - 1) / size - stretch.start / size - 1
      if between > 0 and not stretch.holds_page(stretch.start + size, size) { count += between }
    }

    count += end_blocks.size
  }

  count
}

test "the model counts tables as one would by hand" {
  stretch = Stretch { start: 0, end: huge, offset: 0, permissions: Permissions {} }
  expect Model {}.tables_needed() == 1
  expect Model { stretches: [stretch] }.tables_needed() == 2
  expect Model { stretches: [Stretch { ..stretch, offset: large }] }.tables_needed() == 3
  expect Model { stretches: [Stretch { ..stretch, start: 1 }] }.tables_needed() == 4
  expect Model { stretches: [Stretch { ..stretch, offset: 1 }] }.tables_needed() == 515
}
