// Copies a range of another tree into one that's unmapped here.
//
// The two ranges may lie differently across their tables, so the source's tables say nothing about
// those that the copy needs. It's read as runs (runs.stet), and each entry here is chosen afresh.

part of tree

// Returns how many tables too few the memory has for the result of a copy, or 0 if it would fit.
pub fn Tree.copy_shortfall(self, source: Tree, transfer: Transfer) -> Int {
  var growth = 0
  for level in 1..root_level + 1 { growth += @copy_growth(source, transfer, level) }
  max(growth - @memory.frames.free_count(), 0)
}

// How many more entries at one level would link to a table after a copy.
fn Tree.copy_growth(self, source: Tree, transfer: Transfer, level: Level) -> Int {
  var growth = 0, next = transfer.range.first
  while next <= transfer.range.last {
    rest = Pages { first: next, last: transfer.range.last }
    run = source.copied_run(transfer, rest)
    block = block_at(next, level)
    if next == block.first and run.last >= block.last {
      // The entries that one run fills are counted together, however many they are.
      count = (run.last + 1 - next) / span(level)
      if not run.value.fits(level) { growth += count }
      next += count * span(level)
    } else {
      part = Pages { first: next, last: min(block.last, rest.last) }
      (_, end_level) = @memory.walk(address_of(next))
      growth += Int(@entry_after(run, part, level) is none) - Int(end_level < level)
      next = block.last + 1
    }
  }

  growth
}

// Makes a copy that has no shortfall. Like `apply`, it may need a second pass, since a page at the
// end of the range can free a table by joining its neighbors.
pub fn Tree.copy_from(edit self, source: Tree, transfer: Transfer) {
  var is_complete = @copy_in(root, root_level, transfer.range, source, transfer)
  if not is_complete {
    is_complete = @copy_in(root, root_level, transfer.range, source, transfer)
  }

  if not is_complete { panic("the forecast said that the copy would fit") }
}

// Returns false if it skipped part of the range for lack of a free table. It only opens tables that
// the finished copy needs, so none has to be joined afterward.
fn Tree.copy_in(
  edit self,
  table: Position,
  level: Level,
  range: Pages,
  source: Tree,
  transfer: Transfer,
) -> Bool {
  decreases level

  if level == 0 {
    @copy_row(table, range, source, transfer)
    return true
  }

  var is_complete = true, run = source.copied_run(transfer, range)
  for part in range.parts(level) {
    // A hole or a large page often goes on through many parts, and is only read once.
    if run.last < part.first {
      run = source.copied_run(transfer, Pages { ..range, first: part.first })
    }

    current = @memory.get(table, slot_of(part.first, level))
    if @entry_after(run, part, level) is some(value) {
      @replace(table, level, part.first, value)
    } else if not current.is_link() and @memory.frames.free_count() == 0 {
      is_complete = false
    } else if level == 1 and part.fills(1) and run.last >= part.last {
      @make_short(table, part.first, run.value)
    } else {
      below = @open(table, level, part.first)
      if not @copy_in(below, level - 1, part, source, transfer) { is_complete = false }
    }
  }

  is_complete
}

// Copies a range within one full table at level 0.
fn Tree.copy_row(edit self, table: Position, range: Pages, source: Tree, transfer: Transfer) {
  for page in range.first..range.last + 1 {
    value = transfer.applied_to(source.entry_at(transfer.original_of(page)))
    @memory.set(table, slot_of(page, 0), value)
  }
}

// For a source, returns the longest run that its copy has at the start of `part`.
fn Tree.copied_run(self, transfer: Transfer, part: Pages) -> Run {
  originals = Pages {
    first: transfer.original_of(part.first),
    last: transfer.original_of(part.last),
  }

  run = @first_run(originals, transfer.limit)
  Run { value: transfer.applied_to(run.value), last: part.first + (run.last - originals.first) }
}

// `part` is all that a copy has in one entry at this level, and starts with `run`. Returns what the
// entry becomes, or none if it needs a table.
fn Tree.entry_after(self, run: Run, part: Pages, level: Level) -> Entry? {
  block = block_at(part.first, level)
  is_one = run.last >= part.last
    and run.value.fits(level)
    and (part.first == block.first
      or @is_all(Pages { first: block.first, last: part.first - 1 }, run.value))
    and (part.last == block.last
      or @is_all(Pages { first: part.last + 1, last: block.last }, run.value))
  if is_one { run.value } else { none }
}
