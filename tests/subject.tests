// A page table under test. Each call is made on the model and the plain version too. `check` then
// reads the whole tree back, lists it and compares it, so every address is checked, inside the
// call's range and outside it. It also compares each word of the memory with the plain version's.

import pagetable { PageTable, Physical, Refusal }
import random { Rng }
import ./checks { check_around, check_call, check_listing, refusal_of }
import ./generators { pick }
import ./model { Model, first_upper_page, frame_count, large, pages_per_half }
import ./plain { PlainTable }
import ./processor { read_tree }
import ./steps { CopyStep, Range, Step, physical }

// A page table, with the model and the plain version that it has to agree with.
pub type Subject {
  pub readonly table: PageTable,
  pub readonly model: Model,
  pub readonly plain: PlainTable,
  pub readonly max_tables: Size,
}

// The tables' memory is at either end of physical memory, or aligned or not in between.
pub fn Subject.new(max_tables: Size, edit rng: Rng) -> Subject {
  last_frame = frame_count - max_tables
  base = u64(pick(edit rng, [0, large, rng.below(last_frame), last_frame])) * 4096
  Subject {
    table: PageTable.new(max_tables, Physical(base)),
    model: Model {},
    plain: PlainTable.new(max_tables, base),
    max_tables,
  }
}

pub fn Subject.change(edit self, step: Step) {
  expected = refusal_of(() => {
    @model = step.on_model(@model, @max_tables)
    step.on_plain(edit @plain)
  })

  check_call(edit @table, expected, (edit table) => step.on_table(edit table))
}

pub fn Subject.copy_from(edit self, source: Subject, step: CopyStep) {
  expected = refusal_of(() => {
    @model = step.on_model(@model, source.model, @max_tables)
    @plain.fill(step.range.start, step.range.end, @model)
  })

  check_call(edit @table, expected, (edit table) => step.on_table(edit table, source.table))
}

pub fn Subject.set_room(edit self, max_tables: Size) {
  expected = @room_refusal(max_tables)
  if expected is none {
    @plain.set_room(max_tables)
    @max_tables = max_tables
  }

  end = @table.root() + physical(@max_tables)
  check_call(edit @table, expected, (edit table) => table.set_room(max_tables))
  expect @table.used_tables() + @table.free_tables() == @max_tables
  expect @table.read_word(end) is none
}

// Why a room should be refused, if it should.
fn Subject.room_refusal(self, max_tables: Size) -> Refusal? {
  (base, needed, least_room) = (u64(@table.root()), @model.tables_needed(), @least_room())
  tables = read_tree(@table).tables
  has_gap = tables.any((at, _) => at > base and not tables.has(at - 4096))
  if base + u64(max_tables) * 4096 > 1 << 52 { return :outside_physical_space }
  if max_tables < least_room and has_gap { return :table_in_the_way(least_room) }
  if max_tables < needed { return :out_of_tables(needed - max_tables) }
  none
}

// The room that reaches just past the last table that a processor finds.
pub fn Subject.least_room(self) -> Int {
  last = read_tree(@table).tables.keys().max() else panic("there's always a root")
  Int((last - u64(@table.root())) / 4096) + 1
}

// Checks everything, and looks hardest at the range that was just changed.
pub fn Subject.check(self, changed: Range, listed: Range, edit rng: Rng) {
  @plain.check_memory(@table)

  reading = read_tree(@table)
  expect reading.model == @model
  expect reading.tables.size == @model.tables_needed()
  expect @table.used_tables() == reading.tables.size

  for start in [0, first_upper_page] {
    check_listing(@table, @model, Range { start, end: start + pages_per_half })
  }

  check_listing(@table, @model, listed)

  check_around(@table, @model, changed, edit rng)
  if rng.choice(@model.stretches) is some(other) {
    check_around(@table, @model, Range { start: other.start, end: other.end }, edit rng)
  }
}
