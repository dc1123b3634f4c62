// One call of a change, and how it's made on the page table, the model and the plain version.

import pagetable { PageTable, Physical, Refusal, Virtual }
import ./model { Model, Stretch }
import ./plain { PlainTable }

pub type Kind = map | remap | unmap | protect | limit

// `range` has the call's arguments. Each kind ignores those that it doesn't take.
pub data Step { kind: Kind, range: Stretch }

pub fn virtual(page: Int) -> Virtual { Virtual(u64(page) * 4096) }

pub fn Step.on_model(self, model: Model, max_tables: Int) -> Model fails Refusal {
  Stretch { start, end, permissions, .. } = @range
  before = model.within(start, end)
  if @kind is :map and before.first() is some(first) { fail :already_mapped(virtual(first.start)) }
  if @kind is :protect and model.first_hole(start, end) is some(hole) {
    fail :not_mapped(virtual(hole))
  }

  after = model.replaced(start, end, match @kind {
    :map | :remap => [@range]
    :unmap => []
    :protect => before.map(it => Stretch { ..it, permissions })
    :limit => before.map(it => it.limited_to(permissions))
  })

  if after.tables_needed() > max_tables { fail :out_of_tables(after.tables_needed() - max_tables) }
  after
}

pub fn Step.on_table(self, edit table: PageTable) fails Refusal {
  Stretch { start, end, offset, permissions } = @range
  physical = Physical(u64(start + offset) * 4096)
  size = u64(end - start) * 4096
  match @kind {
    :map => table.map(virtual(start), physical, size, permissions)
    :remap => table.remap(virtual(start), physical, size, permissions)
    :unmap => table.unmap(virtual(start), size)
    :protect => table.protect(virtual(start), size, permissions)
    :limit => table.limit(virtual(start), size, permissions)
  }
}

pub fn Step.on_plain(self, edit plain: PlainTable) {
  Stretch { start, end, offset, permissions } = @range
  plain.change(start, end, match @kind {
    :map | :remap => :map(offset, permissions)
    :unmap => :unmap
    :protect => :protect(permissions)
    :limit => :limit(permissions)
  })
}
