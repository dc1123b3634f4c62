// Times README.md's examples in the built package. Each takes some hundredths of a second.

import pagetable { PageTable, Permissions, Region, gib, kib }
import ../demo/fork { fork, share_pages }
import ./helpers { ensure, half, map_scattered_pages }

const xu = Permissions { executable: true, user: true }
const code = Region { virtual: 0x40_0000, physical: 0x10_0000, size: 8 * kib, permissions: xu }

fn new_parent(room: Size) -> PageTable {
  var table = PageTable.new(room, 0x10_0000)
  table.map(code.virtual, code.physical, code.size, code.permissions)
  table
}

fn new_child() -> PageTable { PageTable.new(64, 0x1_0000_0000) }

fn check_and_unmap(edit child: PageTable) {
  ensure(child.used_tables() == 4, "the child uses 4 tables")
  ensure(child.regions(0, half).list() == [code], "the code is the child's one region")
  child.unmap(0, half)
}

fn time_forks<E>(fork_and_undo: fn() fails E) fails E {
  start = Clock.monotonic()
  for _ in 0..1000 {
    fork_and_undo()
    ensure(Clock.monotonic() - start < 1s, "a thousand forks take under a second")
  }
}

fn forks_in_a_list(room: Size, parent: Int, child: Int) {
  var tables: List<PageTable> = [new_child()]
  tables.insert(parent, new_parent(room))
  time_forks(() => {
    fork(edit tables, parent, child)
    check_and_unmap(edit tables[child])
  })
}

fn forks_in_a_map(room: Size, parent: Int, child: Int) {
  var tables = Map<Int, PageTable>()
  tables[parent] = new_parent(room)
  tables[child] = new_child()
  time_forks(() => {
    tables.edit_two(parent, child, (from, to) => share_pages(edit from, edit to))
    check_and_unmap(edit tables[child])
  })
}

data Process { name: Text, table: PageTable }

fn forks_in_records(room: Size, parent: Int, child: Int) {
  var processes: List<Process> = [Process { name: "child", table: new_child() }]
  processes.insert(parent, Process { name: "parent", table: new_parent(room) })
  time_forks(() => {
    processes.edit_two(parent, child, (from, to) => share_pages(edit from.table, edit to.table))
    check_and_unmap(edit processes[child].table)
  })
}

fn time_growth(cap: Size) {
  start = Clock.monotonic()
  var table = PageTable.new(1, 0x10_0000)
  map_scattered_pages(edit table, 8 * gib, xu, cap)
  ensure(Clock.monotonic() - start < 1s, "growing to 8 GiB of pages takes under a second")
  ensure(table.used_tables() == 4106, "they use 4,106 tables")
  ensure(table.used_tables() + table.free_tables() <= cap, "the room is within the cap")
}

fn growth_stops_at_the_cap() {
  var table = PageTable.new(1, 0x10_0000)
  user = Permissions { user: true }
  var lacking = 0
  map_scattered_pages(edit table, 8 * gib, user, 4105) catch :out_of_tables(short_by) {
    lacking = short_by
  }

  ensure(lacking == 1 and table.lookup(0x1_ffe0_0000) is none, "the last 2 MiB lack one table")
  ensure(table.used_tables() == 4105 and table.free_tables() == 0, "the whole cap is used")
  ensure(table.translate(0x1_ffdf_f000, :read, :user) == 0x3_ffbf_e000, "the page before is mapped")
}

fn main() {
  parent = Random.below(2)  // The compiler can't know which is which.
  for room in [4, 65_536, 525_315] {
    forks_in_a_list(room, parent, 1 - parent)
    forks_in_a_map(room, parent, 1 - parent)
    forks_in_records(room, parent, 1 - parent)
  }

  for cap in [8192, 4106] { time_growth(cap) }
  growth_stops_at_the_cap()
}
