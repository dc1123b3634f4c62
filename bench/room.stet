// Times setting the room. Each case adds some tables, and takes them away again.

import pagetable { PageTable, gib }
import extra/timing
import ./helpers { page, scattered_process }

fn grow_and_undo(edit table: PageTable, added: Int) -> Int {
  table.set_room(table.used_tables() + added)
  table.set_room(table.used_tables())
  table.free_tables()
}

fn main() {
  (one, many) = (timing.inputs([1]), timing.inputs([4092]))
  var small = scattered_process(page), large = scattered_process(gib)
  report = timing.run((edit bench) => {
    bench.time("from 4 tables to 5 and back", one, added => grow_and_undo(edit small, added))
    bench.time("from 4 to 4,096 and back", many, added => grow_and_undo(edit small, added))
    bench.time("from 515 to 516 and back", one, added => grow_and_undo(edit large, added))
  })

  Console.print(report.text())
}
