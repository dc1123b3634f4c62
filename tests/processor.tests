// Reads the whole tree out of the simulated memory, as an x86-64 processor would understand it. It
// has its own idea of the bits, and panics at an entry that a processor would reject.

import pagetable { PageTable, Permissions, Physical }
import ./model { Model, Stretch }

// The pages that a table is for.
pub data Block { start: Int, size: Int }

// `tables` goes by each table's address.
pub data Reading { model: Model = Model {}, tables: Map<u64, Block> = Map() }

pub fn read_tree(table: PageTable) -> Reading {
  var reading = Reading {}
  everything = Permissions { writable: true, executable: true, user: true }
  read_table(table, u64(table.root()), 1 << 27, 0, everything, edit reading)
  reading
}

// Each entry of the table at `address` covers `size` pages, and the first begins at page `base`.
fn read_table(
  table: PageTable,
  address: u64,
  size: Int,
  base: Int,
  allowed: Permissions,
  edit reading: Reading,
) {
  if reading.tables.has(address) { panic("two entries link to one table") }
  reading.tables[address] = Block { start: base, size: size * 512 }

  for slot in 0..512 {
    word = table.read_word(Physical(address + 8 * u64(slot))) else panic("a link leaves the memory")
    if word == 0 { continue }
    if word & 1 == 0 or word & 0x7ff0_0000_0000_0f78 != 0 { panic("an entry has stray bits") }

    permissions = Permissions {
      writable: allowed.writable and word & 2 != 0,
      user: allowed.user and word & 4 != 0,
      executable: allowed.executable and word >> 63 == 0,
    }

    is_upper_half = size == 1 << 27 and slot >= 256
    start = base + slot * size + (if is_upper_half { 0xffff << 36 } else { 0 })
    target = word & 0x000f_ffff_ffff_f000
    is_large = word & 0x80 != 0
    if size > 1 and not is_large {
      read_table(table, target, size / 512, start, permissions, edit reading)
      continue
    }

    frame = Int(target / 4096)
    if is_large and (size == 1 or size == 1 << 27) { panic("a large page is at the wrong level") }
    if frame % size != 0 { panic("a large page isn't aligned") }
    reading.model.push(Stretch { start, end: start + size, offset: frame - start, permissions })
  }
}

test "a mapping is read back" {
  var table = PageTable.new(4, 0x7000)
  table.map(0xffff_8000_0000_1000, 0x5000, 0x2000, Permissions { user: true })
  start = 0xf_fff8_0000_0001
  reading = read_tree(table)
  expect reading.tables.size == 4
  expect reading.model.stretches == [
    Stretch { start, end: start + 2, offset: 5 - start, permissions: Permissions { user: true } },
  ]
}
