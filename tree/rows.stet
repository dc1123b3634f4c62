// Vector loops over the entries of one table.

import ./entry { Entry, Level, slot_count }
import ./pages { Pages, slot_of }

// The number of entries that these loops take at a time.
const stride = 64

pub simd fn fill(edit table: [Entry], value: Entry) {
  require table.size == slot_count
  claim every slot in 0..slot_count { table[slot] == value }

  for start in 0..slot_count by stride {
    for i in 0..stride { table[start + i] = value }
  }
}

// Returns the position of a row's first leaf, or with `is_mapped` false, of its first empty entry.
pub simd fn find(row: [Entry], is_mapped: Bool) -> Int? {
  claim if result is some(at) { 0 <= at < row.size and row[at].is_empty() != is_mapped }
  claim every i in 0..(result else row.size) { row[i].is_empty() == is_mapped }

  // The search nearly always finds nothing, and merging the row's bits is the fastest way to tell.
  var in_all = entry.empty, in_any = Entry(0)
  for each in row {
    in_all &= each
    in_any |= each
  }

  is_there = if is_mapped { not in_all.is_empty() } else { in_any.is_empty() }
  if is_there { row.find_where(each => each.is_empty() != is_mapped) } else { none }
}

// Returns the one entry, a level up, that says all that a table does, if there is one.
//
// If a table has an entry that differs from those that were just changed, it's most often next to
// them. Looking there first saves a scan for each page when a table is filled or emptied in order.
pub inline fn collapse(table: [Entry], level: Level, changed: Pages) -> Entry? {
  require table.size == slot_count, level < entry.root_level
  claim (result is not none)
    == (table[0].fits(level + 1) and every slot in 0..slot_count { table[slot] == table[0] })
  claim result is none or result == table[0]

  first = slot_of(changed.first, level)
  last = slot_of(changed.last, level)
  candidate = table[first]
  is_uniform = candidate.fits(level + 1)
    and table[(last + 1) % slot_count] == candidate
    and table[(first + slot_count - 1) % slot_count] == candidate
    and all_equal(table, candidate)
  if is_uniform { candidate } else { none }
}

simd fn all_equal(table: [Entry], expected: Entry) -> Bool {
  require table.size == slot_count
  claim result == every slot in 0..slot_count { table[slot] == expected }

  for start in 0..slot_count by stride {
    var differences: u64 = 0
    for i in 0..stride {
      // The merged bits stay 0 for as long as every entry has matched.
      invariant (differences == 0) == every slot in start..start + i { table[slot] == expected }

      differences |= u64(table[start + i]) ^ u64(expected)
    }

    if differences != 0 { return false }
  }

  true
}
