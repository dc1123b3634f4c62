import ./address { Permissions }

const leaf = entry.leaf(0, 0x20_0000, Permissions {})

test "a search finds the first entry of its kind" (kinds: List<Bool>, is_mapped: Bool) {
  row = kinds.map(is_leaf => if is_leaf { leaf } else { entry.empty })
  expect find(row, is_mapped) == kinds.find(is_mapped)
}

test "one odd entry is noticed wherever it is" {
  slot = each(0..slot_count)
  var table = [entry.empty; slot_count]
  fill(edit table, leaf)
  expect collapse(table, 0, Pages { first: 9, last: 9 }) == leaf and find(table, false) is none

  table[slot] = entry.empty
  expect collapse(table, 0, Pages { first: 9, last: 9 }) is none and find(table, false) == slot
}
