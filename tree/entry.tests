const kernel_data = Permissions { writable: true }

test "entries have the bits that the processor expects" {
  expect leaf(0x12345, kernel_data, 0) == 0x8000_0000_1234_5003
  expect leaf(0x200, Permissions { executable: true, user: true }, 1) == 0x20_0085
  expect leaf(frame_count - 1, Permissions {}, 0) == 0x800f_ffff_ffff_f001
  expect link(0x42) == 0x4_2007
}

test "an empty entry splits into empty entries" {
  expect empty.split(each(0..3)).advanced(511, 0) == empty
}

test "a run is joined only if it's aligned, and never into a page of 512 GiB" {
  expect leaf(512, kernel_data, 0).joined(1) == leaf(512, kernel_data, 1)
  expect leaf(513, kernel_data, 0).joined(1) is none
  expect leaf(512, kernel_data, 1).joined(2) is none
  expect leaf(0, kernel_data, 2).joined(3) is none
  expect empty.joined(3) == empty
}

test "a run doesn't wrap around the end of physical memory" {
  expect leaf(frame_count - 1, kernel_data, 0).advanced(1, 0) != leaf(0, kernel_data, 0)
}
