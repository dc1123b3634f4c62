test "entries have the bits that the processor expects" {
  expect leaf(0x1234_5000, Permissions { writable: true }, 0) == 0x8000_0000_1234_5003
  expect leaf(0x20_0000, Permissions { executable: true, user: true }, 1) == 0x20_0085
  expect leaf(0xf_ffff_ffff_f000, Permissions {}, 0) == 0x800f_ffff_ffff_f001
  expect link(0x4_2000) == 0x4_2007
}
