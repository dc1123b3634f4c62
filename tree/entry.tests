const kernel_data = Permissions { writable: true }

test "a leaf leads up or down to its frame, from either half" {
  virtual = Virtual(each(u64(0), 0x7fff_ffff_f000, 0xffff_8000_0000_0000, 0xffff_ffff_ffff_f000))
  physical = Physical(each(u64(0), 0x1234_5000, 0xf_ffff_ffff_f000))
  made = leaf(virtual, physical, kernel_data)
  expect made.physical_of(virtual + 0xfff) == physical + 0xfff
  expect made.with_permissions(Permissions {}).physical_of(virtual) == physical
}

test "the pages of one stretch have the same entry" {
  expect leaf(0x5000, 0x2000, kernel_data) == leaf(0x6000, 0x3000, kernel_data)
  expect leaf(0x5000, 0x2000, kernel_data) != leaf(0x6000, 0x2000, kernel_data)
}

test "a run is joined only if it's aligned, and never into a page of 512 GiB" {
  expect leaf(0, 0x20_0000, kernel_data).fits(1)
  expect not leaf(0, 0x20_1000, kernel_data).fits(1)
  expect not leaf(0, 0x20_0000, kernel_data).fits(2)
  expect not leaf(0, 0, kernel_data).fits(3)
  expect empty.fits(each(0..=3))
  expect not link(1 << 40).fits(each(0..=3))
}
