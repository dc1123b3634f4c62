test page_of {
  Virtual(0x1fff)                => 1
  Virtual(0x0000_7fff_ffff_ffff) => 0x7_ffff_ffff
  Virtual(0x0000_8000_0000_0000) => none
  Virtual(0x0001_0000_0000_0000) => none
  Virtual(0xffff_7fff_ffff_ffff) => none
  Virtual(0xffff_8000_0000_0000) => 0x8_0000_0000
  Virtual(0xffff_ffff_ffff_ffff) => 0xf_ffff_ffff
}

test "a range is cut at the edges of entries" {
  parts = Pages { first: 500, last: 1030 }.parts(1).map(part => (part.first, part.last))
  expect parts == [(500, 511), (512, 1023), (1024, 1030)]
}

test "the counts agree with the parts" {
  first = each(0, 1, 511, 512, page_count - 2048)
  range = Pages { first, last: first + each(0, 1, 510, 511, 512, 1023, 2047) }
  level = each(0..=3)
  expect range.touched_count(level) == range.parts(level).count()
  expect range.partial_count(level) == range.parts(level).filter(part => not part.fills(level)).size
}
