// Lends out the numbers below a capacity. The last to come back is the next to go out, and a new
// one is only used if none has come back. So the numbers stay as low as they can.

pub type Pool {
  pub readonly used_count: Size,

  // A stack that has room for all of the numbers, so it never grows.
  returned: List<Size>,
  returned_count: Size,
}

pub fn Pool.new(capacity: Size) -> Pool {
  Pool { used_count: 0, returned: List.filled(capacity, 0), returned_count: 0 }
}

pub fn Pool.free_count(self) -> Int { @returned.size - @used_count }

pub fn Pool.acquire(edit self) -> Size {
  require @free_count() > 0

  @used_count += 1
  if @returned_count == 0 { return @used_count - 1 }
  @returned_count -= 1
  @returned[@returned_count]
}

pub fn Pool.release(edit self, number: Size) {
  @returned[@returned_count] = number
  @returned_count += 1
  @used_count -= 1
}
