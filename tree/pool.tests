test "numbers that came back go out again before new ones, lowest first" {
  var pool = Pool.new(4)
  expect [pool.acquire(), pool.acquire(), pool.acquire()] == [0, 1, 2]
  pool.release(0)
  pool.release(2)
  expect pool.used_count == 1 and pool.free_count() == 3
  expect [pool.acquire(), pool.acquire(), pool.acquire()] == [0, 2, 3]
  expect pool.free_count() == 0
}

test "the marks end at the highest number that's out" {
  var pool = Pool.new(6)
  expect pool.marks().is_empty()
  for _ in 0..5 { _ = pool.acquire() }
  for number in [4, 1, 3] { pool.release(number) }
  expect pool.marks() == [true, false, true]
}

test "a pool that's made from marks lends the others, lowest first" (marks: List<Bool>) {
  capacity = marks.size + each(0, 2)
  var pool = Pool.with_lent(capacity, marks)
  expect pool.used_count == marks.count(is_lent => is_lent)
  for number in 0..capacity {
    if marks.get(number) != true { expect pool.acquire() == number }
  }

  expect pool.free_count() == 0
}
