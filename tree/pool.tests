test "numbers that came back go out again before new ones, latest first" {
  var pool = Pool.new(4)
  expect [pool.acquire(), pool.acquire(), pool.acquire()] == [0, 1, 2]
  pool.release(0)
  pool.release(2)
  expect pool.used_count == 1 and pool.free_count() == 3
  expect [pool.acquire(), pool.acquire(), pool.acquire()] == [2, 0, 3]
  expect pool.free_count() == 0
}
