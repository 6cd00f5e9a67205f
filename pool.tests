pub fn used_count<T: Plain>(pool: Pool<T>) -> Int { pool.slots.size - pool.vacant.size }

test "a freed slot is used again" {
  var pool = Pool<Int>.new()
  first = pool.add(10)
  _ = pool.add(20)
  pool.free(first)
  expect pool.add(30) == first and pool.slots == [30, 20]
}
