test "a slot is reused only after its last owner has released it" {
  var pool = Pool<Int>.new()
  first = pool.add(10)
  pool.retain(first)
  pool.release(first)
  expect pool.add(20) != first
  expect pool.at(first) == 10 and pool.in_use() == 2

  pool.release(first)
  expect pool.in_use() == 1
  expect pool.add(30) == first
  expect pool.at(first) == 30 and pool.owners(first) == 1
}

test "a copy is the caller's own, in a new slot or a reused one" {
  var pool = Pool<Int>.new()
  original = pool.add(10)
  if each(false, true) { pool.release(pool.add(99)) }

  own = pool.add_copy(original)
  pool.at(own) += 1
  expect pool.at(original) == 10 and pool.at(own) == 11
  expect pool.owners(original) == 1 and pool.owners(own) == 1 and pool.items.size == 2
}
