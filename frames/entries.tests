expect unmapped.meaning() == :unmapped and zeros.meaning() == :zeros

test "an entry means what it was made from" (slot: Size) {
  expect child_entry(slot).meaning() == :child(slot)
  expect cell_entry(slot).meaning() == :cell(slot)
}

fn consecutive_pages(first: Int) -> Node {
  var node = [zeros; node_size]
  for index in 0..node_size { node[index] = child_entry(first + index) }
  node
}

test "a node is a run only if all of its pages are consecutive" {
  var node = consecutive_pages(40)
  run = node_entry(5, node, 1)
  expect run.first_page(1) == 40 and run.meaning() == :child(5)

  node[each(0..8)] = each(zeros, unmapped, child_entry(39), cell_entry(41))
  expect node_entry(5, node, 1) == child_entry(5)
}

test "a run whose slots don't fit in an entry is an ordinary node" {
  (slot, first) = each((1 << 30, 0), (0, 1 << 32))
  node = consecutive_pages(first)
  expect node_entry(slot, node, 1) == child_entry(slot)
}
