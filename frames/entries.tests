import arrays

expect unmapped.meaning() == :unmapped and zeros.meaning() == :zeros

test "an entry means what it was made from" (slot: Size) {
  expect child_entry(slot).meaning() == :child(slot)
  expect cell_entry(slot).meaning() == :cell(slot)
}

test "a node is a run only if all of its pages are consecutive" {
  var node = arrays.map([0, 1, 2, 3, 4, 5, 6, 7], index => child_entry(40 + index))
  run = node_entry(5, node, 1)
  expect run.first_page(1) == 40 and run.meaning() == :child(5)

  node[each(0..8)] = each(zeros, unmapped, child_entry(39), cell_entry(41))
  expect node_entry(5, node, 1) == child_entry(5)
}

test "a run whose slots don't fit in an entry is an ordinary node" {
  (slot, first) = each((1 << 30, 0), (0, 1 << 32))
  node = arrays.map([0, 1, 2, 3, 4, 5, 6, 7], index => child_entry(first + index))
  expect node_entry(slot, node, 1) == child_entry(slot)
}
