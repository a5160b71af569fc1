expect unmapped.meaning() == :unmapped and zeros.meaning() == :zeros

test "an entry means what it was made from" (slot: Size) {
  expect child_entry(slot).meaning() == :child(slot)
  expect cell_entry(slot).meaning() == :cell(slot)
}
