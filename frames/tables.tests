type Index = Int where 0 <= it < table_size

test "each reference is visited once, with few other entries" (changes: List<(Index, Entry)>) {
  var table = Table.filled(:zeros)
  for (index, entry) in changes { table.set(index, entry) }
  visited = table.reference_indexes().list()
  references =
    List.filled_by(table_size, index => index).filter(index => table.entries[index].is_reference())
  expect visited.filter(index => table.entries[index].is_reference()) == references
  expect visited.size <= 8 * changes.size
}
