// What clones leave in use once they've been destroyed.

import cowspace { Memory, Space, page_size }

const shared_size = 4 << 30
const table_span = 1 << 21

// Makes a space with 4 GiB that's shared, and then a private page that has been written.
fn host(edit memory: Memory) -> Space {
  parent = memory.create()
  memory.map(parent, 0, shared_size, :shared)
  memory.map(parent, shared_size, page_size)
  memory.store64(parent, shared_size, 1)
  expect memory.frames_in_use() == 5
  parent
}

fn fork_with_hole(edit memory: Memory, parent: Space, address: Int) -> Space {
  child = memory.fork(parent)
  memory.unmap(child, address, page_size)
  child
}

test "a clone that unmapped a shared page leaves nothing behind" {
  var memory = Memory.new(max_frames: 1000)
  parent = host(edit memory)
  for address in 0..shared_size by table_span {
    memory.destroy(fork_with_hole(edit memory, parent, address))
    expect memory.frames_in_use() == 5
  }

  memory.store64(memory.fork(parent), shared_size, 2)
}

test "a hole's frames come back while other clones have holes of their own" {
  var memory = Memory.new(max_frames: 1000), children = List<Space>()
  parent = host(edit memory)
  for address in 0..shared_size by table_span {
    if children.size == 10 { memory.destroy(children.remove(0)) }
    children.push(fork_with_hole(edit memory, parent, address))
  }

  for child in children { memory.destroy(child) }
  expect memory.frames_in_use() == 5
}

test "shared pages stay common when a hole beside them goes, and keep just their tables" {
  var memory = Memory.new(max_frames: 1000)
  parent = host(edit memory)
  (a, b) = (memory.fork(parent), memory.fork(parent))
  for page in [0, 512] { memory.unmap(a, page * page_size, page_size) }
  memory.unmap(b, page_size, page_size)
  memory.destroy(a)

  memory.store64(b, 0, 7)
  memory.store64(parent, 2 * page_size, 8)
  expect memory.load64(parent, 0) == 7 and memory.load64(b, 2 * page_size) == 8
  expect memory.load64(b, page_size) fails :unmapped(4096)

  memory.destroy(b)
  expect memory.frames_in_use() == 9
  expect memory.load64(parent, 0) == 7 and memory.load64(parent, 2 * page_size) == 8
}

test "a hole's frames come back if its region was unmapped too, or if it was the parent's" {
  var memory = Memory.new(max_frames: 1000)
  parent = host(edit memory)
  child = fork_with_hole(edit memory, parent, 0)
  memory.unmap(child, 0, shared_size)
  memory.destroy(child)
  expect memory.frames_in_use() == 5

  heir = memory.fork(parent)
  memory.unmap(parent, 1 << 30, page_size)
  memory.destroy(parent)
  expect memory.frames_in_use() == 5 and memory.load64(heir, 1 << 30) == 0
  memory.destroy(heir)
  expect memory.frames_in_use() == 0
}

test "a parent that discards a page in a clone's hole doesn't inherit the hole's tables" {
  var memory = Memory.new(max_frames: 1000)
  parent = host(edit memory)
  if each(false, true) { memory.store64(parent, 0, 7) }
  child = fork_with_hole(edit memory, parent, 0)
  memory.discard(parent, 0, page_size)
  memory.store64(child, shared_size - 8, 8)
  expect memory.load64(parent, 0) == 0 and memory.load64(parent, shared_size - 8) == 8

  // The page that the clone wrote has two tables of its own.
  memory.destroy(child)
  expect memory.frames_in_use() == 5 + 3
}
