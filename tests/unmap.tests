// Unmapping pages in a memory that's short of frames.

import cowspace { Copied, Memory, address_limit, page_size }
import ./helpers { guest }

const gibibyte = 1 << 30

test "a full memory takes pages back, though the cut needs a new table" {
  var memory = Memory.new(max_frames: 1005)
  space = guest(edit memory, 1000, each(:private, :shared), size: gibibyte)
  expect memory.frames_in_use() == 1005
  memory.unmap(space, 0, 2000 * page_size)
  expect memory.frames_in_use() == 4
  expect memory.load8(space, 0) fails :unmapped(0)
  expect memory.load8(space, 2000 * page_size) == 0
}

test "frames that stay with a relative don't count in an unmap's favor" {
  max_frames = each(1008, 1009)
  var memory = Memory.new(max_frames)
  child = memory.fork(guest(edit memory, 1000, size: gibibyte))
  expect memory.frames_in_use() == 1005
  if max_frames == 1008 {
    expect memory.unmap(child, 0, 2000 * page_size) fails :out_of_frames
    expect memory.load8(child, 0) == 1 and memory.copied(child) == Copied {}
    expect memory.frames_in_use() == 1005
  } else {
    memory.unmap(child, 0, 2000 * page_size)
    expect memory.frames_in_use() == 1009
  }
}

test "frames whose other owner has ended count in an unmap's favor" {
  var memory = Memory.new(max_frames: 1005)
  parent = guest(edit memory, 1000, size: gibibyte)
  expect memory.frames_in_use() == 1005
  child = memory.fork(parent)
  memory.destroy(parent)
  memory.unmap(child, 0, 2000 * page_size)
  expect memory.frames_in_use() == 4
}

test "a fork that has run out of frames unmaps some of its own, and carries on" {
  var memory = Memory.new(max_frames: 1112)
  child = memory.fork(guest(edit memory, 1000, size: gibibyte))
  expect memory.frames_in_use() == 1005
  for page in 4096..=4198 { memory.store8(child, page * page_size, 1) }
  expect memory.frames_in_use() == 1112
  expect memory.store8(child, 4199 * page_size, 1) fails :out_of_frames

  memory.unmap(child, 4000 * page_size, 200 * page_size)
  expect memory.frames_in_use() == 1010
  memory.store8(child, 4300 * page_size, 1)
  expect memory.frames_in_use() == 1011
}

test "a fork unmaps all that it has in a full memory" {
  var memory = Memory.new(max_frames: 5)
  parent = memory.create()
  memory.map(parent, 0, 2 * page_size, each(:private, :shared))
  memory.store8(parent, 0, 7)
  child = memory.fork(parent)
  memory.unmap(child, 0, 2 * page_size)
  expect memory.frames_in_use() == 5
  expect memory.load8(child, 0) fails :unmapped(0)
  expect memory.load8(parent, 0) == 7

  memory.store8(parent, 0, 8)
  expect memory.copied(parent) == Copied {}
}

test "a page that an unmap returns pays for a table that it takes" {
  var memory = Memory.new(max_frames: 5)
  space = memory.create()
  memory.map(space, 0, gibibyte)
  memory.store8(space, 511 * page_size, 7)
  expect memory.frames_in_use() == 5
  expect memory.unmap(space, 512 * page_size, page_size) fails :out_of_frames
  memory.unmap(space, 511 * page_size, 2 * page_size)
  expect memory.frames_in_use() == 5
}

test "an unmap that returns nothing needs room for its tables" {
  max_frames = each(3, 4)
  var memory = Memory.new(max_frames)
  space = memory.create()
  memory.map(space, 0, gibibyte)
  expect memory.frames_in_use() == 2
  if max_frames == 3 {
    expect memory.unmap(space, page_size, page_size) fails :out_of_frames
    expect memory.load8(space, page_size) == 0
  } else {
    memory.unmap(space, page_size, page_size)
    expect memory.frames_in_use() == 4
  }
}

test "an unmap's other faults come before :out_of_frames" {
  var memory = Memory.new(max_frames: 2)
  space = memory.create()
  memory.map(space, 0, gibibyte)
  gone = memory.fork(space)
  memory.destroy(gone)
  expect memory.unmap(gone, page_size, page_size) fails :no_such_space
  expect memory.unmap(space, page_size, address_limit) fails :out_of_range
  expect memory.unmap(space, page_size, page_size + 1) fails :unaligned
}
