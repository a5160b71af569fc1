// Exact answers in corners that a user could notice, and that no broader test spells out.

import cowspace { Copied, Fault, Memory, Rights, Space, address_limit, page_size }

const read_only = Rights { read: true }

type RangeCall = map | unmap | protect | discard

fn RangeCall.make(self, edit memory: Memory, space: Space, start: Int, size: Int) {
  match self {
    :map => memory.map(space, start, size)
    :unmap => memory.unmap(space, start, size)
    :protect => memory.protect(space, start, size, read_only)
    :discard => memory.discard(space, start, size)
  }
}

test "the four calls on a range check it alike, even if it's empty" {
  var memory = Memory.new()
  space = memory.create()
  call = each(RangeCall.all)
  expect call.make(edit memory, space, -1, 100) fails :out_of_range
  expect call.make(edit memory, space, 1, 0) fails :unaligned
  expect call.make(edit memory, space, address_limit, 0) succeeds
  expect call.make(edit memory, space, address_limit + page_size, 0) fails :out_of_range
  expect memory.frames_in_use() == 0
}

expect "{Fault.no_such_space}" == "the space doesn't exist"
expect "{Fault.already_mapped(0x3000)}" == "address 0x3000 is already mapped"
expect "{Fault.unaligned}" == "a region's start and size must be multiples of 4096"
expect "{Fault.out_of_range}" == "a region must lie between 0 and 0x1000000000000"
expect "{Fault.out_of_frames}" == "that would take more frames than the memory's max_frames"

test "a memory with no frames allows just the calls that need none" {
  var memory = Memory.new(max_frames: 0)
  parent = memory.create()
  memory.map(parent, 0, address_limit)
  child = memory.fork(parent)
  expect memory.load64(child, 0) == 0
  memory.discard(child, 0, page_size)
  expect memory.store64(child, 0, 0) fails :out_of_frames
  expect memory.protect(child, 0, page_size, read_only) fails :out_of_frames
  memory.protect(child, 0, address_limit, read_only)
  expect memory.store64(child, 0, 0) fails :forbidden(0)

  expect memory.unmap(parent, 0, page_size) fails :out_of_frames
  memory.unmap(parent, 0, address_limit)
}

test "a store copies a common page even if it changes no byte" {
  var memory = Memory.new()
  parent = memory.create()
  memory.map(parent, 0, page_size)
  memory.store64(parent, 0, 7)
  child = memory.fork(parent)
  expect memory.frames_in_use() == 5

  memory.store64(child, 0, 7)
  expect memory.copied(child) == Copied { pages: 1, tables: 4 } and memory.frames_in_use() == 10
  memory.store64(parent, 0, 7)
  expect memory.copied(parent) == Copied {}
}

test "the tables of a hole that has been unmapped come back when any space is destroyed" {
  var memory = Memory.new()
  parent = memory.create()
  memory.map(parent, 0, 1 << 30, :shared)
  expect memory.frames_in_use() == 2
  child = memory.fork(parent)
  memory.unmap(child, 0, page_size)
  expect memory.frames_in_use() == 8
  memory.unmap(child, 0, 1 << 30)
  expect memory.frames_in_use() == 4

  memory.destroy(memory.create())
  expect memory.frames_in_use() == 2 and memory.load64(parent, 0) == 0
  expect memory.load64(child, 0) fails :unmapped(0)
}

test "a fork in a full memory may keep its rights, or go back to those that need no table" {
  var memory = Memory.new(max_frames: 9)
  parent = memory.create()
  memory.map(parent, 0, page_size)
  memory.store64(parent, 0, 7)
  memory.protect(parent, 0, page_size, read_only)
  child = memory.fork(parent)
  expect memory.frames_in_use() == 9

  memory.protect(child, 0, page_size, read_only)
  expect memory.copied(child) == Copied {}
  code = Rights { read: true, execute: true }
  expect memory.protect(child, 0, page_size, code) fails :out_of_frames
  memory.protect(child, 0, page_size, Rights { read: true, write: true })
  expect memory.frames_in_use() == 9 and memory.copied(child) == Copied { pages: 0, tables: 4 }
}

test "a shared page that has been written with zeros still counts as written" {
  var memory = Memory.new()
  parent = memory.create()
  memory.map(parent, 0, page_size, :shared)
  memory.store64(parent, 0, 7)
  child = memory.fork(parent)
  memory.write(child, 0, List.filled(page_size, u8(0)))
  expect memory.load64(parent, 0) == 0
  expect memory.discard(child, 0, page_size) fails :forbidden(0)
  expect memory.frames_in_use() == 5

  memory.destroy(parent)
  memory.discard(child, 0, page_size)
  expect memory.frames_in_use() == 4
}
