// The rights of pages, as a user of the package sees them.

import cowspace { Copied, Fault, Memory, PageInfo, Rights, Space, address_limit, page_size }
import ./helpers { guest, read_write }

const no_rights = Rights {}
const read_only = Rights { read: true }
const write_only = Rights { write: true }
const execute_only = Rights { execute: true }

test "a change of rights takes effect at the next access, and an unmap leaves none behind" {
  var memory = Memory.new()
  space = guest(edit memory, 1)
  expect memory.load8(space, 0) == 1
  memory.protect(space, 0, page_size, no_rights)
  expect memory.load8(space, 0) fails :forbidden(0)
  expect memory.store8(space, 0, 8) fails :forbidden(0)
  expect memory.map(space, 0, page_size) fails :already_mapped(0)

  memory.protect(space, 0, page_size, write_only)
  memory.store8(space, 0, 8)
  expect memory.load8(space, 0) fails :forbidden(0)
  memory.protect(space, 0, page_size, read_only)
  expect memory.load8(space, 0) == 8 and memory.copied(space) == Copied {}

  memory.unmap(space, 0, page_size)
  expect memory.frames_in_use() == 0
  memory.map(space, 0, page_size)
  expect memory.query(space, 0).rights == read_write and memory.load8(space, 0) == 0
  memory.store8(space, 0, 9)
}

test "a fork starts with its parent's rights, and then each has its own" {
  var memory = Memory.new()
  parent = guest(edit memory, 1)
  memory.protect(parent, 0, page_size, read_only)
  child = memory.fork(parent)
  expect memory.store8(child, 0, 8) fails :forbidden(0)
  expect memory.copied(child) == Copied {} and memory.frames_in_use() == 9

  memory.protect(child, 0, page_size, read_write)
  expect memory.copied(child) == Copied { tables: 4 }
  memory.store8(child, 0, 8)
  expect memory.copied(child).pages == 1 and memory.load8(parent, 0) == 1
  expect memory.store8(parent, 0, 9) fails :forbidden(0)

  memory.protect(parent, 0, page_size, read_write)
  memory.store8(parent, 0, 9)
  expect memory.copied(parent) == Copied {} and memory.load8(child, 0) == 8
}

test "a space that takes a destroyed one's slot doesn't get its rights" {
  var memory = Memory.new()
  (parent, gone) = (guest(edit memory, 1), guest(edit memory, 1))
  memory.protect(gone, 0, page_size, no_rights)
  memory.destroy(gone)
  expect memory.frames_in_use() == 5
  next = if each(true, false) { memory.fork(parent) } else { guest(edit memory, 1) }
  expect memory.protect(gone, 1, address_limit, no_rights) fails :no_such_space
  expect memory.query(gone, 0) fails :no_such_space
  expect memory.load8(next, 0) == 1
}

test "a range must be whole pages that are in range and mapped" {
  var memory = Memory.new()
  space = guest(edit memory, 1)
  memory.map(space, 3 * page_size, page_size)
  memory.map(space, page_size, page_size, :shared)
  expect memory.protect(space, 0, 4 * page_size, read_only) fails :unmapped(8192)
  for address in [0, 4096] { memory.store8(space, address, 1) }
  expect memory.query(space, 8200) fails :unmapped(8200)
  expect memory.query(space, each(-1, address_limit, Int.min_value())) fails :unmapped(_)
  expect memory.protect(space, 1, page_size, read_only) fails :unaligned
  expect memory.protect(space, address_limit - 4096, 8192, read_only) fails :out_of_range
  memory.protect(space, 8192, 0, read_only)

  memory.protect(space, 0, 2 * page_size, read_only)
  expect memory.store8(space, 4096, 2) fails :forbidden(4096)
  expect memory.query(space, 0) == PageInfo { rights: read_only, sharing: :private }
  expect memory.query(space, 4096) == PageInfo { rights: read_only, sharing: :shared }
}

test "a guest can't go past the limit by varying its rights" {
  var memory = Memory.new(max_frames: 100)
  space = memory.create()
  memory.map(space, 0, address_limit)
  for gibibyte in 0..49 {
    memory.protect(space, (gibibyte << 30) + 4096, page_size, read_only)
  }

  refused = (49 << 30) + 4096
  expect memory.protect(space, refused, page_size, read_only) fails :out_of_frames
  expect memory.query(space, refused).rights == read_write and memory.frames_in_use() == 100
  expect memory.store8(space, refused, 1) fails :out_of_frames
  expect memory.store8(space, 4096, 1) fails :forbidden(4096)
  expect memory.store64(space, 4092, 1) fails :forbidden(4096)

  memory.unmap(space, 0, address_limit)
  expect memory.frames_in_use() == 0
}

test "the lowest address that's unmapped or forbidden decides the fault" {
  var memory = Memory.new()
  space = memory.create()
  for page in [0, 2] { memory.map(space, page * page_size, page_size) }
  memory.map(space, page_size, page_size, rights: read_only)
  before = memory.frames_in_use()
  expect memory.store64(space, 4092, u64.max_value()) fails :forbidden(4096)
  expect memory.frames_in_use() == before and memory.load64(space, 4092) == 0
  expect memory.store64(space, 12_284, 1) fails :unmapped(12_288)

  bytes = "x".repeat(16_384)
  expect memory.write(space, 0, bytes) fails :forbidden(4096)
  memory.unmap(space, 0, page_size)
  expect memory.write(space, 0, bytes) fails :unmapped(0)
  memory.write(space, 4096, "")
}

test "a forbidden byte comes before the end of the addresses" {
  var memory = Memory.new(), out = [u8(9); 2]
  space = memory.create()
  memory.map(space, 0, address_limit, rights: no_rights)
  expect memory.read(space, address_limit - 1, edit out) fails :forbidden(0xffff_ffff_ffff)
  expect memory.read(space, -1, edit out) fails :unmapped(-1)
  expect out == [9, 9] and memory.frames_in_use() == 0
}

test "each space has its own rights in a shared region, which stays common" {
  var memory = Memory.new()
  parent = memory.create()
  memory.map(parent, 0, 1024 * page_size, :shared)
  child = memory.fork(parent)
  address = 5 * page_size
  memory.protect(child, address, page_size, read_only)
  memory.store8(parent, address, 9)
  expect memory.load8(child, address) == 9
  expect memory.store8(child, address, 1) fails :forbidden(20_480)
  memory.store8(child, 6 * page_size, 3)
  expect memory.load8(parent, 6 * page_size) == 3

  (writers, readers) = ([parent, memory.fork(parent)], [child, memory.fork(child)])
  memory.store8(writers[1], address, 10)
  for (spaces, rights) in [(writers, read_write), (readers, read_only)] {
    for space in spaces {
      expect memory.query(space, address) == PageInfo { rights, sharing: :shared }
      expect memory.load8(space, address) == 10
    }
  }
}

test "a map or an unmap needs room for the tables of its rights too" {
  max_frames = each(7, 8)
  var memory = Memory.new(max_frames)
  (empty, whole) = (memory.create(), memory.create())
  memory.map(whole, 0, address_limit, rights: read_only)
  if max_frames == 7 {
    expect memory.map(empty, 0, page_size, rights: read_only) fails :out_of_frames
    expect memory.unmap(whole, 0, page_size) fails :out_of_frames
    expect memory.query(whole, 0).rights == read_only and memory.frames_in_use() == 0
  } else {
    memory.map(empty, 0, page_size, rights: read_only)
    memory.unmap(empty, 0, page_size)
    memory.unmap(whole, 0, page_size)
    expect memory.frames_in_use() == 8
  }
}

fn fetched(edit memory: Memory, space: Space, address: Int, size: Size) -> List<u8> {
  var bytes = List.filled(size, u8(0xff))
  memory.fetch(space, address, edit bytes)
  bytes
}

test "a fetch needs the right to execute, and no other" {
  var memory = Memory.new()
  space = memory.create()
  memory.map(space, page_size, 2 * page_size)
  memory.write(space, 8190, [1, 2, 3, 4])
  expect fetched(edit memory, space, 8190, 4) fails :forbidden(8190)
  expect fetched(edit memory, space, each(-1, 0, 8190), 0).is_empty()

  memory.protect(space, page_size, 2 * page_size, Rights { read: true, execute: true })
  expect fetched(edit memory, space, 8190, 4) == [1, 2, 3, 4]
  expect memory.load32(space, 8190) == 0x0403_0201
  expect memory.store8(space, 4096, 1) fails :forbidden(4096)

  memory.protect(space, 2 * page_size, page_size, execute_only)
  expect fetched(edit memory, space, 8190, 4) == [1, 2, 3, 4]
  expect memory.load32(space, 8190) fails :forbidden(8192)
}

fn is_allowed(access: fn() fails Fault) -> Bool {
  access() catch :forbidden(0) { return false }
  true
}

test "no right implies another, even once a page is remembered" {
  var memory = Memory.new(), out = [u8(0); 3]
  rights = Rights { read: each(true, false), write: each(true, false), execute: each(true, false) }
  space = memory.create()
  memory.map(space, 0, page_size, each(:private, :shared))
  if each(true, false) { memory.store8(space, 0, 7) }
  memory.protect(space, 0, page_size, rights)
  for _ in 0..2 {
    expect is_allowed(() => memory.fetch(space, 0, edit out)) == rights.execute
    expect is_allowed(() => { _ = memory.load8(space, 0) }) == rights.read
    expect is_allowed(() => memory.store8(space, 0, 1)) == rights.write
    expect is_allowed(() => memory.read(space, 0, edit out)) == rights.read
    expect is_allowed(() => memory.write(space, 0, "abc")) == rights.write
  }
}

test "a fetch sees the store that has just copied its page" {
  var memory = Memory.new()
  parent = guest(edit memory, 1)
  memory.protect(parent, 0, page_size, Rights { write: true, execute: true })
  child = memory.fork(parent)
  expect fetched(edit memory, child, 0, 1) == [1]
  memory.store8(child, 0, 8)
  expect fetched(edit memory, child, 0, 1) == [8] and fetched(edit memory, parent, 0, 1) == [1]

  memory.destroy(child)
  expect fetched(edit memory, child, 0, each(0, 1)) fails :no_such_space
}

expect "{Fault.forbidden(0x2000)}" == "that access to address 0x2000 is forbidden"
