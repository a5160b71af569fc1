// Discarding pages, as a user of the package sees it.

import cowspace { Copied, Memory, Rights, Space, address_limit, page_size }
import ./helpers { guest }

fn loads(edit memory: Memory, space: Space, pages: [Int]) -> List<u64> {
  pages.map(page => memory.load64(space, page * page_size))
}

test "discarded pages read as zeros at once, and take no frame until they're written" {
  var memory = Memory.new()
  space = guest(edit memory, 4, each(:private, :shared))
  expect loads(edit memory, space, [0, 1, 2, 3]) == [1, 2, 3, 4]
  before = memory.frames_in_use()
  memory.discard(space, page_size, 2 * page_size)
  expect loads(edit memory, space, [0, 1, 2, 3]) == [1, 0, 0, 4]
  expect memory.frames_in_use() == before - 2

  memory.store64(space, 4104, 5)
  expect memory.frames_in_use() == before - 1
  expect memory.load64(space, 4104) == 5 and memory.load64(space, 4096) == 0
  expect memory.copied(space) == Copied {}
}

test "a discard leaves a relative its page, and neither has to copy it" {
  var memory = Memory.new()
  parent = guest(edit memory, 1)
  memory.store64(parent, 0, 7)
  child = memory.fork(parent)
  memory.discard(child, 0, page_size)
  expect memory.load64(child, 0) == 0 and memory.load64(parent, 0) == 7
  memory.store64(parent, 0, 8)
  expect memory.copied(parent) == Copied {} and memory.load64(child, 0) == 0

  memory.store64(child, 0, 9)
  expect memory.copied(child) == Copied { tables: 4 } and memory.load64(parent, 0) == 8
  for space in [parent, child] { memory.destroy(space) }
  expect memory.frames_in_use() == 0
}

test "a discard needs no right, and changes none" {
  rights = [Rights { read: true, write: true }, Rights { read: true, execute: true }, Rights {}]
  var memory = Memory.new(), code = [u8(0xff); 4]
  space = guest(edit memory, 3)
  memory.write(space, 0, List.filled(3 * page_size, u8(0x90)))
  for page in [1, 2] {
    memory.protect(space, page * page_size, page_size, rights[page])
  }

  memory.fetch(space, 4096, edit code)
  expect code == [0x90; 4]

  memory.discard(space, 0, 3 * page_size)
  for page in 0..3 {
    expect memory.query(space, page * page_size).rights == rights[page]
  }

  memory.fetch(space, 4096, edit code)
  expect code == [0; 4]
  expect memory.store64(space, 4096, 1) fails :forbidden(4096)
  expect memory.load64(space, 8192) fails :forbidden(8192)
  memory.protect(space, 8192, page_size, Rights { read: true })
  expect memory.load64(space, 8192) == 0
}

test "a discard takes only whole pages that are in range and mapped, in a live space" {
  var memory = Memory.new()
  space = memory.create()
  for address in [0, 8192] {
    memory.map(space, address, page_size)
    memory.store64(space, address, 7)
  }

  last = address_limit - page_size
  expect memory.discard(space, 0, 3 * page_size) fails :unmapped(4096)
  expect memory.discard(space, 1, page_size) fails :unaligned
  expect memory.discard(space, last, 2 * page_size) fails :out_of_range
  memory.discard(space, 4096, 0)
  expect loads(edit memory, space, [0, 2]) == [7, 7]

  memory.destroy(space)
  for (start, size) in [(0, 3 * page_size), (1, page_size), (last, 2 * page_size), (4096, 0)] {
    expect memory.discard(space, start, size) fails :no_such_space
  }
}

test "untouched pages are discarded for nothing, and all of a space at once" {
  var memory = Memory.new()
  parent = memory.create()
  memory.map(parent, 0, address_limit)
  child = memory.fork(parent)
  memory.discard(child, 5 * page_size, page_size)
  expect memory.frames_in_use() == 0 and memory.copied(child) == Copied {}

  pages = [5, address_limit / page_size - 1]
  for page in pages { memory.store64(child, page * page_size, 1) }
  memory.discard(child, 0, address_limit)
  expect loads(edit memory, child, pages) == [0, 0] and memory.frames_in_use() == 0
}

test "untouched pages are discarded for nothing, though their tables have written ones" {
  var memory = Memory.new(max_frames: 5)
  parent = guest(edit memory, 1)
  memory.map(parent, page_size, 20 * page_size, each(:private, :shared))
  child = memory.fork(parent)
  memory.discard(child, page_size, 20 * page_size)
  expect memory.frames_in_use() == 5 and memory.copied(child) == Copied {}
}

test "a discard of a whole region leaves none of its tables, whatever was discarded before" {
  var memory = Memory.new()
  space = memory.create()
  memory.map(space, 0, 1 << 30, each(:private, :shared))
  for address in 0..1 << 30 by 1 << 21 { memory.store64(space, address, 1) }
  if each(false, true) {
    for address in 0..1 << 30 by 1 << 21 { memory.discard(space, address, page_size) }
  }

  memory.discard(space, 0, 1 << 30)
  expect memory.frames_in_use() == 2
}

test "a fork gives up an empty table in its range, once it has copied the one above" {
  var memory = Memory.new()
  parent = memory.create()
  memory.map(parent, 0, 1 << 30)
  for table in [20, 30] { memory.store8(parent, table << 21, 1) }
  memory.unmap(parent, 1 << 21, page_size)
  memory.map(parent, 1 << 21, page_size)
  child = memory.fork(parent)
  memory.discard(child, 1 << 21, 20 << 21)
  memory.destroy(parent)
  expect memory.frames_in_use() == 5  // Those are the page in table 30, and the way to it.
}

test "a discard is refused if the tables that it has to copy don't fit" {
  var memory = Memory.new(max_frames: 8)
  parent = guest(edit memory, 4)
  child = memory.fork(parent)
  expect memory.discard(child, page_size, page_size) fails :out_of_frames
  expect memory.load64(child, page_size) == 2 and memory.copied(child) == Copied {}

  memory.destroy(parent)
  memory.discard(child, page_size, page_size)
  expect memory.frames_in_use() == 7
}

test "a guest that discards all that it writes never runs out of frames" {
  var memory = Memory.new(max_frames: 100)
  space = memory.create()
  memory.map(space, 0, 1 << 30)
  for address in 0..1 << 30 by 1 << 21 {
    memory.store64(space, address, 1)
    memory.discard(space, address, page_size)
    expect memory.frames_in_use() == 2
  }

  for page in [0, 1] { memory.store64(space, page * page_size, u64(page + 1)) }
  expect memory.frames_in_use() == 6
  memory.discard(space, 0, page_size)
  expect memory.frames_in_use() == 5 and memory.load64(space, page_size) == 2
  memory.discard(space, page_size, page_size)
  expect memory.frames_in_use() == 2
}

test "a fork needs no room for the tables that its discard would empty" {
  max_frames = each(6, 7)
  var memory = Memory.new(max_frames)
  parent = memory.create()
  memory.map(parent, 0, 1 << 30)
  memory.store64(parent, 0, 7)
  child = memory.fork(parent)
  expect memory.frames_in_use() == 5
  if max_frames == 7 {
    memory.discard(child, 0, page_size)
    expect memory.frames_in_use() == 7 and memory.load64(child, 0) == 0
  } else {
    expect memory.discard(child, 0, page_size) fails :out_of_frames
    expect memory.frames_in_use() == 5 and memory.load64(child, 0) == 7
  }

  expect memory.load64(parent, 0) == 7
}

test "a fork that has run out of frames discards a page of its own, and carries on" {
  var memory = Memory.new(max_frames: 13)
  parent = guest(edit memory, 4)
  child = memory.fork(parent)
  memory.store64(child, page_size, 9)
  expect memory.frames_in_use() == 13
  expect memory.store64(child, 2 * page_size, 9) fails :out_of_frames

  memory.discard(child, page_size, page_size)
  expect memory.frames_in_use() == 12
  memory.store64(child, 2 * page_size, 9)
  expect loads(edit memory, parent, [1, 2]) == [2, 3]
}

test "a written shared page can't be discarded until no other space maps it" {
  var memory = Memory.new()
  parent = guest(edit memory, 1)
  memory.map(parent, page_size, each(2 * page_size, 1 << 30), :shared)
  memory.store64(parent, 2 * page_size, 7)
  child = memory.fork(parent)
  for space in [parent, child] {
    expect memory.discard(space, 0, 3 * page_size) fails :forbidden(8192)
    expect loads(edit memory, space, [0, 1, 2]) == [1, 0, 7]
  }

  if each(true, false) { memory.destroy(child) } else { memory.unmap(child, 8192, page_size) }
  memory.discard(parent, 0, 3 * page_size)
  expect loads(edit memory, parent, [0, 1, 2]) == [0, 0, 0]
}

test "a gap is reported before a page that can't be discarded, and that before :out_of_frames" {
  var memory = Memory.new(max_frames: 6)
  parent = guest(edit memory, 1)
  memory.map(parent, page_size, page_size, :shared)
  memory.store64(parent, page_size, 7)
  child = memory.fork(parent)
  expect memory.discard(child, 0, 3 * page_size) fails :unmapped(8192)
  expect memory.discard(child, 0, 2 * page_size) fails :forbidden(4096)
  expect memory.discard(child, 0, page_size) fails :out_of_frames
}

test "untouched shared pages stay common to the family when one of them discards them" {
  var memory = Memory.new()
  parent = guest(edit memory, 1)
  size = each(2 * page_size, 1 << 21, address_limit)
  memory.map(parent, page_size, size - page_size, :shared)
  family = [parent, memory.fork(parent)]
  memory.discard(family[each(0, 1)], 0, size)
  memory.store64(family[each(0, 1)], size - 8, 7)
  for space in family { expect memory.load64(space, size - 8) == 7 }
}

test "a shared page that its only space has discarded is common to later forks" {
  var memory = Memory.new()
  parent = guest(edit memory, 16, :shared)
  memory.discard(parent, 0, each(1, 8, 16) * page_size)
  expect memory.query(parent, 0).sharing == :shared
  child = memory.fork(parent)
  memory.store64(child, 0, 7)
  expect memory.load64(parent, 0) == 7
}

test "shared pages that their only space discards take their tables with them" {
  var memory = Memory.new()
  space = memory.create()
  memory.map(space, 0, 1 << 30, :shared)
  for page in [0, 1] { memory.store64(space, page * page_size, 7) }
  memory.discard(space, 0, page_size)
  expect loads(edit memory, space, [0, 1]) == [0, 7] and memory.frames_in_use() == 5
  memory.discard(space, page_size, page_size)
  expect memory.frames_in_use() == 2
}

test "the shared frames that a discard returns pay for the table that it copies" {
  var memory = Memory.new(max_frames: 11)
  parent = guest(edit memory, 1, size: 1 << 21)
  memory.store64(parent, page_size, 2)
  child = memory.fork(parent)
  memory.map(child, 1 << 21, 1 << 21, :shared)
  memory.store64(child, 1 << 21, 7)
  expect memory.frames_in_use() == 11
  expect memory.discard(child, page_size, page_size) fails :out_of_frames

  memory.discard(child, page_size, 1 << 21)
  expect memory.frames_in_use() == 10 and loads(edit memory, child, [0, 1, 512]) == [1, 0, 0]
}

test "a fork's discard copies seven tables at its edges, and each that has a shared page to keep" {
  (start, end) = ((1 << 39) - (1 << 24) - page_size, (1 << 39) + page_size)
  mixed = each(0, 1, 8)
  has_room = each(true, false)

  // The parent has the seven tables, eight between them, and a page in each of the lowest ten.
  var memory = Memory.new(max_frames: 25 + 7 + mixed - Int(not has_room))
  parent = memory.create()
  memory.map(parent, start, end - start)
  for address in start..end by 1 << 21 { memory.store8(parent, address, 1) }
  memory.store8(parent, end - 1, 1)
  for table in 0..mixed {
    address = start + page_size + (table << 21)
    memory.unmap(parent, address, page_size)
    memory.map(parent, address, page_size, :shared)
  }

  child = memory.fork(parent)
  if has_room {
    memory.discard(child, start, end - start)
    expect memory.copied(child) == Copied { tables: 7 + mixed }
    expect memory.frames_in_use() == 25 + 7 + mixed
  } else {
    expect memory.discard(child, start, end - start) fails :out_of_frames
  }
}

test "a fork finds the one page of a large heap that's unmapped, or that can't be discarded" {
  (pages, odd) = (1 << 17, 70_000 * page_size)
  size = pages * page_size
  var memory = Memory.new()
  parent = memory.create()
  memory.map(parent, 0, size)

  for page in 0..pages { memory.store64(parent, page * page_size, 1) }
  memory.unmap(parent, odd, page_size)
  first = memory.fork(parent)
  expect memory.discard(first, 0, size) fails :unmapped(286_720_000)
  expect memory.protect(first, 0, size, Rights { read: true }) fails :unmapped(286_720_000)

  memory.map(parent, odd, page_size, :shared)
  memory.store64(parent, odd, 2)
  second = memory.fork(parent)
  expect memory.discard(second, 0, size) fails :forbidden(286_720_000)
  expect memory.load64(second, 0) == 1
  memory.protect(second, 0, size, Rights { read: true })
}
