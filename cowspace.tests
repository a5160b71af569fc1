const heap = 0x10_0000

fn Memory.text_at(self, space: Space, address: Int, size: Size) -> Text {
  var bytes = List.filled(size, u8(0xff))
  @read(space, address, edit bytes)
  bytes.utf8_lossy()
}

test "a region reads as zeros, and keeps what's written across pages and tables" {
  var memory = Memory.new()
  space = memory.create()
  boundary = each(1 << 12, 1 << 21, 1 << 30, 1 << 39)
  memory.map(space, boundary - page_size, 2 * page_size)
  expect memory.text_at(space, boundary - 1, 2) == "\0\0"
  memory.write(space, boundary - 2, "hello")
  expect memory.text_at(space, boundary - 3, 7) == "\0hello\0"

  memory.destroy(space)
  expect memory.frames_in_use() == 0
}

test "all of a space can be mapped, and only what's written takes frames" {
  var memory = Memory.new()
  space = memory.create()
  memory.map(space, 0, address_limit)
  expect memory.frames_in_use() == 0
  memory.write(space, address_limit - 1, "z")
  expect memory.text_at(space, address_limit - 1, 1) == "z"
  expect memory.frames_in_use() == 5

  expect memory.write(space, address_limit - 1, "ab") fails :unmapped(0x1_0000_0000_0000)
  outside = each(-1, address_limit, Int.min_value(), Int.max_value())
  expect memory.write(space, outside, "ab") fails :unmapped(_)
  expect memory.text_at(space, outside, 2) fails :unmapped(_)
}

test "a write that runs off its region writes nothing" {
  var memory = Memory.new()
  space = memory.create()
  memory.map(space, 0x1000, page_size)
  expect memory.write(space, 0x1ffe, "abc") fails :unmapped(0x2000)
  expect memory.text_at(space, 0x1ffe, 2) == "\0\0"
}

test "a region must be whole pages that are in range and free" {
  var memory = Memory.new()
  space = memory.create()
  memory.map(space, 0x3000, page_size)
  expect memory.map(space, 0, heap) fails :already_mapped(0x3000)
  expect memory.map(space, 1, page_size) fails :unaligned
  expect memory.map(space, 0, 100) fails :unaligned
  expect memory.map(space, -page_size, page_size) fails :out_of_range
  expect memory.map(space, heap, each(-page_size, address_limit)) fails :out_of_range
  expect memory.text_at(space, 0, 1) fails :unmapped(0)
}

test "a size of zero does nothing" {
  var memory = Memory.new()
  space = memory.create()
  memory.map(space, heap, 0)
  memory.write(space, heap, "")
  expect memory.text_at(space, -1, 0) == "" and memory.frames_in_use() == 0
}

test "a destroyed space isn't mistaken for the one that takes its slot" {
  var memory = Memory.new()
  gone = memory.create()
  memory.destroy(gone)
  next = memory.create()
  memory.map(next, heap, page_size)
  expect next != gone
  expect memory.write(gone, heap, "x") fails :no_such_space
  expect memory.destroy(gone) fails :no_such_space
}

expect "{Fault.unmapped(0x2000)}" == "address 0x2000 isn't mapped"
expect "{Fault.unmapped(-8)}" == "address 0xfffffffffffffff8 isn't mapped"
