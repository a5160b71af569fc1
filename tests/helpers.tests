// What several files of tests need.

import cowspace { Fault, Memory, Rights, Sharing, Space, page_size }

pub const read_write = Rights { read: true, write: true }

pub fn fault_of(call: fn() fails Fault) -> Fault? {
  call() catch fault { return fault }
  none
}

// Makes a space with one region, and writes that region's first pages. They start with 1, 2 and so
// on, unless a text is given for them all. The region has just those pages, unless it's given a
// size.
pub fn guest(
  edit memory: Memory,
  pages: Size,
  sharing: Sharing = :private,
  start: Int = 0,
  size: Int? = none,
  text: Str? = none,
) -> Space {
  space = memory.create()
  memory.map(space, start, size else (pages * page_size), sharing)
  for page in 0..pages {
    address = start + page * page_size
    match text {
      some(same) => memory.write(space, address, same)
      none => memory.store64(space, address, u64(page + 1))
    }
  }

  space
}
