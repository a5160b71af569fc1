// Times each kind of call, on spaces of several sizes in which every page has been written.
import cowspace { Memory, Space, page_size }
import ./timing { scattered, time }

fn time_accesses(edit memory: Memory, space: Space, kind: Str, start: Int, size: Int) {
  var sum: u64 = 0
  time(
    "store64, scattered, {kind}",
    10_000_000,
    n => memory.store64(space, start + scattered(n, size), 1),
  )
  time("load64, scattered, {kind}", 10_000_000, n => {
    sum += memory.load64(space, start + scattered(n, size))
  })

  if sum != 10_000_000 { panic("a load didn't return what was stored") }
}

fn time_size(size: Int) {
  var memory = Memory.new()
  space = memory.create()
  memory.map(space, 0, size)
  time("first write to a page", size / page_size, n => memory.store8(space, n * page_size, 1))
  time("fork, destroy", 10_000_000, _ => memory.destroy(memory.fork(space)))
  time("fork, store64, destroy", 100_000, n => {
    child = memory.fork(space)
    memory.store64(child, scattered(n, size), 1)
    memory.destroy(child)
  })

  time("store64, in order", 10_000_000, n => memory.store64(space, (n * 8) & (size - 1), 1))
  time_accesses(edit memory, space, "private", 0, size)

  memory.map(space, size, size, :shared)
  time("load64, never written", 10_000_000, n => {
    _ = memory.load64(space, size + scattered(n, size))
  })

  for address in size..2 * size by page_size { memory.store8(space, address, 1) }
  time_accesses(edit memory, space, "shared", size, size)
}

fn main() {
  for size in [1 << 16, 1 << 24, 1 << 30] {
    Console.print("{(size >> 10).with_commas()} KiB")
    time_size(size)
  }
}
