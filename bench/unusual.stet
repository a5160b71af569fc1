// Times a tiny use of the package, and loads that miss its shortcuts.
import cowspace { Memory, page_size }
import random
import ./timing { scattered, time }

const pages = 1 << 14

fn main() {
  var sum: u64 = 0
  time("a new memory with one page", 100_000, n => {
    var tiny = Memory.new()
    space = tiny.create()
    tiny.map(space, 0, page_size)
    tiny.store8(space, n % page_size, 1)
    sum += u64(tiny.load8(space, 0))
  })

  var memory = Memory.new(), rng = random.new(1), order = List.filled_by(pages, page => page)
  program = memory.create()
  memory.map(program, 0, pages * page_size)
  rng.shuffle(edit order)
  for page in order { memory.store8(program, page * page_size, 1) }
  time("load64, in 64 MiB filled out of order", 5_000_000, n => {
    sum += memory.load64(program, scattered(n, pages * page_size))
  })

  var bytes = [u8(0); 24]
  reader = memory.fork(program)
  time("read of 24 bytes, with no loads", 5_000_000, n => {
    memory.read(reader, n % 1000 * 32, edit bytes)
    sum += u64(bytes[0])
  })

  time("store64 across two pages", 1_000_000, _ => memory.store64(reader, page_size - 3, 1))
  time("map and unmap of a page", 200_000, n => {
    memory.map(reader, (n + 1) << 30, page_size)
    memory.unmap(reader, (n + 1) << 30, page_size)
  })

  clones = List.filled_by(100, _ => memory.fork(program))
  take_turn = "load and store, by 100 spaces in turn"
  for (name, period) in [(take_turn, 1 << 30), ("the same, with a fork after every 1,000", 1000)] {
    time(name, 10_000_000, n => {
      (clone, address) = (clones[n % 100], n / 100 % 4 * page_size + n % 100 * 8)
      memory.store64(clone, address, memory.load64(clone, address) + 1)
      if n % period == 0 { memory.destroy(memory.fork(clone)) }
    })
  }

  Console.print("checksum {sum}")
}
