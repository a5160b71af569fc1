// Times a program that has read-only code, and a guard page beside its heap.
import cowspace { Memory, Rights, page_size }
import ./timing { scattered, time }

const code = 0x40_0000
const code_size = 1 << 16
const heap = 0x1000_0000
const heap_size = 1 << 24
const guard = heap + heap_size

fn main() {
  var memory = Memory.new(), sum: u64 = 0, bytes = [u8(0); 16]
  space = memory.create()
  for (start, size) in [(code, code_size), (heap, heap_size)] {
    memory.map(space, start, size)
    memory.write(space, start, List.filled(size, u8(1)))
  }

  memory.protect(space, code, code_size, Rights { read: true, execute: true })
  memory.map(space, guard, page_size, rights: Rights {})
  calls = 10_000_000
  time("load32, in order", calls, n => {
    sum += u64(memory.load32(space, code + n * 4 % code_size))
  })

  time("fetch of 4 bytes, in order", calls, n => {
    memory.fetch(space, code + n * 4 % code_size, edit bytes[..4])
    sum += u64(bytes.load_le32(0))
  })

  time("fetch of 1 to 16 bytes, in order", calls, n => {
    memory.fetch(space, code + n * 16 % code_size, edit bytes[..1 + n % 16])
    sum += u64(bytes[0])
  })

  for size in [1 << 16, heap_size] {
    spread = "scattered over {(size >> 10).with_commas()} KiB"
    time("store64, {spread}", calls, n => memory.store64(space, heap + scattered(n, size), 1))
    time("load64, {spread}", calls, n => { sum += memory.load64(space, heap + scattered(n, size)) })
  }

  time("protect of a page", 100_000, n => {
    memory.protect(space, guard, page_size, Rights { read: n % 2 == 0 })
  })

  time("fork, destroy", calls, _ => memory.destroy(memory.fork(space)))
  time("fork, protect, destroy", 100_000, _ => {
    child = memory.fork(space)
    memory.protect(child, guard, page_size, Rights { read: true })
    memory.destroy(child)
  })

  Console.print("checksum {sum}")
}
