// A sandbox that warms up one program, and then runs a thousand jobs, each in a clone of it. The
// jobs all scribble on the same heap address, and count themselves in a shared page.
import cowspace { Memory, page_size }

const heap = 0x1000_0000
const heap_size = 16 << 20
const counter = 0x7000_0000

fn main() {
  var memory = Memory.new(max_frames: 16_384)  // That's 64 MiB of frames, for all the spaces.
  program = memory.create()
  memory.map(program, heap, heap_size)
  memory.map(program, counter, page_size, :shared)
  for address in heap..heap + heap_size by page_size { memory.store64(program, address, 42) }
  Console.print("The program takes {memory.frames_in_use()} frames.")

  clones = List.filled_by(1000, _ => memory.fork(program))
  Console.print("With {clones.size} clones, it takes {memory.frames_in_use()}.")

  for job, clone in clones {
    memory.store64(clone, heap, u64(job))
    memory.store64(clone, counter, memory.load64(clone, counter) + 1)
  }

  copied = memory.copied(clones[7])
  Console.print("After each has written, it takes {memory.frames_in_use()}.")
  Console.print("Clone 7 copied {copied.pages} page and {copied.tables} tables.")
  for (name, space) in [("Clone 7", clones[7]), ("The program", program)] {
    own = memory.load64(space, heap)
    Console.print("{name} sees {own} on its heap, and {memory.load64(space, counter)} jobs done.")
  }

  for space in clones + [program] { memory.destroy(space) }
  Console.print("With every space destroyed, {memory.frames_in_use()} frames are left.")
}
