// A clone's discard or change of rights takes no time for the pages that stay with its parent.
import cowspace { Fault, Memory, Rights, Space, page_size }
import random

const heap_pages = 1 << 17

fn insist(holds: Bool, rule: Str) {
  if not holds { panic("broken: {rule}") }
}

type Call = discard | take_right | keep_rights

fn Call.make(self, edit memory: Memory, space: Space, start: Int, size: Int) fails Fault {
  match self {
    :discard => memory.discard(space, start, size)
    :take_right => memory.protect(space, start, size, Rights { read: true })
    :keep_rights => memory.protect(space, start, size, Rights { read: true, write: true })
  }
}

fn write_shuffled(edit memory: Memory, space: Space, pages: Size) {
  var rng = random.new(1), order = List.filled_by(pages, page => page)
  rng.shuffle(edit order)
  for page in order { memory.store64(space, page * page_size, 1) }
}

fn run_jobs_on_a_large_heap() {
  var memory = Memory.new()
  parent = memory.create()
  memory.map(parent, 0, heap_pages * page_size)
  write_shuffled(edit memory, parent, heap_pages)
  for call in Call.all {
    start = Clock.monotonic()
    for _ in 0..40_000 {
      child = memory.fork(parent)
      call.make(edit memory, child, 0, heap_pages * page_size)
      memory.destroy(child)
      insist(Clock.monotonic() - start < 2s, "40,000 jobs take under 2 s, with {call}")
    }
  }

  for page in 0..heap_pages {
    insist(memory.load64(parent, page * page_size) == 1, "the parent keeps its bytes")
  }
}

fn main() { run_jobs_on_a_large_heap() }
