// A clone's discard or change of rights takes no time for the pages that stay with its parent.
import cowspace { Fault, Memory, Rights, Space, page_size }
import random
import ./checks { best_time, insist }

const heap_pages = 1 << 17

type Call = discard | take_right | keep_rights

fn Call.make(self, edit memory: Memory, space: Space, start: Int, size: Int) fails Fault {
  match self {
    :discard => memory.discard(space, start, size)
    :take_right => memory.protect(space, start, size, Rights { read: true })
    :keep_rights => memory.protect(space, start, size, Rights { read: true, write: true })
  }
}

fn write_shuffled(edit memory: Memory, space: Space, pages: Size) {
  var rng = random.new(1), order = List.filled_by(pages, page => page)
  rng.shuffle(edit order)
  for page in order { memory.store64(space, page * page_size, 1) }
}

fn run_jobs_on_a_large_heap() {
  var memory = Memory.new()
  parent = memory.create()
  memory.map(parent, 0, heap_pages * page_size)
  write_shuffled(edit memory, parent, heap_pages)
  for call in Call.all {
    start = Clock.monotonic()
    for _ in 0..40_000 {
      child = memory.fork(parent)
      call.make(edit memory, child, 0, heap_pages * page_size)
      memory.destroy(child)
      insist(Clock.monotonic() - start < 2s, "40,000 jobs take under 2 s, with {call}")
    }
  }

  for page in 0..heap_pages {
    insist(memory.load64(parent, page * page_size) == 1, "the parent keeps its bytes")
  }
}

type Writing = in_order | shuffled | last_page_only

data Layout { writing: Writing, is_mapped_by_page: Bool, has_shared_page: Bool }

fn Layout.build(self, edit memory: Memory, pages: Size) -> Space {
  space = memory.create()
  step = if @is_mapped_by_page { 1 } else { pages }
  for page in 0..pages by step { memory.map(space, page * page_size, step * page_size) }
  match @writing {
    :in_order => for page in 0..pages { memory.store64(space, page * page_size, 1) }
    :shuffled => write_shuffled(edit memory, space, pages)
    :last_page_only => memory.store64(space, (pages - 1) * page_size, 1)
  }

  if @has_shared_page {
    memory.unmap(space, pages / 2 * page_size, page_size)
    memory.map(space, pages / 2 * page_size, page_size, :shared)
  }

  space
}

// Times each call in a clone: on all of the heap, on all but its ends, and on just its first page.
// The memory is short of frames, so a discard has to count those that it needs.
fn Layout.times(self, pages: Size) -> List<Duration> {
  written = if @writing == :last_page_only { 1 } else { pages }
  var memory = Memory.new(max_frames: written + pages / 512 + 20), times = List<Duration>()
  parent = @build(edit memory, pages)
  for (first, end) in [(0, pages), (1, pages - 1), (0, 1)] {
    for call in Call.all {
      times.push(best_time(batches: 30, calls_per_batch: 20, call: () => {
        child = memory.fork(parent)
        call.make(edit memory, child, first * page_size, (end - first) * page_size)
        memory.destroy(child)
      }))
    }
  }

  times
}

fn main() {
  for writing in Writing.all {
    for is_mapped_by_page in [false, true] {
      for has_shared_page in [false, true] {
        layout = Layout { writing, is_mapped_by_page, has_shared_page }
        (small, large) = (layout.times(1 << 10), layout.times(1 << 18))
        for case, time in large {
          // The larger heap's tree is deeper, which can take three or four times as long.
          if time > small[case] * 16 {
            Log.line("case {case} of {layout} took {time}, against {small[case]}")
            panic("broken: a clone's call takes little longer on 256 times the pages")
          }
        }
      }
    }
  }

  run_jobs_on_a_large_heap()
}
