// The package at its real size: ten thousand live clones of a program that has written a gibibyte,
// a line of a hundred thousand generations, a gibibyte that's unmapped in a full memory, one whose
// rights are changed, and some that are discarded.
import cowspace { Copied, Memory, Rights, Sharing, Space, address_limit, page_size }
import ./checks { best_time, insist }

const pages = 1 << 18

// A load comes before each fork, so that the fork has lines in the TLB to drop.
fn fork_time(edit memory: Memory, parent: Space) -> Duration {
  best_time(batches: 200, calls_per_batch: 1000, call: () => {
    _ = memory.load8(parent, 0)
    memory.destroy(memory.fork(parent))
  })
}

fn tiny_fork_time() -> Duration {
  var memory = Memory.new()
  parent = memory.create()
  memory.map(parent, 0, page_size)
  memory.store8(parent, 0, 1)
  fork_time(edit memory, parent)
}

// Fills a memory with one program, and times forks that give it up. Keeping its first page would
// take four tables, so that's refused, but only once the whole range has been found to return none.
fn full_unmap_time(page_count: Int, sharing: Sharing) -> Duration {
  size = page_count * page_size
  var memory = Memory.new(max_frames: page_count + page_count.ceil_div(512) + 3)
  program = memory.create()
  memory.map(program, 0, size, sharing)
  for address in 0..size by page_size { memory.store8(program, address, 1) }
  best_time(batches: 200, calls_per_batch: 1000, call: () => {
    child = memory.fork(program)
    var is_refused = false
    memory.unmap(child, page_size, size - page_size) catch :out_of_frames { is_refused = true }
    insist(is_refused, "a relative's frames don't pay for an unmap")
    memory.unmap(child, 0, size)
    memory.destroy(child)
  })
}

fn can_store(edit memory: Memory, space: Space, page: Int) -> Bool {
  memory.store8(space, page * page_size, 2) catch :forbidden(_) { return false }
  true
}

fn protect_a_gibibyte(sharing: Sharing) {
  var memory = Memory.new()
  parent = memory.create()
  memory.map(parent, 0, pages * page_size, sharing)
  for page in 0..pages { memory.store8(parent, page * page_size, 1) }
  child = memory.fork(parent)
  before = memory.frames_in_use()
  memory.protect(child, page_size, (pages - 2) * page_size, Rights { read: true })
  insist(memory.frames_in_use() == before + 5, "a change of rights takes only its edges' tables")
  insist(memory.copied(child) == Copied {}, "a change of rights copies no page")
  for page in [0, 1, pages - 2, pages - 1] {
    is_outside = page == 0 or page == pages - 1
    insist(can_store(edit memory, child, page) == is_outside, "just the range is read-only")
    insist(can_store(edit memory, parent, page), "the parent keeps its rights")
  }

  for page in 0..pages by 2 {
    memory.protect(parent, page * page_size, page_size, Rights { read: true, execute: true })
  }

  insist(fork_time(edit memory, parent) <= tiny_fork_time() * 5, "varied rights don't slow a fork")

  memory.protect(parent, 0, pages * page_size, Rights { execute: true })
  var code = List.filled(pages * page_size, u8(0))
  memory.fetch(parent, 0, edit code)
  insist(code.count(byte => byte != 0) == pages, "a fetch gives any number of bytes")
  for space in [parent, child] { memory.destroy(space) }
  insist(memory.frames_in_use() == 0, "the tables of rights are returned")
}

fn discard_a_gibibyte(sharing: Sharing) {
  var memory = Memory.new(max_frames: pages + 512 + 3)
  space = memory.create()
  memory.map(space, 0, pages * page_size, sharing)
  for page in 0..pages { memory.store64(space, page * page_size, 1) }
  memory.discard(space, page_size, (pages - 2) * page_size)
  insist(memory.frames_in_use() == 7, "a discard keeps only what's at its edges")
  for page in 0..pages {
    is_outside = page == 0 or page == pages - 1
    insist(memory.load64(space, page * page_size) == u64(is_outside), "just the range is zeros")
  }
}

fn discard_all_addresses(sharing: Sharing) {
  var memory = Memory.new()
  space = memory.create()
  memory.map(space, 0, address_limit, sharing)
  for address in [5 * page_size, address_limit - page_size] { memory.store64(space, address, 1) }
  start = Clock.monotonic()
  memory.discard(space, 0, address_limit)
  insist(Clock.monotonic() - start < 1s, "a discard doesn't visit each address")
  insist(memory.frames_in_use() == 0, "a discard of everything returns every frame")
}

// This is the worst case, since the fork has to keep a copy of every table for its shared pages.
fn discard_between_shared_pages() {
  var memory = Memory.new()
  parent = memory.create()
  for page in 0..pages {
    memory.map(
      parent,
      page * page_size,
      page_size,
      if page % 512 == 511 { :shared } else { :private },
    )
    if page % 512 == 510 { memory.store64(parent, page * page_size, 1) }
  }

  child = memory.fork(parent)
  memory.discard(child, 0, pages * page_size)
  insist(memory.copied(child) == Copied { tables: 512 + 3 }, "a discard copies each table once")
  for page in 510..pages by 512 {
    (private, common) = (page * page_size, (page + 1) * page_size)
    memory.store64(child, common, 2)
    insist(memory.load64(child, private) == 0, "the fork has zeros")
    insist(memory.load64(parent, private) == 1, "the parent keeps its bytes")
    insist(memory.load64(parent, common) == 2, "the shared pages stay common")
  }
}

fn unmap_in_a_full_memory(sharing: Sharing) {
  insist(
    full_unmap_time(pages, sharing) <= full_unmap_time(2, sharing) * 5,
    "an unmap's time doesn't grow with what stays with a relative",
  )
}

// Each page has its own number. A region for each shows that forks don't slow down with the number
// of regions.
fn large_program(edit memory: Memory) -> Space {
  program = memory.create()
  for page in 0..pages {
    memory.map(program, page * page_size, page_size)
    memory.store64(program, page * page_size, u64(page))
  }

  program
}

fn run_ten_thousand_clones(edit memory: Memory, program: Space) {
  before = memory.frames_in_use()
  clones = List.filled_by(10_000, _ => memory.fork(program))
  insist(memory.frames_in_use() == before, "a fork takes no frame")

  // This has 262,144 times the pages, and 10,000 times the spaces.
  insist(fork_time(edit memory, program) <= tiny_fork_time() * 5, "a fork's time doesn't grow")

  for page, clone in clones { memory.store64(clone, page * page_size, 1 << 40) }
  insist(memory.frames_in_use() == before + 5 * clones.size, "a write takes one path of frames")
  for page, clone in clones {
    insist(memory.load64(clone, page * page_size) == 1 << 40, "a clone sees its own write")
    insist(memory.load64(clone, (page + 1) * page_size) == u64(page + 1), "a sibling's is hidden")
    insist(memory.load64(program, page * page_size) == u64(page), "the parent sees none")
    insist(memory.copied(clone) == Copied { pages: 1, tables: 4 }, "a clone reports its copies")
    memory.destroy(clone)
  }
}

// This destroys the program, whose pages pass from each generation to the next.
fn run_a_line_of_heirs(edit memory: Memory, program: Space) {
  var heir = copy program
  for generation in 0..100_000 {
    memory.destroy(replace(edit heir, memory.fork(heir)))
    memory.store64(heir, generation * page_size, 0)
    insist(memory.copied(heir) == Copied {}, "a last owner writes in place")
  }

  memory.destroy(heir)
  insist(memory.frames_in_use() == 0, "every frame is returned")
}

fn main() {
  discard_between_shared_pages()
  for sharing in Sharing.all {
    discard_a_gibibyte(sharing)
    discard_all_addresses(sharing)
    protect_a_gibibyte(sharing)
    unmap_in_a_full_memory(sharing)
  }

  // These two share a program, so that the heirs would also show any count that a clone had left.
  var memory = Memory.new()
  program = large_program(edit memory)
  run_ten_thousand_clones(edit memory, program)
  run_a_line_of_heirs(edit memory, program)
}
