// A sandbox that warms up one program, and then runs each job in a fresh fork of it. It prints a
// digest of all that the jobs saw, so that two builds can be compared, and logs its times.
import cowspace { Memory, Space, page_size }

const jobs = 40_000
const max_alive = 1000

const heap = 0x1000_0000
const heap_size = 512 << 20
const stack = 0x7fff_ff00_0000
const stack_size = 8 << 20
const warm_stack_size = 64 << 10
const job_stack_size = 16 << 10
const counter = 0x7000_0000_0000
const shared_size = 1 << 20
const scratch = 0x2000_0000_0000
const scratch_size = 1 << 20
const input_size = 16 << 10
const job_pages = 32

// A xorshift generator, which is cheap enough to leave the time to the package.
type Dice { state: u64 }

fn Dice.roll(edit self) -> u64 {
  @state ^= @state <<% 13
  @state ^= @state >> 7
  @state ^= @state <<% 17
  @state
}

fn Dice.bytes(edit self, size: Size) -> List<u8> { List.filled_by(size, _ => u8.wrap(@roll())) }

// Picks a number below the limit, by bits of a roll that aren't used to choose the kind of access.
fn below(roll: u64, limit: Int) -> Int { Int(roll >> 32) % limit }

fn warm_up(edit memory: Memory, edit dice: Dice) -> Space {
  program = memory.create()
  memory.map(program, heap, heap_size)
  memory.map(program, stack, stack_size)
  memory.map(program, counter, shared_size, :shared)

  var page = dice.bytes(page_size)
  for address in heap..heap + heap_size by page_size {
    page.store_le64(0, dice.roll())
    memory.write(program, address, page)
  }

  memory.write(program, stack, dice.bytes(warm_stack_size))
  program
}

// Returns the sum of what was loaded.
fn compute(edit memory: Memory, job: Space, accesses: Int, edit dice: Dice) -> u64 {
  var pages = [0; job_pages], sum: u64 = 0
  for edit page in pages {
    page = heap + below(dice.roll(), heap_size / page_size) * page_size
  }

  for _ in 0..accesses {
    roll = dice.roll()
    place = roll & 15
    if place == 14 {
      sum +%= memory.load64(job, heap + below(roll, heap_size / 8) * 8)
    } else if place == 15 {
      sum +%= u64(memory.load8(job, scratch + below(roll, input_size)))
    } else {
      address = if place < 7 {
        stack + below(roll, job_stack_size / 8) * 8
      } else {
        pages[Int(roll >> 8) % job_pages] + below(roll, page_size / 8) * 8
      }

      match (roll >> 4) & 15 {
        0..=8 => sum +%= memory.load64(job, address)
        9 => sum +%= u64(memory.load32(job, address))
        10 => memory.store32(job, address, u32.wrap(roll))
        else => memory.store64(job, address, roll)
      }
    }
  }

  sum
}

fn main() {
  start = Clock.monotonic()
  var memory = Memory.new(), dice = Dice { state: 0x9e37_79b9_7f4a_7c15 }
  program = warm_up(edit memory, edit dice)
  warm = Clock.monotonic()

  input = dice.bytes(input_size)
  var output = List.filled(page_size, u8(0)), alive = Deque<Space>(), digest: u64 = 0, copied = 0
  for number in 0..jobs {
    if alive.size == max_alive and alive.pop_front() is some(oldest) { memory.destroy(oldest) }
    job = memory.fork(program)
    alive.push_back(job)

    memory.map(job, scratch, scratch_size)
    memory.write(job, scratch, input)
    sum = compute(edit memory, job, if number % 2 == 0 { 500 } else { 10_000 }, edit dice)
    memory.store64(job, counter, memory.load64(job, counter) + 1)
    memory.read(job, scratch, edit output)
    memory.unmap(job, scratch, scratch_size)

    digest = digest *% 31 +% sum +% output.load_le64(number % (page_size - 8))
    copied += memory.copied(job).bytes()
  }

  Console.print("{memory.load64(program, counter)} jobs, digest {digest.hex(16)}")
  Console.print("{copied} bytes copied, {memory.frames_in_use()} frames in use")
  for job in alive { memory.destroy(job) }
  memory.destroy(program)
  Console.print("{memory.frames_in_use()} frames left")
  Log.line("warm-up {(warm - start).ms()} ms, jobs {(Clock.monotonic() - warm).ms()} ms")
}
