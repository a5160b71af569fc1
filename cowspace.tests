import random
import ./tests/audit
import ./tests/helpers { fault_of, guest }
import ./tests/model { Model }

const heap = 0x10_0000

fn Memory.filled_space(edit self, pages: Size) -> Space {
  guest(edit self, pages, start: heap, text: "old")
}

fn Memory.text_at(self, space: Space, address: Int, size: Size) -> Text {
  var bytes = List.filled(size, u8(0xff))
  @read(space, address, edit bytes)
  bytes.utf8_lossy()
}

test "a region reads as zeros, and keeps what's written across pages and tables" {
  var memory = Memory.new()
  space = memory.create()
  boundary = each(1 << 12, 1 << 21, 1 << 30, 1 << 39)
  memory.map(space, boundary - page_size, 2 * page_size)
  expect memory.text_at(space, boundary - 1, 2) == "\0\0"
  memory.write(space, boundary - 2, "hello")
  expect memory.text_at(space, boundary - 3, 7) == "\0hello\0"

  memory.destroy(space)
  expect memory.frames_in_use() == 0
}

test "all of a space can be mapped, and only what's written takes frames" {
  var memory = Memory.new()
  space = memory.create()
  memory.map(space, 0, address_limit)
  expect memory.frames_in_use() == 0
  memory.write(space, address_limit - 1, "z")
  expect memory.text_at(space, address_limit - 1, 1) == "z"
  expect memory.frames_in_use() == 5

  expect memory.write(space, address_limit - 1, "ab") fails :unmapped(0x1_0000_0000_0000)
  outside = each(-1, address_limit, Int.min_value(), Int.max_value())
  expect memory.write(space, outside, "ab") fails :unmapped(_)
  expect memory.text_at(space, outside, 2) fails :unmapped(_)
}

test "a write that runs off its region writes nothing" {
  var memory = Memory.new()
  space = memory.create()
  memory.map(space, 0x1000, page_size)
  expect memory.write(space, 0x1ffe, "abc") fails :unmapped(0x2000)
  expect memory.text_at(space, 0x1ffe, 2) == "\0\0"
}

test "a region must be whole pages that are in range and free" {
  var memory = Memory.new()
  space = memory.create()
  memory.map(space, 0x3000, page_size)
  expect memory.map(space, 0, heap) fails :already_mapped(0x3000)
  expect memory.map(space, 1, page_size) fails :unaligned
  expect memory.map(space, 0, 100) fails :unaligned
  expect memory.map(space, -page_size, page_size) fails :out_of_range
  expect memory.map(space, heap, each(-page_size, address_limit)) fails :out_of_range
  expect memory.text_at(space, 0, 1) fails :unmapped(0)
}

test "a size of zero does nothing" {
  var memory = Memory.new()
  space = memory.create()
  memory.map(space, heap, 0)
  memory.unmap(space, heap, 0)
  memory.write(space, heap, "")
  expect memory.text_at(space, -1, 0) == "" and memory.frames_in_use() == 0
}

test "a destroyed space isn't mistaken for the one that takes its slot" {
  var memory = Memory.new()
  gone = memory.create()
  memory.destroy(gone)
  next = memory.create()
  memory.map(next, heap, page_size)
  expect next != gone
  expect memory.write(gone, heap, "x") fails :no_such_space
  expect memory.load8(gone, heap) fails :no_such_space
  expect memory.map(gone, 0, page_size) fails :no_such_space
  expect memory.unmap(gone, heap, page_size) fails :no_such_space
  expect memory.fork(gone) fails :no_such_space
  expect memory.copied(gone) fails :no_such_space
  expect memory.destroy(gone) fails :no_such_space
}

// The two memories number their spaces alike, but keep them in different slots. Among this many
// slots, some share a line of the TLB with the slot that `memory` uses.
test "a handle from another Memory that names no space here can't reach one" {
  var memory = Memory.new(), other = Memory.new()
  memory.destroy(memory.create())
  _ = other.create()
  is_write = each(true, false)
  for _ in 0..2000 {
    (space, stranger) = (memory.filled_space(1), other.create())
    expect memory.copied(stranger) fails :no_such_space
    if is_write {
      expect memory.store8(stranger, heap, 'x') fails :no_such_space
    } else {
      expect memory.load8(stranger, heap) fails :no_such_space
    }

    expect memory.text_at(space, heap, 3) == "old"
    memory.destroy(space)
  }
}

expect "{Fault.unmapped(0x2000)}" == "address 0x2000 isn't mapped"
expect "{Fault.unmapped(-8)}" == "address 0xfffffffffffffff8 isn't mapped"

test "a private write is seen only by the writer, whichever relative that is" {
  var memory = Memory.new()
  parent = memory.filled_space(1)
  child = memory.fork(parent)
  family = [parent, child, memory.fork(parent), memory.fork(child)]
  writer = family[each(0..4)]
  memory.write(writer, heap + 1, "d")
  for space in family {
    expect memory.text_at(space, heap, 3) == if space == writer { "odd" } else { "old" }
    memory.destroy(space)
  }

  expect memory.frames_in_use() == 0
}

test "a fork takes no frame, and its first write copies just one path" {
  var memory = Memory.new()
  parent = memory.filled_space(each(2, 2000))
  before = memory.frames_in_use()
  child = memory.fork(parent)
  expect memory.text_at(child, heap, 3) == "old"
  expect memory.frames_in_use() == before and memory.copied(child) == Copied {}

  memory.write(child, heap, "new")
  expect memory.copied(child) == Copied { pages: 1, tables: 4 }
  expect memory.copied(child).bytes() == 20_480 and memory.frames_in_use() == before + 5

  memory.write(child, heap, "again")
  memory.write(child, heap + page_size, "next door")
  expect memory.copied(child) == Copied { pages: 2, tables: 4 }
  expect memory.copied(parent) == Copied {}
  grandchild = memory.fork(child)
  expect memory.copied(grandchild) == Copied {}
}

test "a page is written in place once the other owner has copied it or ended" {
  var memory = Memory.new()
  parent = memory.filled_space(2)
  child = memory.fork(parent)
  if each(true, false) { memory.write(parent, heap, "mine") } else { memory.destroy(parent) }

  before = memory.frames_in_use()
  memory.write(child, heap, "new")
  expect memory.copied(child) == Copied {} and memory.frames_in_use() == before
}

test "a region that's mapped after a fork belongs to that space alone" {
  var memory = Memory.new()
  parent = memory.filled_space(1)
  child = memory.fork(parent)
  memory.map(parent, 0, page_size)
  expect memory.text_at(child, 0, 1) fails :unmapped(0)
  expect memory.copied(parent) == Copied { tables: 4 }
}

test "a shared region is common to the whole family, even where it was untouched at the fork" {
  var memory = Memory.new()
  parent = memory.create()
  size = each(page_size, 1 << 21, 1 << 40, address_limit)
  memory.map(parent, 0, size, :shared)
  if each(true, false) { memory.write(parent, size - 3, "old") }
  child = memory.fork(parent)
  family = [parent, child, memory.fork(parent), memory.fork(child)]

  memory.write(family[each(0..4)], size - 3, "new")
  for space in family {
    expect memory.text_at(space, size - 3, 3) == "new" and memory.copied(space) == Copied {}
    memory.destroy(space)
  }

  expect memory.frames_in_use() == 0
}

test "one write can be half shared and half private" {
  var memory = Memory.new()
  parent = memory.filled_space(1)
  memory.map(parent, heap - page_size, page_size, :shared)
  child = memory.fork(parent)
  memory.write(child, heap - 3, "ourown")
  expect memory.text_at(parent, heap - 3, 6) == "ourold"

  // The two have no table in common now, but they still share the page.
  memory.write(parent, heap - 3, "her")
  expect memory.text_at(child, heap - 3, 6) == "herown"
}

test "shared regions that were mapped separately have nothing in common" {
  var memory = Memory.new()
  parent = memory.create()
  child = memory.fork(parent)
  for space in [parent, child] { memory.map(space, heap, page_size, :shared) }
  memory.write(parent, heap, "x")
  expect memory.text_at(child, heap, 1) == "\0"
}

test "unmapping the middle of a region leaves its ends, and leaves relatives alone" {
  var memory = Memory.new()
  parent = memory.filled_space(3)
  child = memory.fork(parent)
  middle = heap + page_size
  memory.unmap(child, middle, page_size)
  expect memory.text_at(child, middle, 1) fails :unmapped(0x10_1000)
  expect memory.text_at(child, each(heap, middle + page_size), 3) == "old"
  expect memory.text_at(parent, middle, 3) == "old"

  memory.map(child, middle, page_size)
  expect memory.text_at(child, middle, 3) == "\0\0\0"
  for space in [parent, child] { memory.unmap(space, 0, address_limit) }
  expect memory.frames_in_use() == 0
}

test "unmapping a gap copies nothing" {
  var memory = Memory.new()
  parent = memory.filled_space(1)
  child = memory.fork(parent)
  memory.unmap(child, 0, heap)
  expect memory.copied(child) == Copied {}
}

test "a shared page is returned when its last space unmaps it, and the rest stays common" {
  var memory = Memory.new()
  parent = memory.create()
  memory.map(parent, 0, each(1 << 21, 1 << 30, address_limit), :shared)
  memory.write(parent, heap, "old")
  child = memory.fork(parent)

  memory.unmap(child, heap, page_size)
  expect memory.text_at(parent, heap, 3) == "old"
  memory.write(child, 0, "ours")
  expect memory.text_at(parent, 0, 4) == "ours" and memory.frames.pages.in_use() == 2

  memory.unmap(parent, heap, page_size)
  expect memory.frames.pages.in_use() == 1
  memory.write(parent, page_size, "still")
  expect memory.text_at(child, page_size, 5) == "still"
}

test "a reused frame shows nothing of its last owner's" {
  var memory = Memory.new()
  first = memory.filled_space(1)
  memory.write(first, heap, "s".repeat(page_size))
  memory.destroy(first)
  second = memory.filled_space(1)
  expect memory.text_at(second, heap, page_size) == "old" + "\0".repeat(page_size - 3)
}

test "a write that doesn't fit writes nothing, and fits once frames are returned" {
  var memory = Memory.new(max_frames: 11)
  parent = memory.filled_space(2)
  child = memory.fork(parent)
  across = heap + page_size - 1
  expect memory.write(child, across, "xy") fails :out_of_frames
  expect memory.text_at(child, across, 2) == "\0o" and memory.copied(child) == Copied {}

  memory.destroy(parent)
  memory.write(child, across, "xy")
  expect memory.text_at(child, across, 2) == "xy"
}

test "a full memory can still fork, write in place and unmap a region of its own" {
  var memory = Memory.new(max_frames: 5)
  parent = memory.filled_space(1)
  child = memory.fork(parent)
  expect memory.map(child, 0, page_size) fails :out_of_frames
  memory.destroy(child)

  memory.write(parent, heap, "new")
  memory.unmap(parent, heap, page_size)
  expect memory.frames_in_use() == 0
}

test "loads and stores are little-endian, within a page or across two" {
  var memory = Memory.new()
  space = memory.filled_space(2)
  address = heap + page_size - each(1..=9)
  memory.store64(space, address, 0x6867_6665_6463_6261)
  expect memory.text_at(space, address, 8) == "abcdefgh"
  memory.store32(space, address, 0x4443_4241)
  memory.store16(space, address, 0x3231)
  memory.store8(space, address, '!')
  expect memory.text_at(space, address, 8) == "!2CDefgh"

  expect memory.load8(space, address) == 0x21 and memory.load16(space, address) == 0x3221
  expect memory.load32(space, address) == 0x4443_3221
  expect memory.load64(space, address) == 0x6867_6665_4443_3221
}

test "a remembered page isn't used after a fork, a copy or an unmap" {
  var memory = Memory.new()
  parent = memory.filled_space(1)
  memory.store8(parent, heap, 1)
  child = memory.fork(parent)
  expect memory.load8(parent, heap) == 1

  memory.store8(parent, heap, memory.load8(parent, heap) + 1)
  expect memory.load8(parent, heap) == 2 and memory.load8(child, heap) == 1

  memory.store8(child, heap, 3)
  memory.unmap(child, heap, page_size)
  expect memory.load8(child, heap) fails :unmapped(_)
  expect memory.store8(child, heap, 4) fails :unmapped(_)
}

test "a remembered directory isn't used after a map has copied it" {
  var memory = Memory.new()
  parent = memory.create()
  (start, size) = (heap + page_size, each(page_size, 1 << 30, (1 << 30) + page_size, 5 << 30))
  for edge in [heap, start + size] { memory.map(parent, edge, page_size) }
  child = memory.fork(parent)
  for edge in [heap, start + size] { expect memory.load8(child, edge) == 0 }

  memory.map(child, start, size)
  for address in [start, start + size - 1] {
    expect memory.load8(child, address) == 0
    expect memory.load8(parent, address) fails :unmapped(_)
  }
}

test "a full memory can cut a shared region that no other space has, and copies nothing" {
  var memory = Memory.new(max_frames: 6)
  space = memory.create()
  memory.map(space, 0, address_limit, :shared)
  memory.write(space, heap - 1, "ab")
  memory.unmap(space, heap, page_size)
  expect memory.text_at(space, heap - 1, 1) == "a"
  expect memory.frames_in_use() == 5 and memory.copied(space) == Copied {}
}

test "a last owner writes across pages in a full memory" {
  var memory = Memory.new(max_frames: 7)
  parent = memory.filled_space(3)
  child = memory.fork(parent)
  memory.destroy(parent)
  memory.write(child, heap + 1, "x".repeat(2 * page_size))
  expect memory.frames_in_use() == 7 and memory.copied(child) == Copied {}
}

test "an address out of range isn't taken for the one with the same low bits" {
  var memory = Memory.new()
  space = memory.filled_space(1)
  memory.store8(space, heap, memory.load8(space, heap))
  alias = heap + each(address_limit, -address_limit, Int.min_value())
  expect memory.load8(space, alias) fails :unmapped(_)
  expect memory.store8(space, alias, 1) fails :unmapped(_)
}

test "more clones than the TLB has lines keep their own values at one address" {
  var memory = Memory.new()
  parent = memory.filled_space(1)
  clones = List.filled_by(1100, _ => memory.fork(parent))
  for number, clone in clones { memory.store32(clone, heap, u32(number)) }
  for clone in clones { memory.store32(clone, heap, memory.load32(clone, heap) + 1) }
  for number, clone in clones { expect memory.load32(clone, heap) == number + 1 }
}

test "a write of megabytes crosses written, untouched and shared pages, and takes just its frames" {
  var memory = Memory.new()
  parent = memory.filled_space(300)
  memory.map(parent, heap + 300 * page_size, 200 * page_size)
  memory.map(parent, heap + 500 * page_size, 800 * page_size, :shared)
  child = memory.fork(parent)
  private_part = memory.text_at(parent, heap, 500 * page_size)
  size = 1300 * page_size
  text = "thirteen long".repeat(size / 13)

  // It copies two leaf tables and the three above them. The shared region needs one of its own.
  needed = memory.frames_in_use() + 1300 + 5 + 1
  memory.max_frames = needed - 1
  expect memory.write(child, heap, text) fails :out_of_frames
  memory.max_frames = needed
  memory.write(child, heap, text)
  expect memory.frames_in_use() == needed
  expect memory.copied(child) == Copied { pages: 300, tables: 5 }
  expect memory.text_at(child, heap, size) == text
  expect memory.text_at(parent, heap, size) == private_part + text[private_part.size..]
}

test "a table that was filled in order is a long run, until a page of it is copied" {
  var memory = Memory.new()
  parent = memory.filled_space(1024)
  child = memory.fork(parent)
  address = 1 << 21
  memory.store8(child, address + page_size, 1)
  for space in [parent, child] {
    probe: ProofOnly<Probe> = proof_only(probe_at(space, address))
    directory = memory.frames.walk(space.slot, address).directory else panic("the heap is private")
    expect memory.frames.private_page(directory, address, probe)?.is_in_long_run
      == (space == parent)
  }
}

// Generated steps use only these pages, so that they often meet. They're on both sides of a
// boundary of each level, and at both ends of the space.
const landmarks = [
  0,
  1,
  2,
  511,
  512,
  513,
  1024,
  (1 << 18) - 1,
  1 << 18,
  2 << 18,
  (1 << 27) - 1,
  1 << 27,
  (1 << 27) + 1,
  2 << 27,
  (1 << 36) - 1,
  1 << 36,
]

type Landmark = Int where 0 <= it < 16

fn address_of(landmark: Landmark) -> Int { landmarks[landmark] * 4096 }

fn bounds(a: Landmark, b: Landmark) -> (Int, Int) { (address_of(min(a, b)), address_of(max(a, b))) }

// An access starts this many bytes before a landmark, so some cross it.
type Lead = Int where 0 <= it <= 8

type Action =
  | create
  | fork
  | destroy
  | map(Landmark, Landmark, Sharing, Rights)
  | protect(Landmark, Landmark, Rights)
  | unmap(Landmark, Landmark)
  | discard(Landmark, Landmark)
  | write(Landmark, Lead, u64)

data Step { pick: u8, action: Action }

// The two edges of a range pass through seven tables at most, and each may be made and then copied.
const enough_frames = 14

// They pass through seven tables of rights too.
const enough_with_rights = enough_frames + 7

// The package and the model side by side. `live` has the spaces in the model's order.
type Trial {
  max_spare: Size,
  memory: Memory = Memory.new(),
  model: Model = Model.new(),
  live: List<Space> = [],
}

fn Trial.act(edit self, step: Step) {
  if @live.is_empty() { return @create() }
  who = Int(step.pick) % @live.size
  space = @live[who]
  match step.action {
    :create => @create()
    :fork => {
      @live.push(@memory.fork(space))
      @model.fork(who)
    }
    :destroy => {
      @memory.destroy(@live.remove(who))
      @model.destroy(who)
    }
    :map(a, b, sharing, rights) => {
      (start, end) = bounds(a, b)
      @compare(
        (edit memory) => memory.map(space, start, end - start, sharing, rights),
        (edit model) => model.map(who, start, end, sharing == :shared, rights),
      )
    }
    :protect(a, b, rights) => {
      (start, end) = bounds(a, b)
      @compare(
        (edit memory) => memory.protect(space, start, end - start, rights),
        (edit model) => model.protect(who, start, end, rights),
      )
    }
    :unmap(a, b) => {
      (start, end) = bounds(a, b)
      @compare(
        (edit memory) => memory.unmap(space, start, end - start),
        (edit model) => model.unmap(who, start, end),
      )
    }
    :discard(a, b) => {
      (start, end) = bounds(a, b)
      @compare(
        (edit memory) => memory.discard(space, start, end - start),
        (edit model) => model.discard(who, start, end),
      )
    }
    :write(landmark, lead, value) => {
      address = address_of(landmark) - lead
      @compare(
        (edit memory) => if value % 2 == 0 {
          memory.write(space, address, value.le_bytes())
        } else {
          memory.store64(space, address, value)
        },
        (edit model) => model.write(who, address, value.le_bytes()),
      )
    }
  }
}

fn Trial.create(edit self) {
  @live.push(@memory.create())
  @model.create()
}

// Makes a call with no frame to spare, and then with one more each time that it's refused. That
// shows whether it asks for just the frames that it adds. After max_spare, the step is given up.
fn Trial.compare(edit self, real: fn(edit Memory) fails Fault, plain: fn(edit Model) fails Fault) {
  before = @memory.frames_in_use()
  for limit in before..=before + @max_spare {
    @memory.max_frames = limit
    fault = fault_of(() => real(edit @memory))
    if fault is not none { expect @memory.frames_in_use() == before }
    if fault == :out_of_frames { continue }

    expect fault == fault_of(() => plain(edit @model))
    expect limit == max(before, @memory.frames_in_use())
    return
  }

  expect @max_spare < enough_frames
}

fn Trial.check_counts(self) {
  expect @memory.frames.pages.in_use() == @model.pages_in_use()
  for who, space in @live {
    expect @memory.copied(space).pages == @model.pages_copied(who)
  }
}

fn Trial.check_contents(edit self) {
  for who, space in @live {
    for landmark in 0..landmarks.size {
      for lead in [0, 3, 8] {
        address = address_of(landmark) - lead
        var real = List.filled(8, u8(0xff)), plain = List.filled(8, u8(0xff))
        fault = fault_of(() => @memory.read(space, address, edit real))
        expect fault == fault_of(() => { plain = @model.read(who, address, 8) })
        expect real == plain
        expect fault == fault_of(() => real.store_le64(0, @memory.load64(space, address)))
        expect real == plain
        expect fault_of(() => @memory.fetch(space, address, edit real))
          == fault_of(() => { plain = @model.read(who, address, 8, is_fetch: true) })
        expect real == plain

        var seen: PageInfo? = none, wanted: PageInfo? = none
        expect fault_of(() => { seen = @memory.query(space, address) })
          == fault_of(() => { wanted = @model.query(who, address) })
        expect seen == wanted
      }
    }
  }

  roots = @live.map(space => @memory.root(space))
  expect audit.counts_are_exact(@memory.frames, roots)
  expect roots.all(root => audit.summaries_are_exact(@memory.frames, root))
}

fn run_trial(steps: [Step], max_spare: Size = enough_frames) {
  var trial = Trial { max_spare }
  for batch in steps.chunks(10) {
    for step in batch {
      trial.act(step)
      trial.check_counts()
    }

    trial.check_contents()
  }

  for space in trial.live { trial.memory.destroy(space) }
  expect trial.memory.frames_in_use() == 0 and trial.memory.frames.cells.pool.in_use() == 0
}

test "it agrees with a model that copies everything" (steps: List<Step>) {
  run_trial(steps, enough_with_rights)
}

// Generated lists are short, and seldom write to a page that a relative has. These stay among five
// landmarks, and are mostly writes.
fn busy_steps(seed: u64) -> List<Step> {
  var rng = random.new(seed)
  places = List.filled_by(5, _ => rng.below(landmarks.size))
  List.filled_by(80, _ => {
    (a, b) = (places[rng.below(5)], places[rng.below(5)])
    action: Action = match rng.below(16) {
      0 | 1 => :fork
      2 => :destroy
      3 | 4 => :map(a, b, :private, default_rights)
      5 | 6 => :map(a, b, :shared, default_rights)
      7 => :unmap(a, b)
      8 => :unmap(a, (a + 1) % landmarks.size)
      else => :write(a, rng.below(9), u64(rng.below(1 << 62)))
    }

    Step { pick: u8(rng.below(256)), action }
  })
}

test "a busy family agrees with the model" (seed: u64) { run_trial(busy_steps(seed)) }

test "a family that's short of frames agrees with a model that skips the refused calls" (
  seed: u64,
) {
  run_trial(busy_steps(seed), max_spare: 4)
}

fn any_rights(edit rng: random.Rng) -> Rights {
  Rights { read: rng.below(4) > 0, write: rng.below(3) > 0, execute: rng.below(2) > 0 }
}

// Gives each map some rights, and now and then changes those of a range that has been mapped.
fn with_rights(steps: [Step], seed: u64) -> List<Step> {
  var rng = random.new(seed), edges = List<Landmark>(), varied = List<Step>()
  for step in steps {
    if step.action is :map(a, b, sharing, _) {
      edges.extend([a, b, (a + b) / 2])
      varied.push(Step { ..step, action: :map(a, b, sharing, any_rights(edit rng)) })
    } else {
      varied.push(step)
    }

    if rng.below(3) == 0 and rng.choice(edges) is some(a) and rng.choice(edges) is some(b) {
      varied.push(Step { ..step, action: :protect(a, b, any_rights(edit rng)) })
    }
  }

  varied
}

test "a family that varies its rights agrees with the model" (seed: u64, is_short: Bool) {
  run_trial(with_rights(busy_steps(seed), seed), if is_short { 6 } else { enough_with_rights })
}

// Now and then discards a range whose edges are those of a map, or are beside a write.
fn with_discards(steps: [Step], seed: u64) -> List<Step> {
  var rng = random.new(seed), edges = List<Landmark>(), varied = List<Step>()
  for step in steps {
    varied.push(step)
    if step.action is :map(a, b, _, _) { edges.extend([a, b]) }
    if step.action is :write(a, _, _) and rng.below(4) == 0 { edges.push(min(a + 1, 15)) }
    if rng.below(3) == 0 and rng.choice(edges) is some(a) and rng.choice(edges) is some(b) {
      varied.push(Step { pick: u8(rng.below(256)), action: :discard(a, b) })
    }
  }

  varied
}

test "a family that discards pages agrees with the model" (
  seed: u64,
  names_rights: Bool,
  is_short: Bool,
) {
  steps = if names_rights { with_rights(busy_steps(seed), seed) } else { busy_steps(seed) }
  run_trial(with_discards(steps, seed), if is_short { 3 } else { enough_with_rights })
}

// Makes a call in a memory that has no limit, which shows how many frames it leaves in use. Its
// twin has to refuse the call with one frame too few, and allow it with just enough.
fn expect_exact_need(edit roomy: Memory, edit tight: Memory, call: fn(edit Memory) fails Fault) {
  before = roomy.frames_in_use()
  fault = fault_of(() => call(edit roomy))
  after = roomy.frames_in_use()
  if after > before {
    tight.max_frames = after - 1
    expect fault_of(() => call(edit tight)) == :out_of_frames
  }

  tight.max_frames = max(before, after)
  expect fault_of(() => call(edit tight)) == fault
}

// The landmarks are all at the edges of tables. These places are at the edges of the nodes inside a
// table too, and a write may cover many pages.
test "a call is refused just if it wouldn't fit, wherever its edges are" (seed: u64) {
  (names_rights, discards) = (each(false, true), each(false, true))
  var rng = random.new(seed), roomy = Memory.new(), tight = Memory.new()
  max_bits = 1 + rng.below(34)
  places = List.filled_by(6, _ => (rng.below(8) << rng.below(max_bits)) + [0, 0, 1][rng.below(3)])

  // The twins make the same calls, so they give the same handles.
  var live: List<Space> = [roomy.create()]
  expect tight.create() == live[0]
  for _ in 0..100 {
    who = rng.below(live.size)
    space = live[who]
    (a, b) = (places[rng.below(6)] * page_size, places[rng.below(6)] * page_size)
    (start, size) = (min(a, b), (a - b).abs())
    rights = if names_rights { any_rights(edit rng) } else { default_rights }
    cut = if rng.below(2) == 0 { size } else { page_size << rng.below(10) }
    match rng.below(if names_rights { 15 } else { 12 }) {
      _ if discards and rng.below(4) == 0 => expect_exact_need(
        edit roomy,
        edit tight,
        (edit memory) => memory.discard(space, start, cut),
      )
      0 | 1 => {
        live.push(roomy.fork(space))
        expect tight.fork(space) == live.last()
      }
      2 if live.size > 1 => {
        roomy.destroy(space)
        tight.destroy(live.remove(who))
      }
      2..=5 => {
        sharing: Sharing = if rng.below(2) == 0 { :shared } else { :private }
        expect_exact_need(
          edit roomy,
          edit tight,
          (edit memory) => memory.map(space, start, size, sharing, rights),
        )
      }
      6 | 7 => {
        expect_exact_need(edit roomy, edit tight, (edit memory) => memory.unmap(space, start, cut))
      }
      12..=14 => expect_exact_need(
        edit roomy,
        edit tight,
        (edit memory) => memory.protect(space, start, cut, rights),
      )
      else => {
        bytes = List.filled(1 + rng.below(page_size << rng.below(6)), u8(1))
        address = a - rng.below(2) * rng.below(bytes.size)
        expect_exact_need(
          edit roomy,
          edit tight,
          (edit memory) => memory.write(space, address, bytes),
        )
      }
    }

    expect tight.frames_in_use() == roomy.frames_in_use()
    if live.has(space) { expect tight.copied(space) == roomy.copied(space) }
  }
}
