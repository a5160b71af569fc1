// What's left in use once clones have been destroyed, or pages have been discarded.

import cowspace { Memory, Rights, Sharing, Space, address_limit, page_size }
import random
import ./choices { Shape, any_of, any_range, weighted }

const shared_size = 4 << 30
const table_span = 1 << 21

// Makes a space with 4 GiB that's shared, and then a private page that has been written.
fn host(edit memory: Memory) -> Space {
  parent = memory.create()
  memory.map(parent, 0, shared_size, :shared)
  memory.map(parent, shared_size, page_size)
  memory.store64(parent, shared_size, 1)
  expect memory.frames_in_use() == 5
  parent
}

fn fork_with_hole(edit memory: Memory, parent: Space, address: Int) -> Space {
  child = memory.fork(parent)
  memory.unmap(child, address, page_size)
  child
}

test "a clone that unmapped a shared page leaves nothing behind" {
  var memory = Memory.new(max_frames: 1000)
  parent = host(edit memory)
  for address in 0..shared_size by table_span {
    memory.destroy(fork_with_hole(edit memory, parent, address))
    expect memory.frames_in_use() == 5
  }

  memory.store64(memory.fork(parent), shared_size, 2)
}

test "a hole's frames come back while other clones have holes of their own" {
  var memory = Memory.new(max_frames: 1000), children = List<Space>()
  parent = host(edit memory)
  for address in 0..shared_size by table_span {
    if children.size == 10 { memory.destroy(children.remove(0)) }
    children.push(fork_with_hole(edit memory, parent, address))
  }

  for child in children { memory.destroy(child) }
  expect memory.frames_in_use() == 5
}

test "shared pages stay common when a hole beside them goes, and keep just their tables" {
  var memory = Memory.new(max_frames: 1000)
  parent = host(edit memory)
  (a, b) = (memory.fork(parent), memory.fork(parent))
  for page in [0, 512] { memory.unmap(a, page * page_size, page_size) }
  memory.unmap(b, page_size, page_size)
  memory.destroy(a)

  memory.store64(b, 0, 7)
  memory.store64(parent, 2 * page_size, 8)
  expect memory.load64(parent, 0) == 7 and memory.load64(b, 2 * page_size) == 8
  expect memory.load64(b, page_size) fails :unmapped(4096)

  memory.destroy(b)
  expect memory.frames_in_use() == 9
  expect memory.load64(parent, 0) == 7 and memory.load64(parent, 2 * page_size) == 8
}

test "a hole's frames come back if its region was unmapped too, or if it was the parent's" {
  var memory = Memory.new(max_frames: 1000)
  parent = host(edit memory)
  child = fork_with_hole(edit memory, parent, 0)
  memory.unmap(child, 0, shared_size)
  memory.destroy(child)
  expect memory.frames_in_use() == 5

  heir = memory.fork(parent)
  memory.unmap(parent, 1 << 30, page_size)
  memory.destroy(parent)
  expect memory.frames_in_use() == 5 and memory.load64(heir, 1 << 30) == 0
  memory.destroy(heir)
  expect memory.frames_in_use() == 0
}

test "a parent that discards a page in a clone's hole doesn't inherit the hole's tables" {
  var memory = Memory.new(max_frames: 1000)
  parent = host(edit memory)
  if each(false, true) { memory.store64(parent, 0, 7) }
  child = fork_with_hole(edit memory, parent, 0)
  memory.discard(parent, 0, page_size)
  memory.store64(child, shared_size - 8, 8)
  expect memory.load64(parent, 0) == 0 and memory.load64(parent, shared_size - 8) == 8

  // The page that the clone wrote has two tables of its own.
  memory.destroy(child)
  expect memory.frames_in_use() == 5 + 3
}

// A range that a space has unmapped, and perhaps mapped afresh.
data Change { start: Int, size: Int, sharing: Sharing? }

fn Change.apply(self, edit memory: Memory, space: Space) {
  memory.unmap(space, @start, @size)
  if @sharing is some(sharing) { memory.map(space, @start, @size, sharing) }
}

const shapes: List<(Shape, Int)> = [(:one_page, 2), (:between_places, 1), (:block, 1)]
const new_sharings: List<(Sharing?, Int)> = [(none, 3), (some(:private), 1), (some(:shared), 1)]

fn any_change(edit rng: random.Rng, places: [Int]) -> Change {
  (a, b) = (any_of(edit rng, places), any_of(edit rng, places))
  shape = weighted(edit rng, shapes)
  (start, size) = any_range(edit rng, shape, a, b)
  Change { start, size, sharing: weighted(edit rng, new_sharings) }
}

fn any_places(edit rng: random.Rng) -> List<Int> {
  max_bits = 1 + rng.below(33)
  List.filled_by(8, _ => (rng.below(8) << rng.below(max_bits)) * page_size)
}

// Maps every address, and then changes a few ranges.
fn any_layout(edit rng: random.Rng, places: [Int], sharing: Sharing) -> List<Change> {
  var changes: List<Change> = [Change { start: 0, size: address_limit, sharing }]
  for _ in 0..rng.below(4) { changes.push(any_change(edit rng, places)) }
  changes
}

// The frames of a space that has never had a relative, with these regions and written pages.
fn frames_alone(changes: [Change], written: [Int]) -> Int {
  var memory = Memory.new()
  space = memory.create()
  for change in changes { change.apply(edit memory, space) }
  for address in written { memory.store8(space, address, 1) }
  memory.frames_in_use()
}

type Call = fork | destroy | change | make_hole | protect | store | discard

const clone_calls: List<(Call, Int)> = [
  (:fork, 2),
  (:destroy, 1),
  (:change, 4),
  (:protect, 1),
  (:store, 2),
  (:discard, 2),
]

const parent_calls: List<(Call, Int)> = [(:fork, 2), (:make_hole, 1), (:store, 2), (:discard, 7)]

test "whatever its clones did, a space that outlives them needs no more than if it had had none" (
  seed: u64,
) {
  var rng = random.new(seed), memory = Memory.new(), clones = List<Space>()
  places = any_places(edit rng)
  var changes = any_layout(edit rng, places, each(:shared, :private))
  parent = memory.create()
  for change in changes { change.apply(edit memory, parent) }

  for _ in 0..rng.below(80) {
    who = rng.below(clones.size + 1)
    space = clones.get(who) else parent
    change = any_change(edit rng, places)
    address = any_of(edit rng, places)
    {
      match weighted(edit rng, if space == parent { parent_calls } else { clone_calls }) {
        :fork => clones.push(memory.fork(space))
        :destroy => memory.destroy(clones.remove(who))
        :change => change.apply(edit memory, space)
        :make_hole => {
          changes.push(Change { start: address, size: page_size, sharing: none })
          memory.unmap(parent, address, page_size)
        }
        :protect => memory.protect(space, change.start, change.size, Rights {})
        :store => memory.store8(space, address, 1)
        :discard => memory.discard(space, change.start, change.size)
      }
    } catch fault {
      expect fault is :unmapped(_) | :forbidden(_)
    }
  }

  rng.shuffle(edit clones)
  for clone in clones { memory.destroy(clone) }
  written = places.filter(address => (memory.load8(parent, address) catch :unmapped(_) { 0 }) == 1)
  expect memory.frames_in_use() <= frames_alone(changes, written)
}

test "a lone space that discards what it wrote, in any pieces, has no more frames than before" (
  seed: u64,
) {
  var rng = random.new(seed), memory = Memory.new(), written = List<Int>()
  places = any_places(edit rng)
  space = memory.create()
  for change in any_layout(edit rng, places, :private) { change.apply(edit memory, space) }

  // It may already have a page, which it keeps unless a piece happens to cover it.
  memory.store8(space, places[0] + 100 * page_size, 1) catch :unmapped(_) {}
  before = memory.frames_in_use()
  for place in places {
    for page in 0..any_of(edit rng, [1, 2, 9, 70]) {
      memory.store8(space, place + page * page_size, 1) catch :unmapped(_) { continue }
      written.push(place + page * page_size)
    }
  }

  rng.shuffle(edit written)
  for address in written {
    start = max(address - rng.below(3) * page_size, 0)
    memory.discard(space, start, address - start + (page_size << rng.below(4))) catch :unmapped(_) {
      memory.discard(space, address, page_size)
    }
  }

  expect memory.frames_in_use() <= before
}
