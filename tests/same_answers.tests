// Makes the same calls of the package and of its plain version, and compares every answer.

import cowspace { Fault, Memory, PageInfo, Rights, Sharing, Space, address_limit, page_size }
import random
import ./choices { Shape, any_of, any_range, any_rights, any_sharing, weighted }
import ./helpers { fault_of }
import ./plain/memory { PlainMemory }
import ./plain/protections { read_write }

// `spaces` has every space that was ever made, in the plain version's order.
type Pair { fast: Memory, plain: PlainMemory, spaces: List<Space> = [], live: List<Int> = [] }

fn Pair.new(max_frames: Int) -> Pair {
  Pair { fast: Memory.new(max_frames), plain: PlainMemory.new(max_frames) }
}

fn Pair.compare(
  edit self,
  who: Int,
  fast: fn(edit Memory, Space) fails Fault,
  plain: fn(edit PlainMemory) fails Fault,
) {
  fault = fault_of(() => fast(edit @fast, @spaces[who]))
  expect fault == fault_of(() => plain(edit @plain))
  expect @fast.frames_in_use() == @plain.frames_in_use()
  if @live.has(who) { expect @fast.copied(@spaces[who]) == @plain.copied(who) }
}

fn Pair.add(edit self, space: Space) -> Int {
  @live.push(@spaces.size)
  @spaces.push(space)
  @spaces.size - 1
}

fn Pair.create(edit self) -> Int {
  @plain.create()
  @add(@fast.create())
}

fn Pair.fork(edit self, who: Int) -> Int {
  @plain.fork(who)
  @add(@fast.fork(@spaces[who]))
}

fn Pair.destroy(edit self, who: Int) {
  @live.retain(other => other != who)
  @compare(who, (edit fast, space) => fast.destroy(space), (edit plain) => plain.destroy(who))
}

fn Pair.map(
  edit self,
  who: Int,
  start: Int,
  size: Int,
  sharing: Sharing = :private,
  rights: Rights? = none,
) {
  @compare(
    who,
    (edit fast, space) => match rights {
      some(named) => fast.map(space, start, size, sharing, named)
      none => fast.map(space, start, size, sharing)
    },
    (edit plain) => plain.map(who, start, size, sharing, rights else read_write),
  )
}

fn Pair.protect(edit self, who: Int, start: Int, size: Int, rights: Rights) {
  @compare(
    who,
    (edit fast, space) => fast.protect(space, start, size, rights),
    (edit plain) => plain.protect(who, start, size, rights),
  )
}

fn Pair.query(edit self, who: Int, address: Int) {
  var seen: PageInfo? = none, wanted: PageInfo? = none
  @compare(
    who,
    (edit fast, space) => { seen = fast.query(space, address) },
    (edit plain) => { wanted = plain.query(who, address) },
  )

  expect seen == wanted
}

fn Pair.unmap(edit self, who: Int, start: Int, size: Int) {
  @compare(
    who,
    (edit fast, space) => fast.unmap(space, start, size),
    (edit plain) => plain.unmap(who, start, size),
  )
}

fn Pair.discard(edit self, who: Int, start: Int, size: Int) {
  @compare(
    who,
    (edit fast, space) => fast.discard(space, start, size),
    (edit plain) => plain.discard(who, start, size),
  )
}

// An access of a word's size is made by a store or a load.
fn Pair.write(edit self, who: Int, address: Int, bytes: [u8]) {
  @compare(
    who,
    (edit fast, space) => match bytes.size {
      1 => fast.store8(space, address, bytes[0])
      2 => fast.store16(space, address, bytes.load_le16(0))
      4 => fast.store32(space, address, bytes.load_le32(0))
      8 => fast.store64(space, address, bytes.load_le64(0))
      else => fast.write(space, address, bytes)
    },
    (edit plain) => plain.write(who, address, bytes),
  )
}

fn Pair.read(edit self, who: Int, address: Int, size: Size, is_fetch: Bool = false) {
  var seen = List.filled(size, u8(0xff)), wanted = List.filled(size, u8(0xff))
  @compare(
    who,
    (edit fast, space) => match size {
      _ if is_fetch => fast.fetch(space, address, edit seen)
      1 => seen[0] = fast.load8(space, address)
      2 => seen.store_le16(0, fast.load16(space, address))
      4 => seen.store_le32(0, fast.load32(space, address))
      8 => seen.store_le64(0, fast.load64(space, address))
      else => fast.read(space, address, edit seen)
    },
    (edit plain) => plain.read(who, address, edit wanted, is_fetch),
  )

  expect seen == wanted
}

fn Pair.finish(edit self) {
  while @live.last() is some(who) { @destroy(who) }
  expect @fast.frames_in_use() == 0
}

fn noise(edit rng: random.Rng, size: Size) -> List<u8> {
  pattern = List.filled_by(13, _ => u8(rng.below(256)))
  var bytes = pattern.repeat(size / 13 + 1)
  bytes.truncate(size)
  bytes
}

// The start of a page that's at or beside a multiple of some power of two, not far from `base`.
fn place_near(edit rng: random.Rng, base: Int, max_bits: Int) -> Int {
  page = (base ^ (rng.below(8) << rng.below(max_bits))) + any_of(edit rng, [0, 0, 1, -1])
  page * page_size
}

const access_sizes = [1, 2, 4, 8, 8, 8, 8, 0, 3, page_size, 3 * page_size + 5]
const long_write_pages = [8, 9, 17, 70]

// A `remap` unmaps a range, and then maps it afresh.
type Call =
  | fork
  | destroy
  | map
  | unmap
  | remap
  | protect
  | discard
  | write
  | long_write
  | read
  | fetch
  | query

// What a history is made of. Each call, and each shape of a call's range, comes with its weight.
data Recipe {
  calls: List<(Call, Int)>,
  shapes: List<(Shape, Int)> = [(:between_places, 3), (:some_pages, 1)],
  steps: Size = 240,
  names_rights: Bool = false,
  starts_all_mapped: Bool = false,
  checks_family_each_step: Bool = false,  // This fills the TLB, so other histories leave it out.
}

const plain_recipe = Recipe {
  calls: [
    (:fork, 3),
    (:destroy, 2),
    (:map, 6),
    (:unmap, 2),
    (:write, 10),
    (:long_write, 1),
    (:read, 11),
  ],
}

const rights_recipe = Recipe {
  calls: plain_recipe.calls + [(:protect, 8), (:fetch, 6), (:query, 2)],
  names_rights: true,
}

// A discard is refused at any gap, so these spaces have none.
const discard_recipe = Recipe {
  calls: [
    (:fork, 2),
    (:destroy, 3),
    (:remap, 2),
    (:protect, 1),
    (:discard, 4),
    (:write, 4),
    (:long_write, 1),
  ],
  shapes: [(:between_places, 2), (:some_pages, 1), (:block, 1)],
  steps: 120,
  starts_all_mapped: true,
  checks_family_each_step: true,
}

// Makes one call at the places `a` and `b`. A few calls go to spaces that have ended.
fn Pair.take_step(edit self, edit rng: random.Rng, recipe: Recipe, a: Int, b: Int) {
  living = any_of(edit rng, @live)
  who = if rng.below(16) == 0 { rng.below(@spaces.size) } else { living }
  shape = weighted(edit rng, recipe.shapes)
  (start, size) = any_range(edit rng, shape, a, b)
  address = a - any_of(edit rng, [0, 0, 0, -8, 1, 3, 7, 8])
  access_size = any_of(edit rng, access_sizes)
  rights = if recipe.names_rights { some(any_rights(edit rng)) } else { none }
  match weighted(edit rng, recipe.calls) {
    :fork => _ = @fork(living)
    :destroy => if @live.size > 1 { @destroy(who) }
    :map => @map(who, start, size, any_sharing(edit rng), rights)
    :unmap => @unmap(who, start, size)
    :remap => {
      @unmap(who, start, size)
      @map(who, start, size, any_sharing(edit rng), rights)
    }
    :protect => @protect(who, start, size, any_rights(edit rng))
    :discard => @discard(who, start, size)
    :write => @write(who, address, noise(edit rng, access_size))
    :long_write => {
      pages = any_of(edit rng, long_write_pages)
      @write(who, a, noise(edit rng, pages * page_size))
    }
    :read => @read(who, address, access_size)
    :fetch => @read(who, address, access_size, is_fetch: true)
    :query => @query(who, address)
  }
}

fn Pair.check_family(edit self, a: Int, b: Int) {
  for who in copy @live {
    @read(who, a, 8)
    @read(who, b, 8)
    @query(who, a)
  }
}

// The calls stay among six places, so that they often meet.
fn run_history(seed: u64, recipe: Recipe, max_frames: Int?) {
  var rng = random.new(seed), pair = Pair.new(max_frames else (1 << 32))
  elsewhere = rng.below(1 << 20) << 16
  base = any_of(edit rng, [0, 0, (address_limit / page_size) - 1, elsewhere])
  max_bits = 4 + rng.below(32)
  places = List.filled_by(6, _ => place_near(edit rng, base, max_bits))
  first = pair.create()
  if recipe.starts_all_mapped { pair.map(first, 0, address_limit, any_sharing(edit rng)) }
  for _ in 0..recipe.steps {
    (a, b) = (any_of(edit rng, places), any_of(edit rng, places))
    pair.take_step(edit rng, recipe, a, b)
    if recipe.checks_family_each_step { pair.check_family(a, b) }
  }

  for who in 0..pair.spaces.size {
    for place in places { pair.read(who, place, 8) }
  }

  pair.finish()
}

test "a generated history has the plain version's answers" (seed: u64) {
  run_history(seed, plain_recipe, max_frames: none)
}

test "a history that's short of frames has the plain version's answers" (seed: u64, limit: u8) {
  run_history(seed, plain_recipe, max_frames: Int(limit) % 48)
}

test "a history that names rights has the plain version's answers" (seed: u64, limit: u8?) {
  run_history(seed, rights_recipe, max_frames: limit.map(frames => Int(frames) % 64))
}

test "a history of discards has the plain version's answers" (seed: u64, limit: u8?) {
  run_history(seed, discard_recipe, max_frames: limit.map(frames => 8 + Int(frames) % 40))
}

type Breaking = fork | destroy | unmap | remap | discard | write

const breakings: List<(Breaking, Int)> = [
  (:fork, 1),
  (:destroy, 1),
  (:unmap, 1),
  (:remap, 1),
  (:discard, 1),
  (:write, 4),
]

test "a region that was filled in order has the plain version's answers as it's broken up" (
  seed: u64,
) {
  var rng = random.new(seed), pair = Pair.new(1 << 32)
  (start, pages) = ((1 << 30) - 520 * page_size, 600)
  program = pair.create()
  pair.map(program, start, pages * page_size, if rng.below(3) == 0 { :shared } else { :private })

  // No two pages have the same bytes.
  var bytes = List.filled(pages * page_size, u8(0))
  for page in 0..pages { bytes.store_le16(page * page_size, u16(page)) }
  pair.write(program, start, bytes)

  for _ in 0..40 {
    who = any_of(edit rng, pair.live)
    address = start + rng.below(pages) * page_size
    pair.read(who, address, 8)
    match weighted(edit rng, breakings) {
      :fork => _ = pair.fork(who)
      :destroy => if pair.live.size > 1 { pair.destroy(who) }
      :unmap => pair.unmap(who, address, page_size << rng.below(4))
      :remap => {
        pair.unmap(who, address, page_size)
        pair.map(who, address, page_size)
      }
      :discard => pair.discard(who, address, page_size << rng.below(8))
      :write => pair.write(who, address, noise(edit rng, 8))
    }

    for other in copy pair.live {
      pair.read(other, address + page_size, 8)
      pair.read(other, address, 8)
    }
  }

  pair.finish()
}

test "the unmap that takes the most frames is refused just when the plain version refuses it" {
  max_frames = each(0..=15)
  var pair = Pair.new(max_frames)
  parent = pair.create()
  pair.map(parent, 0, address_limit, :shared)
  pair.unmap(pair.fork(parent), (1 << 39) - page_size, 2 * page_size)
  expect pair.fast.frames_in_use() == if max_frames < 14 { 0 } else { 14 }
  pair.finish()
}

test "the unmap that takes the most frames takes seven more if it cuts rights too" {
  max_frames = each(13..=22)
  var pair = Pair.new(max_frames)
  parent = pair.create()
  pair.map(parent, 0, address_limit, :shared, Rights { read: true })
  pair.unmap(pair.fork(parent), (1 << 39) - page_size, 2 * page_size)
  expect pair.fast.frames_in_use() == if max_frames < 21 { 0 } else { 21 }
  pair.finish()
}

test "a discard beside a hole that has been unmapped has the plain version's answers" {
  var pair = Pair.new(1 << 32)
  parent = pair.create()
  pair.map(parent, 0, 1 << 30, :shared)
  child = pair.fork(parent)
  pair.unmap(child, each(page_size, 1 << 21), page_size)
  pair.unmap(child, 0, 1 << 30)
  if each(false, true) { pair.write(parent, 1 << 29, [1]) }
  pair.write(parent, 0, [1])
  pair.discard(parent, 0, each(page_size, 1 << 24))
  pair.finish()
}

test "a small sandbox has the plain version's answers" {
  (heap, stack, counter, scratch) = (0x1000_0000, 0x7fff_ff00_0000, 0x7000_0000_0000, 1 << 45)
  heap_pages = 1100
  var rng = random.new(1), pair = Pair.new(1 << 32)
  program = pair.create()
  pair.map(program, heap, heap_pages * page_size)
  pair.map(program, stack, 8 << 20)
  pair.map(program, counter, 1 << 20, :shared)
  pair.write(program, heap, noise(edit rng, heap_pages * page_size))
  pair.write(program, stack, noise(edit rng, 64 << 10))

  for _ in 0..20 {
    if pair.live.size > 5 { pair.destroy(pair.live[1]) }
    job = pair.fork(program)
    pair.map(job, scratch, 1 << 20)
    pair.write(job, scratch, noise(edit rng, 16 << 10))
    pages = List.filled_by(8, _ => heap + rng.below(heap_pages) * page_size)
    for _ in 0..150 {
      address = match rng.below(16) {
        0..=6 => stack + rng.below(16 << 10)
        7..=13 => pages[rng.below(8)] + rng.below(page_size)
        14 => heap + rng.below(heap_pages * page_size)
        else => scratch + rng.below(16 << 10)
      }

      if rng.below(3) == 0 { pair.write(job, address, noise(edit rng, 8)) }
      pair.read(job, address, 8)
    }

    pair.read(job, counter, 8)
    pair.write(job, counter, noise(edit rng, 8))
    pair.read(job, scratch, page_size)
    pair.unmap(job, scratch, 1 << 20)
  }

  pair.finish()
}
