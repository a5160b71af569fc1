// Makes the same calls of the package and of its plain version, and compares every answer.

import cowspace { Fault, Memory, PageInfo, Rights, Sharing, Space, address_limit, page_size }
import random
import ./choices { any_rights }
import ./helpers { fault_of }
import ./plain/memory { PlainMemory }
import ./plain/protections { read_write }

// `spaces` has every space that was ever made, in the plain version's order.
type Pair { fast: Memory, plain: PlainMemory, spaces: List<Space> = [], live: List<Int> = [] }

fn Pair.new(max_frames: Int) -> Pair {
  Pair { fast: Memory.new(max_frames), plain: PlainMemory.new(max_frames) }
}

fn Pair.compare(
  edit self,
  who: Int,
  fast: fn(edit Memory, Space) fails Fault,
  plain: fn(edit PlainMemory) fails Fault,
) {
  fault = fault_of(() => fast(edit @fast, @spaces[who]))
  expect fault == fault_of(() => plain(edit @plain))
  expect @fast.frames_in_use() == @plain.frames_in_use()
  if @live.has(who) { expect @fast.copied(@spaces[who]) == @plain.copied(who) }
}

fn Pair.add(edit self, space: Space) -> Int {
  @live.push(@spaces.size)
  @spaces.push(space)
  @spaces.size - 1
}

fn Pair.create(edit self) -> Int {
  @plain.create()
  @add(@fast.create())
}

fn Pair.fork(edit self, who: Int) -> Int {
  @plain.fork(who)
  @add(@fast.fork(@spaces[who]))
}

fn Pair.destroy(edit self, who: Int) {
  @live.retain(other => other != who)
  @compare(who, (edit fast, space) => fast.destroy(space), (edit plain) => plain.destroy(who))
}

fn Pair.map(
  edit self,
  who: Int,
  start: Int,
  size: Int,
  sharing: Sharing = :private,
  rights: Rights? = none,
) {
  @compare(
    who,
    (edit fast, space) => match rights {
      some(named) => fast.map(space, start, size, sharing, named)
      none => fast.map(space, start, size, sharing)
    },
    (edit plain) => plain.map(who, start, size, sharing, rights else read_write),
  )
}

fn Pair.protect(edit self, who: Int, start: Int, size: Int, rights: Rights) {
  @compare(
    who,
    (edit fast, space) => fast.protect(space, start, size, rights),
    (edit plain) => plain.protect(who, start, size, rights),
  )
}

fn Pair.query(edit self, who: Int, address: Int) {
  var seen: PageInfo? = none, wanted: PageInfo? = none
  @compare(
    who,
    (edit fast, space) => { seen = fast.query(space, address) },
    (edit plain) => { wanted = plain.query(who, address) },
  )

  expect seen == wanted
}

fn Pair.unmap(edit self, who: Int, start: Int, size: Int) {
  @compare(
    who,
    (edit fast, space) => fast.unmap(space, start, size),
    (edit plain) => plain.unmap(who, start, size),
  )
}

fn Pair.discard(edit self, who: Int, start: Int, size: Int) {
  @compare(
    who,
    (edit fast, space) => fast.discard(space, start, size),
    (edit plain) => plain.discard(who, start, size),
  )
}

// An access of a word's size is made by a store or a load.
fn Pair.write(edit self, who: Int, address: Int, bytes: [u8]) {
  @compare(
    who,
    (edit fast, space) => match bytes.size {
      1 => fast.store8(space, address, bytes[0])
      2 => fast.store16(space, address, bytes.load_le16(0))
      4 => fast.store32(space, address, bytes.load_le32(0))
      8 => fast.store64(space, address, bytes.load_le64(0))
      else => fast.write(space, address, bytes)
    },
    (edit plain) => plain.write(who, address, bytes),
  )
}

fn Pair.read(edit self, who: Int, address: Int, size: Size, is_fetch: Bool = false) {
  var seen = List.filled(size, u8(0xff)), wanted = List.filled(size, u8(0xff))
  @compare(
    who,
    (edit fast, space) => match size {
      _ if is_fetch => fast.fetch(space, address, edit seen)
      1 => seen[0] = fast.load8(space, address)
      2 => seen.store_le16(0, fast.load16(space, address))
      4 => seen.store_le32(0, fast.load32(space, address))
      8 => seen.store_le64(0, fast.load64(space, address))
      else => fast.read(space, address, edit seen)
    },
    (edit plain) => plain.read(who, address, edit wanted, is_fetch),
  )

  expect seen == wanted
}

fn Pair.finish(edit self) {
  while @live.last() is some(who) { @destroy(who) }
  expect @fast.frames_in_use() == 0
}

fn noise(edit rng: random.Rng, size: Size) -> List<u8> {
  pattern = List.filled_by(13, _ => u8(rng.below(256)))
  var bytes = pattern.repeat(size / 13 + 1)
  bytes.truncate(size)
  bytes
}

// The start of a page that's at or beside a multiple of some power of two, not far from `base`.
fn place_near(edit rng: random.Rng, base: Int, max_bits: Int) -> Int {
  page = (base ^ (rng.below(8) << rng.below(max_bits))) + [0, 0, 1, -1][rng.below(4)]
  page * page_size
}

const access_sizes = [1, 2, 4, 8, 8, 8, 8, 0, 3, page_size, 3 * page_size + 5]

// The calls stay among six places, so that they often meet. A few go to spaces that have ended.
fn run_history(seed: u64, max_frames: Int, names_rights: Bool = false) {
  var rng = random.new(seed), pair = Pair.new(max_frames)
  base = [0, 0, (address_limit / page_size) - 1, rng.below(1 << 20) << 16][rng.below(4)]
  max_bits = 4 + rng.below(32)
  places = List.filled_by(6, _ => place_near(edit rng, base, max_bits))
  for _ in 0..200 {
    living = if pair.live.is_empty() { pair.create() } else { pair.live[rng.below(pair.live.size)] }
    who = if rng.below(16) == 0 { rng.below(pair.spaces.size) } else { living }
    (a, b) = (places[rng.below(6)], places[rng.below(6)])
    address = a - [0, 0, 0, -8, 1, 3, 7, 8][rng.below(8)]
    size = access_sizes[rng.below(access_sizes.size)]
    rights = if names_rights { some(any_rights(edit rng)) } else { none }
    match rng.below(if names_rights { 46 } else { 32 }) {
      0 | 1 => _ = pair.fork(living)
      2 | 3 if pair.live.size > 2 => pair.destroy(who)
      2..=5 => pair.map(who, min(a, b), (a - b).abs(), :private, rights)
      6..=8 => pair.map(who, min(a, b), (a - b).abs(), :shared, rights)
      9 => pair.unmap(who, min(a, b), (a - b).abs())
      10 => pair.unmap(who, a, page_size << rng.below(10))
      11 => pair.write(who, a, noise(edit rng, [8, 17, 70][rng.below(3)] * page_size))
      12..=20 => pair.write(who, address, noise(edit rng, size))
      21..=31 => pair.read(who, address, size)
      32..=34 => pair.protect(who, min(a, b), (a - b).abs(), any_rights(edit rng))
      35..=37 => pair.protect(who, a, page_size << rng.below(10), any_rights(edit rng))
      38 | 39 => pair.query(who, address)
      else => pair.read(who, address, size, is_fetch: true)
    }
  }

  for who in 0..pair.spaces.size {
    for place in places { pair.read(who, place, 8) }
  }

  pair.finish()
}

test "a generated history has the plain version's answers" (seed: u64) {
  run_history(seed, max_frames: 1 << 32)
}

test "a history that's short of frames has the plain version's answers" (seed: u64, limit: u8) {
  run_history(seed, max_frames: Int(limit) % 48)
}

test "a history that names rights has the plain version's answers" (seed: u64, limit: u8?) {
  run_history(seed, limit.map(frames => Int(frames) % 64) else (1 << 32), names_rights: true)
}

// A discard is refused at any gap, so these spaces have none. They map all of their addresses, and
// then map parts afresh, as private or as shared.
test "a history of discards has the plain version's answers" (seed: u64, limit: u8?) {
  var rng = random.new(seed), pair = Pair.new(limit.map(n => 8 + Int(n) % 40) else (1 << 32))
  max_bits = 4 + rng.below(30)
  places = List.filled_by(6, _ => max(place_near(edit rng, 0, max_bits), 0))
  pair.map(pair.create(), 0, address_limit, Sharing.all[rng.below(2)])
  for _ in 0..80 {
    who = pair.live[rng.below(pair.live.size)]
    (a, b) = (places[rng.below(6)], places[rng.below(6)])
    block = page_size << rng.below(37)
    (start, size) = match rng.below(4) {
      0 => (a, page_size << rng.below(10))
      1 => (a - a % block, block)
      else => (min(a, b), (a - b).abs())
    }

    match rng.below(16) {
      0 | 1 => _ = pair.fork(who)
      2..=4 if pair.live.size > 1 => pair.destroy(who)
      5 | 6 => {
        pair.unmap(who, start, size)
        pair.map(who, start, size, Sharing.all[rng.below(2)])
      }
      7 => pair.protect(who, start, size, any_rights(edit rng))
      8..=11 => pair.discard(who, start, size)
      else => pair.write(who, a, noise(edit rng, [8, 8, 9 * page_size][rng.below(3)]))
    }

    for other in copy pair.live {
      pair.read(other, a, 8)
      pair.read(other, b, 8)
      pair.query(other, a)
    }
  }

  pair.finish()
}

test "a region that was filled in order has the plain version's answers as it's broken up" (
  seed: u64,
) {
  var rng = random.new(seed), pair = Pair.new(1 << 32)
  (start, pages) = ((1 << 30) - 520 * page_size, 600)
  program = pair.create()
  pair.map(program, start, pages * page_size, if rng.below(3) == 0 { :shared } else { :private })

  // No two pages have the same bytes.
  var bytes = List.filled(pages * page_size, u8(0))
  for page in 0..pages { bytes.store_le16(page * page_size, u16(page)) }
  pair.write(program, start, bytes)

  for _ in 0..40 {
    who = pair.live[rng.below(pair.live.size)]
    address = start + rng.below(pages) * page_size
    pair.read(who, address, 8)
    match rng.below(9) {
      0 => _ = pair.fork(who)
      1 if pair.live.size > 1 => pair.destroy(who)
      2 => pair.unmap(who, address, page_size << rng.below(4))
      3 => {
        pair.unmap(who, address, page_size)
        pair.map(who, address, page_size)
      }
      4 => pair.discard(who, address, page_size << rng.below(8))
      else => pair.write(who, address, noise(edit rng, 8))
    }

    for other in copy pair.live {
      pair.read(other, address + page_size, 8)
      pair.read(other, address, 8)
    }
  }

  pair.finish()
}

test "the unmap that takes the most frames is refused just when the plain version refuses it" {
  max_frames = each(0..=15)
  var pair = Pair.new(max_frames)
  parent = pair.create()
  pair.map(parent, 0, address_limit, :shared)
  pair.unmap(pair.fork(parent), (1 << 39) - page_size, 2 * page_size)
  expect pair.fast.frames_in_use() == if max_frames < 14 { 0 } else { 14 }
  pair.finish()
}

test "the unmap that takes the most frames takes seven more if it cuts rights too" {
  max_frames = each(13..=22)
  var pair = Pair.new(max_frames)
  parent = pair.create()
  pair.map(parent, 0, address_limit, :shared, Rights { read: true })
  pair.unmap(pair.fork(parent), (1 << 39) - page_size, 2 * page_size)
  expect pair.fast.frames_in_use() == if max_frames < 21 { 0 } else { 21 }
  pair.finish()
}

test "a discard beside a hole that has been unmapped has the plain version's answers" {
  var pair = Pair.new(1 << 32)
  parent = pair.create()
  pair.map(parent, 0, 1 << 30, :shared)
  child = pair.fork(parent)
  pair.unmap(child, each(page_size, 1 << 21), page_size)
  pair.unmap(child, 0, 1 << 30)
  if each(false, true) { pair.write(parent, 1 << 29, [1]) }
  pair.write(parent, 0, [1])
  pair.discard(parent, 0, each(page_size, 1 << 24))
  pair.finish()
}

test "a small sandbox has the plain version's answers" {
  (heap, stack, counter, scratch) = (0x1000_0000, 0x7fff_ff00_0000, 0x7000_0000_0000, 1 << 45)
  heap_pages = 1100
  var rng = random.new(1), pair = Pair.new(1 << 32)
  program = pair.create()
  pair.map(program, heap, heap_pages * page_size)
  pair.map(program, stack, 8 << 20)
  pair.map(program, counter, 1 << 20, :shared)
  pair.write(program, heap, noise(edit rng, heap_pages * page_size))
  pair.write(program, stack, noise(edit rng, 64 << 10))

  for _ in 0..20 {
    if pair.live.size > 5 { pair.destroy(pair.live[1]) }
    job = pair.fork(program)
    pair.map(job, scratch, 1 << 20)
    pair.write(job, scratch, noise(edit rng, 16 << 10))
    pages = List.filled_by(8, _ => heap + rng.below(heap_pages) * page_size)
    for _ in 0..150 {
      address = match rng.below(16) {
        0..=6 => stack + rng.below(16 << 10)
        7..=13 => pages[rng.below(8)] + rng.below(page_size)
        14 => heap + rng.below(heap_pages * page_size)
        else => scratch + rng.below(16 << 10)
      }

      if rng.below(3) == 0 { pair.write(job, address, noise(edit rng, 8)) }
      pair.read(job, address, 8)
    }

    pair.read(job, counter, 8)
    pair.write(job, counter, noise(edit rng, 8))
    pair.read(job, scratch, page_size)
    pair.unmap(job, scratch, 1 << 20)
  }

  pair.finish()
}
