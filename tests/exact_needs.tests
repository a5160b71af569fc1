// That a call asks for just the frames that it adds.

import cowspace { Fault, Memory, Sharing, Space, page_size }
import random
import ./choices { any_rights }
import ./helpers { fault_of, read_write }

// Makes a call in a memory that has no limit, which shows how many frames it leaves in use. Its
// twin has to refuse the call with one frame too few, and allow it with just enough.
fn expect_exact_need(edit roomy: Memory, edit tight: Memory, call: fn(edit Memory) fails Fault) {
  before = roomy.frames_in_use()
  fault = fault_of(() => call(edit roomy))
  after = roomy.frames_in_use()
  if after > before {
    cowspace.set_max_frames(edit tight, after - 1)
    expect fault_of(() => call(edit tight)) == :out_of_frames
  }

  cowspace.set_max_frames(edit tight, max(before, after))
  expect fault_of(() => call(edit tight)) == fault
}

// The landmarks are all at the edges of tables. These places are at the edges of the nodes inside a
// table too, and a write may cover many pages.
test "a call is refused just if it wouldn't fit, wherever its edges are" (seed: u64) {
  (names_rights, discards) = (each(false, true), each(false, true))
  var rng = random.new(seed), roomy = Memory.new(), tight = Memory.new()
  max_bits = 1 + rng.below(34)
  places = List.filled_by(6, _ => (rng.below(8) << rng.below(max_bits)) + [0, 0, 1][rng.below(3)])

  // The twins make the same calls, so they give the same handles.
  var live: List<Space> = [roomy.create()]
  expect tight.create() == live[0]
  for _ in 0..100 {
    who = rng.below(live.size)
    space = live[who]
    (a, b) = (places[rng.below(6)] * page_size, places[rng.below(6)] * page_size)
    (start, size) = (min(a, b), (a - b).abs())
    rights = if names_rights { any_rights(edit rng) } else { read_write }
    cut = if rng.below(2) == 0 { size } else { page_size << rng.below(10) }
    match rng.below(if names_rights { 15 } else { 12 }) {
      _ if discards and rng.below(4) == 0 => expect_exact_need(
        edit roomy,
        edit tight,
        (edit memory) => memory.discard(space, start, cut),
      )
      0 | 1 => {
        live.push(roomy.fork(space))
        expect tight.fork(space) == live.last()
      }
      2 if live.size > 1 => {
        roomy.destroy(space)
        tight.destroy(live.remove(who))
      }
      2..=5 => {
        sharing: Sharing = if rng.below(2) == 0 { :shared } else { :private }
        expect_exact_need(
          edit roomy,
          edit tight,
          (edit memory) => memory.map(space, start, size, sharing, rights),
        )
      }
      6 | 7 => {
        expect_exact_need(edit roomy, edit tight, (edit memory) => memory.unmap(space, start, cut))
      }
      12..=14 => expect_exact_need(
        edit roomy,
        edit tight,
        (edit memory) => memory.protect(space, start, cut, rights),
      )
      else => {
        bytes = List.filled(1 + rng.below(page_size << rng.below(6)), u8(1))
        address = a - rng.below(2) * rng.below(bytes.size)
        expect_exact_need(
          edit roomy,
          edit tight,
          (edit memory) => memory.write(space, address, bytes),
        )
      }
    }

    expect tight.frames_in_use() == roomy.frames_in_use()
    if live.has(space) { expect tight.copied(space) == roomy.copied(space) }
  }
}
