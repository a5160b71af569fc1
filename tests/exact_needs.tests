// That a call asks for just the frames that it adds.

import cowspace { Fault, Memory, Space, page_size }
import random
import ./choices { Shape, any_of, any_range, any_rights, any_sharing, weighted }
import ./helpers { fault_of, read_write }

// Two memories that get the same calls, and so give the same handles. Only `tight` has a limit.
type Twins { roomy: Memory = Memory.new(), tight: Memory = Memory.new() }

// The roomy twin shows how many frames a call leaves in use. The tight one has to refuse the call
// with one frame too few, and allow it with just enough.
fn Twins.expect_exact_need(edit self, call: fn(edit Memory) fails Fault) {
  before = @roomy.frames_in_use()
  fault = fault_of(() => call(edit @roomy))
  after = @roomy.frames_in_use()
  if after > before {
    cowspace.set_max_frames(edit @tight, after - 1)
    expect fault_of(() => call(edit @tight)) == :out_of_frames
  }

  cowspace.set_max_frames(edit @tight, max(before, after))
  expect fault_of(() => call(edit @tight)) == fault
}

type Call = fork | destroy | map | unmap | write | protect | discard

// The landmarks of histories.tests are all at the edges of tables. These places are at the edges of
// the nodes inside a table too, and a write may cover many pages.
test "a call is refused just if it wouldn't fit, wherever its edges are" (seed: u64) {
  (names_rights, discards) = (each(false, true), each(false, true))
  calls: List<(Call, Int)> = [
    (:fork, 2),
    (:destroy, 1),
    (:map, 3),
    (:unmap, 2),
    (:write, 4),
    (:protect, if names_rights { 3 } else { 0 }),
    (:discard, if discards { 5 } else { 0 }),
  ]

  var rng = random.new(seed), twins = Twins {}
  max_bits = 1 + rng.below(34)
  places = List.filled_by(6, _ => {
    ((rng.below(8) << rng.below(max_bits)) + any_of(edit rng, [0, 0, 1])) * page_size
  })

  var live: List<Space> = [twins.roomy.create()]
  expect twins.tight.create() == live[0]
  for _ in 0..110 {
    who = rng.below(live.size)
    space = live[who]
    (a, b) = (any_of(edit rng, places), any_of(edit rng, places))
    call = weighted(edit rng, calls)
    shape: Shape = if call == :map or rng.below(2) == 0 { :between_places } else { :some_pages }
    (start, size) = any_range(edit rng, shape, min(a, b), max(a, b))
    rights = if names_rights { any_rights(edit rng) } else { read_write }
    match call {
      :fork => {
        live.push(twins.roomy.fork(space))
        expect twins.tight.fork(space) == live.last()
      }
      :destroy => if live.size > 1 {
        twins.roomy.destroy(space)
        twins.tight.destroy(live.remove(who))
      }
      :map => {
        sharing = any_sharing(edit rng)
        twins.expect_exact_need((edit memory) => memory.map(space, start, size, sharing, rights))
      }
      :unmap => twins.expect_exact_need((edit memory) => memory.unmap(space, start, size))
      :protect =>
        twins.expect_exact_need((edit memory) => memory.protect(space, start, size, rights))
      :discard => twins.expect_exact_need((edit memory) => memory.discard(space, start, size))
      :write => {
        bytes = List.filled(1 + rng.below(page_size << rng.below(6)), u8(1))
        address = a - rng.below(2) * rng.below(bytes.size)
        twins.expect_exact_need((edit memory) => memory.write(space, address, bytes))
      }
    }

    expect twins.tight.frames_in_use() == twins.roomy.frames_in_use()
    if live.has(space) {
      expect twins.tight.copied(space) == twins.roomy.copied(space)
    }
  }
}
