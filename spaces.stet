// The live spaces, under handles that find nothing once their space has been destroyed.

// A slot is reused, but a serial number never is.
pub type Space { internal slot: Size, internal serial: Size }

pub Space is Equal

type Slot<T: Plain> { serial: Size, state: T }

pub type Spaces<T: Plain> {
  slots: List<Slot<T>?>,
  vacant: List<Size>,
  pub readonly next_serial: Size,
}
  // The vacant list has only empty slots, and has none of them twice.
  claim every slot in @vacant { slot < @slots.size and @slots[slot] is none }
  claim every i in 0..@vacant.size {
    every j in 0..i { @vacant[i] != @vacant[j] }
  }
  // No two spaces have the same serial number.
  claim every slot in @slots {
    if slot is some(used) { used.serial < @next_serial }
  }
  claim every i, first in @slots {
    every j, second in @slots {
      if first is some(a) and second is some(b) and a.serial == b.serial { i == j }
    }
  }

pub spec fn Spaces.has(self, space: Space) -> Bool { @get(space) is not none }

// The space that's in a slot.
pub spec fn Spaces.in_slot(self, slot: Int) -> Space? {
  if @slots.get(slot) is some(some(used)) { Space { slot, serial: used.serial } } else { none }
}

// Whether every space but this one is as it was, alive or not.
pub spec fn Spaces.differs_only_in(self, before: Spaces<T>, space: Space) -> Bool {
  every other: Space { other == space or identical(@get(other), before.get(other)) }
}

pub proof fn Spaces.are_distinct(self) {
  claim every a: Space {
    every b: Space {
      if @has(a) and @has(b) and (a.slot == b.slot or a.serial == b.serial) { a == b }
    }
  }
}

pub fn Spaces.new() -> Spaces<T> { Spaces { slots: [], vacant: [], next_serial: 0 } }

pub fn Spaces.add(edit self, state: T) -> Space {
  claim result.serial == old @next_serial and @next_serial == old @next_serial + 1
  claim every other: Space {
    if (old self).has(other) { other.slot != result.slot }
  }

  claim identical(@get(result), some(state)) and @differs_only_in(old self, result)

  space = Space { slot: @vacant.pop() else @slots.size, serial: @next_serial }
  @next_serial += 1
  if space.slot == @slots.size { @slots.push(none) }
  @slots[space.slot] = Slot { serial: space.serial, state }
  space
}

pub fn Spaces.get(self, space: Space) -> edit T? {
  edit slot = try (try @slots.get(space.slot))
  if slot.serial == space.serial { slot.state } else { none }
}

// The state of a space that the caller has already found to be alive.
pub inline fn Spaces.at(self, space: Space) -> edit T {
  @get(space) else panic("a space is checked before it's used")
}

pub fn Spaces.remove(edit self, space: Space) -> T? {
  claim identical(result, (old self).get(space)) and @next_serial == old @next_serial
  claim not @has(space) and @differs_only_in(old self, space)
  claim if result is none { identical(self, old self) }

  state = try @get(space)
  @slots[space.slot] = none
  @vacant.push(space.slot)
  state
}
