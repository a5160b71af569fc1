// The live spaces, under handles that find nothing once their space has been destroyed.

// A slot is reused, but a serial number never is.
pub type Space { internal slot: Size, internal serial: Size }

pub Space is Equal

type Slot<T: Plain> { serial: Size, state: T }

pub type Spaces<T: Plain> { slots: List<Slot<T>?>, vacant: List<Size>, next_serial: Size }

pub fn Spaces.new() -> Spaces<T> { Spaces { slots: [], vacant: [], next_serial: 0 } }

pub fn Spaces.add(edit self, state: T) -> Space {
  space = Space { slot: @vacant.pop() else @slots.size, serial: @next_serial }
  @next_serial += 1
  if space.slot == @slots.size { @slots.push(none) }
  @slots[space.slot] = Slot { serial: space.serial, state }
  space
}

pub fn Spaces.get(self, space: Space) -> edit T? {
  edit slot = try (try @slots.get(space.slot))
  if slot.serial == space.serial { slot.state } else { none }
}

pub fn Spaces.remove(edit self, space: Space) -> T? {
  state = try @get(space)
  @slots[space.slot] = none
  @vacant.push(space.slot)
  state
}
