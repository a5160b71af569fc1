// The package as it was before it was tuned, less its shortcuts. A table is an array of 512
// entries, and every access walks from the root. The package has to give the same answers, down to
// the count of tables and the call that runs out of frames.

import cowspace { Copied, Fault, Sharing }
import ./frames { Entry, Frames }
import ./layout { Span, address_limit, page_size, span_at }
import ./needs

data State { root: Entry, copied: Copied = Copied {} }

// A space is known by its position in the list, which is never reused.
pub type PlainMemory { frames: Frames = Frames.new(), spaces: List<State?> = [], max_frames: Int }

pub fn PlainMemory.new(max_frames: Int) -> PlainMemory { PlainMemory { max_frames } }

pub fn PlainMemory.frames_in_use(self) -> Int { @frames.in_use() }

pub fn PlainMemory.create(edit self) { @spaces.push(State { root: :unmapped }) }

pub fn PlainMemory.fork(edit self, parent: Int) fails Fault {
  root = @spaces[parent]?.root else fail :no_such_space
  @frames.retain(root)
  @spaces.push(State { root })
}

pub fn PlainMemory.copied(self, space: Int) -> Copied fails Fault {
  @spaces[space]?.copied else fail :no_such_space
}

pub fn PlainMemory.destroy(edit self, space: Int) fails Fault {
  state = @spaces[space].take() else fail :no_such_space
  @frames.release(state.root)
}

pub fn PlainMemory.map(edit self, space: Int, start: Int, size: Int, sharing: Sharing) fails Fault {
  edit state = @spaces[space] else fail :no_such_space
  span = region(start, size)
  if size == 0 { return }
  if @frames.find(state.root, span, is_mapped: true) is some(taken) { fail :already_mapped(taken) }
  check_room(@frames, @max_frames, needs.to_map(@frames, state.root, span))
  state.root = @frames.map(state.root, span, sharing, edit state.copied)
}

pub fn PlainMemory.unmap(edit self, space: Int, start: Int, size: Int) fails Fault {
  edit state = @spaces[space] else fail :no_such_space
  span = region(start, size)
  if size == 0 { return }

  // It's done to a copy, which is kept if it's within the limit once it has finished.
  var frames = copy @frames, copied = state.copied
  root = frames.unmap(state.root, span, edit copied)
  if frames.in_use() > @max_frames { fail :out_of_frames }
  state = State { root, copied }
  @frames = frames
}

pub fn PlainMemory.read(self, space: Int, address: Int, edit out: [u8]) fails Fault {
  root = @spaces[space]?.root else fail :no_such_space
  if out.is_empty() { return }
  @frames.read(root, mapped_span(@frames, root, address, out.size), edit out)
}

pub fn PlainMemory.write(edit self, space: Int, address: Int, bytes: [u8]) fails Fault {
  edit state = @spaces[space] else fail :no_such_space
  if bytes.is_empty() { return }
  span = mapped_span(@frames, state.root, address, bytes.size)
  check_room(@frames, @max_frames, needs.to_write(@frames, state.root, span))
  @frames.write(edit state.root, span, bytes, edit state.copied)
}

fn check_room(frames: Frames, max_frames: Int, needed: Int) fails Fault {
  if frames.in_use() + needed > max_frames { fail :out_of_frames }
}

fn region(start: Int, size: Int) -> Span fails Fault {
  span = span_at(start, size) else fail :out_of_range
  if start % page_size != 0 or size % page_size != 0 { fail :unaligned }
  span
}

// The addresses of an access, if every one of them is mapped.
fn mapped_span(frames: Frames, root: Entry, address: Int, size: Size) -> Span fails Fault {
  if not 0 <= address < address_limit { fail :unmapped(address) }
  inside = Span { start: address, end: min(address + size, address_limit) }
  if frames.find(root, inside, is_mapped: false) is some(hole) { fail :unmapped(hole) }
  if inside.size() < size { fail :unmapped(address_limit) }
  inside
}
