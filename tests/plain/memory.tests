// A plain version of the package, with no shortcuts. A table is an array of 512 entries, and every
// access walks from the root. The package has to give the same answers, down to the count of tables
// and the call that runs out of frames.

import cowspace { Copied, Fault, PageInfo, Rights, Sharing }
import ./frames { Entry, Frames }
import ./layout { Span, address_limit, page_size, span_at }
import ./needs
import ./protections { Protections, read_write }

data State { root: Entry, rights: protections.Entry, copied: Copied = Copied {} }

// A space is known by its position in the list, which is never reused.
pub type PlainMemory {
  frames: Frames = Frames.new(),
  protections: Protections = Protections.new(),
  spaces: List<State?> = [],
  max_frames: Int,
}

pub fn PlainMemory.new(max_frames: Int) -> PlainMemory { PlainMemory { max_frames } }

pub fn PlainMemory.frames_in_use(self) -> Int { @frames.in_use() + @protections.in_use() }

pub fn PlainMemory.create(edit self) {
  @spaces.push(State { root: :unmapped, rights: :same(read_write) })
}

pub fn PlainMemory.fork(edit self, parent: Int) fails Fault {
  State { root, rights, .. } = @spaces[parent] else fail :no_such_space
  @frames.retain(root)
  @protections.retain(rights)
  @spaces.push(State { root, rights })
}

pub fn PlainMemory.copied(self, space: Int) -> Copied fails Fault {
  @spaces[space]?.copied else fail :no_such_space
}

pub fn PlainMemory.destroy(edit self, space: Int) fails Fault {
  state = @spaces[space].take() else fail :no_such_space
  @frames.release(state.root)
  @frames.sweep()
  @protections.release(state.rights)
}

pub fn PlainMemory.map(
  edit self,
  space: Int,
  start: Int,
  size: Int,
  sharing: Sharing,
  rights: Rights,
) fails Fault {
  root = @spaces[space]?.root else fail :no_such_space
  span = region(start, size)
  if size == 0 { return }
  if @frames.find(root, span, is_mapped: true) is some(taken) { fail :already_mapped(taken) }
  @change(
    space,
    span,
    rights,
    (edit frames, edit copied) => frames.map(root, span, sharing, edit copied),
  )
}

pub fn PlainMemory.unmap(edit self, space: Int, start: Int, size: Int) fails Fault {
  root = @spaces[space]?.root else fail :no_such_space
  span = region(start, size)
  if size == 0 { return }
  @change(
    space,
    span,
    read_write,
    (edit frames, edit copied) => frames.unmap(root, span, edit copied),
  )
}

pub fn PlainMemory.protect(edit self, space: Int, start: Int, size: Int, rights: Rights)
    fails Fault {
  root = @spaces[space]?.root else fail :no_such_space
  span = region(start, size)
  if size == 0 { return }
  if @frames.find(root, span, is_mapped: false) is some(hole) { fail :unmapped(hole) }
  @change(space, span, rights, (edit _frames, edit _copied) => root)
}

pub fn PlainMemory.discard(edit self, space: Int, start: Int, size: Int) fails Fault {
  root = @spaces[space]?.root else fail :no_such_space
  span = region(start, size)
  if size == 0 { return }
  if @frames.find(root, span, is_mapped: false) is some(hole) { fail :unmapped(hole) }
  for piece in @frames.pieces(root, span) {
    if not piece.is_shared or piece.end is :zeros { continue }
    owners = @spaces.count(other => {
      other is some(state) and @frames.leaf(state.root, piece.start) == piece.end
    })

    if owners > 1 { fail :forbidden(piece.start) }
  }

  @change(space, span, none, (edit frames, edit copied) => frames.discard(root, span, edit copied))
}

// Gives a span any new rights, and the space the root that `new_root` makes. It's done to a copy,
// which is kept if it's within the limit once it has finished.
fn PlainMemory.change(
  edit self,
  space: Int,
  span: Span,
  new_rights: Rights?,
  new_root: fn(edit Frames, edit Copied) -> Entry,
) fails Fault {
  var after = copy self
  edit state = after.spaces[space] else fail :no_such_space
  state.root = new_root(edit after.frames, edit state.copied)
  if new_rights is some(rights) {
    state.rights = after.protections.set(state.rights, span, rights, edit state.copied)
  }

  if after.frames_in_use() > @max_frames { fail :out_of_frames }
  self = after
}

pub fn PlainMemory.query(self, space: Int, address: Int) -> PageInfo fails Fault {
  state = @spaces[space] else fail :no_such_space
  _ = @allowed_span(state, address, 1, _ => true)
  PageInfo {
    rights: @protections.at(state.rights, address),
    sharing: @frames.sharing(state.root, address),
  }
}

pub fn PlainMemory.read(self, space: Int, address: Int, edit out: [u8], is_fetch: Bool)
    fails Fault {
  state = @spaces[space] else fail :no_such_space
  if out.is_empty() { return }
  span = @allowed_span(state, address, out.size, rights => if is_fetch {
    rights.execute
  } else {
    rights.read
  })

  @frames.read(state.root, span, edit out)
}

pub fn PlainMemory.write(edit self, space: Int, address: Int, bytes: [u8]) fails Fault {
  var state = @spaces[space] else fail :no_such_space
  if bytes.is_empty() { return }
  span = @allowed_span(state, address, bytes.size, rights => rights.write)
  if @frames_in_use() + needs.to_write(@frames, state.root, span) > @max_frames {
    fail :out_of_frames
  }

  @frames.write(edit state.root, span, bytes, edit state.copied)
  @spaces[space] = state
}

// The addresses of an access, if each of its pages in turn is mapped and allows it.
fn PlainMemory.allowed_span(
  self,
  state: State,
  address: Int,
  size: Size,
  allows: fn(Rights) -> Bool,
) -> Span fails Fault {
  if not 0 <= address < address_limit { fail :unmapped(address) }
  inside = Span { start: address, end: min(address + size, address_limit) }
  for part in inside.parts(0) {
    if @frames.find(state.root, part, is_mapped: false) is some(hole) { fail :unmapped(hole) }
    if not allows(@protections.at(state.rights, part.start)) { fail :forbidden(part.start) }
  }

  if inside.size() < size { fail :unmapped(address_limit) }
  inside
}

fn region(start: Int, size: Int) -> Span fails Fault {
  span = span_at(start, size) else fail :out_of_range
  if start % page_size != 0 or size % page_size != 0 { fail :unaligned }
  span
}
