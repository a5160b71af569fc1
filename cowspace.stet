// Simulated address spaces that fork cheaply, by sharing pages and page tables until somebody
// writes through them.
//
// A Memory holds the frames, and any number of spaces. A call that fails changes nothing.

pub module

part rules, proofs/memory

import cost
import ./frames/entries { Entry, child_entry }
import ./frames/frames { Found, Frames, Walk, most_for_a_page, most_for_a_region }
import ./frames/graph { Graph }
import ./frames/layout {
  Address, Level, Span, Spot, coverage, directory_level, is_in_one_page, root_level, span_at, spot,
}
import ./frames/needs
import ./frames/sights { Probe, Sight, is_common, sight }
import ./frames/tlb { Access, Epoch, Query, Tlb }
import ./spaces { Spaces }
import ./words { WordSize }

// The size of a page, and of the frame that holds a page or a table.
pub const page_size = layout.page_size

// Addresses run from 0 up to, but not including, this one, which is 2^48.
pub const address_limit = layout.address_limit

// A Memory holds at most 16 TiB.
pub type FrameCount = Int where 0 <= it <= 1 << 32

// Names a space. It's a small value that can be copied, and belongs to the Memory that made it.
pub type Space = spaces.Space

// After a fork, each space has its own version of a `:private` region, and a `:shared` region is
// common to both.
pub type Sharing = frames.Sharing

// How many `pages` and `tables` a space has copied. `bytes()` gives their total size.
pub type Copied = frames.Copied

pub type Fault =
  | no_such_space
  | unmapped(Int)        // This is the first address of the access that isn't mapped.
  | already_mapped(Int)  // This is the first address of the region that's taken.
  | unaligned
  | out_of_range
  | out_of_frames

Fault is Shown {
  fn text(self) -> Text {
    match self {
      :no_such_space => "the space doesn't exist"
      :unmapped(address) => "address {address_text(address)} isn't mapped"
      :already_mapped(address) => "address {address_text(address)} is already mapped"
      :unaligned => "a region's start and size must be multiples of {page_size}"
      :out_of_range => "a region must lie between 0 and {address_text(address_limit)}"
      :out_of_frames => "that would take more frames than the memory's max_frames"
    }
  }
}

// A negative address is shown by its 64 bits, as the guest's register would hold it.
fn address_text(address: Int) -> Text { "0x{u64.wrap(address).hex(1)}" }

// A space's tree is numbered by its slot. `tlb_epoch` is when the space was last admitted to the
// TLB.
type SpaceState { tlb_epoch: Epoch? = none, copied: Copied = Copied {} }

// Only a space's own calls can make its lines in the TLB wrong: a write that copies, a fork, a map,
// an unmap or its end. Whatever its relatives do, its pages stay where they are, and those it owns
// alone stay so.
pub unique type Memory {
  frames: Frames = Frames.new(),
  spaces: Spaces<SpaceState> = Spaces.new(),
  max_frames: FrameCount,
  tlb: Tlb = Tlb.new(),
}
  // Each count is the number of real owners, and each run names the pages that are below it.
  claim @frames.is_at_rest()
  claim every tree: Int { @spaces.in_slot(tree) is not none or @frames.is_empty(tree) }
  claim admits_only_the_living(@tlb, @spaces)
  claim remembers_rightly(@tlb, @frames.graph)
  claim @frames.frame_count() <= @max_frames
  // A space that has been destroyed never comes back, even when its slot is reused.
  claim every pub method {
    every ended: Space {
      if (old self).has_ended(ended) { @has_ended(ended) }
    }
  }

// Frames are taken from the host as they're needed. A call that would put more than max_frames in
// use fails with :out_of_frames.
pub fn Memory.new(max_frames: FrameCount = 1 << 32) -> Memory {
  claim result.frames_in_use() == 0 and result.max_frames == max_frames

  Memory { max_frames }
}

// The number of frames that hold a page or a table, in all the spaces together.
pub fn Memory.frames_in_use(self) -> Int {
  claim result == @frames.frame_count() and result <= @max_frames

  @frames.in_use()
}

// Makes a space with nothing mapped.
pub fn Memory.create(edit self) -> Space {
  claim @has_added(old self, result) and @differs_only_in(old self, result, 0, 0)
  claim @frames_in_use() == (old self).frames_in_use()

  space = @spaces.add(SpaceState {})
  @frames.add_tree(space.slot)
  prove (old @spaces).in_slot(space.slot) is none
  prove every address: Address { sight(@frames.graph, probe_at(space, address)) == sights.gap } by {
    sights.empty_tree_is_all_gaps(@frames.graph, probe_at(space, address))
  }

  space
}

inline fn Memory.root(self, space: Space) -> Entry fails Fault {
  if @spaces.get(space) is none { fail :no_such_space }
  @frames.roots[space.slot]
}

// Makes a space with the same regions and bytes as its parent. It takes no frame and copies
// nothing, whatever the parent's size. Either space may outlive the other.
pub fn Memory.fork(edit self, parent: Space) -> Space fails Fault {
  claim if fails { identical(self, old self) }
  claim fails == ((old @spaces).get(parent) is none)
  claim @frames_in_use() == (old self).frames_in_use()
  claim if succeeds {
    @frames.roots.get(result.slot) == (old @frames).roots.get(parent.slot)
  }

  claim if succeeds { @has_added(old self, result) }

  // The child starts with its parent's bytes, and no other space changes.
  claim if succeeds {
    every address: Address { @has_as(result, address, old self, parent) }
  }

  claim if succeeds { @differs_only_in(old self, result, 0, address_limit) }

  // This is the cost of clearing the TLB when its epochs run out. Nothing else takes a step.
  claim cost.steps() <= 2304

  state = @spaces.get(parent) else fail :no_such_space
  @tlb.forget_since(state.tlb_epoch)  // The parent may no longer write its pages in place.
  child = @create()
  @frames.share_tree(parent.slot, child.slot)
  proof fork_keeps_lines(@tlb, (old @frames).graph, @frames.graph, parent, child)
  child
}

// What a space has copied since it was created or forked. A page's first frame isn't a copy.
pub fn Memory.copied(self, space: Space) -> Copied fails Fault {
  claim if @spaces.has(space) {
    succeeds and result == @copies(space)
  } else {
    fails :no_such_space
  }

  @spaces.get(space)?.copied else fail :no_such_space
}

// Ends a space, and returns each frame that no other space uses.
pub fn Memory.destroy(edit self, space: Space) fails Fault {
  claim if fails { identical(self, old self) }
  claim fails == not (old @spaces).has(space)
  claim if succeeds {
    @has_ended(space) and @spaces.differs_only_in(old @spaces, space)
  }

  claim @differs_only_in(old self, space, 0, address_limit)

  // Destroying every space returns every frame.
  claim if succeeds and every other: Space { not @spaces.has(other) } { @frames_in_use() == 0 } by {
    @is_empty_without_spaces()
  }

  state = @spaces.remove(space) else fail :no_such_space
  @tlb.forget_since(state.tlb_epoch)
  @frames.clear_tree(space.slot)
  proof others_keep_their_lines(@tlb, (old @frames).graph, @frames.graph, sights.top(space.slot))
}

// Maps a region of whole pages, which read as zeros. A page takes no frame until it's written.
pub fn Memory.map(edit self, space: Space, start: Int, size: Int, sharing: Sharing = :private)
    fails Fault {
  claim if fails { identical(self, old self) }
  claim if fails fault { @may_refuse_region(space, start, size, fault) }
  claim @has_spaces_of(old self, space) and @differs_only_in(old self, space, start, size)
  claim every address: Address {
    if succeeds and start <= address < start + size {
      (old self).byte(space, address) is none
        and @byte(space, address) == 0
        and @is_shared(space, address) == (sharing == :shared)
    }
  }

  root = @root(space)
  span = region(start, size)
  if size == 0 { return }
  proof @frames.root_is_entry_for(space.slot, span)
  if @frames.find(root, span, is_mapped: true) is some(taken) { fail :already_mapped(taken) }
  if @lacks(most_for_a_region) and @lacks(needs.to_map(@frames, root, span)) { fail :out_of_frames }

  edit state = @spaces.get(space) else fail :no_such_space
  @frames.map(
    :root(space.slot),
    span,
    sharing,
    edit state.copied,
    proof_only(probe_at(space, start).at(root_level)),
  )
  check_limit(@frames, @max_frames)

  // The span's directories may have been replaced. Unless it's huge, it has at most two.
  if size > coverage(directory_level) {
    @tlb.forget_since(state.tlb_epoch)
    proof others_keep_their_lines(
      @tlb,
      (old @frames).graph,
      @frames.graph,
      probe_at(space, start).at(root_level),
    )
  } else {
    @tlb.forget_directory(space, span.start)
    @tlb.forget_directory(space, span.end - 1)
    proof map_keeps_lines(@tlb, old @spaces, old @frames, @frames, space, span, sharing)
  }
}

// Unmaps a range of whole pages from this space alone, and returns each frame that no other space
// uses. The range may have gaps, several regions or part of one. Cutting a region or a table that a
// relative has takes a few frames first, so this too can fail with :out_of_frames.
pub fn Memory.unmap(edit self, space: Space, start: Int, size: Int) fails Fault {
  claim if fails { identical(self, old self) }
  claim if fails fault {
    @may_refuse_region(space, start, size, fault) and fault is not :already_mapped(_)
  }

  claim @has_spaces_of(old self, space) and @differs_only_in(old self, space, start, size)
  claim every address: Address {
    if succeeds and start <= address < start + size { @byte(space, address) is none }
  }

  root = @root(space)
  span = region(start, size)
  if size == 0 { return }
  if @lacks(most_for_a_region) and @lacks(needs.to_unmap(@frames, root, span)) {
    fail :out_of_frames
  }

  edit state = @spaces.get(space) else fail :no_such_space
  @frames.unmap(
    :root(space.slot),
    span,
    edit state.copied,
    proof_only(probe_at(space, start).at(root_level)),
  )
  check_limit(@frames, @max_frames)
  @tlb.forget_since(state.tlb_epoch)
  proof others_keep_their_lines(
    @tlb,
    (old @frames).graph,
    @frames.graph,
    probe_at(space, start).at(root_level),
  )
}

// Fills `out` with the bytes that start at an address.
pub fn Memory.read(self, space: Space, address: Int, edit out: [u8]) fails Fault {
  claim if fails fault { @may_refuse(space, address, out.size, fault) }
  claim if succeeds { @may_read(space, address, out) }

  if @spot(space, address, out.size, :reading) is some(known) {
    return out.copy_from(@bytes_at(space, address, known, out.size))
  }

  if @spaces.get(space) is none { fail :no_such_space }
  if out.is_empty() { return }
  if not is_in_one_page(address, out.size) {
    return @frames.read(space.slot, @mapped_span(space, address, out.size), edit out)
  }

  leaf = @walk(space, address).end
  @frames.read_leaf(leaf, address, edit out, proof_only(probe_at(space, address)))
}

// Follows an address to a page or to zeros, from its directory if that's remembered. The Walk only
// has a directory if it wasn't.
inline fn Memory.walk(self, space: Space, address: Int) -> Walk fails Fault {
  claim if fails fault { @may_refuse(space, address, 1, fault) }
  claim if succeeds {
    @spaces.has(space)
      and 0 <= address < address_limit
      and @frames.is_right(result, probe_at(space, address))
      and result.end != entries.unmapped
  }

  if @spaces.get(space) is none { fail :no_such_space }
  if not 0 <= address < address_limit { fail :unmapped(address) }
  walk = match @directory(space, address, :reading) {
    some(directory) =>
      @frames.walk_from_directory(directory, address, proof_only(probe_at(space, address)))
    none => @frames.walk(space.slot, address)
  }

  if walk.end == entries.unmapped { fail :unmapped(address) }
  walk
}

// Where an access is, if it's all in one page and that's remembered.
inline fn Memory.spot(self, space: Space, address: Int, size: Size, access: Access) -> Spot? {
  claim if result is some(known) { @is_at(space, address, size, access, known) }

  proof @answer_is_right(Query { space, address, level: 0, access })
  proof @admitted_has_not_ended(space)
  @tlb.spot(space, address, size, access)
}

// The first two parameters are only for the claim.
inline fn Memory.bytes_at(self, space: Space, address: Int, known: Spot, size: Size) -> [u8] {
  proved require @is_at(space, address, size, :reading, known)
  claim result.size == size and @may_read(space, address, result)

  bytes = @frames.bytes(known, size)
  proof if @spaces.has(space) and size > 0 { @frames.leaf_holds(probe_at(space, address), bytes) }
  bytes
}

// An address's directory, if it's remembered.
inline fn Memory.directory(self, space: Space, address: Int, access: Access) -> Int? {
  claim if result is some(directory) {
    @has_line(Query { space, address, level: directory_level, access }, directory)
  }

  proof @answer_is_right(Query { space, address, level: directory_level, access })
  @tlb.directory(space, address, access)
}

// Writes all of the bytes, or else none of them. They may cross pages and regions.
pub fn Memory.write(edit self, space: Space, address: Int, bytes: [u8]) fails Fault {
  claim if fails { identical(self, old self) }
  claim if fails fault { @may_refuse_write(space, address, bytes.size, fault) }

  claim if succeeds { @has_written(old self, space, address, bytes) }

  if @spot(space, address, bytes.size, :writing) is some(known) {
    @frames.write(known, bytes)
    proof @remembered_page_is_written(old self, space, address, known, bytes)
    return
  }

  if bytes.is_empty() {
    if @spaces.get(space) is none { fail :no_such_space }
  } else if is_in_one_page(address, bytes.size) {
    @write_in_page(space, address, bytes)
  } else {
    @write_across_pages(space, address, bytes)
  }

  proof @write_is_finished(old self, space, address, bytes)
}

inline fn Memory.write_in_page(edit self, space: Space, address: Int, bytes: [u8]) fails Fault {
  proved require bytes.size > 0, is_in_one_page(address, bytes.size)
  claim if fails { identical(self, old self) }
  claim if fails fault { @may_refuse_write(space, address, 1, fault) }

  claim if succeeds {
    @is_writing(old self, space, address, bytes, address + bytes.size)
  }

  page = @own_page(space, address)
  spec ready = self
  @frames.write(spot(page, address), bytes)
  proof @readied_page_is_written(old self, ready, space, address, page, bytes)
}

inline fn Memory.write_across_pages(edit self, space: Space, address: Int, bytes: [u8])
    fails Fault {
  proved require not is_in_one_page(address, bytes.size)
  claim if fails { identical(self, old self) }
  claim if fails fault { @may_refuse_write(space, address, bytes.size, fault) }

  claim if succeeds {
    @is_writing(old self, space, address, bytes, address + bytes.size)
  }

  if @spaces.get(space) is none { fail :no_such_space }
  span = @mapped_span(space, address, bytes.size)
  most = most_for_a_page * (span.size() / page_size + 2)
  if @lacks(most) and @lacks(needs.to_write(@frames, space.slot, span)) { fail :out_of_frames }
  for part in span.parts(0) {
    invariant _rest.is_inside(span, 0)
      and @is_writing(old self, space, address, bytes, _rest.rest.start)

    spec before = self
    piece = bytes[part.start - address..part.end - address]
    @write_in_page(space, part.start, piece) catch _ {
      panic("a span is checked before it's written")
    }

    proof @write_gets_longer(old self, before, space, address, bytes, part)
  }
}

// Returns the page at an address, once it can be written in place.
fn Memory.own_page(edit self, space: Space, address: Int) -> Int fails Fault {
  claim if fails fault { @may_refuse_write(space, address, 1, fault) }

  claim if fails {
    identical(self, old self)
  } else {
    @has_readied(old self, space, address, result)
  }

  if not @lacks(most_for_a_page)
      and @directory(space, address, :writing) is some(directory)
      and @frames.private_page(directory, address, proof_only(@probe_for(space, address)))
        is some(found) {
    proof @frames.seen_is_in_use(@probe_for(space, address))
    proof entries.child_is_plain(found.page, 0)
    return @own_private_page(space, directory, address, child_entry(found.page))
  }

  walk = @walk(space, address)
  spec probe = probe_at(space, address)
  proof entries.decode(walk.end, 0)
  if @lacks(most_for_a_page) and @lacks(needs.to_write_page(@frames, space.slot, address)) {
    proof if @is_last_owner(space, address) {
      @last_owner_may_write(space, address)
      sights.writable_page_lacks_nothing(@frames.graph, probe.at(root_level))
    }

    fail :out_of_frames
  }

  @admit(space)
  if walk.last_cell is some((cell, level)) {
    if walk.directory is some(found) {
      remember_directory(edit @tlb, @frames.graph, space, address, found, :reading)
    }

    proof @frames.holder_is_found(probe.at(level), :cell(cell))
    proof sights.lack_is_foreseen(@frames.graph, probe.at(root_level), level)
    return @own_shared_page(space, cell, level, address, walk.end)
  }

  proof sights.lack_is_foreseen(@frames.graph, probe.at(root_level), directory_level - 1)
  proof sights.lack_is_foreseen(@frames.graph, probe.at(root_level), root_level)
  if @directory(space, address, :writing) is some(owned) {
    return @own_private_page(space, owned, address, walk.end)
  }

  directory = @own_directory(space, address)
  spec opened = @frames
  page = @own_private_page(space, directory, address, walk.end)
  proof @frames.way_leads_to_page(
    old @frames,
    opened,
    probe.at(root_level),
    directory_level,
    directory,
    page,
  )
  page
}

inline fn Memory.admit(edit self, space: Space) {
  claim @tlb.admitted.get(space.serial) == space
  claim identical(@frames, old @frames) and @has_spaces_of(old self, space)
  claim @copies(space) == (old self).copies(space)

  edit state = @spaces.get(space) else panic("a space is checked before it's admitted")
  state.tlb_epoch = @tlb.admit(space)
}

inline fn Memory.own_shared_page(
  edit self,
  space: Space,
  cell: Int,
  level: Level,
  address: Address,
  leaf: Entry,
) -> Int {
  spec probe = probe_at(space, address)
  proved require @tlb.admitted.get(space.serial) == space,
    @frames.is_leaf(probe, leaf),
    leaf != entries.unmapped
  proved require sights.passes(@frames.graph, probe.at(level), :cell(cell))
  proved require @has_room_below(probe.at(level))
  claim @has_readied(old self, space, address, result)

  proof @frames.holder_is_found(probe.at(level), :cell(cell))
  edit state = @spaces.get(space) else panic("a space that's admitted is alive")
  page = @frames.own_shared_page(cell, level, address, leaf, edit state.copied, proof_only(probe))
  proof new_page_keeps_lines(@tlb, old @spaces, old @frames, @frames, space, probe.at(level), page)
  remember_page(edit @tlb, @frames.graph, space, address, page, :writing)
  page
}

inline fn Memory.own_directory(edit self, space: Space, address: Address) -> Int {
  spec probe = probe_at(space, address)
  proved require @tlb.admitted.get(space.serial) == space, @has_room_below(probe.at(root_level))
  claim @has_line(Query { space, address, level: directory_level, access: :writing }, result)
  claim @frames.has_opened_way(old @frames, probe.at(root_level), directory_level, result)
  claim @has_spaces_of(old self, space) and @copies(space).pages == (old self).copies(space).pages
  claim if sights.is_sole((old @frames).graph, probe) {
    @frames.took_nothing(old @frames) and @copies(space) == (old self).copies(space)
  }

  edit state = @spaces.get(space) else panic("a space that's admitted is alive")
  directory = @frames.own_directory(space.slot, address, edit state.copied)
  proof new_directory_keeps_lines(
    @tlb,
    old @spaces,
    old @frames,
    @frames,
    space,
    address,
    directory,
  )
  remember_directory(edit @tlb, @frames.graph, space, address, directory, :writing)
  directory
}

fn Memory.own_private_page(
  edit self,
  space: Space,
  directory: Int,
  address: Int,
  leaf: Entry,
) -> Int {
  proved require @has_line(
    Query { space, address, level: directory_level, access: :writing },
    directory,
  )
  proved require @frames.is_leaf(@probe_for(space, address), leaf)
  proved require not sight(@frames.graph, @probe_for(space, address)).is_shared
  proved require @has_room_below(probe_at(space, address).at(directory_level - 1))
  claim @has_readied(old self, space, address, result)
  claim @frames.has_readied(old @frames, probe_at(space, address).at(directory_level - 1), result)

  edit state = @spaces.get(space) else panic("a space with a directory is alive")
  probe: ProofOnly<Probe> = proof_only(probe_at(space, address))
  proof @frames.directory_is_no_run(probe, directory)
  page = @frames.own_page_below(directory, directory_level, address, leaf, edit state.copied, probe)
  proof new_page_keeps_lines(
    @tlb,
    old @spaces,
    old @frames,
    @frames,
    space,
    probe.at(directory_level - 1),
    page,
  )
  remember_page(edit @tlb, @frames.graph, space, address, page, :writing)
  page
}

// These two put a line in the TLB, in place of the only one that may be wrong.
inline fn remember_page(
  edit lines: Tlb,
  picture: ProofOnly<Graph>,
  space: Space,
  address: Int,
  page: Int,
  access: Access,
) {
  spec asked = Query { space, address, level: 0, access }
  proved require may_remember(lines, picture, asked, page)
  claim has_remembered(old lines, lines, picture)

  lines.put_page(space, address, page, access)
  proof learning_keeps_lines(old lines, lines, picture, asked, page)
}

inline fn remember_directory(
  edit lines: Tlb,
  picture: ProofOnly<Graph>,
  space: Space,
  address: Int,
  node: Int,
  access: Access,
) {
  spec asked = Query { space, address, level: directory_level, access }
  proved require may_remember(lines, picture, asked, node),
    lines.admitted.get(space.serial) == space
  claim has_remembered(old lines, lines, picture)

  lines.put_directory(space, address, node, access)
  proof learning_keeps_lines(old lines, lines, picture, asked, node)
}

// The loads and stores are little-endian, and an address needn't be aligned. A load edits the
// Memory only to remember where its page is.
pub inline fn Memory.load8(edit self, space: Space, address: Int) -> u8 fails Fault {
  claim @has_only_remembered(old self, space)
  claim if fails fault { @may_refuse(space, address, 1, fault) }
  claim if succeeds { @may_read(space, address, [result]) }

  u8(@load(space, address, 1))
}

pub inline fn Memory.load16(edit self, space: Space, address: Int) -> u16 fails Fault {
  claim @has_only_remembered(old self, space)
  claim if fails fault { @may_refuse(space, address, 2, fault) }
  claim if succeeds { @may_read(space, address, result.le_bytes()) }

  u16(@load(space, address, 2))
}

pub inline fn Memory.load32(edit self, space: Space, address: Int) -> u32 fails Fault {
  claim @has_only_remembered(old self, space)
  claim if fails fault { @may_refuse(space, address, 4, fault) }
  claim if succeeds { @may_read(space, address, result.le_bytes()) }

  u32(@load(space, address, 4))
}

pub inline fn Memory.load64(edit self, space: Space, address: Int) -> u64 fails Fault {
  claim @has_only_remembered(old self, space)
  claim if fails fault { @may_refuse(space, address, 8, fault) }
  claim if succeeds { @may_read(space, address, result.le_bytes()) }

  @load(space, address, 8)
}

pub inline fn Memory.store8(edit self, space: Space, address: Int, value: u8) fails Fault {
  claim if fails { identical(self, old self) }
  claim if fails fault { @may_refuse_write(space, address, 1, fault) }

  claim if succeeds { @has_written(old self, space, address, [value]) }

  @store(space, address, 1, value)
}

pub inline fn Memory.store16(edit self, space: Space, address: Int, value: u16) fails Fault {
  claim if fails { identical(self, old self) }
  claim if fails fault { @may_refuse_write(space, address, 2, fault) }

  claim if succeeds { @has_written(old self, space, address, value.le_bytes()) }

  @store(space, address, 2, value)
}

pub inline fn Memory.store32(edit self, space: Space, address: Int, value: u32) fails Fault {
  claim if fails { identical(self, old self) }
  claim if fails fault { @may_refuse_write(space, address, 4, fault) }

  claim if succeeds { @has_written(old self, space, address, value.le_bytes()) }

  @store(space, address, 4, value)
}

pub inline fn Memory.store64(edit self, space: Space, address: Int, value: u64) fails Fault {
  claim if fails { identical(self, old self) }
  claim if fails fault { @may_refuse_write(space, address, 8, fault) }

  claim if succeeds { @has_written(old self, space, address, value.le_bytes()) }

  @store(space, address, 8, value)
}

// A scattered load waits for main memory, and the processor runs ahead of it only so far. So the
// two common paths are inline and short, and the rest is a function of its own.
inline fn Memory.load(edit self, space: Space, address: Int, size: WordSize) -> u64 fails Fault {
  claim @has_only_remembered(old self, space)
  claim if fails fault { @may_refuse(space, address, size, fault) }
  claim if succeeds { @may_read(space, address, result.le_bytes()[..size]) }

  known = @spot(space, address, size, :reading)
    else @spot_by_directory(space, address, size)
    else return @load_slowly(space, address, size)
  words.load(@bytes_at(space, address, known, size))
}

inline fn Memory.spot_by_directory(edit self, space: Space, address: Int, size: WordSize) -> Spot? {
  claim @has_only_remembered(old self, space)
  claim if result is some(known) { @is_at(space, address, size, :reading, known) }

  proof @admitted_has_not_ended(space)
  @frames.prefetch(@tlb.guess(address))
  if not is_in_one_page(address, size) { return none }
  directory = try @directory(space, address, :reading)
  Found { page, is_in_long_run } =
    try @frames.private_page(directory, address, proof_only(@probe_for(space, address)))
  if is_in_long_run { @tlb.guess_like(address, page) }
  remember_page(edit @tlb, @frames.graph, space, address, page, :reading)
  spot(page, address)
}

fn Memory.load_slowly(edit self, space: Space, address: Int, size: WordSize) -> u64 fails Fault {
  claim @has_only_remembered(old self, space)
  claim if fails fault { @may_refuse(space, address, size, fault) }
  claim if succeeds { @may_read(space, address, result.le_bytes()[..size]) }

  if not is_in_one_page(address, size) {
    var bytes = [u8(0); 8]
    @read(space, address, edit bytes[..size])
    return bytes.load_le64(0)
  }

  walk = @walk(space, address)
  edit state = @spaces.get(space) else fail :no_such_space
  state.tlb_epoch = @tlb.admit(space)
  if walk.directory is some(directory) {
    remember_directory(edit @tlb, @frames.graph, space, address, directory, :reading)
  }

  // Zeros aren't remembered, since a relative may write there.
  proof entries.decode(walk.end, 0)
  proof sights.is_in_place(@frames.graph, probe_at(space, address))
  proof if walk.end == entries.zeros {
    @frames.leaf_holds(probe_at(space, address), u64(0).le_bytes()[..size])
  }

  :child(page) = walk.end.meaning() else return 0
  remember_page(edit @tlb, @frames.graph, space, address, page, :reading)
  words.load(@bytes_at(space, address, spot(page, address), size))
}

inline fn Memory.store(edit self, space: Space, address: Int, size: WordSize, value: u64)
    fails Fault {
  claim if fails { identical(self, old self) }
  claim if fails fault { @may_refuse_write(space, address, size, fault) }

  claim if succeeds {
    @has_written(old self, space, address, value.le_bytes()[..size])
  }

  match @spot(space, address, size, :writing) {
    some(known) => {
      @frames.store(known, size, value)
      proof @remembered_page_is_written(old self, space, address, known, value.le_bytes()[..size])
    }
    none => @store_slowly(space, address, size, value)
  }
}

fn Memory.store_slowly(edit self, space: Space, address: Int, size: WordSize, value: u64)
    fails Fault {
  claim if fails { identical(self, old self) }
  claim if fails fault { @may_refuse_write(space, address, size, fault) }

  claim if succeeds {
    @has_written(old self, space, address, value.le_bytes()[..size])
  }

  if not is_in_one_page(address, size) { return @write(space, address, value.le_bytes()[..size]) }
  page = @own_page(space, address)
  spec ready = self
  @frames.store(spot(page, address), size, value)
  proof @readied_page_is_written(old self, ready, space, address, page, value.le_bytes()[..size])
  proof @write_is_finished(old self, space, address, value.le_bytes()[..size])
}

// Counting the frames that a change needs takes a walk, so each caller first asks about the most
// that it could need.
inline fn Memory.lacks(self, needed: Int) -> Bool { needed > @max_frames - @frames.in_use() }

// That `to_map` and `to_unmap` never count too few frames is only tested, so this backs them up.
fn check_limit(frames: Frames, max_frames: FrameCount) {
  if frames.in_use() > max_frames { panic("a region took more frames than were counted for it") }
}

fn region(start: Int, size: Int) -> Span fails Fault {
  span = span_at(start, size) else fail :out_of_range
  if start % page_size != 0 or size % page_size != 0 { fail :unaligned }
  span
}

// The addresses of an access, if every one of them is mapped.
fn Memory.mapped_span(self, space: Space, address: Int, size: Size) -> Span fails Fault {
  proved require size > 0
  claim if fails fault { @may_refuse(space, address, size, fault) }
  claim if succeeds { result.start == address and result.size() == size }

  if not 0 <= address < address_limit { fail :unmapped(address) }
  inside = Span { start: address, end: min(address + size, address_limit) }
  proof @frames.root_is_entry_for(space.slot, inside)
  if @frames.find(@root(space), inside, is_mapped: false) is some(hole) { fail :unmapped(hole) }
  if inside.size() < size { fail :unmapped(address_limit) }
  inside
}
