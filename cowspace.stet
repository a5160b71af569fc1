// Simulated address spaces that fork cheaply, by sharing pages and page tables until somebody
// writes through them.
//
// A Memory holds the frames, and any number of spaces. A call that fails changes nothing.

pub module

part ranges, reads, writes, rules, proofs/memory

import ./frames/entries { Entry, Tree, child_entry }
import ./frames { Found, Frames, Walk, most_for_a_page, most_for_a_region }
import ./frames/graph { Graph }
import ./frames/layout {
  Address, Level, Span, Spot, coverage, directory_level, is_in_one_page, root_level, span_at, spot,
}
import ./frames/needs
import ./frames/sights { Probe, Sight, is_common, sight }
import ./protections { Protections, most_for_rights }
import ./rights { Access, default_rights }
import ./tlb { Epoch, Query, Tlb }
import ./spaces { Spaces }
import ./words { WordSize }

// The size of a page, and of the frame that holds a page or a table.
pub const page_size = layout.page_size

// Addresses run from 0 up to, but not including, this one, which is 2^48.
pub const address_limit = layout.address_limit

// A Memory holds at most 16 TiB.
pub type FrameCount = Int where 0 <= it <= 1 << 32

// Names a space. It's a small value that can be copied, and belongs to the Memory that made it.
pub type Space = spaces.Space

// After a fork, each space has its own version of a `:private` region, and a `:shared` region is
// common to both.
pub type Sharing = frames.Sharing

// Whether a space may `read`, `write` and `execute` a page. Those that are left out are false, so
// code has `Rights { read: true, execute: true }`, and a guard page has `Rights {}`.
pub type Rights = rights.Rights

// What a space has at a mapped address.
pub data PageInfo { rights: Rights, sharing: Sharing }

// How many `pages` and `tables` a space has copied. `bytes()` gives their total size.
pub type Copied = frames.Copied

pub type Fault =
  | no_such_space
  | unmapped(Int)        // This is the first address of the access that isn't mapped.
  | forbidden(Int)       // This is the first address that lacks its right, or can't be discarded.
  | already_mapped(Int)  // This is the first address of the region that's taken.
  | unaligned
  | out_of_range
  | out_of_frames

Fault is Shown {
  fn text(self) -> Text {
    match self {
      :no_such_space => "the space doesn't exist"
      :unmapped(address) => "address {address_text(address)} isn't mapped"
      :forbidden(address) => "that access to address {address_text(address)} is forbidden"
      :already_mapped(address) => "address {address_text(address)} is already mapped"
      :unaligned => "a region's start and size must be multiples of {page_size}"
      :out_of_range => "a region must lie between 0 and {address_text(address_limit)}"
      :out_of_frames => "that would take more frames than the memory's max_frames"
    }
  }
}

// A negative address is shown by its 64 bits, as the guest's register would hold it.
fn address_text(address: Int) -> Text { "0x{u64.wrap(address).hex(1)}" }

// A space's tree is numbered by its slot. `tlb_epoch` is when the space was last admitted to the
// TLB.
type SpaceState { tlb_epoch: Epoch? = none, copied: Copied = Copied {} }

// Only a space's own calls can make its lines in the TLB wrong: a write that copies, a fork, a map,
// an unmap, a discard, a change of rights or its end. Whatever its relatives do, its pages stay
// where they are, and those it owns alone stay so.
pub unique type Memory {
  frames: Frames = Frames.new(),
  protections: Protections = Protections.new(),
  spaces: Spaces<SpaceState> = Spaces.new(),
  max_frames: FrameCount,
  tlb: Tlb = Tlb.new(),
}
  // Each count is the number of real owners, and each run names the pages that are below it.
  claim @frames.is_at_rest()
  claim every tree: Tree { @spaces.in_slot(tree) is not none or @frames.is_empty(tree) }
  claim every tree: Tree {
    @spaces.in_slot(tree) is not none or @protections.is_empty(tree)
  }
  claim admits_only_the_living(@tlb, @spaces)
  claim remembers_rightly(@tlb, @frames.graph)
  claim respects_rights(@tlb, @protections)
  claim @frames.frame_count() + @protections.frame_count() <= @max_frames
  // A space that has been destroyed never comes back, even when its slot is reused.
  claim every pub method {
    every ended: Space {
      if (old self).has_ended(ended) { @has_ended(ended) }
    }
  }

// Frames are taken from the host as they're needed. A call that would leave more than max_frames in
// use fails with :out_of_frames.
pub fn Memory.new(max_frames: FrameCount = 1 << 32) -> Memory {
  claim result.frames_in_use() == 0 and result.max_frames == max_frames

  Memory { max_frames }
}

// The number of frames that hold a page or a table, in all the spaces together.
pub fn Memory.frames_in_use(self) -> Int {
  claim result == @frame_count() and result <= @max_frames

  @frames.in_use() + @protections.in_use()
}

// Makes a space with nothing mapped.
pub fn Memory.create(edit self) -> Space {
  claim @has_added(old self, result) and @differs_only_in(old self, result, 0, 0)
  claim @frames_in_use() == (old self).frames_in_use()
  claim @frames.has_only_new_roots(old @frames)

  space = @spaces.add(SpaceState {})
  @frames.add_tree(space.slot)
  prove (old @spaces).in_slot(space.slot) is none
  prove every address: Address { sight(@frames.graph, probe_at(space, address)) == sights.gap } by {
    sights.empty_tree_is_all_gaps(@frames.graph, probe_at(space, address))
  }

  space
}

// Makes a space with the same regions, bytes and rights as its parent. It takes no frame and copies
// nothing, whatever the parent's size. Either space may outlive the other.
pub fn Memory.fork(edit self, parent: Space) -> Space fails Fault {
  claim if fails { identical(self, old self) }
  claim if (old @spaces).has(parent) { succeeds } else { fails :no_such_space }
  claim @frames_in_use() == (old self).frames_in_use()
  claim if succeeds {
    @frames.roots.get(result.slot) == (old @frames).roots.get(parent.slot)
  }

  claim if succeeds { @has_added(old self, result) }

  // The child starts with its parent's bytes, and no other space changes.
  claim if succeeds {
    every address: Address { @has_as(result, address, old self, parent) }
  }

  claim if succeeds { @differs_only_in(old self, result, 0, address_limit) }

  // At any size, the only counts that change are those of the two roots.
  claim @protections.has_only_counted(old @protections, parent.slot)
  claim every target: entries.Target {
    target == (old @frames).graph.link(:root(parent.slot))
      or @frames.count(target) == (old @frames).count(target)
  }

  claim terminates

  state = @spaces.get(parent) else fail :no_such_space
  @tlb.forget_since(state.tlb_epoch)  // The parent may no longer write its pages in place.
  child = @create()
  @frames.share_tree(parent.slot, child.slot)
  @protections.share_tree(parent.slot, child.slot)
  proof fork_keeps_lines(@tlb, (old @frames).graph, @frames.graph, parent, child)
  child
}

// What a space has copied since it was created or forked. A page's first frame isn't a copy.
pub fn Memory.copied(self, space: Space) -> Copied fails Fault {
  claim if @spaces.has(space) {
    succeeds and result == @copies(space)
  } else {
    fails :no_such_space
  }

  @spaces.get(space)?.copied else fail :no_such_space
}

// Ends a space, and returns each frame that no other space uses. That includes those that its holes
// in shared regions took, unless another space still needs them.
pub fn Memory.destroy(edit self, space: Space) fails Fault {
  claim if fails { identical(self, old self) }
  claim if (old @spaces).has(space) { succeeds } else { fails :no_such_space }
  claim if succeeds {
    @has_ended(space) and @spaces.differs_only_in(old @spaces, space)
  }

  claim @differs_only_in(old self, space, 0, address_limit)

  // Destroying every space returns every frame.
  claim if succeeds and every other: Space { not @spaces.has(other) } { @frames_in_use() == 0 } by {
    @is_empty_without_spaces()
  }

  state = @spaces.remove(space) else fail :no_such_space
  @tlb.forget_since(state.tlb_epoch)
  @frames.clear_tree(space.slot)
  @protections.clear_tree(space.slot)
  proof others_keep_their_lines(@tlb, (old @frames).graph, @frames.graph, sights.top(space.slot))
}

// Maps a region of whole pages, which read as zeros. A page takes no frame until it's written. The
// region may be read and written, unless other rights are named.
pub fn Memory.map(
  edit self,
  space: Space,
  start: Int,
  size: Int,
  sharing: Sharing = :private,
  rights: Rights = default_rights,
) fails Fault {
  claim if fails { identical(self, old self) }
  claim if fails fault { @may_refuse_region(space, start, size, rights, fault) }
  claim if succeeds { @may_accept_region(space, start, size) }
  claim @has_spaces_of(old self, space) and @differs_only_in(old self, space, start, size)
  claim @copies(space).pages == (old self).copies(space).pages
  claim @frame_count() <= (old self).frame_count() + (old self).may_add(space, start, size, rights)
  claim every address: Address {
    if succeeds and start <= address < start + size {
      (old self).byte(space, address) is none
        and @byte(space, address) == 0
        and @is_shared(space, address) == (sharing == :shared)
        and @rights(space, address) == rights
    }
  }

  span = @span_to_change(space, start, size) else return
  if @find(space, span, is_mapped: true) is some(taken) { fail :already_mapped(taken) }
  if @lacks(@most_for_region(space, span, rights)) and @lacks(@to_map(space, span, rights)) {
    fail :out_of_frames
  }

  @forget_directories(space, span)
  edit copied = @spaces.at(space).copied
  @protections.set(space.slot, span, rights, edit copied)
  @frames.map(:root(space.slot), span, sharing, edit copied, proof_only(scope_of(space, span)))
  check_limit(@frames, @protections, @max_frames)
  proof map_keeps_lines(@tlb, @spaces, old @frames, @frames, space, span, sharing)
}

// Unmaps a range of whole pages from this space alone, and returns each frame that no other space
// uses. The range may have gaps, several regions or part of one. Cutting a region or a table that a
// relative has takes a few frames, so this fails with :out_of_frames if it would end with more than
// max_frames in use. It may hold up to 21 more while it runs. It needs no right.
pub fn Memory.unmap(edit self, space: Space, start: Int, size: Int) fails Fault {
  claim if fails { identical(self, old self) }
  claim if fails fault {
    @may_refuse_region(space, start, size, default_rights, fault)
      and fault is not :already_mapped(_)
  }

  claim if succeeds { @may_accept_region(space, start, size) }
  claim @has_spaces_of(old self, space) and @differs_only_in(old self, space, start, size)
  claim @copies(space).pages == (old self).copies(space).pages
  claim @frame_count()
    <= (old self).frame_count() + (old self).may_add(space, start, size, default_rights)
  claim every address: Address {
    if succeeds and start <= address < start + size {
      @byte(space, address) is none and @rights(space, address) == default_rights
    }
  }

  span = @span_to_change(space, start, size) else return
  if @lacks(@most_for_region(space, span, default_rights)) and @lacks(@to_unmap(space, span)) {
    fail :out_of_frames
  }

  @forget_lines(space)
  edit copied = @spaces.at(space).copied
  @protections.set(space.slot, span, default_rights, edit copied)
  @frames.unmap(:root(space.slot), span, edit copied, proof_only(scope_of(space, span)))
  check_limit(@frames, @protections, @max_frames)
  proof others_keep_their_lines(@tlb, (old @frames).graph, @frames.graph, scope_of(space, span))
}

// Sets the rights of a range of whole pages, in this space alone, even where they're shared. The
// range may have parts of several regions, but no gap. It adds 7 frames at most, and fails with
// :out_of_frames if it would end with more than max_frames in use.
pub fn Memory.protect(edit self, space: Space, start: Int, size: Int, rights: Rights) fails Fault {
  claim if fails { identical(self, old self) }
  claim if fails fault { @may_refuse_protect(space, start, size, fault) }
  claim if succeeds { @may_accept_region(space, start, size) }
  claim every address: Address {
    if succeeds and start <= address < start + size {
      @is_mapped(space, address) and @rights(space, address) == rights
    }
  }

  // It changes no right outside the range or in another space, and no byte in any.
  claim @has_spaces_of(old self, space) and @differs_only_in(old self, space, start, size)
  claim every other: Space {
    every address: Address { @has_page_as(other, address, old self, other) }
  }

  claim @copies(space).pages == (old self).copies(space).pages
  claim @frame_count() <= (old self).frame_count() + 7

  span = @span_to_change(space, start, size) else return
  if @find(space, span, is_mapped: false) is some(gap) { fail :unmapped(gap) }
  if @lacks(most_for_rights) and @lacks(@to_protect(space, span, rights)) { fail :out_of_frames }

  @forget_lines(space)
  @protections.set(space.slot, span, rights, edit @spaces.at(space).copied)
  check_limit(@frames, @protections, @max_frames)
}

// Has a range of whole pages read as zeros again, and returns each frame that no other space uses.
// The pages stay mapped, with their rights and their sharing. The range may have parts of several
// regions, but no gap. It needs no right, and copies no page.
//
// It fails with :forbidden at the first shared page that has been written and that another space
// still maps, and with :out_of_frames if it would end with more than max_frames in use. It adds 7
// frames at most, and one for each table that it has to copy for the shared pages in its range.
pub fn Memory.discard(edit self, space: Space, start: Int, size: Int) fails Fault {
  claim if fails { identical(self, old self) }
  claim if fails fault { @may_refuse_discard(space, start, size, fault) }
  claim if succeeds { @may_accept_region(space, start, size) }
  claim every address: Address {
    if succeeds and start <= address < start + size {
      (old self).is_mapped(space, address)
        and @byte(space, address) == 0
        and @frame(space, address) is none
        and @is_shared(space, address) == (old self).is_shared(space, address)
    }
  }

  // It changes no byte outside the range or in another space, and no right anywhere.
  claim @has_spaces_of(old self, space) and @differs_only_in(old self, space, start, size)
  claim identical(@protections, old @protections)

  // It never copies a page, or writes to one.
  claim @copies(space).pages == (old self).copies(space).pages
  claim identical(@frames.pages.items, (old @frames).pages.items)

  claim if (old self).is_all_private(space, start, size) {
    @frame_count() <= (old self).frame_count() + 7
  }

  // It never parts a space from a page that it shares with another.
  claim every address: Address {
    if (old self).is_written_for_family(space, address) { @has_as(space, address, old self, space) }
  }

  span = @span_to_change(space, start, size) else return
  if @find(space, span, is_mapped: false) is some(gap) { fail :unmapped(gap) }
  proof @company_is_family(space)
  if @find_written_for_family(space, span) is some(kept) { fail :forbidden(kept) }
  if @lacks(@most_for_discard()) and @lacks(@to_discard(space, span)) { fail :out_of_frames }

  proof if @is_all_private(space, start, size) { @private_range_has_no_shared_page(space, span) }
  @forget_lines(space)
  edit copied = @spaces.at(space).copied
  @frames.discard(:root(space.slot), span, edit copied, proof_only(scope_of(space, span)))
  check_limit(@frames, @protections, @max_frames)
  proof others_keep_their_lines(@tlb, (old @frames).graph, @frames.graph, scope_of(space, span))
}

// The rights of the page at an address, and whether it's shared.
pub fn Memory.query(self, space: Space, address: Int) -> PageInfo fails Fault {
  claim succeeds == (@byte(space, address) is not none)
  claim if fails fault {
    fault == if @spaces.has(space) { Fault.unmapped(address) } else { Fault.no_such_space }
  }

  claim if succeeds {
    result.rights == @rights(space, address)
      and (result.sharing == :shared) == @is_shared(space, address)
  }

  walk = @walk(space, address)
  proof entries.decode(walk.end, 0)
  proof if walk.end != entries.zeros { @frames.seen_is_in_use(probe_at(space, address)) }
  sharing: Sharing = if walk.last_cell is none { :private } else { :shared }
  PageInfo { rights: @protections.at(space.slot, address), sharing }
}

// Fills `out` with the bytes that start at an address.
pub fn Memory.read(self, space: Space, address: Int, edit out: [u8]) fails Fault {
  claim if fails fault {
    @may_refuse(space, address, out.size, fault, :reading) and out == old out
  }

  claim if succeeds { @may_read(space, address, out, :reading) }

  if @spot(space, address, out.size, :reading) is some(known) {
    return out.copy_from(@bytes_at(space, address, :reading, known, out.size))
  }

  @read_by_walk(space, address, edit out, :reading)
}

// Fills `out` with the instructions that start at an address, which needs only the right to
// execute. Like a load, it edits the Memory only to remember where its page is.
pub inline fn Memory.fetch(edit self, space: Space, address: Int, edit out: [u8]) fails Fault {
  claim @has_only_remembered(old self, space)
  claim if fails fault {
    @may_refuse(space, address, out.size, fault, :fetching) and out == old out
  }

  claim if succeeds { @may_read(space, address, out, :fetching) }

  known =
    @spot(space, address, out.size, :fetching) else return @fetch_slowly(space, address, edit out)
  out.copy_from(@bytes_at(space, address, :fetching, known, out.size))
}

// Writes all of the bytes, or else none of them. They may cross pages and regions.
pub fn Memory.write(edit self, space: Space, address: Int, bytes: [u8]) fails Fault {
  claim if fails { identical(self, old self) }
  claim if fails fault { @may_refuse_write(space, address, bytes.size, fault) }

  claim if succeeds { @has_written(old self, space, address, bytes) }

  if @spot(space, address, bytes.size, :writing) is some(known) {
    @frames.write(known, bytes)
    proof @remembered_page_is_written(old self, space, address, known, bytes)
    return
  }

  if bytes.is_empty() {
    if @spaces.get(space) is none { fail :no_such_space }
  } else if is_in_one_page(address, bytes.size) {
    @write_in_page(space, address, bytes)
  } else {
    @write_across_pages(space, address, bytes)
  }

  proof @write_is_finished(old self, space, address, bytes)
}

// The loads and stores are little-endian, and an address needn't be aligned. A load edits the
// Memory only to remember where its page is.
pub inline fn Memory.load8(edit self, space: Space, address: Int) -> u8 fails Fault {
  claim @has_only_remembered(old self, space)
  claim if fails fault { @may_refuse(space, address, 1, fault, :reading) }
  claim if succeeds { @may_read(space, address, [result], :reading) }

  u8(@load(space, address, 1))
}

pub inline fn Memory.load16(edit self, space: Space, address: Int) -> u16 fails Fault {
  claim @has_only_remembered(old self, space)
  claim if fails fault { @may_refuse(space, address, 2, fault, :reading) }
  claim if succeeds { @may_read(space, address, result.le_bytes(), :reading) }

  u16(@load(space, address, 2))
}

pub inline fn Memory.load32(edit self, space: Space, address: Int) -> u32 fails Fault {
  claim @has_only_remembered(old self, space)
  claim if fails fault { @may_refuse(space, address, 4, fault, :reading) }
  claim if succeeds { @may_read(space, address, result.le_bytes(), :reading) }

  u32(@load(space, address, 4))
}

pub inline fn Memory.load64(edit self, space: Space, address: Int) -> u64 fails Fault {
  claim @has_only_remembered(old self, space)
  claim if fails fault { @may_refuse(space, address, 8, fault, :reading) }
  claim if succeeds { @may_read(space, address, result.le_bytes(), :reading) }

  @load(space, address, 8)
}

pub inline fn Memory.store8(edit self, space: Space, address: Int, value: u8) fails Fault {
  claim if fails { identical(self, old self) }
  claim if fails fault { @may_refuse_write(space, address, 1, fault) }

  claim if succeeds { @has_written(old self, space, address, [value]) }

  @store(space, address, 1, value)
}

pub inline fn Memory.store16(edit self, space: Space, address: Int, value: u16) fails Fault {
  claim if fails { identical(self, old self) }
  claim if fails fault { @may_refuse_write(space, address, 2, fault) }

  claim if succeeds { @has_written(old self, space, address, value.le_bytes()) }

  @store(space, address, 2, value)
}

pub inline fn Memory.store32(edit self, space: Space, address: Int, value: u32) fails Fault {
  claim if fails { identical(self, old self) }
  claim if fails fault { @may_refuse_write(space, address, 4, fault) }

  claim if succeeds { @has_written(old self, space, address, value.le_bytes()) }

  @store(space, address, 4, value)
}

pub inline fn Memory.store64(edit self, space: Space, address: Int, value: u64) fails Fault {
  claim if fails { identical(self, old self) }
  claim if fails fault { @may_refuse_write(space, address, 8, fault) }

  claim if succeeds { @has_written(old self, space, address, value.le_bytes()) }

  @store(space, address, 8, value)
}

inline fn Memory.root(self, space: Space) -> Entry { @frames.roots[space.slot] }

inline fn Memory.spare_frames(self) -> Int {
  @max_frames - @frames.in_use() - @protections.in_use()
}

// Counting the frames that a change needs takes a walk, so each caller first asks about the most
// that it could need.
inline fn Memory.lacks(self, needed: Int) -> Bool { needed > @spare_frames() }
