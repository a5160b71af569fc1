// Physical memory: the pages, and the trees of nodes that lead to them. Each space has one tree,
// which is known by a number.
//
// Each stored entry owns one count on what it refers to, and a tree changes by one entry
// at a time. So the counts are right after each step of a change, and not only at its end.

part proofs/frames

import ./entries {
  Entry, Holder, Node, Target, cell_entry, child_entry, max_run_level, node_entry, unmapped, zeros,
}
import ./graph { Graph, Place, container }
import ./layout {
  Address, Level, Span, Spot, address_limit, coverage, directory_level, entry_index, index_at,
  is_table_top, node_size, page_size, page_within, position, root_level,
}
import ./pool { Pool, count_at }
import ./sights {
  Probe, Sight, changes_only_level, has_new_end, has_same_pages, is_common, is_confined, is_open,
  is_shared_holder, looks_the_same, passes, sight,
}

pub type Sharing = private | shared

// The frames that a space has copied because another space was using them too.
pub data Copied { pages: Size = 0, tables: Size = 0 }

pub fn Copied.bytes(self) -> Int { (@pages + @tables) * page_size }

type Page = [u8; page_size]

const zero_page: Page = [0; page_size]

pub type Frames {
  pub readonly pages: Pool<Page>,
  pub readonly nodes: Pool<Node>,
  pub readonly cells: Pool<Entry>,
  pub readonly roots: List<Entry>,
  tables: Size,  // The number of nodes in use that are the top of a table.
  pub readonly graph: ProofOnly<Graph> = proof_only(Graph.empty()),
  // A page that has been made for a write, and isn't in a tree yet.
  pub readonly new_page: ProofOnly<Target> = proof_only(Target.unmapped),
}

pub fn Frames.new() -> Frames {
  claim result.is_at_rest() and result.roots.is_empty()

  Frames { pages: Pool.new(), nodes: Pool.new(), cells: Pool.new(), roots: [], tables: 0 }
}

pub fn Frames.in_use(self) -> Int { @pages.in_use() + @tables }

inline fn Frames.held_by(self, holder: Holder) -> edit Entry {
  match holder {
    :root(tree) => @roots[tree]
    :node(node, index) => @nodes.at(node)[index]
    :cell(cell) => @cells.at(cell)
  }
}

// Makes sure that there's a tree with this number. Numbers are first used in order.
pub fn Frames.add_tree(edit self, tree: Int) {
  proved require @is_at_rest()
  claim @is_at_rest() and identical(self, Frames { ..old self, roots: @roots })

  if tree == @roots.size { @roots.push(unmapped) }
}

// Has an empty tree share all of another.
pub fn Frames.share_tree(edit self, original: Int, tree: Int) {
  proved require @is_at_rest(), @graph.link(:root(tree)) == :unmapped
  spec target = (old @graph).link(:root(original))
  claim @is_at_rest() and identical(@graph, (old @graph).with_link(:root(tree), target))
  claim identical(@pages.items, old @pages.items) and @in_use() == (old self).in_use()
  claim @roots.get(tree) == (old @roots).get(original)

  proof {
    @holder_agrees(:root(original), root_level, :unmapped)
    @graph.link_keeps_valid(:root(tree), target)
    @graph.link_changes_counts(:root(tree), target)
  }

  root = @roots[original]
  @retain(root, root_level)
  @roots[tree] = root
  @graph = proof_only(@graph.with_link(:root(tree), target))
}

pub fn Frames.clear_tree(edit self, tree: Int) {
  proved require @is_at_rest()
  claim @follows(old self, sights.top(tree)) and @graph.link(:root(tree)) == :unmapped
  claim has_new_end(old @graph, @graph, sights.top(tree), sights.gap, is_shared: false)
  claim @frame_count() <= (old self).frame_count()

  @put(:root(tree), unmapped, root_level, proof_only(sights.top(tree)))
  proof sights.step_down(@graph, sights.top(tree))
}

// Stores an entry whose count the caller has, and releases the one that was there. Here and below,
// `probe` tells a proof which tree is making the change, and how it came to the holder.
inline fn Frames.put(
  edit self,
  holder: Holder,
  entry: Entry,
  level: Level,
  probe: ProofOnly<Probe>,
) {
  spec target = entry.target(level)
  spec now = sights.new_sight(old @graph, probe, holder, target)
  proved require @is_valid_holding(target), stands_for(@graph, entry, level, target)
  proved require probe.level == level, sights.may_link(@graph, probe, holder, target)
  proved require target == :unmapped or target != @new_page
  claim @follows(old self, probe) and @frame_count() <= (old self).frame_count()
  claim @has_stored(old self, holder, entry) and sight(@graph, probe) == now
  claim if now.target is :node(_) {
    changes_only_level(old @graph, @graph, level)
  } else {
    has_new_end(old @graph, @graph, probe, now, is_shared_holder(old @graph, probe, holder))
  }

  claim if now == sight(old @graph, probe) { looks_the_same(old @graph, @graph) }

  proof sights.holder_is_in_place(@graph, probe, holder)
  proof sights.link_changes_sights(@graph, probe, holder, target)
  before = @swap(holder, entry, proof_only(level))
  spec swapped = @graph
  @release(before, level)
  proof sights.unseen_is_confined(swapped, @graph, probe)
  proof sights.confined_changes_add_up(old @graph, swapped, @graph, probe, probe)
}

// Trades the caller's count on an entry for one on the entry that a holder had.
inline fn Frames.swap(edit self, holder: Holder, entry: Entry, level: ProofOnly<Level>) -> Entry {
  spec target = entry.target(level)
  proved require @is_valid_holding(target), stands_for(@graph, entry, level, target)
  proved require @graph.level_of(holder) == level,
    @graph.fits(holder, target),
    not @graph.is_in_run(holder)
  proved require target == :unmapped or target != @new_page
  claim @is_valid_holding(result.target(level)) and @has_level(result.target(level), level)
  claim result.target(level) == (old @graph).link(holder)
  claim identical(@graph, (old @graph).with_link(holder, target))
    and @has_stored(old self, holder, entry)
  claim identical(@pages, old @pages) and @tables == old @tables and @new_page == old @new_page

  proof {
    @holder_agrees(holder, level, :unmapped)
    @graph.link_keeps_valid(holder, target)
    @graph.link_changes_counts(holder, target)
  }

  @graph = proof_only(@graph.with_link(holder, target))
  replace(edit @held_by(holder), entry)
}

// Counts one more owner. What's below a node is counted once, however many owners the node has,
// which is why a fork touches only the root.
inline fn Frames.retain(edit self, entry: Entry, level: Level) {
  claim @has_only_counted(old self, entry.target(level))

  match entry.meaning() {
    :unmapped | :zeros => {}
    :child(page) if level == 0 => @pages.retain(page)
    :child(node) => @nodes.retain(node)
    :cell(cell) => @cells.retain(cell)
  }
}

// Gives up an entry's count, and frees whatever nothing else refers to.
inline fn Frames.release(edit self, entry: Entry, level: Level) {
  proved require @is_valid_holding(entry.target(level)), @has_level(entry.target(level), level)
  claim @is_valid() and @has_only_freed(old self)

  first = @nodes.free.size
  @release_shallowly(entry, level, proof_only(Target.unmapped), proof_only(first))
  if first < @nodes.free.size { @release_below(first, level) }
}

// Releases the children of the nodes that have just been freed, which are all at one level, and are
// on the free list from `first` on.
//
// An old space's nodes have left the cache, so this frees a whole level at a time, and waits for
// its nodes together. The end of the free list serves as the queue.
fn Frames.release_below(edit self, first: Size, top_level: Level) {
  proved require @is_valid_with(:unmapped, :unmapped, first),
    @has_queued(first, @nodes.free.size, top_level)
  claim @is_valid() and @has_only_freed(old self)

  var level = top_level, done = first
  while done < @nodes.free.size {
    decreases level
    invariant @is_valid_with(:unmapped, :unmapped, done) and @has_only_freed(old self)
    invariant @has_queued(done, @nodes.free.size, level)

    end = @nodes.free.size
    for next in done..end { @prefetch_counts(@nodes.at(@nodes.free[next]), level - 1) }
    for next in done..end {
      invariant @is_valid_with(:unmapped, :unmapped, next) and @has_only_freed(old self)
      invariant @has_queued(next, end, level) and @has_queued(end, @nodes.free.size, level - 1)

      @release_children(next, level)
    }

    level -= 1
    done = end
  }
}

// Releases the children of the node at the head of that queue.
inline fn Frames.release_children(edit self, next: Size, level: Level) {
  proved require @is_valid_with(:unmapped, :unmapped, next), @has_queued(next, next + 1, level)
  claim @is_valid_with(:unmapped, :unmapped, next + 1) and @has_only_freed(old self)
  claim @has_only_queued(old self, next + 1, level - 1)

  node = @nodes.free[next]
  children = @nodes.at(node)
  proof @freed_node_is_unreferenced(next)
  @graph = proof_only(@graph.without_run(node))
  for index, child in children {
    invariant @is_valid_with(:unmapped, :node(node), next) and @has_only_freed(old self)
    invariant @has_only_queued(old self, next, level - 1) and not @graph.runs.has(node)
    invariant every i in 0..node_size {
      @graph.link(:node(node, i))
        == if i < index { Target.unmapped } else { children[i].target(level - 1) }
    }

    @unlink_unseen(proof_only(Holder.node(node, index)), proof_only(next))
    @release_shallowly(child, level - 1, proof_only(Target.node(node)), proof_only(next))
  }

  @retire_node(proof_only(next), level)
}

// Takes the node at the head of the queue out of use, once it refers to nothing.
inline fn Frames.retire_node(edit self, next: ProofOnly<Size>, level: Level) {
  proved require @has_queued(next, next + 1, level)
  proved require @is_valid_with(:unmapped, :node(@nodes.free[next]), next)
  proved require every index in 0..node_size {
    @graph.link(:node(@nodes.free[next], index)) == :unmapped
  }

  claim @is_valid_with(:unmapped, :unmapped, next + 1) and @has_only_freed(old self)
  claim @has_only_queued(old self, next + 1, level - 1) and identical(@nodes, old @nodes)

  spec node = @nodes.free[next]
  proof @graph.empty_node_is_detached(node)
  proof @graph.removal_keeps_valid(:node(node))
  @graph = proof_only(@graph.without_place(:node(node)))
  @tables -= Int(is_table_top(level))
}

// Siblings' counts are usually side by side, so the two ends fetch them all.
inline fn Frames.prefetch_counts(self, node: Node, level: Level) {
  for child in [node[0], node[node_size - 1]] {
    if level == 0 { @pages.prefetch_count(Int(child)) } else { @nodes.prefetch_count(child.slot()) }
  }
}

// Gives up an entry's count. If that frees a node, the caller has to release the node's children.
inline fn Frames.release_shallowly(
  edit self,
  entry: Entry,
  level: Level,
  unfinished: ProofOnly<Target>,
  next: ProofOnly<Size>,
) {
  proved require @is_valid_with(entry.target(level), unfinished, next), unfinished is not :cell(_)
  proved require @has_level(entry.target(level), level)
  claim @is_valid_with(:unmapped, unfinished, next) and @has_released_one(old self, next, level)

  match entry.meaning() {
    :unmapped | :zeros => {}
    :child(slot) => @release_child(slot, level, unfinished, next)
    :cell(cell) => @release_cell(cell, level, unfinished, next)
  }
}

inline fn Frames.release_child(
  edit self,
  slot: Int,
  level: Level,
  unfinished: ProofOnly<Target>,
  next: ProofOnly<Size>,
) {
  spec target = if level == 0 { Target.page(slot) } else { Target.node(slot) }
  proved require @is_valid_with(target, unfinished, next), @has_level(target, level)
  claim @is_valid_with(:unmapped, unfinished, next) and @has_released_one(old self, next, level)

  if level == 0 { return @pages.release(slot) }
  @nodes.release(slot)
  if @nodes.owners(slot) == 0 { @nodes.prefetch(slot) }
}

fn Frames.release_cell(
  edit self,
  cell: Int,
  level: Level,
  unfinished: ProofOnly<Target>,
  next: ProofOnly<Size>,
) {
  proved require @is_valid_with(:cell(cell), unfinished, next), unfinished is not :cell(_)
  proved require @has_level(:cell(cell), level)
  claim @is_valid_with(:unmapped, unfinished, next) and @has_released_one(old self, next, level)

  if @cells.owners(cell) > 1 { return @cells.release(cell) }
  @free_cell(cell, proof_only(level), unfinished, next)
  if @cells.at(cell).meaning() is :child(slot) { @release_child(slot, level, unfinished, next) }
}

// Gives up a cell's last count. The caller takes over the count on what the cell held.
inline fn Frames.free_cell(
  edit self,
  cell: Int,
  level: ProofOnly<Level>,
  unfinished: ProofOnly<Target>,
  next: ProofOnly<Size>,
) {
  proved require @is_valid_with(:cell(cell), unfinished, next), unfinished is not :cell(_)
  proved require @has_level(:cell(cell), level), @count(:cell(cell)) == 1
  spec inside = (old @graph).link(:cell(cell))
  claim @is_valid_with(inside, unfinished, next) and @has_released_one(old self, next, level)
  claim @cells.at(cell).target(level) == inside
    and inside is not :cell(_)
    and @has_level(inside, level)

  proof @holder_agrees(:cell(cell), level, unfinished)
  spec emptied = @graph.with_link(:cell(cell), :unmapped)
  proof {
    sights.change_is_unseen(@graph, :cell(cell), :unmapped)
    @graph.link_keeps_valid(:cell(cell), :unmapped)
    @graph.link_changes_counts(:cell(cell), :unmapped)
    emptied.removal_keeps_valid(:cell(cell))
  }

  @cells.release(cell)
  @graph = proof_only(emptied.without_place(:cell(cell)))
}

// Returns the first address in the span that's mapped, or the first that isn't.
pub fn Frames.find(
  self,
  entry: Entry,
  span: Span,
  is_mapped: Bool,
  level: Level = root_level,
) -> Int? {
  decreases level

  if level > 0 and entry.meaning() is :child(node) {
    for part in span.parts(level - 1) {
      child = @nodes.at(node)[entry_index(part.start, level - 1)]
      if @find(child, part, is_mapped, level - 1) is some(address) { return address }
    }

    return none
  }

  if (entry != unmapped) == is_mapped { span.start } else { none }
}

// Maps a span of whole pages, none of which is mapped yet.
pub fn Frames.map(
  edit self,
  holder: Holder,
  span: Span,
  sharing: Sharing,
  edit copied: Copied,
  probe: ProofOnly<Probe>,
  level: Level = root_level,
) {
  decreases level

  if span.size() == coverage(level) {
    entry = match sharing {
      :private => zeros
      :shared => cell_entry(@add_cell(zeros, level, probe))
    }

    return @put(holder, entry, level, probe)
  }

  node = @own_private_node(holder, level, edit copied, probe)
  for part in span.parts(level - 1) {
    @map(
      :node(node, entry_index(part.start, level - 1)),
      part,
      sharing,
      edit copied,
      proof_only(probe.toward(part.start)),
      level - 1,
    )
  }
}

// Unmaps whatever is mapped in a span of whole pages, and frees each node that this empties.
pub fn Frames.unmap(
  edit self,
  holder: Holder,
  span: Span,
  edit copied: Copied,
  probe: ProofOnly<Probe>,
  level: Level = root_level,
) {
  decreases level

  if span.size() == coverage(level) { return @put(holder, unmapped, level, probe) }

  // Unmapping a gap mustn't copy or make a node. In a node that's already ours, it does no harm.
  entry = @held_by(holder)
  is_owned = entry.meaning() is :child(slot) and @nodes.owners(slot) == 1
  if not is_owned and @find(entry, span, is_mapped: true, level: level) is none { return }

  node = @own_private_node(holder, level, edit copied, probe)
  for part in span.parts(level - 1) {
    @unmap(
      :node(node, entry_index(part.start, level - 1)),
      part,
      edit copied,
      proof_only(probe.toward(part.start)),
      level - 1,
    )
  }

  if @nodes.at(node).all(child => child == unmapped) { @free_empty_node(holder, node, level) }
}

// This is quicker than a `put`, since the node has no children to release.
inline fn Frames.free_empty_node(edit self, holder: Holder, node: Int, level: Level) {
  @held_by(holder) = unmapped
  @nodes.release(node)
  @tables -= Int(is_table_top(level))
}

// The entry at this level for an address, if the one above it is a node that isn't a run.
inline fn Frames.step(self, above: Entry, address: Int, level: Level) -> Entry? {
  (try @nodes.get(Int(above)))[entry_index(address, level)]
}

// A long run covers a whole table.
pub data Found { page: Int, is_in_long_run: Bool = false }

// The page of an address, if it has one that's private. This is on the way of every scattered load,
// so it's written without a loop. Each entry is named by its level.
pub inline fn Frames.private_page(self, directory: Int, address: Int) -> Found? {
  at_5 = @nodes.at(directory)[entry_index(address, 5)]
  at_3 = try @step(try @step(at_5, address, 4), address, 3)
  if at_3.first_page(3) is some(first) {
    return Found { page: first + page_within(address, 3), is_in_long_run: true }
  }

  at_2 = try @step(at_3, address, 2)
  if at_2.first_page(2) is some(first) { return Found { page: first + page_within(address, 2) } }
  at_1 = try @step(at_2, address, 1)
  if at_1.first_page(1) is some(first) { return Found { page: first + page_within(address, 1) } }
  Found { page: try (try @step(at_1, address, 0)).first_page(0) }
}

// Where the way to an address ends, which is a page, zeros or unmapped. If the address is shared,
// it also has the lowest cell on the way, with that cell's level. `directory` is the one that the
// way led to without passing a cell, which only the space's own calls can change.
pub data Walk { end: Entry, last_cell: (Int, Level)?, directory: Int? = none }

pub inline fn Frames.walk(self, root: Entry, address: Int) -> Walk {
  var entry = root
  for level in reverse directory_level..root_level {
    entry = @step(entry, address, level) else return @walk_from(entry, level + 1, address)
  }

  :child(directory) = entry.meaning() else return @walk_from(entry, directory_level, address)
  Walk { ..@walk_from(entry, directory_level, address), directory }
}

pub inline fn Frames.walk_from(self, top: Entry, top_level: Level, address: Int) -> Walk {
  var entry = top, last_cell: (Int, Level)? = none
  for level in reverse 0..=top_level {
    if entry.meaning() is :cell(cell) {
      last_cell = (cell, level)
      entry = @cells.at(cell)
    }

    if entry.first_page(level) is some(first) {
      return Walk { end: child_entry(first + page_within(address, level)), last_cell }
    }

    if level == 0 { break }
    entry = @step(entry, address, level - 1) else break
  }

  Walk { end: entry, last_cell }
}

// The bytes of an access that's all in one page.
pub inline fn Frames.bytes(self, start: Spot, size: Size) -> edit [u8] {
  @pages.at(start.page)[start.offset..start.offset + size]
}

pub inline fn Frames.prefetch(self, guess: Spot) {
  if @pages.get(guess.page) is some(page) { page.prefetch(guess.offset) }
}

// Reads a span that's all mapped.
pub fn Frames.read(self, root: Entry, span: Span, edit out: [u8]) {
  for part in span.parts(0) {
    edit piece = out[part.start - span.start..part.end - span.start]
    match @walk(root, part.start).end.meaning() {
      :child(page) => piece.copy_from(@bytes(layout.spot(page, part.start), piece.size))
      :zeros => piece.fill(0)
      else => panic("a span is checked before it's read")
    }
  }
}

// Takes ownership of the directory of a private address, and of each node on the way to it.
pub fn Frames.own_directory(edit self, tree: Int, address: Int, edit copied: Copied) -> Int {
  var node = @own_node(
    :root(tree),
    root_level,
    edit copied,
    proof_only(Probe { tree, address, level: root_level }),
  )
  for level in reverse directory_level..root_level {
    node = @own_node(
      :node(node, entry_index(address, level)),
      level,
      edit copied,
      proof_only(Probe { tree, address, level }),
    )
  }

  node
}

// Takes ownership of a shared page, by the lowest cell on the way to it. The nodes above the cell
// don't change, so they aren't copied, and those below it have no other owner.
pub fn Frames.own_shared_page(
  edit self,
  cell: Int,
  level: Level,
  address: Int,
  leaf: Entry,
  edit copied: Copied,
  probe: ProofOnly<Probe>,
) -> Int {
  if leaf.meaning() is :child(written) { return written }
  if level > 0 {
    node = @own_node(:cell(cell), level, edit copied, proof_only(probe.at(level)))
    return @own_page_below(node, level, address, leaf, edit copied, probe)
  }

  page = @pages.add(zero_page)
  @put(:cell(cell), child_entry(page), 0, probe)
  page
}

// Takes ownership of the page at an address, given a node above it that's already ours, and the
// page or the zeros that it now leads to.
pub inline fn Frames.own_page_below(
  edit self,
  top: Int,
  top_level: Level,
  address: Int,
  leaf: Entry,
  edit copied: Copied,
  probe: ProofOnly<Probe>,
) -> Int {
  // The page is copied before the nodes, so that the wait for it overlaps the wait for them.
  is_way_common = leaf != zeros and @is_way_common(top, top_level, address)
  page = @page_to_write(leaf, is_way_common, edit copied)
  if child_entry(page) != leaf { @put_page(top, top_level, address, page, edit copied, probe) }
  page
}

// Whether any node has another owner, on the way down from this one to a page.
inline fn Frames.is_way_common(self, top: Int, top_level: Level, address: Int) -> Bool {
  var node = top, is_common = false
  for level in reverse 1..top_level {
    node = @nodes.at(node)[entry_index(address, level)].slot()
    is_common |= @nodes.owners(node) > 1
  }

  @nodes.prefetch(node)  // It's about to be copied or changed, if the page is.
  is_common
}

// Puts a page in place of what's at an address, after taking ownership of each node on the way.
inline fn Frames.put_page(
  edit self,
  top: Int,
  top_level: Level,
  address: Int,
  page: Int,
  edit copied: Copied,
  probe: ProofOnly<Probe>,
) {
  var path = [top; root_level + 1]  // This has the node of each level.
  for level in reverse 1..top_level {
    path[level] = @own_node(
      :node(path[level + 1], entry_index(address, level)),
      level,
      edit copied,
      proof_only(probe.at(level)),
    )
  }

  @put(:node(path[1], entry_index(address, 0)), child_entry(page), 0, probe)

  // A new page may complete a run.
  for level in 1..min(max_run_level + 1, top_level) {
    entry = node_entry(path[level], @nodes.at(path[level]), level)
    @nodes.at(path[level + 1])[entry_index(address, level)] = entry
  }
}

// Returns a page that has a leaf's bytes, and that no other space can reach. The leaf keeps its
// count.
inline fn Frames.page_to_write(
  edit self,
  leaf: Entry,
  is_way_common: Bool,
  edit copied: Copied,
) -> Int {
  claim @pages.owners(result) == 1
  claim if leaf.meaning() is :child(page) {
    if (old @pages).owners(page) == 1 and not is_way_common {
      result == page and identical(self, old self) and copied == old copied
    } else {
      result != page
        and identical(@pages.at(result), (old @pages).at(page))
        and copied.pages == old copied.pages + 1
    }
  }

  match leaf.meaning() {
    :zeros => @pages.add(zero_page)
    :child(page) if (@pages.owners(page) == 1) & (not is_way_common) => page
    :child(page) => {
      copied.pages += 1
      @pages.retain(page)
      @pages.unshare(page)
    }
    else => panic("a span is checked before it's written")
  }
}

// Has a holder above level 0 lead to a node that means what its entry did, has no other owner and
// isn't a run. The entry mustn't be a cell.
inline fn Frames.own_node(
  edit self,
  holder: Holder,
  level: Level,
  edit copied: Copied,
  probe: ProofOnly<Probe>,
) -> Int {
  proved require @may_change(probe, holder), probe.level == level, level > 0
  claim @has_opened(old self, probe, holder, result) and copied.pages == old copied.pages
  claim sight(@graph, probe).is_shared == sight(old @graph, probe).is_shared
  claim @frame_count() <= (old self).frame_count() + Int(is_table_top(level))
  claim if sights.is_sole(old @graph, probe) { @took_nothing(old self) and copied == old copied }

  proof @holder_is_found(probe, holder)
  entry = @held_by(holder)
  match entry.meaning() {
    :child(node) if @nodes.owners(node) == 1 => {
      @end_run(holder, node, probe)
      node
    }
    :child(node) => {
      proof @count_tells_if_common(probe, holder)
      copied.tables += Int(is_table_top(level))
      @put_node(holder, @nodes.at(node), level, probe)
    }
    :unmapped | :zeros => @put_node(holder, [entry; node_size], level, probe)
    :cell(_) => panic("only a map or an unmap goes through a cell")
  }
}

// Has the only entry for a node stop saying that it's a run, so that its children can change.
inline fn Frames.end_run(edit self, holder: Holder, node: Int, probe: ProofOnly<Probe>) {
  proved require @may_change(probe, holder),
    @graph.link(holder) == :node(node),
    @count(:node(node)) == 1
  claim @has_opened(old self, probe, holder, node) and @took_nothing(old self)

  proof {
    @holder_is_found(probe, holder)
    prove @graph.references(:node(node)) == 1
    sights.sole_child_is_ours(@graph, probe, holder)
    @graph.has_one_holder(holder)
    @graph.end_of_run_keeps_valid(node)
    sights.unseen_is_confined(@graph, @graph, probe)
    entries.child_is_plain(node, probe.level)
  }

  if @held_by(holder) != child_entry(node) { @held_by(holder) = child_entry(node) }
  @graph = proof_only(@graph.without_run(node))
}

// Does as `own_node` does, for any entry.
inline fn Frames.own_private_node(
  edit self,
  holder: Holder,
  level: Level,
  edit copied: Copied,
  probe: ProofOnly<Probe>,
) -> Int {
  proved require @may_change(probe, holder), probe.level == level, level > 0
  claim @has_opened(old self, probe, holder, result) and copied.pages == old copied.pages
  claim @frame_count() <= (old self).frame_count() + 2 * Int(is_table_top(level))

  proof @holder_is_found(probe, holder)
  match @held_by(holder).meaning() {
    :cell(cell) => @split_cell(holder, cell, level, edit copied, probe)
    else => @own_node(holder, level, edit copied, probe)
  }
}

// Trades a cell for a node of smaller cells, so that one space can unmap part of a shared region.
// The cell's other owners reach the same smaller cells through it, so the rest stays common, and
// each part is freed as soon as no space maps it.
fn Frames.split_cell(
  edit self,
  holder: Holder,
  cell: Int,
  level: Level,
  edit copied: Copied,
  probe: ProofOnly<Probe>,
) -> Int {
  proved require @may_change(probe, holder), probe.level == level, level > 0
  proved require holder is not :cell(_), @graph.link(holder) == :cell(cell)
  claim @has_opened(old self, probe, holder, result) and copied.pages == old copied.pages
  claim @frame_count() <= (old self).frame_count() + 2 * Int(is_table_top(level))

  node = @own_node(:cell(cell), level, edit copied, probe)
  spec opened = @graph
  for index in 0..node_size {
    invariant @follows(old self, probe)
      and looks_the_same(opened, @graph)
      and is_open(@graph, probe, node)
    invariant @frame_count() <= (old self).frame_count() + Int(is_table_top(level))
    invariant every done in 0..index { @entry(:node(node, done)).target(level - 1) is :cell(_) }

    spec before = @graph
    @move_into_cell(node, index, level - 1, probe)
    proof sights.confined_changes_add_up(old @graph, before, @graph, probe, probe)
    proof sights.confined_at(before, @graph, probe, probe)
  }

  // If the cell has no other owner, it's about to be freed with its node, so this is only a move.
  if @cells.owners(cell) > 1 { copied.tables += Int(is_table_top(level)) }
  spec split = @graph
  proof @may_still_change(old self, probe, holder)
  own = @put_node(holder, @nodes.at(node), level, probe)
  proof sights.confined_changes_add_up(old @graph, split, @graph, probe, probe)
  own
}

// Gives a child of a shared node a cell of its own, unless it is one.
inline fn Frames.move_into_cell(
  edit self,
  node: Int,
  index: Int,
  level: Level,
  above: ProofOnly<Probe>,
) {
  proved require @is_valid(), is_open(@graph, above, node), sight(@graph, above).is_shared
  proved require above.level == level + 1, 0 <= index < node_size
  claim @follows(old self, above) and looks_the_same(old @graph, @graph)
  claim @frame_count() <= (old self).frame_count()
  claim @entry(:node(node, index)).target(level) is :cell(_)
  claim every other in 0..node_size {
    other == index or @entry(:node(node, other)) == (old self).entry(:node(node, other))
  }

  spec probe = Probe { ..above, address: layout.with_index(above.address, level, index), level }
  proof sights.same_entry_is_as_common(@graph, above, probe.at(level + 1))
  proof @holder_is_found(probe, :node(node, index))
  child = @nodes.at(node)[index]
  if child.meaning() is not :cell(_) {
    cell = @add_cell(child, level, proof_only(probe))
    proof sights.cell_may_replace(old @graph, @graph, probe, :node(node, index), cell)
    @put(:node(node, index), cell_entry(cell), level, proof_only(probe))
  }

  proof sights.unseen_is_confined(old @graph, @graph, above)
}

// Puts a new node in a holder. Its children have to mean what the holder's entry did.
inline fn Frames.put_node(
  edit self,
  holder: Holder,
  children: Node,
  level: Level,
  probe: ProofOnly<Probe>,
) -> Int {
  spec is_shared = is_shared_holder(old @graph, probe, holder)
  spec was = sight(old @graph, probe)
  proved require @may_change(probe, holder), probe.level == level, level > 0
  proved require every index, child in children {
    if was.target is :node(original) {
      child == @entry(:node(original, index))
        and (was.is_shared == is_shared or child.target(level - 1) is :cell(_))
    } else {
      was.is_shared == is_shared and child.target(level) == was.target
    }
  }

  claim @has_opened(old self, probe, holder, result)
  claim @frame_count() <= (old self).frame_count() + Int(is_table_top(level))

  proof sights.is_in_place(@graph, probe)
  prove every index, child in children {
    @may_adopt(probe.place(is_shared), index, child)
      and sights.is_like_child(@graph, was, is_shared, index, child.target(level - 1))
  } by {
    if was.target is :node(original) {
      @holder_agrees(:node(original, index), level - 1, :unmapped)
      @graph.link_is_counted(:node(original, index))
    } else {
      entries.decode(child, level)
      entries.decode(child, level - 1)
    }
  }

  node = @add_node(children, level, proof_only(probe.place(is_shared)))
  spec added = @graph
  proof sights.node_may_replace(old @graph, added, probe, holder, node)
  proof entries.child_is_plain(node, level)
  @put(holder, child_entry(node), level, probe)
  proof {
    sights.unseen_is_confined(old @graph, added, probe)
    sights.confined_changes_add_up(old @graph, added, @graph, probe, probe)
    sights.confined_at(old @graph, @graph, probe, probe)
  }

  node
}

// Makes a node whose only owner is the caller.
inline fn Frames.add_node(edit self, children: Node, level: Level, place: ProofOnly<Place>) -> Int {
  proved require @is_valid(), place.level == level, level > 0
  proved require every index, child in children { @may_adopt(place, index, child) }
  claim @is_valid_holding(:node(result))
    and @has_added(old self, :node(result), place)
    and 0 <= result < 1 << 48
  claim every index, child in children {
    @graph.link(:node(result, index)) == child.target(level - 1)
  }

  claim @frame_count() == (old self).frame_count() + Int(is_table_top(level))

  node = @start_node(children, level, place)
  spec started = self
  for index, child in children {
    invariant @is_valid_with(:node(node), :node(node), @nodes.free.size)
      and @has_added(old self, :node(node), place)
    invariant @has_contents_of(started) and @frame_count() == started.frame_count()
    invariant every i in 0..node_size {
      @graph.link(:node(node, i))
        == if i < index { children[i].target(level - 1) } else { Target.unmapped }
    }

    prove (old self).may_adopt(place, index, child)
    @adopt(proof_only(Holder.node(node, index)), child, level - 1)
  }

  node
}

inline fn Frames.start_node(
  edit self,
  children: Node,
  level: Level,
  place: ProofOnly<Place>,
) -> Int {
  proved require @is_valid(), place.level == level, level > 0
  claim @is_valid_with(:node(result), :node(result), @nodes.free.size)
    and @has_added(old self, :node(result), place)
  claim identical(@graph.links, (old @graph).links) and @nodes.items.get(result) == children
  claim @frame_count() == (old self).frame_count() + Int(is_table_top(level))

  node = @nodes.add(children)
  proof @graph.unplaced_is_detached(:node(node))
  proof @graph.place_keeps_valid(:node(node), place)
  @graph = proof_only(@graph.with_place(:node(node), place))
  @tables += Int(is_table_top(level))
  node
}

// Counts an entry that's stored in a new node or cell.
inline fn Frames.adopt(edit self, holder: ProofOnly<Holder>, entry: Entry, level: Level) {
  spec target = entry.target(level)
  spec parent = container(holder)
  proved require parent.is_counted(), @is_valid_with(parent, parent, @nodes.free.size)
  proved require @graph.references(parent) == 0, @graph.link(holder) == :unmapped
  proved require @graph.fits(holder, target), not @graph.is_in_run(holder)
  proved require not target.is_counted() or target != @new_page
  claim @is_valid_with(parent, parent, @nodes.free.size) and looks_the_same(old @graph, @graph)
  claim identical(@graph, (old @graph).with_link(holder, target)) and @graph.references(parent) == 0
  claim @has_contents_of(old self) and @frame_count() == (old self).frame_count()

  proof {
    sights.change_is_unseen(@graph, holder, target)
    @graph.link_keeps_valid(holder, target)
    @graph.link_changes_counts(holder, target)
  }

  @retain(entry, level)
  @graph = proof_only(@graph.with_link(holder, target))
}

// Makes a cell for a probe's place, whose only owner is the caller.
fn Frames.add_cell(edit self, entry: Entry, level: Level, probe: ProofOnly<Probe>) -> Int {
  spec target = entry.target(level)
  spec place = probe.place(is_shared: true)
  proved require @is_valid(), probe.level == level, stands_for(@graph, entry, level, target)
  proved require not target.is_counted()
    or sight(@graph, probe) == Sight { target, is_shared: true }
  claim @is_valid_holding(:cell(result)) and @has_added(old self, :cell(result), place)
  claim @graph.link(:cell(result)) == target
    and stands_for(@graph, cell_entry(result), level, :cell(result))
  claim @frame_count() == (old self).frame_count() and identical(@nodes.items, old @nodes.items)

  proof sights.is_in_place(@graph, probe)
  proof sights.seen_is_referenced(@graph, probe)
  cell = @cells.add(entry)
  proof @graph.unplaced_is_detached(:cell(cell))
  proof @graph.place_keeps_valid(:cell(cell), place)
  @graph = proof_only(@graph.with_place(:cell(cell), place))
  @adopt(proof_only(Holder.cell(cell)), entry, level)
  cell
}
