// Physical memory: the pages, and the trees of nodes that lead to them. A space is one Entry, the
// root of its tree.
//
// Each stored entry owns one count on what it refers to. A function that returns a new entry in
// place of the one that it was given has taken over the old one's count.

import ./entries {
  Entry, Node, cell_entry, child_entry, max_run_level, node_entry, unmapped, zeros,
}
import ./layout {
  Level, Span, Spot, address_limit, coverage, directory_level, entry_index, is_table_top, node_size,
  page_size, page_within, root_level,
}
import ./pool { Pool }

pub type Sharing = private | shared

// The frames that a space has copied because another space was using them too.
pub data Copied { pages: Size = 0, tables: Size = 0 }

pub fn Copied.bytes(self) -> Int { (@pages + @tables) * page_size }

type Page = [u8; page_size]

const zero_page: Page = [0; page_size]

pub type Frames {
  pub readonly pages: Pool<Page>,
  pub readonly nodes: Pool<Node>,
  pub readonly cells: Pool<Entry>,
  tables: Size,  // The number of nodes in use that are the top of a table.
}

pub fn Frames.new() -> Frames {
  Frames { pages: Pool.new(), nodes: Pool.new(), cells: Pool.new(), tables: 0 }
}

pub fn Frames.in_use(self) -> Int { @pages.in_use() + @tables }

// Counts one more owner. What's below a node is counted once, however many owners the node has,
// which is why a fork touches only the root.
pub fn Frames.retain(edit self, entry: Entry, level: Level = root_level) {
  match entry.meaning() {
    :unmapped | :zeros => {}
    :child(page) if level == 0 => @pages.retain(page)
    :child(node) => @nodes.retain(node)
    :cell(cell) => @cells.retain(cell)
  }
}

// Gives up an entry's count, and frees whatever nothing else refers to.
//
// An old space's nodes have left the cache, so this frees a whole level at a time, and waits for
// its nodes together. The end of the free list serves as the queue.
pub fn Frames.release(edit self, entry: Entry, top_level: Level = root_level) {
  var level = top_level, done = @nodes.free.size
  @release_shallowly(entry, level)
  while done < @nodes.free.size {
    decreases level

    end = @nodes.free.size
    if is_table_top(level) { @tables -= end - done }
    level -= 1
    for position in done..end { @prefetch_counts(@nodes.at(@nodes.free[position]), level) }
    for position in done..end {
      node = @nodes.at(@nodes.free[position])
      for child in node { @release_shallowly(child, level) }
    }

    done = end
  }
}

// Siblings' counts are usually side by side, so the two ends fetch them all.
inline fn Frames.prefetch_counts(self, node: Node, level: Level) {
  for child in [node[0], node[node_size - 1]] {
    if level == 0 { @pages.prefetch_count(Int(child)) } else { @nodes.prefetch_count(child.slot()) }
  }
}

// Gives up an entry's count. If that frees a node, the caller has to release the node's children.
inline fn Frames.release_shallowly(edit self, entry: Entry, level: Level) {
  match entry.meaning() {
    :unmapped | :zeros => {}
    :child(page) if level == 0 => @pages.release(page)
    :child(node) => {
      @nodes.release(node)
      if @nodes.owners(node) == 0 { @nodes.prefetch(node) }
    }
    :cell(cell) => @release_cell(cell, level)
  }
}

fn Frames.release_cell(edit self, cell: Int, level: Level) {
  if @cells.owners(cell) == 1 and @cells.at(cell).meaning() is :child(slot) {
    if level == 0 { @pages.release(slot) } else { @nodes.release(slot) }
  }

  @cells.release(cell)
}

// Returns the first address in the span that's mapped, or the first that isn't.
pub fn Frames.find(
  self,
  entry: Entry,
  span: Span,
  is_mapped: Bool,
  level: Level = root_level,
) -> Int? {
  decreases level

  if level > 0 and entry.meaning() is :child(node) {
    for part in span.parts(level - 1) {
      child = @nodes.at(node)[entry_index(part.start, level - 1)]
      if @find(child, part, is_mapped, level - 1) is some(address) { return address }
    }

    return none
  }

  if (entry != unmapped) == is_mapped { span.start } else { none }
}

// Maps a span of whole pages, none of which is mapped yet.
pub fn Frames.map(
  edit self,
  entry: Entry,
  span: Span,
  sharing: Sharing,
  edit copied: Copied,
  level: Level = root_level,
) -> Entry {
  decreases level

  if span.size() == coverage(level) {
    return match sharing {
      :private => zeros
      :shared => cell_entry(@cells.add(zeros))
    }
  }

  node = @own_node(entry, level, edit copied)
  for part in span.parts(level - 1) {
    index = entry_index(part.start, level - 1)
    child = @map(@nodes.at(node)[index], part, sharing, edit copied, level - 1)
    @nodes.at(node)[index] = child
  }

  child_entry(node)
}

// Unmaps whatever is mapped in a span of whole pages, and frees each node that this empties.
pub fn Frames.unmap(
  edit self,
  entry: Entry,
  span: Span,
  edit copied: Copied,
  level: Level = root_level,
) -> Entry {
  decreases level

  if span.size() == coverage(level) {
    @release(entry, level)
    return unmapped
  }

  // Unmapping a gap mustn't copy or make a node. In a node that's already ours, it does no harm.
  is_owned = entry.meaning() is :child(slot) and @nodes.owners(slot) == 1
  if not is_owned and @find(entry, span, is_mapped: true, level: level) is none { return entry }

  node = @own_node(entry, level, edit copied)
  for part in span.parts(level - 1) {
    index = entry_index(part.start, level - 1)
    child = @unmap(@nodes.at(node)[index], part, edit copied, level - 1)
    @nodes.at(node)[index] = child
  }

  if @nodes.at(node).any(child => child != unmapped) { return child_entry(node) }
  @nodes.release(node)
  @tables -= Int(is_table_top(level))
  unmapped
}

// The entry at this level for an address, if the one above it is a node that isn't a run.
inline fn Frames.step(self, above: Entry, address: Int, level: Level) -> Entry? {
  (try @nodes.get(Int(above)))[entry_index(address, level)]
}

// A long run covers a whole table.
pub data Found { page: Int, is_in_long_run: Bool = false }

// The page of an address, if it has one that's private. This is on the way of every scattered load,
// so it's written without a loop. Each entry is named by its level.
pub inline fn Frames.private_page(self, directory: Int, address: Int) -> Found? {
  at_5 = @nodes.at(directory)[entry_index(address, 5)]
  at_3 = try @step(try @step(at_5, address, 4), address, 3)
  if at_3.first_page(3) is some(first) {
    return Found { page: first + page_within(address, 3), is_in_long_run: true }
  }

  at_2 = try @step(at_3, address, 2)
  if at_2.first_page(2) is some(first) { return Found { page: first + page_within(address, 2) } }
  at_1 = try @step(at_2, address, 1)
  if at_1.first_page(1) is some(first) { return Found { page: first + page_within(address, 1) } }
  Found { page: try (try @step(at_1, address, 0)).first_page(0) }
}

// Where the way to an address ends, which is a page, zeros or unmapped. If the address is shared,
// it also has the lowest cell on the way, with that cell's level. `directory` is the one that the
// way led to without passing a cell, which only the space's own calls can change.
pub data Walk { end: Entry, last_cell: (Int, Level)?, directory: Int? = none }

pub inline fn Frames.walk(self, root: Entry, address: Int) -> Walk {
  var entry = root
  for level in reverse directory_level..root_level {
    entry = @step(entry, address, level) else return @walk_from(entry, level + 1, address)
  }

  :child(directory) = entry.meaning() else return @walk_from(entry, directory_level, address)
  Walk { ..@walk_from(entry, directory_level, address), directory }
}

pub inline fn Frames.walk_from(self, top: Entry, top_level: Level, address: Int) -> Walk {
  var entry = top, last_cell: (Int, Level)? = none
  for level in reverse 0..=top_level {
    if entry.meaning() is :cell(cell) {
      last_cell = (cell, level)
      entry = @cells.at(cell)
    }

    if entry.first_page(level) is some(first) {
      return Walk { end: child_entry(first + page_within(address, level)), last_cell }
    }

    if level == 0 { break }
    entry = @step(entry, address, level - 1) else break
  }

  Walk { end: entry, last_cell }
}

// The bytes of an access that's all in one page.
pub inline fn Frames.bytes(self, start: Spot, size: Size) -> edit [u8] {
  @pages.at(start.page)[start.offset..start.offset + size]
}

pub inline fn Frames.prefetch(self, guess: Spot) {
  if @pages.get(guess.page) is some(page) { page.prefetch(guess.offset) }
}

// Reads a span that's all mapped.
pub fn Frames.read(self, root: Entry, span: Span, edit out: [u8]) {
  for part in span.parts(0) {
    edit piece = out[part.start - span.start..part.end - span.start]
    match @walk(root, part.start).end.meaning() {
      :child(page) => piece.copy_from(@bytes(layout.spot(page, part.start), piece.size))
      :zeros => piece.fill(0)
      else => panic("a span is checked before it's read")
    }
  }
}

// Takes ownership of the directory of a private address, and of each node on the way to it.
pub fn Frames.own_directory(edit self, edit root: Entry, address: Int, edit copied: Copied) -> Int {
  var node = @own_node(root, root_level, edit copied)
  root = child_entry(node)
  for level in reverse directory_level..root_level {
    node = @own_child(node, address, level, edit copied)
  }

  node
}

// Takes ownership of a shared page, by the lowest cell on the way to it. The nodes above the cell
// don't change, so they aren't copied, and those below it have no other owner.
pub fn Frames.own_shared_page(
  edit self,
  cell: Int,
  level: Level,
  address: Int,
  leaf: Entry,
  edit copied: Copied,
) -> Int {
  if leaf.meaning() is :child(written) { return written }
  slot = if level == 0 {
    @pages.add(zero_page)
  } else {
    @own_node(@cells.at(cell), level, edit copied)
  }

  @cells.at(cell) = child_entry(slot)
  if level == 0 { slot } else { @own_page_below(slot, level, address, leaf, edit copied) }
}

// Takes ownership of the page at an address, given a node above it that's already ours, and the
// page or the zeros that it now leads to.
pub inline fn Frames.own_page_below(
  edit self,
  top: Int,
  top_level: Level,
  address: Int,
  leaf: Entry,
  edit copied: Copied,
) -> Int {
  // The page is copied before the nodes, so that the wait for it overlaps the wait for them.
  is_way_common = leaf != zeros and @is_way_common(top, top_level, address)
  page = @page_to_write(leaf, is_way_common, edit copied)
  if child_entry(page) != leaf { @put_page(top, top_level, address, page, edit copied) }
  page
}

// Whether any node has another owner, on the way down from this one to a page.
inline fn Frames.is_way_common(self, top: Int, top_level: Level, address: Int) -> Bool {
  var node = top, is_common = false
  for level in reverse 1..top_level {
    node = @nodes.at(node)[entry_index(address, level)].slot()
    is_common |= @nodes.owners(node) > 1
  }

  @nodes.prefetch(node)  // It's about to be copied or changed, if the page is.
  is_common
}

// Puts a page in place of what's at an address, after taking ownership of each node on the way.
inline fn Frames.put_page(
  edit self,
  top: Int,
  top_level: Level,
  address: Int,
  page: Int,
  edit copied: Copied,
) {
  var path = [top; root_level + 1]  // This has the node of each level.
  for level in reverse 1..top_level {
    path[level] = @own_child(path[level + 1], address, level, edit copied)
  }

  before = replace(edit @nodes.at(path[1])[entry_index(address, 0)], child_entry(page))
  if before.meaning() is :child(original) { @pages.release(original) }

  // A new page may end a run, or complete one.
  for level in 1..min(max_run_level + 1, top_level) {
    entry = node_entry(path[level], @nodes.at(path[level]), level)
    @nodes.at(path[level + 1])[entry_index(address, level)] = entry
  }
}

// Takes ownership of the node at this level for an address, given the one above it.
inline fn Frames.own_child(
  edit self,
  parent: Int,
  address: Int,
  level: Level,
  edit copied: Copied,
) -> Int {
  entry = @nodes.at(parent)[entry_index(address, level)]
  if entry.meaning() is :child(owned) and @nodes.owners(owned) == 1 { return owned }
  node = @own_node(entry, level, edit copied)
  @nodes.at(parent)[entry_index(address, level)] = child_entry(node)
  node
}

// Returns a page that has a leaf's bytes, and that no other space can reach. The leaf keeps its
// count.
inline fn Frames.page_to_write(
  edit self,
  leaf: Entry,
  is_way_common: Bool,
  edit copied: Copied,
) -> Int {
  claim @pages.owners(result) == 1
  claim if leaf.meaning() is :child(page) {
    if (old @pages).owners(page) == 1 and not is_way_common {
      result == page and identical(self, old self) and copied == old copied
    } else {
      result != page
        and identical(@pages.at(result), (old @pages).at(page))
        and copied.pages == old copied.pages + 1
    }
  }

  match leaf.meaning() {
    :zeros => @pages.add(zero_page)
    :child(page) if (@pages.owners(page) == 1) & (not is_way_common) => page
    :child(page) => {
      copied.pages += 1
      @pages.retain(page)
      @pages.unshare(page)
    }
    else => panic("a span is checked before it's written")
  }
}

// Trades an entry above level 0 for a node that means the same, and has no other owner.
fn Frames.own_node(edit self, entry: Entry, level: Level, edit copied: Copied) -> Int {
  node = match entry.meaning() {
    :unmapped | :zeros => return @add_node(entry, level)
    :child(node) => node
    :cell(cell) => @split_cell(cell, level)
  }

  if @nodes.owners(node) == 1 { return node }
  for index in 0..node_size { @retain(@nodes.at(node)[index], level - 1) }
  copied.tables += Int(is_table_top(level))
  @tables += Int(is_table_top(level))
  @nodes.unshare(node)
}

// Makes a node that's all zeros, or all unmapped.
fn Frames.add_node(edit self, filler: Entry, level: Level) -> Int {
  @tables += Int(is_table_top(level))
  @nodes.add([filler; node_size])
}

// Trades a cell for a node of smaller cells, so that one space can unmap part of a shared region.
// The cell's other owners reach the same smaller cells through it, so the rest stays common, and
// each part is freed as soon as no space maps it.
fn Frames.split_cell(edit self, cell: Int, level: Level) -> Int {
  node = match @cells.at(cell).meaning() {
    :zeros => @add_node(zeros, level)
    :child(existing) => existing
    else => panic("a cell holds zeros or a child")
  }

  @cells.at(cell) = child_entry(node)
  for edit child in @nodes.at(node) {
    if child.meaning() is not :cell(_) { child = cell_entry(@cells.add(child)) }
  }

  @nodes.retain(node)
  @release(cell_entry(cell), level)
  node
}
