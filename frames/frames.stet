// Physical memory: the pages, and the trees of nodes that lead to them. A space is one Entry, the
// root of its tree.
//
// Each stored entry owns one count on what it refers to. A function that returns a new entry in
// place of the one that it was given has taken over the old one's count.

import hint
import ./entries { Entry, Node, cell_entry, child_entry, unmapped, zeros }
import ./layout {
  Level, Span, Spot, address_limit, coverage, entry_index, is_table_top, node_size, page_size,
  root_level,
}
import ./pool { Pool }

pub type Sharing = private | shared

// The frames that a space has copied because another space was using them too.
pub data Copied { pages: Size = 0, tables: Size = 0 }

pub fn Copied.bytes(self) -> Int { (@pages + @tables) * page_size }

type Page = [u8; page_size]

pub type Frames {
  pub readonly pages: Pool<Page>,
  pub readonly nodes: Pool<Node>,
  pub readonly cells: Pool<Entry>,
  tables: Int,  // The number of nodes in use that are the top of a table.
}

pub fn Frames.new() -> Frames {
  Frames { pages: Pool.new(), nodes: Pool.new(), cells: Pool.new(), tables: 0 }
}

pub fn Frames.in_use(self) -> Int { @pages.in_use() + @tables }

// Counts one more owner. What's below a node is counted once, however many owners the node has,
// which is why a fork touches only the root.
pub fn Frames.retain(edit self, entry: Entry, level: Level = root_level) {
  match entry.meaning() {
    :unmapped | :zeros => {}
    :child(page) if level == 0 => @pages.retain(page)
    :child(node) => @nodes.retain(node)
    :cell(cell) => @cells.retain(cell)
  }
}

// Gives up an entry's count, and frees whatever nothing else refers to.
// allow(may-not-terminate): each call goes down a level or into a cell, which never holds a cell.
pub fn Frames.release(edit self, entry: Entry, level: Level = root_level) {
  match entry.meaning() {
    :unmapped | :zeros => {}
    :child(page) if level == 0 => @pages.release(page)
    :child(node) => {
      if @nodes.owners(node) == 1 {
        for index in 0..node_size { @release(@nodes.at(node)[index], level - 1) }
        @tables -= Int(is_table_top(level))
      }

      @nodes.release(node)
    }
    :cell(cell) => {
      if @cells.owners(cell) == 1 { @release(@cells.at(cell), level) }
      @cells.release(cell)
    }
  }
}

// Returns the first address in the span that's mapped, or the first that isn't.
pub fn Frames.find(
  self,
  entry: Entry,
  span: Span,
  is_mapped: Bool,
  level: Level = root_level,
) -> Int? {
  decreases level

  if level > 0 and entry.meaning() is :child(node) {
    for part in span.parts(level - 1) {
      child = @nodes.at(node)[entry_index(part.start, level - 1)]
      if @find(child, part, is_mapped, level - 1) is some(address) { return address }
    }

    return none
  }

  if (entry != unmapped) == is_mapped { span.start } else { none }
}

// Maps a span of whole pages, none of which is mapped yet.
pub fn Frames.map(
  edit self,
  entry: Entry,
  span: Span,
  sharing: Sharing,
  edit copied: Copied,
  level: Level = root_level,
) -> Entry {
  decreases level

  if span.size() == coverage(level) {
    return match sharing {
      :private => zeros
      :shared => cell_entry(@cells.add(zeros))
    }
  }

  node = @own_node(entry, level, edit copied)
  for part in span.parts(level - 1) {
    index = entry_index(part.start, level - 1)
    child = @map(@nodes.at(node)[index], part, sharing, edit copied, level - 1)
    @nodes.at(node)[index] = child
  }

  child_entry(node)
}

// Unmaps whatever is mapped in a span of whole pages, and frees each node that this empties.
pub fn Frames.unmap(
  edit self,
  entry: Entry,
  span: Span,
  edit copied: Copied,
  level: Level = root_level,
) -> Entry {
  decreases level

  if span.size() == coverage(level) {
    @release(entry, level)
    return unmapped
  }

  // Unmapping a gap mustn't copy or make a node. In a node that's already ours, it does no harm.
  is_owned = entry.meaning() is :child(slot) and @nodes.owners(slot) == 1
  if not is_owned and @find(entry, span, is_mapped: true, level: level) is none { return entry }

  node = @own_node(entry, level, edit copied)
  for part in span.parts(level - 1) {
    index = entry_index(part.start, level - 1)
    child = @unmap(@nodes.at(node)[index], part, edit copied, level - 1)
    @nodes.at(node)[index] = child
  }

  if @nodes.at(node).any(child => child != unmapped) { return child_entry(node) }
  @nodes.release(node)
  @tables -= Int(is_table_top(level))
  unmapped
}

// Where the way to an address ends, which is a page, zeros or unmapped. If the address is shared,
// it also has the lowest cell on the way, with that cell's level.
data Walk { end: Entry, last_cell: (Int, Level)? }

fn Frames.walk(self, root: Entry, address: Int) -> Walk {
  var entry = root, last_cell: (Int, Level)? = none
  for level in reverse 0..=root_level {
    if entry.meaning() is :cell(cell) {
      last_cell = (cell, level)
      entry = @cells.at(cell)
    }

    if level == 0 { break }
    :child(node) = entry.meaning() else break
    entry = @nodes.at(node)[entry_index(address, level - 1)]
  }

  Walk { end: entry, last_cell }
}

// What any address leads to, which is a page, zeros or unmapped.
pub inline fn Frames.leaf(self, root: Entry, address: Int) -> Entry {
  if not 0 <= address < address_limit { return unmapped }
  var entry = root
  for level in reverse 0..root_level {
    node = @nodes.get(Int(entry)) else @node_in_cell(entry) else break
    entry = node[entry_index(address, level)]
  }

  @contents(entry)
}

// What a cell holds. Any other entry stands for itself.
inline fn Frames.contents(self, entry: Entry) -> Entry {
  if entry.meaning() is :cell(cell) { @cells.at(cell) } else { entry }
}

inline fn Frames.node_in_cell(self, entry: Entry) -> read Node? {
  hint.cold_path()
  :child(node) = @contents(entry).meaning() else return none
  @nodes.at(node)
}

// The bytes of an access that's all in one page.
pub inline fn Frames.bytes(self, start: Spot, size: Size) -> edit [u8] {
  @pages.at(start.page)[start.offset..start.offset + size]
}

// Returns the page at an address if it can be written in place, because no other space can reach it
// except through a cell.
pub fn Frames.writable_page(self, root: Entry, address: Int) -> Int? {
  if not 0 <= address < address_limit { return none }
  var entry = root, is_common = false
  for level in reverse 0..=root_level {
    if entry.meaning() is :cell(cell) {
      entry = @cells.at(cell)
      is_common = false
    }

    if level == 0 { break }
    :child(node) = entry.meaning() else break
    is_common |= @nodes.owners(node) > 1
    entry = @nodes.at(node)[entry_index(address, level - 1)]
  }

  :child(page) = entry.meaning() else return none
  if is_common or @pages.owners(page) > 1 { none } else { page }
}

// Reads a span that's all mapped.
pub fn Frames.read(self, root: Entry, span: Span, edit out: [u8]) {
  for part in span.parts(0) {
    edit piece = out[part.start - span.start..part.end - span.start]
    match @leaf(root, part.start).meaning() {
      :child(page) => piece.copy_from(@bytes(layout.spot(page, part.start), piece.size))
      :zeros => piece.fill(0)
      else => panic("a span is checked before it's read")
    }
  }
}

// Takes ownership of the page at a mapped address, and of each node on the way to it.
pub fn Frames.own(edit self, edit root: Entry, address: Int, edit copied: Copied) -> Int {
  if @walk(root, address).last_cell is some((cell, level)) {
    // The nodes above the cell don't change, so they aren't copied.
    var contents = @cells.at(cell)
    page = @own_path(edit contents, level, address, edit copied)
    @cells.at(cell) = contents
    page
  } else {
    @own_path(edit root, root_level, address, edit copied)
  }
}

fn Frames.own_path(
  edit self,
  edit top: Entry,
  top_level: Level,
  address: Int,
  edit copied: Copied,
) -> Int {
  var slot = if top_level == 0 {
    @own_page(top, edit copied)
  } else {
    @own_node(top, top_level, edit copied)
  }

  top = child_entry(slot)
  for level in reverse 0..top_level {
    (node, index) = (slot, entry_index(address, level))
    entry = @nodes.at(node)[index]
    slot = if level == 0 {
      @own_page(entry, edit copied)
    } else {
      @own_node(entry, level, edit copied)
    }

    @nodes.at(node)[index] = child_entry(slot)
  }

  slot
}

// Trades an entry for a page that has the same bytes, and no other owner.
fn Frames.own_page(edit self, entry: Entry, edit copied: Copied) -> Int {
  tested claim @pages.owners(result) == 1
  tested claim if entry.meaning() is :child(page) {
    if (old @pages).owners(page) == 1 {
      result == page and identical(self, old self) and copied == old copied
    } else {
      result != page
        and identical(@pages.at(result), (old @pages).at(page))
        and copied.pages == old copied.pages + 1
    }
  }

  match entry.meaning() {
    :zeros => @pages.add([0; page_size])
    :child(page) if @pages.owners(page) == 1 => page
    :child(page) => {
      copied.pages += 1
      @pages.unshare(page)
    }
    else => panic("a span is checked before it's written")
  }
}

// Trades an entry above level 0 for a node that means the same, and has no other owner.
fn Frames.own_node(edit self, entry: Entry, level: Level, edit copied: Copied) -> Int {
  node = match entry.meaning() {
    :unmapped | :zeros => return @add_node(entry, level)
    :child(node) => node
    :cell(cell) => @split_cell(cell, level)
  }

  if @nodes.owners(node) == 1 { return node }
  for index in 0..node_size { @retain(@nodes.at(node)[index], level - 1) }
  copied.tables += Int(is_table_top(level))
  @tables += Int(is_table_top(level))
  @nodes.unshare(node)
}

// Makes a node that's all zeros, or all unmapped.
fn Frames.add_node(edit self, filler: Entry, level: Level) -> Int {
  @tables += Int(is_table_top(level))
  @nodes.add([filler; node_size])
}

// Trades a cell for a node of smaller cells, so that one space can unmap part of a shared region.
// The cell's other owners reach the same smaller cells through it, so the rest stays common, and
// each part is freed as soon as no space maps it.
fn Frames.split_cell(edit self, cell: Int, level: Level) -> Int {
  node = match @cells.at(cell).meaning() {
    :zeros => @add_node(zeros, level)
    :child(existing) => existing
    else => panic("a cell holds zeros or a child")
  }

  @cells.at(cell) = child_entry(node)
  for edit child in @nodes.at(node) {
    if child.meaning() is not :cell(_) { child = cell_entry(@cells.add(child)) }
  }

  @nodes.retain(node)
  @release(cell_entry(cell), level)
  node
}
