// Physical memory: the pages, and the trees of tables that lead to them. A space is one Entry, the
// root of its tree.
//
// Each stored entry owns one count on what it refers to. A function that returns a new entry in
// place of the one that it was given has taken over the old one's count.

import cowspace { Copied, Sharing }
import ./layout {
  Level, Span, address_limit, coverage, entry_index, page_offset, page_size, root_level, table_size,
}
import ./pool { Pool }

pub type Entry = unmapped | zeros | page(u32) | table(u32) | cell(u32)

pub data Table { entries: [Entry; table_size] }

fn Table.filled(entry: Entry) -> Table { Table { entries: [entry; table_size] } }

fn Table.set(edit self, index: Int, entry: Entry) { @entries[index] = entry }

type Page = [u8; page_size]

pub type Frames {
  pub readonly pages: Pool<Page>,
  pub readonly tables: Pool<Table>,
  pub readonly cells: Pool<Entry>,
}

pub fn Frames.new() -> Frames {
  Frames { pages: Pool.new(), tables: Pool.new(), cells: Pool.new() }
}

pub fn Frames.in_use(self) -> Int { @pages.in_use() + @tables.in_use() }

// Counts one more owner. What's below a table is counted once, however many owners the table has,
// which is why a fork touches only the root.
pub fn Frames.retain(edit self, entry: Entry) {
  match entry {
    :unmapped | :zeros => {}
    :page(page) => @pages.retain(page)
    :table(table) => @tables.retain(table)
    :cell(cell) => @cells.retain(cell)
  }
}

// Gives up an entry's count, and frees whatever nothing else refers to.
// allow(may-not-terminate): a path has at most four tables and five cells, and no cycle.
pub fn Frames.release(edit self, entry: Entry) {
  match entry {
    :unmapped | :zeros => {}
    :page(page) => @pages.release(page)
    :table(table) => {
      if @tables.owners(table) == 1 {
        for index in 0..table_size { @release(@tables.at(table).entries[index]) }
      }

      @tables.release(table)
    }
    :cell(cell) => {
      if @cells.owners(cell) == 1 { @release(@cells.at(cell)) }
      @cells.release(cell)
    }
  }
}

// Returns the first address in the span that's mapped, or the first that isn't.
pub fn Frames.find(
  self,
  entry: Entry,
  span: Span,
  is_mapped: Bool,
  level: Level = root_level,
) -> Int? {
  decreases level

  :table(table) = entry else {
    return if (entry is not :unmapped) == is_mapped { span.start } else { none }
  }

  for part in span.parts(level - 1) {
    child = @tables.at(table).entries[entry_index(part.start, level - 1)]
    if @find(child, part, is_mapped, level - 1) is some(address) { return address }
  }

  none
}

// Maps a span of whole pages, none of which is mapped yet.
pub fn Frames.map(
  edit self,
  entry: Entry,
  span: Span,
  sharing: Sharing,
  edit copied: Copied,
  level: Level = root_level,
) -> Entry {
  decreases level

  if span.size() == coverage(level) {
    return match sharing {
      :private => :zeros
      :shared => :cell(@cells.add(:zeros))
    }
  }

  table = @own_table(entry, edit copied)
  for part in span.parts(level - 1) {
    index = entry_index(part.start, level - 1)
    child = @map(@tables.at(table).entries[index], part, sharing, edit copied, level - 1)
    @tables.at(table).set(index, child)
  }

  :table(table)
}

// Unmaps whatever is mapped in a span of whole pages, and frees each table that this empties.
pub fn Frames.unmap(
  edit self,
  entry: Entry,
  span: Span,
  edit copied: Copied,
  level: Level = root_level,
) -> Entry {
  decreases level

  if @find(entry, span, is_mapped: true, level: level) is none { return entry }
  if span.size() == coverage(level) {
    @release(entry)
    return :unmapped
  }

  table = @own_table(entry, edit copied)
  for part in span.parts(level - 1) {
    index = entry_index(part.start, level - 1)
    child = @unmap(@tables.at(table).entries[index], part, edit copied, level - 1)
    @tables.at(table).set(index, child)
  }

  if @tables.at(table).entries.any(child => child is not :unmapped) { return :table(table) }
  @tables.release(table)
  :unmapped
}

// Some addresses that all end in one page or in zeros. They're common if anything above that has
// another owner.
pub data Piece { start: Int, end: Entry, is_shared: Bool, is_common: Bool }

// allow(may-not-terminate): each call goes down a level or into a cell, which never holds a cell.
pub fn Frames.pieces(self, entry: Entry, span: Span, level: Level = root_level) -> List<Piece> {
  match entry {
    :cell(cell) => @pieces(@cells.at(cell), span, level).map(piece => {
      Piece { ..piece, is_shared: true, is_common: piece.is_common or @cells.owners(cell) > 1 }
    })
    :table(table) => {
      var all = List<Piece>()
      for part in span.parts(level - 1) {
        child = @tables.at(table).entries[entry_index(part.start, level - 1)]
        for piece in @pieces(child, part, level - 1) {
          all.push(Piece { ..piece, is_common: piece.is_common or @tables.owners(table) > 1 })
        }
      }

      all
    }
    else => [Piece { start: span.start, end: entry, is_shared: false, is_common: false }]
  }
}

// Turns a span that's all mapped into zeros. No other space may have a written shared page of it.
pub fn Frames.discard(
  edit self,
  entry: Entry,
  span: Span,
  edit copied: Copied,
  level: Level = root_level,
) -> Entry {
  decreases level

  if entry is :cell(_) { return @discard_shared(entry, span, level) }

  // A table goes if all that it would lead to is private zeros.
  first = span.start - span.start % coverage(level)
  is_emptied = @pieces(entry, Span { start: first, end: first + coverage(level) }, level)
    .all(piece => {
      not piece.is_shared and (piece.end is :zeros or span.start <= piece.start < span.end)
    })

  pieces = @pieces(entry, span, level)
  is_ours = pieces.all(piece => piece.is_shared and not piece.is_common)
  if is_emptied or (span.size() == coverage(level) and is_ours) {
    @release(entry)
    return if is_emptied { :zeros } else { :cell(@cells.add(:zeros)) }
  }

  is_free_to_change = entry is :table(ours) and @tables.owners(ours) == 1
  if not is_free_to_change and pieces.all(piece => piece.end is :zeros) { return entry }
  table = @own_table(entry, edit copied)
  for part in span.parts(level - 1) {
    index = entry_index(part.start, level - 1)
    child = @discard(@tables.at(table).entries[index], part, edit copied, level - 1)
    @tables.at(table).set(index, child)
  }

  :table(table)
}

// Shared pages are discarded in place, and the tables that led just to them go too.
// allow(may-not-terminate): each call goes down a level or into a cell, which never holds a cell.
fn Frames.discard_shared(edit self, entry: Entry, span: Span, level: Level) -> Entry {
  if @pieces(entry, span, level).all(piece => piece.end is :zeros) { return entry }
  match entry {
    :cell(cell) => {
      contents = @discard_shared(@cells.at(cell), span, level)
      @cells.at(cell) = contents
    }
    :table(table) => for part in span.parts(level - 1) {
      index = entry_index(part.start, level - 1)
      child = @discard_shared(@tables.at(table).entries[index], part, level - 1)
      @tables.at(table).set(index, child)
    }
    else => {}
  }

  if entry is :page(_) or (entry is :table(_) and @is_needless(entry)) {
    @release(entry)
    return :zeros
  }

  entry
}

// Returns every table below a cell that no space needs.
pub fn Frames.sweep(edit self) {
  for cell in @cells.slots() {
    contents = @cells.at(cell)
    if @cells.owners(cell) > 0 and contents is :table(_) and @is_needless(contents) {
      @cells.at(cell) = :zeros
      @release(contents)
    }
  }
}

// Whether a shared entry leads to no written page, and to no cell that anything else refers to.
// allow(may-not-terminate): a path has at most four tables and five cells, and no cycle.
fn Frames.is_needless(self, entry: Entry) -> Bool {
  match entry {
    :cell(cell) => @cells.owners(cell) == 1 and @is_needless(@cells.at(cell))
    :table(table) => @tables.at(table).entries.all(child => @is_needless(child))
    else => entry is :zeros
  }
}

pub fn Frames.leaf(self, root: Entry, address: Int) -> Entry { @walk(root, address).end }

// Where the way to an address ends, which is never a table or a cell. If the address is shared, it
// also has the lowest cell on the way, with that cell's level.
data Walk { end: Entry, last_cell: (u32, Level)? }

fn Frames.walk(self, root: Entry, address: Int) -> Walk {
  var entry = root, last_cell: (u32, Level)? = none
  for level in reverse 0..=root_level {
    if entry is :cell(cell) {
      last_cell = (cell, level)
      entry = @cells.at(cell)
    }

    :table(table) = entry else break
    entry = @tables.at(table).entries[entry_index(address, level - 1)]
  }

  Walk { end: entry, last_cell }
}

pub fn Frames.sharing(self, root: Entry, address: Int) -> Sharing {
  if @walk(root, address).last_cell is none { :private } else { :shared }
}

// The bytes of an access that's all in this page.
pub fn Frames.bytes(self, page: u32, address: Int, size: Size) -> edit [u8] {
  @pages.at(page)[page_offset(address)..page_offset(address) + size]
}

// Reads a span that's all mapped.
pub fn Frames.read(self, root: Entry, span: Span, edit out: [u8]) {
  for part in span.parts(0) {
    edit piece = out[part.start - span.start..part.end - span.start]
    match @walk(root, part.start).end {
      :page(page) => piece.copy_from(@bytes(page, part.start, piece.size))
      :zeros => piece.fill(0)
      else => panic("a span is checked before it's read")
    }
  }
}

// Writes to a span that's all mapped.
pub fn Frames.write(edit self, edit root: Entry, span: Span, bytes: [u8], edit copied: Copied) {
  for part in span.parts(0) {
    piece = bytes[part.start - span.start..part.end - span.start]
    if @walk(root, part.start).last_cell is some((cell, level)) {
      // The tables above the cell don't change, so they aren't copied.
      contents = @write_page(@cells.at(cell), level, part.start, piece, edit copied)
      @cells.at(cell) = contents
    } else {
      root = @write_page(root, root_level, part.start, piece, edit copied)
    }
  }
}

// Writes within one page, after taking ownership of each frame on the way to it.
fn Frames.write_page(
  edit self,
  entry: Entry,
  level: Level,
  address: Int,
  bytes: [u8],
  edit copied: Copied,
) -> Entry {
  decreases level

  if level == 0 {
    page = @own_page(entry, edit copied)
    @bytes(page, address, bytes.size).copy_from(bytes)
    return :page(page)
  }

  table = @own_table(entry, edit copied)
  index = entry_index(address, level - 1)
  child = @write_page(@tables.at(table).entries[index], level - 1, address, bytes, edit copied)
  @tables.at(table).set(index, child)
  :table(table)
}

// Trades an entry for a page that has the same bytes, and no other owner.
fn Frames.own_page(edit self, entry: Entry, edit copied: Copied) -> u32 {
  match entry {
    :zeros => @pages.add([0; page_size])
    :page(page) if @pages.owners(page) == 1 => page
    :page(page) => {
      copied.pages += 1
      @pages.unshare(page)
    }
    else => panic("a span is checked before it's written")
  }
}

// Trades an entry for a table that means the same, and has no other owner.
fn Frames.own_table(edit self, entry: Entry, edit copied: Copied) -> u32 {
  match entry {
    :unmapped | :zeros => @tables.add(Table.filled(entry))
    :table(table) if @tables.owners(table) == 1 => table
    :table(table) => {
      copied.tables += 1
      for index in 0..table_size { @retain(@tables.at(table).entries[index]) }

      @tables.unshare(table)
    }
    :cell(cell) => {
      table = @split_cell(cell)

      // allow(may-not-terminate): this passes a table, and only a cell recurses.
      @own_table(:table(table), edit copied)
    }
    :page(_) => panic("a page is only found at level 0")
  }
}

// Trades a cell for a table of smaller cells, so that one space can unmap part of a shared region.
// The cell's other owners reach the same smaller cells through it, so the rest stays common, and
// each part is freed as soon as no space maps it.
fn Frames.split_cell(edit self, cell: u32) -> u32 {
  table = match @cells.at(cell) {
    :zeros => @tables.add(Table.filled(:zeros))
    :table(existing) => existing
    else => panic("a cell above level 0 holds zeros or a table")
  }

  @cells.at(cell) = :table(table)
  for index in 0..table_size {
    child = @tables.at(table).entries[index]
    if child is not :cell(_) { @tables.at(table).set(index, :cell(@cells.add(child))) }
  }

  @tables.retain(table)
  @release(:cell(cell))
  table
}
