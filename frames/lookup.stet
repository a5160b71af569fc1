// Follows addresses through a tree, and changes nothing.

part of frames

// Returns the first address in the span that's mapped, or the first that isn't.
pub fn Frames.find(
  self,
  entry: Entry,
  span: Span,
  is_mapped: Bool,
  level: Level = root_level,
) -> Int? {
  decreases level

  if level > 0 and entry.meaning() is :child(node) {
    for part in span.parts(level - 1) {
      child = @nodes.at(node)[entry_index(part.start, level - 1)]
      if @find(child, part, is_mapped, level - 1) is some(address) { return address }
    }

    return none
  }

  if (entry != unmapped) == is_mapped { span.start } else { none }
}

// The entry at this level for an address, if the one above it is a node that isn't a run.
inline fn Frames.step(self, above: Entry, address: Int, level: Level) -> Entry? {
  (try @nodes.get(Int(above)))[entry_index(address, level)]
}

// A long run covers a whole table.
pub data Found { page: Int, is_in_long_run: Bool = false }

// The page of an address, if it has one that's private. This is on the way of every scattered load,
// so it's written without a loop. Each entry is named by its level.
pub inline fn Frames.private_page(self, directory: Int, address: Int) -> Found? {
  at_5 = @nodes.at(directory)[entry_index(address, 5)]
  at_3 = try @step(try @step(at_5, address, 4), address, 3)
  if at_3.first_page(3) is some(first) {
    return Found { page: first + page_within(address, 3), is_in_long_run: true }
  }

  at_2 = try @step(at_3, address, 2)
  if at_2.first_page(2) is some(first) { return Found { page: first + page_within(address, 2) } }
  at_1 = try @step(at_2, address, 1)
  if at_1.first_page(1) is some(first) { return Found { page: first + page_within(address, 1) } }
  Found { page: try (try @step(at_1, address, 0)).first_page(0) }
}

// Where the way to an address ends, which is a page, zeros or unmapped. If the address is shared,
// it also has the lowest cell on the way, with that cell's level. `directory` is the one that the
// way led to without passing a cell, which only the space's own calls can change.
pub data Walk { end: Entry, last_cell: (Int, Level)?, directory: Int? = none }

pub inline fn Frames.walk(self, root: Entry, address: Int) -> Walk {
  var entry = root
  for level in reverse directory_level..root_level {
    entry = @step(entry, address, level) else return @walk_from(entry, level + 1, address)
  }

  :child(directory) = entry.meaning() else return @walk_from(entry, directory_level, address)
  Walk { ..@walk_from(entry, directory_level, address), directory }
}

pub inline fn Frames.walk_from(self, top: Entry, top_level: Level, address: Int) -> Walk {
  var entry = top, last_cell: (Int, Level)? = none
  for level in reverse 0..=top_level {
    if entry.meaning() is :cell(cell) {
      last_cell = (cell, level)
      entry = @cells.at(cell)
    }

    if entry.first_page(level) is some(first) {
      return Walk { end: child_entry(first + page_within(address, level)), last_cell }
    }

    if level == 0 { break }
    entry = @step(entry, address, level - 1) else break
  }

  Walk { end: entry, last_cell }
}

// The bytes of an access that's all in one page.
pub inline fn Frames.bytes(self, start: Spot, size: Size) -> edit [u8] {
  @pages.at(start.page)[start.offset..start.offset + size]
}

pub inline fn Frames.prefetch(self, guess: Spot) {
  if @pages.get(guess.page) is some(page) { page.prefetch(guess.offset) }
}

// Reads a span that's all mapped.
pub fn Frames.read(self, root: Entry, span: Span, edit out: [u8]) {
  for part in span.parts(0) {
    edit piece = out[part.start - span.start..part.end - span.start]
    match @walk(root, part.start).end.meaning() {
      :child(page) => piece.copy_from(@bytes(layout.spot(page, part.start), piece.size))
      :zeros => piece.fill(0)
      else => panic("a span is checked before it's read")
    }
  }
}
