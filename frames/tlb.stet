// A translation lookaside buffer, which remembers the pages that recent addresses led to.

import ./layout { page_number }

// Stands for one space, from one fork or unmap to its next. A tag is never used again, so giving a
// space a new one drops all its lines at once, and nothing ever has to be cleared.
pub type Tag = distinct Int

// Moves a counter on to a new tag, and returns that.
pub fn Tag.advance(edit self) -> Tag {
  self += 1
  self
}

const line_count = 1024

data Line { tag: Tag, page_number: Int, page: Int }

// No address has this page number.
const empty_line = Line { tag: 0, page_number: Int.max_value(), page: 0 }

pub type Tlb { lines: List<Line> } where lines.size == line_count

pub fn Tlb.new() -> Tlb { Tlb { lines: List.filled(line_count, empty_line) } }

// Relatives use the same addresses, so the tag is mixed in to keep them off each other's lines.
fn line_index(tag: Tag, address: Int) -> Int {
  (page_number(address) +% Int(tag) *% 633) & (line_count - 1)
}

pub fn Tlb.get(self, tag: Tag, address: Int) -> Int? {
  line = @lines[line_index(tag, address)]
  if line.tag == tag and line.page_number == page_number(address) { line.page } else { none }
}

pub fn Tlb.put(edit self, tag: Tag, address: Int, page: Int) {
  @lines[line_index(tag, address)] = Line { tag, page_number: page_number(address), page }
}

pub fn Tlb.forget(edit self, tag: Tag, address: Int) {
  @lines[line_index(tag, address)] = empty_line
}
