// What's known of each cell, by its slot. sharing.stet makes, splits and merges them.

import ./entries { Entry }
import ./layout { Level }
import ./pool { Pool }

// Each fact has a list of its own, since a walk reads only the entries and only a merge the rest.
pub type Cells {
  pub readonly pool: Pool<Entry>,
  pub readonly levels: List<u8>,
  wholes: List<Size?>,
}

pub fn Cells.new() -> Cells { Cells { pool: Pool.new(), levels: [], wholes: [] } }

// Makes a cell whose only owner is the caller. `whole` is the cell that it's being split from.
pub inline fn Cells.add(edit self, entry: Entry, level: Level, whole: Size?) -> Int {
  cell = @pool.add(entry)
  @levels.grow_to(cell + 1, 0)
  @levels[cell] = u8(level)
  @wholes.grow_to(cell + 1, none)
  @wholes[cell] = whole
  cell
}

// The entry that a cell holds.
pub inline fn Cells.at(self, cell: Int) -> edit Entry { @pool.at(cell) }

pub inline fn Cells.level(self, cell: Int) -> Int { @levels[cell] }

// The slot of the cell that this one was split from, if it was.
//
// A part can outlive its whole, so that slot may since have been freed, or given to another cell.
// That's safe, since it's only a hint of where to look. A merge judges whatever is in the slot by
// its own count, level and entry, and `merge_cell` is proved to change no page for any cell that
// passes. Nor is a merge missed, since a whole's slot can't be reused while the whole is alive.
pub inline fn Cells.likely_whole(self, part: Int) -> Size? { @wholes[part] }

pub inline fn Cells.owners(self, cell: Int) -> Size { @pool.owners(cell) }

pub inline fn Cells.retain(edit self, cell: Int) { @pool.retain(cell) }

pub inline fn Cells.release(edit self, cell: Int) { @pool.release(cell) }
