// Works out every reference count afresh, by following the entries from the roots.

import ../frames/frames { Frames }
import ../frames/pool { Pool }
import ../frames/tables { Entry }

// Whether each count equals the number of references, and nothing is in use that no root reaches.
pub fn counts_are_exact(frames: Frames, take roots: List<Entry>) -> Bool {
  var pages = Map<u32, Int>(), tables = Map<u32, Int>(), cells = Map<u32, Int>()
  var waiting = roots
  while waiting.pop() is some(entry) {
    match entry {
      :unmapped | :zeros => {}
      :page(page) => pages.increment(page)
      :table(table) => {
        if not tables.has(table) { waiting.extend(frames.tables.at(table).entries) }
        tables.increment(table)
      }
      :cell(cell) => {
        if not cells.has(cell) { waiting.push(frames.cells.at(cell)) }
        cells.increment(cell)
      }
    }
  }

  agrees(frames.pages, pages) and agrees(frames.tables, tables) and agrees(frames.cells, cells)
}

fn agrees<T: Plain>(pool: Pool<T>, references: Map<u32, Int>) -> Bool {
  pool.in_use() == references.size and references.all((slot, count) => pool.owners(slot) == count)
}
