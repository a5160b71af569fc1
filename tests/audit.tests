// Works out every reference count and summary afresh, by following the entries from the roots.

import ../frames/entries { Entry }
import ../frames { Frames }
import ../frames/pool { Pool }
import ../frames/summary { with_cells, with_gaps, with_pages }

// Whether each count equals the number of references, and nothing is in use that no root reaches.
pub fn counts_are_exact(frames: Frames, roots: [Entry]) -> Bool {
  var pages = Map<Int, Int>(), nodes = Map<Int, Int>(), cells = Map<Int, Int>(), tables = 0
  var waiting = roots.map(root => (root, 12))
  while waiting.pop() is some((entry, level)) {
    match entry.meaning() {
      :unmapped | :zeros => {}
      :child(page) if level == 0 => pages.increment(page)
      :child(node) => {
        if not nodes.has(node) {
          for child in frames.nodes.at(node) { waiting.push((child, level - 1)) }
          if level % 3 == 0 { tables += 1 }
        }

        nodes.increment(node)
      }
      :cell(cell) => {
        if not cells.has(cell) { waiting.push((frames.cells.at(cell), level)) }
        cells.increment(cell)
      }
    }
  }

  agrees(frames.pages, pages)
    and agrees(frames.nodes, nodes)
    and agrees(frames.cells.pool, cells)
    and frames.in_use() == pages.size + tables
}

fn agrees<T: Plain>(pool: Pool<T>, references: Map<Int, Int>) -> Bool {
  pool.in_use() == references.size and references.all((slot, count) => pool.owners(slot) == count)
}

// Whether each private node at or below an entry has a summary of just what's there. One that said
// more would only slow the searches down.
pub fn summaries_are_exact(frames: Frames, entry: Entry, level: Int = 12) -> Bool {
  decreases level

  if level == 0 or entry.meaning() is not :child(_) { return true }
  children = frames.nodes.at(entry.slot())
  is_exact = [with_gaps, with_cells, with_pages].all(kind => {
    frames.summary(entry, level).includes(kind)
      == children.any(child => frames.summary(child, level - 1).includes(kind))
  })

  is_exact and children.all(child => summaries_are_exact(frames, child, level - 1))
}
