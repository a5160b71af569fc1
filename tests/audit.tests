// Works out every reference count afresh, by following the entries from the roots.

import ../frames/entries { Entry }
import ../frames { Frames }
import ../frames/pool { Pool }

// Whether each count equals the number of references, and nothing is in use that no root reaches.
pub fn counts_are_exact(frames: Frames, roots: [Entry]) -> Bool {
  var pages = Map<Int, Int>(), nodes = Map<Int, Int>(), cells = Map<Int, Int>(), tables = 0
  var waiting = roots.map(root => (root, 12))
  while waiting.pop() is some((entry, level)) {
    match entry.meaning() {
      :unmapped | :zeros => {}
      :child(page) if level == 0 => pages.increment(page)
      :child(node) => {
        if not nodes.has(node) {
          for child in frames.nodes.at(node) { waiting.push((child, level - 1)) }
          if level % 3 == 0 { tables += 1 }
        }

        nodes.increment(node)
      }
      :cell(cell) => {
        if not cells.has(cell) { waiting.push((frames.cells.at(cell), level)) }
        cells.increment(cell)
      }
    }
  }

  agrees(frames.pages, pages)
    and agrees(frames.nodes, nodes)
    and agrees(frames.cells, cells)
    and frames.in_use() == pages.size + tables
}

fn agrees<T: Plain>(pool: Pool<T>, references: Map<Int, Int>) -> Bool {
  pool.in_use() == references.size and references.all((slot, count) => pool.owners(slot) == count)
}
