// The entries of a page table.

import ./layout { node_size }

// Regions are recorded in the tree itself, so a space has no list of them for a fork to copy.
// `unmapped` and `zeros` can stand at any level, so even a huge region needs only a few tables.
//
// A child is a page at level 0, and a node at any other level.
//
// A shared region is reached through cells. A cell holds one entry of its own level, which is zeros
// or a child. It's changed in place however many owners it has, so they all see a write, even to a
// page that had no frame when they were forked.
pub type Meaning = unmapped | zeros | child(Int) | cell(Int)

// A Meaning in one word. A child is its own slot number and all else is negative, so that a walk's
// one test of an index also tells it whether to go on.
pub type Entry = distinct Int

pub const unmapped = Entry(-1)
pub const zeros = Entry(-2)
const first_cell = -3

pub fn child_entry(slot: Int) -> Entry { Entry(slot) }

pub fn cell_entry(slot: Int) -> Entry { Entry(first_cell - slot) }

pub inline fn Entry.meaning(self) -> Meaning {
  if Int(self) >= 0 { return :child(Int(self)) }
  if Int(self) <= first_cell { return :cell(first_cell - Int(self)) }
  if self == zeros { :zeros } else { :unmapped }
}

// A node fills one cache line.
pub type Node = [Entry; node_size]
