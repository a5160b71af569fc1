// A page table and its entries.

import ./layout { table_size }

// Regions are recorded in the tree itself, so a space has no list of them for a fork to copy.
// `unmapped` and `zeros` can stand at any level, so even a huge region needs only a few tables.
//
// A shared region is reached through cells. A cell holds one entry of its own level, which is
// zeros, a page or a table. It's changed in place however many owners it has, so they all see a
// write, even to a page that had no frame when they were forked.
pub type Entry = unmapped | zeros | page(u32) | table(u32) | cell(u32)

fn Entry.is_reference(self) -> Bool { self is :page(_) | :table(_) | :cell(_) }

const group_size = table_size / 64

// Copying or freeing a table visits all that it refers to, and most tables refer to little. So
// `groups` has a bit for each run of entries, which is set once the run has held a reference.
pub type Table { pub readonly entries: [Entry; table_size], groups: u64 }

pub fn Table.filled(entry: Entry) -> Table {
  require not entry.is_reference()

  Table { entries: [entry; table_size], groups: 0 }
}

pub fn Table.set(edit self, index: Int, entry: Entry) {
  @entries[index] = entry
  if entry.is_reference() { @groups |= 1 << (index / group_size) }
}

// The indexes of all the references, along with a few others.
pub fn Table.reference_indexes(self) -> ReferenceIndexes { ReferenceIndexes { groups: @groups } }

pub type ReferenceIndexes { groups: u64, index: Int = 0, end: Int = 0 }

pub ReferenceIndexes is Iterator {
  fn next(edit self) -> Int? {
    if @index == @end {
      if @groups == 0 { return none }
      @index = Int(@groups.trailing_zeros()) * group_size
      @end = @index + group_size
      @groups &= @groups - 1
    }

    @index += 1
    @index - 1
  }
}
