// The rights of pages. A space's rights are one Entry, the root of a tree that's laid out as its
// pages' is, and that's counted and copied in the same way.

import cowspace { Copied, Rights }
import ./layout { Level, Span, coverage, entry_index, root_level, table_size }
import ./pool { Pool }

// No table stays in use if all its pages have the same rights.
pub type Entry = same(Rights) | table(u32)

// This is also what an address has while it isn't mapped.
pub const read_write = Rights { read: true, write: true }

data Table { entries: [Entry; table_size] }

pub type Protections { tables: Pool<Table> }

pub fn Protections.new() -> Protections { Protections { tables: Pool.new() } }

pub fn Protections.in_use(self) -> Int { @tables.in_use() }

pub fn Protections.retain(edit self, entry: Entry) {
  if entry is :table(table) { @tables.retain(table) }
}

// allow(may-not-terminate): a path has at most four tables, and no cycle.
pub fn Protections.release(edit self, entry: Entry) {
  :table(table) = entry else return
  if @tables.owners(table) == 1 {
    for index in 0..table_size { @release(@tables.at(table).entries[index]) }
  }

  @tables.release(table)
}

pub fn Protections.at(self, entry: Entry, address: Int, level: Level = root_level) -> Rights {
  decreases level

  match entry {
    :same(rights) => rights
    :table(table) =>
      @at(@tables.at(table).entries[entry_index(address, level - 1)], address, level - 1)
  }
}

// Trades an entry for one in which a span of whole pages has these rights.
pub fn Protections.set(
  edit self,
  entry: Entry,
  span: Span,
  rights: Rights,
  edit copied: Copied,
  level: Level = root_level,
) -> Entry {
  decreases level

  if @has_all(entry, span, rights, level) { return entry }
  if span.size() == coverage(level) {
    @release(entry)
    return :same(rights)
  }

  table = @own_table(entry, edit copied)
  for part in span.parts(level - 1) {
    index = entry_index(part.start, level - 1)
    child = @set(@tables.at(table).entries[index], part, rights, edit copied, level - 1)
    @tables.at(table).entries[index] = child
  }

  if @tables.at(table).entries.any(child => child != :same(rights)) { return :table(table) }
  @tables.release(table)
  :same(rights)
}

fn Protections.has_all(self, entry: Entry, span: Span, rights: Rights, level: Level) -> Bool {
  decreases level

  :table(table) = entry else return entry == :same(rights)
  for part in span.parts(level - 1) {
    child = @tables.at(table).entries[entry_index(part.start, level - 1)]
    if not @has_all(child, part, rights, level - 1) { return false }
  }

  true
}

// Trades an entry for a table that means the same, and has no other owner.
fn Protections.own_table(edit self, entry: Entry, edit copied: Copied) -> u32 {
  :table(table) = entry else return @tables.add(Table { entries: [entry; table_size] })
  if @tables.owners(table) == 1 { return table }
  copied.tables += 1
  for index in 0..table_size { @retain(@tables.at(table).entries[index]) }
  @tables.unshare(table)
}
