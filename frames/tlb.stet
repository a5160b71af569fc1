// A translation lookaside buffer, which remembers the pages and the directories that recent
// addresses led to.

import ../spaces { Space }
import ./layout { Level, Spot, coverage, directory_level, entry_number, page_size }

const page_line_bits = 10
const page_lines = 1 << page_line_bits
const directory_line_bits = 7
const directory_lines = 1 << directory_line_bits

// A key is a space's serial number plus the epoch, so a line that matches also shows that its space
// is alive. `write_key` only matches if the page or the directory can be changed in place.
data Line { read_key: Int, write_key: Int, start: Int, slot: Int }

const no_key = -1
const empty_line = Line { read_key: no_key, write_key: no_key, start: 0, slot: 0 }

// The epoch starts again from here, long before a key could overflow.
const max_epoch = 1 << 62

pub type Epoch = Int where 0 <= it <= max_epoch

pub type Access = reading | writing

// No line has a key of `key_limit` or more.
pub type Tlb {
  pages: [Line; page_lines] = [empty_line; page_lines],
  directories: [Line; directory_lines] = [empty_line; directory_lines],
  epoch: Epoch = 0,
  key_limit: Int = 0,
  last_shift: Int = 0,  // From the number of a recent page in a long run, to its slot.
}

pub fn Tlb.new() -> Tlb { Tlb {} }

// This is Fibonacci hashing, which keeps neighbors apart, and also regions that start at round
// addresses. Relatives use the same addresses, so the space's slot is mixed in.
inline fn line_index(space: Space, address: Int, level: Level, bits: Int) -> Int {
  number = u64.wrap(entry_number(address, level) +% space.slot *% 633)
  Int((number *% 0x9e37_79b9_7f4a_7c15) >> (64 - bits))
}

inline fn page_line(space: Space, address: Int) -> Int {
  line_index(space, address, 0, page_line_bits)
}

inline fn directory_line(space: Space, address: Int) -> Int {
  line_index(space, address, directory_level, directory_line_bits)
}

inline fn Tlb.key(self, space: Space) -> Int { @epoch + space.serial }

inline fn Line.allows(self, key: Int, access: Access) -> Bool {
  key == if access == :writing { @write_key } else { @read_key }
}

// How far an address is past the line's start. It's taken modulo 2^64, so that one comparison tests
// both ends of an access.
inline fn Line.distance_to(self, address: Int) -> u64 { u64.wrap(address -% @start) }

// Returns where an access is, if it's all in one page and that's remembered.
pub inline fn Tlb.spot(self, space: Space, address: Int, size: Size, access: Access) -> Spot? {
  line = @pages[page_line(space, address)]
  if size > page_size or not line.allows(@key(space), access) { return none }
  offset = line.distance_to(address)
  if offset <= u64(page_size - size) { Spot { page: line.slot, offset: Int(offset) } } else { none }
}

pub inline fn Tlb.directory(self, space: Space, address: Int, access: Access) -> Int? {
  line = @directories[directory_line(space, address)]
  if not line.allows(@key(space), access) { return none }
  if line.distance_to(address) < u64(coverage(directory_level)) { line.slot } else { none }
}

// Where an address probably is, since neighboring pages tend to have neighboring slots. This is
// only for prefetching, and may be anywhere.
pub inline fn Tlb.guess(self, address: Int) -> Spot {
  layout.spot(entry_number(address, 0) +% @last_shift, address)
}

pub inline fn Tlb.guess_like(edit self, address: Int, page: Int) {
  @last_shift = page -% entry_number(address, 0)
}

// A space has to call this before it puts a line, unless it already has one. It passes the latest
// result to `forget_since`.
pub inline fn Tlb.admit(edit self, space: Space) -> Epoch {
  @key_limit = max(@key_limit, @key(space) + 1)
  @epoch
}

inline fn Tlb.line(
  self,
  space: Space,
  address: Int,
  level: Level,
  slot: Int,
  access: Access,
) -> Line {
  Line {
    read_key: @key(space),
    write_key: if access == :writing { @key(space) } else { no_key },
    start: address & ~(coverage(level) - 1),
    slot,
  }
}

// This replaces any line that the space has for the address.
pub inline fn Tlb.put_page(edit self, space: Space, address: Int, page: Int, access: Access) {
  @pages[page_line(space, address)] = @line(space, address, 0, page, access)
}

pub inline fn Tlb.put_directory(edit self, space: Space, address: Int, node: Int, access: Access) {
  @directories[directory_line(space, address)] =
    @line(space, address, directory_level, node, access)
}

pub fn Tlb.forget_directory(edit self, space: Space, address: Int) {
  @directories[directory_line(space, address)] = empty_line
}

// Drops the lines of a space that was last admitted in this epoch. If it may still have any, all
// spaces lose theirs at once, by a move to keys that no line has.
pub inline fn Tlb.forget_since(edit self, admitted: Epoch?) {
  if admitted != @epoch { return }
  if @key_limit <= max_epoch { @epoch = @key_limit } else { @start_again() }
}

fn Tlb.start_again(edit self) {
  @pages.fill(empty_line)
  @directories.fill(empty_line)
  @epoch = 0
  @key_limit = 0
}
