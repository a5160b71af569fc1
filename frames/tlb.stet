// A translation lookaside buffer, which remembers the pages that recent addresses led to.

import ../spaces { Space }
import ./layout { Spot, page_number, page_offset, page_size }

const line_count = 1024

// A key is a space's serial number plus the epoch, so a line that matches also shows that its space
// is alive. `write_key` only matches if the page can be written in place.
data Line { read_key: Int, write_key: Int, start: Int, page: Int }

const no_key = -1
const empty_line = Line { read_key: no_key, write_key: no_key, start: 0, page: 0 }

// The epoch starts again from here, long before a key could overflow.
const max_epoch = 1 << 62

pub type Epoch = Int where 0 <= it <= max_epoch

// No line has a key of `key_limit` or more.
pub type Tlb { lines: Box<[Line; line_count]>, epoch: Epoch = 0, key_limit: Int = 0 }

pub fn Tlb.new() -> Tlb { Tlb { lines: Box.of([empty_line; line_count]) } }

// Relatives use the same addresses, so the slot is mixed in to keep them off each other's lines.
inline fn line_index(space: Space, address: Int) -> Int {
  (page_number(address) +% space.slot *% 633) & (line_count - 1)
}

inline fn Tlb.key(self, space: Space) -> Int { @epoch + space.serial }

// Returns the page of an access that's all in one page, if that's remembered.
pub inline fn Tlb.readable(self, space: Space, address: Int, size: Size) -> Spot? {
  line = @lines[line_index(space, address)]
  if line.read_key == @key(space) { line.hit(address, size) } else { none }
}

pub inline fn Tlb.writable(self, space: Space, address: Int, size: Size) -> Spot? {
  line = @lines[line_index(space, address)]
  if line.write_key == @key(space) { line.hit(address, size) } else { none }
}

// The distance is taken modulo 2^64, so that one comparison tests both ends of the access.
inline fn Line.hit(self, address: Int, size: Size) -> Spot? {
  offset = u64.wrap(address -% @start)
  if size <= page_size and offset <= u64(page_size - size) {
    Spot { page: @page, offset: Int(offset) }
  } else {
    none
  }
}

// Replaces any line that the space has for this address. Returns the epoch, for `forget_since`.
pub inline fn Tlb.put(
  edit self,
  space: Space,
  address: Int,
  page: Int,
  is_writable: Bool,
) -> Epoch {
  key = @key(space)
  @key_limit = max(@key_limit, key + 1)
  @lines[line_index(space, address)] = Line {
    read_key: key,
    write_key: if is_writable { key } else { no_key },
    start: address - page_offset(address),
    page,
  }

  @epoch
}

// Drops the lines of a space whose last `put` returned this epoch. If it may still have any, all
// spaces lose theirs at once, by a move to keys that no line has.
pub fn Tlb.forget_since(edit self, last_put: Epoch?) {
  if last_put != @epoch { return }
  if @key_limit <= max_epoch { @epoch = @key_limit } else { self = Tlb.new() }
}
