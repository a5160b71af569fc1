// What an entry may lead to besides zeros, which is any of gaps, cells and written pages. It
// doesn't look into a cell, since a relative may change what's there.

// Each node that a write copies has one, so it's a single byte.
pub type Summary = distinct u8

pub const only_zeros = Summary(0)
pub const with_gaps = Summary(1)
pub const with_cells = Summary(2)
pub const with_pages = Summary(4)

pub inline fn Summary.plus(self, other: Summary) -> Summary {
  claim result.kinds() == @kinds().plus(other.kinds())

  Summary(u8(self) | u8(other))
}

pub inline fn Summary.includes(self, other: Summary) -> Bool {
  claim if result { @kinds().includes(other.kinds()) }
  claim if other == with_gaps { result == @kinds().gaps }
  claim if other == with_cells { result == @kinds().cells }

  @plus(other) == self
}

// This is a Summary, for proofs that needn't know how it's encoded.
pub data Kinds { gaps: Bool = false, cells: Bool = false, pages: Bool = false }

pub spec fn Summary.kinds(self) -> Kinds {
  opaque

  claim if self == only_zeros { result == Kinds {} }
  claim if self == with_gaps { result == Kinds { gaps: true } }
  claim if self == with_cells { result == Kinds { cells: true } }
  claim if self == with_pages { result == Kinds { pages: true } }

  Kinds { gaps: (u8(self) & 1) != 0, cells: (u8(self) & 2) != 0, pages: (u8(self) & 4) != 0 }
}

pub spec fn Kinds.plus(self, other: Kinds) -> Kinds {
  Kinds { gaps: @gaps or other.gaps, cells: @cells or other.cells, pages: @pages or other.pages }
}

pub spec fn Kinds.includes(self, other: Kinds) -> Bool {
  (@gaps or not other.gaps) and (@cells or not other.cells) and (@pages or not other.pages)
}
