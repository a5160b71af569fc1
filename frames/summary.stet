// What an entry may lead to besides zeros, which is any of gaps, cells and written pages. It
// doesn't look into a cell, since a relative may change what's there.

// Each node that a write copies has one, so it's a single byte.
pub type Summary = distinct u8

pub const only_zeros = Summary(0)
pub const with_gaps = Summary(1)
pub const with_cells = Summary(2)
pub const with_pages = Summary(4)

pub inline fn Summary.plus(self, other: Summary) -> Summary { Summary(u8(self) | u8(other)) }

pub inline fn Summary.includes(self, other: Summary) -> Bool { @plus(other) == self }
