// What a space may do with a page.

// None of these implies another.
pub data Rights { read: Bool = false, write: Bool = false, execute: Bool = false }

// A region has these if it's mapped without naming any.
pub const default_rights = Rights { read: true, write: true }

pub type Access = reading | writing | fetching

internal inline fn Rights.allows(self, access: Access) -> Bool {
  match access {
    :reading => @read
    :writing => @write
    :fetching => @execute
  }
}
