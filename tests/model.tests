// A plain version of the package, with no tables or counts. A space lists its regions and its
// private bytes, and a fork copies all of them.

import cowspace { Fault, PageInfo, Rights }

const page = 4096

// The spaces that inherit a shared region have the same number for it.
data Region { start: Int, end: Int, shared_number: Int?, rights: Rights }

// Each private page that's been written has a number, and spaces with the same number own the page
// together. Those only predict the copies and the frames, and play no part in what's read.
data ModelSpace {
  regions: List<Region> = [],
  bytes: Map<Int, u8> = Map(),
  page_numbers: Map<Int, Int> = Map(),
  pages_copied: Int = 0,
}

fn ModelSpace.region_at(self, address: Int) -> Region {
  @regions.first_where(region => region.start <= address < region.end)
    else fail Fault.unmapped(address)
}

fn ModelSpace.shares(self, number: Int, address: Int) -> Bool {
  @regions.any(region => region.shared_number == number and region.start <= address < region.end)
}

fn ModelSpace.forget_private(edit self, start: Int, end: Int) {
  @bytes.retain((address, _) => not start <= address < end)
  @page_numbers.retain((position, _) => not start <= position * page < end)
}

// What's left of some regions on both sides of a range.
fn outside(regions: [Region], start: Int, end: Int) -> List<Region> {
  pieces = regions.flat_map(region => [
    Region { ..region, end: min(region.end, start) },
    Region { ..region, start: max(region.start, end) },
  ])

  pieces.filter(region => region.start < region.end)
}

// A space is known by its position in the list.
pub type Model {
  spaces: List<ModelSpace> = [],
  shared_bytes: Map<(Int, Int), u8> = Map(),
  numbers_used: Int = 0,
}

pub fn Model.new() -> Model { Model {} }

pub fn Model.create(edit self) { @spaces.push(ModelSpace {}) }

pub fn Model.fork(edit self, who: Int) {
  @spaces.push(ModelSpace { ..@spaces[who], pages_copied: 0 })
}

pub fn Model.destroy(edit self, who: Int) { @spaces.remove(who) }

pub fn Model.map(edit self, who: Int, start: Int, end: Int, is_shared: Bool, rights: Rights) {
  overlaps = @spaces[who].regions.filter(other => max(start, other.start) < min(end, other.end))
  if overlaps.map(other => max(start, other.start)).min() is some(taken) {
    fail Fault.already_mapped(taken)
  }

  @numbers_used += 1
  shared_number = if is_shared { some(@numbers_used) } else { none }
  @spaces[who].regions.push(Region { start, end, shared_number, rights })
}

pub fn Model.unmap(edit self, who: Int, start: Int, end: Int) {
  edit space = @spaces[who]
  space.regions = outside(space.regions, start, end)
  space.forget_private(start, end)
}

pub fn Model.protect(edit self, who: Int, start: Int, end: Int, rights: Rights) {
  var regions = outside(@spaces[who].regions, start, end), next = start
  while next < end {
    region = @spaces[who].region_at(next)
    regions.push(Region { ..region, start: next, end: min(region.end, end), rights })
    next = region.end
  }

  @spaces[who].regions = regions
}

pub fn Model.discard(edit self, who: Int, start: Int, end: Int) {
  var next = start
  while next < end { next = @spaces[who].region_at(next).end }

  wiped = @shared_bytes.keys().filter(((number, address)) => {
    start <= address < end and @spaces[who].shares(number, address)
  })

  kept = wiped.filter(((number, address)) => {
    @spaces.count(space => space.shares(number, address)) > 1
  })

  if kept.map(((_, address)) => address).min() is some(first) {
    fail Fault.forbidden(first - first % page)
  }

  @shared_bytes.retain((key, _) => not wiped.has(key))
  @spaces[who].forget_private(start, end)
}

pub fn Model.query(self, who: Int, address: Int) -> PageInfo {
  Region { rights, shared_number, .. } = @spaces[who].region_at(address)
  PageInfo { rights, sharing: if shared_number is none { :private } else { :shared } }
}

pub fn Model.read(self, who: Int, start: Int, size: Size, is_fetch: Bool = false) -> List<u8> {
  List.filled_by(size, offset => {
    address = start + offset
    region = @spaces[who].region_at(address)
    is_allowed = if is_fetch { region.rights.execute } else { region.rights.read }
    if not is_allowed { fail Fault.forbidden(address) }
    match region.shared_number {
      some(number) => @shared_bytes.get((number, address)) else 0
      none => @spaces[who].bytes.get(address) else 0
    }
  })
}

pub fn Model.write(edit self, who: Int, start: Int, bytes: [u8]) {
  regions = List.filled_by(bytes.size, offset => {
    region = @spaces[who].region_at(start + offset)
    if not region.rights.write { fail Fault.forbidden(start + offset) }
    region
  })

  for offset, byte in bytes {
    address = start + offset
    if regions[offset].shared_number is some(number) {
      @shared_bytes[(number, address)] = byte
    } else {
      @spaces[who].bytes[address] = byte
      @become_sole_owner(who, address / page)
    }
  }
}

fn Model.become_sole_owner(edit self, who: Int, position: Int) {
  if @spaces[who].page_numbers.get(position) is some(number) {
    if @spaces.count(space => space.page_numbers.get(position) == number) == 1 { return }
    @spaces[who].pages_copied += 1
  }

  @numbers_used += 1
  @spaces[who].page_numbers[position] = @numbers_used
}

pub fn Model.pages_copied(self, who: Int) -> Int { @spaces[who].pages_copied }

// The number of different pages that have been written, and that some space still maps.
pub fn Model.pages_in_use(self) -> Int {
  var pages = Set<(Int, Int)>()
  for space in @spaces {
    for position, number in space.page_numbers { pages.add((number, position)) }
    for (number, address), _ in @shared_bytes {
      region = space.region_at(address) catch _ { continue }
      if region.shared_number == number { pages.add((number, address / page)) }
    }
  }

  pages.size
}
