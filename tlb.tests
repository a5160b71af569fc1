import ./spaces { Spaces }

test "forgotten lines stay forgotten, even when the epoch starts again" {
  var spaces = Spaces<Int>.new(), tlb = Tlb.new()
  (first, second) = (spaces.add(0), spaces.add(0))
  _ = tlb.admit(second)
  tlb.put_page(second, 0x5000, 1, :writing, any_access)
  tlb.epoch = each(0, max_epoch - 2, max_epoch)
  for _ in 0..3 {
    admitted = tlb.admit(second)
    tlb.put_page(second, 0x1000, 7, :writing, any_access)
    tlb.put_directory(second, 0x1000, 9, :writing)
    expect tlb.directory(second, 0x3fff_ffff, :writing) == 9
    expect tlb.spot(second, 0x1008, 8, :writing) == Spot { page: 7, offset: 8 }
    tlb.forget_since(admitted)
    for space in [first, second] {
      expect tlb.spot(space, 0x1000, 1, :reading) is none
      expect tlb.spot(space, 0x5000, 1, :writing) is none
      expect tlb.directory(space, 0x1000, :reading) is none
    }
  }
}

test "a space with no lines leaves the others theirs" {
  var spaces = Spaces<Int>.new(), tlb = Tlb.new()
  space = spaces.add(0)
  _ = tlb.admit(space)
  tlb.put_page(space, 0x1000, 7, :reading, any_access)
  tlb.forget_since(none)
  expect tlb.spot(space, 0x1ff8, 8, :reading) is not none
  expect tlb.spot(space, 0x1ff9, 8, :reading) is none
  expect tlb.spot(space, 0x1000, 1, :writing) is none
}

test "a page's line answers just the accesses that its rights allow" (rights: Rights) {
  var spaces = Spaces<Int>.new(), tlb = Tlb.new()
  space = spaces.add(0)
  _ = tlb.admit(space)
  tlb.put_page(space, 0x1000, 7, :writing, rights)
  expect (tlb.spot(space, 0x1000, 1, :reading) is not none) == rights.read
  expect (tlb.spot(space, 0x1000, 1, :writing) is not none) == rights.write
  expect (tlb.spot(space, 0x1000, 1, :fetching) is not none) == rights.execute
}
