import ../spaces { Spaces }

test "forgotten lines stay forgotten, even when the epoch starts again" {
  var spaces = Spaces<Int>.new(), tlb = Tlb.new()
  (first, second) = (spaces.add(0), spaces.add(0))
  _ = tlb.put(second, 0x5000, 1, is_writable: true)
  tlb.epoch = each(0, max_epoch - 2, max_epoch)
  for _ in 0..3 {
    last_put = tlb.put(second, 0x1000, 7, is_writable: true)
    expect tlb.writable(second, 0x1008, 8) == Spot { page: 7, offset: 8 }
    tlb.forget_since(last_put)
    for space in [first, second] {
      expect tlb.readable(space, 0x1000, 1) is none and tlb.writable(space, 0x5000, 1) is none
    }
  }
}

test "a space with no lines leaves the others theirs" {
  var spaces = Spaces<Int>.new(), tlb = Tlb.new()
  space = spaces.add(0)
  _ = tlb.put(space, 0x1000, 7, is_writable: false)
  tlb.forget_since(none)
  expect tlb.readable(space, 0x1ff8, 8) is not none and tlb.readable(space, 0x1ff9, 8) is none
  expect tlb.writable(space, 0x1000, 1) is none
}
