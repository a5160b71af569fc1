expect address_limit == 1 << 48 and coverage(root_level) == address_limit

test entry_index {
  0x0fff, 0            => 0
  0x1000, 0            => 1
  0x20_0000, 2         => 0
  0x20_0000, 3         => 1
  0xffff_ffff_ffff, 11 => 7
}

test "a span stays inside the address space" {
  expect span_at(0, address_limit) is not none
  expect span_at(1, address_limit) is none
  expect span_at(-1, 1) is none and span_at(1, -1) is none
  expect span_at(Int.max_value(), Int.max_value()) is none
}

test "a span is cut at the boundaries of one level" {
  span = Span { start: 4000, end: 8200 }
  expect span.parts(0).map(part => part.size()) == [96, 4096, 8]
  expect span.parts(1).list() == [span]
}
