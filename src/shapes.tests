test "each bound is checked, up to its edge" {
  bounds = Bounds { min_align: 2, max_align: 8, size_factor: 4 }
  expect bounds.breach(Shape { size: 4, align: 2 }) is none
  expect bounds.breach(Shape { size: 0, align: 8 }) is none
  expect bounds.breach(Shape { size: 4, align: 1 }) == :min_align
  expect bounds.breach(Shape { size: 16, align: 16 }) == :max_align
  expect bounds.breach(Shape { size: 6, align: 2 }) == :size_factor
  expect bounds.breach(Shape { size: 12, align: 8 }) == :padding
  expect Bounds { ..bounds, is_padded: false }.breach(Shape { size: 12, align: 8 }) is none
}

test "a size may reach its limit, and is refused for that before its padding" {
  bounds = Bounds { max_align: 8, size_limit: 24 }
  expect bounds.breach(Shape { size: each(0, 24), align: each(1, 8) }) is none
  expect bounds.breach(Shape { size: 25, align: each(1, 8) }) == :size_limit
}
