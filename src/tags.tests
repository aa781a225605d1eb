test "the smallest tag is chosen, up to the edge of each" {
  expect smallest_for(each(0, 1, 256)) == :u8
  expect smallest_for(each(257, 65_536)) == :u16
  expect smallest_for(each(65_537, 1 << 32)) == :u32
  expect smallest_for((1 << 32) + 1) == :u64
}
