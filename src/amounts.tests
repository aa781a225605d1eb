test "rounding goes up to the next multiple" {
  expect round(0, 8) == 0 and round(1, 8) == 8 and round(8, 8) == 8 and round(9, 8) == 16
  expect round(5, 1) == 5
  expect divides(4, 0) and divides(4, 12) and not divides(8, 12)
}

test "an overflow is never lost" {
  expect add(max_size, 0) == max_size and add(max_size, 1) == too_large
  expect add(too_large, too_large) == too_large
  expect round(max_size, 1) == max_size and round(max_size, 2) == too_large
  expect round(too_large, max_alignment) == too_large
}
