// 0 is any type, 1 is aligned to at most 8, 2 is aligned to at least 4, and 3 is unpadded.
const parameters: List<Bounds> = [
  Bounds {},
  Bounds { max_align: 8 },
  Bounds { min_align: 4 },
  Bounds { is_padded: false },
]

fn size(at: Size) -> Facts { of_size(at, parameters) }
fn align(at: Size) -> Facts { of_align(at, parameters) }
fn plus(a: Facts, n: ByteCount) -> Facts { of_sum(a, of_constant(n), parameters) }
fn divides(step: Facts, n: Facts) -> Bool { n.is_multiple_of(step, parameters) }

test "a size is a multiple of its own alignment, unless it's unpadded" {
  expect divides(align(0), size(0)) and not divides(align(1), size(0))
  expect not divides(align(3), size(3))
}

test "bounds on an alignment tell what it divides, and what divides it" {
  expect divides(align(1), of_constant(24)) and not divides(align(1), of_constant(12))
  expect divides(of_constant(4), size(2)) and not divides(of_constant(8), size(2))
  expect divides(align(0), of_constant(0))
}

test "a sum keeps what both of its terms are multiples of" {
  expect divides(align(1), plus(size(1), 8)) and not divides(align(1), plus(size(1), 4))
  expect not divides(of_constant(4), plus(size(2), 1))
  expect divides(of_constant(4), plus(plus(size(2), 1), 3))
}

test "a rounding keeps what its input was a multiple of" {
  both = of_rounding(size(0), align(2))
  expect divides(align(0), both) and divides(align(2), both) and not divides(align(3), both)
  expect divides(of_constant(4), of_rounding(of_constant(12), align(0)))
}

test "a number whose range is one value is a constant, unless it's too large" {
  expect of_rounding(plus(align(1), 1), of_constant(16)).constant() == 16
  expect of_rounding(plus(align(1), 1), of_constant(8)).constant() is none
  expect plus(of_constant(amounts.max_size), 1).constant() is none
}

test "a maximum of sizes keeps only what both of them are multiples of" {
  either = of_operation(:max, size(2), of_constant(24), parameters)
  expect either.least == 24 and not either.is_alignment
  expect divides(of_constant(4), either) and not divides(of_constant(8), either)
  expect not divides(align(2), either)
  expect divides(align(1), of_operation(:max, size(1), of_constant(24), parameters))
}
