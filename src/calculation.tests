// The layout of { first: A, second: B }, written by hand.
fn pair() -> Calculation {
  Calculation {
    steps: [
      Step { operation: :round, left: :size_of(0), right: :align_of(1) },
      Step { operation: :add, left: :step(0), right: :size_of(1) },
      Step { operation: :max, left: :align_of(0), right: :align_of(1) },
      Step { operation: :round, left: :step(1), right: :step(2) },
    ],
    results: Results { offsets: [:constant(0), :step(0)], size: :step(3), align: :step(2) },
  }
}

test "a calculation is run on its arguments" {
  expect pair().run([Shape { size: 12, align: 4 }, Shape { size: 8, align: 8 }])
    == Layout { offsets: [0, 16], shape: Shape { size: 24, align: 8 } }
}

test "the largest size fits, and one byte more overflows" {
  byte = Shape { size: 1, align: 1 }
  expect pair().run([Shape { size: max_size - 1, align: 1 }, byte]).shape.size == max_size
  expect pair().run([Shape { size: max_size, align: 1 }, byte]) fails Overflow {}
}

test "padding alone can overflow" {
  expect pair()
    .run([Shape { size: max_size, align: 1 }, Shape { size: 0, align: 2 }]) fails Overflow {}
}

test "pruning drops the steps that no result needs, and renumbers the rest" {
  only_align = Results { ..pair().results, offsets: [], size: :constant(0) }
  expect Calculation { ..pair(), results: only_align }.pruned() == Calculation {
    steps: [Step { operation: :max, left: :align_of(0), right: :align_of(1) }],
    results: Results { offsets: [], size: :constant(0), align: :step(0) },
  }

  expect pair().pruned() == pair()
}

test "a step's uses are counted only where they matter" {
  expect pair().use_counts() == [2, 1, 2, 1]
  expect count_uses(pair().steps, Results { ..pair().results, size: :constant(0) }) == [1, 0, 1, 0]
}
