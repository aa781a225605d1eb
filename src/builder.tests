// 0 and 1 are any types, and 2 is aligned to at most 8.
fn sample() -> Builder {
  Builder.new(Frozen.of([Bounds {}, Bounds {}, Bounds { max_align: 8 }]), step_limit: 10)
}

test "constants are worked out, and take no step" {
  var builder = sample()
  expect builder.add(:constant(3), :constant(4)) == :constant(7)
  expect builder.round(:constant(7), :constant(4)) == :constant(8)
  expect builder.max_of_alignments(:constant(2), :constant(4)) == :constant(4)
  expect builder.steps.is_empty()
}

test "a step that would do nothing is left out" {
  var builder = sample()
  expect builder.add(:constant(0), :size_of(0)) == :size_of(0)
  expect builder.round(:size_of(0), :align_of(0)) == :size_of(0)
  expect builder.round(:constant(0), :align_of(0)) == :constant(0)
  expect builder.round(:constant(24), :align_of(2)) == :constant(24)
  expect builder.max_of_alignments(:align_of(2), :constant(8)) == :constant(8)
  expect builder.max_of_alignments(:constant(1), :align_of(0)) == :align_of(0)
  expect builder.steps.is_empty()
}

test "a rounding that may do something is kept" {
  var builder = sample()
  expect builder.round(:size_of(0), :align_of(1)) == :step(0)
  expect builder.round(:constant(12), :align_of(2)) == :step(1)
}

test "repeated work is shared, in either order" {
  var builder = sample()
  expect builder.add(:size_of(0), :size_of(1)) == builder.add(:size_of(1), :size_of(0))
  both = builder.max_of_alignments(:align_of(0), :align_of(1))
  expect builder.max_of_alignments(:align_of(1), :align_of(0)) == both
    and builder.max_of_alignments(both, :align_of(0)) == both
  expect builder.steps.size == 2
}

test "a constant that's too large stays a sum" {
  var builder = sample()
  expect builder.add(:constant(amounts.max_size), :constant(1)) == :step(0)
}

test "a full builder refuses only a step that's new" {
  var builder = Builder.new(Frozen.of([Bounds {}]), step_limit: 1)
  twice = builder.add(:size_of(0), :size_of(0))
  expect builder.add(:size_of(0), :size_of(0)) == twice
  expect builder.round(twice, :align_of(0)) == twice
  expect builder.add(:constant(3), :constant(4)) == :constant(7)
  expect builder.add(twice, :size_of(0)) fails OutOfSteps
}

test "a maximum of sizes takes a step only if either may be the larger" {
  var builder = sample()
  expect builder.max(:size_of(0), :size_of(0)) == :size_of(0)
  expect builder.max(:constant(0), :size_of(0)) == :size_of(0)
  expect builder.max(:align_of(2), :constant(12)) == :constant(12)
  expect builder.steps.is_empty()
  expect builder.max(:size_of(0), :constant(12)) == :step(0)
  expect builder.max(:constant(12), :size_of(0)) == :step(0)
  expect builder.max(:step(0), :constant(12)) == :step(0)
  expect builder.max(:step(0), :constant(13)) == :step(1)
}

test "a number that's too large doesn't hide one that may be larger still" {
  var builder = sample()
  huge = builder.add(:constant(amounts.max_size), :constant(1))
  expect builder.max(huge, :size_of(0)) == :step(1)
}
