// Whatever is concluded from true facts is true. These are lemmas, and not claims on the functions,
// because a lemma's numbers have no limit, and so it also covers layouts that overflow.
part of facts

pub proof fn operation_is_sound(
  operation: Operation,
  a: Facts,
  b: Facts,
  parameters: [Bounds],
  arguments: [ExactShape],
  x: Int,
  y: Int,
) {
  require are_permitted(arguments, parameters), suits(operation, b)
  require a.describe(x, arguments), b.describe(y, arguments)
  claim of_operation(operation, a, b, parameters).describe(applied(operation, x, y), arguments)

  if operation == :add {
    sum_is_sound(a, b, parameters, arguments, x, y)
  } else if a.is_alignment and b.is_alignment {
    larger_alignment_is_sound(a, b, parameters, arguments, x, y)
    amounts.rounded_alignment_is_max(x, y)
  } else if operation == :max {
    larger_is_sound(a, b, parameters, arguments, x, y)
  } else {
    rounding_is_sound(a, b, parameters, arguments, x, y)
  }
}

// If both numbers are at their least, then so is the outcome.
pub proof fn least_is_exact(
  operation: Operation,
  a: Facts,
  b: Facts,
  parameters: [Bounds],
  arguments: [ExactShape],
  x: Int,
  y: Int,
) {
  require suits(operation, b), a.describe(x, arguments), b.describe(y, arguments)
  require a.least == capped(x), b.least == capped(y)
  claim of_operation(operation, a, b, parameters).least == capped(applied(operation, x, y))

  if operation == :round and a.is_alignment { amounts.rounded_alignment_is_max(x, y) }
}

// If both numbers are at their most, then so is the outcome.
pub proof fn most_is_exact(
  operation: Operation,
  a: Facts,
  b: Facts,
  parameters: [Bounds],
  arguments: [ExactShape],
  x: Int,
  y: Int,
) {
  require suits(operation, b), a.describe(x, arguments), b.describe(y, arguments)
  require a.most == capped(x), b.most == capped(y)
  claim of_operation(operation, a, b, parameters).most == capped(applied(operation, x, y))

  if operation == :round and a.is_alignment { amounts.rounded_alignment_is_max(x, y) }
}

pub proof fn least_is_reached(a: Facts, step: Facts, arguments: [ExactShape], x: Int, y: Int) {
  require step.is_alignment, a.describe(x, arguments), step.describe(y, arguments)
  claim rounded(a.least, step.least) <= rounded(x, y)

  amounts.rounding_grows(a.least, step.least, x, y)
}

pub proof fn copies_are_sound(
  a: Facts,
  count: ByteCount,
  parameters: [Bounds],
  arguments: [ExactShape],
  x: Int,
) {
  require are_permitted(arguments, parameters), a.describe(x, arguments)
  claim of_copies(a, count).describe(count * x, arguments)

  factor_is_sound(a, parameters, arguments, x)
  amounts.factors_multiply(x, a.factor(), count, of_copies(a, count).modulus)
}

pub proof fn factors_are_sound(a: Facts, b: Facts, arguments: [ExactShape], n: Int) {
  claim if a.describe(n, arguments) and b.describe(n, arguments) {
    a.with_factors(b).describe(n, arguments)
  }
}

pub proof fn padding_is_sound(
  known: Facts,
  step: Facts,
  arguments: [ExactShape],
  n: Int,
  alignment: Int,
) {
  require step.is_alignment, known.describe(n, arguments), step.describe(alignment, arguments)
  claim if known.padding(step) is some(padding) { rounded(n, alignment) == n + padding }

  if step.most <= known.modulus {
    amounts.rounding_skips_multiples(n - known.residue, known.residue, alignment)
    amounts.rounding_grows(known.residue, step.least, known.residue, alignment)
    amounts.rounding_grows(known.residue, alignment, known.residue, step.most)
  }
}

pub proof fn alignment_is_sound(
  known: Facts,
  step: Facts,
  arguments: [ExactShape],
  n: Int,
  alignment: Int,
) {
  require step.is_alignment, known.describe(n, arguments), step.describe(alignment, arguments)
  claim if known.is_alignment { rounded(n, alignment) == max(n, alignment) }
  claim if known.next_power(step) is some(power) {
    rounded(n, alignment) == max(Int(power), alignment)
  }

  if known.next_power(step) is some(power) {
    amounts.roundings_merge(n, step.least, alignment)
    amounts.rounded_alignment_is_max(power, alignment)
  }
}

pub proof fn multiple_is_sound(
  known: Facts,
  step: Facts,
  parameters: [Bounds],
  arguments: [ExactShape],
  n: Int,
  alignment: Int,
) {
  require are_permitted(arguments, parameters), step.is_alignment
  require known.describe(n, arguments), step.describe(alignment, arguments)
  claim if known.is_multiple_of(step, parameters) { is_multiple(n, alignment) }

  factor_is_sound(known, parameters, arguments, n)
}

pub proof fn parts_are_sound(
  known: Facts,
  other: Facts,
  parts: [Term],
  parameters: [Bounds],
  arguments: [ExactShape],
  x: Int,
  y: Int,
) {
  require are_permitted(arguments, parameters), known.is_alignment, other.is_alignment
  require known.describe(x, arguments), other.describe(y, arguments)
  require known.are_made_of(parts, other)
  claim every part in parts { value(part, [], arguments) <= x }
  claim x <= y or any part in parts { value(part, [], arguments) == x }

  prove every p in 0..arguments.size {
    if known.aligned_to.has(p) { arguments[p].align <= x }
  }

  prove every p in 0..arguments.size {
    if other.aligned_to.has(p) { arguments[p].align <= y }
  }
}

proof fn factor_is_sound(known: Facts, parameters: [Bounds], arguments: [ExactShape], n: Int) {
  require are_permitted(arguments, parameters), known.describe(n, arguments)
  claim is_multiple(n, known.factor())
  claim every p in 0..parameters.size {
    if known.is_aligned_to(p, parameters) { is_multiple(n, arguments[p].align) }
  }

  amounts.multiple_of_smaller_alignment(n - known.residue, known.factor(), known.modulus)
}

proof fn sum_is_sound(
  a: Facts,
  b: Facts,
  parameters: [Bounds],
  arguments: [ExactShape],
  x: Int,
  y: Int,
) {
  require are_permitted(arguments, parameters), a.describe(x, arguments), b.describe(y, arguments)
  claim of_sum(a, b, parameters).describe(x + y, arguments)

  modulus = min(a.modulus, b.modulus)

  // The smaller modulus divides the larger, so the first residue holds for it.
  amounts.multiple_of_smaller_alignment(x - a.residue, modulus, a.modulus)

  // So does the second.
  amounts.multiple_of_smaller_alignment(y - b.residue, modulus, b.modulus)
  amounts.residues_add(x, a.residue, y, b.residue, modulus)
  factor_is_sound(a, parameters, arguments, x)
  factor_is_sound(b, parameters, arguments, y)
  prove every p in 0..arguments.size {
    if shared_alignments(a, b, parameters).has(p) { is_multiple(x + y, arguments[p].align) }
  }
}

proof fn larger_is_sound(
  a: Facts,
  b: Facts,
  parameters: [Bounds],
  arguments: [ExactShape],
  x: Int,
  y: Int,
) {
  require are_permitted(arguments, parameters), a.describe(x, arguments), b.describe(y, arguments)
  claim of_larger(a, b, parameters).describe(max(x, y), arguments)

  factor_is_sound(a, parameters, arguments, x)
  factor_is_sound(b, parameters, arguments, y)
  modulus = min(a.factor(), b.factor())
  amounts.multiple_of_smaller_alignment(x, modulus, a.factor())
  amounts.multiple_of_smaller_alignment(y, modulus, b.factor())
}

proof fn larger_alignment_is_sound(
  a: Facts,
  b: Facts,
  parameters: [Bounds],
  arguments: [ExactShape],
  x: Int,
  y: Int,
) {
  require are_permitted(arguments, parameters), a.is_alignment, b.is_alignment
  require a.describe(x, arguments), b.describe(y, arguments)
  claim of_larger_alignment(a, b, parameters).describe(max(x, y), arguments)

  both = of_larger_alignment(a, b, parameters)
  amounts.smaller_alignment_divides(both.least, max(x, y))
  prove every p in 0..arguments.size {
    if both.aligned_to.has(p) { is_multiple(max(x, y), arguments[p].align) }
  }
}

proof fn rounding_is_sound(
  a: Facts,
  step: Facts,
  parameters: [Bounds],
  arguments: [ExactShape],
  x: Int,
  y: Int,
) {
  require are_permitted(arguments, parameters), step.is_alignment
  require a.describe(x, arguments), step.describe(y, arguments)
  claim of_rounding(a, step).describe(rounded(x, y), arguments)

  amounts.rounding_keeps_cap(x, y)
  amounts.rounding_grows(a.least, step.least, capped(x), y)
  amounts.rounding_grows(capped(x), y, a.most, step.most)
  factor_is_sound(a, parameters, arguments, x)
  amounts.rounding_keeps_multiples(x, y, a.factor())
  amounts.multiple_of_smaller_alignment(rounded(x, y), step.least, y)
}
