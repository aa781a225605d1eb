// What's known about a number that depends on a record's parameters, whatever they turn out to be.
// soundness.stet proves that what's concluded here is true.
part soundness

import ./amounts {
  Alignment, Amount, ByteCount, capped, is_alignment, is_multiple, max_alignment, rounded,
  too_large,
}
import ./calculation { Operation, Term, applied, value }
import ./shapes { Bounds, ExactShape, Shape, are_permitted, exact }
import ./subsets { Subset }

pub type Facts {
  // The number is in this range. Adding and rounding never give less for larger inputs, so these
  // are its values for the smallest and the largest arguments.
  pub readonly least: Amount,
  pub readonly most: Amount,

  // The number is `residue` more than a multiple of `modulus`.
  modulus: Alignment,
  residue: ByteCount,

  // The number is a multiple of the alignment of each of these parameters.
  aligned_to: Subset,

  // The number is exactly the largest of those alignments and `least`. Then `aligned_to` only has
  // the ones that can be above `least`.
  pub readonly is_alignment: Bool,

  // This is false if one of those alignments is always at least `least`.
  needs_least: Bool = true,
}
  claim @residue < @modulus
  claim if @is_alignment { is_alignment(@least) and is_alignment(@most) }

// Whether the facts are true of n, for a record that's given these arguments.
pub spec fn Facts.describe(self, n: Int, arguments: [ExactShape]) -> Bool {
  opaque
  @least <= capped(n) <= @most
    and is_multiple(n - @residue, @modulus)
    and (every p in 0..arguments.size {
      if @aligned_to.has(p) { is_multiple(n, arguments[p].align) }
    })
    and (not @is_alignment or @describe_alignment(n, arguments))
}

spec fn Facts.describe_alignment(self, n: Int, arguments: [ExactShape]) -> Bool {
  is_alignment(n)
    and (@needs_least and n == @least
      or any p in 0..arguments.size { @aligned_to.has(p) and n == arguments[p].align })
}

pub fn of_constant(n: ByteCount) -> Facts {
  claim every arguments: [ExactShape] { result.describe(n, arguments) }

  Facts {
    least: n,
    most: n,
    modulus: max_alignment,
    residue: n % max_alignment,
    aligned_to: Subset.empty(),
    is_alignment: n.is_power_of_two(),
  }
}

pub fn of_size(at: Size, parameters: [Bounds]) -> Facts {
  claim every arguments: [ExactShape] {
    if are_permitted(arguments, parameters) { result.describe(arguments[at].size, arguments) }
  }

  bounds = parameters[at]
  Facts {
    least: 0,
    most: bounds.largest_size(),
    modulus: if bounds.is_padded {
      max(bounds.size_factor, bounds.min_align)
    } else {
      bounds.size_factor
    },
    residue: 0,
    aligned_to: if bounds.is_padded { Subset.of(at) } else { Subset.empty() },
    is_alignment: false,
  }
}

// Returns the facts of a size that a user gave, which can't be too large.
pub fn of_given_size(at: Size, parameters: [Bounds]) -> Facts {
  claim every shapes: [Shape] {
    if are_permitted(exact(shapes), parameters) { result.describe(shapes[at].size, exact(shapes)) }
  } by {
    known = of_size(at, parameters)
    prove known.describe(exact(shapes)[at].size, exact(shapes))
    amounts.last_multiple_that_fits(shapes[at].size, known.modulus)
  }

  size = of_size(at, parameters)
  Facts { ..size, most: min(size.most, too_large - size.modulus) }
}

pub fn of_align(at: Size, parameters: [Bounds]) -> Facts {
  claim every arguments: [ExactShape] {
    if are_permitted(arguments, parameters) { result.describe(arguments[at].align, arguments) }
  }

  bounds = parameters[at]
  Facts {
    least: bounds.min_align,
    most: bounds.max_align,
    modulus: bounds.min_align,
    residue: 0,
    aligned_to: Subset.of(at),
    is_alignment: true,
    needs_least: false,
  }
}

pub fn of_operation(operation: Operation, a: Facts, b: Facts, parameters: [Bounds]) -> Facts {
  require suits(operation, b)

  match operation {
    :add => of_sum(a, b, parameters)
    :max | :round if a.is_alignment and b.is_alignment => of_larger_alignment(a, b, parameters)
    :max => of_larger(a, b, parameters)
    :round => of_rounding(a, b)
  }
}

// Returns the facts of `count` copies of a number, which have the factors of both.
pub fn of_copies(a: Facts, count: ByteCount) -> Facts {
  unit = of_constant(ByteCount(i128(a.factor()) * count % max_alignment))
  of_multiple(unit.factor(), a.aligned_to)
}

// Returns these facts, with what other facts about the same number say of its factors.
pub fn Facts.with_factors(self, other: Facts) -> Facts {
  aligned_to = @aligned_to.union(other.aligned_to)
  if other.modulus <= @modulus { return Facts { ..self, aligned_to } }

  Facts { ..self, modulus: other.modulus, residue: other.residue, aligned_to }
}

// Numbers are only rounded to alignments.
pub fn suits(operation: Operation, right: Facts) -> Bool {
  operation != :round or right.is_alignment
}

fn of_sum(a: Facts, b: Facts, parameters: [Bounds]) -> Facts {
  modulus = min(a.modulus, b.modulus)
  Facts {
    least: amounts.add(a.least, b.least),
    most: amounts.add(a.most, b.most),
    modulus,
    residue: (a.residue + b.residue) % modulus,
    aligned_to: shared_alignments(a, b, parameters),
    is_alignment: false,
  }
}

// Either number may be the larger, so only their common factors are kept.
fn of_larger(a: Facts, b: Facts, parameters: [Bounds]) -> Facts {
  Facts {
    ..a.common_factors(b, parameters),
    least: max(a.least, b.least),
    most: max(a.most, b.most),
  }
}

// A parameter that neither lists needn't be, since the factor that they share still covers it.
fn shared_alignments(a: Facts, b: Facts, parameters: [Bounds]) -> Subset {
  claim every p in 0..parameters.size {
    if result.has(p) {
      a.is_aligned_to(p, parameters) and b.is_aligned_to(p, parameters)
    }
  }

  if a.aligned_to.is_empty() and b.aligned_to.is_empty() { return Subset.empty() }

  b.alignments_among(a.aligned_to, parameters).union(a.alignments_among(b.aligned_to, parameters))
}

// Returns those of the parameters whose alignments are known to divide this number.
fn Facts.alignments_among(self, others: Subset, parameters: [Bounds]) -> Subset {
  claim never panics
  claim terminates
  claim every p in 0..parameters.size {
    if result.has(p) { others.has(p) and @is_aligned_to(p, parameters) }
  }

  factor = @factor()
  others.keep_in_or(@aligned_to, p => is_at_most(p, factor, parameters))
}

// Rounding an alignment gives the larger of the two, so these are also the facts of that.
fn of_larger_alignment(a: Facts, b: Facts, parameters: [Bounds]) -> Facts {
  require a.is_alignment, b.is_alignment

  least = max(a.least, b.least)
  Facts {
    least,
    most: max(a.most, b.most),
    modulus: least,
    residue: 0,
    aligned_to: a.alignments_above(least, parameters).union(b.alignments_above(least, parameters)),
    is_alignment: true,
    needs_least: (a.needs_least or a.least < least) and (b.needs_least or b.least < least),
  }
}

// Returns the parameters of this alignment that can be above a number. A maximum of thousands is
// built a part at a time, so they're only looked at when its least value grows.
fn Facts.alignments_above(self, least: Amount, parameters: [Bounds]) -> Subset {
  claim never panics
  claim terminates
  claim every p in 0..parameters.size {
    result.has(p) == (@aligned_to.has(p) and (least == @least or parameters[p].max_align > least))
  }

  if least == @least { return @aligned_to }

  @aligned_to.filter(p => not is_at_most(p, least, parameters))
}

// Rounding to one power of two keeps a number a multiple of any other.
fn of_rounding(a: Facts, step: Facts) -> Facts {
  require step.is_alignment

  Facts {
    least: amounts.round(a.least, step.least),
    most: amounts.round(a.most, step.most),
    modulus: max(a.factor(), step.least),
    residue: 0,
    aligned_to: a.aligned_to.union(step.aligned_to),
    is_alignment: false,
  }
}

pub fn Facts.constant(self) -> ByteCount? {
  if @least == @most { ByteCount.of(@least) } else { none }
}

// Returns true only if this number is never less than the other.
pub fn Facts.reaches(self, other: Facts) -> Bool { other.most <= @least and other.most < too_large }

// Returns true only if rounding this number to the alignment can never change it.
pub fn Facts.is_multiple_of(self, step: Facts, parameters: [Bounds]) -> Bool {
  require step.is_alignment

  factor = @factor()
  step.least <= factor
    and step.aligned_to.is_in_or(@aligned_to, p => is_at_most(p, factor, parameters))
}

// Returns how much rounding to the alignment adds to this number, if that's always the same.
pub fn Facts.padding(self, step: Facts) -> ByteCount? {
  require step.is_alignment

  if step.most > @modulus { return none }

  padded = amounts.round(@residue, step.least)
  if padded == amounts.round(@residue, step.most) { padded - @residue } else { none }
}

// Rounds a constant to the smallest value of the alignment, and returns it if it's a power of two.
pub fn Facts.next_power(self, step: Facts) -> Alignment? {
  require step.is_alignment

  Alignment.of(amounts.round(try @constant(), step.least))
}

// Returns the facts of a multiple of each alignment that's known to divide both numbers.
pub fn Facts.common_factors(self, other: Facts, parameters: [Bounds]) -> Facts {
  of_multiple(min(@factor(), other.factor()), shared_alignments(self, other, parameters))
}

// Returns the facts of a multiple of each alignment that's known to divide either number.
pub fn Facts.all_factors(self, other: Facts) -> Facts {
  of_multiple(max(@factor(), other.factor()), @aligned_to.union(other.aligned_to))
}

fn of_multiple(modulus: Alignment, take aligned_to: Subset) -> Facts {
  Facts { least: 0, most: too_large, modulus, residue: 0, aligned_to, is_alignment: false }
}

// An alignment's parts are the fewest parameters' alignments and constants that it's the maximum
// of.
pub fn Facts.part_count(self) -> Int {
  @aligned_to.count() + if @constant_part() is none { 0 } else { 1 }
}

// Returns the parts of this alignment that the other doesn't have, with any constant last.
pub fn Facts.parts_beyond(self, other: Facts) -> List<Term> {
  require @is_alignment, other.is_alignment
  claim @are_made_of(result, other)

  var parts = @aligned_to.list_beyond(other.aligned_to).map(p => Term.align_of(p))
  if @constant_part() is some(n) and other.constant_part() != n { parts.push(:constant(n)) }

  parts
}

fn Facts.constant_part(self) -> Amount? {
  if @needs_least and @least > 1 { @least } else { none }
}

// Whether the parts all come from these facts, and leave out only what the other alignment reaches.
pub spec fn Facts.are_made_of(self, parts: [Term], other: Facts) -> Bool {
  (every part in parts {
    match part {
      :align_of(p) => @aligned_to.has(p)
      :constant(n) => n == @least
      :size_of(_) | :step(_) => false
    }
  })
    and (every p: Size {
      if @aligned_to.has(p) and not other.aligned_to.has(p) {
        any part in parts { part is :align_of(at) and at == p }
      }
    })
    and (not @needs_least
      or @least <= max(other.least, 1)
      or any part in parts { part is :constant(_) })
}

spec fn Facts.is_aligned_to(self, at: Int, parameters: [Bounds]) -> Bool {
  @aligned_to.has(at) or 0 <= at < parameters.size and parameters[at].max_align <= @factor()
}

// Whether the record has a parameter at this position whose alignment is never above the limit.
fn is_at_most(at: Int, limit: Amount, parameters: [Bounds]) -> Bool {
  parameters.get(at) is some(bounds) and bounds.max_align <= limit
}

// The largest power of two that's known to divide the number.
fn Facts.factor(self) -> Alignment {
  claim result <= @modulus and is_multiple(@residue, result)

  if @residue == 0 { @modulus } else { u64(1) << @residue.trailing_zeros() }
}
