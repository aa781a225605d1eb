// Finds the results that are only constant because no size that can be given is above 2^63 - 1, as
// max(size(T), 9223372036854775807) is. This is left until a calculation is listed, since a record
// that uses it may pass it a type that's too large, and that has to show as an overflow.
import ./amounts { max_alignment }
import ./calculation { Calculation, Term, are_distinct, are_in_order, round_to_alignments, value }
import ./facts { Facts }
import ./shapes { Bounds, Shape, are_permitted, exact }

// Returns the same calculation with those results as constants, or none if it's too small for any.
pub fn fold(found: Calculation, parameters: [Bounds]) -> Calculation? {
  // Every size can be 2^62 or more, so only a number that's as large can hide one.
  least = found.run(parameters.map(bounds => Shape { size: 0, align: bounds.min_align })) catch _ {
    panic("a record that always overflows isn't listed")
  }

  if least.shape.size < max_alignment { return none }

  var known = List<Facts>()
  for step in found.steps {
    left = facts_of(step.left, known, parameters)
    right = facts_of(step.right, known, parameters)
    known.push(facts.of_operation(step.operation, left, right, parameters))
  }

  Calculation {
    ..found,
    offsets: found.offsets.map(offset => folded(offset, known, parameters)),
    size: folded(found.size, known, parameters),
  }.pruned()
}

fn folded(term: Term, known: [Facts], parameters: [Bounds]) -> Term {
  if facts_of(term, known, parameters).constant() is some(n) { :constant(n) } else { term }
}

fn facts_of(term: Term, known: [Facts], parameters: [Bounds]) -> Facts {
  match term {
    :constant(n) => facts.of_constant(n)
    :size_of(at) => facts.of_given_size(at, parameters)
    :align_of(at) => facts.of_align(at, parameters)
    :step(at) => known[at]
  }
}
