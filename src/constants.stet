// Finds the results that are only constant because no size that can be given is above 2^63 - 1, as
// max(size(T), 9223372036854775807) is. This is left until a calculation is listed, since a record
// that uses it may pass it a type that's too large, and that has to show as an overflow.
import ./amounts { is_alignment, max_alignment }
import ./calculation { Calculation, Step, Term, are_distinct, are_in_order, value }
import ./facts { Facts }
import ./shapes { Bounds, ExactShape, Shape, are_permitted, exact }

// Returns the same calculation with those results as constants, or none if it's too small for any.
pub fn fold(found: Calculation, parameters: [Bounds]) -> Calculation? {
  claim if result is some(folded) {
    are_in_order(folded.steps)
      and folded.uses_every_step()
      and (not are_distinct(found.steps) or are_distinct(folded.steps))
      and folded.steps.size <= found.steps.size
  }

  claim every shapes: [Shape] {
    if result is some(folded) and are_permitted(exact(shapes), parameters) {
      folded.layout(exact(shapes)) == found.layout(exact(shapes))
    }
  }

  claim every shapes: [Shape] {
    if result is some(folded)
        and are_permitted(exact(shapes), parameters)
        and are_in_order(found.steps)
        and found.uses_every_step() {
      folded.has_large_step(exact(shapes)) == found.has_large_step(exact(shapes))
    }
  } by {
    if result is some(folded)
        and are_permitted(exact(shapes), parameters)
        and are_in_order(found.steps)
        and found.uses_every_step() {
      calculation.large_step_reaches_result(found, exact(shapes))
      calculation.large_step_reaches_result(folded, exact(shapes))
    }
  }

  least = found.run(parameters.map(bounds => Shape { size: 0, align: bounds.min_align })) catch _ {
    panic("a record that always overflows isn't listed")
  }

  // A size with a limit gives nothing new to find. The builder knew that limit, which is at most
  // 2^62, and has already made a constant of each result that it fixes. A size without one can be
  // 2^62 or more, so only a record that's always as large can have a result that hides it.
  if least.shape.size < max_alignment { return none }

  var known = List<Facts>()
  for at, step in found.steps {
    invariant known.size == at
    invariant every shapes: [Shape] {
      if are_permitted(exact(shapes), parameters) {
        describe(known, found.steps, exact(shapes)) and every done in found.steps[..at] {
          if done.operation == :round {
            is_alignment(value(done.right, found.steps, exact(shapes)))
          }
        }
      }
    }

    left = facts_of(step.left, known, parameters)
    right = facts_of(step.right, known, parameters)
    outcome = facts.of_operation(step.operation, left, right, parameters)
    prove every shapes: [Shape] {
      if are_permitted(exact(shapes), parameters) {
        outcome.describe(value(:step(at), found.steps, exact(shapes)), exact(shapes))
      }
    } by {
      x = value(step.left, found.steps, exact(shapes))
      y = value(step.right, found.steps, exact(shapes))
      facts.operation_is_sound(step.operation, left, right, parameters, exact(shapes), x, y)
    }

    known.push(outcome)
  }

  results = found.results.map(term => fold_term(term, known, parameters))
  Calculation { ..found, results }.pruned()
}

fn fold_term(term: Term, known: [Facts], parameters: [Bounds]) -> Term {
  claim every steps: [Step], shapes: [Shape] {
    if are_permitted(exact(shapes), parameters) and describe(known, steps, exact(shapes)) {
      value(result, steps, exact(shapes)) == value(term, steps, exact(shapes))
    }
  }

  if facts_of(term, known, parameters).constant() is some(n) { :constant(n) } else { term }
}

fn facts_of(term: Term, known: [Facts], parameters: [Bounds]) -> Facts {
  claim every steps: [Step], shapes: [Shape] {
    if are_permitted(exact(shapes), parameters) and describe(known, steps, exact(shapes)) {
      result.describe(value(term, steps, exact(shapes)), exact(shapes))
    }
  }

  match term {
    :constant(n) => facts.of_constant(n)
    :size_of(at) => facts.of_given_size(at, parameters)
    :align_of(at) => facts.of_align(at, parameters)
    :step(at) => known[at]
  }
}

// Whether the facts are true of the first steps.
spec fn describe(known: [Facts], steps: [Step], arguments: [ExactShape]) -> Bool {
  every at in 0..known.size {
    known[at].describe(value(:step(at), steps, arguments), arguments)
  }
}
