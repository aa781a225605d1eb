// Finds the roundings and maximums that later roundings make up for. A step's slack is the set of
// alignments that it could be rounded to without changing any result. Nothing here has to be
// proved, since absorption.stet gives the same numbers for any plans.
import ./builder { Builder }
import ./calculation { Results, Step, Term }
import ./facts { Facts }

pub type Plan =
  | unused
  | exact        // It has no slack.
  | loose        // It has slack, which its terms may use.
  | defer_left   // It's a maximum, and later roundings make up for its left term.
  | defer_right  // It's a maximum or a rounding, and they make up for its right term.

type Planner {
  work: read Builder,
  plans: List<Plan>,
  slack: Map<Size, Facts> = Map(),  // for each loose step that hasn't been reached
}

// Returns a plan for each step. It works backward, since a step's slack comes from those that use
// it.
pub fn plan(work: Builder, results: Results) -> List<Plan> {
  claim result.size == work.steps.size

  var planner = Planner { work, plans: List.filled(work.steps.size, :unused) }
  for term in results.offsets { planner.make_exact(term) }
  planner.make_exact(results.size)
  planner.make_exact(results.align)
  for at, step in reverse work.steps {
    if planner.plans[at] == :unused { continue }

    slack = planner.slack.swap_remove(at)
    if step.operation == :add {
      planner.plan_sum(step, slack)
    } else if work.is_max_of_sizes(:step(at)) {
      planner.make_exact(step.left)
      planner.make_exact(step.right)
    } else {
      planner.plan_rounding(at, step, slack else facts.of_constant(1))
    }
  }

  take planner.plans
}

// One term of a sum can be rounded to what divides both the other term and the sum's slack.
fn Planner.plan_sum(edit self, step: Step, own: Facts?) {
  for (term, other) in [(step.left, step.right), (step.right, step.left)] {
    if @is_exact(term) { continue }
    if own is some(slack) and term != other {
      @limit(term, slack.common_factors(@work.facts(other), @work.parameters))
    } else {
      @make_exact(term)
    }
  }
}

// A maximum of alignments is one of them rounded to the other, so it's planned in the same way.
fn Planner.plan_rounding(edit self, at: Size, step: Step, slack: Facts) {
  left = @work.facts(step.left)
  right = @work.facts(step.right)
  if slack.is_multiple_of(right, @work.parameters) {
    @plans[at] = :defer_right
    @limit(step.left, slack)
  } else if step.operation == :max and slack.is_multiple_of(left, @work.parameters) {
    @plans[at] = :defer_left
    @limit(step.right, slack)
  } else {
    @limit(step.left, slack.all_factors(right))
    @limit(step.right, slack.all_factors(left))
  }
}

fn Planner.is_exact(self, term: Term) -> Bool {
  :step(at) = term else return true
  @plans[at] == :exact
}

fn Planner.make_exact(edit self, term: Term) {
  :step(at) = term else return
  if @plans[at] == :loose { _ = @slack.swap_remove(at) }
  @plans[at] = :exact
}

// A step only has the slack that all of its uses allow.
fn Planner.limit(edit self, term: Term, take allowed: Facts) {
  :step(at) = term else return
  if @is_exact(term) { return }

  @plans[at] = :loose
  @slack[at] = if @slack.get(at) is some(known) {
    known.common_factors(allowed, @work.parameters)
  } else {
    allowed
  }
}
