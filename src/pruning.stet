// Drops the steps that no result depends on, and shows that none of those left can overflow unless
// a result does.
part of calculation

// Returns the same calculation, without the steps that no result depends on.
pub fn Calculation.pruned(self) -> Calculation {
  claim every arguments: [ExactShape] { result.layout(arguments) == @layout(arguments) }
  claim result.steps.size <= @steps.size
  claim are_in_order(result.steps) and result.uses_every_step()
  claim if are_distinct(@steps) { are_distinct(result.steps) }
  claim every arguments: [ExactShape] {
    if round_to_alignments(@steps, arguments) { round_to_alignments(result.steps, arguments) }
  }

  uses = @use_counts()
  var steps = List<Step>(), moved_to = List<Size?>()
  spec var origins = List<Size>()
  for at, step in @steps {
    invariant moved_to.size == at and origins.size == steps.size
    invariant every i in 0..at {
      match moved_to[i] {
        some(to) => to < steps.size and origins[to] == i
        none => uses[i] == 0
      }
    }

    invariant every to, i in origins {
      i < at and moved_to[i] == to and uses[i] > 0 and is_moved(steps[to], @steps[i], moved_to)
    }

    invariant every arguments: [ExactShape] {
      every i in 0..at {
        if moved_to[i] is some(to) {
          value(:step(to), steps, arguments) == value(:step(i), @steps, arguments)
        }
      }
    }

    if uses[at] == 0 {
      moved_to.push(none)
      continue
    }

    moved = Step { ..step, left: step.left.moved(moved_to), right: step.right.moved(moved_to) }
    moved_to.push(steps.size)
    spec origins.push(at)
    steps.push(moved)
  }

  Calculation { steps, results: @results.map(term => term.moved(moved_to)) }
}

// Returns a calculation of just the size and the alignment, which is all that another record needs.
pub fn Calculation.outline(self) -> Calculation {
  Calculation { ..self, results: Results { ..@results, offsets: [] } }.pruned()
}

pub fn Calculation.use_counts(self) -> List<Int> { count_uses(@steps, @results) }

// Counts how often each step is used, as a result or by a step that a result depends on.
pub fn count_uses(steps: [Step], results: Results) -> List<Int> {
  claim result.size == steps.size
  claim every at, count in result {
    count == 0
      or count > 0
        and (results.has_step(at)
          or any user in 0..steps.size { result[user] > 0 and steps[user].uses(at) })
  }

  var uses = List.filled(steps.size, 0)
  for offset in results.offsets { count_use(edit uses, offset) }

  count_use(edit uses, results.size)
  count_use(edit uses, results.align)
  for at, step in reverse steps {
    if uses[at] == 0 { continue }
    count_use(edit uses, step.left)
    count_use(edit uses, step.right)
  }

  uses
}

fn count_use(edit uses: [Int], term: Term) {
  if term is :step(at) { uses[at] += 1 }
}

fn Term.moved(self, moved_to: [Size?]) -> Term {
  :step(at) = self else return self
  :step(moved_to[at] else panic("a step that's used is kept"))
}

spec fn is_moved(new: Step, original: Step, moved_to: [Size?]) -> Bool {
  new.operation == original.operation
    and new.left.is_moved(original.left, moved_to)
    and new.right.is_moved(original.right, moved_to)
}

spec fn Term.is_moved(self, original: Term, moved_to: [Size?]) -> Bool {
  :step(at) = original else return self == original
  at < moved_to.size and self is :step(to) and moved_to[at] == to
}

spec fn Term.is_step(self, at: Int) -> Bool { self is :step(i) and i == at }

spec fn Step.uses(self, at: Int) -> Bool { @left.is_step(at) or @right.is_step(at) }

spec fn Results.has_step(self, at: Int) -> Bool {
  @size.is_step(at) or @align.is_step(at) or any offset in @offsets { offset.is_step(at) }
}

// Whether each step is a result, or is used by another.
pub spec fn Calculation.uses_every_step(self) -> Bool {
  every at in 0..@steps.size {
    @results.has_step(at) or any user in @steps { user.uses(at) }
  }
}

// Whether each step only uses those before it.
pub spec fn are_in_order(steps: [Step]) -> Bool {
  every at, step in steps {
    (step.left is not :step(_) or step.left is :step(i) and i < at)
      and (step.right is not :step(_) or step.right is :step(j) and j < at)
  }
}

pub spec fn round_to_alignments(steps: [Step], arguments: [ExactShape]) -> Bool {
  every step in steps {
    if step.operation == :round { is_alignment(value(step.right, steps, arguments)) }
  }
}

// No step gives less than its terms, except that a rounding can give less than its alignment. So
// an overflow in any step reaches a result.
pub proof fn step_fits(found: Calculation, arguments: [ExactShape], at: Size) {
  require are_in_order(found.steps), found.uses_every_step()
  require round_to_alignments(found.steps, arguments), at < found.steps.size
  require value(found.results.size, found.steps, arguments) <= max_size
  require value(found.results.align, found.steps, arguments) <= max_size
  require every offset in found.results.offsets {
    value(offset, found.steps, arguments) <= max_size
  }

  claim value(:step(at), found.steps, arguments) <= max_size
  decreases found.steps.size - at

  if found.steps.find_where(step => step.uses(at)) is some(user) {
    step_fits(found, arguments, user)
  }
}

// Constants and arguments fit, so a result is too large just when some step is.
pub proof fn large_step_reaches_result(found: Calculation, arguments: [ExactShape]) {
  require are_in_order(found.steps),
    found.uses_every_step(),
    round_to_alignments(found.steps, arguments)
  require every shape in arguments { shape.size <= max_size and shape.align <= max_size }

  spec all_fit = found.shape(arguments).size <= max_size
    and found.shape(arguments).align <= max_size
    and every i in 0..found.results.offsets.size {
      value(found.results.offsets[i], found.steps, arguments) <= max_size
    }

  claim found.has_large_step(arguments) == not all_fit

  prove every at: Size {
    if all_fit and at < found.steps.size { value(:step(at), found.steps, arguments) <= max_size }
  } by {
    step_fits(found, arguments, at)
  }
}
