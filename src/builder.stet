// Builds the steps of a calculation, leaving out those that would do nothing or repeat another.
part maximums, overlays, roundings, tallies

import ./amounts { ByteCount, capped, highest, rounded }
import ./calculation { Calculation, Operation, Results, Step, Term, applied, are_distinct, value }
import ./facts { Facts }
import ./shapes { Bounds, ExactShape, are_permitted, smallest }

pub type Builder {
  pub readonly parameters: Frozen<List<Bounds>>,
  pub readonly step_limit: Size,
  pub readonly steps: List<Step> = [],
  step_facts: List<Facts> = [],
  tallies: List<List<Copies>?> = [],  // for each step that's a sum
  positions: Map<Step, Size> = Map(),
}
  claim @steps.size <= @step_limit
  claim @step_facts.size == @steps.size and @tallies.size == @steps.size
  claim every step, at in @positions { at < @steps.size and @steps[at] == step }
  claim every at, step in @steps {
    step.left.is_defined(at, @parameters.size) and step.right.is_defined(at, @parameters.size)
  }
  claim every at, step in @steps { @positions.get(step) == at and is_in_order(step) }
  claim every step in @steps { @is_suited(step) }
  claim every at, kept in @tallies {
    if kept is some(tally) { @adds_up(tally, :step(at)) }
  }
  claim every arguments: [ExactShape] {
    if are_permitted(arguments, @parameters) {
      every at in 0..@steps.size {
        @step_facts[at].describe(value(:step(at), @steps, arguments), arguments)
      }
    }
  }
  claim every at, known in @step_facts { known.least == @least_value(:step(at)) }
  claim every at, known in @step_facts { known.most == @most_value(:step(at)) }

// A new step was needed, and the builder already has as many as it may.
pub data OutOfSteps {}

pub fn Builder.new(take parameters: Frozen<List<Bounds>>, step_limit: Size) -> Builder {
  Builder { parameters, step_limit }
}

pub fn Builder.has(self, term: Term) -> Bool { term.is_defined(@steps.size, @parameters.size) }

pub spec fn Builder.has_all(self, results: Results) -> Bool {
  @has(results.size) and @has(results.align) and every offset in results.offsets { @has(offset) }
}

pub spec fn Builder.value(self, term: Term, arguments: [ExactShape]) -> Int {
  value(term, @steps, arguments)
}

// A term's value for the smallest arguments.
pub spec fn Builder.least_value(self, term: Term) -> Int {
  capped(@value(term, smallest(@parameters)))
}

// A term's value for the largest arguments.
pub spec fn Builder.most_value(self, term: Term) -> Int {
  capped(@value(term, shapes.largest(@parameters)))
}

// Whether every term of an earlier builder still means the same in this one.
pub spec fn Builder.extends(self, earlier: Builder) -> Bool {
  @parameters == earlier.parameters
    and @step_limit == earlier.step_limit
    and @steps.size >= earlier.steps.size
    and every term: Term, arguments: [ExactShape] {
      if earlier.has(term) { @value(term, arguments) == earlier.value(term, arguments) }
    }
}

// So the results that it had stand for the same numbers too.
pub proof fn layout_is_kept(
  results: Results,
  before: Builder,
  after: Builder,
  arguments: [ExactShape],
) {
  about after.extends(before), results.layout(before.steps, arguments)
  claim if after.extends(before) and before.has_all(results) {
    results.layout(after.steps, arguments) == results.layout(before.steps, arguments)
  }
}

// Whether two terms are the same number, for all permitted arguments.
pub spec fn Builder.equals(self, a: Term, b: Term) -> Bool {
  @has(a) and @has(b) and every arguments: [ExactShape] {
    if are_permitted(arguments, @parameters) { @value(a, arguments) == @value(b, arguments) }
  }
}

// Whether two sets of results are the same numbers, for all permitted arguments.
pub spec fn Builder.are_equal(self, a: Results, b: Results) -> Bool {
  @has_all(a) and @has_all(b) and every arguments: [ExactShape] {
    if are_permitted(arguments, @parameters) {
      a.layout(@steps, arguments) == b.layout(@steps, arguments)
    }
  }
}

// Whether `term` equals the operation on `left` and `right`, for all permitted arguments.
pub spec fn Builder.computes(
  self,
  term: Term,
  operation: Operation,
  left: Term,
  right: Term,
) -> Bool {
  @has(term) and @has(left) and @has(right) and every arguments: [ExactShape] {
    if are_permitted(arguments, @parameters) {
      @value(term, arguments)
        == applied(operation, @value(left, arguments), @value(right, arguments))
    }
  }
}

pub spec fn Builder.is_alignment(self, term: Term) -> Bool {
  every arguments: [ExactShape] {
    if are_permitted(arguments, @parameters) { amounts.is_alignment(@value(term, arguments)) }
  }
}

// Numbers are only rounded to alignments.
spec fn Builder.is_suited(self, step: Step) -> Bool {
  step.operation != :round or @is_alignment(step.right)
}

pub fn Builder.apply(edit self, operation: Operation, left: Term, right: Term) -> Term {
  require @has(left), @has(right)
  claim @extends(old self) and if succeeds { @computes(result, operation, left, right) }

  match operation {
    :add => @add(left, right)
    :max => @max(left, right)
    :round => @round(left, right)
  }
}

pub fn Builder.add(edit self, a: Term, b: Term) -> Term {
  require @has(a), @has(b)
  claim @extends(old self) and if succeeds { @computes(result, :add, a, b) }

  // A sum can be as long as memory allows, so nothing may follow one by recursion.
  claim never panics

  if a == :constant(0) { return b }
  if b == :constant(0) { return a }

  // (x + 1) + 2 is x + 3.
  sum = in_order(:add, a, b)
  if sum.right is :constant(second)
      and @step_of(sum.left) is some(Step { operation: :add, left, right: :constant(first) })
      and ByteCount.of(first + second) is some(total) {
    return @emit(in_order(:add, left, :constant(total)))
  }

  @emit(sum)
}

// Returns a calculation of the results, with just the steps that they depend on.
pub fn Builder.finish(take self, take results: Results) -> Calculation {
  claim are_distinct(result.steps) and result.steps.size <= @steps.size
  claim every arguments: [ExactShape] {
    result.layout(arguments) == (old results).layout(old @steps, arguments)
  }

  Calculation { steps: @into_steps(), results }.pruned()
}

// Frees the rest of the builder, which is most of a large record's memory.
fn Builder.into_steps(take self) -> List<Step> { take @steps }

pub fn Builder.facts(self, term: Term) -> Facts {
  require @has(term)
  claim result.least == @least_value(term) and result.most == @most_value(term)
  claim every arguments: [ExactShape] {
    if are_permitted(arguments, @parameters) { result.describe(@value(term, arguments), arguments) }
  }

  match term {
    :constant(n) => facts.of_constant(n)
    :size_of(at) => facts.of_size(at, @parameters)
    :align_of(at) => facts.of_align(at, @parameters)
    :step(at) => @step_facts[at]
  }
}

// Returns true only if n is a multiple of the alignment for all permitted arguments.
pub fn Builder.is_multiple(self, n: Term, alignment: Term) -> Bool {
  require @has(n), @has(alignment)
  claim every arguments: [ExactShape] {
    if are_permitted(arguments, @parameters) {
      amounts.is_alignment(@value(alignment, arguments))
        and (not result or amounts.is_multiple(@value(n, arguments), @value(alignment, arguments)))
    }
  } by {
    x = @value(n, arguments)
    y = @value(alignment, arguments)
    facts.multiple_is_sound(@facts(n), @facts(alignment), @parameters, arguments, x, y)
  }

  @facts(n).is_multiple_of(@facts(alignment), @parameters)
}

// Returns the step that works a term out, if it has one.
fn Builder.step_of(self, term: Term) -> Step? {
  require @has(term)
  claim if result is some(step) { @computes(term, step.operation, step.left, step.right) }

  if term is :step(at) { @steps[at] } else { none }
}

// Adds a step, unless it's already there or its result is always the same.
fn Builder.emit(edit self, step: Step) -> Term {
  require @has(step.left), @has(step.right)
  proved require @is_suited(step), is_in_order(step)
  claim @extends(old self)
    and if succeeds { @computes(result, step.operation, step.left, step.right) }

  if @positions.get(step) is some(at) { return :step(at) }

  tally: List<Copies>? = if step.operation == :add {
    @tally_of_sum(step.left, step.right)
  } else {
    none
  }

  known = if tally is some(counted) { @facts_of_sum(step, counted) } else { @facts_of_step(step) }
  if known.constant() is some(n) { return :constant(n) }
  if @steps.size == @step_limit { fail OutOfSteps {} }

  at = @steps.size
  @steps.push(step)
  @step_facts.push(known)
  @tallies.push(tally)
  @positions[step] = at
  prove @extends(old self)
  prove every earlier in (old @steps) { @is_suited(earlier) }
  prove @is_suited(step)
  prove every i in 0..@tallies.size, arguments: [ExactShape] {
    if @tallies[i] is some(kept) {
      total(kept, @steps, arguments) == total(kept, old @steps, arguments)
    }
  } by {
    if @tallies[i] is some(kept) { total_is_kept(kept, old self, @steps, arguments) }
  }

  :step(at)
}

fn Builder.facts_of_step(self, step: Step) -> Facts {
  require @has(step.left), @has(step.right)
  claim result.least == capped(@outcome(step, smallest(@parameters))) by {
    arguments = smallest(@parameters)
    x = @value(step.left, arguments)
    y = @value(step.right, arguments)
    facts.least_is_exact(
      step.operation,
      @facts(step.left),
      @facts(step.right),
      @parameters,
      arguments,
      x,
      y,
    )
  }

  claim result.most == capped(@outcome(step, shapes.largest(@parameters))) by {
    arguments = shapes.largest(@parameters)
    x = @value(step.left, arguments)
    y = @value(step.right, arguments)
    facts.most_is_exact(
      step.operation,
      @facts(step.left),
      @facts(step.right),
      @parameters,
      arguments,
      x,
      y,
    )
  }

  claim every arguments: [ExactShape] {
    if are_permitted(arguments, @parameters) {
      result.describe(@outcome(step, arguments), arguments)
    }
  } by {
    left = @facts(step.left)
    right = @facts(step.right)
    x = @value(step.left, arguments)
    y = @value(step.right, arguments)
    facts.operation_is_sound(step.operation, left, right, @parameters, arguments, x, y)
  }

  facts.of_operation(step.operation, @facts(step.left), @facts(step.right), @parameters)
}

spec fn Builder.outcome(self, step: Step, arguments: [ExactShape]) -> Int {
  applied(step.operation, @value(step.left, arguments), @value(step.right, arguments))
}

// Puts the terms of a sum or a maximum in one order, so that `b + a` is found to repeat `a + b`.
fn in_order(operation: Operation, a: Term, b: Term) -> Step {
  if rank(a) <= rank(b) {
    Step { operation, left: a, right: b }
  } else {
    Step { operation, left: b, right: a }
  }
}

spec fn is_in_order(step: Step) -> Bool {
  step.operation == :round or rank(step.left) <= rank(step.right)
}

// Constants come last.
fn rank(term: Term) -> (Int, Int) {
  match term {
    :step(at) => (0, at)
    :align_of(at) => (1, at)
    :size_of(at) => (2, at)
    :constant(n) => (3, Int(n))
  }
}
