// A record's layout as a list of steps, which can be run once its parameters are known.
part pruning

import ./amounts { Alignment, Amount, ByteCount, capped, is_alignment, max_size, rounded }
import ./shapes { ExactShape, Shape, exact }

// A constant, something about the parameter at a position, or the result of an earlier step.
pub type Term = constant(ByteCount) | size_of(Size) | align_of(Size) | step(Size)

// `round` takes its left term up to a multiple of its right one, which is an alignment.
pub type Operation = add | max | round

pub data Step { operation: Operation, left: Term, right: Term }

// The terms that give a record's layout. They only have a meaning beside a list of steps.
pub data Results { offsets: List<Term>, size: Term, align: Term }

pub data Calculation { steps: List<Step>, results: Results }

pub data Layout { offsets: List<ByteCount>, shape: Shape }

// A Layout whose numbers have no limit, so that claims can speak of one that overflows.
pub spec data ExactLayout { offsets: [Int], shape: ExactShape }

pub data Overflow {}

pub spec fn applied(operation: Operation, left: Int, right: Int) -> Int {
  match operation {
    :add => left + right
    :max => max(left, right)
    :round => rounded(left, right)
  }
}

// What a term means, in arithmetic that can't overflow. A step only sees the steps before it.
pub spec fn value(term: Term, steps: [Step], arguments: [ExactShape]) -> Int {
  claim result >= 0
  decreases steps.size

  match term {
    :constant(n) => n
    :size_of(at) if at < arguments.size => max(arguments[at].size, 0)
    :align_of(at) if at < arguments.size => max(arguments[at].align, 0)
    :step(at) if at < steps.size => applied(
      steps[at].operation,
      value(steps[at].left, steps[..at], arguments),
      value(steps[at].right, steps[..at], arguments),
    )
    else => 0
  }
}

// The numbers that the results stand for. Claims compare results by comparing these.
pub spec fn Results.layout(self, steps: [Step], arguments: [ExactShape]) -> ExactLayout {
  ExactLayout {
    offsets: @offsets.map(offset => value(offset, steps, arguments)),
    shape: ExactShape {
      size: value(@size, steps, arguments),
      align: value(@align, steps, arguments),
    },
  }
}

pub spec fn Calculation.layout(self, arguments: [ExactShape]) -> ExactLayout {
  @results.layout(@steps, arguments)
}

pub spec fn Calculation.shape(self, arguments: [ExactShape]) -> ExactShape {
  @layout(arguments).shape
}

pub spec fn Calculation.has_large_step(self, arguments: [ExactShape]) -> Bool {
  any term: Term {
    term is :step(at) and at < @steps.size and value(term, @steps, arguments) > max_size
  }
}

// Whether two steps do the same work. A sum or a maximum is the same with its terms swapped.
pub spec fn Step.repeats(self, other: Step) -> Bool {
  self == other
    or (@operation == other.operation
      and @operation != :round
      and @left == other.right
      and @right == other.left)
}

pub spec fn are_distinct(steps: [Step]) -> Bool {
  every i in 0..steps.size {
    every j in 0..i { not steps[i].repeats(steps[j]) }
  }
}

// Whether the term can be used where there are this many steps and parameters.
pub fn Term.is_defined(self, step_count: Int, parameter_count: Int) -> Bool {
  match self {
    :constant(_) => true
    :size_of(at) | :align_of(at) => at < parameter_count
    :step(at) => at < step_count
  }
}

// Returns the results with each of their terms replaced.
pub fn Results.map(self, replacement: fn(Term) -> Term) -> Results {
  Results {
    offsets: @offsets.map(offset => replacement(offset)),
    size: replacement(@size),
    align: replacement(@align),
  }
}

fn Operation.apply(self, left: Amount, right: Amount) -> Amount {
  match self {
    :add => amounts.add(left, right)
    :max => max(left, right)
    :round => amounts.round(left, Alignment.of(right) else panic("only alignments round"))
  }
}

pub fn Calculation.run(self, arguments: [Shape]) -> Layout fails Overflow {
  // It gives the exact numbers if they fit, and reports an overflow if they don't.
  claim fails
    == (value(@results.size, @steps, exact(arguments)) > max_size
      or any offset in @results.offsets { value(offset, @steps, exact(arguments)) > max_size })
  claim if succeeds {
    result.shape.size == value(@results.size, @steps, exact(arguments))
      and result.shape.align == value(@results.align, @steps, exact(arguments))
      and result.offsets.size == @results.offsets.size
      and every i in 0..@results.offsets.size {
        result.offsets[i] == value(@results.offsets[i], @steps, exact(arguments))
      }
  }

  var values = List<Amount>()
  for at, step in @steps {
    invariant values.size == at
    invariant every i in 0..at {
      values[i] == capped(value(:step(i), @steps, exact(arguments)))
    }

    left = look_up(step.left, values, arguments)
    right = look_up(step.right, values, arguments)
    values.push(step.operation.apply(left, right))
  }

  size = fitting(look_up(@results.size, values, arguments))
  align = Alignment.of(look_up(@results.align, values, arguments)) else panic("not an alignment")
  offsets = @results.offsets.map(offset => fitting(look_up(offset, values, arguments)))
  Layout { offsets, shape: Shape { size, align } }
}

fn look_up(term: Term, values: [Amount], arguments: [Shape]) -> Amount {
  match term {
    :constant(n) => n
    :size_of(at) => arguments[at].size
    :align_of(at) => arguments[at].align
    :step(at) => values[at]
  }
}

fn fitting(amount: Amount) -> ByteCount { ByteCount.of(amount) else fail Overflow {} }
