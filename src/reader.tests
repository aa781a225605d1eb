// Reads printed formulas back as a user would, from left to right, and works them out.
import scan
import ./calculation { Calculation, Operation, Results, Step, Term }
import ./model { Measure }

const name_bytes = ascii_set_where(c => c is 'a'..='z' | 'T' | '0'..='9' | '.')

type Reader { steps: List<Step> = [], names: Map<Text, Term> = Map() }

// Returns a step for each `+`, `max` and `round` in the text, even one that repeats another.
pub fn read_listing(listed: Str) -> Calculation {
  var reader = Reader {}, offsets = List<Term>()
  for line in listed.lines()[1..] {
    var input = scan.new(line, scan.Comments { line: "//" })
    name = input.eat_word(name_bytes)
    input.expect_token("=")
    term = reader.read_sum(edit input)
    input.expect_end()
    expect not reader.names.has(name)
    reader.names[name] = term
    if name.starts_with(".") { offsets.push(term) }
  }

  Calculation {
    steps: reader.steps,
    results: Results { offsets, size: reader.names["size"], align: reader.names["align"] },
  }
}

fn Reader.read_sum(edit self, edit input: scan.Scanner) -> Term {
  var sum = @read_addend(edit input)
  while input.eat_token("+") {
    right = @read_addend(edit input)
    sum = @add_step(Step { operation: :add, left: sum, right })
  }

  sum
}

fn Reader.read_addend(edit self, edit input: scan.Scanner) -> Term {
  word = input.eat_word(name_bytes)
  if not input.eat_token("(") {
    return if word.to_u64() is some(n) { :constant(n) } else { @names[word] }
  }

  if word == "size" or word == "align" {
    at = input.eat_word(name_bytes)[1..].to_int() else panic("no parameter")
    input.expect_token(")")
    return if word == "size" { :size_of(at) } else { :align_of(at) }
  }

  operation: Operation = match word {
    "max" => :max
    "round" => :round
    else => panic("no such function")
  }

  left = @read_sum(edit input)
  input.expect_token(",")
  right = @read_sum(edit input)
  input.expect_token(")")
  @add_step(Step { operation, left, right })
}

fn Reader.add_step(edit self, step: Step) -> Term {
  @steps.push(step)
  :step(@steps.size - 1)
}

// Returns the value of each step, by the model's arithmetic.
pub fn step_values(found: Calculation, arguments: [Measure]) -> List<i128> {
  var values = List<i128>()
  for step in found.steps {
    left = value_of(step.left, values, arguments)
    right = value_of(step.right, values, arguments)
    values.push(match step.operation {
      :add => min(left + right, model.ceiling)
      :max => max(left, right)
      :round => model.padded(left, right)
    })
  }

  values
}

// Returns the alignment, the offsets and the size.
pub fn results(found: Calculation, arguments: [Measure]) -> List<i128> {
  values_of(result_terms(found), found, arguments)
}

pub fn values_of(terms: [Term], found: Calculation, arguments: [Measure]) -> List<i128> {
  values = step_values(found, arguments)
  terms.map(term => value_of(term, values, arguments))
}

// Whether a step could be replaced by one of its terms, with no change to the watched terms for any
// of these lists of arguments.
pub fn can_skip(found: Calculation, at: Size, watched: [Term], trials: [List<Measure>]) -> Bool {
  [found.steps[at].left, found.steps[at].right].any(kept => {
    var skipped = copy found
    skipped.steps[at] = Step { operation: :add, left: kept, right: :constant(0) }
    trials.all(trial => values_of(watched, skipped, trial) == values_of(watched, found, trial))
  })
}

// Returns the terms that a maximum is of, through any maximums in it. Any other term is its own.
pub fn parts(found: Calculation, term: Term) -> List<Term> {
  :step(at) = term else return [term]
  Step { operation: :max, left, right } = found.steps[at] else return [term]
  parts(found, left) + parts(found, right)
}

pub fn is_max_of_alignments(found: Calculation, at: Size) -> Bool {
  parts(found, :step(at))
    .all(part => part is :align_of(_) or part is :constant(n) and n.is_power_of_two())
}

pub fn result_terms(found: Calculation) -> List<Term> {
  [found.results.align] + found.results.offsets + [found.results.size]
}

fn value_of(term: Term, values: [i128], arguments: [Measure]) -> i128 {
  match term {
    :constant(n) => i128(n)
    :size_of(at) => arguments[at].size
    :align_of(at) => arguments[at].align
    :step(at) => values[at]
  }
}

// Counts the steps that could be skipped with no change to any result, as far as these trials show.
pub fn count_skippable(found: Calculation, trials: [List<Measure>]) -> Int {
  List
    .filled_by(found.steps.size, at => at)
    .count(at => can_skip(found, at, result_terms(found), trials))
}

// Numbers the steps, so that two get the same number if they do the same work, even in different
// calculations. `a + b` is the same work as `b + a`, and so it is for a maximum.
pub fn number_steps(found: Calculation, edit numbers: Map<Step, Size>) -> List<Size> {
  var numbered = List<Size>()
  for step in found.steps {
    left: Term = if step.left is :step(at) { :step(numbered[at]) } else { step.left }
    right: Term = if step.right is :step(at) { :step(numbered[at]) } else { step.right }
    next = numbers.size
    number = numbers.get_or_insert(Step { ..step, left, right }, next)
    numbered.push(number)
    if step.operation != :round { numbers[Step { ..step, left: right, right: left }] = number }
  }

  numbered
}
