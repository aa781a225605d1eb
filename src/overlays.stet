// Finds the size of members that share their space: the largest of their sizes, rounded up.
part of builder

// How many of the terms that a part was built from are known to be no larger than it. The limit
// keeps the time in proportion to the number of parts. It may leave a part that isn't needed.
const max_terms_under = 32

// How many times each step has been taken apart, for the maximums that it's in.
pub type Visits { counts: Map<Term, Int> }

// A long maximum may be a part of thousands of others, each longer than the last. Taking them all
// apart would take hours, so past this many parts, a step is only taken apart this many times.
const max_visits = 32

pub fn Visits.new() -> Visits { Visits { counts: Map() } }

// Counts a visit, and returns false if there have been too many.
fn Visits.allow(edit self, term: Term) -> Bool {
  edit count = @counts.get_or_insert(term, 0)
  if count == max_visits { return false }

  count += 1
  true
}

// Returns the largest of the sizes, rounded up to the alignment. The maximum has no part twice, and
// no constant that another part always reaches.
pub fn Builder.round_largest(
  edit self,
  sizes: [Term],
  alignment: Term,
  edit visits: Visits,
) -> Term {
  require @has(alignment)
  proved require every size in sizes { @has(size) }
  claim @extends(old self) and if succeeds { @has(result) }

  // It's the least multiple of the alignment that none of the sizes is above.
  claim every arguments: [ExactShape] {
    if succeeds and are_permitted(arguments, @parameters) {
      amounts.is_multiple(@value(result, arguments), @value(alignment, arguments))
    }
  }

  claim every arguments: [ExactShape], limit: Int {
    if succeeds and @is_limit(limit, alignment, arguments) {
      (@value(result, arguments) <= limit) == @are_at_most(sizes, limit, arguments)
    }
  }

  // The result is never less than this, so it can stand for every constant.
  var floor: ByteCount = 0
  for size in sizes { floor = max(floor, @least_rounded(size, alignment)) }

  var largest = Term.constant(0)
  parts = @without_smaller_sums(@parts_above(floor, sizes, alignment, edit visits))
  for part in parts.sorted_by(part => rank(part)) { largest = @larger(largest, part) }
  if @least_rounded(largest, alignment) < floor { largest = @larger(largest, :constant(floor)) }

  @round(largest, alignment)
}

// Returns a number that the size always reaches, once it's rounded to the alignment.
fn Builder.least_rounded(self, size: Term, alignment: Term) -> ByteCount {
  require @has(size), @has(alignment), @facts(alignment).is_alignment

  min(amounts.round(@facts(size).least, @facts(alignment).least), amounts.max_size)
}

// Takes the sizes apart, through their maximums and the roundings that the alignment makes up for.
// Returns the parts that may be above both the floor and the other parts.
fn Builder.parts_above(
  self,
  floor: ByteCount,
  sizes: [Term],
  alignment: Term,
  edit visits: Visits,
) -> List<Term> {
  require @has(alignment)

  // The newest is taken first, so that repeats come out together, and a part comes out before the
  // terms that it was built from.
  var waiting = Heap.of(sizes, is_newer), parts = List<Term>(), outgrown = Set<Term>()
  var opened = 0
  while waiting.pop(is_newer) is some(term) {
    if waiting.peek() == term or outgrown.has(term) or @facts(term).most <= floor { continue }

    if @inner_parts(term, alignment) is some((first, second))
        and (opened < max_visits or visits.allow(term)) {
      opened += 1
      waiting.push(first, is_newer)
      waiting.push(second, is_newer)
    } else {
      parts.push(term)
      outgrown.extend(@terms_under(term))
    }
  }

  parts
}

// Returns two terms whose maximum rounds to the same number as this one, if it can be taken apart.
fn Builder.inner_parts(self, term: Term, alignment: Term) -> (Term, Term)? {
  require @has(term), @has(alignment)

  step = try @step_of(term)
  match step.operation {
    :add => none
    :max => (step.left, step.right)
    :round => if @is_multiple(alignment, step.right) { (step.left, Term.constant(0)) } else { none }
  }
}

fn is_newer(a: Term, b: Term) -> Bool {
  if a is :step(i) and b is :step(j) { i > j } else { rank(a) < rank(b) }
}

// Returns some of the terms that this one was built from, and so is never less than.
fn Builder.terms_under(self, term: Term) -> List<Term> {
  require @has(term)

  var under: List<Term> = [term], at = 0
  while at < under.size < max_terms_under {
    if @step_of(under[at]) is some(step) {
      under.push(step.left)
      if step.operation != :round and step.right != step.left { under.push(step.right) }
    }

    at += 1
  }

  under
}

// Of x + 1 and x + 2, keeps only the second.
fn Builder.without_smaller_sums(self, parts: [Term]) -> List<Term> {
  var largest = Map<Term, Term>()
  for part in parts {
    (base, added) = @split_sum(part)
    if largest.get(base) is some(kept) and @split_sum(kept).1 >= added { continue }
    largest[base] = part
  }

  largest.values()
}

// Returns a term and a constant that add up to this term.
fn Builder.split_sum(self, term: Term) -> (Term, ByteCount) {
  require @has(term)

  Step { operation: :add, left, right: :constant(added) } = @step_of(term) else return (term, 0)
  (left, added)
}

// Whether a size could be this number, once it's rounded to the alignment.
pub spec fn Builder.is_limit(self, n: Int, alignment: Term, arguments: [ExactShape]) -> Bool {
  are_permitted(arguments, @parameters) and amounts.is_multiple(n, @value(alignment, arguments))
}

pub spec fn Builder.are_at_most(self, terms: [Term], limit: Int, arguments: [ExactShape]) -> Bool {
  every term in terms { @value(term, arguments) <= limit }
}
