// Finds the size of members that share their space: the largest of their sizes, rounded up.
part of builder

// How many of the terms that a part was built from are known to be no larger than it. The limit
// keeps the time in proportion to the number of parts. It may leave a part that isn't needed.
const max_terms_under = 32

// How many times each step has been taken apart, for the maximums that it's in.
pub type Visits { counts: Map<Term, Int> }

// A long maximum may be a part of thousands of others, each longer than the last. Taking them all
// apart would take hours. So each maximum may take this many steps apart without counting visits.
const free_steps_per_maximum = 32

// Beyond those, one step may be taken apart this many times in a record, and is then kept whole.
const max_visits_per_step = 32

pub fn Visits.new() -> Visits { Visits { counts: Map() } }

// Counts a visit, and returns false if there have been too many.
fn Visits.allow(edit self, term: Term) -> Bool {
  edit count = @counts.get_or_insert(term, 0)
  if count == max_visits_per_step { return false }

  count += 1
  true
}

// Returns the largest of the sizes, rounded up to the alignment. The maximum has no part twice, and
// no constant that another part always reaches.
pub fn Builder.round_largest(
  edit self,
  sizes: [Term],
  alignment: Term,
  edit visits: Visits,
) -> Term {
  require @has(alignment), @facts(alignment).is_alignment
  proved require @has_each(sizes)
  claim @extends(old self) and if succeeds { @has(result) }

  claim every arguments: [ExactShape] {
    if succeeds and are_permitted(arguments, @parameters) {
      @value(result, arguments)
        == rounded(highest((old self).values(sizes, arguments)), @value(alignment, arguments))
    }
  }

  // The result is never less than this, so it can stand for every constant.
  var floor: ByteCount = 0
  for size in sizes {
    invariant every arguments: [ExactShape], limit: Limit {
      if @is_limit(limit, alignment, arguments) and @are_at_most(sizes, limit.size, arguments) {
        floor <= limit.size
      }
    }

    floor = max(floor, @least_rounded(size, alignment))
  }

  parts = @without_smaller_sums(@parts_above(floor, sizes, alignment, edit visits))
    .sorted_by(part => rank(part))
  prove every arguments: [ExactShape] {
    if are_permitted(arguments, @parameters) {
      rounded(max(highest(@values(parts, arguments)), Int(floor)), @value(alignment, arguments))
        == rounded(highest(@values(sizes, arguments)), @value(alignment, arguments))
    }
  } by {
    same_limits_round_alike(self, parts, floor, sizes, alignment, arguments)
  }

  largest = @largest(parts)
  @round_at_least(largest, floor, alignment)
}

fn Builder.largest(edit self, parts: [Term]) -> Term {
  proved require @has_each(parts)
  claim @extends(old self) and if succeeds { @has(result) }
  claim every arguments: [ExactShape] {
    if succeeds and are_permitted(arguments, @parameters) {
      @value(result, arguments) == highest((old self).values(parts, arguments))
    }
  }

  var largest = Term.constant(0)
  for at, part in parts {
    invariant every arguments: [ExactShape] {
      if are_permitted(arguments, @parameters) {
        @value(largest, arguments) == highest((old self).values(parts, arguments)[..at])
      }
    }

    largest = @max(largest, part)
  }

  largest
}

// Rounds the larger of n and the floor, which is left out if the rounding always reaches it.
fn Builder.round_at_least(edit self, n: Term, floor: ByteCount, alignment: Term) -> Term {
  require @has(n), @has(alignment)
  claim @extends(old self) and if succeeds { @has(result) }
  claim every arguments: [ExactShape] {
    if succeeds and are_permitted(arguments, @parameters) {
      @value(result, arguments)
        == rounded(max(@value(n, arguments), Int(floor)), @value(alignment, arguments))
    }
  } by {
    x = @value(n, arguments)
    step = @value(alignment, arguments)
    prove (old self).is_limit(Limit { size: rounded(x, step) }, alignment, arguments)
    amounts.rounding_stays_within(max(x, Int(floor)), step, rounded(x, step))
    amounts.rounding_stays_within(x, step, rounded(max(x, Int(floor)), step))
  }

  if @least_rounded(n, alignment) >= floor { return @round(n, alignment) }

  both = @max(n, :constant(floor))
  @round(both, alignment)
}

// Returns a number that the size always reaches, once it's rounded to the alignment.
fn Builder.least_rounded(self, size: Term, alignment: Term) -> ByteCount {
  require @has(size), @has(alignment), @facts(alignment).is_alignment
  claim every arguments: [ExactShape], limit: Limit {
    if @is_limit(limit, alignment, arguments) and @value(size, arguments) <= limit.size {
      result <= limit.size
    }
  } by {
    x = @value(size, arguments)
    y = @value(alignment, arguments)
    facts.least_is_reached(@facts(size), @facts(alignment), arguments, x, y)
    amounts.rounding_stays_within(x, y, limit.size)
  }

  min(amounts.round(@facts(size).least, @facts(alignment).least), amounts.max_size)
}

// Takes the sizes apart, through their maximums and the roundings that the alignment makes up for.
// Returns the parts that may be above both the floor and the other parts.
fn Builder.parts_above(
  self,
  floor: ByteCount,
  sizes: [Term],
  alignment: Term,
  edit visits: Visits,
) -> List<Term> {
  require @has(alignment)
  proved require @has_each(sizes)
  claim @has_each(result)
  claim every arguments: [ExactShape], limit: Limit {
    if @is_limit(limit, alignment, arguments) and floor <= limit.size {
      @are_at_most(result, limit.size, arguments) == @are_at_most(sizes, limit.size, arguments)
    }
  }

  // The newest is taken first, so a part comes out before the terms that it was built from.
  var waiting = Heap.of(sizes, is_newer), parts = List<Term>(), outgrown = Set<Term>()
  var opened = 0
  while pop_newest(edit waiting) is some(term) {
    invariant @has_each(waiting.items()) and @has_each(parts)
    invariant every arguments: [ExactShape], limit: Limit {
      if @is_limit(limit, alignment, arguments) and floor <= limit.size {
        (@are_at_most(waiting.items(), limit.size, arguments)
            and @are_at_most(parts, limit.size, arguments))
          == @are_at_most(sizes, limit.size, arguments)
      }
    }

    invariant every arguments: [ExactShape], limit: Limit {
      if are_permitted(arguments, @parameters) and @are_at_most(parts, limit.size, arguments) {
        every other in outgrown { @value(other, arguments) <= limit.size }
      }
    }

    if outgrown.has(term) or @facts(term).most <= floor { continue }

    if @inner_parts(term, alignment) is some((first, second))
        and (opened < free_steps_per_maximum or visits.allow(term)) {
      opened += 1
      push_term(edit waiting, first)
      push_term(edit waiting, second)
    } else {
      parts.push(term)
      outgrown.extend(@terms_under(term))
    }
  }

  parts
}

// Returns two terms whose maximum rounds to the same number as this one, if it can be taken apart.
fn Builder.inner_parts(self, term: Term, alignment: Term) -> (Term, Term)? {
  require @has(term), @has(alignment)
  claim if result is some((first, second)) { @has(first) and @has(second) }
  claim every arguments: [ExactShape], limit: Limit {
    if result is some((first, second)) and @is_limit(limit, alignment, arguments) {
      (@value(term, arguments) <= limit.size)
        == (@value(first, arguments) <= limit.size and @value(second, arguments) <= limit.size)
    }
  } by {
    if @step_of(term) is some(step) and step.operation == :round {
      inner = @value(step.right, arguments)
      amounts.rounding_stays_within(@value(step.left, arguments), inner, limit.size)
    }
  }

  step = try @step_of(term)
  match step.operation {
    :add => none
    :max => (step.left, step.right)
    :round => if @is_multiple(alignment, step.right) { (step.left, Term.constant(0)) } else { none }
  }
}

// Removes the newest term, along with its repeats.
fn pop_newest(edit waiting: Heap<Term>) -> Term? {
  claim if result is some(term) { (old waiting).items().has(term) }
  claim every term in waiting.items() { (old waiting).items().has(term) }
  claim every term in (old waiting).items() { waiting.items().has(term) or result == term }

  claim if result is none { waiting.items().is_empty() }

  newest = try waiting.pop(is_newer)
  while waiting.peek() == newest { waiting.pop(is_newer) }

  newest
}

fn push_term(edit waiting: Heap<Term>, new: Term) {
  claim waiting.items().has(new)
  claim every term in waiting.items() { (old waiting).items().has(term) or term == new }
  claim every term in (old waiting).items() { waiting.items().has(term) }

  waiting.push(new, is_newer)
}

fn is_newer(a: Term, b: Term) -> Bool {
  if a is :step(i) and b is :step(j) { i > j } else { rank(a) < rank(b) }
}

// Returns some of the terms that this one was built from, and so is never less than.
fn Builder.terms_under(self, term: Term) -> List<Term> {
  require @has(term)
  claim every arguments: [ExactShape] {
    if are_permitted(arguments, @parameters) {
      @are_at_most(result, @value(term, arguments), arguments)
    }
  }

  var under: List<Term> = [term], at = 0
  while at < under.size < max_terms_under {
    if @step_of(under[at]) is some(step) {
      under.push(step.left)
      if step.operation != :round and step.right != step.left { under.push(step.right) }
    }

    at += 1
  }

  under
}

// Of x + 1 and x + 2, keeps only the second.
fn Builder.without_smaller_sums(self, parts: [Term]) -> List<Term> {
  proved require @has_each(parts)
  claim @has_each(result)
  claim every arguments: [ExactShape], limit: Limit {
    if are_permitted(arguments, @parameters) {
      @are_at_most(result, limit.size, arguments) == @are_at_most(parts, limit.size, arguments)
    }
  }

  var largest = Map<Term, Term>()
  for at, part in parts {
    invariant every base, kept in largest { @has(kept) and @split_sum(kept).0 == base }
    invariant every arguments: [ExactShape], limit: Limit {
      if are_permitted(arguments, @parameters) {
        (every _, kept in largest { @value(kept, arguments) <= limit.size })
          == @are_at_most(parts[..at], limit.size, arguments)
      }
    }

    (base, added) = @split_sum(part)
    if largest.get(base) is some(kept) and @split_sum(kept).1 >= added { continue }
    largest[base] = part
  }

  largest.values()
}

// Returns a term and a constant that add up to this term.
fn Builder.split_sum(self, term: Term) -> (Term, ByteCount) {
  require @has(term)
  claim every arguments: [ExactShape] {
    if are_permitted(arguments, @parameters) {
      @value(term, arguments) == @value(result.0, arguments) + result.1
    }
  }

  Step { operation: :add, left, right: :constant(added) } = @step_of(term) else return (term, 0)
  (left, added)
}

// Each side is the least multiple of the alignment that none of the sizes is above.
proof fn same_limits_round_alike(
  work: Builder,
  parts: [Term],
  floor: Int,
  sizes: [Term],
  alignment: Term,
  arguments: [ExactShape],
) {
  spec step = work.value(alignment, arguments)
  spec kept = max(highest(work.values(parts, arguments)), floor)
  spec most = highest(work.values(sizes, arguments))

  require step > 0
  require every limit in [
    Limit { size: rounded(kept, step) },
    Limit { size: rounded(most, step) },
  ] {
    (work.are_at_most(parts, limit.size, arguments) and floor <= limit.size)
      == work.are_at_most(sizes, limit.size, arguments)
  }

  claim rounded(kept, step) == rounded(most, step)
}

pub spec fn Builder.values(self, terms: [Term], arguments: [ExactShape]) -> [Int] {
  terms.map(term => @value(term, arguments))
}

pub spec fn Builder.has_each(self, terms: [Term]) -> Bool {
  every term in terms { @has(term) }
}

// A claim about every Int would stop at 64 bits, and leave out the sizes that overflow.
spec data Limit { size: Int }

// Whether a size could be this number, once it's rounded to the alignment.
spec fn Builder.is_limit(self, limit: Limit, alignment: Term, arguments: [ExactShape]) -> Bool {
  are_permitted(arguments, @parameters)
    and amounts.is_multiple(limit.size, @value(alignment, arguments))
}

spec fn Builder.are_at_most(self, terms: [Term], limit: Int, arguments: [ExactShape]) -> Bool {
  every term in terms { @value(term, arguments) <= limit }
}
