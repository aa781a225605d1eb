// Takes maximums. One of alignments keeps no part that can never be the largest.
part of builder

// Returns the larger of any two numbers.
pub fn Builder.larger(edit self, a: Term, b: Term) -> Term {
  require @has(a), @has(b)
  claim @extends(old self) and if succeeds { @computes(result, :max, a, b) }

  if @facts(a).is_alignment and @facts(b).is_alignment { return @max(a, b) }
  if a == b or @facts(a).reaches(@facts(b)) { return a }
  if @facts(b).reaches(@facts(a)) { return b }

  @emit(in_order(:max, a, b))
}

// Whether the term is a maximum of numbers that aren't all alignments.
pub fn Builder.is_max_of_sizes(self, term: Term) -> Bool {
  require @has(term)

  term is :step(at)
    and @steps[at].operation == :max
    and not (@facts(@steps[at].left).is_alignment and @facts(@steps[at].right).is_alignment)
}

// Returns the larger of two alignments.
pub fn Builder.max(edit self, a: Term, b: Term) -> Term {
  require @has(a), @has(b)
  claim @extends(old self) and if succeeds { @computes(result, :max, a, b) }
  claim @is_alignment(a) and @is_alignment(b)

  both = @plain_max(a, b)
  if both == a or both == b { return both }

  needed = @parts(both)
  of_a = @parts(a)
  of_b = @parts(b)
  if needed.size == of_a.size + of_b.size { return both }

  // Some part is repeated or outgrown, as the 2 is in max(max(x, 2), 4). So start again, from a
  // side whose parts are all needed if there is one.
  start = if are_among(of_a, needed) {
    a
  } else if are_among(of_b, needed) {
    b
  } else {
    Term.constant(1)
  }

  @max_with_all(start, needed)
}

fn Builder.plain_max(edit self, a: Term, b: Term) -> Term {
  require @has(a), @has(b)
  claim @extends(old self) and if succeeds { @computes(result, :max, a, b) }

  match (@is_multiple(a, b), @is_multiple(b, a)) {
    (true, _) => a
    (_, true) => b
    else => @emit(in_order(:max, a, b))
  }
}

fn Builder.max_with_all(edit self, start: Term, parts: [Term]) -> Term {
  require @has(start)
  proved require every part in parts { @has(part) }
  claim @extends(old self) and if succeeds { @has(result) }
  claim every arguments: [ExactShape] {
    if succeeds and are_permitted(arguments, @parameters) {
      @is_largest(@value(result, arguments), [start] + parts, arguments)
    }
  }

  included = Set.of(@parts(start))
  var largest = start
  for at, part in parts {
    invariant @extends(old self) and @has(largest)
    invariant every arguments: [ExactShape] {
      if are_permitted(arguments, @parameters) {
        @is_largest(@value(largest, arguments), [start] + parts[..at], arguments)
      }
    }

    if not included.has(part) { largest = @plain_max(largest, part) }
  }

  largest
}

// Returns the fewest parameters' alignments and constants whose maximum is this alignment.
fn Builder.parts(self, alignment: Term) -> List<Term> {
  require @has(alignment)
  claim every part in result { @has(part) }
  claim every arguments: [ExactShape] {
    if are_permitted(arguments, @parameters) {
      @is_largest(@value(alignment, arguments), [Term.constant(1)] + result, arguments)
    }
  } by {
    n = @value(alignment, arguments)
    facts.parts_are_sound(@facts(alignment), result, @parameters, arguments, n)
  }

  @facts(alignment).parts(@parameters)
}

fn are_among(parts: [Term], others: [Term]) -> Bool { Set.of(others).has_all(Set.of(parts)) }

spec fn Builder.is_largest(self, n: Int, terms: [Term], arguments: [ExactShape]) -> Bool {
  (every term in terms { @value(term, arguments) <= n })
    and any term in terms { @value(term, arguments) == n }
}
