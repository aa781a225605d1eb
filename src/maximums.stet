// Takes maximums. The parts of a maximum are the terms that it's the largest of, and one of
// alignments keeps no part that can never be the largest.
part of builder

// Returns the larger of any two numbers.
pub fn Builder.max(edit self, a: Term, b: Term) -> Term {
  require @has(a), @has(b)
  claim @extends(old self) and if succeeds { @computes(result, :max, a, b) }

  if @facts(a).is_alignment and @facts(b).is_alignment { return @max_of_alignments(a, b) }
  if a == b or @facts(a).reaches(@facts(b)) { return a }
  if @facts(b).reaches(@facts(a)) { return b }

  @emit(in_order(:max, a, b))
}

// Whether the term is a maximum of numbers that aren't all alignments.
pub fn Builder.is_max_of_sizes(self, term: Term) -> Bool {
  require @has(term)

  term is :step(at)
    and @steps[at].operation == :max
    and not (@facts(@steps[at].left).is_alignment and @facts(@steps[at].right).is_alignment)
}

// Returns the larger of two alignments.
pub fn Builder.max_of_alignments(edit self, a: Term, b: Term) -> Term {
  require @has(a), @has(b)
  claim @extends(old self) and if succeeds { @computes(result, :max, a, b) }
  claim @is_alignment(a) and @is_alignment(b)

  both = @join_alignments(a, b)
  if both == a or both == b { return both }

  if @facts(both).part_count() == @facts(a).part_count() + @facts(b).part_count() { return both }

  // Some part is repeated or outgrown, as the 2 is in max(max(x, 2), 4). So start again, from a
  // side whose parts are all needed if there is one.
  start = if @parts_beyond(a, both).is_empty() {
    a
  } else if @parts_beyond(b, both).is_empty() {
    b
  } else {
    Term.constant(1)
  }

  @join_all_alignments(start, @parts_beyond(both, start))
}

// The same, without looking for parts that the result has no need of.
fn Builder.join_alignments(edit self, a: Term, b: Term) -> Term {
  require @has(a), @has(b)
  claim @extends(old self) and if succeeds { @computes(result, :max, a, b) }

  match (@is_multiple(a, b), @is_multiple(b, a)) {
    (true, _) => a
    (_, true) => b
    else => @emit(in_order(:max, a, b))
  }
}

// Returns the largest of the alignments, taking the parts one at a time.
fn Builder.join_all_alignments(edit self, start: Term, parts: [Term]) -> Term {
  require @has(start), every part in parts { @has(part) }
  claim @extends(old self) and if succeeds { @has(result) }
  claim every arguments: [ExactShape] {
    if succeeds and are_permitted(arguments, @parameters) {
      @is_largest(@value(result, arguments), [start] + parts, arguments)
    }
  }

  var largest = start
  for at, part in parts {
    invariant every arguments: [ExactShape] {
      if are_permitted(arguments, @parameters) {
        @is_largest(@value(largest, arguments), [start] + parts[..at], arguments)
      }
    }

    largest = @join_alignments(largest, part)
  }

  largest
}

// Returns the parts of an alignment that another doesn't have.
fn Builder.parts_beyond(self, alignment: Term, other: Term) -> List<Term> {
  require @has(alignment), @has(other)
  claim every arguments: [ExactShape] {
    if are_permitted(arguments, @parameters) {
      larger = max(@value(alignment, arguments), @value(other, arguments))
      @is_largest(larger, [other] + result, arguments)
    }
  } by {
    x = @value(alignment, arguments)
    y = @value(other, arguments)
    facts.parts_are_sound(@facts(alignment), @facts(other), result, @parameters, arguments, x, y)
  }

  @facts(alignment).parts_beyond(@facts(other))
}

spec fn Builder.is_largest(self, n: Int, terms: [Term], arguments: [ExactShape]) -> Bool {
  (every term in terms { @value(term, arguments) <= n })
    and any term in terms { @value(term, arguments) == n }
}
