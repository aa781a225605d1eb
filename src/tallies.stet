// Counts the copies of each term in a sum, whatever order they were added in. x + y + x + y is
// even, though none of the additions that make it shows that.
part of builder

// A constant n is n copies of 1.
data Copies { term: Term, count: ByteCount }

// A sum with more different terms than this starts a new tally, so that a long one takes time and
// memory in proportion to its length. A factor may then go unnoticed, which is safe.
const max_tally_size = 32

fn Builder.tally_of_sum(self, a: Term, b: Term) -> List<Copies> {
  require @has(a), @has(b)
  claim @has_terms(result)
  claim every arguments: [ExactShape] {
    if are_permitted(arguments, @parameters) {
      total(result, @steps, arguments) == @value(a, arguments) + @value(b, arguments)
    }
  }

  tally = merged(@tally(a), @tally(b))
  if tally.size <= max_tally_size { tally } else { merged([copies_in(a)], [copies_in(b)]) }
}

fn Builder.tally(self, term: Term) -> List<Copies> {
  require @has(term)
  claim @adds_up(result, term)

  if term is :step(at) and @tallies[at] is some(tally) { tally } else { [copies_in(term)] }
}

fn copies_in(term: Term) -> Copies {
  if term is :constant(n) {
    Copies { term: :constant(1), count: n }
  } else {
    Copies { term, count: 1 }
  }
}

fn merged(take a: List<Copies>, b: [Copies]) -> List<Copies> {
  claim every copies in result {
    any given in old a + b { given.term == copies.term }
  }

  claim every steps: [Step], arguments: [ExactShape] {
    total(result, steps, arguments) == total(old a, steps, arguments) + total(b, steps, arguments)
  }

  for done, copies in b {
    invariant every steps: [Step], arguments: [ExactShape] {
      total(a, steps, arguments)
        == total(old a, steps, arguments) + total(b[..done], steps, arguments)
    }

    if a.find_last_where(kept => kept.term == copies.term) is some(at)
        and ByteCount.of(a[at].count + copies.count) is some(count) {
      a[at].count = count
    } else {
      a.push(copies)
    }
  }

  a
}

fn Builder.facts_of_sum(self, sum: Step, tally: [Copies]) -> Facts {
  require @has(sum.left), @has(sum.right)
  proved require @has_terms(tally),
    every arguments: [ExactShape] {
      if are_permitted(arguments, @parameters) {
        total(tally, @steps, arguments) == @outcome(sum, arguments)
      }
    }

  claim result.least == capped(@outcome(sum, smallest(@parameters)))
  claim result.most == capped(@outcome(sum, shapes.largest(@parameters)))
  claim every arguments: [ExactShape] {
    if are_permitted(arguments, @parameters) {
      result.describe(@outcome(sum, arguments), arguments)
    }
  } by {
    facts.factors_are_sound(
      @facts_of_step(sum),
      @facts_of_tally(tally),
      arguments,
      @outcome(sum, arguments),
    )
  }

  // If the two sides have no term in common, the tally shows nothing that they don't.
  known = @facts_of_step(sum)
  if tally.size == @tally(sum.left).size + @tally(sum.right).size { return known }

  known.with_factors(@facts_of_tally(tally))
}

// Returns what the counts show about the factors of a sum.
fn Builder.facts_of_tally(self, tally: [Copies]) -> Facts {
  proved require @has_terms(tally)
  claim every arguments: [ExactShape] {
    if are_permitted(arguments, @parameters) {
      result.describe(total(tally, @steps, arguments), arguments)
    }
  }

  var known = facts.of_constant(0)
  for done, copies in tally {
    invariant every arguments: [ExactShape] {
      if are_permitted(arguments, @parameters) {
        known.describe(total(tally[..done], @steps, arguments), arguments)
      }
    }

    addend = @facts_of_copies(copies)
    sum = facts.of_operation(:add, known, addend, @parameters)
    prove every arguments: [ExactShape] {
      if are_permitted(arguments, @parameters) {
        sum.describe(total(tally[..done + 1], @steps, arguments), arguments)
      }
    } by {
      x = total(tally[..done], @steps, arguments)
      y = copies.count * @value(copies.term, arguments)
      facts.operation_is_sound(:add, known, addend, @parameters, arguments, x, y)
    }

    known = sum
  }

  known
}

fn Builder.facts_of_copies(self, copies: Copies) -> Facts {
  require @has(copies.term)
  claim every arguments: [ExactShape] {
    if are_permitted(arguments, @parameters) {
      result.describe(copies.count * @value(copies.term, arguments), arguments)
    }
  } by {
    n = @value(copies.term, arguments)
    facts.copies_are_sound(@facts(copies.term), copies.count, @parameters, arguments, n)
  }

  if copies.term == :constant(1) { return facts.of_constant(copies.count) }

  facts.of_copies(@facts(copies.term), copies.count)
}

spec fn total(tally: [Copies], steps: [Step], arguments: [ExactShape]) -> Int {
  tally.sum(copies => copies.count * value(copies.term, steps, arguments))
}

spec fn Builder.has_terms(self, tally: [Copies]) -> Bool {
  every copies in tally { @has(copies.term) }
}

spec fn Builder.adds_up(self, tally: [Copies], term: Term) -> Bool {
  @has_terms(tally) and every arguments: [ExactShape] {
    if are_permitted(arguments, @parameters) {
      total(tally, @steps, arguments) == @value(term, arguments)
    }
  }
}

// Later steps don't change what a tally adds up to.
proof fn total_is_kept(tally: [Copies], earlier: Builder, steps: [Step], arguments: [ExactShape]) {
  require every copies in tally {
    value(copies.term, steps, arguments) == earlier.value(copies.term, arguments)
  }

  claim total(tally, steps, arguments) == total(tally, earlier.steps, arguments)
}
