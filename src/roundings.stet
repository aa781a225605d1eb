// The ways to avoid a rounding. Each is proved to give the same number for all permitted arguments.
part of builder

pub fn Builder.round(edit self, n: Term, alignment: Term) -> Term {
  require @has(n), @has(alignment)
  claim @extends(old self) and if succeeds { @computes(result, :round, n, alignment) }
  claim @is_alignment(alignment)

  if @shortcut(n, alignment) is some(term) { return term }

  // round(round(x, a), b) is round(x, max(a, b)).
  if @step_of(n) is some(Step { operation: :round, left, right }) and @facts(right).is_alignment {
    prove every arguments: [ExactShape] {
      if are_permitted(arguments, @parameters) {
        rounded(@value(n, arguments), @value(alignment, arguments)) == rounded(
          @value(left, arguments),
          max(@value(right, arguments), @value(alignment, arguments)),
        )
      }
    } by {
      amounts.roundings_merge(
        @value(left, arguments),
        @value(right, arguments),
        @value(alignment, arguments),
      )
    }

    both = @max_of_alignments(right, alignment)
    return @round(left, both)
  }

  if @step_of(n) is some(Step { operation: :add, left, right }) {
    if @shortcut_past(left, right, alignment) is some(term) { return term }
    if @shortcut_past(right, left, alignment) is some(term) { return term }
  }

  @emit(Step { operation: :round, left: n, right: alignment })
}

// Returns the result of a rounding, if it can be had without a new one.
fn Builder.shortcut(edit self, n: Term, alignment: Term) -> Term? {
  require @has(n), @has(alignment)
  claim @extends(old self) and @is_alignment(alignment)
  claim if succeeds and result is some(term) { @computes(term, :round, n, alignment) }

  if @is_multiple(n, alignment) { return n }
  if @padding(n, alignment) is some(padding) { return @add(n, :constant(padding)) }

  // Rounding one power of two to another gives the larger, so round(8, a) is max(a, 8).
  if @as_alignment(n, alignment) is some(power) { return @max_of_alignments(power, alignment) }

  :step(try @positions.get(Step { operation: :round, left: n, right: alignment }))
}

// If `base` is already aligned, round(base + rest, a) is base + round(rest, a).
fn Builder.shortcut_past(edit self, base: Term, rest: Term, alignment: Term) -> Term? {
  require @has(base), @has(rest), @has(alignment)
  claim @extends(old self)
  claim if succeeds and result is some(term) {
    @has(term) and every arguments: [ExactShape] {
      if are_permitted(arguments, @parameters) {
        @value(term, arguments) == rounded(
          @value(base, arguments) + @value(rest, arguments),
          @value(alignment, arguments),
        )
      }
    }
  }

  if not @is_multiple(base, alignment) { return none }

  prove every arguments: [ExactShape] {
    if are_permitted(arguments, @parameters) {
      rounded(@value(base, arguments) + @value(rest, arguments), @value(alignment, arguments))
        == @value(base, arguments) + rounded(@value(rest, arguments), @value(alignment, arguments))
    }
  } by {
    // The search only sometimes finds this lemma by itself.
    amounts.rounding_skips_multiples(
      @value(base, arguments),
      @value(rest, arguments),
      @value(alignment, arguments),
    )
  }

  padded = try @shortcut(rest, alignment)
  @add(base, padded)
}

// Returns a power of two that rounds to the same number as n does, if one is known.
fn Builder.as_alignment(self, n: Term, alignment: Term) -> Term? {
  require @has(n), @has(alignment)
  claim if result is some(power) { @has(power) }
  claim every arguments: [ExactShape] {
    if result is some(power) and are_permitted(arguments, @parameters) {
      rounded(@value(n, arguments), @value(alignment, arguments))
        == max(@value(power, arguments), @value(alignment, arguments))
    }
  } by {
    x = @value(n, arguments)
    y = @value(alignment, arguments)
    facts.alignment_is_sound(@facts(n), @facts(alignment), arguments, x, y)
  }

  known = @facts(n)
  power = known.next_power(@facts(alignment))
  if known.is_alignment { n } else { :constant(try power) }
}

// Returns how much the rounding adds, if that's the same for all permitted arguments.
fn Builder.padding(self, n: Term, alignment: Term) -> ByteCount? {
  require @has(n), @has(alignment)
  claim every arguments: [ExactShape] {
    if result is some(padding) and are_permitted(arguments, @parameters) {
      rounded(@value(n, arguments), @value(alignment, arguments)) == @value(n, arguments) + padding
    }
  } by {
    x = @value(n, arguments)
    y = @value(alignment, arguments)
    facts.padding_is_sound(@facts(n), @facts(alignment), arguments, x, y)
  }

  @facts(n).padding(@facts(alignment))
}
