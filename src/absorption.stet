// Drops the roundings and maximums that a later rounding makes up for. These give the same size, so
// the first has a step that no result needs:
//   round(round(size(T), 2) + 12, 8)
//   round(size(T) + 12, 8)
// Such a step is put off until it meets the later rounding. slack.stet chooses which ones to try.
import ./amounts { rounded }
import ./builder { Builder }
import ./calculation { Results, Term, count_uses }
import ./shapes { ExactShape, are_permitted }
import ./slack { Plan }

// A number that equals round(base, owed), where that rounding hasn't been done yet.
data Deferred { base: Term, owed: Term = :constant(1) }

// Returns equal results, which never take more steps.
pub fn simplify(edit work: Builder, take results: Results) -> Results {
  proved require work.has_all(results)
  claim work.extends(old work) and if succeeds { work.are_equal(result, results) }

  plans = slack.plan(work, results)
  if not plans.any(plan => plan is :defer_left | :defer_right) { return results }

  forms = rewrite(edit work, plans)
  prove every term: Term, arguments: [ExactShape] {
    if (old work).has(term) and are_permitted(arguments, work.parameters) {
      work.value(rewritten(term, forms), arguments) == work.value(term, arguments)
    }
  }

  other = results.map(term => rewritten(term, forms))

  // Putting a rounding off can stop other work from being shared.
  if cost(other, work) < cost(results, work) { other } else { results }
}

fn cost(results: Results, work: Builder) -> Int {
  count_uses(work.steps, results).count(uses => uses > 0)
}

// Returns a form for each step, which equals it whatever the plans are.
fn rewrite(edit work: Builder, plans: [Plan]) -> List<Deferred> {
  require plans.size == work.steps.size
  claim work.extends(old work) and if succeeds { result.size == plans.size }
  claim if succeeds {
    every at, form in result { form.equals(:step(at), work) }
  }

  var forms = List<Deferred>()
  for at, plan in plans {
    invariant work.extends(old work) and forms.size == at
    invariant every i, form in forms { form.equals(:step(i), work) }

    step = work.steps[at]
    forms.push(
      rewrite_step(edit work, at, plan, form_of(step.left, forms), form_of(step.right, forms))
    )
  }

  forms
}

fn rewrite_step(
  edit work: Builder,
  at: Size,
  plan: Plan,
  left: Deferred,
  right: Deferred,
) -> Deferred {
  require at < work.steps.size
  proved require left.equals(work.steps[at].left, work), right.equals(work.steps[at].right, work)
  claim work.extends(old work) and if succeeds { result.equals(:step(at), work) }

  step = work.steps[at]
  if plan == :unused { return Deferred { base: :step(at) } }

  prove work.computes(:step(at), step.operation, step.left, step.right)

  // Unlike a maximum of alignments, this isn't a rounding, so nothing can be put off past it.
  if work.is_max_of_sizes(:step(at)) {
    first = settle(edit work, left)
    second = settle(edit work, right)
    return Deferred { base: work.max(first, second) }
  }

  prove every arguments: [ExactShape] {
    if are_permitted(arguments, work.parameters) and step.operation == :max {
      work.value(:step(at), arguments)
          == rounded(work.value(step.left, arguments), work.value(step.right, arguments))
        and work.value(:step(at), arguments)
          == rounded(work.value(step.right, arguments), work.value(step.left, arguments))
    }
  } by {
    // The search only finds these slowly.
    amounts.rounded_alignment_is_max(
      work.value(step.left, arguments),
      work.value(step.right, arguments),
    )

    // The same holds with the terms swapped.
    amounts.rounded_alignment_is_max(
      work.value(step.right, arguments),
      work.value(step.left, arguments),
    )
  }

  is_unchanged = left == Deferred { base: step.left } and right == Deferred { base: step.right }
  form = match (plan, step.operation) {
    (:defer_right, :round | :max) => defer(edit work, left, step.right)
    (:defer_left, :max) => defer(edit work, right, step.left)
    _ if is_unchanged => return Deferred { base: :step(at) }
    (_, :add) => add(edit work, left, right)
    (_, :round | :max) => round(edit work, left, right)
  }

  prove form.equals(:step(at), work)
  if plan == :exact { Deferred { base: settle(edit work, form) } } else { form }
}

fn form_of(term: Term, forms: [Deferred]) -> Deferred {
  if term is :step(at) { forms[at] } else { Deferred { base: term } }
}

fn rewritten(term: Term, forms: [Deferred]) -> Term {
  form = form_of(term, forms)
  if form.is_settled() { form.base } else { term }
}

fn Deferred.is_settled(self) -> Bool { @owed == :constant(1) }

fn settle(edit work: Builder, n: Deferred) -> Term {
  require work.has(n.base), work.has(n.owed)
  claim work.extends(old work) and if succeeds { work.computes(result, :round, n.base, n.owed) }

  work.round(n.base, n.owed)
}

fn defer(edit work: Builder, n: Deferred, alignment: Term) -> Deferred {
  proved require n.is_in(work), work.has(alignment)
  claim work.extends(old work) and if succeeds { result.is_in(work) }
  claim every arguments: [ExactShape] {
    if succeeds and are_permitted(arguments, work.parameters) {
      result.value(work, arguments)
        == rounded(n.value(work, arguments), work.value(alignment, arguments))
    }
  } by {
    amounts.roundings_merge(
      work.value(n.base, arguments),
      work.value(n.owed, arguments),
      work.value(alignment, arguments),
    )
  }

  Deferred { ..n, owed: work.max_of_alignments(n.owed, alignment) }
}

fn add(edit work: Builder, a: Deferred, b: Deferred) -> Deferred {
  proved require a.is_in(work), b.is_in(work)
  claim work.extends(old work) and if succeeds { result.is_in(work) }
  claim every arguments: [ExactShape] {
    if succeeds and are_permitted(arguments, work.parameters) {
      result.value(work, arguments) == a.value(work, arguments) + b.value(work, arguments)
    }
  }

  right = settle(edit work, b)
  if not a.is_settled() and add_first(edit work, a, right) is some(sum) { return sum }

  left = settle(edit work, a)
  add_first(edit work, b, left) else Deferred { base: work.add(left, right) }
}

// A rounding can wait until after a multiple of its alignment is added.
fn add_first(edit work: Builder, n: Deferred, addend: Term) -> Deferred? {
  proved require n.is_in(work), work.has(addend)
  claim work.extends(old work)
  claim if succeeds and result is some(sum) { sum.is_in(work) }
  claim every arguments: [ExactShape] {
    if succeeds and result is some(sum) and are_permitted(arguments, work.parameters) {
      sum.value(work, arguments) == n.value(work, arguments) + work.value(addend, arguments)
    }
  }

  if not work.is_multiple(addend, n.owed) { return none }

  prove every arguments: [ExactShape] {
    if are_permitted(arguments, work.parameters) {
      rounded(
        work.value(n.base, arguments) + work.value(addend, arguments),
        work.value(n.owed, arguments),
      ) == n.value(work, arguments) + work.value(addend, arguments)
    }
  } by {
    amounts.rounding_skips_multiples(
      work.value(addend, arguments),
      work.value(n.base, arguments),
      work.value(n.owed, arguments),
    )
  }

  Deferred { base: work.add(n.base, addend), owed: n.owed }
}

// Roundings can be done in any order, so what's owed is dropped if the new one makes up for it.
fn round(edit work: Builder, n: Deferred, alignment: Deferred) -> Deferred {
  proved require n.is_in(work), alignment.is_in(work)
  claim work.extends(old work) and if succeeds { result.is_in(work) }
  claim every arguments: [ExactShape] {
    if succeeds and are_permitted(arguments, work.parameters) {
      result.value(work, arguments)
        == rounded(n.value(work, arguments), alignment.value(work, arguments))
    }
  } by {
    amounts.roundings_commute(
      work.value(n.base, arguments),
      work.value(n.owed, arguments),
      work.value(alignment.base, arguments),
      work.value(alignment.owed, arguments),
    )
  }

  base = work.round(n.base, alignment.base)
  owed = work.max_of_alignments(n.owed, alignment.owed)
  if work.is_multiple(base, owed) { Deferred { base } } else { Deferred { base, owed } }
}

spec fn Deferred.value(self, work: Builder, arguments: [ExactShape]) -> Int {
  rounded(work.value(@base, arguments), work.value(@owed, arguments))
}

spec fn Deferred.is_in(self, work: Builder) -> Bool {
  work.has(@base) and work.has(@owed) and work.is_alignment(@owed)
}

spec fn Deferred.equals(self, term: Term, work: Builder) -> Bool {
  @is_in(work) and work.has(term) and every arguments: [ExactShape] {
    if are_permitted(arguments, work.parameters) {
      @value(work, arguments) == work.value(term, arguments)
    }
  }
}
