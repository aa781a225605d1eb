// Shortens each maximum of sizes again, once all of a record's steps are built. A nested union's
// arguments can make two of its parts the same, as they do in `Three<T, U, T>`, and so can dropping
// a rounding. That's too slow to look for at each step of a long maximum, so it's done at the last.
import ./builder { Builder, Visits }
import ./calculation { Results, Step, Term, count_uses }

// Returns equal results.
pub fn shorten_maximums(edit work: Builder, take results: Results) -> Results {
  proved require work.has_all(results)
  claim work.extends(old work) and if succeeds { work.are_equal(result, results) }

  count = work.steps.size
  if not any at in 0..count { work.is_max_of_sizes(:step(at)) } { return results }

  uses = count_uses(work.steps, results)
  whole = needed_whole(work.steps, uses, results)
  var forms = List<Term>(), visits = Visits()
  for at in 0..count {
    invariant work.extends(old work) and forms.size == at
    invariant every i, form in forms { work.equals(form, :step(i)) }

    if uses[at] == 0 {
      forms.push(:step(at))
      continue
    }

    step = work.steps[at]
    var form =
      rebuild(edit work, at, form_of(step.left, forms), form_of(step.right, forms), edit visits)
    if whole[at] and work.is_max_of_sizes(form) {
      form = work.round_largest([form], :constant(1), edit visits)
    }

    forms.push(form)
  }

  results.map(term => form_of(term, forms))
}

// Says of each step whether it's a result, or is added to something. Any other maximum is shortened
// along with the rounding or the longer maximum that uses it.
fn needed_whole(steps: [Step], uses: [Int], results: Results) -> List<Bool> {
  var whole = List.filled(steps.size, false)
  for term in results.offsets { mark(edit whole, term) }
  mark(edit whole, results.size)
  for at, step in steps {
    if uses[at] == 0 or step.operation != :add { continue }
    mark(edit whole, step.left)
    mark(edit whole, step.right)
  }

  whole
}

fn mark(edit marks: [Bool], term: Term) {
  if term is :step(at) { marks[at] = true }
}

// Does a step again, with terms that equal its own.
fn rebuild(edit work: Builder, at: Size, left: Term, right: Term, edit visits: Visits) -> Term {
  require at < work.steps.size
  proved require work.equals(left, work.steps[at].left), work.equals(right, work.steps[at].right)
  claim work.extends(old work) and if succeeds { work.equals(result, :step(at)) }

  step = work.steps[at]
  if step.operation == :round and work.is_max_of_sizes(left) {
    return work.round_largest([left], right, edit visits)
  }

  if left == step.left and right == step.right { return :step(at) }

  work.apply(step.operation, left, right)
}

fn form_of(term: Term, forms: [Term]) -> Term {
  if term is :step(at) { forms[at] } else { term }
}
