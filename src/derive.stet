// Derives each record's calculation in turn. drafts.stet lays the record out, and its steps are
// then simplified here. correctness.stet says what the claims mean.
import ./absorption
import ./amounts { too_large }
import ./builder { OutOfSteps }
import ./caches { Cache }
import ./calculation { Calculation }
import ./correctness {
  all_show_overflow, are_exact, gives_shape, is_exact, lays_out, shows_overflow, step_count,
  wastes_no_step,
}
import ./declarations {
  Record, all_respect_bounds, always_overflows, can_all_fit, fits, is_first_to_overflow,
  respects_bounds, share_parameters,
}
import ./drafts { Context }
import ./members { Member, stand_for_parameters }
import ./shapes { smallest }
import ./shortening

// The most steps that may be worked out for all of a file's records. Those that are dropped later
// count too, since they take the same time and memory.
pub const max_steps = 2_000_000

// The steps passed their limit while this record was being laid out.
pub data TooLong { record_at: Size }

// The record overflows, whatever its arguments are.
pub data TooLarge { record_at: Size }

pub fn calculate_all(records: [Record], step_limit: Size = max_steps) -> List<Calculation> {
  proved require share_parameters(records)
  claim if succeeds { are_exact(result, records) and can_all_fit(records) }
  claim if succeeds { all_show_overflow(result, records) }
  claim if succeeds { all_respect_bounds(records) }
  claim if succeeds {
    every found in result { wastes_no_step(found) }
  }

  claim if succeeds { step_count(result) <= step_limit }
  claim if fails TooLarge(large) { is_first_to_overflow(records, large.record_at) }

  var calculations = List<Calculation>(), outlines = List<Calculation>(), steps_left = step_limit
  var cache = Cache(), parameters = List<Member>()
  for at, record in records {
    invariant step_count(calculations) + steps_left <= step_limit
    invariant if at > 0 { stand_for_parameters(parameters, records[at - 1].parameters) }

    // Later records are built from these, so their proofs rest on the earlier ones'.
    invariant every i in 0..at { gives_shape(outlines[i], records[i], records[..i]) }

    // The parameters are listed once for each declaration, since thousands of records in place may
    // share thousands of them.
    if at <= record.first_at { parameters = members.of_parameters(record.parameters) }

    context = Context { parameters, earlier: records[..at], outlines, first_at: record.first_at }
    found = calculate(record, context, edit cache, edit steps_left) catch OutOfSteps {
      fail TooLong { record_at: at }
    }

    outlines.push(found.outline())
    calculations.push(found)
  }

  calculations
}

fn calculate(
  record: Record,
  context: Context,
  edit cache: Cache,
  edit steps_left: Size,
) -> Calculation {
  proved require context.suits(record.parameters), cache.holds_anywhere(context.outlines)
  claim if succeeds { cache.holds_anywhere(context.outlines) }
  claim if succeeds { is_exact(result, record, context.earlier) }
  claim if succeeds { respects_bounds(record, context.earlier) }
  claim if succeeds {
    shows_overflow(result, record, context.earlier) and wastes_no_step(result)
  }

  claim if succeeds { result.steps.size + steps_left <= old steps_left }
  claim if succeeds { not always_overflows(record, context.earlier) }
  claim if fails TooLarge(large) {
    large.record_at == context.earlier.size and always_overflows(record, context.earlier)
  }

  var (work, direct) = drafts.lay_out(record, context, edit cache, steps_left)
  if work.facts(direct.size).least == too_large {
    fail TooLarge { record_at: context.earlier.size }
  }

  // `least` is the size for the smallest arguments, so the record fits for those.
  prove fits(record, context.earlier, smallest(record.parameters))

  absorbed = absorption.simplify(edit work, direct)

  // Without a step after each of these passes, the proof needs a long search.
  prove lays_out(absorbed, record.body, work, context.earlier)
  results = shortening.shorten_maximums(edit work, absorbed)
  prove lays_out(results, record.body, work, context.earlier)

  steps_left -= work.steps.size
  spec built = work
  spec wanted = results
  found = work.finish(results)
  proof correctness.results_are_exact(found, wanted, built, record, context.earlier)
  proof correctness.overflow_is_shown(found, record, context.earlier)
  found
}
