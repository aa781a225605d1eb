// What it means for a calculation to be right. Only claims use this, and none of it runs.
import ./amounts { max_size }
import ./builder { Builder }
import ./calculation {
  Calculation, ExactLayout, Results, are_distinct, are_in_order, round_to_alignments, value,
}
import ./declarations { Body, Record, fits }
import ./shapes { ExactShape, Shape, are_permitted, exact }

pub spec fn are_exact(calculations: [Calculation], records: [Record]) -> Bool {
  calculations.size == records.size
    and every i in 0..records.size { is_exact(calculations[i], records[i], records[..i]) }
}

// Whether the calculation gives the record's direct layout, for all permitted arguments.
pub spec fn is_exact(found: Calculation, record: Record, earlier: [Record]) -> Bool {
  every arguments: [ExactShape] {
    if are_permitted(arguments, record.parameters) {
      is_direct(found.layout(arguments), record.body, earlier, arguments)
    }
  }
}

// The same, for just the size and the alignment.
pub spec fn gives_shape(found: Calculation, record: Record, earlier: [Record]) -> Bool {
  every arguments: [ExactShape] {
    if are_permitted(arguments, record.parameters) {
      found.shape(arguments) == record.body.shape(earlier, arguments)
    }
  }
}

// The same as `is_exact`, for results whose steps are still being built.
pub spec fn lays_out(results: Results, body: Body, work: Builder, earlier: [Record]) -> Bool {
  work.has_all(results) and work.is_alignment(results.align) and every arguments: [ExactShape] {
    if are_permitted(arguments, work.parameters) {
      is_direct(results.layout(work.steps, arguments), body, earlier, arguments)
    }
  }
}

// Whether these are the numbers of the body's direct layout, with no offset past its end.
pub spec fn is_direct(
  layout: ExactLayout,
  body: Body,
  earlier: [Record],
  arguments: [ExactShape],
) -> Bool {
  offsets = body.offsets(earlier, arguments)
  layout.shape == body.shape(earlier, arguments)
    and layout.offsets.size == offsets.size
    and every i in 0..offsets.size {
      layout.offsets[i] == offsets[i] and offsets[i] <= layout.shape.size
    }
}

pub spec fn all_show_overflow(calculations: [Calculation], records: [Record]) -> Bool {
  calculations.size == records.size
    and every i in 0..records.size { shows_overflow(calculations[i], records[i], records[..i]) }
}

// Whether a step goes above the largest size exactly when the record doesn't fit. Code that checks
// each step then misses no overflow, and refuses no record that fits.
pub spec fn shows_overflow(found: Calculation, record: Record, earlier: [Record]) -> Bool {
  every shapes: [Shape] {
    if are_permitted(exact(shapes), record.parameters) {
      found.has_large_step(exact(shapes)) == not fits(record, earlier, exact(shapes))
    }
  }
}

pub spec fn wastes_no_step(found: Calculation) -> Bool {
  are_distinct(found.steps) and are_in_order(found.steps) and found.uses_every_step()
}

pub spec fn step_count(calculations: [Calculation]) -> Int {
  calculations.sum(found => found.steps.size)
}

pub proof fn results_are_exact(
  found: Calculation,
  results: Results,
  work: Builder,
  record: Record,
  earlier: [Record],
) {
  require lays_out(results, record.body, work, earlier), work.parameters == record.parameters
  require every arguments: [ExactShape] {
    found.layout(arguments) == results.layout(work.steps, arguments)
  }

  claim is_exact(found, record, earlier)
}

pub proof fn overflow_is_shown(found: Calculation, record: Record, earlier: [Record]) {
  require is_exact(found, record, earlier), are_in_order(found.steps), found.uses_every_step()
  require every arguments: [ExactShape] {
    if are_permitted(arguments, record.parameters) {
      round_to_alignments(found.steps, arguments) and found.shape(arguments).align <= max_size
    }
  }

  claim shows_overflow(found, record, earlier)

  // The other way is plain: constants and arguments fit, so a size that doesn't is a step's.
  prove every arguments: [ExactShape], at: Size {
    if are_permitted(arguments, record.parameters)
        and fits(record, earlier, arguments)
        and at < found.steps.size {
      value(:step(at), found.steps, arguments) <= max_size
    }
  } by {
    calculation.step_fits(found, arguments, at)
  }
}
