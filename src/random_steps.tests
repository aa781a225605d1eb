// The formulas that are printed for random records do little or no work that isn't needed.
import random
import ./helpers { listings }
import ./model
import ./reader { read_listing }

test "each part of a printed maximum of alignments is sometimes the largest" (seed: u64) {
  var rng = random.new(seed)
  for _ in 0..20 {
    for (record, listed) in listings(model.random_valid_samples(edit rng)) {
      found = read_listing(listed)
      is_max = List.filled_by(found.steps.size, at => reader.is_max_of_alignments(found, at))
      var used = reader.result_terms(found)
      for at, step in found.steps {
        if not is_max[at] { used.extend([step.left, step.right]) }
      }

      watched = used.filter(term => term is :step(at) and is_max[at])
      for at in 0..found.steps.size {
        if not is_max[at] { continue }
        expect not reader.can_skip(found, at, watched, model.extremes(record.parameters))
      }
    }
  }
}

test "no printed maximum repeats a part, or has a constant that another always reaches" (
  seed: u64,
) {
  var rng = random.new(seed)
  for _ in 0..40 {
    for (record, listed) in listings(model.random_valid_samples(edit rng)) {
      found = read_listing(listed)
      for at in 0..found.steps.size {
        parts = reader.parts(found, :step(at))
        least = reader.values_of(parts, found, model.smallest(record.parameters))
        expect Set.of(parts).size == parts.size
        for i, part in parts {
          if part is :constant(_) { expect least.count(other => other >= least[i]) == 1 }
        }
      }
    }
  }
}

// If one step up in each parameter's size leaves a sum's padding as it was, then any sizes do.
test "a sum of sizes is rounded only if its padding can change" (seed: u64) {
  var rng = random.new(seed)
  for _ in 0..20 {
    record = model.random_sum(edit rng)
    [.., (_, listed)] = listings([record]) else panic("there's no record")
    var trials = List.filled(record.parameters.size + 1, model.smallest(record.parameters))
    for at, limits in record.parameters { trials[at][at].size = limits.size_factor }

    paddings = trials.map(arguments => {
      model.size_of(record.fields, arguments)
        - model.size_of(record.fields[..record.fields.size - 1], arguments)
    })

    expect listed.contains("round(") == (Set.of(paddings).size > 1)
  }
}

// Each mix of records has more than `steps_over` steps, and at most `skippable` of them don't
// matter.
table Mix               | only_records: Bool | has_size_limits: Bool | steps_over: Int | skippable: Int {
  records               | true               | false                 | 6000            | 17
  with_unions_and_enums | false              | false                 | 5500            | 102
  with_size_limits_too  | false              | true                  | 3900            | 70
}

// README.md's limits say why the answers aren't 0. These records are always the same, so lower a
// number when a change finds more.
test "few printed steps can be skipped without changing a result" {
  mix = each(Mix.all)
  var rng = random.new(1), trial_rng = random.new(2), step_count = 0, skippable = 0
  for _ in 0..500 {
    samples = model.random_samples(
      edit rng,
      has_huge: false,
      only_records: mix.only_records,
      has_size_limits: mix.has_size_limits,
    )
    for (record, listed) in listings(samples) {
      found = read_listing(listed)
      trials = List.filled_by(1000, _ => model.random_arguments(edit trial_rng, record.parameters))
      step_count += found.steps.size
      skippable += reader.count_skippable(found, trials)
    }
  }

  expect step_count > mix.steps_over
  expect skippable <= mix.skippable
}
