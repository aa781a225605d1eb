// These tests read the printed formulas back, as a user would, and compare them with the model.
import random
import ./commands
import ./constants
import ./derive
import ./helpers { records_in }
import ./model { Measure, Sample }
import ./reader { number_steps, read_listing }

// Returns the value of each line but the temporary ones.
fn follow(listed: Str, arguments: [Measure]) -> List<i128> {
  reader.results(read_listing(listed), arguments)
}

// Pairs each of the model's records with what `derive` prints for it.
fn listings(samples: [Sample]) -> List<(Sample, Text)> {
  records = model.all_records(samples)
  listed = commands.list_formulas(model.declare(samples)).split_text("\n\n").list()
  expect listed.map(text => "{text.lines()[0].cut('<').0.cut(':').0}")
    == records.map(record => "{record.form.keyword()} {record.name}")
  List.filled_by(records.size, at => (records[at], "{listed[at]}"))
}

test "the printed formulas give the model's layout" (seed: u64) {
  var rng = random.new(seed)
  samples = model.random_valid_samples(edit rng)
  for (record, listed) in listings(samples) {
    for _ in 0..10 {
      arguments = model.random_arguments(edit rng, record.parameters)
      expect follow(listed, arguments) == model.lay_out(record, samples, arguments)
    }
  }
}

test "each field has a line, in the order that they're declared" (seed: u64) {
  var rng = random.new(seed)
  for (record, listed) in listings(model.random_valid_samples(edit rng)) {
    expect listed.lines()
        .filter_map(line => line.strip_prefix("  ."))
        .map(line => "{line.cut(' ').0}")
      == record.field_names()
  }
}

// No offset shrinks as an argument grows, so the two extremes show whether it ever changes.
test "exactly the results that never change are marked constant" (seed: u64) {
  var rng = random.new(seed)
  samples = model.random_valid_samples(edit rng)
  for (record, listed) in listings(samples) {
    least = model.lay_out(record, samples, model.smallest(record.parameters))
    most = model.lay_out(record, samples, model.largest(record.parameters))
    for i, line in listed.lines()[1..].filter(line => not line.starts_with("  t")) {
      expect line.ends_with("// constant") == (least[i] == most[i])
    }
  }
}

test "eval prints the model's layout if it fits, and reports an overflow if not" (seed: u64) {
  var rng = random.new(seed)
  samples = model.random_valid_samples(edit rng)
  text = model.declare(samples)
  for record in model.all_records(samples) {
    for arguments in model.around_overflow(edit rng, record, samples) {
      words = arguments.map(argument => "{argument.size}:{argument.align}")
      if model.fits(record, samples, arguments) {
        expect follow(commands.list_layout(text, record.name, words), [])
          == model.lay_out(record, samples, arguments)
      } else {
        expect commands.list_layout(text, record.name, words) fails :overflow(_)
      }
    }
  }
}

test "both commands name the first record that always overflows, if there is one" (seed: u64) {
  var rng = random.new(seed)
  samples = model.random_samples(edit rng, has_huge: true, has_size_limits: rng.below(3) == 0)
  text = model.declare(samples)
  records = model.all_records(samples)
  if records.first_where(record => model.always_overflows(record, samples)) is some(record) {
    ending = ": overflow: {record.name} always needs more than 2^63 - 1 bytes"
    expect commands.list_formulas(text) fails :overflow(message) and message.ends_with(ending)
    expect commands.list_layout(text, "R0", []) fails :overflow(same) and same.ends_with(ending)
  } else {
    expect commands.list_formulas(text) succeeds
  }
}

// What's proved about a calculation's steps holds for the printed ones only if they're the same.
test "the printed steps are the calculation's own, and none is repeated" (seed: u64) {
  var rng = random.new(seed)
  for _ in 0..20 {
    samples = model.random_valid_samples(edit rng)
    records = records_in(model.declare(samples))
    calculations = derive.calculate_all(records)
    for at, (_, listed) in listings(samples) {
      found = constants.fold(calculations[at], records[at].parameters) else calculations[at]
      var numbers = Map<Step, Size>()
      printed = number_steps(read_listing(listed), edit numbers)
      expect Set.of(printed).size == printed.size
      expect printed.sorted() == number_steps(found, edit numbers).sorted()
    }
  }
}

test "each part of a printed maximum of alignments is sometimes the largest" (seed: u64) {
  var rng = random.new(seed)
  for _ in 0..20 {
    for (record, listed) in listings(model.random_valid_samples(edit rng)) {
      found = read_listing(listed)
      is_max = List.filled_by(found.steps.size, at => reader.is_max_of_alignments(found, at))
      var used = reader.result_terms(found)
      for at, step in found.steps {
        if not is_max[at] { used.extend([step.left, step.right]) }
      }

      watched = used.filter(term => term is :step(at) and is_max[at])
      for at in 0..found.steps.size {
        if not is_max[at] { continue }
        expect not reader.can_skip(found, at, watched, model.extremes(record.parameters))
      }
    }
  }
}

test "no printed maximum repeats a part, or has a constant that another always reaches" (
  seed: u64,
) {
  var rng = random.new(seed)
  for _ in 0..40 {
    for (record, listed) in listings(model.random_valid_samples(edit rng)) {
      found = read_listing(listed)
      for at in 0..found.steps.size {
        parts = reader.parts(found, :step(at))
        least = reader.values_of(parts, found, model.smallest(record.parameters))
        expect Set.of(parts).size == parts.size
        for i, part in parts {
          if part is :constant(_) { expect least.count(other => other >= least[i]) == 1 }
        }
      }
    }
  }
}

// If one step up in each parameter's size leaves a sum's padding as it was, then any sizes do.
test "a sum of sizes is rounded only if its padding can change" (seed: u64) {
  var rng = random.new(seed)
  for _ in 0..20 {
    record = model.random_sum(edit rng)
    [.., (_, listed)] = listings([record]) else panic("there's no record")
    var trials = List.filled(record.parameters.size + 1, model.smallest(record.parameters))
    for at, limits in record.parameters { trials[at][at].size = limits.size_factor }

    paddings = trials.map(arguments => {
      model.size_of(record.fields, arguments)
        - model.size_of(record.fields[..record.fields.size - 1], arguments)
    })

    expect listed.contains("round(") == (Set.of(paddings).size > 1)
  }
}

// README.md's limits say why the answer isn't 0. These records are always the same, so lower the
// number when a change finds more.
test "hardly any printed step can be skipped without changing a result" {
  var rng = random.new(1), trial_rng = random.new(2), step_count = 0, skippable = 0
  for _ in 0..500 {
    for (record, listed) in listings(
      model.random_samples(edit rng, has_huge: false, only_records: true)
    ) {
      found = read_listing(listed)
      trials = List.filled_by(1000, _ => model.random_arguments(edit trial_rng, record.parameters))
      step_count += found.steps.size
      skippable += reader.count_skippable(found, trials)
    }
  }

  expect step_count > 6000
  expect skippable <= 17
}

test "a printed step goes above the largest size exactly when the record doesn't fit" (seed: u64) {
  var rng = random.new(seed)
  for _ in 0..10 {
    samples = model.random_valid_samples(edit rng)
    for (record, listed) in listings(samples) {
      found = read_listing(listed)
      for arguments in model.around_overflow(edit rng, record, samples) {
        expect reader.step_values(found, arguments).any(value => value > model.largest_size)
          == not model.fits(record, samples, arguments)
      }
    }
  }
}

test "an argument that can break a nested record's bounds is refused" (seed: u64) {
  var rng = random.new(seed)
  for _ in 0..10 {
    samples = model.random_unchecked_use(edit rng)
    [:instance(_, [argument])] = samples[1].fields else panic("expected one use of R0")
    trials = List.filled_by(50, _ => model.random_arguments(edit rng, samples[1].parameters))
    if not trials.all(trial => model.meets(argument, samples[0].parameters[0], trial)) {
      expect commands.list_formulas(model.declare(samples)) fails :bad_declaration(message)
        and message.ends_with("which isn't known of this argument")
    }
  }
}

test "eval refuses exactly the arguments that break a record's bounds" (seed: u64) {
  var rng = random.new(seed)
  samples = model.random_unchecked_use(edit rng)[..1]
  text = model.declare(samples)
  for _ in 0..20 {
    size = rng.below(9) << rng.below(4)
    align = 1 << rng.below(7)
    if model.meets(:fixed(size, align), samples[0].parameters[0], []) {
      expect commands.list_layout(text, "R0", ["{size}:{align}"]) succeeds
    } else {
      expect commands.list_layout(text, "R0", ["{size}:{align}"]) fails :bad_argument(_)
    }
  }
}

// More remain in a maximum of sizes, as the limits in README.md say.
test "few printed steps can be skipped when there are unions and enums too" {
  var rng = random.new(1), trial_rng = random.new(2), step_count = 0, skippable = 0
  for _ in 0..500 {
    for (record, listed) in listings(model.random_samples(edit rng, has_huge: false)) {
      found = read_listing(listed)
      trials = List.filled_by(1000, _ => model.random_arguments(edit trial_rng, record.parameters))
      step_count += found.steps.size
      skippable += reader.count_skippable(found, trials)
    }
  }

  expect step_count > 5500
  expect skippable <= 102
}

test "a limit on a size changes no layout that it permits" (seed: u64) {
  var rng = random.new(seed)
  samples = model.random_samples(edit rng, has_huge: false, has_size_limits: true)
  unlimited = listings(samples.map(sample => Sample {
    ..sample,
    parameters: sample.parameters.map(limits => model.Limits { ..limits, size_limit: none }),
  }))

  for at, (record, listed) in listings(samples) {
    for _ in 0..10 {
      arguments = model.random_arguments(edit rng, record.parameters)
      expect follow(listed, arguments) == follow(unlimited[at].1, arguments)
    }
  }
}

test "an argument is refused for its size just when some type makes it too large" (seed: u64) {
  var rng = random.new(seed)
  for _ in 0..5 {
    samples = model.random_samples(edit rng, has_huge: false, has_size_limits: rng.below(2) == 0)
    small = model.random_small_record(edit rng, samples)
    measures = model.every_measure(small, samples)
    align = Int(measures.map(found => found.align).max() else panic("no type is permitted"))
    size = measures.map(found => found.size).max() else panic("no type is permitted")
    enough = Int(model.padded(size, align))
    expect commands.list_formulas(pass_to_slot(small, samples, align, enough)) succeeds
    if enough == 0 { continue }

    expect commands.list_formulas(
      pass_to_slot(small, samples, align, enough - align)
    ) fails :bad_declaration(message) and message.contains("needs size(T0) <= {enough - align},")
  }
}

// Declares the record, with its field as the argument of one that has these limits.
fn pass_to_slot(record: Sample, samples: [Sample], max_align: Int, size_limit: Int) -> Text {
  limits = model.Limits { min_align: 1, max_align, size_limit, size_factor: 1, is_padded: false }
  slot = Sample { name: "R{samples.size}", parameters: [limits], fields: [] }
  user = Sample { ..record, fields: [:instance(samples.size, record.fields)] }
  model.declare(samples + [slot, user])
}

test "few printed steps can be skipped when sizes have limits" {
  var rng = random.new(1), trial_rng = random.new(2), step_count = 0, skippable = 0
  for _ in 0..500 {
    for (record, listed) in listings(
      model.random_samples(edit rng, has_huge: false, has_size_limits: true)
    ) {
      found = read_listing(listed)
      trials = List.filled_by(1000, _ => model.random_arguments(edit trial_rng, record.parameters))
      step_count += found.steps.size
      skippable += reader.count_skippable(found, trials)
    }
  }

  expect step_count > 3900
  expect skippable <= 70
}
