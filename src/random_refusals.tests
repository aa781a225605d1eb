// Random records that overflow or break a bound are refused, as the model says they should be.
import random
import ./commands
import ./model { Sample }

test "both commands name the first record that always overflows, if there is one" (seed: u64) {
  var rng = random.new(seed)
  samples = model.random_samples(edit rng, has_huge: true, has_size_limits: rng.below(3) == 0)
  text = model.declare(samples)
  records = model.all_records(samples)
  if records.first_where(record => model.always_overflows(record, samples)) is some(record) {
    ending = ": overflow: {record.name} always needs more than 2^63 - 1 bytes"
    expect commands.list_formulas(text) fails :overflow(message) and message.ends_with(ending)
    expect commands.list_layout(text, "R0", []) fails :overflow(same) and same.ends_with(ending)
  } else {
    expect commands.list_formulas(text) succeeds
  }
}

test "eval refuses exactly the arguments that break a record's bounds" (seed: u64) {
  var rng = random.new(seed)
  samples = model.random_unchecked_use(edit rng)[..1]
  text = model.declare(samples)
  for _ in 0..20 {
    size = rng.below(9) << rng.below(4)
    align = 1 << rng.below(7)
    if model.meets(:fixed(size, align), samples[0].parameters[0], []) {
      expect commands.list_layout(text, "R0", ["{size}:{align}"]) succeeds
    } else {
      expect commands.list_layout(text, "R0", ["{size}:{align}"]) fails :bad_argument(_)
    }
  }
}

test "an argument that can break a nested record's bounds is refused" (seed: u64) {
  var rng = random.new(seed)
  for _ in 0..10 {
    samples = model.random_unchecked_use(edit rng)
    [:instance(_, [argument])] = samples[1].fields else panic("expected one use of R0")
    trials = List.filled_by(50, _ => model.random_arguments(edit rng, samples[1].parameters))
    if not trials.all(trial => model.meets(argument, samples[0].parameters[0], trial)) {
      expect commands.list_formulas(model.declare(samples)) fails :bad_declaration(message)
        and message.ends_with("which isn't known of this argument")
    }
  }
}

test "an argument is refused for its size just when some type makes it too large" (seed: u64) {
  var rng = random.new(seed)
  for _ in 0..5 {
    samples = model.random_samples(edit rng, has_huge: false, has_size_limits: rng.below(2) == 0)
    small = model.random_small_record(edit rng, samples)
    measures = model.every_measure(small, samples)
    align = Int(measures.map(found => found.align).max() else panic("no type is permitted"))
    size = measures.map(found => found.size).max() else panic("no type is permitted")
    enough = Int(model.padded(size, align))
    expect commands.list_formulas(pass_to_slot(small, samples, align, enough)) succeeds
    if enough == 0 { continue }

    expect commands.list_formulas(
      pass_to_slot(small, samples, align, enough - align)
    ) fails :bad_declaration(message) and message.contains("needs size(T0) <= {enough - align},")
  }
}

// Declares the record, with its field as the argument of one that has these limits.
fn pass_to_slot(record: Sample, samples: [Sample], max_align: Int, size_limit: Int) -> Text {
  limits = model.Limits { min_align: 1, max_align, size_limit, size_factor: 1, is_padded: false }
  slot = Sample { name: "R{samples.size}", parameters: [limits], fields: [] }
  user = Sample { ..record, fields: [:instance(samples.size, record.fields)] }
  model.declare(samples + [slot, user])
}
