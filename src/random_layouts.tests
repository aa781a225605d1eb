// Random records go through both commands. What's printed is read back as a user would read it, and
// its numbers are compared with the model's.
import random
import ./commands
import ./helpers { listings }
import ./model { Measure, Sample }
import ./reader { read_listing }

// Returns the value of each line but the temporary ones.
fn follow(listed: Str, arguments: [Measure]) -> List<i128> {
  reader.results(read_listing(listed), arguments)
}

test "the printed formulas give the model's layout" (seed: u64) {
  var rng = random.new(seed)
  samples = model.random_valid_samples(edit rng)
  for (record, listed) in listings(samples) {
    for _ in 0..10 {
      arguments = model.random_arguments(edit rng, record.parameters)
      expect follow(listed, arguments) == model.lay_out(record, samples, arguments)
    }
  }
}

// No offset shrinks as an argument grows, so the two extremes show whether it ever changes.
test "exactly the results that never change are marked constant" (seed: u64) {
  var rng = random.new(seed)
  samples = model.random_valid_samples(edit rng)
  for (record, listed) in listings(samples) {
    least = model.lay_out(record, samples, model.smallest(record.parameters))
    most = model.lay_out(record, samples, model.largest(record.parameters))
    for i, line in listed.lines()[1..].filter(line => not line.starts_with("  t")) {
      expect line.ends_with("// constant") == (least[i] == most[i])
    }
  }
}

test "a limit on a size changes no layout that it permits" (seed: u64) {
  var rng = random.new(seed)
  samples = model.random_samples(edit rng, has_huge: false, has_size_limits: true)
  unlimited = listings(samples.map(sample => Sample {
    ..sample,
    parameters: sample.parameters.map(limits => model.Limits { ..limits, size_limit: none }),
  }))

  for at, (record, listed) in listings(samples) {
    for _ in 0..10 {
      arguments = model.random_arguments(edit rng, record.parameters)
      expect follow(listed, arguments) == follow(unlimited[at].1, arguments)
    }
  }
}

test "eval prints the model's layout if it fits, and reports an overflow if not" (seed: u64) {
  var rng = random.new(seed)
  samples = model.random_valid_samples(edit rng)
  text = model.declare(samples)
  for record in model.all_records(samples) {
    for arguments in model.around_overflow(edit rng, record, samples) {
      words = arguments.map(argument => "{argument.size}:{argument.align}")
      if model.fits(record, samples, arguments) {
        expect follow(commands.list_layout(text, record.name, words), [])
          == model.lay_out(record, samples, arguments)
      } else {
        expect commands.list_layout(text, record.name, words) fails :overflow(_)
      }
    }
  }
}

test "a printed step goes above the largest size exactly when the record doesn't fit" (seed: u64) {
  var rng = random.new(seed)
  for _ in 0..10 {
    samples = model.random_valid_samples(edit rng)
    for (record, listed) in listings(samples) {
      found = read_listing(listed)
      for arguments in model.around_overflow(edit rng, record, samples) {
        expect reader.step_values(found, arguments).any(value => value > model.largest_size)
          == not model.fits(record, samples, arguments)
      }
    }
  }
}
