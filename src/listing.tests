// These tests check that a listing says what its calculation does. The random_*.tests files check
// the numbers, the steps and the refusals of the whole program.
import random
import ./constants
import ./derive
import ./helpers { listings, records_in }
import ./model
import ./reader { number_steps, read_listing }

test "each field has a line, in the order that they're declared" (seed: u64) {
  var rng = random.new(seed)
  for (record, listed) in listings(model.random_valid_samples(edit rng)) {
    expect listed.lines()
        .filter_map(line => line.strip_prefix("  ."))
        .map(line => "{line.cut(' ').0}")
      == record.field_names()
  }
}

// What's proved about a calculation's steps holds for the printed ones only if they're the same.
test "the printed steps are the calculation's own, and none is repeated" (seed: u64) {
  var rng = random.new(seed)
  for _ in 0..20 {
    samples = model.random_valid_samples(edit rng)
    records = records_in(model.declare(samples))
    calculations = derive.calculate_all(records)
    for at, (_, listed) in listings(samples) {
      found = constants.fold(calculations[at], records[at].parameters) else calculations[at]
      var numbers = Map<Step, Size>()
      printed = number_steps(read_listing(listed), edit numbers)
      expect Set.of(printed).size == printed.size
      expect printed.sorted() == number_steps(found, edit numbers).sorted()
    }
  }
}
