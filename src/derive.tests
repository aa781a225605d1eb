import random
import ./calculation { Layout, Results }
import ./declarations { Field, Type }
import ./helpers { records_in }
import ./model
import ./names { Name }
import ./shapes { Bounds, Shape }

fn record_of(types: [Type]) -> Record {
  Record {
    name: Name("R"),
    parameter_names: Frozen.of(["T"]),
    parameters: Frozen.of([Bounds {}]),
    body: :record(types.map(type => Field { name: "field", type })),
    position: 0,
    first_at: 0,
  }
}

fn calculate_one(types: [Type]) -> Calculation { calculate_all([record_of(types)])[0] }

const byte = Type.known(Shape { size: 1, align: 1 })

test "a record's calculation lays out its fields" {
  found = calculate_one([byte, :parameter(0), byte])
  expect found.results.offsets[0] == :constant(0)
  expect found.run([Shape { size: 12, align: 4 }])
    == Layout { offsets: [0, 4, 16], shape: Shape { size: 20, align: 4 } }
}

test "an empty record has no size" {
  results = Results { offsets: [], size: :constant(0), align: :constant(1) }
  expect calculate_one([]) == Calculation { steps: [], results }
}

test "a record is refused only if it overflows for all arguments" {
  largest = Type.known(Shape { size: amounts.max_size, align: 1 })
  expect calculate_one([largest, :parameter(0)]) succeeds
  expect calculate_one([largest, :parameter(0), byte]) fails TooLarge { record_at: 0 }
}

test "no calculation repeats a step, or has one that nothing uses" (seed: u64) {
  var rng = random.new(seed)
  for found in calculate_all(records_in(model.declare(model.random_valid_samples(edit rng)))) {
    used = Set.of(
      found.results.offsets
        + [found.results.size, found.results.align]
        + found.steps.flat_map(step => [step.left, step.right])
    )
    for at, step in found.steps {
      expect used.has(:step(at))
      expect not found.steps[..at].has(step)
      swapped = calculation.Step { ..step, left: step.right, right: step.left }
      expect step.operation == :round or not found.steps[..at].has(swapped)
    }
  }
}

test "the limit is on all records together, and counts the steps that are dropped" {
  // These take 2, 0 and 3 steps, though the last keeps none.
  records = records_in(
    `record A<T> { a: T, b: T, c: T } record B { a: A<u8> } record C<T> { a: [[T; 8]; 0] }`
  )
  expect calculate_all(records, step_limit: 5)[2].steps.is_empty()
  expect calculate_all(records, step_limit: each(2..=4)) fails TooLong { record_at: 2 }
  expect calculate_all(records, step_limit: each(0..=1)) fails TooLong { record_at: 0 }
}

test "a limit changes no calculation, and stops at the first record that passes it" (seed: u64) {
  var rng = random.new(seed)
  records = records_in(model.declare(model.random_valid_samples(edit rng)))
  whole = calculate_all(records)
  for limit in 0..max_steps {
    found = calculate_all(records, limit) catch TooLong { record_at } {
      expect calculate_all(records[..record_at], limit) == whole[..record_at]
      expect calculate_all(records[..record_at + 1], limit) fails TooLong
      continue
    }

    expect found == whole and found.sum(kept => kept.steps.size) <= limit
    break
  }
}

// Each is long enough to be remembered.
const long_records = `
  record Many<T> { a: [T; 1048575] }
  record More<T> { a: [T; 1048575], b: T }
  `

test "a nested record that's remembered isn't mistaken for another" {
  users = `
    record A<T, U> { a: Many<T>, b: Many<U>, c: More<T>, d: Many<T>, e: Many<u8>, f: Many<u16> }
    record B<U, T> { a: [U; 7], b: Many<U>, c: More<u8>, d: Many<u16>, e: Many<[u8; 2]> }
    `
  [_, _, a, b] = calculate_all(records_in(long_records + users)) else panic("expected 4 records")
  arguments = [Shape { size: 4, align: 4 }, Shape { size: 8, align: 4 }]
  many: u64 = 1048575
  expect a.run(arguments).shape.size == (4 + 8 + 4 + 4 + 1 + 2) * many + 4 + 3
  expect b.run(arguments).shape.size == 28 + (4 + 1 + 2 + 2) * many + 1
}

test "the steps of a known type that's too large count in each record that works them out" {
  user = "\{ a: [Many<[u8; {1 << 62}]>; 0] }"
  records = records_in("{long_records} record A {user} record B {user}")

  // Many's count is twenty 1 bits, and each after the first takes a doubling and an addition. More
  // adds one field to that. A and B each work Many out again, since no sum fits in a constant.
  many_steps = 2 * 19
  more_steps = many_steps + 1
  total = many_steps + more_steps + 2 * many_steps
  expect calculate_all(records, step_limit: total) succeeds
  expect calculate_all(records, step_limit: total - 1) fails TooLong { record_at: 3 }
}
