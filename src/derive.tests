import random
import ./calculation { Layout }
import ./declarations { Field }
import ./model
import ./parser
import ./shapes { Shape }

fn record_of(types: [Type]) -> Record {
  Record {
    name: "R",
    parameter_names: ["T"],
    parameters: [Bounds {}],
    fields: types.map(type => Field { name: "field", type }),
    position: 0,
  }
}

fn calculate_one(types: [Type]) -> Calculation { calculate_all([record_of(types)])[0] }

const byte = Type.known(Shape { size: 1, align: 1 })

test "a record's calculation lays out its fields" {
  found = calculate_one([byte, :parameter(0), byte])
  expect found.offsets[0] == :constant(0)
  expect found.run([Shape { size: 12, align: 4 }])
    == Layout { offsets: [0, 4, 16], shape: Shape { size: 20, align: 4 } }
}

test "an empty record has no size" {
  expect calculate_one([])
    == Calculation { steps: [], offsets: [], size: :constant(0), align: :constant(1) }
}

test "a record is refused only if it overflows for all arguments" {
  largest = Type.known(Shape { size: amounts.max_size, align: 1 })
  expect calculate_one([largest, :parameter(0)]) succeeds
  expect calculate_one([largest, :parameter(0), byte]) fails TooLarge { record_at: 0 }
}

test "no calculation repeats a step, or has one that nothing uses" (seed: u64) {
  var rng = random.new(seed)
  for found in calculate_all(parser.parse(model.declare(model.random_valid_samples(edit rng)))) {
    used = Set.of(
      found.offsets
        + [found.size, found.align]
        + found.steps.flat_map(step => [step.left, step.right])
    )
    for at, step in found.steps {
      expect used.has(:step(at))
      expect not found.steps[..at].has(step)
      swapped = calculation.Step { ..step, left: step.right, right: step.left }
      expect step.operation == :round or not found.steps[..at].has(swapped)
    }
  }
}
