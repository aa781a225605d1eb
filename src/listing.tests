// These tests read the printed formulas back, as a user would, and compare them with the model.
import random
import scan
import ./commands
import ./model { Measure }

const name_bytes = ascii_set_where(c => c is 'a'..='z' | 'T' | '0'..='9' | '.')

// Returns the value of each line but the temporary ones.
fn follow(listed: Str, arguments: [Measure]) -> List<i128> {
  var known = Map<Text, i128>(), results = List<i128>()
  for line in listed.lines()[1..] {
    var input = scan.new(line, scan.Comments { line: "//" })
    name = input.eat_word(name_bytes)
    input.expect_token("=")
    number = read_sum(edit input, known, arguments)
    input.expect_end()
    known[name] = number
    if not name.starts_with("t") { results.push(number) }
  }

  results
}

fn read_sum(edit input: scan.Scanner, known: Map<Text, i128>, arguments: [Measure]) -> i128 {
  word = input.eat_word(name_bytes)
  first = if not input.eat_token("(") {
    if word.to_int() is some(n) { i128(n) } else { known[word] }
  } else if word == "size" or word == "align" {
    argument = arguments[input.eat_word(name_bytes)[1..].to_int() else panic("no parameter")]
    input.expect_token(")")
    if word == "size" { argument.size } else { argument.align }
  } else {
    left = read_sum(edit input, known, arguments)
    input.expect_token(",")
    right = read_sum(edit input, known, arguments)
    input.expect_token(")")
    match word {
      "max" => max(left, right)
      "round" => model.padded(left, right)
      else => panic("no such function")
    }
  }

  if input.eat_token("+") { first + read_sum(edit input, known, arguments) } else { first }
}

test "the printed formulas give the model's layout" (seed: u64) {
  var rng = random.new(seed)
  samples = model.random_samples(edit rng)
  for at, listed in commands.list_formulas(model.declare(samples)).split_text("\n\n").list() {
    for _ in 0..10 {
      arguments = model.random_arguments(edit rng, samples[at].parameters)
      expect follow(listed, arguments) == model.lay_out(samples, at, arguments)
    }
  }
}

// No offset shrinks as an argument grows, so the two extremes show whether it ever changes.
test "exactly the results that never change are marked constant" (seed: u64) {
  var rng = random.new(seed)
  samples = model.random_samples(edit rng)
  for at, listed in commands.list_formulas(model.declare(samples)).split_text("\n\n").list() {
    least = model.lay_out(samples, at, model.smallest(samples[at].parameters))
    most = model.lay_out(samples, at, model.largest(samples[at].parameters))
    for i, line in listed.lines()[1..].filter(line => not line.starts_with("  t")) {
      expect line.ends_with("// constant") == (least[i] == most[i])
    }
  }
}

test "eval prints the model's layout if it fits, and reports an overflow if not" (seed: u64) {
  var rng = random.new(seed)
  samples = model.random_samples(edit rng)
  arguments = model.random_arguments(edit rng, samples[2].parameters)
  words = arguments.map(argument => "{argument.size}:{argument.align}")
  expected = model.lay_out(samples, 2, arguments)
  if expected[expected.size - 1] > model.largest_size {
    expect commands.list_layout(model.declare(samples), "R2", words) fails :overflow(_)
  } else {
    expect follow(commands.list_layout(model.declare(samples), "R2", words), []) == expected
  }
}
