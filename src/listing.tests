// These tests read the printed formulas back, as a user would, and compare them with the model.
import random
import scan
import ./commands
import ./model { Measure, Sample }

const name_bytes = ascii_set_where(c => c is 'a'..='z' | 'T' | '0'..='9' | '.')

// Returns the value of each line but the temporary ones.
fn follow(listed: Str, arguments: [Measure]) -> List<i128> {
  var known = Map<Text, i128>(), results = List<i128>()
  for line in listed.lines()[1..] {
    var input = scan.new(line, scan.Comments { line: "//" })
    name = input.eat_word(name_bytes)
    input.expect_token("=")
    number = read_sum(edit input, known, arguments)
    input.expect_end()
    known[name] = number
    if not name.starts_with("t") { results.push(number) }
  }

  results
}

fn read_sum(edit input: scan.Scanner, known: Map<Text, i128>, arguments: [Measure]) -> i128 {
  word = input.eat_word(name_bytes)
  first = if not input.eat_token("(") {
    if word.to_int() is some(n) { i128(n) } else { known[word] }
  } else if word == "size" or word == "align" {
    argument = arguments[input.eat_word(name_bytes)[1..].to_int() else panic("no parameter")]
    input.expect_token(")")
    if word == "size" { argument.size } else { argument.align }
  } else {
    left = read_sum(edit input, known, arguments)
    input.expect_token(",")
    right = read_sum(edit input, known, arguments)
    input.expect_token(")")
    match word {
      "max" => max(left, right)
      "round" => model.padded(left, right)
      else => panic("no such function")
    }
  }

  if not input.eat_token("+") { return first }

  min(first + read_sum(edit input, known, arguments), model.ceiling)
}

// Pairs each of the model's records with what `derive` prints for it.
fn listings(samples: [Sample]) -> List<(Sample, Text)> {
  records = model.all_records(samples)
  listed = commands.list_formulas(model.declare(samples)).split_text("\n\n").list()
  expect listed.map(text => "{text.lines()[0].cut('<').0}")
    == records.map(record => "record {record.name}")
  List.filled_by(records.size, at => (records[at], "{listed[at]}"))
}

test "the printed formulas give the model's layout" (seed: u64) {
  var rng = random.new(seed)
  samples = model.random_valid_samples(edit rng)
  for (record, listed) in listings(samples) {
    for _ in 0..10 {
      arguments = model.random_arguments(edit rng, record.parameters)
      expect follow(listed, arguments) == model.lay_out(record.fields, samples, arguments)
    }
  }
}

// No offset shrinks as an argument grows, so the two extremes show whether it ever changes.
test "exactly the results that never change are marked constant" (seed: u64) {
  var rng = random.new(seed)
  samples = model.random_valid_samples(edit rng)
  for (record, listed) in listings(samples) {
    least = model.lay_out(record.fields, samples, model.smallest(record.parameters))
    most = model.lay_out(record.fields, samples, model.largest(record.parameters))
    for i, line in listed.lines()[1..].filter(line => not line.starts_with("  t")) {
      expect line.ends_with("// constant") == (least[i] == most[i])
    }
  }
}

test "eval prints the model's layout if it fits, and reports an overflow if not" (seed: u64) {
  var rng = random.new(seed)
  samples = model.random_valid_samples(edit rng)
  text = model.declare(samples)
  for record in model.all_records(samples) {
    arguments = model.random_arguments(edit rng, record.parameters)
    words = arguments.map(argument => "{argument.size}:{argument.align}")
    if model.fits(record, samples, arguments) {
      expect follow(commands.list_layout(text, record.name, words), [])
        == model.lay_out(record.fields, samples, arguments)
    } else {
      expect commands.list_layout(text, record.name, words) fails :overflow(_)
    }
  }
}

test "both commands name the first record that always overflows, if there is one" (seed: u64) {
  var rng = random.new(seed)
  samples = model.random_samples(edit rng, has_huge: true)
  text = model.declare(samples)
  records = model.all_records(samples)
  if records.first_where(record => model.always_overflows(record, samples)) is some(record) {
    ending = ": overflow: {record.name} always needs more than 2^63 - 1 bytes"
    expect commands.list_formulas(text) fails :overflow(message) and message.ends_with(ending)
    expect commands.list_layout(text, "R0", []) fails :overflow(same) and same.ends_with(ending)
  } else {
    expect commands.list_formulas(text) succeeds
  }
}
