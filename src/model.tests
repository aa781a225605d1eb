// Random declarations, and a plain model of their layout that shares no code with the program.
import random

pub data Measure { size: i128, align: i128 }

pub data Limits {
  min_align: Int,
  max_align: Int,
  size_limit: Int? = none,
  size_factor: Int,
  is_padded: Bool,
}

pub type Kind =
  | fixed(Int, Int)
  | parameter(Int)
  | array(Kind, Int)
  | instance(Int, List<Kind>)
  | in_place(Form, List<Kind>)

// An enum's fields are all in one list, and `counts` says how many of them each variant has.
pub type Form = record | union | enum(stated_tag: Int?, counts: List<Int>)

pub data Sample { name: Text, parameters: List<Limits>, fields: List<Kind>, form: Form = :record }

pub const largest_size: i128 = (1 << 63) - 1

// Arrays of arrays can outgrow an i128, so sizes stop here, well past any that fits.
pub const ceiling: i128 = 1 << 64

const fixed_sizes = [0, 1, 2, 3, 4, 6, 8, 12, 16]

// Returns a record's alignment, its offsets and its size, in the order that they're printed.
pub fn lay_out(record: Sample, samples: [Sample], arguments: [Measure]) -> List<i128> {
  arrange(record.form, record.fields.map(field => measure(field, samples, arguments)))
}

fn arrange(form: Form, members: [Measure]) -> List<i128> {
  match form {
    :record => in_a_row(members)
    :union => {
      whole = overlaid(members)
      [whole.align] + members.map(_ => i128(0)) + [whole.size]
    }
    :enum(stated_tag, counts) => {
      // None has many variants.
      tag = Measure { size: stated_tag else 1, align: stated_tag else 1 }
      rows = by_variant(members, counts).map(own => in_a_row([tag] + own))
      whole = overlaid(rows.map(row => Measure { size: row[row.size - 1], align: row[0] }))
      [whole.align] + rows.flat_map(row => copy row[2..row.size - 1]) + [whole.size]
    }
  }
}

fn by_variant<T: Copy>(fields: [T], counts: [Int]) -> List<List<T>> {
  List.filled_by(counts.size, at => copy fields[counts[..at].sum()..counts[..at + 1].sum()])
}

// Even variants have named fields, and odd ones have numbered fields.
pub fn Sample.field_names(self) -> List<Text> {
  :enum(_, counts) = @form else return List.filled_by(@fields.size, i => "f{i}")
  var names = List<Text>()
  for at, count in counts {
    for i in 0..count {
      names.push(if at % 2 == 0 { "v{at}.f{i}" } else { "v{at}.{i}" })
    }
  }

  names
}

fn overlaid(members: [Measure]) -> Measure {
  align = members.map(member => member.align).max() else 1
  Measure { size: padded(members.map(member => member.size).max() else 0, align), align }
}

fn in_a_row(members: [Measure]) -> List<i128> {
  var offsets = List<i128>(), end = i128(0), align = i128(1)
  for member in members {
    offset = padded(end, member.align)
    offsets.push(offset)
    end = offset + member.size
    align = max(align, member.align)
  }

  [align] + offsets + [padded(end, align)]
}

pub fn padded(n: i128, align: i128) -> i128 { min((n + align - 1) / align * align, ceiling) }

pub fn fits(record: Sample, samples: [Sample], arguments: [Measure]) -> Bool {
  measure(:in_place(record.form, record.fields), samples, arguments).size <= largest_size
}

// Returns the size of a record that uses no other.
pub fn size_of(fields: [Kind], arguments: [Measure]) -> i128 {
  measure(:in_place(:record, fields), [], arguments).size
}

// No size shrinks as an argument grows, so the smallest arguments have the best chance.
pub fn always_overflows(record: Sample, samples: [Sample]) -> Bool {
  not fits(record, samples, smallest(record.parameters))
}

fn measure(kind: Kind, samples: [Sample], arguments: [Measure]) -> Measure {
  match kind {
    :fixed(size, align) => Measure { size, align }
    :parameter(at) => arguments[at]
    :array(element, count) => {
      one = measure(element, samples, arguments)
      Measure { size: min(padded(one.size, one.align) * count, ceiling), align: one.align }
    }
    :instance(at, given) => measure(
      :in_place(samples[at].form, samples[at].fields),
      samples,
      given.map(inner => measure(inner, samples, arguments)),
    )
    :in_place(form, fields) => {
      numbers = arrange(form, fields.map(field => measure(field, samples, arguments)))
      Measure { size: numbers[numbers.size - 1], align: numbers[0] }
    }
  }
}

// Returns every record in the order that it's listed, which is after those written in place in it.
pub fn all_records(samples: [Sample]) -> List<Sample> {
  var records = List<Sample>()
  for sample in samples {
    for i, field in sample.fields {
      :in_place(form, fields) = innermost(field) else continue
      name = "{sample.name}.{sample.field_names()[i]}"
      records.append(all_records([Sample { ..sample, name, fields, form }]))
    }

    records.push(sample)
  }

  records
}

fn innermost(kind: Kind) -> Kind {
  if kind is :array(element, _) { innermost(element) } else { kind }
}

// What a field's type is drawn from.
data Choices {
  samples: [Sample],
  parameters: [Limits],
  has_huge: Bool,
  only_records: Bool = false,
  is_argument: Bool = false,
}

// Returns three records. With `has_huge`, some of their types and arrays are near the largest size.
pub fn random_samples(
  edit rng: random.Rng,
  has_huge: Bool,
  only_records: Bool = false,
  has_size_limits: Bool = false,
) -> List<Sample> {
  var samples = List<Sample>()
  for at in 0..3 {
    count = if rng.below(8) == 0 { 0 } else { 1 + rng.below(3) }
    parameters = List.filled_by(count, _ => random_limits(edit rng, has_size_limits))
    choices = Choices { samples, parameters, has_huge, only_records }
    fields = List.filled_by(rng.below(7), _ => random_kind(edit rng, choices, 2))
    form = if only_records or rng.below(4) != 0 {
      random_form(edit rng, choices)
    } else {
      random_enum(edit rng, fields.size)
    }

    samples.push(Sample { name: "R{at}", parameters, fields, form })
  }

  samples
}

// Returns records that `derive` has to accept. One time in four, they may have huge types, and one
// time in three, limits on sizes.
pub fn random_valid_samples(edit rng: random.Rng) -> List<Sample> {
  has_huge = rng.below(4) == 0
  has_size_limits = rng.below(3) == 0
  loop {
    samples = random_samples(edit rng, has_huge, has_size_limits: has_size_limits)
    if not all_records(samples).any(record => always_overflows(record, samples)) { return samples }
  }
}

fn random_form(edit rng: random.Rng, choices: Choices) -> Form {
  if choices.only_records or rng.below(3) != 0 { :record } else { :union }
}

fn random_enum(edit rng: random.Rng, field_count: Size) -> Form {
  var counts = List.filled(max(rng.below(5), min(field_count, 1)), 0)
  for _ in 0..field_count { counts[rng.below(counts.size)] += 1 }

  :enum(if rng.below(2) == 0 { none } else { 1 << rng.below(4) }, counts)
}

fn random_limits(edit rng: random.Rng, may_limit_size: Bool) -> Limits {
  min_align = if rng.below(3) == 0 { 1 << rng.below(4) } else { 1 }
  limits = Limits {
    min_align,
    max_align: if rng.below(3) == 0 { min_align << rng.below(4) } else { 1 << 62 },
    size_factor: if rng.below(5) == 0 { 1 << rng.below(5) } else { 1 },
    is_padded: rng.below(5) != 0,
  }

  if not may_limit_size { return limits }

  match rng.below(8) {
    0 | 1 => limits
    2 => Limits { ..limits, size_limit: (1 << 62) - rng.below(2) * limits.max_align }
    else => with_small_size(edit rng, limits)
  }
}

fn with_small_size(edit rng: random.Rng, limits: Limits) -> Limits {
  max_align = limits.min_align << rng.below(4)
  Limits { ..limits, max_align, size_limit: max_align * rng.below(7) }
}

fn random_kind(edit rng: random.Rng, choices: Choices, depth: Int) -> Kind {
  Choices { samples, parameters, has_huge, is_argument, .. } = choices
  is_huge = has_huge and rng.below(4) == 0
  match rng.below(if depth == 0 { 7 } else { 11 }) {
    0..=3 if not parameters.is_empty() => :parameter(rng.below(parameters.size))
    4 if is_huge => :fixed(random_huge(edit rng), 1 << rng.below(5))
    5 if is_huge => :fixed(rng.below(3), 1 << (62 - rng.below(3)))
    4 => :fixed(fixed_sizes[rng.below(fixed_sizes.size)], 1 << rng.below(5))
    7 => {
      element = random_kind(edit rng, choices, depth - 1)
      :array(element, if is_huge { random_huge(edit rng) } else { rng.below(9) })
    }
    8 | 9 if not samples.is_empty() => {
      at = rng.below(samples.size)
      :instance(at, samples[at].parameters.map(limits => {
        kind = random_kind(edit rng, Choices { ..choices, is_argument: true }, depth - 1)
        if always_meets(kind, limits, samples, parameters) {
          kind
        } else {
          :fixed(if most_size(limits) < 16 { 0 } else { 16 }, limits.min_align)
        }
      }))
    }
    10 if not is_argument => :in_place(
      random_form(edit rng, choices),
      List.filled_by(rng.below(4), _ => random_kind(edit rng, choices, depth - 1)),
    )
    else => {
      size = 1 << rng.below(5)
      :fixed(size, size)
    }
  }
}

// Returns a number that's at or just below the largest size, or a half of it, and so on.
fn random_huge(edit rng: random.Rng) -> Int {
  (Int(largest_size) >> rng.below(5)) - rng.below(1 << rng.below(6))
}

// Returns a record with no fields, and one that gives it an argument which may break its limits.
pub fn random_unchecked_use(edit rng: random.Rng) -> List<Sample> {
  has_size_limits = rng.below(3) == 0
  parameters = List.filled_by(2, _ => random_limits(edit rng, has_size_limits))
  argument = random_kind(
    edit rng,
    Choices { samples: [], parameters, has_huge: false, is_argument: true },
    2,
  )
  [
    Sample { name: "R0", parameters: [random_limits(edit rng, has_size_limits)], fields: [] },
    Sample { name: "R1", parameters, fields: [:instance(0, [argument])] },
  ]
}

// Returns a record with one field, whose parameters permit so few types that all can be tried.
pub fn random_small_record(edit rng: random.Rng, samples: [Sample]) -> Sample {
  parameters = List.filled_by(2, _ => {
    max_align = 1 << rng.below(4)
    Limits {
      min_align: max(max_align >> rng.below(4), 1),
      max_align,
      size_limit: max_align * rng.below(4),
      size_factor: if rng.below(3) == 0 { 1 << rng.below(5) } else { 1 },
      is_padded: rng.below(4) != 0,
    }
  })

  choices = Choices { samples, parameters, has_huge: false, is_argument: true }
  Sample { name: "Small", parameters, fields: [random_kind(edit rng, choices, 3)] }
}

// Returns what that record's field measures, for every pair of arguments that it permits.
pub fn every_measure(record: Sample, samples: [Sample]) -> List<Measure> {
  every_type(record.parameters[0]).flat_map(first => {
    every_type(record.parameters[1])
      .map(second => measure(record.fields[0], samples, [first, second]))
  })
}

fn every_type(limits: Limits) -> List<Measure> {
  var types = List<Measure>()
  for align in [1, 2, 4, 8] {
    for size in 0..=24 {
      if meets(:fixed(size, align), limits, []) { types.push(Measure { size, align }) }
    }
  }

  types
}

// Returns a record whose fields are all aligned to 1, so that where they end is a plain sum of
// their sizes. Its last field is empty, and has a larger alignment.
pub fn random_sum(edit rng: random.Rng) -> Sample {
  parameters = List.filled_by(1 + rng.below(3), _ => Limits {
    min_align: 1,
    max_align: 1,
    size_factor: 1 << rng.below(3),
    is_padded: true,
  })

  addends = List.filled_by(rng.below(9), _ => random_addend(edit rng, parameters.size, 2))
  Sample { name: "R", parameters, fields: addends + [:fixed(0, 2 << rng.below(3))] }
}

fn random_addend(edit rng: random.Rng, parameter_count: Size, depth: Int) -> Kind {
  match rng.below(if depth == 0 { 4 } else { 7 }) {
    0 => :fixed(rng.below(8), 1)
    4 | 5 => :array(random_addend(edit rng, parameter_count, depth - 1), rng.below(9))
    6 => :in_place(
      :record,
      List.filled_by(rng.below(4), _ => random_addend(edit rng, parameter_count, depth - 1)),
    )
    else => :parameter(rng.below(parameter_count))
  }
}

pub fn meets(kind: Kind, limits: Limits, arguments: [Measure]) -> Bool {
  Measure { size, align } = measure(kind, [], arguments)
  limits.min_align <= align <= limits.max_align
    and is_small_enough(size, limits)
    and size % size_unit(limits, align) == 0
}

fn is_small_enough(size: i128, limits: Limits) -> Bool {
  limits.size_limit is none or size <= most_size(limits)
}

// No size that can be given is above this.
fn most_size(limits: Limits) -> i128 { i128(limits.size_limit else Int(largest_size)) }

// Whether it's plain from the declarations that an argument meets these limits.
fn always_meets(kind: Kind, limits: Limits, samples: [Sample], parameters: [Limits]) -> Bool {
  least = measure(kind, samples, smallest(parameters))
  most = measure(kind, samples, largest(parameters))
  (is_padded, size_factor) = match kind {
    :fixed(size, align) => (size % align == 0, i128(size))
    :parameter(at) => (parameters[at].is_padded, i128(parameters[at].size_factor))
    :array(_, _) | :instance(_, _) | :in_place(_, _) => (true, least.align)
  }

  least.align >= limits.min_align
    and most.align <= limits.max_align
    and is_small_enough(most.size, limits)
    and size_factor % limits.size_factor == 0
    and (is_padded or not limits.is_padded)
}

pub fn smallest(parameters: [Limits]) -> List<Measure> {
  parameters.map(limits => Measure { size: 0, align: limits.min_align })
}

// Returns each parameter's largest size and largest alignment, though no one type may have both.
pub fn largest(parameters: [Limits]) -> List<Measure> {
  parameters.map(limits => {
    unit = size_unit(limits, limits.min_align)
    Measure { size: most_size(limits) / unit * unit, align: limits.max_align }
  })
}

// Returns the smallest arguments, and for each parameter, the same with its largest alignment.
pub fn extremes(parameters: [Limits]) -> List<List<Measure>> {
  var trials = [smallest(parameters)] + List.filled(parameters.size, smallest(parameters))
  for at, limits in parameters { trials[at + 1][at].align = limits.max_align }

  trials
}

// Most arguments are small, and some are near the largest that fit.
pub fn random_arguments(edit rng: random.Rng, parameters: [Limits]) -> List<Measure> {
  parameters.map(limits => {
    wanted = if rng.below(16) == 0 { 1 << rng.below(63) } else { 1 << rng.below(7) }
    align = wanted.clamp(limits.min_align, limits.max_align)
    unit = size_unit(limits, align)
    most = most_size(limits) / unit
    count = if rng.below(16) == 0 {
      most / (1 + rng.below(8))
    } else {
      min(most, i128(rng.below(20)))
    }

    Measure { size: count * unit, align }
  })
}

// Returns random arguments, and then the same with one size at the most that fits, and just above.
pub fn around_overflow(
  edit rng: random.Rng,
  record: Sample,
  samples: [Sample],
) -> List<List<Measure>> {
  drawn = random_arguments(edit rng, record.parameters)
  if drawn.is_empty() { return [drawn] }

  at = rng.below(drawn.size)
  unit = size_unit(record.parameters[at], drawn[at].align)
  var below = copy drawn, above = copy drawn
  below[at].size = 0
  above[at].size = most_size(record.parameters[at]) / unit * unit
  while above[at].size - below[at].size > unit {
    var middle = copy drawn
    middle[at].size = (below[at].size + above[at].size) / unit / 2 * unit
    if fits(record, samples, middle) { below = middle } else { above = middle }
  }

  [drawn, below, above]
}

// What every size that's permitted with this alignment is a multiple of.
fn size_unit(limits: Limits, align: i128) -> i128 {
  if limits.is_padded { max(align, i128(limits.size_factor)) } else { limits.size_factor }
}

// A record's parameter 0 is named T0, and its field 0 is f0.
pub fn declare(samples: [Sample]) -> Text {
  var types = Set<Text>(), records = ""
  for sample in samples {
    records.add("{heading(sample)} {spell_body(sample, edit types)}\n")
  }

  types.keys().join("") + records
}

pub fn Form.keyword(self) -> Str {
  match self {
    :record => "record"
    :union => "union"
    :enum(_, _) => "enum"
  }
}

fn heading(sample: Sample) -> Text {
  tag = if sample.form is :enum(some(size), _) { ": u{8 * size}" } else { "" }
  if sample.parameters.is_empty() { return "{sample.form.keyword()} {sample.name}{tag}" }

  var names = List<Text>(), bounds = List<Text>()
  for i, limits in sample.parameters {
    names.push("T{i}")
    if limits.size_limit is some(limit) { bounds.push("size(T{i}) <= {limit}") }
    bounds.push("align(T{i}) >= {limits.min_align}, align(T{i}) <= {limits.max_align}")
    bounds.push("size(T{i}) % {limits.size_factor} == 0")
    if not limits.is_padded { bounds.push("unpadded(T{i})") }
  }

  "{sample.form.keyword()} {sample.name}<{names.join(", ")}>{tag} where {bounds.join(", ")}"
}

// Adds the declaration of each fixed type that it names to `types`.
fn spell(kind: Kind, edit types: Set<Text>) -> Text {
  match kind {
    :fixed(size, align) => {
      types.add("type k{size}_{align}: size {size}, align {align}\n")
      "k{size}_{align}"
    }
    :parameter(at) => "T{at}"
    :array(element, count) => "[{spell(element, edit types)}; {count}]"
    :instance(at, []) => "R{at}"
    :instance(at, given) => "R{at}<{given.map(inner => spell(inner, edit types)).join(", ")}>"
    :in_place(:record, fields) => spell_fields(fields, edit types)
    :in_place(form, fields) => "{form.keyword()} {spell_fields(fields, edit types)}"
  }
}

fn spell_body(sample: Sample, edit types: Set<Text>) -> Text {
  :enum(_, counts) = sample.form else return spell_fields(sample.fields, edit types)
  var variants = List<Text>()
  for at, fields in by_variant(sample.fields, counts) {
    variants.push(
      if at % 2 == 1 {
        "v{at}({fields.map(field => spell(field, edit types)).join(", ")})"
      } else if fields.is_empty() {
        "v{at}"
      } else {
        "v{at} {spell_fields(fields, edit types)}"
      }
    )
  }

  "\{{variants.join(", ")}}"
}

fn spell_fields(fields: [Kind], edit types: Set<Text>) -> Text {
  spelled = List.filled_by(fields.size, i => "f{i}: {spell(fields[i], edit types)}")
  "\{{spelled.join(", ")}}"
}

test "the drawn records are of every sort that the other tests count on" {
  var rng = random.new(1), counts = Map<Text, Int>()
  for _ in 0..200 {
    samples = random_samples(edit rng, has_huge: true, has_size_limits: rng.below(3) == 0)
    for record in all_records(samples) {
      arguments = random_arguments(edit rng, record.parameters)
      if record.parameters.is_empty() { counts.increment("no parameters") }
      if record.parameters.any(limits => limits.size_limit is not none) {
        counts.increment("limits a size")
      }

      counts.increment(record.form.keyword())
      if record.name.has('.') { counts.increment("in place") }
      if always_overflows(record, samples) {
        counts.increment("always overflows")
      } else if not fits(record, samples, arguments) {
        counts.increment("overflows for its arguments")
      } else if measure(:in_place(record.form, record.fields), samples, arguments).size
          > largest_size / 2 {
        counts.increment("only just fits")
      }
    }
  }

  expect counts.size == 9 and counts.all((_, count) => count >= 20)
}
