// Writes calculations and layouts as text.
import ./amounts { max_alignment }
import ./calculation { Calculation, Layout, Step, Term }
import ./declarations { Body, Record }
import ./shapes { Breach }

// A step that's only used once is written where it's used, unless it's longer than this.
const max_inline_bytes = 40

type Spelling = name(Text) | formula(Text)

type Writer {
  record: read Record,
  steps: [Step],
  uses: List<Int>,
  spellings: List<Spelling?>,  // for each step that's been reached
  temporary_count: Int = 0,
  output: Text,
}

// Writes a calculation as lines of formulas, each of which only uses the lines above it.
pub fn write(record: Record, found: Calculation) -> Text {
  var writer = Writer {
    record,
    steps: found.steps,
    uses: found.use_counts(),
    spellings: List.filled(found.steps.size, none),
    output: "{heading(record)}\n",
  }

  writer.define("align", found.results.align)
  for at, label in labels(record.body) { writer.define(label, found.results.offsets[at]) }
  writer.define("size", found.results.size)
  take writer.output
}

pub fn write_layout(record: Record, layout: Layout) -> Text {
  var output = "{heading(record)}\n  align = {layout.shape.align}\n"
  for at, label in labels(record.body) { output.add("  {label} = {layout.offsets[at]}\n") }
  output.add("  size = {layout.shape.size}\n")
  output
}

// Writes one of the bounds on the record's parameter at a position.
pub fn write_bound(record: Record, at: Size, bound: Breach) -> Text {
  name = record.parameter_names[at]
  bounds = record.parameters[at]
  match bound {
    :min_align => "align({name}) >= {bounds.min_align}"
    :max_align => "align({name}) <= {bounds.max_align}"
    :size_limit => "size({name}) <= {bounds.size_limit else panic("there's no such bound")}"
    :size_factor => "size({name}) % {bounds.size_factor} == 0"
    :padding => "size({name}) % align({name}) == 0"
  }
}

// Returns the name of each offset.
fn labels(body: Body) -> List<Text> {
  match body {
    :record(fields) | :union(fields) => fields.map(field => ".{field.name}")
    :enum(enum) =>
      enum.variants.flat_map(variant => variant.fields.map(field => ".{variant.name}.{field.name}"))
  }
}

fn heading(record: Record) -> Text {
  var clauses = List<Text>()
  for at, bounds in record.parameters {
    if bounds.min_align > 1 { clauses.push(write_bound(record, at, :min_align)) }
    if bounds.max_align < max_alignment { clauses.push(write_bound(record, at, :max_align)) }
    if bounds.size_limit is not none { clauses.push(write_bound(record, at, :size_limit)) }
    if bounds.size_factor > 1 { clauses.push(write_bound(record, at, :size_factor)) }
    if not bounds.is_padded { clauses.push("unpadded({record.parameter_names[at]})") }
  }

  generics = if record.parameters.is_empty() { "" } else { "<{record.parameter_names.join(", ")}>" }
  start = match record.body {
    :record(_) => "record {record.name}{generics}"
    :union(_) => "union {record.name}{generics}"
    :enum(enum) => "enum {record.name}{generics}: {enum.tag.name}"
  }

  if clauses.is_empty() { start } else { "{start} where {clauses.join(", ")}" }
}

fn Writer.define(edit self, name: Str, term: Term) {
  match term {
    :constant(n) => @output.add("  {name} = {n}  // constant\n")
    :step(at) if @spellings[at] is none => {
      @reach_inputs(at)
      @name_step(at, name)
    }
    else => @output.add("  {name} = {@spell(term)}\n")
  }
}

// Gives a spelling to each step that this one depends on. A chain of steps can be as long as a
// record, so this keeps its own stack.
fn Writer.reach_inputs(edit self, target: Size) {
  var waiting: List<Size> = [], at = target
  loop {
    if @unreached_input(@steps[at]) is some(input) {
      waiting.push(at)
      at = input
      continue
    }

    user = waiting.pop() else return
    formula = @formula(@steps[at])
    if @uses[at] == 1 and formula.size <= max_inline_bytes and not @is_second_sum(at, user) {
      @spellings[at] = :formula(formula)
    } else {
      @temporary_count += 1
      @name_step(at, "t{@temporary_count}")
    }

    at = user
  }
}

// A sum is read from left to right, so only one of its terms can be another sum that's written out.
fn Writer.is_second_sum(self, at: Size, user: Size) -> Bool {
  @steps[at].operation == :add
    and @steps[user].operation == :add
    and @is_open_sum(@steps[user].left)
}

fn Writer.is_open_sum(self, term: Term) -> Bool {
  term is :step(at) and @steps[at].operation == :add and @spellings[at] is some(:formula(_))
}

fn Writer.unreached_input(self, step: Step) -> Size? {
  for term in [step.left, step.right] {
    if term is :step(at) and @spellings[at] is none { return at }
  }

  none
}

fn Writer.name_step(edit self, at: Size, name: Str) {
  @output.add("  {name} = {@formula(@steps[at])}\n")
  @spellings[at] = :name(name)
}

fn Writer.formula(self, step: Step) -> Text {
  left = @spell(step.left)
  right = @spell(step.right)
  match step.operation {
    :add if @is_open_sum(step.right) => "{right} + {left}"
    :add => "{left} + {right}"
    :max => "max({left}, {right})"
    :round => "round({left}, {right})"
  }
}

fn Writer.spell(self, term: Term) -> Text {
  match term {
    :constant(n) => "{n}"
    :size_of(at) => "size({@record.parameter_names[at]})"
    :align_of(at) => "align({@record.parameter_names[at]})"
    :step(at) => match @spellings[at] {
      some(:name(text) | :formula(text)) => text
      none => panic("a step is spelled before it's used")
    }
  }
}
