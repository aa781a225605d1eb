// What each command prints, given the text of the declarations.
import scan
import ./amounts
import ./calculation { Calculation }
import ./declarations { Record }
import ./derive
import ./listing
import ./parser
import ./shapes { Shape, are_permitted, exact }

// Each case holds the message for the user.
pub type Refusal = bad_declaration(Text) | bad_argument(Text) | overflow(Text)

pub fn list_formulas(text: Str) -> Text fails Refusal {
  (records, calculations) = load(text)
  List.filled_by(records.size, at => listing.write(records[at], calculations[at])).join("\n")
}

// Runs one record's calculation. Each argument is written as SIZE:ALIGN.
pub fn list_layout(text: Str, name: Str, arguments: [Text]) -> Text fails Refusal {
  (records, calculations) = load(text)
  at = records.find_where(record => record.name == name)
    else fail Refusal.bad_argument("there's no record {name}")
  record = records[at]
  shapes = arguments.map(argument => read_shape(argument))
  check_arguments(record, shapes)
  layout = calculations[at].run(shapes) catch _ {
    fail Refusal.overflow("overflow: {name} would need more than 2^63 - 1 bytes")
  }

  listing.write_layout(record, layout)
}

fn read_shape(argument: Str) -> Shape fails Refusal {
  (size_text, some(align_text)) = argument.cut(':')
    else fail Refusal.bad_argument("{argument}: expected SIZE:ALIGN, such as 12:4")
  size = amounts.read_count(size_text)
    else fail Refusal.bad_argument("{argument}: a size is a number from 0 to 2^63 - 1")
  align = amounts.read_alignment(align_text)
    else fail Refusal.bad_argument("{argument}: an alignment is a power of two from 1 to 2^62")
  Shape { size, align }
}

fn check_arguments(record: Record, arguments: [Shape]) fails Refusal {
  claim succeeds == are_permitted(exact(arguments), record.parameters)

  if record.wrong_count(arguments.size) is some(message) { fail Refusal.bad_argument(message) }

  for at, shape in arguments {
    breach = record.parameters[at].breach(shape) else continue
    fail Refusal.bad_argument(
      "{shape.size}:{shape.align}: {record.name} needs {listing.write_bound(record, at, breach)}"
    )
  }
}

fn load(text: Str) -> (List<Record>, List<Calculation>) fails Refusal {
  records = parser.parse(text) catch e {
    fail Refusal.bad_declaration(located(text, e.offset, e.message))
  }

  calculations = derive.calculate_all(records) catch problem {
    fail explain(problem, text, records)
  }

  (records, calculations)
}

fn explain(problem: derive.Problem, text: Str, records: [Record]) -> Refusal {
  match problem {
    :too_large(at) => {
      message = "overflow: {records[at].name} always needs more than 2^63 - 1 bytes"
      :overflow(located(text, records[at].position, message))
    }
    :unmet_bound(unmet) => {
      record = records[unmet.record_at]
      bound = listing.write_bound(record, unmet.parameter_at, unmet.bound)
      message = "{record.name} needs {bound}, which isn't known of this argument"
      :bad_declaration(located(text, unmet.position, message))
    }
  }
}

fn located(text: Str, offset: Size, message: Str) -> Text {
  position = scan.position(text, offset)
  "line {position.line}, column {position.column}: {message}"
}
