// What each command prints, given the text of the declarations.
import scan
import ./amounts { max_size }
import ./bounds_check { UnmetBound }
import ./calculation { Calculation, Layout }
import ./constants
import ./correctness { all_show_overflow, are_exact, step_count, wastes_no_step }
import ./declarations { Record, all_respect_bounds, can_all_fit, is_first_to_overflow }
import ./derive
import ./listing
import ./parser { Reading }
import ./shapes { Shape, are_permitted, exact }

// Each case holds the message for the user.
pub type Refusal = bad_declaration(Text) | bad_argument(Text) | overflow(Text)

pub fn list_formulas(text: Str) -> Text fails Refusal {
  claim if parser.parse(text) returns Reading { records: declared, mistake } {
    (not succeeds or mistake is none and can_all_fit(declared) and all_respect_bounds(declared))
      and if fails :overflow(message) {
        any at in 0..declared.size {
          is_first_to_overflow(declared, at) and message == overflow_message(declared[at], text)
        }
      }
  }

  (records, calculations) = load(text)
  var output = ""
  for at, record in records {
    if at > 0 { output.add("\n") }
    output.add(write_formulas(record, calculations[at]))
  }

  output
}

fn write_formulas(record: Record, found: Calculation) -> Text {
  if constants.fold(found, record.parameters) is some(folded) {
    return listing.write(record, folded)
  }

  listing.write(record, found)
}

// Runs one record's calculation. Each argument is written as SIZE:ALIGN.
pub fn list_layout(text: Str, name: Str, arguments: [Text]) -> Text fails Refusal {
  claim if succeeds {
    parser.parse(text).mistake is none and all_respect_bounds(parser.parse(text).records)
  }

  (records, calculations) = load(text)
  at = records.find_where(record => record.name.is_spelled(name))
    else fail Refusal.bad_argument("there's no record {name}")
  shapes = arguments.map(argument => read_shape(argument))
  listing.write_layout(records[at], evaluate(records, calculations, at, shapes))
}

fn evaluate(records: [Record], calculations: [Calculation], at: Size, arguments: [Shape]) -> Layout
    fails Refusal {
  require at < records.size
  proved require are_exact(calculations, records)
  spec is_permitted = are_permitted(exact(arguments), records[at].parameters)
  spec shape = records[at].body.shape(records[..at], exact(arguments))
  spec offsets = records[at].body.offsets(records[..at], exact(arguments))
  claim if not is_permitted {
    fails :bad_argument(_)
  } else if shape.size > max_size {
    fails :overflow(_)
  } else {
    succeeds
  }

  claim if succeeds {
    result.shape.size == shape.size
      and result.shape.align == shape.align
      and result.offsets.size == offsets.size
      and every i in 0..offsets.size { result.offsets[i] == offsets[i] }
  }

  check_arguments(records[at], arguments)
  calculations[at].run(arguments) catch _ {
    fail Refusal.overflow("overflow: {records[at].name} would need more than 2^63 - 1 bytes")
  }
}

fn read_shape(argument: Str) -> Shape fails Refusal {
  (size_text, some(align_text)) = argument.cut(':')
    else fail Refusal.bad_argument("{argument}: expected SIZE:ALIGN, such as 12:4")
  size = amounts.read_count(size_text)
    else fail Refusal.bad_argument("{argument}: a size is a number from 0 to 2^63 - 1")
  align = amounts.read_alignment(align_text)
    else fail Refusal.bad_argument("{argument}: an alignment is a power of two from 1 to 2^62")
  Shape { size, align }
}

fn check_arguments(record: Record, arguments: [Shape]) fails Refusal {
  claim if are_permitted(exact(arguments), record.parameters) {
    succeeds
  } else {
    fails :bad_argument(_)
  }

  if record.wrong_count(arguments.size) is some(message) { fail Refusal.bad_argument(message) }

  for at, shape in arguments {
    breach = record.parameters[at].breach(shape) else continue
    fail Refusal.bad_argument(
      "{shape.size}:{shape.align}: {record.name} needs {listing.write_bound(record, at, breach)}"
    )
  }
}

fn load(text: Str) -> (List<Record>, List<Calculation>) fails Refusal {
  claim if succeeds { are_exact(result.1, result.0) and can_all_fit(result.0) }

  claim if succeeds { all_respect_bounds(result.0) }
  claim if succeeds { step_count(result.1) <= derive.max_steps }
  claim if succeeds { all_show_overflow(result.1, result.0) }
  claim if succeeds {
    every found in result.1 { wastes_no_step(found) }
  }

  claim if succeeds {
    parser.parse(text).mistake is none and parser.parse(text).records == result.0
  }

  claim if fails :overflow(message) {
    declared = parser.parse(text).records
    any at in 0..declared.size {
      is_first_to_overflow(declared, at) and message == overflow_message(declared[at], text)
    }
  }

  // The records come before any declaration that couldn't be read, and so do their own mistakes.
  Reading { records, mistake } = parser.parse(text)
  calculations = derive.calculate_all(records) catch problem {
    fail match problem {
      derive.TooLarge(large) => Refusal.overflow(overflow_message(records[large.record_at], text))
      derive.TooLong(long) => too_long(records[long.record_at], text)
      UnmetBound(unmet) => misses_bound(records[unmet.record_at], unmet, text)
    }
  }

  if mistake is some(unread) {
    fail Refusal.bad_declaration(located(text, unread.offset, unread.message))
  }

  (records, calculations)
}

fn overflow_message(record: Record, text: Str) -> Text {
  located(text, record.position, "overflow: {record.name} always needs more than 2^63 - 1 bytes")
}

fn too_long(record: Record, text: Str) -> Refusal {
  limit = derive.max_steps.with_commas()
  message = "{record.name} makes the calculations too long: a file may take at most {limit} steps"
  :bad_declaration(located(text, record.position, message))
}

fn misses_bound(record: Record, unmet: UnmetBound, text: Str) -> Refusal {
  bound = listing.write_bound(record, unmet.parameter_at, unmet.bound)
  message = "{record.name} needs {bound}, which isn't known of this argument"
  :bad_declaration(located(text, unmet.position, message))
}

fn located(text: Str, offset: Size, message: Str) -> Text {
  position = scan.position(text, offset)
  "line {position.line}, column {position.column}: {message}"
}
