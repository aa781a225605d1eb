// What each command prints, given the text of the declarations.
import scan
import ./calculation { Calculation }
import ./declarations { Record }
import ./derive
import ./listing
import ./parser

// Each case holds the message for the user.
pub type Refusal = bad_declaration(Text) | overflow(Text)

pub fn list_formulas(text: Str) -> Text fails Refusal {
  (records, calculations) = load(text)
  List.filled_by(records.size, at => listing.write(records[at], calculations[at])).join("\n")
}

fn load(text: Str) -> (List<Record>, List<Calculation>) fails Refusal {
  records = parser.parse(text) catch e {
    fail Refusal.bad_declaration(located(text, e.offset, e.message))
  }

  calculations = records.map(record => derive.calculate(record)) catch e {
    fail Refusal.overflow(
      located(text, e.position, "overflow: {e.record} always needs more than 2^63 - 1 bytes")
    )
  }

  (records, calculations)
}

fn located(text: Str, offset: Size, message: Str) -> Text {
  position = scan.position(text, offset)
  "line {position.line}, column {position.column}: {message}"
}
