import ./declarations { Record }
import ./parser

// Reads declarations that have no mistake in their syntax.
pub fn records_in(text: Str) -> List<Record> {
  reading = parser.parse(text)
  if reading.mistake is some(mistake) { panic("{mistake}") }

  reading.records
}
