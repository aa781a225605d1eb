// What the tests of several modules share.
import ./commands
import ./declarations { Record }
import ./model { Sample }
import ./parser

// Reads declarations that have no mistake in their syntax.
pub fn records_in(text: Str) -> List<Record> {
  reading = parser.parse(text)
  if reading.mistake is some(mistake) { panic("{mistake}") }

  reading.records
}

// Pairs each of the model's records with what `derive` prints for it.
pub fn listings(samples: [Sample]) -> List<(Sample, Text)> {
  records = model.all_records(samples)
  listed = commands.list_formulas(model.declare(samples)).split_text("\n\n").list()
  expect listed.map(text => "{text.lines()[0].cut('<').0.cut(':').0}")
    == records.map(record => "{record.form.keyword()} {record.name}")
  List.filled_by(records.size, at => (records[at], "{listed[at]}"))
}
