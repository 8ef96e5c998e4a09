// Short ways to write rows and pages in tests.
import ./listing { Page, ReportRow, Row }

pub fn row(id: Str, version: Int = 1) -> Row { Row { id, version, address: "Elm {id}" } }

pub fn closed_row(id: Str, version: Int = 1) -> Row { Row { ..row(id, version), is_closed: true } }

// S0, S1 and so on, by default.
pub fn plain_rows(count: Size, prefix: Str = "S", first: Int = 0) -> List<Row> {
  List.filled_by(count, i => row("{prefix}{first + i}"))
}

// Copies of `count` rows, from `original` on and `step` apart, that are listed together just before
// the row at `place`.
pub data Copies { original: u16, place: u16, count: Count = 1, step: u8 = 0 }
pub type Count = Int where 0 <= it <= 250

pub fn with_copies(rows: [Row], batches: [Copies]) -> List<Row> {
  var listed = copy rows
  for batch in batches {
    copies = List.filled_by(batch.count, i => rows[(batch.original + i * batch.step) % rows.size])
    place = batch.place % (listed.size + 1)
    listed = listed[..place] + copies + listed[place..]
  }

  listed
}

pub fn unmarked(rows: [Row]) -> List<ReportRow> { rows.map(each_row => each_row.unmarked()) }

// Each word is a row's id. "[" marks the start of the list, and "]" its end.
pub fn page(words: Str) -> Page {
  Page {
    rows: words.words().filter(word => word != "[" and word != "]").map(id => row(id)),
    is_first: words.starts_with("["),
    is_last: words.ends_with("]"),
  }
}
