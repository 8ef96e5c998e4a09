// Short ways to write rows and pages in tests.
import ./listing { Page, ReportRow, Row }

pub fn row(id: Str, version: Int = 1) -> Row { Row { id, version, address: "{id} Street" } }

pub fn closed_row(id: Str, version: Int = 1) -> Row { Row { ..row(id, version), is_closed: true } }

pub fn unmarked(rows: [Row]) -> List<ReportRow> { rows.map(each_row => each_row.unmarked()) }

// Each word is a row's id. "[" marks the start of the list, and "]" its end.
pub fn page(words: Str) -> Page {
  Page {
    rows: words.words().filter(word => word != "[" and word != "]").map(id => row(id)),
    is_first: words.starts_with("["),
    is_last: words.ends_with("]"),
  }
}
