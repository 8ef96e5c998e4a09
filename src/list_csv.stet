// The report's list as CSV, for the billing system to import.
import ./csv_reader { Reader, scan }
import ./listing { ReportRow }
import ./report { Report }

type Status = unconfirmed | added | changed | same

spec fn status_in(report: Report, id: Text) -> [u8] {
  if report.unconfirmed.has(id) { return "unconfirmed" }
  if report.changes.added.any(row => row.id == id) { return "added" }
  if report.changes.changed.any(change => change.now.id == id) { return "changed" }
  "same"
}

spec fn fields_of(report: Report, row: ReportRow) -> List<List<u8>> {
  [row.id.bytes, "{row.version}".bytes, row.address.bytes, status_in(report, row.id)]
}

spec fn lines_of(report: Report, rows: [ReportRow]) -> List<List<List<u8>>> {
  names: List<List<u8>> = ["id".bytes, "version".bytes, "address".bytes, "status".bytes]
  [names] + rows.map(row => fields_of(report, row))
}

// Whether a reader of the text finds the names, then each of the report's rows, and nothing more.
pub spec fn reads_as_list_of(text: [u8], report: Report) -> Bool {
  scan(text) == Reader { lines: lines_of(report, report.addresses) }
}

pub fn encode(report: Report) -> Text {
  claim reads_as_list_of(result, report)

  unconfirmed = Set.of(report.unconfirmed)
  added = Set.of(report.changes.added.map(row => row.id[..]))
  changed = Set.of(report.changes.changed.map(change => change.now.id[..]))

  var text = ""
  add_line(edit text, "id", "version", "address", "status")
  for at, row in report.addresses {
    invariant scan(text) == Reader { lines: lines_of(report, report.addresses[..at]) }

    status: Status = if unconfirmed.has(row.id) {
      :unconfirmed
    } else if added.has(row.id) {
      :added
    } else if changed.has(row.id) {
      :changed
    } else {
      :same
    }

    prove status.name.bytes == status_in(report, row.id)
    add_line(edit text, row.id, "{row.version}", row.address, status.name)
  }

  text
}

fn add_line(edit text: Text, id: Str, version: Str, address: Str, status: Str) {
  proved require scan(text) == Reader { lines: scan(text).lines }
  claim scan(text) == Reader {
    lines: scan(old text).lines + [[id.bytes, version.bytes, address.bytes, status.bytes]],
  }

  add_field(edit text, id)
  text.push(',')
  add_field(edit text, version)
  text.push(',')
  add_field(edit text, address)
  text.push(',')
  add_field(edit text, status)
  text.push('\r')
  text.push('\n')
}

// The csv library's writer won't do, as it also quotes a field that starts with U+FEFF.
fn add_field(edit text: Text, value: Str) {
  proved require scan(text).place is :field_start and scan(text).value.is_empty()
  claim scan(text).can_end_field()
  claim scan(text) == Reader { ..scan(old text), value: value.bytes, place: scan(text).place }

  if value.bytes.any(byte => byte is ',' | '"' | '\r' | '\n') {
    text.push('"')
    doubled = value.replace("\"", "\"\"")
    proof csv_reader.reads_doubled_quotes(scan(text), value)
    proof csv_reader.feeds_in_turn(Reader {}, text, doubled)
    text.add(doubled)
    text.push('"')
  } else {
    proof csv_reader.reads_unquoted(scan(text), value)

    // The reader goes on from where the earlier text left it.
    proof csv_reader.feeds_in_turn(Reader {}, text, value)
    text.add(value)
  }
}
