// The report's list as CSV, for the billing system to import.
import ./report { Report }

type Status = unconfirmed | added | changed | same

pub fn encode(report: Report) -> Text {
  unconfirmed = Set.of(report.unconfirmed)
  added = Set.of(report.changes.added.map(row => row.id[..]))
  changed = Set.of(report.changes.changed.map(change => change.now.id[..]))

  var text = "id,version,address,status\r\n"
  for row in report.addresses {
    status: Status = if unconfirmed.has(row.id) {
      :unconfirmed
    } else if added.has(row.id) {
      :added
    } else if changed.has(row.id) {
      :changed
    } else {
      :same
    }

    text.add("{field(row.id)},{row.version},{field(row.address)},{status.name}\r\n")
  }

  text
}

// The csv library's writer won't do, as it also quotes a field that starts with U+FEFF.
fn field(value: Str) -> Text {
  if not value.bytes.any(byte => byte is ',' | '"' | '\r' | '\n') { return value }
  "\"" + value.replace("\"", "\"\"") + "\""
}
