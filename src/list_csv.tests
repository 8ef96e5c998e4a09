import csv
import ./listing { ReportRow }
import ./report { Change, Changes }

const header = "id,version,address,status\r\n"

fn report_of(addresses: [ReportRow]) -> Report {
  changes = Changes { added: [], changed: [], removed: [] }
  Report { addresses: copy addresses, changes, unverified: [], unconfirmed: [] }
}

test "a field is quoted just if it has a comma, a double quote, a CR or an LF" {
  (value, written) = each(
    ("a,b", `"a,b"`),
    (`"`, `""""`),
    (`a "b"" c`, `"a ""b"""" c"`),
    ("a\rb", "\"a\rb\""),
    ("a\nb", "\"a\nb\""),
    ("\r\n", "\"\r\n\""),
  )
  expect encode(report_of([ReportRow { id: value, version: 1, address: value }]))
    == header + "{written},1,{written},same\r\n"
}

test "nothing else is added, trimmed or escaped" {
  value = each(
    "",
    "007",
    " a ",
    "\ta;b",
    "=1+1",
    "-5",
    "@a",
    "'a",
    `\.`,
    "\u{feff}a",
    "é\u{2028}",
    "\u{0}",
  )
  version = each(0, -7, 1_000_000, Int.max_value())
  expect encode(report_of([ReportRow { id: value, version, address: value }]))
    == header + value + ",{version}," + value + ",same\r\n"
}

fn status_if(is_unconfirmed: Bool, is_added: Bool, is_changed: Bool) -> Text {
  now = ReportRow { id: "a", version: 2, address: "x" }
  var report = report_of([now])
  if is_unconfirmed { report.unconfirmed.push("a") }
  if is_added { report.changes.added.push(now) }
  if is_changed {
    report.changes.changed.push(Change { was: ReportRow { ..now, version: 1 }, now })
  }

  encode(report).trim_prefix(header + "a,2,x,").trim_suffix("\r\n")
}

test status_if {
  true, true, false   => "unconfirmed"
  true, false, true   => "unconfirmed"
  true, false, false  => "unconfirmed"
  false, true, false  => "added"
  false, false, true  => "changed"
  false, false, false => "same"
}

test "the csv library reads back just the rows of any report, in order" (report: Report) {
  expect csv.rows(encode(report), ',')[1..].map(cells => (cells.size, cells[0], cells[1], cells[2]))
    == report.addresses.map(row => (4, row.id, "{row.version}", row.address))
}
