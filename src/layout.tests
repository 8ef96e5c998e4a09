import ./description

fn layout_of(keys: Str) -> Layout { description.parse(keys, :offset).layout }

fn ours() -> Layout {
  layout_of(
    `{"rows": "data/items", "total": "meta/count", "entry": "data", "id": "ACCT",`
      + `"version": "REV", "address": ["FLAT", "site/STREET", "TOWN"],`
      + `"closed": {"field": "state/STATUS", "values": ["C", "", 9, 90071992547409930001, true]}}`
  )
}

// Reads a lookup's answer whose row has these members.
fn row_with(members: Str) -> Row { ours().read_entry(`{"data": {` + members + `}}`) }

fn row_complaint(members: Str) -> Text {
  _ = row_with(members) catch e { return "{e}" }
  "accepted"
}

fn id_of(value: Str) -> Text? {
  row_with(`"REV": 1, "TOWN": "Ayr", "ACCT": ` + value).id catch _ { none }
}

test id_of {
  `17`                   => "17"
  `"17"`                 => "17"
  `"017"`                => "017"
  `-17`                  => "-17"
  `90071992547409930001` => "90071992547409930001"
  `17.5`                 => none
  `17.0`                 => none
  `1e21`                 => none
  `true`                 => none
  `null`                 => none
  `[17]`                 => none
}

fn version_of(value: Str) -> Int? {
  row_with(`"ACCT": 1, "TOWN": "Ayr", "REV": ` + value).version catch _ { none }
}

test version_of {
  `3`                     => 3
  `3.0`                   => 3
  `-3`                    => -3
  `"003"`                 => 3
  `"9223372036854775807"` => 9_223_372_036_854_775_807
  `"9223372036854775808"` => none
  `3.5`                   => none
  `""`                    => none
  `"+3"`                  => none
  `"-3"`                  => none
  `" 3"`                  => none
  `null`                  => none
}

fn address_of(members: Str) -> Text? {
  row_with(`"ACCT": 1, "REV": 1, ` + members).address catch _ { none }
}

test address_of {
  `"TOWN": "Ayr", "site": {"STREET": "Elm Row"}, "FLAT": 2` => "2, Elm Row, Ayr"
  `"FLAT": 0, "site": {"STREET": ""}, "TOWN": "Ayr"`        => "0, Ayr"
  `"FLAT": null, "site": null, "TOWN": "Ayr"`               => "Ayr"
  `"FLAT": null, "TOWN": ""`                                => ""
  `"FLAT": null, "site/STREET": "Elm Row"`                  => none
  `"FLAT": 2.5, "TOWN": "Ayr"`                              => none
  `"FLAT": false, "TOWN": "Ayr"`                            => none
}

fn is_closed_by(state: Str) -> Bool {
  row_with(`"ACCT": 1, "REV": 1, "TOWN": "Ayr", "state": ` + state).is_closed
}

test is_closed_by {
  `{"STATUS": "C"}`                  => true
  `{"STATUS": ""}`                   => true
  `{"STATUS": 9}`                    => true
  `{"STATUS": 90071992547409930001}` => true
  `{"STATUS": true}`                 => true
  `{"STATUS": "c"}`                  => false
  `{"STATUS": "9"}`                  => false
  `{"STATUS": 9.0}`                  => false
  `{"STATUS": 90071992547409930002}` => false
  `{"STATUS": "true"}`               => false
  `{"STATUS": 1}`                    => false
  `{"STATUS": false}`                => false
  `{"STATUS": null}`                 => false
  `{"STATUS": ["C"]}`                => false
  `{}`                               => false
  `"C"`                              => false
}

test "a row that can't be read is blamed on the server's name for the field" {
  (members, name) = each(
    (`"REV": 1, "TOWN": "Ayr"`, "ACCT"),
    (`"ACCT": 1, "ACCT": 2, "REV": 1, "TOWN": "Ayr"`, "ACCT"),
    (`"ACCT": 1, "TOWN": "Ayr"`, "REV"),
    (`"ACCT": 1, "REV": 1, "site": {"STREET": []}`, "site/STREET"),
    (`"ACCT": 1, "REV": 1`, "FLAT, site/STREET, TOWN"),
  )
  expect row_complaint(members).contains(name)
}

test "a page or an answer that can't be read is blamed on the server's name for the field" {
  (body, name) = each(
    (`{"meta": {"count": 0}}`, "data/items"),
    (`{"meta": {"count": 0}, "data": {"items": null}}`, "data/items"),
    (`{"meta": {"count": 1}, "data": {"items": [17]}}`, "ACCT"),
    (`{"data": {"items": []}}`, "meta/count"),
    (`{"meta": {"count": -1}, "data": {"items": []}}`, "meta/count"),
  )
  expect ours().read_page(body) fails Unreadable { reason } and reason.contains(name)
  expect ours().read_entry(`{"data": null}`) fails Unreadable { reason: why }
    and why.contains("data")
}

test "fields that aren't read can be anything" {
  deep = "[".repeat(500) + "]".repeat(500)
  expect row_with(`"ACCT": 1, "REV": 1, "TOWN": "Ayr", "x": 1, "x": ` + deep).address == "Ayr"
}

test "an empty description reads any answer in the usual form" (reply: Reply) {
  body = json.encode(reply)
  usual = json.decode<Reply>(body)
  expect layout_of(`{}`).read_page(body) == usual
  for row in usual.rows { expect layout_of(`{}`).read_entry(json.encode(row)) == row }
}
