import json
import ./samples { closed_row, page, row, unmarked }

fn sightings_of(rows: [Row]) -> Sightings {
  var seen = Sightings.new()
  for each_row in rows { seen.add(each_row) }
  seen
}

fn billed_of(rows: [Row]) -> Billed {
  var billed = Billed.new()
  for each_row in unmarked(rows) { billed.add(each_row) }
  billed
}

test "entries are added, changed, carried over and removed" {
  previous = billed_of(page("same renamed unseen closed").rows)
  seen = sightings_of(page("same new closed brief").rows + [row("renamed", version: 2)])
  gone = Set.of<Text>(["closed", "brief"])

  current = current_list(previous, seen, gone)
  expect current == unmarked([row("new"), row("renamed", version: 2), row("same"), row("unseen")])
  expect changes_since(previous, current, gone) == Changes {
    added: unmarked([row("new")]),
    changed: [
      Change { was: row("renamed").unmarked(), now: row("renamed", version: 2).unmarked() },
    ],
    removed: unmarked([row("closed")]),
  }
}

test "what this run saw replaces the previous row, even with a lower version" {
  previous = billed_of([row("a", version: 7)])
  expect current_list(previous, sightings_of([row("a")]), Set()) == unmarked([row("a")])
}

test "the summary counts the changes and what's in doubt" {
  rows = List.filled(1200, row("a").unmarked())
  changes = Changes { added: rows, changed: [], removed: unmarked([row("b")]) }
  expect Report { addresses: rows, changes, unverified: [], unconfirmed: ["a"] }.summary()
    == "1,200 addresses: 1,200 added, 0 changed, 1 removed. "
      + "In doubt: 0 unverified stretches, 1 unconfirmed entry."
}

test "the JSON has the fields that README.md describes" {
  (was, now) = (
    ReportRow { id: "a", version: 1, address: "x" },
    ReportRow { id: "a", version: 2, address: "y" },
  )
  written = json.encode(Report {
    addresses: [],
    changes: Changes { added: [], changed: [Change { was, now }], removed: [] },
    unverified: [Stretch { after: none, before: none }],
    unconfirmed: [],
  })

  expect written
    == `{"addresses":[],"changes":{"added":[],"changed":[`
      + `{"was":{"id":"a","version":1,"address":"x"},"now":{"id":"a","version":2,"address":"y"}}`
      + `],"removed":[]},"unverified":[{"after":null,"before":null}],"unconfirmed":[]}`
}

test "a closed mark is neither written nor read" {
  expect json.encode(Stretch.of(Gap { after: closed_row("a"), before: none }))
    == `{"after":{"id":"a","version":1,"address":"Elm a"},"before":null}`
  expect json.decode<Row>(`{"id":"a","version":1,"address":"Elm a","is_closed":true}`) == row("a")
}

test "any report reads back whole" (report: Report) {
  expect json.decode<Report>(report.to_json()) == report
}
