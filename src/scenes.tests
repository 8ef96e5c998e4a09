// Helpers that run the real main against the fake server, on a simulated network and disk.
import json
import server/scenarios { CommandResult, Peers, peer_address, read_file, run_command, write_file }
import ./coverage { Gap }
import ./listing { ReportRow, Row }
import ./main
import ./old_server { OldServer, our_description }
import ./paging { Paging }
import ./report { Changes, Report }
import ./samples { closed_row, plain_rows, unmarked }

with scenarios, Peers = OldServer.new()

pub fn with_server(scene: fn()) {
  _ = peer_address("old")  // This creates the server.
  scenarios.run(main.main, autostart: false, scene)
}

pub fn command(options: Str) -> Text { "{peer_address("old")}/addresses {options}" }

pub fn rollcall(options: Str = "--out new.json") -> CommandResult { run_command(command(options)) }

// With pages of 10, the register's 30 entries take several.
pub fn rollcall_by_tens(options: Str = "--out new.json") -> CommandResult {
  rollcall("--page-size 10 {options}")
}

// Runs a scene in which last.json is a report of the register as it starts.
pub fn after_billing(scene: fn()) {
  with_server(() => {
    expect rollcall_by_tens("--out last.json").exit_code == 0
    scene()
  })
}

// Has the server hold these rows, and reports them in last.json.
pub fn bill(rows: [Row]) {
  Peers.hold(rows)
  expect rollcall("--out last.json").exit_code == 0
}

pub const again = "--previous last.json --out new.json"

pub fn saved_report() -> Report {
  json.decode<Report>(read_file("new.json") else panic("there should be a report"))
}

fn ReportRow.as_open(self) -> Row { Row { id: @id, version: @version, address: @address } }

pub fn expect_nothing_missed(saved: Report) {
  gaps = saved.unverified.map(stretch => Gap {
    after: stretch.after?.as_open(),
    before: stretch.before?.as_open(),
  })

  expect Peers.register.missed(saved.addresses.map(row => row.id), gaps).is_empty()
}

pub fn removed_ids() -> List<Text> { saved_report().changes.removed.map(row => row.id) }

// ## Our own server

pub fn describe_ours(paging: Paging = :offset) {
  first = if paging is :numbered { 0 } else { 1 }
  Peers.speak(:ours(first, is_numbered: paging is :numbered))
  write_file("ours.json", our_description.replace(`"first": 1`, "\"first\": {first}"))
}

pub fn rollcall_ours(options: Str = again) -> CommandResult {
  rollcall("--server ours.json {options}")
}

// Our server's ids are numbers, from 1.
pub fn accounts(count: Size) -> List<Row> { plain_rows(count, prefix: "", first: 1) }

pub fn closed(rows: [Row]) -> List<Row> { rows.map(open => closed_row(open.id)) }

// Runs a scene on our own server, in which last.json has the accounts from 1 to `count`.
pub fn after_billing_accounts(count: Size, paging: Paging = :offset, scene: fn()) {
  with_server(() => {
    describe_ours(paging)
    changes = Changes { added: [], changed: [], removed: [] }
    billed = Report {
      addresses: unmarked(accounts(count)),
      changes,
      unverified: [],
      unconfirmed: [],
    }

    write_file("last.json", json.encode(billed))
    scene()
  })
}
