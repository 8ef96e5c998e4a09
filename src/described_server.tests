// A server that has its own names and marks its closed rows, through the real main.
import server/scenarios { CommandResult, FakeResponse, Peers, read_file, write_file }
import ./listing { ReportRow, Row }
import ./old_server { OldServer, our_description, our_entry }
import ./paging { Paging }
import ./report { Stretch }
import ./samples { closed_row, row, unmarked }
import ./scenes {
  accounts, after_billing_accounts, again, closed, describe_ours, removed_ids, rollcall_by_tens,
  rollcall_ours, saved_report, with_server,
}

with scenarios, Peers = OldServer.new()

// ## A described server

test "a description that's missing, wrong or about to be overwritten is refused" {
  with_server(() => {
    write_file("good.json", `{}`)
    write_file("bad.json", `{"position": "start", "first": 2}`)
    (name, complaint) =
      each(("absent.json", "absent.json"), ("bad.json", "first"), ("./good.json", "--out"))
    run = rollcall_by_tens("--server {name} --out good.json")
    expect run.exit_code == 2 and run.stdout == ""
    expect run.stderr.contains("--server") and run.stderr.contains(complaint)
    expect Peers.page_queries.is_empty() and read_file("good.json") == `{}`
  })
}

test "an empty description reads the usual server" {
  with_server(() => {
    write_file("ours.json", `{}`)
    paging = each("offset", "numbered")
    expect rollcall_by_tens("--out new.json --server ours.json --paging {paging}").exit_code == 0
    expect saved_report().addresses == unmarked(Peers.register.rows).sorted_by(row => row.id)
  })
}

const our_only_page = `{"meta": {"count": "3"}, "data": {"items": [`
  + `{"ACCT": 17, "REV": "3", "FLAT": 2, "STREET": "Elm Row 12", "TOWN": "Ayr", "STATUS": "9"},`
  + `{"ACCT": 90071992547409930001, "REV": 1, "FLAT": null, "STREET": "Ash Row 1", "TOWN": ""},`
  + `{"ACCT": "5", "REV": 2, "STREET": "Oak Row 3", "STATUS": 9}]}}`

test "a described page is read by its own names, and its closed row is left out" {
  with_server(() => {
    describe_ours()
    Peers.show(:body(our_only_page))
    expect rollcall_ours("--out new.json") == CommandResult {
      stdout: "2 addresses: 2 added, 0 changed, 0 removed. The whole list is verified.\n",
    }

    expect Peers.page_queries == [Map.of_pairs<Text, Text>([("start", "1"), ("page[size]", "100")])]
    expect Peers.looked_up.is_empty()
    expect saved_report().addresses == [
      ReportRow { id: "17", version: 3, address: "2, Elm Row 12, Ayr" },
      ReportRow { id: "90071992547409930001", version: 1, address: "Ash Row 1" },
    ]
  })
}

test "a row with no id fails the first page, by the server's name for it" {
  with_server(() => {
    describe_ours()
    Peers.show(:body(our_only_page.replace(`"ACCT": 17,`, "")))
    run = rollcall_ours("--out new.json")
    expect run.exit_code == 3 and run.stderr.contains("ACCT")
  })
}

test "a good description doesn't excuse a missing previous report" {
  with_server(() => {
    write_file("ours.json", our_description.replace("9]", "9, true]"))
    run = rollcall_ours("--out new.json --previous missing.json")
    expect run.exit_code == 2 and run.stdout == "" and run.stderr.contains("previous")
  })
}

// ## Closed entries

test "billed entries that the pages show as closed are settled by their lookups" {
  after_billing_accounts(300, scene: () => {
    var rows = accounts(300) + closed(accounts(700))[300..]
    for id in [10, 20, 30, 40, 50] { rows[id - 1] = closed_row("{id}", version: 2) }
    Peers.hold(rows)
    Peers.answer_lookups(:of("20"), our_entry(row("20", version: 3)))
    Peers.answer_lookups(:of("30"), FakeResponse { status: 400 })
    Peers.answer_lookups(:of("40"), our_entry(row("40")))
    Peers.answer_lookups(:of("50"), FakeResponse { status: 404 })
    run = rollcall_ours()
    expect run.exit_code == 1
      and run.stdout
        == "298 addresses: 0 added, 3 changed, 2 removed. "
          + "In doubt: 0 unverified stretches, 2 unconfirmed entries.\n"

    saved = saved_report()
    expect removed_ids() == ["10", "50"] and saved.unconfirmed == ["30", "40"]
    expect saved.addresses.filter(row => row.version > 1)
      == unmarked([row("20", version: 3), row("30", version: 2), row("40", version: 2)])
    expect Peers.looked_up == ["10", "20", "30", "300", "40", "50", "300"]
  })
}

test "an entry that no page shows is removed by a closed row, with the version that was billed" {
  paging = each(Paging.all)
  after_billing_accounts(300, paging, () => {
    Peers.hold(accounts(300).filter(row => row.id != "60"))
    Peers.answer_lookups(:of("60"), our_entry(closed_row("60")))
    expect rollcall_ours("{again} --paging {paging}") == CommandResult {
      stdout: "299 addresses: 0 added, 0 changed, 1 removed. The whole list is verified.\n",
    }

    expect removed_ids() == ["60"] and Peers.looked_up == ["60"]
  })
}

test "a list that's all closed is all removed" {
  paging = each(Paging.all)
  after_billing_accounts(300, paging, () => {
    Peers.hold(closed(accounts(300)))
    expect rollcall_ours("{again} --paging {paging}") == CommandResult {
      stdout: "0 addresses: 0 added, 0 changed, 300 removed. The whole list is verified.\n",
    }
  })
}

test "a closed entry is no check for a 404, which doesn't keep other closed entries billed" {
  after_billing_accounts(5, scene: () => {
    Peers.hold(closed(accounts(9)))
    Peers.answer_lookups(:of("2"), FakeResponse { status: each(404, 410, 400) })
    expect rollcall_ours().exit_code == 1
    expect saved_report().unconfirmed == ["2"] and removed_ids() == ["1", "3", "4", "5"]
    expect saved_report().changes.changed.is_empty()
    expect Peers.looked_up == ["1", "2", "3", "4", "5"]
  })
}

test "lookups that keep failing are stopped, even with no open entry to check with" {
  after_billing_accounts(9, scene: () => {
    Peers.hold(closed(accounts(9)))
    for id in [1, 2, 4, 5, 6] {
      Peers.answer_lookups(:of("{id}"), FakeResponse { status: 500 })
    }

    expect rollcall_ours().exit_code == 1
    expect removed_ids() == ["3"] and saved_report().unconfirmed.size == 8
    expect not Peers.looked_up.has("7")
  })
}

test "a check entry that turns out to be closed goes, and the next one is tried" {
  after_billing_accounts(4, scene: () => {
    Peers.hold([row("3"), row("9"), row("4")])
    Peers.answer_lookups(:of("3"), our_entry(closed_row("3")))
    Peers.answer_lookups(:of("9"), our_entry(closed_row("9")))
    expect rollcall_ours() == CommandResult {
      stdout: "1 address: 0 added, 0 changed, 3 removed. The whole list is verified.\n",
    }

    expect Peers.looked_up == ["1", "3", "9", "4", "2", "4"]
  })
}

test "closed rows count toward --max-entries" {
  after_billing_accounts(0, scene: () => {
    Peers.hold(closed(accounts(150)))
    Peers.hold_from_page(2, closed(accounts(900)))
    run = rollcall_ours("{again} --max-entries 150")
    expect run.exit_code == 1 and run.stderr.contains("--max-entries")
    expect Peers.page_queries.size == 2
    expect saved_report().unverified == [Stretch { after: row("195").unmarked(), before: none }]
  })
}
