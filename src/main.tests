// The main job and its failures, through the real main.
import tasks
import server/scenarios {
  Behavior, CommandResult, FakeResponse, Peers, check_all_or_nothing, read_file, run_command,
  set_peer, set_peer_behavior, write_file,
}
import ./listing { Reply }
import ./old_server { OldServer, trillion }
import ./samples { plain_rows, row, unmarked }
import ./scenes {
  after_billing, again, bill, command, expect_nothing_missed, rollcall, rollcall_by_tens,
  saved_report, with_server,
}

with scenarios, Peers = OldServer.new()

// ## The list

test "a still list is written whole" {
  with_server(() => {
    expect rollcall_by_tens() == CommandResult {
      stdout: "30 addresses: 30 added, 0 changed, 0 removed. The whole list is verified.\n",
    }

    expect saved_report().addresses == unmarked(Peers.register.rows).sorted_by(row => row.id)
  })
}

test "a list that changes at every request is verified" {
  with_server(() => {
    Peers.set_churn(4)
    expect rollcall_by_tens("--out new.json --paging {each("offset", "numbered")}").exit_code == 0
    expect_nothing_missed(saved_report())
  })
}

test "a page that always fails is reported as unverified" {
  with_server(() => {
    Peers.corrupt("e15")
    run = rollcall_by_tens()
    expect run.exit_code == 1
    expect run.stdout.ends_with("In doubt: 1 unverified stretch, 0 unconfirmed entries.\n")
    expect saved_report().unverified.map(gap => (gap.after?.id, gap.before?.id)) == [("e9", "e19")]
  })
}

test "the options choose the form and the size of a request" {
  with_server(() => {
    (options, query) = each(
      ("", "limit=100 offset=0"),
      ("--page-size 2", "limit=2 offset=0"),
      ("--page-size 100000", "limit=100000 offset=0"),
      ("--paging numbered", "page=1 size=100"),
    )
    expect rollcall("--out new.json {options}").exit_code == 0
    expect Peers.page_queries[0].map((name, value) => "{name}={value}").sorted().join(" ") == query
  })
}

// ## Changes and lookups

test "changes since the last run are reported, and only the disappearance is looked up" {
  after_billing(() => {
    Peers.close(3, 4)
    Peers.rename(0, 77_000)
    Peers.add(500)
    expect rollcall_by_tens(again) == CommandResult {
      stdout: "30 addresses: 1 added, 1 changed, 1 removed. The whole list is verified.\n",
    }

    changes = saved_report().changes
    expect changes.added.map(row => row.id) == ["e30"]
    expect changes.changed.map(change => (change.was.address, change.now.address))
      == [("000001000", "000077000")]
    expect changes.removed.map(row => row.id) == ["e3"]
    expect Peers.looked_up == ["e3", "e0"]  // The second is the check entry.
  })
}

test "an entry that closes after it was listed is looked up and dropped" {
  after_billing(() => {
    Peers.close_once_listed("e9")
    expect rollcall_by_tens(again).exit_code == 0
    saved = saved_report()
    expect saved.addresses.size == 29 and saved.changes.removed.map(row => row.id) == ["e9"]
  })
}

test "a new entry that closes after it was listed is dropped, and isn't reported as removed" {
  with_server(() => {
    Peers.close_once_listed("e9")
    expect rollcall_by_tens() == CommandResult {
      stdout: "29 addresses: 29 added, 0 changed, 0 removed. The whole list is verified.\n",
    }
  })
}

test "billed entries in an unverified stretch are found by lookup, or kept as unconfirmed" {
  after_billing(() => {
    Peers.corrupt("e15")
    Peers.rename(16, 17_001)
    expect rollcall_by_tens(again).exit_code == 1
    saved = saved_report()
    expect saved.addresses == unmarked(Peers.register.rows).sorted_by(row => row.id)
    expect saved.unconfirmed == ["e15"] and saved.changes.removed.is_empty()
  })
}

test "the list isn't called verified if unchanged entries are seen to swap places" {
  with_server(() => {
    // The server sorts by address alone, and each six entries share one.
    rows = Peers.register.rows
    Peers.show(:in_turn([List.filled_by(30, i => rows[i / 6 * 6 + 5 - i % 6]), rows]))
    run = rollcall_by_tens()
    expect_nothing_missed(saved_report())
    expect run.exit_code == 1
  })
}

test "the list isn't called verified if it leaves out a billed entry that hasn't changed" {
  after_billing(() => {
    Peers.show(:in_turn([copy Peers.register.rows[each(1, 30)..]]))
    run = rollcall_by_tens(again)
    expect run.exit_code == 1 and run.stderr.contains("e0")
    saved = saved_report()
    expect saved.addresses.size == 30
    expect saved.unverified.map(gap => (gap.after?.id, gap.before?.id)) == [(none, none)]
  })
}

test "lookups that can't find even a listed entry remove nothing" {
  after_billing(() => {
    Peers.close(3, 5)
    Peers.answer_lookups(
      :all,
      each(
        FakeResponse { status: 404 },
        FakeResponse { status: 410 },
        FakeResponse { status: 403 },
        FakeResponse { status: 500 },
        FakeResponse { status: 0 },
        FakeResponse { body: "<html>" },
        FakeResponse { body: `{"id": "other", "version": 1, "address": ""}` },
      ),
    )
    expect rollcall_by_tens(again).exit_code == 1
    saved = saved_report()
    expect saved.addresses.size == 30 and saved.changes.removed.is_empty()
    expect saved.unconfirmed == ["e3", "e4"] and not Peers.looked_up.has("e4")
  })
}

test "a server that has lost all of its data doesn't close every account" {
  after_billing(() => {
    Peers.close(0, 30)
    expect rollcall_by_tens(again).exit_code == 1
    expect saved_report().addresses.size == 30 and saved_report().unconfirmed.size == 30
  })
}

test "two runs at once leave one whole report, and don't touch the previous one" {
  after_billing(() => {
    last = read_file("last.json")
    Peers.set_churn(1)
    runs = simulate(only: [], () => tasks.map_index(2, _ => rollcall_by_tens(again)))
    expect runs.all(run => run.exit_code == 0)
    expect runs.any(run => run.stdout == saved_report().summary() + "\n")
    expect read_file("last.json") == last
  })
}

test "with busy clerks and a failing network, no open entry is lost" {
  after_billing(() => {
    billed = Peers.register.rows
    Peers.set_churn(2)
    set_peer("old", :flaky(each(30, 90)))
    run = simulate(only: [], () => rollcall_by_tens(again))
    if run.exit_code == 3 {
      expect read_file("new.json") is none
      return
    }

    saved = saved_report()
    expect run.exit_code == if saved.is_complete() { 0 } else { 1 }
    listed = Set.of(saved.addresses.map(row => row.id))
    expect listed.size == saved.addresses.size
    for row in billed {
      expect listed.has(row.id) != saved.changes.removed.has(row.unmarked())
      if Peers.register.rows.any(open => open.id == row.id) { expect listed.has(row.id) }
    }
  })
}

// ## Ids with a slash

// S1 to S300, except that those with these numbers have a slash, as in S/17.
fn rows_with_slashes(numbers: [Int]) -> List<Row> {
  var rows = plain_rows(300, first: 1)
  for at in numbers { rows[at - 1] = row("S/{at}") }
  rows
}

fn without_250_and_280(rows: [Row]) -> List<Row> { rows[..249] + rows[250..279] + rows[280..] }

test "an open entry isn't removed because a proxy refuses the slash in its id" {
  with_server(() => {
    billed = rows_with_slashes([17, 250])
    bill(billed)
    renamed = Row { id: "S/250", version: 2, address: "Ash Row 001" }
    Peers.hold_from_page(2, [renamed] + without_250_and_280(billed))
    Peers.answer_lookups(:with_slash, FakeResponse { status: 404 })
    run = rollcall(again)
    saved = saved_report()
    expect saved.changes.removed.map(row => row.id) == ["S280"]
    expect saved.unconfirmed == ["S/250"] and saved.addresses.has(billed[249].unmarked())
    expect saved.unverified.is_empty() and run.exit_code == 1
  })
}

test "a closed entry with a slash is removed if another with a slash can be found" {
  with_server(() => {
    billed = rows_with_slashes([17, 250])
    bill(billed)
    Peers.hold(without_250_and_280(billed))
    expect rollcall(again).exit_code == 0
    expect saved_report().changes.removed.map(row => row.id) == ["S/250", "S280"]
  })
}

test "the only entry with a slash is removed by a 410, and not by a 404" {
  with_server(() => {
    billed = rows_with_slashes([250])
    bill(billed)
    Peers.hold(without_250_and_280(billed))
    is_410 = each(false, true)
    Peers.answer_lookups(:of_missing_ids, FakeResponse { status: if is_410 { 410 } else { 404 } })
    run = rollcall(again)
    saved = saved_report()
    removed = saved.changes.removed.map(row => row.id)
    if is_410 {
      expect removed == ["S/250", "S280"] and run.exit_code == 0
    } else {
      expect removed == ["S280"] and saved.unconfirmed == ["S/250"] and run.exit_code == 1
    }
  })
}

// ## A large import

// test/large_import.py has a larger one.
test "an import into the part that's been read costs no lookups, and the list is verified" {
  set_time_limit(120s)
  with_server(() => {
    rows = plain_rows(30_000)
    imported = plain_rows(5000, "N")
    Peers.hold(rows)
    Peers.hold_from_page(119, rows[..6369] + imported + rows[6369..])
    run = rollcall()
    expect Peers.looked_up.size == 0 and Peers.page_queries.size <= 500
    expect run.exit_code == 0 and run.stderr == ""
    expect saved_report().addresses.count(row => row.id.starts_with("S")) == 30_000
  })
}

// ## A check entry that's damaged

test "a check entry whose lookup always fails is only asked for in one lookup's tries" {
  with_server(() => {
    bill(plain_rows(1020))
    Peers.hold(plain_rows(1000))
    damaged = ["S999", "S500"][..each(1, 2)]
    for id in damaged { Peers.answer_lookups(:of(id), FakeResponse { status: 500 }) }
    expect rollcall(again) == CommandResult {
      stdout: "1,000 addresses: 0 added, 0 changed, 20 removed. The whole list is verified.\n",
    }

    for id in damaged { expect Peers.looked_up.count(asked => asked == id) == 5 }
  })
}

// ## The longest list

test "by default, a first page that states over two million entries ends the run" {
  with_server(() => {
    (total, exit_code) = each((trillion, 3), (2_000_001, 3), (2_000_000, 1))
    set_peer_behavior("old", Behavior { body: json.encode(Reply { rows: [], total }) })
    run = rollcall_by_tens()
    expect run.exit_code == exit_code
    expect run.stderr.contains("--max-entries") == (exit_code == 3)
    expect (read_file("new.json") is none) == (exit_code == 3)
  })
}

test "a list of just --max-entries is verified" {
  with_server(() => {
    Peers.hold(plain_rows(300))
    expect rollcall("--out new.json --max-entries 300") == CommandResult {
      stdout: "300 addresses: 300 added, 0 changed, 0 removed. The whole list is verified.\n",
    }
  })
}

test "a list longer than --max-entries takes one request, and nothing is written" {
  with_server(() => {
    Peers.hold(plain_rows(300))
    run = rollcall("--out new.json --max-entries 299")
    expect run.exit_code == 3 and run.stderr.contains("--max-entries")
    expect Peers.page_queries.size == 1 and read_file("new.json") is none
  })
}

test "a server that never stops sending rows is only read as far as --max-entries" {
  with_server(() => {
    Peers.show(:endless(first_total: 1000))
    Peers.set_sizing(:fixed(100))
    paging = each("offset", "numbered")
    run = rollcall("--out new.json --max-entries 2000 --paging {paging}")
    expect run.exit_code == 1 and run.stderr.count("--max-entries") == 1
    saved = saved_report()
    expect 2001 <= saved.addresses.size <= 2100
    expect saved.unverified.size == 1 and saved.unverified[0].before is none
  })
}

test "billed entries beyond --max-entries are looked up as usual" {
  after_billing(() => {
    Peers.close(28, 29)
    Peers.show(:endless(first_total: 15))
    expect rollcall_by_tens("{again} --max-entries 15").exit_code == 1
    saved = saved_report()
    expect saved.addresses.size == 29 and saved.changes.removed.map(row => row.id) == ["e28"]
    expect saved.unverified.map(gap => (gap.after?.id, gap.before?.id)) == [("e18", none)]
  })
}

test "--max-entries takes any whole number of at least 1, and nothing else" {
  with_server(() => {
    (arguments, complaint) = each(
      ("http://127.0.0.1:1/addresses --max-entries 0", "--max-entries"),
      ("http://127.0.0.1:1/addresses --max-entries -1", "--max-entries"),
      ("http://127.0.0.1:1/addresses --max-entries 1.5", "--max-entries"),
      ("http://127.0.0.1:1/addresses --max-entries many", "--max-entries"),
      ("http://127.0.0.1:1/addresses --max-entries 1 --previous missing.json", "previous"),
      ("ftp://127.0.0.1/addresses --max-entries 5000000", "https"),
    )
    run = run_command("{arguments} --out report.json")
    expect run.exit_code == 2 and run.stdout == "" and run.stderr.contains(complaint)
  })
}

// ## Failures

test "a previous report that's missing, damaged or about to be overwritten is refused" {
  after_billing(() => {
    last = read_file("last.json") else panic("it was just written")
    write_file("cut.json", last[..200])
    write_file("twice.json", last.replace(`"e1"`, `"e0"`))
    name = each("absent.json", "cut.json", "twice.json", "./last.json")
    run = rollcall_by_tens("--previous {name} --out last.json")
    expect run.exit_code == 2 and run.stderr.contains("can't use the previous report")
    expect read_file("last.json") == last
  })
}

test "nothing is written if the first page can't be read" {
  with_server(() => {
    set_peer_behavior(
      "old",
      each(
        Behavior { response: :status(503) },
        Behavior { response: :status(404) },
        Behavior { body: "<html>" },
        Behavior { body: `{"rows": []}` },
        Behavior { body: `{"rows": [], "total": -1}` },
        Behavior { body: `{"rows": [{"id": "a"}], "total": 1}` },
        Behavior { body: `{"rows": [{"id": 1, "version": 1, "address": ""}], "total": 1}` },
        Behavior { body: `{"rows": [], "total": "0"}` },
      ),
    )
    run = rollcall_by_tens()
    expect run.exit_code == 3 and run.stderr.contains("can't read the first page")
    expect read_file("new.json") is none
  })
}

test "a page may be up to 16 MB" {
  with_server(() => {
    (padding, exit_code) = each((16_000_000, 0), (17_000_000, 3))
    set_peer_behavior("old", Behavior { body: `{"rows": [], "total": 0}` + " ".repeat(padding) })
    expect rollcall_by_tens().exit_code == exit_code
  })
}

test "a server that never answers is given five tries of 30 seconds" {
  with_server(() => {
    set_peer("old", :stall)
    started = Clock.now()
    expect rollcall_by_tens().exit_code == 3
    expect 150s <= Clock.now() - started <= 166s  // The waits between tries add up to 15 seconds.
  })
}

test "a bad command line is refused" {
  with_server(() => {
    expect run_command("ftp://old.example --out new.json").exit_code == 2
    expect run_command("http://old.example --out new.json --page-size 1").exit_code == 2
    expect run_command("http://old.example --out new.json --page-size 100001").exit_code == 2
    expect rollcall_by_tens("").exit_code == 2
  })
}

test "an option or a file that can't be used is refused with the reason" {
  with_server(() => {
    row = `{"id": "A", "version": 1, "address": "Elm Row 1"}`
    rest = `"changes": {"added": [], "changed": [], "removed": []}, `
      + `"unverified": [], "unconfirmed": []}`
    write_file("january.json", `{"addresses": [` + row + "], " + rest)
    write_file(
      "doubled.json",
      `{"addresses": [` + row + ", " + row.replace("1,", "2,") + "], " + rest,
    )
    write_file("ours.json", `{"id": "ACCT"}`)
    write_file("one-name.json", `{"position": "size"}`)
    (options, complaint) = each(
      ("--out report.json --page-size 1", "--page-size"),
      ("--out report.json --paging cursor", "--paging"),
      ("--out report.json --previous doubled.json", "twice"),
      ("--out january.json --previous ./january.json", "overwrite"),
      ("--out ours.json --server ours.json", "overwrite"),
      ("--out report.json --paging numbered --server one-name.json", "same name"),
    )
    run = run_command("http://127.0.0.1:1/addresses {options}")
    expect run.exit_code == 2 and run.stdout == "" and run.stderr.contains(complaint)
  })
}

test "a report that can't be saved is a failure" {
  with_server(() => {
    run = rollcall_by_tens("--out nowhere/new.json")
    expect run.exit_code == 4 and run.stdout == ""
  })
}

test "whatever fails, the report is the old one or the new one" {
  with_server(() => {
    write_file("new.json", "an earlier report")
    check_all_or_nothing(command("--page-size 10 --out new.json"))
  })
}
