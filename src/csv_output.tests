// The list as CSV, through the real main.
import json
import tasks
import server/scenarios { CommandResult, Peers, read_file, run_command, write_file }
import ./list_csv
import ./listing { Row }
import ./old_server { OldServer }
import ./report { Report }
import ./samples { row }
import ./scenes { after_billing, again, bill, rollcall_by_tens, with_server }

with scenarios, Peers = OldServer.new()

const with_csv = "--out new.json --csv list.csv"
const csv_header = "id,version,address,status\r\n"
const last_months_csv: Text = csv_header + "A,1,Elm Row 1,same\r\n".repeat(299)

const awkward_page = `{"total": 4, "rows": [`
  + `{"id": "S/2", "version": 3, "address": "Flat 2, \"Ash\" Row"},`
  + `{"id": "007", "version": 1, "address": " Château Way"},`
  + `{"id": "S/10", "version": 1, "address": "Elm Row 12\nAyr"},`
  + `{"id": "9,1", "version": 2, "address": ""}]}`

test "the CSV has the report's rows exactly, and changes nothing else" {
  with_server(() => {
    Peers.show(:body(awkward_page))
    expect rollcall_by_tens(with_csv) == CommandResult {
      stdout: "4 addresses: 4 added, 0 changed, 0 removed. The whole list is verified.\n",
    }

    expect read_file("list.csv")
      == csv_header
        + "007,1, Château Way,added\r\n\"9,1\",2,,added\r\nS/10,1,\"Elm Row 12\nAyr\",added\r\n"
        + "S/2,3,\"Flat 2, \"\"Ash\"\" Row\",added\r\n"

    expect rollcall_by_tens("--out alone.json").exit_code == 0
    expect read_file("new.json") == read_file("alone.json")
  })
}

test "the CSV gives each row's status, and has no line for a removed or a new closed entry" {
  with_server(() => {
    bill([row("A"), row("B"), row("C"), row("D")])
    rows = [row("A"), Row { id: "B", version: 2, address: "Oak B" }, row("E")]
    Peers.hold(rows)
    Peers.corrupt("D", status: 400)
    var options: Text = "--previous last.json {with_csv}"
    shows_closed = each(false, true)
    if shows_closed {
      write_file("ours.json", `{"closed": {"field": "shut", "values": [true]}}`)
      options += " --server ours.json"
      Peers.show(
        :body(
          `{"total": 5, "rows": [`
            + rows.map(row => json.encode(row)).join(",")
            + `, {"id": "D", "version": 2, "address": "Elm D", "shut": true}`
            + `, {"id": "F", "version": 1, "address": "Elm F", "shut": true}]}`
        )
      )
    }

    (changed, version_of_d) = if shows_closed { (2, 2) } else { (1, 1) }
    run = rollcall_by_tens(options)
    expect run.exit_code == 1
    expect run.stdout
      == "4 addresses: 1 added, {changed} changed, 1 removed. "
        + "In doubt: 0 unverified stretches, 1 unconfirmed entry.\n"
    expect read_file("list.csv")
      == csv_header
        + "A,1,Elm A,same\r\nB,2,Oak B,changed\r\n"
        + "D,{version_of_d},Elm D,unconfirmed\r\nE,1,Elm E,added\r\n"
  })
}

test "an empty list leaves just the first line of a longer CSV" {
  with_server(() => {
    write_file("list.csv", last_months_csv)
    Peers.show(:body(`{"total": 0, "rows": []}`))
    expect rollcall_by_tens(with_csv).exit_code == 0 and read_file("list.csv") == csv_header
  })
}

test "a run that can't read the first page leaves the CSV alone" {
  with_server(() => {
    write_file("list.csv", last_months_csv)
    Peers.corrupt("e0", status: 400)
    expect rollcall_by_tens(with_csv).exit_code == 3 and read_file("list.csv") == last_months_csv
  })
}

test "a run that can't save its report leaves the CSV alone" {
  with_server(() => {
    write_file("list.csv", last_months_csv)
    Peers.show(:body(awkward_page))
    run = rollcall_by_tens("--out missing/new.json --csv list.csv")
    expect run.exit_code == 4 and run.stdout == "" and not run.stderr.contains("report was saved")
    expect read_file("list.csv") == last_months_csv
  })
}

test "a run whose command line or previous report can't be used leaves the CSV alone" {
  with_server(() => {
    write_file("list.csv", last_months_csv)
    write_file("list-of-january.csv", last_months_csv)
    (options, complaint) = each(
      ("--out new.json --csv", "--csv"),
      ("--out new.json --csv ''", "--csv"),
      ("--csv list.csv", "--out"),
      ("{with_csv} --previous list-of-january.csv", "previous report"),
    )
    run = run_command("http://127.0.0.1:1/addresses {options}")
    expect run.exit_code == 2 and run.stdout == "" and run.stderr.contains(complaint)
    expect read_file("list.csv") == last_months_csv
  })
}

test "a CSV that can't be written fails the run, but the report is saved" {
  with_server(() => {
    Peers.show(:body(awkward_page))
    expect rollcall_by_tens("--out alone.json").exit_code == 0
    file = each("missing/list.csv", "alone.json/list.csv", "new.json/list.csv", ".")
    run = rollcall_by_tens("--out new.json --csv {file}")
    expect run.exit_code == 4 and run.stdout == ""
    expect run.stderr.contains("--csv") and run.stderr.contains("report was saved")
    expect read_file("new.json") == read_file("alone.json")
  })
}

test "the CSV can't take the place of a report or the description" {
  after_billing(() => {
    write_file("ours.json", `{}`)
    if each(false, true) { write_file("new.json", "an earlier report") }
    (name, option) =
      each(("last.json", "--previous"), ("new.json", "--out"), ("ours.json", "--server"))
    (contents, requests) = (read_file(name), Peers.authorizations.size)
    run = rollcall_by_tens("{again} --server ours.json --csv {each("", "./")}{name}")
    expect run.exit_code == 2 and run.stdout == ""
    expect run.stderr.contains("--csv") and run.stderr.contains(option)
    expect read_file(name) == contents and Peers.authorizations.size == requests
  })
}

test "the CSV can't replace a report by a path that leaves a folder and comes back" {
  after_billing(() => {
    write_file("runs/january.json", read_file("last.json") else "")
    run = rollcall_by_tens(
      "--out new.json --previous runs/january.json --csv runs/../runs/january.json"
    )
    expect run.exit_code == 2 and run.stdout == "" and run.stderr.contains("--csv")
  })
}

test "two runs at once leave one whole CSV" {
  with_server(() => {
    Peers.set_churn(1)
    runs = simulate(
      only: [],
      () => tasks.map_index(2, i => rollcall_by_tens("--out {i}.json --csv list.csv")),
    )
    expect runs.all(run => run.exit_code == 0)
    expect ["0.json", "1.json"].any(name => {
      read_file("list.csv") == list_csv.encode(json.decode<Report>(read_file(name) else ""))
    })
  })
}

test "whatever fails, the CSV is the old one, or the new one with its report" {
  with_server(() => {
    Peers.show(:body(awkward_page))
    expect rollcall_by_tens("--out whole.json --csv whole.csv").exit_code == 0
    (whole_report, whole_csv) = (read_file("whole.json"), read_file("whole.csv"))
    write_file("list.csv", last_months_csv)
    run = simulate(() => rollcall_by_tens(with_csv))
    if read_file("list.csv") == whole_csv {
      expect read_file("new.json") == whole_report
    } else {
      expect read_file("list.csv") == last_months_csv and run.exit_code != 0
    }
  })
}
