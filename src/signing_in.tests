// The token, through the real main.
import json
import server/scenarios { CommandResult, FakeResponse, Peers, peer_address, run_command }
import ./old_server { OldServer, our_entry }
import ./paging { Paging }
import ./samples { closed_row }
import ./scenes {
  accounts, after_billing, after_billing_accounts, again, closed, command, removed_ids,
  rollcall_ours, saved_report, with_server,
}

with scenarios, Peers = OldServer.new()

fn rollcall_with_token(token: Str, options: Str) -> CommandResult {
  run_command("ROLLCALL_TOKEN='{token}' {command(options)}")
}

test "every page and lookup carries the token" {
  (paging, is_all_closed) = (each(Paging.all), each(false, true))
  after_billing_accounts(300, paging, () => {
    Peers.demand_token("s3cret")
    Peers.hold(
      if is_all_closed {
        closed(accounts(300))
      } else {
        accounts(300).filter(row => row.id != "60")
      }
    )
    Peers.answer_lookups(:of("60"), our_entry(closed_row("60")))
    run = rollcall_with_token("s3cret", "{again} --server ours.json --paging {paging}")
    expect run.exit_code == 0 and run.stderr == ""
    expect removed_ids().size == if is_all_closed { 300 } else { 1 }
    expect Peers.authorizations.all(sent => sent == "Bearer s3cret")
  })
}

test "the token is sent with no --server too, and there's no header without one" {
  after_billing(() => {
    expect Peers.authorizations.all(sent => sent is none)
    Peers.demand_token("s3cret")
    Peers.close(3, 4)
    expect rollcall_with_token("s3cret", again).exit_code == 0 and removed_ids() == ["e3"]
  })
}

test "a missing or wrong token fails the first page, and isn't printed" {
  after_billing_accounts(300, scene: () => {
    Peers.demand_token("s3cret")
    expect rollcall_ours().exit_code == 3
    run = rollcall_with_token("wr0ng", "{again} --server ours.json")
    expect run.exit_code == 3 and run.stderr.contains("401")
    expect not (run.stdout + run.stderr).contains("wr0ng")
  })
}

test "a token that's empty or can't be sent is refused before any request" {
  with_server(() => {
    token = each("", " s3cret", "s3cret\n", "s3cret\r\nHost: elsewhere", "Bearer s3cret")
    run = rollcall_with_token(token, "--out new.json")
    expect run.exit_code == 2 and run.stderr.contains("ROLLCALL_TOKEN")
    expect Peers.authorizations.is_empty() and not run.stderr.contains("s3cret")
  })
}

test "the token isn't sent by plain http to another machine" {
  with_server(() => {
    host = each("old.example", "192.0.2.1", "127.0.0.1.example", "localhost.example")
    run = run_command("ROLLCALL_TOKEN=s3cret http://{host}/addresses --out new.json")
    expect run.exit_code == 2 and run.stderr.contains("https") and not run.stderr.contains("s3cret")
  })
}

test "an empty token isn't taken for none, even where none could be sent" {
  with_server(() => {
    expect run_command("ROLLCALL_TOKEN= http://old.example/addresses --out new.json").exit_code == 2
    expect run_command("http://old.example/addresses --out new.json").exit_code == 3
  })
}

test "a lookup's answer can't send the token elsewhere, or get it printed" {
  after_billing_accounts(2, scene: () => {
    Peers.hold(accounts(1))
    Peers.answer_lookups(
      :of("2"),
      each(
        FakeResponse { status: 307, headers: [("location", "{peer_address("other")}/s3cret")] },
        FakeResponse { status: 401, body: "s3cret" },
        FakeResponse { body: "s3cret" },
        FakeResponse { body: `{"s3cret": 1, "s3cret": 2}` },
        FakeResponse { body: `{"data": {"ACCT": 2, "REV": "s3cret", "TOWN": "Ayr"}}` },
        FakeResponse { body: `{"data": {"ACCT": "s3cret", "REV": 1, "TOWN": "Ayr"}}` },
      ),
    )
    run = rollcall_with_token("s3cret", "{again} --server ours.json")
    expect run.exit_code == 1 and Peers.authorizations.size == 3  // a page, 2, and 1 as its check
    expect not (run.stdout + run.stderr + json.encode(saved_report())).contains("s3cret")
  })
}
