// These tests run the real main against a fake of the old server, on a simulated network and disk.
import server/scenarios {
  Behavior, CommandResult, FakeResponse, PeerRequest, Peers, check_all_or_nothing, peer_address,
  read_file, run_command, set_peer, set_peer_behavior, write_file,
}
import ./register { Register }

with scenarios

// ## The fake server

shared type OldServer {
  register: Register = Register.new(30),
  // How many entries the clerks change before each request.
  churn: Int = 0,
  // Any answer that would have one of these entries is an error.
  corrupt_ids: List<Text> = [],
}

OldServer is Peers {
  fn respond(edit self, request: PeerRequest) -> FakeResponse {
    @register.churn(@churn)
    match request.route {
      ["GET", "addresses"] =>
        @list(Window { offset: number(request, "offset"), limit: number(request, "limit") })
      else => FakeResponse { status: 404 }
    }
  }
}

fn number(request: PeerRequest, name: Str) -> Int {
  request.query[name].to_int() else panic("{name} should be a number")
}

fn OldServer.list(self, window: Window) -> FakeResponse {
  reply = @register.reply(window)
  if reply.rows.any(row => @corrupt_ids.has(row.id)) { return FakeResponse { status: 500 } }
  FakeResponse { body: json.encode(reply) }
}

fn OldServer.set_churn(edit self, changes: Int) { @churn = changes }
fn OldServer.corrupt(edit self, id: Str) { @corrupt_ids.push(id) }

with Peers = OldServer {}

// ## Running the tool

fn with_server(scene: fn()) {
  _ = peer_address("old")  // This creates the server.
  scenarios.run(main, autostart: false, scene)
}

fn command(options: Str) -> Text { "{peer_address("old")}/addresses --page-size 10 {options}" }

fn rollcall(options: Str = "--out new.json") -> CommandResult { run_command(command(options)) }

fn saved_report() -> Report {
  json.decode<Report>(read_file("new.json") else panic("there should be a report"))
}

fn expect_nothing_missed(saved: Report) {
  expect Peers.register.missed(saved.addresses.map(row => row.id), saved.unverified).is_empty()
}

// ## The list

test "a still list is written whole" {
  with_server(() => {
    expect rollcall() == CommandResult {
      stdout: "30 addresses: 30 added, 0 changed, 0 removed. The whole list is verified.\n",
    }

    expect saved_report().addresses == Peers.register.rows.sorted_by(row => row.id)
  })
}

test "a list that changes at every request is verified" {
  with_server(() => {
    Peers.set_churn(4)
    expect rollcall().exit_code == 0
    expect_nothing_missed(saved_report())
  })
}

test "a page that always fails is reported as unverified" {
  with_server(() => {
    Peers.corrupt("e15")
    run = rollcall()
    expect run.exit_code == 1
    expect run.stdout.ends_with("In doubt: 1 unverified stretch, 0 unconfirmed entries.\n")
    expect saved_report().unverified.map(gap => (gap.after?.id, gap.before?.id)) == [("e9", "e19")]
  })
}

// ## Failures

test "nothing is written if the first page can't be read" {
  with_server(() => {
    set_peer_behavior(
      "old",
      each(
        Behavior { response: :status(503) },
        Behavior { response: :status(404) },
        Behavior { body: "<html>" },
        Behavior { body: `{"rows": []}` },
        Behavior { body: `{"rows": [], "total": -1}` },
        Behavior { body: `{"rows": [{"id": "a"}], "total": 1}` },
      ),
    )
    run = rollcall()
    expect run.exit_code == 3 and run.stderr.contains("can't read the first page")
    expect read_file("new.json") is none
  })
}

test "a bad command line is refused" {
  with_server(() => {
    expect run_command("ftp://old.example --out new.json").exit_code == 2
    expect run_command("http://old.example --out new.json --page-size 1").exit_code == 2
    expect rollcall("").exit_code == 2
  })
}

test "a report that can't be saved is a failure" {
  with_server(() => {
    run = rollcall("--out nowhere/new.json")
    expect run.exit_code == 4 and run.stdout == ""
  })
}

test "whatever fails, the report is the old one or the new one" {
  with_server(() => {
    write_file("new.json", "an earlier report")
    check_all_or_nothing(command("--out new.json"))
  })
}
