import json
import web { FakeHttp, Http, SendResult, reply }
import ./samples { page, row }

data Outcome { findings: Findings, newest: Map<Text, Row>, asked: List<Text> }

fn found(id: Str, version: Int = 1) -> SendResult { reply(200, json.encode(row(id, version))) }

// Confirms the ids in `doubted`, after the pages showed those in `listed`.
fn confirm_with(take http: FakeHttp, listed: Str, doubted: Str) -> Outcome {
  var seen = Sightings.new()
  for each_row in page(listed).rows { seen.add(each_row) }
  ids = page(doubted).rows.map(row => row.id)
  findings = with Http = edit http {
    confirm(server.at("http://old.example", :offset), ids, edit seen)
  }

  asked =
    http.sent.map(request => request.url.trim_prefix("http://old.example/").replace("%2F", "/"))
  Outcome { findings, newest: seen.newest, asked }
}

// A server that has just these entries, and answers 404 for any other.
fn server_with(ids: Str) -> FakeHttp {
  FakeHttp { by_url: Map.of(page(ids).rows, row => ("http://old.example/{row.id}", found(row.id))) }
}

test "the newer row that a check entry's lookup returns is kept" {
  outcome = confirm_with(FakeHttp { replies: [reply(404), found("a", version: 2)] }, "a", "x")
  expect outcome.findings.gone == Set.of<Text>(["x"]) and outcome.newest["a"].version == 2
}

test "a lookup that's behind the pages doesn't bring back an older row" {
  outcome = confirm_with(FakeHttp { replies: [found("a", version: 0)] }, "a b", "a")
  expect outcome.newest["a"] == row("a") and outcome.findings.unconfirmed.is_empty()
}

test "one check entry that's still open is enough" {
  outcome = confirm_with(server_with(each("a", "d", "g")), "a b c d e f g", "x")
  expect outcome.findings == Findings { gone: Set.of<Text>(["x"]), unconfirmed: [] }
}

test "in a list of three, each entry is a check entry" {
  outcome = confirm_with(server_with(each("a", "b", "c")), "a b c", "x")
  expect outcome.findings.gone.has("x")
}

test "an entry that's in doubt isn't used as a check entry" {
  outcome = confirm_with(server_with("b"), "a b c d e", "a c e")
  expect outcome.findings == Findings { gone: Set.of<Text>(["a", "c", "e"]), unconfirmed: [] }
}

test "one lookup that fails doesn't stop the others" {
  replies = [reply(403), found("a"), reply(410), found("a"), found("z")]
  outcome = confirm_with(FakeHttp { replies }, "a", "x y z")
  expect outcome.findings
    == Findings { found: [row("z")], gone: Set.of<Text>(["y"]), unconfirmed: ["x"] }
  expect outcome.newest.has("z")
}

test "if the route breaks partway, the later 404s don't count" {
  outcome = confirm_with(FakeHttp { replies: [reply(404), found("a")] }, "a", "x y z")
  expect outcome.findings == Findings { gone: Set.of<Text>(["x"]), unconfirmed: ["y", "z"] }
}

test "each 404 for an id with a slash needs its own check" {
  replies = [reply(404), found("b/1"), reply(404), reply(404), reply(404), found("b/1")]
  outcome = confirm_with(FakeHttp { replies }, "a b/1", "x/1 x/2 x/3")
  expect outcome.findings == Findings { gone: Set.of<Text>(["x/1", "x/3"]), unconfirmed: ["x/2"] }
}

test "a check entry that failed is asked for again once the others fail too, and then comes first" {
  (no, a, b) = (reply(404), found("a"), found("b"))
  replies = [no, reply(403), b, no, b, no, reply(403), reply(403), a, no, a]
  outcome = confirm_with(FakeHttp { replies }, "a b c", "w x y z")
  expect outcome.asked.join(" ") == "w a b x b y b c a z a" and outcome.findings.gone.size == 4
}

data CheckEntry { has_slash: Bool, is_damaged: Bool }

test "a check entry that has failed isn't asked for again while another would do" (
  checks: [CheckEntry; 3],
  doubted_slashes: List<Bool>,
) {
  var http = FakeHttp {}, listed = List<Text>(), working = List<Text>()
  for index, check in checks {
    id: Text = if check.has_slash { "c/{index}" } else { "c{index}" }
    listed.push(id)
    if not check.is_damaged { working.push(id) }
    http.by_url["http://old.example/{id.percent_encode()}"] = if check.is_damaged {
      reply(403)
    } else {
      found(id)
    }
  }

  var doubted = List<Text>()
  for index, has_slash in doubted_slashes {
    doubted.push(if has_slash { "x/{index}" } else { "x{index}" })
  }

  outcome = confirm_with(http, listed.join(" "), doubted.join(" "))

  // Each 404 that counts has its own check.
  expect outcome.asked.count(id => working.has(id)) == outcome.findings.gone.size

  var has_working_check = false
  for at, id in outcome.asked {
    if doubted.has(id) {
      has_working_check = working.any(check => check.has('/') or not id.has('/'))
      expect outcome.findings.gone.has(id) == has_working_check
    } else if has_working_check and not working.has(id) {
      expect not outcome.asked[..at].has(id)
    }
  }
}

// An entry that's in doubt.
data Doubted { has_slash: Bool, is_open: Bool, is_410_if_closed: Bool }

test "behind any proxy, no open entry is gone, and all that can be settled is" (
  entries: List<Doubted>,
  is_slash_listed: Bool,
  are_slashes_refused: Bool,
) {
  listed = if is_slash_listed { "a b/1 c d e" } else { "a b c d e" }
  var http = server_with("a b c d e"), ids = List<Text>()
  if not are_slashes_refused { http.by_url["http://old.example/b%2F1"] = found("b/1") }

  var expected = Findings { gone: Set(), unconfirmed: [] }
  for index, entry in entries {
    id: Text = if entry.has_slash { "x/{index}" } else { "x{index}" }
    ids.push(id)
    if entry.has_slash and are_slashes_refused {
      expected.unconfirmed.push(id)
      continue
    }

    url = "http://old.example/{id.percent_encode()}"
    if entry.is_open {
      http.by_url[url] = found(id)
      expected.found.push(row(id))
    } else if entry.is_410_if_closed {
      http.by_url[url] = reply(410)
      expected.gone.add(id)
    } else if entry.has_slash and not is_slash_listed {
      expected.unconfirmed.push(id)
    } else {
      expected.gone.add(id)
    }
  }

  expect confirm_with(http, listed, ids.join(" ")).findings == expected
}
