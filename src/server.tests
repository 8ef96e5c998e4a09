import json
import web { FakeHttp, Http, SendResult, reply }
import ./description
import ./samples { row }

const listing_url = "http://old.example/addresses"

fn old_server(paging: Paging = :offset) -> Server { at("http://old.example/addresses", paging) }

// What a lookup of the entry "a" comes to, if the server answers each try in this way.
fn answer_to(response: SendResult) -> Answer {
  with Http = FakeHttp { replies: List.filled(5, response) } { old_server().look_up("a") }
}

const empty_page = `{"rows": [], "total": 0}`

test "a window is asked for by its offset, or by its number from 1" {
  (paging, query) =
    each((Paging.offset, "?offset=60&limit=20"), (Paging.numbered, "?page=4&size=20"))
  var http = FakeHttp { replies: [reply(200, empty_page)] }
  with Http = edit http {
    _ = old_server(paging).fetch(Window { offset: 60, limit: 20 })
  }

  expect http.sent.map(request => request.url) == [listing_url + query]
}

test "a description gives the parameters' names, and the first position" {
  (paging, first, position) = each(
    (Paging.offset, 0, 60),
    (Paging.offset, 1, 61),
    (Paging.numbered, 0, 3),
    (Paging.numbered, 1, 4),
  )
  keys = `{"position": "a&b=c", "size": "page[size]", "first": FIRST}`.replace("FIRST", "{first}")
  source = at("http://old.example/addresses", paging, description.parse(keys, paging))
  var http = FakeHttp { replies: [reply(200, empty_page)] }
  with Http = edit http { _ = source.fetch(Window { offset: 60, limit: 20 }) }
  expect http.sent.map(request => request.url)
    == ["{listing_url}?a%26b%3Dc={position}&page%5Bsize%5D=20"]
}

test "an id can't be mistaken for another path or a query" {
  var http = FakeHttp {}
  with Http = edit http { _ = old_server().look_up("S/17?x=é #2%") }
  expect http.sent.map(request => request.url) == [listing_url + "/S%2F17%3Fx%3D%C3%A9%20%232%25"]
}

test "an id that no path can name is never taken to be gone" {
  var http = FakeHttp {}  // This answers everything with 404.
  with Http = edit http {
    expect old_server().look_up(each("", ".", "..", "a/../b")) is :unknown(_)
  }

  expect http.sent.is_empty()
}

test "no page or lookup may come from a cache" {
  var http = FakeHttp { replies: [reply(503), reply(200, empty_page), reply(404)] }
  with Http = edit http {
    source = old_server(each(Paging.all))
    _ = source.fetch(Window { offset: 0, limit: 20 })
    _ = source.look_up("a")
  }

  expect http.sent.size == 3
  for request in http.sent { expect request.header("cache-control") == "no-cache" }
}

test "only 404 and 410 say that an entry is gone" {
  for status in 200..600 {
    expect (answer_to(reply(u16(status))) is :gone(_)) == [404, 410].has(status)
  }
}

test "only a 200 with the entry's own row finds it" {
  own = json.encode(row("a"))
  expect answer_to(reply(200, own)) is :found(found) and found == row("a")

  wrong = each(
    reply(200, json.encode(row("b"))),
    reply(200, own[..20]),
    reply(203, own),
    reply(403, own),
    SendResult.timed_out,
  )
  expect answer_to(wrong) is :unknown(_)
}

test "a described lookup finds its own row, whether the id is a number or a text" {
  source = at("http://old.example", :offset, description.parse(`{"entry": "data"}`, :offset))
  (id, is_own) = each((`17`, true), (`"17"`, true), (`18`, false), (`"017"`, false))
  body = `{"data": {"id": ID, "version": 1, "address": "Ayr"}}`.replace("ID", id)
  with Http = FakeHttp { replies: [reply(200, body)] } {
    expect (source.look_up("17") is :found(_)) == is_own
  }
}

test "a request that may work later is tried five times, and any other once" {
  (status, tries) = each((429, 5), (500, 5), (502, 5), (503, 5), (504, 5), (403, 1), (404, 1))
  var http = FakeHttp { replies: List.filled(tries, reply(u16(status))) }
  with Http = edit http { _ = old_server().look_up("a") }
  expect http.sent.size == tries
}

// What arrives if a server that gives no length breaks off after this many bytes.
fn cut_off(body: Str, size: Size) -> SendResult {
  :response(web.Response {
    status: 200,
    body: copy body.bytes[..size],
    maybe_truncated: true,
    may_have_dropped: true,
  })
}

test "a page that's cut off is asked for again, though it had no length" {
  with Http = FakeHttp { replies: [cut_off(empty_page, 9), reply(200, empty_page)] } {
    expect old_server().fetch(Window { offset: 0, limit: 20 }).total == 0
  }
}

test "a lookup's answer that's cut off is asked for again" {
  own = json.encode(row("a"))
  with Http = FakeHttp { replies: [cut_off(own, 9), reply(200, own)] } {
    expect old_server().look_up("a") is :found(_)
  }
}

// The ways in which one try can go wrong, though the next may work.
type Mishap = busy | busy_and_cut | timed_out | lost | cut_with_length | cut_without_length(u8)

fn Mishap.instead_of(self, body: Str) -> SendResult {
  match self {
    :busy => reply(503)
    :busy_and_cut => :truncated(503, :ended_early)
    :timed_out => :timed_out
    :lost => :lost(:no_response)
    :cut_with_length => :truncated(200, :ended_early)
    :cut_without_length(size) => cut_off(body, Int(size) % body.size)
  }
}

test "whatever goes wrong on the way, a request gets its five tries and no more" (
  is_lookup: Bool,
  mishaps: List<Mishap>,
) {
  body: Text = if is_lookup { json.encode(row("a")) } else { empty_page }
  replies = mishaps.map(mishap => mishap.instead_of(body)) + [cut_off(body, body.size)]
  var http = FakeHttp { replies }
  with Http = edit http {
    is_answered = if is_lookup {
      old_server().look_up("a") is :found(_)
    } else {
      (old_server().fetch(Window { offset: 0, limit: 20 }).total == 0) catch _ { false }
    }

    expect is_answered == (mishaps.size < 5)
  }

  expect http.sent.size == min(mishaps.size + 1, 5)
}

test "any name can be a parameter's" (position: Text, size: Text) {
  described = Description {
    ..description.parse(`{}`, :offset),
    query: Query { position, size, first: 0 },
  }

  with Http = FakeHttp { replies: [reply(200, empty_page)] } {
    source = at("http://old.example/addresses", :offset, described)
    expect source.fetch(Window { offset: 0, limit: 20 }).total == 0
  }
}
