// The calls to the old server.
import json
import web
import ./description { Description }
import ./layout { Layout }
import ./listing { Reply, Row, Window }
import ./paging { Paging, Query }

pub type Server {
  api: web.Client,
  pub readonly paging: Paging,
  query: Query,
  layout: Layout?,  // With none, its answers are just the JSON of a Reply or a Row.
}

pub fn at(
  url: Url,
  paging: Paging,
  description: Description? = none,
  auth: web.Auth? = none,
) -> Server {
  claim if succeeds {
    result.paging == paging and result.layout == description?.layout
  }

  claim fails
    or result.query == match (description, paging) {
      (some(described), _) => described.query
      (none, :offset) => Query { position: "offset", size: "limit", first: 0 }
      (none, :numbered) => Query { position: "page", size: "size", first: 1 }
    }

  api = web.Client {
    site: web.site(url),
    auth,
    headers: [("cache-control", "no-cache")],  // A cached page could be older than the run.
  }

  query = description?.query else paging.default_query()
  Server { api, paging, query, layout: description?.layout }
}

pub fn Server.marks_closed_rows(self) -> Bool {
  @layout is some(layout) and layout.closed is not none
}

// Every call only reads, so one that fails can simply be made again.
const retry = web.Retry {
  max_attempts: 5,
  statuses: [429, 500, 502, 503, 504],
  first_delay: 1s,
  max_delay: 8s,
  retry_truncated: true,
}

const get_request = web.Request { timeout: 30s, decompress: true, allow_close_delimited: true }

// Sends a GET whose answer is JSON. If a body has no length, only its JSON shows that it was cut
// off.
fn Server.get(self, path: Url) -> web.SendResult {
  // Each try is for this path. After a redirect, a 404 could be about anything.
  claim before web.Client.send(api, asked, request) {
    identical(api, @api)
      and asked == path
      and request.method == "GET"
      and request.max_redirects == 0
  }

  // A response is one that the server sent.
  claim if result is :response(response) {
    any web.Client.send(_, _, _) returned :response(sent) {
      sent.status == response.status and sent.body == response.body
    }
  }

  web.with_retries(get_request, retry, () => {
    sent = @api.send(path, get_request)
    match sent {
      :response(response) if is_cut_off(response) => :truncated(200, :unmarked_end)
      :truncated(429 | 503, _) => :lost(:unusable_body)  // `with_retries` wouldn't repeat these.
      else => sent
    }
  })
}

fn is_cut_off(response: web.Response) -> Bool {
  if response.status != 200 or not response.maybe_truncated { return false }
  _ = json.parse(response.body) catch e { return e.cause is :not_json }
  false
}

// The query for the page that comes after this many rows, or numbered pages. Only the claims use
// this, to check the request that's made.
fn page_path(query: Query, passed: Int, limit: Size) -> Url? {
  (position, size) = (query.position.percent_encode(), query.size.percent_encode())
  Url.of_query("?{position}={query.first + passed}&{size}={limit}")
}

pub fn Server.fetch(self, window: Window) -> Reply {
  // The reply is the server's answer to a request for this very window.
  claim if succeeds {
    any Server.get(_, asked) returned :response(sent) {
      match @layout {
        none => any web.Response.parse_json<Reply>(parsed) returned reply {
          reply == result and parsed.body == sent.body
        }
        some(layout) => any Layout.read_page(used, body) returned reply {
          reply == result and body == sent.body and identical(used, layout)
        }
      }
        and 200 <= sent.status < 300
        and match @paging {
          :offset => page_path(@query, window.offset, window.limit) == asked
          :numbered => page_path(@query, window.offset / window.limit, window.limit) == asked
        }
    }
  }

  passed = match @paging {
    :offset => window.offset
    :numbered => window.offset / window.limit
  }

  (position, size) = (@query.position.percent_encode(), @query.size.percent_encode())
  path = Url.of_query("?{position}={@query.first + passed}&{size}={window.limit}")
    else panic("the names are percent-encoded")
  response = @get(path).require_success(get_request)
  match @layout {
    none => response.parse_json<Reply>()
    some(layout) => layout.read_page(response.text())
  }
}

pub type Answer = found(Row) | gone(status: u16) | unknown(LogLine)

// Where the server keeps an entry. Only the claims use this, to check the request that's made.
fn entry_path(id: Str) -> Url { "/{id}" }

// Asks for one entry by its id.
pub fn Server.look_up(self, id: Str) -> Answer {
  // It makes one request, which is for this id.
  claim Server.get.calls.size == 1
  claim before Server.get(source, path) { identical(source, self) and path == entry_path(id) }

  // The server's own "not found" or "gone" counts, and never an error or a silence.
  claim every Server.get(_, _) returned sent {
    (result is :gone(_)) == (sent is :response(response) and response.status is 404 | 410)
      and if result is :gone(status) { sent is :response(denial) and denial.status == status }
  }

  // A row is only found if the server sent it, and it's this entry's.
  claim if result is :found(row) { row.id == id }
  claim if result is :found(row) {
    web.Response.parse_json<Row> returned row or Layout.read_entry returned row
  }

  sent = @get("/{id}")
  :response(response) = sent else return :unknown("{sent}")
  if response.status == 404 or response.status == 410 { return :gone(response.status) }
  if response.status != 200 {
    return :unknown("the server responded with {response.status}")
  }

  row = @read_entry(response) catch e { return :unknown("{e}") }
  if row.id == id { :found(row) } else { :unknown("the server sent another entry") }
}

fn Server.read_entry(self, response: web.Response) -> Row {
  match @layout {
    none => response.parse_json<Row>()
    some(layout) => layout.read_entry(response.text())
  }
}
