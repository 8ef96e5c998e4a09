// The calls to the old server.
import web
import ./listing { Reply, Row, Window }
import ./paging { Paging }

pub type Server { api: web.Client, pub readonly paging: Paging }

// Every call only reads, so one that fails can simply be made again.
pub fn at(url: Url, paging: Paging) -> Server {
  api = web.Client {
    site: web.site(url),
    timeout: 30s,
    headers: [("cache-control", "no-cache")],  // A cached page could be older than the run.
    retry: web.Retry {
      max_attempts: 5,
      statuses: [429, 500, 502, 503, 504],
      first_delay: 1s,
      max_delay: 8s,
    },
  }

  Server { api, paging }
}

pub fn Server.fetch(self, window: Window) -> Reply {
  // The reply is the server's answer to a request for this very window.
  claim if succeeds {
    any web.Client.get_json<Reply>(_, path) returned reply {
      reply == result and match @paging {
        :offset => path == "?offset={window.offset}&limit={window.limit}"
        :numbered => path == "?page={window.offset / window.limit + 1}&size={window.limit}"
      }
    }
  }

  match @paging {
    :offset => @api.get_json<Reply>("?offset={window.offset}&limit={window.limit}")
    :numbered => {
      number = window.offset / window.limit + 1
      @api.get_json<Reply>("?page={number}&size={window.limit}")
    }
  }
}

pub type Answer = found(Row) | gone | unknown(LogLine)

// Where the server keeps an entry. Only the claims use this, to check the request that's made.
fn entry_path(id: Str) -> Url { "/{id}" }

// Asks for one entry by its id.
pub fn Server.look_up(self, id: Str) -> Answer {
  // It makes one request, which is for this id. After a redirect, a 404 could be about anything.
  claim web.Client.send.calls.size == 1
  claim before web.Client.send(api, path, request) {
    identical(api, @api)
      and path == entry_path(id)
      and request.method == "GET"
      and request.max_redirects == 0
  }

  // The server's own "not found" or "gone" counts, and never an error or a silence.
  claim every web.Client.send(_, _, _) returned sent {
    (result is :gone) == (sent is :response(response) and response.status is 404 | 410)
  }

  // A row is only found if the server sent it, and it's this entry's.
  claim if result is :found(row) { row.id == id and web.Response.parse_json<Row> returned row }

  sent = @api.send("/{id}", web.Request {})
  :response(response) = sent else return :unknown("{sent}")
  if response.status == 404 or response.status == 410 { return :gone }
  if response.status != 200 {
    return :unknown("the server responded with {response.status}")
  }

  row = response.parse_json<Row>() catch e { return :unknown("{e}") }
  if row.id == id { :found(row) } else { :unknown("the server sent another entry") }
}
