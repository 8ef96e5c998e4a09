// The calls to the old server.
import web
import ./listing { Reply, Row, Window }
import ./paging { Paging }

pub type Server { api: web.Client, pub readonly paging: Paging }

// Every call only reads, so one that fails can simply be made again.
pub fn at(url: Url, paging: Paging) -> Server {
  api = web.Client {
    site: web.site(url),
    timeout: 30s,
    headers: [("cache-control", "no-cache")],  // A cached page could be older than the run.
    retry: web.Retry {
      max_attempts: 5,
      statuses: [429, 500, 502, 503, 504],
      first_delay: 1s,
      max_delay: 8s,
    },
  }

  Server { api, paging }
}

pub fn Server.fetch(self, window: Window) -> Reply {
  match @paging {
    :offset => @api.get_json<Reply>("?offset={window.offset}&limit={window.limit}")
    :numbered => {
      number = window.offset / window.limit + 1
      @api.get_json<Reply>("?page={number}&size={window.limit}")
    }
  }
}

pub type Answer = found(Row) | gone | unknown(LogLine)

// Asks for one entry by its id.
pub fn Server.look_up(self, id: Str) -> Answer {
  // Only the server's own "not found" or "gone" counts, and never an error or a silence.
  claim if result is :gone {
    any web.Client.send(_, _, _) returned sent {
      sent is :response(response) and (response.status == 404 or response.status == 410)
    }
  }

  claim if result is :found(row) { row.id == id }

  sent = @api.send("/{id}", web.Request {})
  :response(response) = sent else return :unknown("{sent}")
  if response.status == 404 or response.status == 410 { return :gone }
  if response.status != 200 {
    return :unknown("the server responded with {response.status}")
  }

  row = response.parse_json<Row>() catch e { return :unknown("{e}") }
  if row.id == id { :found(row) } else { :unknown("the server sent another entry") }
}
