// The calls to the old server.
import web
import ./listing { Reply, Window }

pub type Server { api: web.Client }

// Every call only reads, so one that fails can simply be made again.
pub fn at(url: Url) -> Server {
  api = web.Client {
    site: web.site(url),
    timeout: 30s,
    headers: [("cache-control", "no-cache")],  // A cached page could be older than the run.
    retry: web.Retry {
      max_attempts: 5,
      statuses: [429, 500, 502, 503, 504],
      first_delay: 1s,
      max_delay: 8s,
    },
  }

  Server { api }
}

pub fn Server.fetch(self, window: Window) -> Reply {
  @api.get_json<Reply>("?offset={window.offset}&limit={window.limit}")
}
