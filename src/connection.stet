// Sets up the calls to the server at URL, with any token.
import cli
import settings
import web
import ./description { Description }
import ./failure { Failure }
import ./paging { Paging }
import ./server { Server }

// Only this function has the token's text. The HTTP client keeps an Auth secret, and only sends it
// to the URL's own server. `web.bearer_from_env` can't be used, as it doesn't always tell an empty
// variable from a missing one.
pub fn read_token(url: Url) -> web.Auth? {
  claim before web.bearer_from_secret(_, base) { base == url }
  claim never uses Log

  token = try Env.get("ROLLCALL_TOKEN")
  if not web.is_valid_token(token) {
    fail Failure.bad_input("ROLLCALL_TOKEN has to be 1 to 16,384 visible ASCII characters")
  }

  web.bearer_from_secret(copy Str(token), url) catch _ {
    fail Failure.bad_input("with ROLLCALL_TOKEN, URL has to be https or on this machine")
  }
}

pub fn connect(address: cli.Setting, paging: Paging, described: Description?) -> Server {
  url = settings.parse_url(address.setting())
    else fail Failure.bad_input("URL has to be an http or https address")
  auth = read_token(url)
  server.at(url, paging, described, auth) catch e {
    fail Failure.bad_input("can't use that URL: {e}")
  }
}
