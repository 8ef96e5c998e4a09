// A fake of the old server. It's honest until a test tells it otherwise.
import json
import server/scenarios { FakeResponse, PeerRequest, Peers }
import ./listing { Reply, Row, Window }
import ./register { Register }
import ./samples { plain_rows }
import ./sizing { Sizing }

pub const trillion = 1_000_000_000_000

// What the pages show. The lookups always go by the register.
pub type Pages =
  | register
  | short_second_page(Size)     // the register, but the second answer has at most this many rows
  | in_turn(List<List<Row>>)    // each of these lists in turn
  | endless(first_total: Size)  // a row at every position, and then totals of a trillion
  | body(Text)                  // this very text

// Which lookups get a response of the test's own.
pub type Lookups = all | of(Text) | with_slash | of_missing_ids

// Whether it speaks as README.md gives by default, or as `our_description` says.
pub type Dialect = usual | ours(first: Int, is_numbered: Bool)

pub shared type OldServer {
  pub readonly register: Register = Register.new(30),
  // How many entries the clerks change before each request.
  churn: Int = 0,
  // Entries to close, each just after it's first listed.
  closing_ids: List<Text> = [],
  // These rows take the register's place just before the page request with this number, from 1.
  later_rows: Map<Int, List<Row>> = Map(),
  pages: Pages = :register,
  sizing: Sizing = :honors,
  // A page that would have one of these entries gets this status.
  page_errors: Map<Text, u16> = Map(),
  // The first that fits a lookup answers it.
  lookup_overrides: List<(Lookups, FakeResponse)> = [],
  dialect: Dialect = :usual,
  // If this is set, a request without it gets a 401, which repeats what was sent.
  token: Text? = none,
  // What it has been sent: each request's Authorization header, the lookups and the pages.
  pub readonly authorizations: List<Text?> = [],
  pub readonly looked_up: List<Text> = [],
  pub readonly page_queries: List<Map<Text, Text>> = [],
}

pub fn OldServer.new() -> OldServer { OldServer {} }

// ## Setting it up

pub fn OldServer.hold(edit self, rows: [Row]) { @register = Register.of(rows) }

// This counts the pages afresh.
pub fn OldServer.hold_from_page(edit self, number: Int, take rows: List<Row>) {
  @later_rows[number] = rows
  @page_queries.clear()
}

pub fn OldServer.add(edit self, address: Int) { @register.add(address) }
pub fn OldServer.close(edit self, start: Size, end: Size) { @register.close(start, end) }
pub fn OldServer.rename(edit self, index: Size, address: Int) { @register.rename(index, address) }
pub fn OldServer.close_once_listed(edit self, id: Str) { @closing_ids.push(id) }
pub fn OldServer.set_churn(edit self, changes: Int) { @churn = changes }
pub fn OldServer.set_sizing(edit self, sizing: Sizing) { @sizing = sizing }
pub fn OldServer.speak(edit self, dialect: Dialect) { @dialect = dialect }
pub fn OldServer.demand_token(edit self, token: Str) { @token = token }

// This counts the pages afresh.
pub fn OldServer.show(edit self, take pages: Pages) {
  @pages = pages
  @page_queries.clear()
}

pub fn OldServer.answer_lookups(edit self, take lookups: Lookups, take response: FakeResponse) {
  @lookup_overrides.push((lookups, response))
}

// Makes an error of any page or lookup that would have this entry.
pub fn OldServer.corrupt(edit self, id: Str, status: u16 = 500) {
  @page_errors[id] = status
  @answer_lookups(:of(id), FakeResponse { status })
}

// ## Answering

pub OldServer is Peers {
  fn respond(edit self, request: PeerRequest) -> FakeResponse {
    authorization = request.header("authorization")
    @authorizations.push(authorization)
    if @token is some(token) and authorization != "Bearer {token}" {
      return FakeResponse { status: 401, body: json.quote(authorization else "") }
    }

    @register.churn(@churn)
    match request.route {
      ["GET", "addresses"] => @list(request)
      ["GET", "addresses", id] => @look_up(id)
      else => FakeResponse { status: 404 }
    }
  }
}

fn OldServer.list(edit self, request: PeerRequest) -> FakeResponse {
  @page_queries.push(request.query)
  count = @page_queries.size
  if @later_rows.swap_remove(count) is some(rows) { @hold(rows) }

  window = @window_for(request)
  reply = match @pages {
    :short_second_page(limit) if count == 2 => @register.reply(Window { ..window, limit })
    :register | :short_second_page(_) => @register.reply(window)
    :in_turn(lists) => Register.of(lists[count % lists.size]).reply(window)
    :endless(first_total) => Reply {
      rows: plain_rows(window.limit, "e", first: window.offset),
      total: if count == 1 { first_total } else { trillion },
    }
    :body(body) => return FakeResponse { body }
  }

  for row in reply.rows {
    if @page_errors.get(row.id) is some(status) { return FakeResponse { status } }
  }

  for index, row in reverse reply.rows {
    if @closing_ids.has(row.id) { @close(window.offset + index, window.offset + index + 1) }
  }

  if @dialect is :usual { FakeResponse { body: json.encode(reply) } } else { our_page(reply) }
}

fn OldServer.window_for(self, request: PeerRequest) -> Window {
  match @dialect {
    :ours(first, is_numbered) => {
      (passed, limit) = (number(request, "start") - first, number(request, "page[size]"))
      Window { offset: if is_numbered { passed * limit } else { passed }, limit }
    }
    :usual if request.query.has("page") => {
      (passed, limit) = (number(request, "page") - 1, number(request, "size"))
      @sizing.page_for(Window { offset: passed * limit, limit })
    }
    :usual => Window { offset: number(request, "offset"), limit: number(request, "limit") }
  }
}

fn number(request: PeerRequest, name: Str) -> Int {
  request.query[name].to_int() else panic("{name} should be a number")
}

fn OldServer.look_up(edit self, id: Str) -> FakeResponse {
  @looked_up.push(id)
  held = @register.rows.first_where(row => row.id == id)
  for (lookups, response) in @lookup_overrides {
    fits = match lookups {
      :all => true
      :of(wanted) => id == wanted
      :with_slash => id.has('/')
      :of_missing_ids => held is none
    }

    if fits { return response }
  }

  row = held else return FakeResponse { status: 404 }
  if @dialect is :usual { FakeResponse { body: json.encode(row) } } else { our_entry(row) }
}

// ## Our own dialect

pub const our_description = `{"position": "start", "size": "page[size]", "first": 1,`
  + `"rows": "data/items", "total": "meta/count", "entry": "data",`
  + `"id": "ACCT", "version": "REV", "address": ["FLAT", "STREET", "TOWN"],`
  + `"closed": {"field": "STATUS", "values": ["C", 9]}}`

// The row's id has to be a number.
fn our_row(row: Row) -> Text {
  status = if row.is_closed { "C" } else { "A" }
  "\{\"ACCT\": {row.id}, \"REV\": {row.version}, \"STREET\": {json.quote(row.address)}, "
    + "\"STATUS\": {json.quote(status)}\}"
}

fn our_page(reply: Reply) -> FakeResponse {
  items = reply.rows.map(our_row).join(", ")
  FakeResponse {
    body: `{"meta": {"count": ` + "{reply.total}" + `}, "data": {"items": [` + items + `]}}`,
  }
}

pub fn our_entry(row: Row) -> FakeResponse {
  FakeResponse { body: `{"data": ` + our_row(row) + `}` }
}
