// Compares `reconcile` with a plain model of the rules for closed entries.
import web
import ./description
import ./listing { Reply, Window }
import ./old_server { our_description, our_entry }
import ./samples { row }

type Version = Int where 1 <= it <= 3
data State { version: Version, is_closed: Bool }
type Lookup = row(State) | not_found | refused

// One entry's part in a run. The pages show these rows of it, and it may then drop out of an
// overlap.
data Story { is_billed: Bool, shown: List<State>, drops_out: Bool, lookup: Lookup }

fn State.row(self, id: Str) -> Row { Row { ..row(id, @version), is_closed: @is_closed } }

// `version` is none if the entry isn't on the list.
data Fate { is_looked_up: Bool, version: Int? = none, is_unconfirmed: Bool = false }

// The rules for closed entries, written out plainly. The check of a 404 is taken to pass.
fn Story.fate(self) -> Fate {
  newest = @shown.sorted_by(row => row.version).last()
  is_closed = newest is some(row) and row.is_closed
  if not @is_billed and (newest is none or is_closed) { return Fate { is_looked_up: false } }
  if newest is some(row) and not is_closed and not @drops_out {
    return Fate { is_looked_up: false, version: row.version }
  }

  last_seen: Int = newest?.version else 1
  match @lookup {
    :not_found => Fate { is_looked_up: true }
    :row(given)
      if not @shown.any(
        row => row.is_closed != given.is_closed and row.version > given.version
      ) => if given.is_closed {
        Fate { is_looked_up: true }
      } else {
        Fate { is_looked_up: true, version: max(last_seen, given.version) }
      }
    else => Fate { is_looked_up: true, version: last_seen, is_unconfirmed: true }
  }
}

test "whatever the pages and lookups show of an entry, it meets the fate that the rules give" (
  story: Story,
) {
  check_entry = row("0")
  var http = web.FakeHttp {}
  http.by_url["http://old.example/0"] = web.reply(200, our_entry(check_entry).body)
  http.by_url["http://old.example/1"] = match story.lookup {
    :row(given) => web.reply(200, our_entry(given.row("1")).body)
    :not_found => web.reply(404)
    :refused => web.reply(400)
  }

  var previous = Billed.new()
  if story.is_billed { previous.add(row("1").unmarked()) }

  rows = story.shown.map(state => state.row("1")) + [check_entry]
  window = Window { offset: 0, limit: rows.size + 1 }
  var finished = Walk.new(:offset, window, Reply { rows, total: rows.size })
  if story.drops_out {
    finished.record(window, Reply { rows: [check_entry], total: 1 })
  }

  source = server.at("http://old.example", :offset, description.parse(our_description, :offset))
  outcome = with web.Http = edit http { reconcile(source, previous, finished) }
  listed = outcome.addresses.first_where(row => row.id == "1")
  expect story.fate() == Fate {
    is_looked_up: http.sent.any(request => request.url.ends_with("/1")),
    version: listed?.version,
    is_unconfirmed: outcome.unconfirmed.has("1"),
  }

  expect outcome.changes.removed.is_empty() != (story.is_billed and listed is none)
  expect outcome.changes.changed.is_empty()
    != (story.is_billed and listed is some(row) and row.version > 1)

  // Only an open row can contradict the pages, and only if they left the entry out.
  if story.lookup is :row(State { is_closed: true, .. })
      or not (story.drops_out or story.shown.is_empty()) {
    expect outcome.unverified == finished.unverified().map(gap => Stretch.of(gap))
  }
}
