// The loop over the pages: it fetches each window that the walk asks for.
import ./command_line { MaxEntries, PageSize }
import ./distrust
import ./failure { Failure }
import ./listing { Page, Reply, Row, Window }
import ./server { Server }
import ./walk { Walk }

pub spec fn was_fetched(row: Row) -> Bool {
  any Server.fetch(_, _) returned reply { reply.rows.has(row) }
}

// The replies that were read, in order.
pub spec fn replies() -> [Reply] { Server.fetch.calls.filter_map(call => call.result) }

// Whether the pages so far have shown no more than this many different ids.
pub spec fn has_shown_at_most(count: Int) -> Bool {
  any ids: [Text] {
    ids.size <= count and every row: Row {
      if was_fetched(row) { ids.has(row.id) }
    }
  }
}

pub fn read_listing(source: Server, page_size: PageSize, max_entries: MaxEntries) -> Walk {
  // What's verified rests only on replies that were fetched, each with the window that was asked
  // for.
  claim if succeeds {
    every page in result.overlaps.coverage.pages {
      any Server.fetch(_, window) returned reply { page.stands_for(window, reply) }
    }
  }

  // The walk has seen just the rows of those replies.
  claim if succeeds {
    every row: Row { result.seen.history.has(row) == was_fetched(row) }
  }

  claim if succeeds { result.order.replies == replies() }

  // However the server answers, its first reply limits the number of requests.
  claim Walk.new.calls.size <= 1
  claim before Server.fetch(_, _) {
    not Server.fetch called
      or any Walk.new(_, window, first) returned _ {
        window == Window { offset: 0, limit: page_size }
          and Server.fetch(window: window) returned first
          and Server.fetch.calls.size < walk.most_requests(window, first)
      }
  }

  // So does `max_entries`.
  claim before Server.fetch(_, _) { has_shown_at_most(max_entries) }
  claim if replies().first() is some(first) and first.total > max_entries {
    fails and Server.fetch.calls.size == 1
  }

  start = Window { offset: 0, limit: page_size }
  first = source.fetch(start) catch e { fail Failure.no_listing("can't read the first page: {e}") }
  if first.total > max_entries {
    fail Failure.no_listing(
      "the list has {first.total} entries, and --max-entries is {max_entries}"
    )
  }

  spec allowed = walk.most_requests(start, first)
  var progress = Walk.new(source.paging, start, first)
  while progress.seen.newest.size <= max_entries and progress.next_window() is some(window) {
    // Each pass uses up a request, so the loop ends.
    decreases progress.requests_left
    invariant Server.fetch.calls.size + progress.requests_left <= allowed
    invariant progress.order.replies == replies()
    invariant every page: Page {
      if progress.overlaps.rests_on(page) {
        any Server.fetch(_, asked) returned answer { page.stands_for(asked, answer) }
      }
    }

    spec ids = progress.seen.newest.keys()
    prove ids.size <= max_entries and every row: Row {
      if was_fetched(row) { ids.has(row.id) }
    }

    reply = source.fetch(window) catch e {
      Log.line("rollcall: can't read the page at offset {window.offset}: {e}")
      progress.record_failure()
      continue
    }

    progress.record(window, reply)
  }

  if progress.seen.newest.size > max_entries {
    Log.line("rollcall: the pages showed over {max_entries} ids, so --max-entries allows no more")
  }

  distrust.announce(progress.reasons_for_distrust())
  progress
}
