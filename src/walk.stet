// One pass through the list. It says which window to fetch next, and is told what came back.
import ./coverage { Coverage, Gap, Unchanged }
import ./listing { Page, Reply, Window }
import ./navigator { Navigator }
import ./paging { Paging }
import ./sightings { Sightings }
import ./trail { Trail }

// After this many requests in a row that gain no ground, the walk accepts a gap and moves on.
const patience = 30

// It then looks further and further ahead for a page to resume from, this many times.
const max_skips = 6

pub type Walk {
  pub readonly seen: Sightings = Sightings.new(),
  // The ids that dropped out of an overlap, and haven't turned up since.
  pub readonly vanished: Set<Text> = Set(),
  pub readonly coverage: Coverage = Coverage.new(),
  trail: Trail = Trail.new(),
  navigator: Navigator,
  total: Size,
  setbacks: Int = 0,
  skips: Int = 0,
  pub readonly requests_left: Int,
}
  claim every row in @coverage.placed { @seen.newest.has(row.id) }
  claim every row in @trail.rows { @seen.newest.has(row.id) }
  claim every id in @vanished { @seen.newest.has(id) }

// The most requests that a walk may make: 60 for each page that the list had at first, and 300
// more. A first page that has rows but is short sets the size.
pub spec fn most_requests(window: Window, first: Reply) -> Int {
  is_short = 0 < first.rows.size < window.limit
  60 * first.total.ceil_div(if is_short { first.rows.size } else { max(window.limit, 1) }) + 300
}

// Begins with the reply to the window at offset 0.
pub fn Walk.new(paging: Paging, window: Window, take first: Reply) -> Walk {
  claim result.seen.history == (old first).rows
  claim every page in result.coverage.pages { page.stands_for(window, old first) }
  claim result.requests_left < most_requests(window, old first)
  claim terminates

  // If the server has a lower limit of its own, keep to that, so that its pages don't look short.
  is_capped = 0 < first.rows.size < min(window.limit, first.total)
  page_size = if is_capped { first.rows.size } else { window.limit }

  // A list that grows faster than it's read would never end. This is enough requests to struggle
  // over every half page of the list as it first stood.
  requests_left = (2 * first.total.ceil_div(page_size) + 10) * patience

  var walk = Walk { navigator: Navigator.new(paging, page_size), total: first.total, requests_left }
  walk.record(window, first)
  walk
}

// Returns none when the walk is over.
pub fn Walk.next_window(self) -> Window? {
  claim if result is not none { @requests_left > 0 }
  claim terminates

  if @coverage.has_reached_end or @skips > max_skips or @requests_left <= 0 { return none }
  @navigator.window(@total)
}

pub fn Walk.record(edit self, window: Window, take reply: Reply) {
  claim @seen.history == old @seen.history + (old reply).rows
  claim every page in @coverage.pages {
    (old @coverage.pages).has(page) or page.stands_for(window, old reply)
  }

  claim @requests_left == old @requests_left - 1
  claim terminates

  @requests_left -= 1
  @total = reply.total
  page = reply.into_page(window)
  for row in page.rows {
    @seen.add(row)
    _ = @vanished.swap_remove(row.id)
  }

  can_resume_here = @skips > 0 and not page.rows.is_empty()
  if not @trail.is_met_by(page) and not can_resume_here {
    @navigator.lost(@total)
    return @add_setbacks(1)
  }

  @coverage.place(page)
  overlay = @trail.overlay(page)
  for row in overlay.vanished { @vanished.add(row.id) }
  @navigator.found(window.offset + page.rows.size, overlay)
  if overlay.rows_gained == 0 { return @add_setbacks(1) }

  @setbacks = 0
  @skips = 0
}

// Notes that the window couldn't be read. The client has already retried, so this counts for more.
pub fn Walk.record_failure(edit self) {
  claim identical(@seen, old @seen) and identical(@coverage, old @coverage)
  claim @requests_left == old @requests_left - 1
  claim terminates

  @requests_left -= 1
  @add_setbacks(patience / 2)
}

fn Walk.add_setbacks(edit self, count: Int) {
  @setbacks += count
  if @setbacks < patience { return }

  @navigator.skip(2.pow(@skips) - 1)
  @skips += 1
}

pub fn Walk.unverified(self) -> List<Gap> {
  // An entry that stays unchanged has been seen, unless it lies in one of these stretches.
  claim every entry: Unchanged {
    if @coverage.pages.all(page => entry.fits(page)) {
      @seen.newest.has(entry.row.id) or result.any(gap => entry.lies_in(gap))
    }
  }

  @coverage.unverified()
}
