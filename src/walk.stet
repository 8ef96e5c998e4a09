// One pass through the list. It says which window to fetch next, and is told what came back.
import ./coverage { Gap, Unchanged }
import ./listing { Page, Reply, Row, Window }
import ./order { OrderCheck }
import ./overlaps { Overlaps }
import ./paging { Paging }
import ./patience
import ./sightings { Sightings }
import ./size_check { SizeCheck }
import ./sweep { Sweep }

pub type Walk {
  pub readonly seen: Sightings = Sightings.new(),
  // The rows that dropped out of an overlap, by id, unless that id has turned up since.
  pub readonly vanished: Map<Text, Row> = Map(),
  pub readonly order: OrderCheck = OrderCheck.new(),
  pub readonly overlaps: Overlaps,
  size_check: SizeCheck,
  // This takes over from the overlaps, once the pages turn out to come in fixed sizes.
  pub readonly sweep: Sweep? = none,
  page_size: Size,
  total: Size,
  pub readonly requests_left: Int,
}
  claim every row in @overlaps.coverage.placed { @seen.history.has(row) }
  claim every row in @overlaps.trail.rows { @seen.newest.has(row.id) }
  claim every id, _ in @vanished { @seen.newest.has(id) }
  claim if @overlaps.landing is some(page) {
    every row in page.rows { @seen.history.has(row) }
  }

// The most requests that a walk may make: 60 for each page that the list had at first, and 300
// more. A first page that has rows but is short sets the size.
pub spec fn most_requests(window: Window, first: Reply) -> Int {
  is_short = 0 < first.rows.size < window.limit
  60 * first.total.ceil_div(if is_short { first.rows.size } else { max(window.limit, 1) }) + 300
}

// Begins with the reply to the window at offset 0.
pub fn Walk.new(paging: Paging, window: Window, take first: Reply) -> Walk {
  claim result.seen.history == (old first).rows
  claim result.order.replies == [old first]
  claim every page: Page {
    if result.overlaps.rests_on(page) { page.stands_for(window, old first) }
  }

  claim result.requests_left < most_requests(window, old first)
  claim terminates

  // If the server has a lower limit of its own, keep to that, so that its pages don't look short.
  is_capped = 0 < first.rows.size < min(window.limit, first.total)
  page_size = if is_capped { first.rows.size } else { window.limit }

  // A list that grows faster than it's read would never end. This is enough requests to struggle
  // over every half page of the list as it first stood.
  requests_left = (2 * first.total.ceil_div(page_size) + 10) * patience.max_setbacks

  var walk = Walk {
    overlaps: Overlaps.new(paging, page_size),
    size_check: SizeCheck.new(paging, page_size, first.rows.size),
    page_size,
    total: first.total,
    requests_left,
  }

  walk.record(window, first)
  walk
}

// Returns none when the walk is over.
pub fn Walk.next_window(self) -> Window? {
  claim if result is not none { @requests_left > 0 }
  claim terminates

  if @requests_left <= 0 { return none }
  if @sweep is some(sweep) { return sweep.next_window() }
  if @overlaps.is_over() { return none }
  @size_check.probe() else @overlaps.next_window(@total)
}

pub fn Walk.record(edit self, window: Window, take reply: Reply) {
  claim @seen.history == old @seen.history + (old reply).rows
  claim @order.replies == old @order.replies + [old reply]
  claim every page: Page {
    if @overlaps.rests_on(page) {
      (old @overlaps).rests_on(page) or page.stands_for(window, old reply)
    }
  }

  claim if old @sweep is not none or (old @size_check).shows_size_ignored(window, old reply) {
    @sweep is not none
  }

  claim @requests_left == old @requests_left - 1
  claim terminates

  @requests_left -= 1
  @total = reply.total
  @order.add(reply)
  entries_before = @seen.newest.size
  for row in reply.rows {
    @seen.add(row)
    _ = @vanished.swap_remove(row.id)
  }

  if edit @sweep is some(sweep) {
    sweep.record(reply.rows.size, has_new_entries: @seen.newest.size > entries_before, @total)
  } else if @size_check.shows_size_ignored(window, reply) {
    @sweep = Sweep.new(@page_size, server_size: @size_check.first_size)
  } else {
    is_probe = @size_check.probe() is not none
    @size_check.advance(window, reply, @overlaps.trail.rows)
    if is_probe { return }

    // A page that may not start where it should can't show where the list ends.
    var page = reply.into_page(window)
    if @size_check.probe() is not none { page.is_last = false }
    for row in @overlaps.record(window, page, @total) { @vanished[row.id] = row }
  }
}

// Notes that the window couldn't be read.
pub fn Walk.record_failure(edit self) {
  claim identical(@seen, old @seen) and identical(@overlaps.coverage, old @overlaps.coverage)
  claim identical(@order, old @order) and @overlaps.landing == old @overlaps.landing
  claim (@sweep is none) == (old @sweep is none)
  claim @requests_left == old @requests_left - 1
  claim terminates

  @requests_left -= 1
  if edit @sweep is some(sweep) {
    sweep.record_failure(@total)
  } else {
    @size_check.advance_after_failure()
    @overlaps.record_failure()
  }
}

pub fn Walk.unverified(self) -> List<Gap> {
  // An entry that stays unchanged has been seen, unless it lies in one of these stretches.
  claim every entry: Unchanged {
    if @overlaps.coverage.pages.all(page => entry.fits(page)) {
      @seen.newest.has(entry.row.id) or result.any(gap => entry.lies_in(gap))
    }
  }

  claim every gap in result { gap.has_ends_in(@seen.history) }

  // Only overlaps verify anything, and they show nothing unless each row has one fixed place.
  if @sweep is not none or @order.swap is not none or @overlaps.trail.repeated is not none {
    return [Gap { after: none, before: none }]
  }

  @overlaps.coverage.unverified()
}
