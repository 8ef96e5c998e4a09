// One pass through the list. It says which window to fetch next, and is told what came back.
import ./coverage { Coverage, Gap, Unchanged }
import ./listing { Page, Reply, Row, Window }
import ./navigator { Navigator }
import ./order { OrderCheck }
import ./paging { Paging }
import ./patience { Patience }
import ./sightings { Sightings }
import ./size_check { SizeCheck }
import ./sweep { Sweep }
import ./trail { Trail }

pub type Walk {
  pub readonly seen: Sightings = Sightings.new(),
  // The rows that dropped out of an overlap, by id, unless that id has turned up since.
  pub readonly vanished: Map<Text, Row> = Map(),
  pub readonly coverage: Coverage = Coverage.new(),
  pub readonly order: OrderCheck = OrderCheck.new(),
  pub readonly trail: Trail = Trail.new(),
  navigator: Navigator,
  size_check: SizeCheck,
  // This takes over from the navigator, once the pages turn out to come in fixed sizes.
  pub readonly sweep: Sweep? = none,
  total: Size,
  // The total when a page was last laid over the trail.
  total_at_overlay: Size = 0,
  // How many entries the trail has to reach, for the walk to have gained ground.
  milestone: Int = 0,
  patience: Patience = Patience.new(),
  // The latest page after a skip. It only ends the gap once the walk has gained ground from it.
  pub readonly landing: Page? = none,
  pub readonly requests_left: Int,
}
  claim every row in @coverage.placed { @seen.history.has(row) }
  claim every row in @trail.rows { @seen.newest.has(row.id) }
  claim every id, _ in @vanished { @seen.newest.has(id) }
  claim if @landing is some(page) {
    every row in page.rows { @seen.history.has(row) }
  }

// Whether the page has been placed, or may be later.
pub spec fn Walk.rests_on(self, page: Page) -> Bool {
  @coverage.pages.has(page) or @landing == page
}

// The most requests that a walk may make: 60 for each page that the list had at first, and 300
// more. A first page that has rows but is short sets the size.
pub spec fn most_requests(window: Window, first: Reply) -> Int {
  is_short = 0 < first.rows.size < window.limit
  60 * first.total.ceil_div(if is_short { first.rows.size } else { max(window.limit, 1) }) + 300
}

// Begins with the reply to the window at offset 0.
pub fn Walk.new(paging: Paging, window: Window, take first: Reply) -> Walk {
  claim result.seen.history == (old first).rows
  claim result.order.replies == [old first]
  claim every page: Page {
    if result.rests_on(page) { page.stands_for(window, old first) }
  }

  claim result.requests_left < most_requests(window, old first)
  claim terminates

  // If the server has a lower limit of its own, keep to that, so that its pages don't look short.
  is_capped = 0 < first.rows.size < min(window.limit, first.total)
  page_size = if is_capped { first.rows.size } else { window.limit }

  // A list that grows faster than it's read would never end. This is enough requests to struggle
  // over every half page of the list as it first stood.
  requests_left = (2 * first.total.ceil_div(page_size) + 10) * patience.max_setbacks

  var walk = Walk {
    navigator: Navigator.new(paging, page_size),
    size_check: SizeCheck.new(paging, page_size, first.rows.size),
    total: first.total,
    requests_left,
  }

  walk.record(window, first)
  walk
}

// Returns none when the walk is over.
pub fn Walk.next_window(self) -> Window? {
  claim if result is not none { @requests_left > 0 }
  claim terminates

  if @requests_left <= 0 { return none }
  if @sweep is some(sweep) { return sweep.next_window() }
  if @coverage.has_reached_end or @patience.has_run_out() { return none }
  @size_check.probe() else @navigator.window(@total)
}

pub fn Walk.record(edit self, window: Window, take reply: Reply) {
  claim @seen.history == old @seen.history + (old reply).rows
  claim @order.replies == old @order.replies + [old reply]
  claim every page: Page {
    if @rests_on(page) {
      (old self).rests_on(page) or page.stands_for(window, old reply)
    }
  }

  claim if old @sweep is not none or (old @size_check).shows_size_ignored(window, old reply) {
    @sweep is not none
  }

  claim @requests_left == old @requests_left - 1
  claim terminates

  @requests_left -= 1
  @total = reply.total
  @order.add(reply)
  entries_before = @seen.newest.size
  for row in reply.rows {
    @seen.add(row)
    _ = @vanished.swap_remove(row.id)
  }

  if edit @sweep is some(sweep) {
    sweep.record(reply.rows.size, has_new_entries: @seen.newest.size > entries_before, @total)
  } else if @size_check.shows_size_ignored(window, reply) {
    @sweep = Sweep.new(@navigator.page_size, server_size: @size_check.first_size)
  } else {
    is_probe = @size_check.probe() is not none
    @size_check.advance(window, reply, @trail.rows)
    if is_probe { return }

    // A page that may not start where it should can't show where the list ends.
    var page = reply.into_page(window)
    if @size_check.probe() is not none { page.is_last = false }
    @follow(window, page)
  }
}

// Lays the page over the trail, places it if it gets the walk further, and takes a bearing from it.
fn Walk.follow(edit self, window: Window, take page: Page) {
  proved require every row in page.rows { @seen.history.has(row) }
  claim identical(@seen, old @seen) and identical(@order, old @order)
  claim every other: Page {
    if @rests_on(other) { (old self).rests_on(other) or other == old page }
  }

  claim @requests_left == old @requests_left
  claim terminates

  page_end = window.offset + page.rows.size
  is_met = @trail.is_met_by(page)
  is_skipping = @patience.is_skipping() or @landing is not none
  if not is_met and (page.rows.is_empty() or not is_skipping) {
    @navigator.lost(@total, growth: @total - @total_at_overlay)
    return @add_setback()
  }

  @total_at_overlay = @total
  trail_size = @trail.rows.size
  overlay = @trail.overlay(page, rows_back: @navigator.place - window.offset)
  for row in overlay.vanished { @vanished[row.id] = row }
  if is_met { @navigator.found(page_end, overlay) } else { @navigator.resume(page_end) }
  if overlay.rows_gained == 0 and not page.is_last { return @add_setback() }

  // Ground is a tenth of a page of new entries. A busy stretch never runs out of new versions, and
  // now and then it gets a new entry too.
  reached = @trail.entries_reached()
  has_gained_ground = is_met and reached >= @milestone
  if has_gained_ground { @milestone = reached + @navigator.page_size.ceil_div(10) }
  if has_gained_ground or page.is_last or @coverage.is_joined_by(page) {
    if @landing.take() is some(landing) and is_met { @coverage.place(landing) }
    @coverage.place(page)
  } else {
    @landing = page
  }

  if has_gained_ground or not is_met {
    @patience = Patience.new()
  } else if @trail.rows.size <= trail_size or page_end > @total {
    // Within the list, a longer trail is no setback, as when changed rows have to be read again.
    @add_setback()
  }
}

// Notes that the window couldn't be read.
pub fn Walk.record_failure(edit self) {
  claim identical(@seen, old @seen) and identical(@coverage, old @coverage)
  claim identical(@order, old @order) and @landing == old @landing
  claim (@sweep is none) == (old @sweep is none)
  claim @requests_left == old @requests_left - 1
  claim terminates

  @requests_left -= 1
  if edit @sweep is some(sweep) {
    sweep.record_failure(@total)
  } else {
    @size_check.advance_after_failure()
    if @patience.count_failure() is some(pages) { @navigator.skip(pages) }
  }
}

fn Walk.add_setback(edit self) {
  if @patience.count_setback() is some(pages) { @navigator.skip(pages) }
}

pub fn Walk.unverified(self) -> List<Gap> {
  // An entry that stays unchanged has been seen, unless it lies in one of these stretches.
  claim every entry: Unchanged {
    if @coverage.pages.all(page => entry.fits(page)) {
      @seen.newest.has(entry.row.id) or result.any(gap => entry.lies_in(gap))
    }
  }

  claim every gap in result { gap.has_ends_in(@seen.history) }

  // Only overlaps verify anything, and they show nothing unless each row has one fixed place.
  if @sweep is not none or @order.swap is not none or @trail.repeated is not none {
    return [Gap { after: none, before: none }]
  }

  @coverage.unverified()
}
