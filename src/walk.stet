// One pass through the list. It says which window to fetch next, and is told what came back.
//
// There are three ways of reading, each in its own module: by overlaps, by probes of the page size,
// and by a sweep. The size check says whose turn it is, and this module keeps what they all saw.
import ./coverage { Gap, Unchanged }
import ./distrust
import ./listing { Page, Reply, Row, Window }
import ./order { OrderCheck }
import ./overlaps { Overlaps }
import ./paging { Paging }
import ./patience
import ./sightings { Sightings }
import ./size_check { SizeCheck }
import ./sweep { Sweep }

pub type Walk {
  pub readonly seen: Sightings = Sightings.new(),
  // The rows that dropped out of an overlap, by id, unless that id has turned up since.
  pub readonly vanished: Map<Text, Row> = Map(),
  pub readonly order: OrderCheck = OrderCheck.new(),
  pub readonly overlaps: Overlaps,
  pub readonly size_check: SizeCheck,
  sweep: Sweep,
  total: Size,
  pub readonly requests_left: Int,
}
  claim every row: Row {
    if @overlaps.rests_on_row(row) { @seen.history.has(row) }
  }
  claim every row in @overlaps.trail.rows { @seen.newest.has(row.id) }
  claim every id, _ in @vanished { @seen.newest.has(id) }

// The most requests that a walk may make: 60 for each page that the list had at first, and 300
// more. A first page that has rows but is short sets the size.
pub spec fn most_requests(window: Window, first: Reply) -> Int {
  is_short = 0 < first.rows.size < window.limit
  60 * first.total.ceil_div(if is_short { first.rows.size } else { max(window.limit, 1) }) + 300
}

// Begins with the reply to the window at offset 0.
pub fn Walk.new(paging: Paging, window: Window, take first: Reply) -> Walk {
  claim result.seen.history == (old first).rows
  claim result.order.replies == [old first]
  claim every page: Page {
    if result.overlaps.rests_on(page) { page.stands_for(window, old first) }
  }

  claim result.requests_left < most_requests(window, old first)
  claim terminates

  // If the server has a lower limit of its own, keep to that, so that its pages don't look short.
  is_capped = 0 < first.rows.size < min(window.limit, first.total)
  page_size = if is_capped { first.rows.size } else { window.limit }

  // A list that grows faster than it's read would never end. This is enough requests to struggle
  // over every half page of the list as it first stood.
  requests_left = (2 * first.total.ceil_div(page_size) + 10) * patience.max_setbacks

  var walk = Walk {
    overlaps: Overlaps.new(paging, page_size),
    size_check: SizeCheck.new(paging, page_size, first.rows.size),
    sweep: Sweep.new(asked_size: page_size, server_size: first.rows.size),
    total: first.total,
    requests_left,
  }

  walk.record(window, first)
  walk
}

// Returns none when the walk is over.
pub fn Walk.next_window(self) -> Window? {
  claim if result is not none { @requests_left > 0 }
  claim terminates

  if @requests_left <= 0 { return none }
  match @size_check.way() {
    :overlapping | :probing if @overlaps.is_over() => none
    :overlapping => @overlaps.next_window(@total)
    :probing => @size_check.probe_window()
    :sweeping => @sweep.next_window()
  }
}

pub fn Walk.record(edit self, window: Window, take reply: Reply) {
  claim @seen.history == old @seen.history + (old reply).rows
  claim @order.replies == old @order.replies + [old reply]
  claim every page: Page {
    if @overlaps.rests_on(page) {
      (old @overlaps).rests_on(page) or page.stands_for(window, old reply)
    }
  }

  claim if (old @size_check).way() is :sweeping
      or (old @size_check).shows_size_ignored(window, old reply) {
    @size_check.way() is :sweeping
  }

  claim @requests_left == old @requests_left - 1
  claim terminates

  @requests_left -= 1
  @total = reply.total
  @order.add(reply)
  entries_before = @seen.newest.size
  for row in reply.rows {
    @seen.add(row)
    _ = @vanished.swap_remove(row.id)
  }

  has_new_entries = @seen.newest.size > entries_before
  match @size_check.way() {
    :overlapping => @record_overlapping(window, reply)
    :probing => @size_check.record(window, reply, @overlaps.trail.rows)
    :sweeping => @sweep.record(reply.rows.size, has_new_entries, @total)
  }
}

// The reply was meant to overlap. How far it's trusted depends on what it shows of the page size.
fn Walk.record_overlapping(edit self, window: Window, take reply: Reply) {
  proved require every row in reply.rows { @seen.history.has(row) }

  @size_check.record(window, reply, @overlaps.trail.rows)
  page = match @size_check.way() {
    :overlapping => reply.into_page(window)
    :probing => reply.into_open_ended_page(window)
    :sweeping => return
  }

  for row in @overlaps.record(window, page, @total) { @vanished[row.id] = row }
}

// Notes that the window couldn't be read.
pub fn Walk.record_failure(edit self) {
  claim identical(@seen, old @seen) and identical(@overlaps.coverage, old @overlaps.coverage)
  claim identical(@order, old @order) and @overlaps.landing == old @overlaps.landing
  claim (@size_check.way() is :sweeping) == ((old @size_check).way() is :sweeping)
  claim @requests_left == old @requests_left - 1
  claim terminates

  @requests_left -= 1
  match @size_check.way() {
    // A probe is only a detour, so its failure counts against the overlaps.
    :overlapping | :probing => {
      @size_check.record_failure()
      @overlaps.record_failure()
    }
    :sweeping => @sweep.record_failure(@total)
  }
}

pub fn Walk.unverified(self) -> List<Gap> {
  // An entry that stays unchanged has been seen, unless it lies in one of these stretches.
  claim every entry: Unchanged {
    if @overlaps.coverage.pages.all(page => entry.fits(page)) {
      @seen.newest.has(entry.row.id) or result.any(gap => entry.lies_in(gap))
    }
  }

  claim every gap in result { gap.has_ends_in(@seen.history) }

  distrust.unverified(@overlaps.coverage.unverified(), @reasons_for_distrust())
}

pub fn Walk.reasons_for_distrust(self) -> List<distrust.Reason> {
  var reasons = List<distrust.Reason>()

  // A copy can show as a swap too, so only one of the two is given.
  if @order.swap is some(swap) {
    reasons.push(:swapped(swap))
  } else if @overlaps.trail.repeated is some(row) {
    reasons.push(:repeated(row))
  }

  if @size_check.way() is :sweeping { reasons.push(:size_ignored) }
  reasons
}
