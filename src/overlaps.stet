// Reads the list by pages that overlap, which is the only way that verifies anything. The navigator
// aims each page, the trail shows where it fell, and the coverage keeps what it verified.
import ./coverage { Coverage }
import ./listing { Page, Row, Window }
import ./navigator { Navigator }
import ./paging { Paging }
import ./patience { Patience }
import ./trail { Overlay, Trail }

pub type Overlaps {
  navigator: Navigator,
  pub readonly trail: Trail = Trail.new(),
  pub readonly coverage: Coverage = Coverage.new(),
  patience: Patience = Patience.new(),
  // The total when a page was last laid over the trail.
  total_at_overlay: Size = 0,
  // How many entries the trail has to reach, for the reader to have gained ground.
  milestone: Int = 0,
  // The latest page after a skip. It's held back from the coverage until the reader gets somewhere
  // from it, so that a long troubled stretch is reported as one gap and not as many.
  pub readonly landing: Page? = none,
}

// Whether the page has been placed, or may be later.
pub spec fn Overlaps.rests_on(self, page: Page) -> Bool {
  @coverage.pages.has(page) or @landing == page
}

// Whether the row has been placed, or may be later.
pub spec fn Overlaps.rests_on_row(self, row: Row) -> Bool {
  @coverage.placed.has(row) or (@landing is some(page) and page.rows.has(row))
}

pub fn Overlaps.new(paging: Paging, page_size: Size) -> Overlaps {
  Overlaps { navigator: Navigator.new(paging, page_size) }
}

pub fn Overlaps.is_over(self) -> Bool { @coverage.has_reached_end or @patience.has_run_out() }

// `total` is the latest size of the list, here and below.
pub fn Overlaps.next_window(self, total: Size) -> Window { @navigator.window(total) }

// Moves on from the page that came for this window. Returns the rows that dropped out of its
// overlap.
pub fn Overlaps.record(edit self, window: Window, take page: Page, total: Size) -> List<Row> {
  // Nothing is added but this page and its rows.
  claim every other: Page {
    if @rests_on(other) { (old self).rests_on(other) or other == old page }
  }

  claim every row: Row {
    if @rests_on_row(row) { (old self).rests_on_row(row) or (old page).rows.has(row) }
  }

  claim every row in @trail.rows { (old @trail.rows).has(row) or (old page).rows.has(row) }
  claim every row in result { (old @trail.rows).has(row) }
  claim terminates

  if @trail.is_met_by(page) { return @follow(window, page, total) }

  // Backing up after a skip would only lead into the trouble that was skipped.
  is_skipping = @patience.is_skipping() or @landing is not none
  if is_skipping and not page.rows.is_empty() {
    @land_on(window, page, total)
  } else {
    @navigator.lost(total, growth: total - @total_at_overlay)
    @count_setback()
  }

  []
}

// Moves on from a page that couldn't be read.
pub fn Overlaps.record_failure(edit self) {
  if @patience.count_failure() is some(pages) { @navigator.skip(pages) }
}

// Lays a page over the trail where it meets it, and takes a bearing from it. Returns the rows that
// dropped out.
fn Overlaps.follow(edit self, window: Window, take page: Page, total: Size) -> List<Row> {
  trail_size = @trail.rows.size
  overlay = @lay(window, page, total)
  page_end = window.offset + page.rows.size
  @navigator.found(page_end, overlay)

  if overlay.rows_gained == 0 and not page.is_last {
    // The page lies within what's been read. Placing it would move the start of a later gap back.
    @count_setback()
  } else if @trail.entries_reached() >= @milestone {
    @gain_ground(page)
  } else {
    @place_or_hold_back(page)

    // A longer trail is no setback, as when changed rows have to be read again. Past the total it
    // is, or a server that kept sending the same entries could lengthen the trail forever.
    if @trail.rows.size <= trail_size or page_end > total { @count_setback() }
  }

  overlay.vanished
}

// Resumes after a skip, from a page that doesn't meet the trail.
fn Overlaps.land_on(edit self, window: Window, take page: Page, total: Size) {
  _ = @lay(window, page, total)
  @navigator.resume(window.offset + page.rows.size)
  @patience = Patience.new()

  // An earlier landing led nowhere, so it becomes part of the gap.
  @landing = none
  @place_or_hold_back(page)
}

fn Overlaps.lay(edit self, window: Window, page: Page, total: Size) -> Overlay {
  @total_at_overlay = total
  @trail.overlay(page, rows_back: @navigator.place - window.offset)
}

// Places a page that has brought the trail to its milestone, and sets the next one a tenth of a
// page of new entries further on. Anything less wouldn't do, as a busy stretch never runs out of
// new versions, and now and then it gets a new entry too.
fn Overlaps.gain_ground(edit self, page: Page) {
  @milestone = @trail.entries_reached() + @navigator.page_size.ceil_div(10)
  @patience = Patience.new()
  @place(page)
}

// A page that gains no ground is only placed if it opens no gap, or if nothing will follow it.
fn Overlaps.place_or_hold_back(edit self, take page: Page) {
  if page.is_last or @coverage.is_joined_by(page) { @place(page) } else { @landing = page }
}

// Places the page, after any landing that led to it.
fn Overlaps.place(edit self, page: Page) {
  if @landing.take() is some(landing) { @coverage.place(landing) }
  @coverage.place(page)
}

fn Overlaps.count_setback(edit self) {
  if @patience.count_setback() is some(pages) { @navigator.skip(pages) }
}
