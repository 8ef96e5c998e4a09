// Reads numbered pages of one size, each in turn, from a server that doesn't offer every size. They
// can't overlap, so this verifies nothing.
import ./listing { Window }
import ./patience { Patience }

pub type Sweep {
  asked_size: Size,
  // The size that the server seems to use instead. It's a guess until the sweep's pages show it.
  server_size: Size,
  pages_passed: Int = 0,
  has_reached_end: Bool = false,
  patience: Patience = Patience.new(),
}

pub fn Sweep.new(asked_size: Size, server_size: Size) -> Sweep { Sweep { asked_size, server_size } }

// Returns none when the sweep is over.
pub fn Sweep.next_window(self) -> Window? {
  if @has_reached_end or @patience.has_run_out() { return none }
  Window { offset: @pages_passed * @asked_size, limit: @asked_size }
}

// Moves on from a page that had this many rows. `total` is the latest size of the list.
pub fn Sweep.record(edit self, rows: Size, has_new_entries: Bool, total: Size) {
  @pass_page(rows, has_new_entries, total)
  if rows > 0 {
    @patience = Patience.new()
  } else if @patience.count_setback() is some(pages) {
    @pages_passed += pages
  }
}

// Moves on from a page that couldn't be read.
pub fn Sweep.record_failure(edit self, total: Size) {
  @pass_page(rows: 0, has_new_entries: false, total)
  if @patience.count_failure() is some(pages) { @pages_passed += pages }
}

fn Sweep.pass_page(edit self, rows: Size, has_new_entries: Bool, total: Size) {
  if rows > @server_size or (@pages_passed == 0 and rows > 0) { @server_size = rows }
  @pages_passed += 1

  // The total may be out of date, so a full page with new entries is never taken to be the last.
  may_have_more = rows >= @server_size and has_new_entries
  @has_reached_end = @pages_passed * @server_size >= total and not may_have_more
}
