// Reads numbered pages of one size, each in turn, from a server that doesn't offer every size. They
// can't overlap, so this verifies nothing.
import ./listing { Window }

pub type Sweep {
  // The size that's asked for, and the one that the server seems to use.
  page_size: Size,
  fixed_size: Size,
  pages_passed: Int = 0,
  is_over: Bool = false,
}

// `fixed_size` is a guess, which stands until the sweep's own pages show the size.
pub fn Sweep.new(page_size: Size, fixed_size: Size) -> Sweep { Sweep { page_size, fixed_size } }

// Returns none when the sweep is over.
pub fn Sweep.next_window(self) -> Window? {
  if @is_over {
    none
  } else {
    Window { offset: @pages_passed * @page_size, limit: @page_size }
  }
}

// Moves on from a page that had this many rows. `total` is the latest size of the list.
pub fn Sweep.advance(edit self, rows: Size, has_new_entries: Bool, total: Size) {
  if rows > @fixed_size or (@pages_passed == 0 and rows > 0) { @fixed_size = rows }
  @pages_passed += 1

  // The total may be out of date, so a full page with new entries is never taken to be the last.
  may_have_more = rows >= @fixed_size and has_new_entries
  @is_over = @pages_passed * @fixed_size >= total and not may_have_more
}

// Passes over this many pages, to get beyond a stretch that can't be read.
pub fn Sweep.skip(edit self, pages: Int) { @pages_passed += pages }
