// Decides when to stop trying to read a stretch of the list, and how far to skip to get past it.

// After this many setbacks, the reader accepts a gap and moves on.
pub const max_setbacks = 30

// It then looks further and further ahead for a page to resume from, this many times.
const max_skips = 6

// A reader starts a new one whenever it gets somewhere.
pub type Patience { setbacks: Int = 0, skips: Int = 0 }

pub fn Patience.new() -> Patience { Patience {} }

pub fn Patience.is_skipping(self) -> Bool { @skips > 0 }

pub fn Patience.has_run_out(self) -> Bool { @skips > max_skips }

// Counts a page that got the reader no further. Returns how many pages to skip, if it's time to.
pub fn Patience.count_setback(edit self) -> Int? { @count(1) }

// The same for a page that couldn't be read. The client has already retried, so it counts for more.
pub fn Patience.count_failure(edit self) -> Int? { @count(max_setbacks / 2) }

fn Patience.count(edit self, setbacks: Int) -> Int? {
  @setbacks += setbacks
  if @setbacks < max_setbacks { return none }

  pages = 2.pow(@skips) - 1
  @skips += 1
  pages
}

test "the second failure starts the skips, which grow until patience runs out" {
  var patience = Patience.new()
  expect patience.count_failure() is none and not patience.is_skipping()
  for pages in [0, 1, 3, 7, 15, 31, 63] {
    expect not patience.has_run_out()
    expect patience.count_failure() == pages and patience.is_skipping()
  }

  expect patience.has_run_out()
}
