// Chooses where to read next. All of this is guesswork about positions. A bad guess costs requests,
// or leaves a stretch unverified, but verifying goes by the rows that the pages share and not by
// these guesses.
import ./listing { Window }
import ./paging { Paging }
import ./trail { Overlay }

// The most that an offset or a total can be. A total that leaps can lead a guess past it.
const last_position: Size = 1 << 56

pub type Navigator {
  paging: Paging,
  pub readonly page_size: Size,
  // Where the first unread row stood, when a page last showed that.
  pub readonly place: Int = 0,
  // Where that page ended.
  foothold: Int = 0,
  // The position that the next page should straddle.
  aim: Int = 0,
  // How many pages since then have failed to meet the trail.
  misses: Int = 0,
  // How far the last of them made us back up.
  retreat: Int = 0,
  // How far the list slid for each request, when that was last measured. It's negative if rows
  // moved toward the start.
  slide: Int = 0,
  // How far it's expected to slide before the next request.
  drift: Int = 0,
  // The size of the recent slides, which fades while the list is calm.
  turbulence: Int = 0,
}

pub fn Navigator.new(paging: Paging, page_size: Size) -> Navigator {
  Navigator { paging, page_size }
}

// How many known rows to read again: a twentieth of a page when the list is calm, and up to half.
pub fn Navigator.overlap(self) -> Int {
  min(@page_size.ceil_div(20) + 2 * @turbulence, @page_size / 2)
}

// `total` is the latest size of the list. Past that there's nothing to overlap with.
pub fn Navigator.window(self, total: Size) -> Window {
  position = min(min(@aim, total) + @drift, last_position)
  @paging.window(position, @overlap(), @page_size)
}

// Takes a bearing from a page that was laid over the trail, and ended at this position.
pub fn Navigator.found(edit self, page_end: Int, overlay: Overlay) {
  moved = page_end - overlay.rows_gained + overlay.rows_ahead - @place
  slide = moved / (@misses + 1)

  // The slide may be off by as much as the gain is, so the overlap has to allow for that too.
  @turbulence = min(max(slide.abs() + overlay.possible_overcount, @turbulence * 3 / 4), @page_size)

  // Two slides the same way suggest a batch job, which will move the list again before we ask.
  is_steady = slide.sign() == @slide.sign()
  @drift = if is_steady { slide.sign() * min(slide.abs(), @slide.abs()) } else { 0 }
  @slide = slide
  @place = page_end + overlay.rows_ahead
  @foothold = page_end
  @aim = @place
  @misses = 0
  @retreat = 0
}

// Backs up after a page that didn't meet the trail. `growth` is how much longer the list has become
// since a page last did.
pub fn Navigator.lost(edit self, total: Size, growth: Int) {
  @misses += 1
  @drift = 0
  @turbulence = @page_size
  tried = min(@aim, total)
  if @misses == 2 and growth > @page_size {
    // One step back didn't help, so we may be inside an import, which could take too long to back
    // out of. Look once at where it would have pushed our place, and otherwise go on backing up.
    @drift = @place + growth - tried
  } else if tried > @foothold {
    // We jumped here from known rows, so the trail now ends somewhere between the two.
    @aim = if tried - @foothold > @page_size { (@foothold + tried) / 2 } else { @foothold }
  } else {
    // Each step is twice the last, until one lands on known rows or at the start of the list.
    @retreat = min(max(2 * @retreat, @page_size.ceil_div(2)), max(tried, 0))
    @aim = tried - @retreat
  }
}

// Aims this many pages past the first unread row, to get beyond a stretch that can't be read.
pub fn Navigator.skip(edit self, pages: Int) {
  @aim = @place + pages * @page_size
  @drift = 0
}

// Starts afresh from a page that didn't meet the trail, and ended at this position.
pub fn Navigator.resume(edit self, page_end: Int) {
  self = Navigator {
    paging: @paging,
    page_size: @page_size,
    place: page_end,
    foothold: page_end,
    aim: page_end,
    turbulence: @page_size,
  }
}
