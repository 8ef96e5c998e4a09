// Finds out whether a server of numbered pages ignores the size that's asked for. The second page
// is asked for in a smaller size, so it usually shows that. But it may fail, or be short because
// the list ends. Then one more request, the probe, asks for the first page again, a row shorter.
import ./listing { Reply, Window }
import ./paging { Paging }

// The request that comes next.
type Stage = first_page | second_page | probe | any_other

pub type SizeCheck {
  paging: Paging,
  // The most rows that the walk asks for, and how many the first page had.
  page_size: Size,
  first_size: Size,
  stage: Stage = :first_page,
}

pub fn SizeCheck.new(paging: Paging, page_size: Size, first_size: Size) -> SizeCheck {
  SizeCheck { paging, page_size, first_size }
}

// The probe's window, if that's the request to make next.
pub fn SizeCheck.probe(self) -> Window? {
  if @stage is :probe { Window { offset: 0, limit: @page_size - 1 } } else { none }
}

pub fn SizeCheck.shows_size_ignored(self, window: Window, reply: Reply) -> Bool {
  if @paging is :offset { return false }
  if @page_size == 1 { return true }  // No smaller page can be asked for.

  // It was asked for less than at first, and sent just as much.
  is_too_long = window.limit < @page_size and reply.rows.size > window.limit
  is_too_long and reply.rows.size >= min(@first_size, reply.total)
}

// Whether the reply has just the rows that were asked for, where a fixed page would have had more.
pub fn SizeCheck.shows_size_honored(self, window: Window, reply: Reply) -> Bool {
  rows_left = reply.total - window.offset / window.limit * @first_size
  reply.rows.size == window.limit and window.limit < min(@first_size, rows_left)
}

// Moves on after a request, whether or not it was answered.
pub fn SizeCheck.advance(edit self, is_size_honored: Bool) {
  @stage = match @stage {
    :first_page => :second_page
    :second_page if @paging is :numbered and not is_size_honored => :probe
    :second_page | :probe | :any_other => :any_other
  }
}
