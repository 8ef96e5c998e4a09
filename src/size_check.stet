// Finds out whether a server of numbered pages uses the size that's asked for. If it doesn't, its
// pages don't start where they should either. The second page is asked for in a smaller size, so it
// usually shows that all is well. If not, a probe asks for the first page again, a row shorter.
import ./listing { Reply, Row, Window }
import ./paging { Paging }

// The request that comes next.
type Stage =
  | first_page
  | second_page
  | probe
  | second_probe(Size)  // with how many rows the first one had
  | between_probes      // a page after a probe that showed nothing, so that the walk goes on
  | any_other

pub type SizeCheck {
  paging: Paging,
  // The most rows that the walk asks for, and how many the first page had.
  page_size: Size,
  pub readonly first_size: Size,
  stage: Stage = :first_page,
}

pub fn SizeCheck.new(paging: Paging, page_size: Size, first_size: Size) -> SizeCheck {
  SizeCheck { paging, page_size, first_size }
}

// The probe's window, if that's the request to make next.
pub fn SizeCheck.probe(self) -> Window? {
  if @stage is :probe | :second_probe(_) {
    Window { offset: 0, limit: @page_size - 1 }
  } else {
    none
  }
}

pub fn SizeCheck.shows_size_ignored(self, window: Window, reply: Reply) -> Bool {
  if @paging is :offset { return false }
  if @page_size == 1 { return true }  // No smaller page can be asked for.

  // One short probe may be a fluke, but a size that's rounded down is the same each time.
  if @stage is :second_probe(size) and reply.rows.size == size and is_short(window, reply) {
    return true
  }

  // It was asked for less than at first, and sent just as much.
  is_too_long = window.limit < @page_size and reply.rows.size > window.limit
  is_too_long and reply.rows.size >= min(@first_size, reply.total)
}

fn is_short(window: Window, reply: Reply) -> Bool {
  reply.rows.size < min(window.limit, reply.total - window.offset)
}

// Whether the reply has just the rows that were asked for, and overlaps the `known` ones.
fn SizeCheck.shows_size_honored(self, window: Window, reply: Reply, known: [Row]) -> Bool {
  first = reply.rows.first() else return false

  // A page of another size may be just as long as this one should be, if the list ends.
  if reply.rows.size < window.limit {
    return window.offset + reply.rows.size == reply.total and known.get(window.offset) == first
  }

  rows_left = reply.total - window.offset / window.limit * @first_size
  reply.rows.size == window.limit
    and window.limit < min(@first_size, rows_left)
    and known.has(first)
}

// Moves on after a reply. `known` has the rows that were read before it, in the list's order.
pub fn SizeCheck.advance(edit self, window: Window, reply: Reply, known: [Row]) {
  @stage = match @stage {
    :first_page if @paging is :numbered => :second_page
    :second_page if not @shows_size_honored(window, reply, known) => :probe
    :between_probes => :probe
    :probe | :second_probe(_) if reply.rows.is_empty() and reply.total > 0 => :between_probes
    :probe if is_short(window, reply) => :second_probe(reply.rows.size)
    else => :any_other
  }
}

// Moves on after a request that failed.
pub fn SizeCheck.advance_after_failure(edit self) {
  @stage = match @stage {
    :second_page | :between_probes => :probe
    :probe | :second_probe(_) => :between_probes
    :first_page | :any_other => @stage
  }
}
