// Finds out whether a server of numbered pages uses the size that's asked for. If it doesn't, its
// pages don't start where they should either. The second page is asked for in a smaller size, so it
// usually shows that all is well. If not, a probe asks for the first page again, a row shorter.
import ./listing { Reply, Row, Window }
import ./paging { Paging }

// How the walk reads next.
pub type Way =
  | overlapping  // nothing shows that the size is ignored
  | probing      // it may be, so the first page is asked for again
  | sweeping     // it is, so the pages are read in turn

// The request that comes next.
type Stage =
  | first_page
  | second_page
  | probe
  | second_probe(Size)  // with how many rows the first one had
  | between_probes      // a page after a probe that showed nothing, so that the walk goes on
  | any_other
  | swept_page  // there's no way back from this one

pub type SizeCheck {
  paging: Paging,
  // The most rows that the walk asks for, and how many the first page had.
  page_size: Size,
  first_size: Size,
  stage: Stage = :first_page,
}

pub fn SizeCheck.new(paging: Paging, page_size: Size, first_size: Size) -> SizeCheck {
  SizeCheck { paging, page_size, first_size }
}

pub fn SizeCheck.way(self) -> Way {
  match @stage {
    :first_page | :second_page | :between_probes | :any_other => :overlapping
    :probe | :second_probe(_) => :probing
    :swept_page => :sweeping
  }
}

pub fn SizeCheck.probe_window(self) -> Window { Window { offset: 0, limit: @page_size - 1 } }

pub fn SizeCheck.shows_size_ignored(self, window: Window, reply: Reply) -> Bool {
  if @paging is :offset { return false }
  if @page_size == 1 { return true }  // No smaller page can be asked for.

  // One short probe may be a fluke, but a size that's rounded down is the same each time.
  if @stage is :second_probe(size) and reply.rows.size == size and is_short(window, reply) {
    return true
  }

  // It was asked for less than at first, and sent just as much.
  is_too_long = window.limit < @page_size and reply.rows.size > window.limit
  is_too_long and reply.rows.size >= min(@first_size, reply.total)
}

fn is_short(window: Window, reply: Reply) -> Bool {
  reply.rows.size < min(window.limit, reply.total - window.offset)
}

// Whether the reply has just the rows that were asked for, and overlaps the `known` ones.
fn SizeCheck.shows_size_honored(self, window: Window, reply: Reply, known: [Row]) -> Bool {
  first = reply.rows.first() else return false

  // A page of another size may be just as long as this one should be, if the list ends.
  if reply.rows.size < window.limit {
    return window.offset + reply.rows.size == reply.total and known.get(window.offset) == first
  }

  // A server that kept to the first page's size would have this many rows from this page on. If
  // they're no more than was asked for, it could have sent a page of this very length too.
  rows_left = reply.total - window.offset / window.limit * @first_size
  reply.rows.size == window.limit
    and window.limit < min(@first_size, rows_left)
    and known.has(first)
}

// Moves on after a reply. `known` has the rows that were read before it, in the list's order.
pub fn SizeCheck.record(edit self, window: Window, reply: Reply, known: [Row]) {
  @stage = match @stage {
    :swept_page => :swept_page
    _ if @shows_size_ignored(window, reply) => :swept_page
    :first_page if @paging is :numbered => :second_page
    :second_page if not @shows_size_honored(window, reply, known) => :probe
    :between_probes => :probe
    :probe | :second_probe(_) if reply.rows.is_empty() and reply.total > 0 => :between_probes
    :probe if is_short(window, reply) => :second_probe(reply.rows.size)
    else => :any_other
  }
}

// Moves on after a request that failed.
pub fn SizeCheck.record_failure(edit self) {
  @stage = match @stage {
    :second_page | :between_probes => :probe
    :probe | :second_probe(_) => :between_probes
    :first_page | :any_other | :swept_page => @stage
  }
}
