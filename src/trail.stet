// The rows that have been read so far, in the list's order. A new page is laid over them to see
// where it falls.
import ./listing { Page, Row }

pub type Trail {
  pub readonly rows: List<Row> = [],
  index_of: Map<Row, Size> = Map(),
  reached: Set<Text> = Set(),
}

// What a page showed when it was laid over the trail.
pub data Overlay {
  // How many of the trail's rows come after the page. It's 0 if the page reaches the trail's end.
  rows_ahead: Size,
  // How many of the page's rows come after the last one that the trail had.
  rows_gained: Size,
  // The rows that should have been on the page and weren't.
  vanished: List<Row>,
}

pub fn Trail.new() -> Trail { Trail {} }

// How many different entries have ever been on the trail.
pub fn Trail.entries_reached(self) -> Size { @reached.size }

// Whether the page has a known place on the trail. An empty one shows nothing, unless it's the
// whole list.
pub fn Trail.is_met_by(self, page: Page) -> Bool {
  if page.rows.is_empty() { return page.is_first and page.is_last }
  page.is_first or page.rows.any(row => @index_of.has(row))
}

// Lays a page over the trail. A page that goes past the rows it shares becomes the trail's new end,
// and so does one that shares none.
pub fn Trail.overlay(edit self, page: Page) -> Overlay {
  claim every row in @rows { (old @rows).has(row) or page.rows.has(row) }
  claim every row in result.vanished { (old @rows).has(row) }

  shared = page.rows.filter_map(row => @index_of.get(row))
  last_shared = page.rows.find_last_where(row => @index_of.has(row))
  rows_gained = if last_shared is some(at) { page.rows.size - 1 - at } else { page.rows.size }
  is_new_end = rows_gained > 0 or page.is_last

  start = if page.is_first { 0 } else { shared.min() else @rows.size }
  end = if not is_new_end and shared.max() is some(index) { index + 1 } else { @rows.size }
  on_page = Set.of(page.rows.map(row => row.id))
  vanished = @rows[start..end].filter(row => not on_page.has(row.id))

  rows_ahead = @rows.size - end
  if is_new_end { @replace_from(start, page.rows) }
  Overlay { rows_ahead, rows_gained, vanished }
}

fn Trail.replace_from(edit self, start: Size, rows: [Row]) {
  for row in @rows.split_off(start) { _ = @index_of.swap_remove(row) }
  for row in rows {
    @index_of[row] = @rows.size
    @rows.push(row)
    @reached.add(row.id)
  }
}
