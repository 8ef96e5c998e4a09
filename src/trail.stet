// The rows that have been read so far, in the list's order. A new page is laid over them to see
// where it falls.
import ./listing { Page, Row }

pub type Trail {
  pub readonly rows: List<Row> = [],
  // Each row's indexes, in order. There's just one unless the server repeats the row.
  places_of: Map<Row, List<Size>> = Map(),
  reached: Set<Text> = Set(),
  // Where each page that didn't meet the trail was added. The order of the rows across these is a
  // guess.
  breaks: List<Size> = [],
  // The first row that came again, far from where it was first read.
  pub readonly repeated: Row? = none,
}

// What a page showed when it was laid over the trail.
pub data Overlay {
  // How many of the trail's rows come after the page. It's 0 if the page reaches the trail's end.
  rows_ahead: Size,
  // How many of the page's rows come after the last one that the trail had.
  rows_gained: Size,
  // The rows that should have been on the page and weren't.
  vanished: List<Row>,
  // How much too high `rows_gained` may be. It's 0 unless the page has a later copy of the last row
  // that it shares with the trail. Either could be the trail's, and the gain is counted from the
  // earlier. After a trail that ends in c, the page "c d c e" gains 3 rows, or perhaps only 1.
  possible_overcount: Size = 0,
}

pub fn Trail.new() -> Trail { Trail {} }

// How many different entries have ever been on the trail.
pub fn Trail.entries_reached(self) -> Size { @reached.size }

// Whether the page has a known place on the trail. An empty one shows nothing, unless it's the
// whole list.
pub fn Trail.is_met_by(self, page: Page) -> Bool {
  if page.rows.is_empty() { return page.is_first and page.is_last }
  page.joins(row => @places_of.has(row), id => @reached.has(id))
}

// Lays a page over the trail. A page that goes past the rows it matches becomes the trail's new
// end, and so does one that doesn't meet it. `rows_back` is how far before the trail's end the page
// would start if nothing had changed, which only serves to choose among a row's copies.
pub fn Trail.overlay(edit self, page: Page, rows_back: Int) -> Overlay {
  claim every row in @rows { (old @rows).has(row) or page.rows.has(row) }
  claim every row in result.vanished { (old @rows).has(row) }

  matches = @matches(page, expected_start: @rows.size - rows_back)
  last = matches.last()
  gained = page.rows[if last is some(found) { found.on_page + 1 } else { 0 }..]
  is_new_end = not gained.is_empty() or page.is_last
  possible_overcount = if last is some(found)
      and gained.find_last(@rows[found.on_trail]) is some(at) {
    at + 1
  } else {
    0
  }

  start = if page.is_first { 0 } else { matches.first()?.on_trail else @rows.size }
  end = if not is_new_end and last is some(found) { found.on_trail + 1 } else { @rows.size }
  on_page = Set.of(page.rows.map(row => row.id))
  vanished = @rows[start..end].filter(row => not on_page.has(row.id))
  if @repeated is none and last is not none { @repeated = @find_repeat(page, start, on_page) }

  rows_ahead = @rows.size - end
  if is_new_end {
    @replace_from(start, page.rows)
    if matches.is_empty() { @breaks.push(start) }
  }

  Overlay { rows_ahead, rows_gained: gained.size, vanished, possible_overcount }
}

// A row's index on a page, and on the trail.
data Match { on_page: Size, on_trail: Size }

// The page's rows that follow each other on the trail too. A shared row that would lead backward
// is a copy, which says nothing about where the page lies.
fn Trail.matches(self, page: Page, expected_start: Int) -> List<Match> {
  if not @is_met_by(page) { return [] }

  var matches = List<Match>()
  for on_page, row in page.rows {
    places = @places_of.get(row) else continue
    place = if matches.last() is some(previous) {
      places.get(places.partition_point(index => index <= previous.on_trail))
    } else if page.is_first {
      places.first()
    } else {
      // Of a row's places, take the nearest that goes on as the page does.
      next = page.rows.get(on_page + 1)
      places.min_by(index => {
        is_misfit = index + 1 < @rows.size and @rows[index + 1] != next
        (is_misfit, (index - on_page - expected_start).abs())
      })
    }

    if place is some(on_trail) { matches.push(Match { on_page, on_trail }) }
  }

  matches
}

// A row of the page that the trail has before `start`, with an entry in between that isn't on the
// page.
fn Trail.find_repeat(self, page: Page, start: Size, on_page: Set<Text>) -> Row? {
  unbroken_from = @breaks.last_where(index => index <= start) else 0
  places = page.rows.filter_map(row => @places_of.get(row)?.last())
  earliest = try places.filter(index => unbroken_from <= index < start).min()
  if @rows[earliest..start].any(row => not on_page.has(row.id)) { @rows[earliest] } else { none }
}

fn Trail.replace_from(edit self, start: Size, rows: [Row]) {
  for row in @rows.split_off(start) {
    edit places = @places_of[row]
    _ = places.pop()
    if places.is_empty() { _ = @places_of.swap_remove(row) }
  }

  @breaks.retain(index => index <= start)
  for row in rows {
    @places_of.get_or_insert(row, []).push(@rows.size)
    @rows.push(row)
    @reached.add(row.id)
  }
}
