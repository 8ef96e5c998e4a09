// Decides which stretches the overlaps verify, unless distrust.stet has a reason to overrule them.
// It relies on no position and on no knowledge of how the server sorts, so no mistake in choosing
// which pages to ask for can make it wrong.
//
// A row is placed once every unchanged entry before it is accounted for. A page that shares a row
// with the placed ones continues them with nothing in between, so all of its rows are placed too.
// That fails if the row is a copy, so `Page.joins` asks for a little more.
import ./listing { Page, Reply, Row, Window }

// An unverified stretch, which lies between two rows that were read. With no `after` it begins at
// the start of the list, and with no `before` it runs to the end.
pub data Gap { after: Row?, before: Row? }

// An entry that stays unchanged throughout the run, and the rows that the server sorts before it.
// Every other row sorts after it.
pub spec data Unchanged { row: Row, earlier: Set<Row> }

// Whether the entry is in the list, with just its earlier rows before it. Anything else may have
// been added, closed or renamed.
pub spec fn Unchanged.has_place_in(self, list: [Row]) -> Bool {
  any at in 0..list.size {
    list[at] == @row and every i in 0..list.size { @earlier.has(list[i]) == (i < at) }
  }
}

// All that's assumed of the server: the reply was cut from a list in which the entry had its place.
pub spec fn Unchanged.was_in_place(self, window: Window, reply: Reply) -> Bool {
  any list: [Row] { reply.is_cut_from(list, window) and @has_place_in(list) }
}

// That isn't too much to ask: a server that simply skips `offset` rows and takes `limit` meets it.
pub proof fn plain_server_will_do(entry: Unchanged, list: [Row], window: Window, reply: Reply) {
  require entry.has_place_in(list) and reply.total == list.size
  require reply.rows == list[min(window.offset, list.size)..].first_items(window.limit)
  claim entry.was_in_place(window, reply)
}

// A page leaves out an unchanged entry only by lying wholly before it, and so not at the end of
// the list, or wholly after it, and so not at the start.
pub spec fn Unchanged.fits(self, page: Page) -> Bool {
  page.rows.has(@row)
    or (not page.is_last and every row in page.rows { @earlier.has(row) })
    or (not page.is_first and every row in page.rows { not @earlier.has(row) })
}

// That holds of any run of rows from a sorted list that has the entry, whatever else has
// been added, closed or renamed.
pub proof fn any_slice_fits(
  entry: Unchanged,
  list: [Row],
  at: Int,
  page: Page,
  start: Int,
  end: Int,
) {
  require 0 <= at < list.size and list[at] == entry.row
  require every i in 0..list.size { entry.earlier.has(list[i]) == (i < at) }
  require 0 <= start <= end <= list.size and page.rows == list[start..end]
  require if page.is_first { start == 0 }
  require if page.is_last { end == list.size }
  claim entry.fits(page)
}

// So it holds of the page that's made from any such reply.
pub proof fn any_reply_fits(entry: Unchanged, window: Window, reply: Reply, page: Page) {
  require entry.was_in_place(window, reply) and page.stands_for(window, reply)
  claim entry.fits(page)
}

pub spec fn Unchanged.lies_in(self, gap: Gap) -> Bool {
  (if gap.after is some(row) { @earlier.has(row) })
    and (if gap.before is some(row) { not @earlier.has(row) })
}

pub spec fn Gap.has_ends_in(self, rows: [Row]) -> Bool {
  (if @after is some(row) { rows.has(row) }) and (if @before is some(row) { rows.has(row) })
}

pub type Coverage {
  pub readonly placed: Set<Row> = Set(),
  placed_ids: Set<Text> = Set(),
  pub readonly has_reached_end: Bool = false,
  gaps: List<Gap> = [],
  latest: Row? = none,
  pub readonly pages: ProofOnly<List<Page>> = proof_only([]),
}
  claim every id: Text {
    @placed_ids.has(id) == any row in @placed { row.id == id }
  }
  claim if @latest is some(row) { @placed.has(row) }
  claim every gap in @gaps { gap.has_ends_in(@placed.keys()) }

  // An unchanged entry has been placed, or lies in a gap, or is still to come.
  claim every entry: Unchanged {
    if @pages.all(page => entry.fits(page)) {
      @placed.has(entry.row)
        or @gaps.any(gap => entry.lies_in(gap))
        or (not @has_reached_end and every row in @placed { entry.earlier.has(row) })
    }
  }

pub fn Coverage.new() -> Coverage { Coverage {} }

spec fn shares_two_rows(page: Page, placed: Set<Row>) -> Bool {
  any a in page.rows {
    any b in page.rows { a != b and placed.has(a) and placed.has(b) }
  }
}

// Whether the page has a placed row with no new entry ahead of it.
spec fn leads_with_shared_row(page: Page, placed: Set<Row>) -> Bool {
  any at in 0..page.rows.size {
    placed.has(page.rows[at]) and every i in 0..at {
      any row in placed { row.id == page.rows[i].id }
    }
  }
}

// Whether the page continues what has been placed, with no room for an entry to slip past.
pub fn Coverage.is_joined_by(self, page: Page) -> Bool {
  claim result
    == (page.is_first or shares_two_rows(page, @placed) or leads_with_shared_row(page, @placed))

  page.joins(row => @placed.has(row), id => @placed_ids.has(id))
}

// Places the page's rows. If it isn't joined to the earlier ones, that leaves a gap before it.
pub fn Coverage.place(edit self, page: Page) {
  claim @pages == old @pages + [page]
  claim every row: Row {
    @placed.has(row) == ((old @placed).has(row) or page.rows.has(row))
  }

  claim (@gaps == old @gaps) == (old self).is_joined_by(page)

  if not @is_joined_by(page) {
    @gaps.push(Gap { after: @latest, before: page.rows.first() })
  }

  @placed.extend(page.rows)
  @placed_ids.extend(page.rows.map(row => row.id))
  if page.rows.last() is some(row) { @latest = row }
  if page.is_last { @has_reached_end = true }
  @pages = proof_only(@pages + [page])
}

// The stretches that aren't verified, including any part of the list that wasn't reached.
pub fn Coverage.unverified(self) -> List<Gap> {
  // An entry that stays unchanged is never missed outside these stretches.
  claim every entry: Unchanged {
    if @pages.all(page => entry.fits(page)) {
      @placed.has(entry.row) or result.any(gap => entry.lies_in(gap))
    }
  }

  claim every gap in result { gap.has_ends_in(@placed.keys()) }
  claim if @has_reached_end { result == @gaps }

  if @has_reached_end { @gaps } else { @gaps + [Gap { after: @latest, before: none }] }
}
