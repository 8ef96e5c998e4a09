// What the server's listing is made of.
import json { Json }

// One version of an entry. The server raises the version whenever a clerk changes the entry.
// Closing it may not, but that makes a different row too. So a row that's seen twice has either
// kept its place among the other unchanged entries, or is a copy that the server lists elsewhere.
pub data Row { id: Text, version: Int, address: Text, is_closed: Bool = false }

// Only a described server marks rows as closed.
pub Row is Json { skip is_closed }

// A row as a report has it, with no closed mark.
pub data ReportRow { id: Text, version: Int, address: Text }

pub fn Row.unmarked(self) -> ReportRow {
  ReportRow { id: @id, version: @version, address: @address }
}

// The server's row that this one stands for, if that was open or if it was closed.
pub spec fn ReportRow.marked(self, is_closed: Bool) -> Row {
  Row { id: @id, version: @version, address: @address, is_closed }
}

// Consecutive rows of the list, as it stood at one moment.
pub data Page {
  rows: List<Row>,
  is_first: Bool,  // nothing came before these rows
  is_last: Bool,   // nothing came after them
}

// Whether the page overlaps a part of the list that's been read, given that part's rows and ids. A
// lone shared row with new entries ahead of it may just be a copy from further on.
pub fn Page.joins(self, has_row: fn(Row) -> Bool, has_id: fn(Str) -> Bool) -> Bool {
  if @is_first { return true }
  at = @rows.find_where(has_row) else return false
  @rows[..at].all(row => has_id(row.id)) or @rows.any(row => row != @rows[at] and has_row(row))
}

// The rows to ask the server for. The first row of the list has the offset 0.
pub data Window { offset: Size, limit: Size }

// The server's answer for a window. `total` is the size of the whole list.
pub data Reply { rows: List<Row>, total: Size }
pub Reply is Json

// Whether the reply is a true answer for the window, when this is the whole list. It may have too
// few rows, or a total that's out of date, but not both.
pub spec fn Reply.is_cut_from(self, list: [Row], window: Window) -> Bool {
  rest = list[min(window.offset, list.size)..]
  @rows.size <= rest.size
    and @rows == rest[..@rows.size]
    and (@total == list.size or @rows.size >= min(window.limit, rest.size))
}

// Whether the page has the reply's rows, and is only at an end of the list if the reply was.
pub spec fn Page.stands_for(self, window: Window, reply: Reply) -> Bool {
  @rows == reply.rows and (if @is_first { window.offset == 0 }) and every list: [Row] {
    if @is_last and reply.is_cut_from(list, window) { window.offset + @rows.size >= list.size }
  }
}

// A short page alone doesn't show the end of the list, since a server may send fewer rows than it's
// asked for. Nor does the total alone, which may have been counted a moment earlier.
pub fn Reply.into_page(take self, window: Window) -> Page {
  claim result.stands_for(window, old self)

  is_last = @rows.size < window.limit and window.offset + @rows.size == @total
  Page { rows: take @rows, is_first: window.offset == 0, is_last }
}

// For a reply that may not start where it was asked to, and so can't show where the list ends.
pub fn Reply.into_open_ended_page(take self, window: Window) -> Page {
  claim result.stands_for(window, old self)

  Page { rows: take @rows, is_first: window.offset == 0, is_last: false }
}
