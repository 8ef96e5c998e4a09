// What a report promises, given the previous list, the finished walk and the lookups that were
// made. `reconcile` claims each of these. None of them is ever run.
import ./coverage { Gap, Unchanged }
import ./listing { ReportRow, Row }
import ./lookups { was_found_closed, was_found_open }
import ./report { Billed, Report, Stretch, has_no_id_twice }
import ./server { Server }
import ./walk { Walk }

// No identifier appears twice, and the changes are just those between the two lists.
pub spec fn has_exact_changes(report: Report, previous: Billed) -> Bool {
  has_no_id_twice(report.addresses)
    and report.changes.have_no_repeats()
    and report.changes.match_rows(previous.by_id, report.addresses)
}

// Whatever was billed last time is either still on the list or reported as removed, and nothing
// else is removed.
pub spec fn accounts_for_billed(report: Report, previous: Billed) -> Bool {
  every row: ReportRow {
    report.changes.removed.has(row)
      == (previous.by_id.get(row.id) == row and not report.lists(row.id))
  }
}

// Nothing is reported as removed until a direct lookup confirms it, and only a lookup's closed row
// takes off an entry that the pages left in no doubt.
pub spec fn removes_only_by_lookup(report: Report, finished: Walk) -> Bool {
  every row in report.changes.removed {
    Server.look_up(id: row.id) returned :gone(_) or was_found_closed(row.id, finished.seen.history)
  }
    and every id: Text {
      if is_beyond_doubt(id, finished) {
        report.lists(id) or was_found_closed(id, finished.seen.history)
      }
    }
}

// A 404 takes no other entry off the list until a later lookup has found an open one. If only the
// id's slash may have caused it, that lookup has to get a slash through, and find an entry that the
// pages showed.
pub spec fn checks_each_denial(report: Report, finished: Walk) -> Bool {
  after Server.look_up(_, id) returned :gone(_) {
    report.lists(id)
      or is_beyond_doubt(id, finished)
      or any Server.look_up(_, _) returned :found(row) { not row.is_closed }
  }
    and after Server.look_up(_, id) returned :gone(404) {
      not id.has('/')
        or report.lists(id)
        or is_beyond_doubt(id, finished)
        or any Server.look_up(_, other) returned :found(row) {
          other.has('/') and finished.seen.newest.has(other) and not row.is_closed
        }
    }
}

// An entry that stays unchanged is on the list, unless it lies in an unverified stretch, a lookup
// denies that it exists, or the server shows it as closed.
pub spec fn misses_nothing_unchanged(report: Report, finished: Walk) -> Bool {
  every entry: Unchanged {
    if finished.overlaps.coverage.pages.all(page => entry.fits(page)) {
      report.addresses.any(row => row.id == entry.row.id)
        or any gap: Gap {
          entry.lies_in(gap)
            and gap.has_ends_in(finished.seen.history)
            and report.unverified.has(Stretch.of(gap))
        }
        or Server.look_up(id: entry.row.id) returned :gone(_)
        or finished.seen.history.any(row => row.id == entry.row.id and row.is_closed)
        or was_found_closed(entry.row.id, finished.seen.history)
    }
  }
}

// Nothing is verified after a swap, a repeated row or a size that's ignored. And whatever the
// server does, the list is never called verified once a lookup has found an open entry that the
// pages left out, just as it was last known.
pub spec fn distrusts_bad_pages(report: Report, previous: Billed, finished: Walk) -> Bool {
  (if has_bad_pages(finished) { report.unverified == [Stretch { after: none, before: none }] })
    and every Server.look_up(_, _) returned answer {
      if answer is :found(row) and not row.is_closed and report.unverified.is_empty() {
        finished.vanished.get(row.id) != row
          and (finished.seen.newest.has(row.id) or previous.by_id.get(row.id) != row.unmarked())
      }
    }
}

// Each entry has the newest version that any page or lookup showed, or a newer one.
pub spec fn has_newest_versions(report: Report, finished: Walk) -> Bool {
  every row in finished.seen.history { is_up_to_date_with(report.addresses, row, finished) }
    and every Server.look_up(_, _) returned answer {
      if answer is :found(row) { is_up_to_date_with(report.addresses, row, finished) }
    }
}

// Each row is one that the server showed as open in this run. Or else it was billed and is
// unconfirmed, and is carried over or is the server's closed row without its mark.
pub spec fn invents_no_row(report: Report, previous: Billed, finished: Walk) -> Bool {
  every row in report.addresses {
    was_shown(row.marked(is_closed: false), finished)
      or (previous.by_id.get(row.id) == row and report.unconfirmed.has(row.id))
      or (previous.by_id.has(row.id)
        and report.unconfirmed.has(row.id)
        and was_shown(row.marked(is_closed: true), finished))
  }
}

// An entry that the pages left closed is only listed if it was billed, and a lookup either didn't
// settle it or found it open. If it wasn't billed, it isn't even looked up.
pub spec fn heeds_closed_on_pages(report: Report, previous: Billed, finished: Walk) -> Bool {
  every row in report.addresses {
    if finished.seen.ends_closed(row.id) {
      previous.by_id.has(row.id) and (report.unconfirmed.has(row.id) or was_found_open(row.id))
    }
  }
    and every Server.look_up(_, id) returned _ {
      previous.by_id.has(id) or not finished.seen.ends_closed(id)
    }
}

// An entry that a lookup gave as closed is only listed as unconfirmed, or with a higher version.
pub spec fn heeds_closed_by_lookup(report: Report) -> Bool {
  every Server.look_up(_, id) returned answer {
    if answer is :found(found) and found.is_closed and not report.unconfirmed.has(id) {
      every row in report.addresses {
        if row.id == id { row.version > found.version }
      }
    }
  }
}

// An entry that dropped out of an overlap only stays if a lookup finds it, or as unconfirmed. Every
// unconfirmed entry does stay.
pub spec fn keeps_doubts_visible(report: Report, finished: Walk) -> Bool {
  every id, _ in finished.vanished {
    not report.lists(id) or was_found_open(id) or report.unconfirmed.has(id)
  } and every id in report.unconfirmed { report.lists(id) }
}

// ## The terms that those use

pub spec fn has_bad_pages(finished: Walk) -> Bool {
  finished.order.swap is not none
    or finished.overlaps.trail.repeated is not none
    or finished.size_check.way() is :sweeping
}

// Whether the list has this row's version or a newer one, or else the entry has since gone.
pub spec fn is_up_to_date_with(list: [ReportRow], sent: Row, finished: Walk) -> Bool {
  list.any(row => row.id == sent.id and row.version >= sent.version)
    or (not list.any(row => row.id == sent.id)
      and (Server.look_up(id: sent.id) returned :gone(_)
        or was_closed_since(sent.id, sent.version, finished.seen.history)))
}

// Whether one of the rows in `shown`, or a lookup, gave the entry as closed at this version or
// later.
spec fn was_closed_since(id: Str, version: Int, shown: [Row]) -> Bool {
  any row: Row {
    row.id == id
      and row.is_closed
      and row.version >= version
      and (shown.has(row) or Server.look_up returned :found(row))
  }
}

// Whether a page or a lookup showed this very row.
pub spec fn was_shown(row: Row, finished: Walk) -> Bool {
  finished.seen.history.has(row) or Server.look_up returned :found(row)
}

// Whether the pages showed the entry as open, and it didn't drop out of an overlap.
spec fn is_beyond_doubt(id: Str, finished: Walk) -> Bool {
  finished.seen.newest.has(id)
    and not finished.seen.ends_closed(id)
    and not finished.vanished.has(id)
}
