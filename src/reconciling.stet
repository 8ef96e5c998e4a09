// Turns a finished walk into the report, by settling the entries that seem to have disappeared.
import ./coverage { Gap, Unchanged }
import ./distrust
import ./listing { ReportRow, Row }
import ./lookups
import ./report { Billed, Report, Stretch }
import ./server { Server }
import ./walk { Walk }

// The first of the rows that's just as it was when it dropped out, or that no page showed and is
// just as it was billed.
fn first_unchanged(rows: [Row], finished: Walk, previous: Billed) -> Row? {
  claim (result is none) == every row in rows {
    finished.vanished.get(row.id) != row
      and (finished.seen.newest.has(row.id) or previous.by_id.get(row.id) != row.unmarked())
  }

  for row in rows {
    is_unchanged = if finished.seen.newest.has(row.id) {
      finished.vanished.get(row.id) == row
    } else {
      previous.by_id.get(row.id) == row.unmarked()
    }

    if is_unchanged { return row }
  }

  none
}

// What's unverified, now that the lookups have found these open rows.
fn unverified_stretches(finished: Walk, previous: Billed, found: [Row]) -> List<Stretch> {
  gaps = finished.unverified()
  var reasons = List<distrust.Reason>()
  if gaps.is_empty() and first_unchanged(found, finished, previous) is some(row) {
    reasons.push(:left_out(row))
  }

  distrust.announce(reasons)
  distrust.unverified(gaps, reasons).map(gap => Stretch.of(gap))
}

// Whether one of the rows in `shown`, or a lookup, gave the entry as closed at this version or
// later.
spec fn was_closed_since(id: Str, version: Int, shown: [Row]) -> Bool {
  any row: Row {
    row.id == id
      and row.is_closed
      and row.version >= version
      and (shown.has(row) or Server.look_up returned :found(row))
  }
}

// Whether a page or a lookup showed this very row.
spec fn was_shown(row: Row, finished: Walk) -> Bool {
  finished.seen.history.has(row) or Server.look_up returned :found(row)
}

// Whether the pages showed the entry as open, and it didn't drop out of an overlap.
spec fn is_beyond_doubt(id: Str, finished: Walk) -> Bool {
  finished.seen.newest.has(id)
    and not finished.seen.ends_closed(id)
    and not finished.vanished.has(id)
}

// Settles the apparent disappearances, and compares what's left with the previous list.
pub fn reconcile(source: Server, previous: Billed, finished: Walk) -> Report {
  // No identifier appears twice, and the changes are just those between the two lists.
  claim report.has_no_id_twice(result.addresses) and result.changes.have_no_repeats()
  claim result.changes.match_rows(previous.by_id, result.addresses)

  // Nothing is reported as removed until a direct lookup confirms it.
  claim every row in result.changes.removed {
    Server.look_up(id: row.id) returned :gone(_)
      or lookups.was_found_closed(row.id, finished.seen.history)
  }

  // Only a lookup's closed row takes off an entry that the pages left in no doubt.
  claim every id: Text {
    if is_beyond_doubt(id, finished) {
      result.lists(id) or lookups.was_found_closed(id, finished.seen.history)
    }
  }

  // A 404 takes no other entry off the list until a later lookup has found an open one.
  claim after Server.look_up(_, id) returned :gone(_) {
    result.lists(id)
      or is_beyond_doubt(id, finished)
      or any Server.look_up(_, _) returned :found(row) { not row.is_closed }
  }

  // Nor does one that only the id's slash may have caused, until a later lookup has got a slash
  // through, and found an entry that the pages showed.
  claim after Server.look_up(_, id) returned :gone(404) {
    not id.has('/')
      or result.lists(id)
      or is_beyond_doubt(id, finished)
      or any Server.look_up(_, other) returned :found(row) {
        other.has('/') and finished.seen.newest.has(other) and not row.is_closed
      }
  }

  // An entry that stays unchanged is on the list, unless it lies in an unverified stretch, a
  // lookup denies that it exists, or the server shows it as closed.
  claim every entry: Unchanged {
    if finished.overlaps.coverage.pages.all(page => entry.fits(page)) {
      result.addresses.any(row => row.id == entry.row.id)
        or any gap: Gap {
          entry.lies_in(gap)
            and gap.has_ends_in(finished.seen.history)
            and result.unverified.has(Stretch.of(gap))
        }
        or Server.look_up(id: entry.row.id) returned :gone(_)
        or finished.seen.history.any(row => row.id == entry.row.id and row.is_closed)
        or lookups.was_found_closed(entry.row.id, finished.seen.history)
    }
  }

  // Whatever the server does, the list is never called verified once a lookup has found an open
  // entry that the pages left out, just as it was last known.
  claim every Server.look_up(_, _) returned answer {
    if answer is :found(row) and not row.is_closed and result.unverified.is_empty() {
      finished.vanished.get(row.id) != row
        and (finished.seen.newest.has(row.id) or previous.by_id.get(row.id) != row.unmarked())
    }
  }

  claim if finished.order.swap is not none
      or finished.overlaps.trail.repeated is not none
      or finished.size_check.way() is :sweeping {
    result.unverified == [Stretch { after: none, before: none }]
  }

  // Each entry has the newest version that any page showed, or a newer one.
  claim every listed in finished.seen.history {
    result.addresses.any(row => row.id == listed.id and row.version >= listed.version)
      or (not result.lists(listed.id)
        and (Server.look_up(id: listed.id) returned :gone(_)
          or was_closed_since(listed.id, listed.version, finished.seen.history)))
  }

  // The same goes for what any lookup showed.
  claim every Server.look_up(_, _) returned answer {
    if answer is :found(found) {
      result.addresses.any(row => row.id == found.id and row.version >= found.version)
        or (not result.lists(found.id)
          and (Server.look_up(id: found.id) returned :gone(_)
            or was_closed_since(found.id, found.version, finished.seen.history)))
    }
  }

  // Whatever was billed last time is either still on the list or reported as removed, and nothing
  // else is removed.
  claim every row: ReportRow {
    result.changes.removed.has(row)
      == (previous.by_id.get(row.id) == row and not result.lists(row.id))
  }

  // Each row is one that the server showed as open in this run. Or else it was billed and is
  // unconfirmed, and is carried over or is the server's closed row without its mark.
  claim every row in result.addresses {
    was_shown(row.marked(is_closed: false), finished)
      or (previous.by_id.get(row.id) == row and result.unconfirmed.has(row.id))
      or (previous.by_id.has(row.id)
        and result.unconfirmed.has(row.id)
        and was_shown(row.marked(is_closed: true), finished))
  }

  // An entry that the pages left closed is only listed if it was billed, and a lookup either didn't
  // settle it or found it open. If it wasn't billed, it isn't even looked up.
  claim every row in result.addresses {
    if finished.seen.ends_closed(row.id) {
      previous.by_id.has(row.id)
        and (result.unconfirmed.has(row.id) or lookups.was_found_open(row.id))
    }
  }

  claim every Server.look_up(_, id) returned _ {
    previous.by_id.has(id) or not finished.seen.ends_closed(id)
  }

  // One that a lookup gave as closed is only listed as unconfirmed, or with a higher version.
  claim every Server.look_up(_, id) returned answer {
    if answer is :found(found) and found.is_closed and not result.unconfirmed.has(id) {
      every row in result.addresses {
        if row.id == id { row.version > found.version }
      }
    }
  }

  // An entry that dropped out of an overlap only stays if a lookup finds it, or as unconfirmed.
  claim every id, _ in finished.vanished {
    not result.lists(id) or lookups.was_found_open(id) or result.unconfirmed.has(id)
  }

  claim every id in result.unconfirmed { result.lists(id) }

  var seen = finished.seen
  dropped_out = finished.vanished.keys().filter(id => not seen.is_closed(id))
  unseen_or_closed =
    previous.by_id.keys().filter(id => not seen.newest.has(id) or seen.is_closed(id))
  in_doubt = dropped_out + unseen_or_closed
  prove lookups.has_no_repeats(in_doubt)
  findings = lookups.confirm(source, in_doubt, edit seen)
  addresses = report.current_list(previous, seen, findings.gone)

  // Each billed entry was on a page or in doubt, and each one in doubt is listed unless it's gone.
  prove every id, _ in previous.by_id { finished.seen.newest.has(id) or in_doubt.has(id) }
  prove every id in in_doubt {
    if lookups.was_found_open(id) { seen.newest.has(id) }
  }

  prove every id, _ in finished.seen.newest { seen.newest.has(id) }
  prove every id in in_doubt { seen.newest.has(id) or previous.by_id.has(id) }
  prove every id in in_doubt { previous.by_id.has(id) or not finished.seen.ends_closed(id) }
  prove every id, _ in finished.vanished {
    in_doubt.has(id) or (seen.ends_closed(id) and not previous.by_id.has(id))
  }

  prove every id in findings.unconfirmed {
    previous.by_id.has(id) or (seen.newest.has(id) and not seen.ends_closed(id))
  }

  prove every id in findings.unconfirmed { addresses.any(row => row.id == id) }
  prove every Server.look_up(_, id) returned _ { in_doubt.has(id) or is_beyond_doubt(id, finished) }

  // An entry that the pages left in no doubt is only off the list if it's gone, by a closed row.
  prove every id: Text {
    if is_beyond_doubt(id, finished) {
      not in_doubt.has(id) and (findings.gone.has(id) or addresses.any(row => row.id == id))
    }
  }

  prove every id in findings.gone {
    in_doubt.has(id) or lookups.was_found_closed(id, finished.seen.history)
  }

  // A listed row that isn't an entry's newest one, seen open, was billed and is unconfirmed.
  prove every row in addresses {
    if not seen.newest.has(row.id) or seen.ends_closed(row.id) {
      previous.by_id.has(row.id) and findings.unconfirmed.has(row.id)
    }
  }

  prove every row in addresses {
    if seen.newest.get(row.id) is some(sent) {
      sent == row.marked(sent.is_closed) and was_shown(sent, finished)
    }
  }

  // What was seen and isn't listed was denied by a lookup, or ends closed.
  prove every row in seen.history {
    addresses.any(kept => kept.id == row.id and kept.version >= row.version)
      or (not addresses.any(kept => kept.id == row.id)
        and (Server.look_up(id: row.id) returned :gone(_) or seen.ends_closed(row.id)))
  }

  prove every row in seen.history {
    if seen.ends_closed(row.id) { was_closed_since(row.id, row.version, finished.seen.history) }
  }

  prove every Server.look_up(_, _) returned answer {
    if answer is :found(row) and not row.is_closed and in_doubt.has(row.id) {
      findings.found.has(row)
    }
  }

  unverified = unverified_stretches(finished, previous, findings.found)
  changes = report.changes_since(previous, addresses, findings.gone)
  Report { addresses, changes, unverified, unconfirmed: findings.unconfirmed }
}
