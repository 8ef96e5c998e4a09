// Turns a finished walk into the report, by settling the entries that seem to have disappeared.
import ./coverage { Gap, Unchanged }
import ./distrust
import ./listing { Row }
import ./lookups
import ./promises
import ./report { Billed, Report, Stretch }
import ./server { Server }
import ./walk { Walk }

// Settles the apparent disappearances, and compares what's left with the previous list.
pub fn reconcile(source: Server, previous: Billed, finished: Walk) -> Report {
  claim promises.has_exact_changes(result, previous)
  claim promises.accounts_for_billed(result, previous)
  claim promises.removes_only_by_lookup(result, finished)
  claim promises.checks_each_denial(result, finished)
  claim promises.misses_nothing_unchanged(result, finished)
  claim promises.distrusts_bad_pages(result, previous, finished)
  claim promises.has_newest_versions(result, finished)
  claim promises.invents_no_row(result, previous, finished)
  claim promises.heeds_closed_on_pages(result, previous, finished)
  claim promises.heeds_closed_by_lookup(result)
  claim promises.keeps_doubts_visible(result, finished)

  var seen = finished.seen
  in_doubt = disappearances(previous, finished)
  findings = lookups.confirm(source, in_doubt, edit seen)
  addresses = report.current_list(previous, seen, findings.gone)
  changes = report.changes_since(previous, addresses, findings.gone)
  unverified = unverified_stretches(finished, previous, findings.found)

  // These steps lead from what `seen` now holds to the promises about the rows.
  prove every row in addresses {
    if seen.newest.get(row.id) is some(sent) {
      sent == row.marked(sent.is_closed) and promises.was_shown(sent, finished)
    }
  }

  prove every row in addresses {
    if not seen.newest.has(row.id) or seen.ends_closed(row.id) {
      previous.by_id.has(row.id) and findings.unconfirmed.has(row.id)
    }
  }

  prove every row in seen.history { promises.is_up_to_date_with(addresses, row, finished) }

  Report { addresses, changes, unverified, unconfirmed: findings.unconfirmed }
}

// The ids to look up: the open entries that dropped out of an overlap, and then the billed ones
// that no page showed or that the pages left closed.
fn disappearances(previous: Billed, finished: Walk) -> List<Text> {
  claim lookups.has_no_repeats(result)
  claim every id: Text {
    result.has(id)
      == if finished.seen.newest.has(id) and not finished.seen.ends_closed(id) {
        finished.vanished.has(id)
      } else {
        previous.by_id.has(id)
      }
  }

  seen = finished.seen
  dropped_out = finished.vanished.keys().filter(id => not seen.is_closed(id))
  unseen_or_closed =
    previous.by_id.keys().filter(id => not seen.newest.has(id) or seen.is_closed(id))
  dropped_out + unseen_or_closed
}

// What's unverified, now that the lookups have found these open rows.
fn unverified_stretches(finished: Walk, previous: Billed, found: [Row]) -> List<Stretch> {
  claim every entry: Unchanged {
    if finished.overlaps.coverage.pages.all(page => entry.fits(page)) {
      finished.seen.newest.has(entry.row.id) or any gap: Gap {
        entry.lies_in(gap)
          and gap.has_ends_in(finished.seen.history)
          and result.has(Stretch.of(gap))
      }
    }
  }

  claim if promises.has_bad_pages(finished) { result == [Stretch { after: none, before: none }] }
  claim if result.is_empty() { first_unchanged(found, finished, previous) is none }

  gaps = finished.unverified()
  var reasons = List<distrust.Reason>()
  if gaps.is_empty() and first_unchanged(found, finished, previous) is some(row) {
    reasons.push(:left_out(row))
  }

  distrust.announce(reasons)
  distrust.unverified(gaps, reasons).map(gap => Stretch.of(gap))
}

// The first of the rows that's just as it was when it dropped out, or that no page showed and is
// just as it was billed.
fn first_unchanged(rows: [Row], finished: Walk, previous: Billed) -> Row? {
  claim (result is none) == every row in rows {
    finished.vanished.get(row.id) != row
      and (finished.seen.newest.has(row.id) or previous.by_id.get(row.id) != row.unmarked())
  }

  for row in rows {
    is_unchanged = if finished.seen.newest.has(row.id) {
      finished.vanished.get(row.id) == row
    } else {
      previous.by_id.get(row.id) == row.unmarked()
    }

    if is_unchanged { return row }
  }

  none
}
