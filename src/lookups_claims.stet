// What `confirm` claims. Here `at_start` is what had been seen before any lookup, and `seen` is
// what has been since. None of this is ever run.
part of lookups

pub spec fn was_found_open(id: Str) -> Bool {
  any Server.look_up(_, _) returned :found(row) { row.id == id and not row.is_closed }
}

// Whether a lookup gave the entry as closed, and none of the rows in `shown` is a newer open one.
pub spec fn was_found_closed(id: Str, shown: [Row]) -> Bool {
  any Server.look_up(_, _) returned :found(row) {
    row.id == id and row.is_closed and every other in shown {
      if other.id == id and not other.is_closed { other.version <= row.version }
    }
  }
}

pub spec fn has_no_repeats(ids: [Text]) -> Bool {
  every i in 0..ids.size {
    every j in 0..i { ids[i] != ids[j] }
  }
}

// Any other id that's looked up was seen open, and so can be a check entry.
pub spec fn only_asks_about(ids: [Text], at_start: Sightings) -> Bool {
  every Server.look_up(_, id) returned _ {
    ids.has(id) or (at_start.newest.has(id) and not at_start.ends_closed(id))
  }
}

// Each id is found open, or is gone or unconfirmed, and no other id is unconfirmed.
pub spec fn passes_over_none(ids: [Text], findings: Findings) -> Bool {
  every id in ids {
    was_found_open(id) or findings.gone.has(id) or findings.unconfirmed.has(id)
  } and every id in findings.unconfirmed { ids.has(id) }
}

// Each row is that of the id that was asked for, and `found` has the open ones of these ids.
pub spec fn keeps_open_rows(ids: [Text], found: [Row]) -> Bool {
  every Server.look_up(_, id) returned answer {
    if answer is :found(row) {
      row.id == id and if ids.has(id) and not row.is_closed { found.has(row) }
    }
  }
}

pub spec fn confirms_each_removal(ids: [Text], findings: Findings, at_start: Sightings) -> Bool {
  every id in findings.gone {
    (ids.has(id) and Server.look_up(id: id) returned :gone(_))
      or was_found_closed(id, at_start.history)
  }
}

// A "gone" only counts if a later lookup finds an open entry, which shows that lookups work. If
// it's a 404 for an id with a slash, that entry's id has to have a slash too.
pub spec fn checks_each_denial(ids: [Text], findings: Findings, at_start: Sightings) -> Bool {
  after Server.look_up(_, id) returned :gone(_) {
    not ids.has(id)
      or findings.unconfirmed.has(id)
      or any Server.look_up(_, _) returned :found(row) { not row.is_closed }
  }
    and after Server.look_up(_, id) returned :gone(404) {
      not (ids.has(id) and id.has('/'))
        or findings.unconfirmed.has(id)
        or any Server.look_up(_, other) returned :found(row) {
          other.has('/') and at_start.newest.has(other) and not row.is_closed
        }
    }
}

pub spec fn heeds_closed_rows(
  ids: [Text],
  findings: Findings,
  at_start: Sightings,
  seen: Sightings,
) -> Bool {
  // No entry that's in doubt, or that a lookup closes, is simply left as closed.
  every id: Text {
    if seen.ends_closed(id) and (ids.has(id) or not at_start.ends_closed(id)) {
      findings.gone.has(id) or findings.unconfirmed.has(id)
    }
  }
    // A lookup's closed row is only set aside for a higher version.
    and every Server.look_up(_, id) returned answer {
      if answer is :found(row) and row.is_closed {
        findings.gone.has(id)
          or findings.unconfirmed.has(id)
          or (seen.newest.get(id) is some(kept) and kept.version > row.version)
      }
    }
    // The other closed entries stay closed.
    and every id: Text {
      if at_start.ends_closed(id) and not ids.has(id) { seen.ends_closed(id) }
    }
}

// An unconfirmed entry isn't gone too, or newly closed. One that's gone is closed, or was denied.
pub spec fn gives_one_verdict(findings: Findings, at_start: Sightings, seen: Sightings) -> Bool {
  every id in findings.unconfirmed {
    not findings.gone.has(id) and if seen.ends_closed(id) { at_start.ends_closed(id) }
  }
    and every id in findings.gone {
      seen.ends_closed(id) or Server.look_up(id: id) returned :gone(_)
    }
}

// `seen` gains just the rows that lookups returned, including the check entries'.
pub spec fn adds_just_the_rows_found(at_start: Sightings, seen: Sightings) -> Bool {
  every row in at_start.history { seen.history.has(row) }
    and every Server.look_up(_, _) returned answer {
      if answer is :found(row) { seen.history.has(row) }
    }
    and every row in seen.history {
      at_start.history.has(row) or Server.look_up returned :found(row)
    }
}

// ## What holds between lookups, once the ids in `done` have had their turn

// The findings are about just those ids, and follow from their lookups.
spec fn Inquiry.has_settled(
  self,
  done: [Text],
  findings: Findings,
  at_start: Sightings,
  seen: Sightings,
) -> Bool {
  every id in done {
    findings.gone.has(id)
      or findings.unconfirmed.has(id)
      or (was_found_open(id) and not seen.ends_closed(id))
  }
    and every id in findings.unconfirmed { done.has(id) }
    and every id in findings.gone {
      done.has(id)
        and (Server.look_up(id: id) returned :gone(_) or was_found_closed(id, at_start.history))
    }
    and every Server.look_up(_, id) returned answer {
      if answer is :found(row) and row.is_closed {
        findings.gone.has(id)
          or findings.unconfirmed.has(id)
          or (row.id == id and @checks.has(id) and is_heeded(row, seen))
      }
    }
}

// Only those ids and the check entries were looked up. No other entry has a new newest row, and a
// check entry's is one that a lookup gave.
spec fn Inquiry.has_changed_only(self, done: [Text], at_start: Sightings, seen: Sightings) -> Bool {
  every Server.look_up(_, id) returned _ { done.has(id) or @checks.has(id) } and every id: Text {
    seen.newest.get(id) == at_start.newest.get(id)
      or done.has(id)
      or (@checks.has(id)
        and seen.newest.get(id) is some(row)
        and Server.look_up returned :found(row))
  }
}

// ## What holds of one id's turn. Here `at_start` is what had been seen before that turn.

spec fn Verdict.follows_from_lookup(self, id: Text, at_start: Sightings, seen: Sightings) -> Bool {
  match self {
    :open => was_found_open(id)
      and not seen.ends_closed(id)
      and not any Server.look_up(_, asked) returned :found(row) { asked == id and row.is_closed }
    :gone => Server.look_up(id: id) returned :gone(_)
      or (was_found_closed(id, at_start.history) and seen.ends_closed(id))
    :unconfirmed => if seen.ends_closed(id) { at_start.ends_closed(id) }
  }
}

// The entry is unconfirmed, unless each denial of it was followed by a check of the right kind.
spec fn Verdict.rests_on_a_check(self, id: Text, checks: CheckEntries) -> Bool {
  after Server.look_up(_, asked) returned :gone(status) {
    asked != id
      or self is :unconfirmed
      or any Server.look_up(_, other) returned :found(row) {
        checks.has(other)
          and not row.is_closed
          and if status == 404 and id.has('/') { other.has('/') }
      }
  }
}

// The check entries are the same, no found row is lost, and their closed rows are all heeded.
spec fn Inquiry.carries_on_from(
  self,
  earlier: Inquiry,
  at_start: Sightings,
  seen: Sightings,
) -> Bool {
  every id: Text { @checks.has(id) == earlier.checks.has(id) }
    and every row in earlier.found { @found.has(row) }
    and every row: Row {
      if @checks.has(row.id) and is_heeded(row, at_start) { is_heeded(row, seen) }
    }
    and every Server.look_up(_, id) returned answer {
      if answer is :found(row) and row.is_closed and @checks.has(id) { is_heeded(row, seen) }
    }
}
