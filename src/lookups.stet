// Asks the server, one at a time, about the entries that seem to have disappeared.
import ./check_entries { CheckEntries, is_heeded }
import ./listing { Row }
import ./server { Server }
import ./sightings { Sightings }

// With no open entry to check on, the lookups stop after this many in a row have had no answer.
const max_unanswered = 3

// `found` has the open rows that the lookups gave for the ids in doubt.
pub data Findings { found: List<Row> = [], gone: Set<Text>, unconfirmed: List<Text> }

pub spec fn was_found_open(id: Str) -> Bool {
  any Server.look_up(_, _) returned :found(row) { row.id == id and not row.is_closed }
}

// Whether a lookup gave the entry as closed, and none of the rows in `shown` is a newer open one.
pub spec fn was_found_closed(id: Str, shown: [Row]) -> Bool {
  any Server.look_up(_, _) returned :found(row) {
    row.id == id and row.is_closed and every other in shown {
      if other.id == id and not other.is_closed { other.version <= row.version }
    }
  }
}

pub spec fn has_no_repeats(ids: [Text]) -> Bool {
  every i in 0..ids.size {
    every j in 0..i { ids[i] != ids[j] }
  }
}

// Looks up each of the ids. The rows that turn up are added to `seen`.
pub fn confirm(source: Server, ids: [Text], edit seen: Sightings) -> Findings {
  claim every id in result.gone {
    (ids.has(id) and Server.look_up(id: id) returned :gone(_))
      or was_found_closed(id, old seen.history)
  }

  // A "gone" only counts if a later lookup finds an open entry, which shows that lookups work.
  claim after Server.look_up(_, id) returned :gone(_) {
    not ids.has(id)
      or result.unconfirmed.has(id)
      or any Server.look_up(_, _) returned :found(row) { not row.is_closed }
  }

  // If it's a 404 for an id with a slash, that entry's id has to have a slash too.
  claim after Server.look_up(_, id) returned :gone(404) {
    not (ids.has(id) and id.has('/'))
      or result.unconfirmed.has(id)
      or any Server.look_up(_, other) returned :found(row) {
        other.has('/') and (old seen.newest).has(other) and not row.is_closed
      }
  }

  claim every Server.look_up(_, id) returned _ {
    ids.has(id) or ((old seen.newest).has(id) and not (old seen).ends_closed(id))
  }

  // No id is passed over.
  claim every id in ids {
    was_found_open(id) or result.gone.has(id) or result.unconfirmed.has(id)
  }

  claim every Server.look_up(_, id) returned answer {
    if answer is :found(row) {
      row.id == id and if ids.has(id) and not row.is_closed { result.found.has(row) }
    }
  }

  // No entry that's in doubt, or that a lookup closes, is simply left as closed.
  claim every id: Text {
    if seen.ends_closed(id) and (ids.has(id) or not (old seen).ends_closed(id)) {
      result.gone.has(id) or result.unconfirmed.has(id)
    }
  }

  // A lookup's closed row is only set aside for a higher version.
  claim every Server.look_up(_, id) returned answer {
    if answer is :found(row) and row.is_closed {
      result.gone.has(id)
        or result.unconfirmed.has(id)
        or (seen.newest.get(id) is some(kept) and kept.version > row.version)
    }
  }

  // The other closed entries stay closed.
  claim every id: Text {
    if (old seen).ends_closed(id) and not ids.has(id) { seen.ends_closed(id) }
  }

  claim every id in result.unconfirmed { ids.has(id) }
  claim if has_no_repeats(ids) {
    every id in result.unconfirmed {
      not result.gone.has(id) and if seen.ends_closed(id) { (old seen).ends_closed(id) }
    }
  }

  claim if has_no_repeats(ids) {
    every id in result.gone {
      seen.ends_closed(id) or Server.look_up(id: id) returned :gone(_)
    }
  }

  // `seen` gains just the rows that lookups returned, including the check entries'.
  claim every row in old seen.history { seen.history.has(row) }
  claim every Server.look_up(_, _) returned answer {
    if answer is :found(row) { seen.history.has(row) }
  }

  claim every row in seen.history {
    (old seen.history).has(row) or Server.look_up returned :found(row)
  }

  // Each id takes one lookup, and at most three for the check entries.
  claim Server.look_up.calls.size <= 4 * ids.size

  var checks = CheckEntries.choose(seen, ids)
  var findings = Findings { gone: Set(), unconfirmed: [] }, unanswered = 0
  for index, id in ids {
    invariant every done in ids[..index] {
      findings.gone.has(done) or findings.unconfirmed.has(done) or was_found_open(done)
    }

    invariant every done in ids[..index] {
      findings.gone.has(done) or findings.unconfirmed.has(done) or not seen.ends_closed(done)
    }

    invariant every done in findings.unconfirmed { ids[..index].has(done) }
    invariant every done in findings.gone { ids[..index].has(done) }
    invariant every done in findings.gone {
      Server.look_up(id: done) returned :gone(_) or was_found_closed(done, old seen.history)
    }

    invariant every Server.look_up(_, asked) returned given {
      if given is :found(row) and row.is_closed {
        findings.gone.has(asked)
          or findings.unconfirmed.has(asked)
          or (row.id == asked and checks.has(asked) and is_heeded(row, seen))
      }
    }

    // Apart from those ids, only a check entry gets a new newest row.
    invariant every other: Text {
      seen.newest.get(other) == (old seen.newest).get(other)
        or ids[..index].has(other)
        or checks.has(other)
    }

    invariant every other: Text {
      if checks.has(other) and seen.newest.get(other) is some(row) and row.is_closed {
        Server.look_up returned :found(row)
      }
    }

    invariant if has_no_repeats(ids) {
      every done in findings.unconfirmed {
        not findings.gone.has(done) and if seen.ends_closed(done) { (old seen).ends_closed(done) }
      }
    }

    invariant if has_no_repeats(ids) {
      every done in findings.gone {
        seen.ends_closed(done) or Server.look_up(id: done) returned :gone(_)
      }
    }

    prove if has_no_repeats(ids) { not ids[..index].has(id) }
    answer = source.look_up(id)
    unanswered = if answer is :unknown(_) { unanswered + 1 } else { 0 }
    if answer is :found(row) {
      if seen.overrules(row) {
        Log.line("rollcall: the lookup of {id} is behind the pages, so it doesn't count")
        findings.unconfirmed.push(id)
      } else if row.is_closed {
        findings.gone.add(id)
      }

      if not row.is_closed { findings.found.push(row) }
      seen.add(row)
      continue
    }

    if answer is :gone(404) and id.has('/') {
      if checks.passes(source, :with_slash, edit seen) {
        findings.gone.add(id)
      } else {
        Log.line("rollcall: the 404 for {id} doesn't count, as no listed id with a slash was found")
        findings.unconfirmed.push(id)
      }

      continue
    }

    if answer is :unknown(why) { Log.line("rollcall: can't look up {id}: {why}") }

    if not checks.passes(source, :any_id, edit seen) {
      // Having nothing open to try doesn't show that lookups are broken, and the rest may be closed
      // rows, which need no check.
      is_untried = source.marks_closed_rows() and checks.has_none_open(seen)
      if is_untried and unanswered < max_unanswered {
        Log.line("rollcall: {id} is unconfirmed, and there's no open entry to check with")
        findings.unconfirmed.push(id)
        continue
      }

      Log.line("rollcall: no listed entry could be looked up, so the lookups were stopped")
      findings.unconfirmed.extend(ids[index..])
      break
    }

    if answer is :gone(_) { findings.gone.add(id) } else { findings.unconfirmed.push(id) }
  }

  // A check entry that its own lookup showed to be closed goes too.
  closed_checks = checks.closed(seen)
  prove every id in closed_checks { not ids.has(id) }
  prove every id in closed_checks { was_found_closed(id, old seen.history) } by {
    spec row = seen.newest[id]
    prove row.id == id and row.is_closed and Server.look_up returned :found(row)
    prove every other in old seen.history {
      if other.id == id { other.version <= row.version }
    }
  }

  findings.gone.extend(closed_checks)
  findings
}
