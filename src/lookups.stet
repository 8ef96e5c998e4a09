// Asks the server, one at a time, about the entries that seem to have disappeared.
part lookups_claims

import ./check_entries { CheckEntries, is_heeded }
import ./listing { Row }
import ./server { Server }
import ./sightings { Sightings }

// With no open entry to check on, the lookups stop after this many in a row have had no answer.
const max_unanswered = 3

// `found` has the open rows that the lookups gave for the ids in doubt.
pub data Findings { found: List<Row> = [], gone: Set<Text>, unconfirmed: List<Text> }

// Looks up each of the ids. The rows that turn up are added to `seen`.
pub fn confirm(source: Server, ids: [Text], edit seen: Sightings) -> Findings {
  claim only_asks_about(ids, old seen)
  claim passes_over_none(ids, result) and keeps_open_rows(ids, result.found)
  claim confirms_each_removal(ids, result, old seen)
  claim checks_each_denial(ids, result, old seen)
  claim heeds_closed_rows(ids, result, old seen, seen)
  claim if has_no_repeats(ids) { gives_one_verdict(result, old seen, seen) }
  claim adds_just_the_rows_found(old seen, seen)

  // Each id takes one lookup, and at most three for its check.
  claim Server.look_up.calls.size <= 4 * ids.size

  var findings = Findings { gone: Set(), unconfirmed: [] }
  var inquiry = Inquiry { checks: CheckEntries.choose(seen, ids) }
  for index, id in ids {
    invariant inquiry.has_settled(ids[..index], findings, old seen, seen)
    invariant inquiry.has_changed_only(ids[..index], old seen, seen)
    invariant if has_no_repeats(ids) { gives_one_verdict(findings, old seen, seen) }
    invariant adds_just_the_rows_found(old seen, seen) and keeps_open_rows(ids, inquiry.found)

    prove if has_no_repeats(ids) { not ids[..index].has(id) }
    match inquiry.settle(source, id, edit seen) {
      :open => {}
      :gone => findings.gone.add(id)
      :unconfirmed => findings.unconfirmed.push(id)
    }
  }

  // A check entry that its own lookup showed to be closed goes too.
  closed_checks = inquiry.checks.closed(seen)
  prove every id in closed_checks { was_found_closed(id, old seen.history) } by {
    spec row = seen.newest[id]
    prove row.id == id and row.is_closed and Server.look_up returned :found(row)
    prove every other in old seen.history {
      if other.id == id { other.version <= row.version }
    }
  }

  findings.gone.extend(closed_checks)
  findings.found = inquiry.found
  findings
}

// What becomes of an entry that's in doubt.
type Verdict = open | gone | unconfirmed

// What one lookup leaves for the next.
type Inquiry {
  checks: CheckEntries,
  found: List<Row> = [],
  // How many lookups in a row have had no answer.
  unanswered: Int = 0,
  // Whether lookups seem to be broken, so that no more are made.
  is_stopped: Bool = false,
}

// Looks up one id, and makes any check that the answer calls for.
fn Inquiry.settle(edit self, source: Server, id: Text, edit seen: Sightings) -> Verdict {
  proved require not @checks.has(id)
  claim result.follows_from_lookup(id, old seen, seen)
  claim result.rests_on_a_check(id, @checks)
  claim @has_changed_only([id], old seen, seen)
  claim @carries_on_from(old self, old seen, seen)
  claim adds_just_the_rows_found(old seen, seen) and keeps_open_rows([id], @found)
  claim Server.look_up.calls.size <= 4

  if @is_stopped { return :unconfirmed }

  answer = source.look_up(id)
  @unanswered = if answer is :unknown(_) { @unanswered + 1 } else { 0 }
  match answer {
    :found(row) => @settle_row(row, edit seen)
    :gone(404) if id.has('/') => @settle_404_with_slash(source, id, edit seen)
    :gone(_) => if @check_lookups_work(source, id, edit seen) { :gone } else { :unconfirmed }
    :unknown(why) => @settle_failure(source, id, why, edit seen)
  }
}

// A row needs no check, since it shows that the lookup worked.
fn Inquiry.settle_row(edit self, row: Row, edit seen: Sightings) -> Verdict {
  is_behind = seen.overrules(row)
  seen.add(row)
  if not row.is_closed { @found.push(row) }
  if not is_behind {
    return if row.is_closed { :gone } else { :open }
  }

  Log.line("rollcall: the lookup of {row.id} is behind the pages, so it doesn't count")
  :unconfirmed
}

// If this check fails, ids with no slash may still work, so the lookups go on.
fn Inquiry.settle_404_with_slash(
  edit self,
  source: Server,
  id: Text,
  edit seen: Sightings,
) -> Verdict {
  if @checks.passes(source, :with_slash, edit seen) { return :gone }

  Log.line("rollcall: the 404 for {id} doesn't count, as no listed id with a slash was found")
  :unconfirmed
}

// The entry is unconfirmed either way. The check only decides whether to go on.
fn Inquiry.settle_failure(
  edit self,
  source: Server,
  id: Text,
  why: LogLine,
  edit seen: Sightings,
) -> Verdict {
  Log.line("rollcall: can't look up {id}: {why}")
  _ = @check_lookups_work(source, id, edit seen)
  :unconfirmed
}

// Whether a check entry is found, after the lookup of `id`. If not, this may stop the lookups.
fn Inquiry.check_lookups_work(edit self, source: Server, id: Text, edit seen: Sightings) -> Bool {
  if @checks.passes(source, :any_id, edit seen) { return true }

  // Having nothing open to try doesn't show that lookups are broken, and the rest may be closed
  // rows, which need no check.
  is_untried = source.marks_closed_rows() and @checks.has_none_open(seen)
  if is_untried and @unanswered < max_unanswered {
    Log.line("rollcall: {id} is unconfirmed, and there's no open entry to check with")
  } else {
    Log.line("rollcall: no listed entry could be looked up, so the lookups were stopped")
    @is_stopped = true
  }

  false
}
