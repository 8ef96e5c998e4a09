// What a run writes for the billing office. The next run reads it back as the previous list.
import json { Json }
import ./coverage { Gap }
import ./listing { ReportRow, Row }
import ./sightings { Sightings }

pub data Report {
  addresses: List<ReportRow>,
  changes: Changes,
  unverified: List<Stretch>,
  // Ids that are on the list only because no lookup could say whether they're gone.
  unconfirmed: List<Text>,
}

pub Report is Json { is_saved = true }

pub data Changes { added: List<ReportRow>, changed: List<Change>, removed: List<ReportRow> }
pub data Change { was: ReportRow, now: ReportRow }

// A gap as a report has it, with no closed marks.
pub data Stretch { after: ReportRow?, before: ReportRow? }
pub Stretch is Json { writes_null = true }

pub fn Stretch.of(gap: Gap) -> Stretch {
  claim result.after == gap.after?.unmarked() and result.before == gap.before?.unmarked()

  Stretch { after: gap.after?.unmarked(), before: gap.before?.unmarked() }
}

// The previous report's list.
pub type Billed { pub readonly by_id: Map<Text, ReportRow> = Map() }
  claim every id, row in @by_id { row.id == id }

pub fn Billed.new() -> Billed { Billed {} }

pub fn Billed.add(edit self, row: ReportRow) { @by_id[row.id] = row }

// What's saved in the report's file.
pub fn Report.to_json(self) -> Text {
  claim json.means(result, self)

  // The reader of --previous accepts it, and gets this very report.
  claim json.decode<Report>(result) == self

  json.pretty(json.encode(self)) + "\n"
}

// Whether there's nothing in doubt.
pub fn Report.is_complete(self) -> Bool { @unverified.is_empty() and @unconfirmed.is_empty() }

pub fn Report.summary(self) -> Text {
  addresses = @addresses.size.with_noun("address", "addresses")
  added = @changes.added.size.with_commas()
  changed = @changes.changed.size.with_commas()
  removed = @changes.removed.size.with_commas()
  changes = "{added} added, {changed} changed, {removed} removed"
  if @is_complete() { return "{addresses}: {changes}. The whole list is verified." }

  stretches = @unverified.size.with_noun("unverified stretch", "unverified stretches")
  entries = @unconfirmed.size.with_noun("unconfirmed entry", "unconfirmed entries")
  "{addresses}: {changes}. In doubt: {stretches}, {entries}."
}

pub spec fn Report.lists(self, id: Str) -> Bool { @addresses.any(row => row.id == id) }

pub spec fn has_no_id_twice(rows: [ReportRow]) -> Bool {
  every i in 0..rows.size {
    every j in 0..i { rows[i].id != rows[j].id }
  }
}

// `added` and `changed` hold just the rows that are new, or differ from the previous list.
pub spec fn Changes.match_rows(self, previous: Map<Text, ReportRow>, current: [ReportRow]) -> Bool {
  every row: ReportRow {
    @added.has(row) == (current.has(row) and not previous.has(row.id))
  }
    and every change: Change {
      @changed.has(change)
        == (current.has(change.now)
          and previous.get(change.now.id) == change.was
          and change.was != change.now)
    }
}

// No change is reported twice.
pub spec fn Changes.have_no_repeats(self) -> Bool {
  has_no_id_twice(@added)
    and has_no_id_twice(@changed.map(change => change.now))
    and has_no_id_twice(@removed)
}

// The list to bill, sorted by id. A billed entry leaves it only by being in `gone`, so one that
// this run never saw is carried over from the previous list. A closed entry never joins it.
pub fn current_list(previous: Billed, seen: Sightings, gone: Set<Text>) -> List<ReportRow> {
  claim has_no_id_twice(result)

  // Whatever was seen is on the list, in that version or a newer one, unless it's gone, or is
  // closed and wasn't billed.
  claim every row in seen.history {
    gone.has(row.id)
      or result.any(kept => kept.id == row.id and kept.version >= row.version)
      or (seen.ends_closed(row.id) and not previous.by_id.has(row.id))
  }

  // So is whatever was billed last time.
  claim every id, _ in previous.by_id { gone.has(id) or result.any(kept => kept.id == id) }

  // Nothing that's gone is billed, and a row is only carried over if its entry wasn't seen.
  claim every row in result { not gone.has(row.id) }
  claim every row in result {
    match seen.newest.get(row.id) {
      some(newest) =>
        row == newest.unmarked() and (not newest.is_closed or previous.by_id.has(row.id))
      none => previous.by_id.get(row.id) == row
    }
  }

  in_id_order(merge(previous.by_id, seen.newest, gone))
}

spec fn merged_row(billed: ReportRow?, seen: Row?) -> ReportRow? {
  if seen is some(row) and (not row.is_closed or billed is not none) {
    row.unmarked()
  } else {
    billed
  }
}

fn merge(
  previous: Map<Text, ReportRow>,
  seen: Map<Text, Row>,
  gone: Set<Text>,
) -> Map<Text, ReportRow> {
  claim every id: Text {
    result.get(id) == if gone.has(id) { none } else { merged_row(previous.get(id), seen.get(id)) }
  }

  var merged = copy previous
  for id, row in seen {
    invariant every other: Text {
      merged.get(other)
        == if _rest.has(other) {
          previous.get(other)
        } else {
          merged_row(previous.get(other), seen.get(other))
        }
    }

    if not row.is_closed or previous.has(id) { merged[id] = row.unmarked() }
  }

  merged.retain((id, _) => not gone.has(id))
  merged
}

fn in_id_order(by_id: Map<Text, ReportRow>) -> List<ReportRow> {
  proved require every id, row in by_id { row.id == id }
  claim has_no_id_twice(result)
  claim every row in result { by_id.get(row.id) == row }
  claim every _, row in by_id { result.has(row) }

  by_id.keys().sorted().map(id => by_id[id])
}

// How the current list differs from the previous one.
pub fn changes_since(previous: Billed, current: [ReportRow], gone: Set<Text>) -> Changes {
  claim result.match_rows(previous.by_id, current)
  claim if has_no_id_twice(current) { result.have_no_repeats() }

  // Just the previous entries that a lookup found to be gone are reported as removed.
  claim every row: ReportRow {
    result.removed.has(row) == (previous.by_id.get(row.id) == row and gone.has(row.id))
  }

  var added = List<ReportRow>(), changed = List<Change>()
  for row in current {
    match previous.by_id.get(row.id) {
      none => added.push(row)
      some(was) => if was != row { changed.push(Change { was, now: row }) }
    }
  }

  removed = previous.by_id.values().filter(row => gone.has(row.id))
  Changes { added, changed, removed }
}
