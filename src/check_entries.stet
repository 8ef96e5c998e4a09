// A broken route or a proxy may say 404 to everything, which would close every account. So each
// denial is checked by looking up an entry that should still exist.
import ./listing { Row }
import ./server { Server }
import ./sightings { Sightings }

// A proxy may say 404 to any path with an escaped slash, while other lookups work. Only an id with
// a slash can check for that.
pub type Kind = any_id | with_slash

pub type CheckEntries {
  any_ids: List<Text>,
  slash_ids: List<Text>,
  // Those whose latest lookup didn't find them open, in the order that they failed.
  failed: List<Text> = [],
}
  claim @any_ids.size <= 3 and @slash_ids.size <= 3
  claim every id in @slash_ids { id.has('/') }

pub spec fn CheckEntries.has(self, id: Text) -> Bool { @any_ids.has(id) or @slash_ids.has(id) }

// Whether the entry's newest row is closed, or has a higher version than this closed one.
pub spec fn is_heeded(closed: Row, seen: Sightings) -> Bool {
  seen.newest.get(closed.id) is some(kept)
    and kept.version >= closed.version
    and (kept.is_closed or kept.version > closed.version)
}

// Chooses among the open entries that have been seen, and aren't in doubt.
pub fn CheckEntries.choose(seen: Sightings, in_doubt: [Text]) -> CheckEntries {
  claim every id: Text {
    if result.has(id) {
      seen.newest.has(id) and not seen.ends_closed(id) and not in_doubt.has(id)
    }
  }

  doubted = Set.of(in_doubt)
  listed = seen.newest.keys().filter(id => not doubted.has(id) and not seen.is_closed(id))
  CheckEntries {
    any_ids: three_far_apart(listed),
    slash_ids: three_far_apart(listed.filter(id => id.has('/'))),
  }
}

// They're far apart because neighbors may close together.
fn three_far_apart(listed: [Text]) -> List<Text> {
  claim result.size <= 3
  claim every id in result { listed.has(id) }

  if listed.size <= 3 { return copy listed }
  [listed[listed.size - 1], listed[listed.size / 2], listed[0]]
}

pub fn CheckEntries.of_kind(self, kind: Kind) -> [Text] {
  match kind {
    :any_id => @any_ids
    :with_slash => @slash_ids
  }
}

// Whether a lookup finds one of this kind open. The rows that turn up are added to `seen`.
pub fn CheckEntries.passes(edit self, source: Server, kind: Kind, edit seen: Sightings) -> Bool {
  claim every id: Text { @has(id) == (old self).has(id) }
  claim every Server.look_up(_, id) returned _ {
    @has(id) and if kind is :with_slash { id.has('/') }
  }

  claim result == any Server.look_up(_, _) returned :found(row) { not row.is_closed }
  claim every Server.look_up(_, id) returned answer {
    (old self).of_kind(kind).has(id)
      and if answer is :found(row) { row.id == id and seen.history.has(row) }
  }

  claim every Server.look_up(_, _) returned answer {
    if answer is :found(row) and row.is_closed { is_heeded(row, seen) }
  }

  claim every row: Row {
    if is_heeded(row, old seen) { is_heeded(row, seen) }
  }

  claim Server.look_up.calls.size <= (old self).of_kind(kind).size <= 3
  claim every row in old seen.history { seen.history.has(row) }
  claim every row in seen.history {
    (old seen.history).has(row) or Server.look_up returned :found(row)
  }

  // Only a check entry that was open can have a new newest row, which is one that a lookup gave.
  claim every id: Text {
    seen.newest.get(id) == (old seen.newest).get(id)
      or ((old self).of_kind(kind).has(id) and not (old seen).ends_closed(id))
  }

  claim every id, row in seen.newest {
    (old seen.newest).get(id) == row or Server.look_up returned :found(row)
  }

  // One that has failed is tried last, since it may wait through all its retries again.
  in_turn = @of_kind(kind).sorted_by(id => @failed.find(id) else -1)
  for id in in_turn {
    if seen.is_closed(id) { continue }

    @failed.retain(other => other != id)
    if source.look_up(id) is :found(row) {
      seen.add(row)
      if not row.is_closed { return true }
    }

    @failed.push(id)
  }

  false
}

// Whether an ordinary check has no open entry to try.
pub fn CheckEntries.has_none_open(self, seen: Sightings) -> Bool {
  @any_ids.all(id => seen.is_closed(id))
}

// Those that their own lookups have shown to be closed.
pub fn CheckEntries.closed(self, seen: Sightings) -> List<Text> {
  claim every id: Text { result.has(id) == (@has(id) and seen.ends_closed(id)) }

  (@any_ids + @slash_ids).filter(id => seen.is_closed(id))
}
