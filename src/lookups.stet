// Asks the server, one at a time, about the entries that seem to have disappeared.
import ./listing { Row }
import ./server { Server }
import ./sightings { Sightings }

pub data Findings { found: List<Row> = [], gone: Set<Text>, unconfirmed: List<Text> }

pub spec fn was_found(id: Str) -> Bool {
  any Server.look_up(_, _) returned :found(row) { row.id == id }
}

pub spec fn has_no_repeats(ids: [Text]) -> Bool {
  every i in 0..ids.size {
    every j in 0..i { ids[i] != ids[j] }
  }
}

// Looks up each of the ids. The rows that turn up are added to `seen`.
pub fn confirm(source: Server, ids: [Text], edit seen: Sightings) -> Findings {
  claim every id in result.gone { ids.has(id) and Server.look_up(id: id) returned :gone(_) }

  // A "gone" only counts if a later lookup finds an entry, which shows that lookups work.
  claim after Server.look_up(_, id) returned :gone(_) {
    not ids.has(id) or result.unconfirmed.has(id) or Server.look_up returned :found(_)
  }

  claim every Server.look_up(_, id) returned _ { ids.has(id) or old seen.newest.has(id) }

  // No id is passed over.
  claim every id in ids {
    was_found(id) or result.gone.has(id) or result.unconfirmed.has(id)
  }

  claim every Server.look_up(_, id) returned answer {
    if answer is :found(row) {
      row.id == id and if ids.has(id) { result.found.has(row) }
    }
  }

  claim every id in result.unconfirmed { ids.has(id) }
  claim if has_no_repeats(ids) {
    every id in result.unconfirmed { not result.gone.has(id) }
  }

  // `seen` gains just the rows that lookups returned, including the controls'.
  claim every row in old seen.history { seen.history.has(row) }
  claim every Server.look_up(_, _) returned answer {
    if answer is :found(row) { seen.history.has(row) }
  }

  claim every row in seen.history {
    (old seen.history).has(row) or Server.look_up returned :found(row)
  }

  // Each id takes one lookup, and at most three for the controls.
  claim Server.look_up.calls.size <= 4 * ids.size

  controls = choose_controls(seen, ids)
  var findings = Findings { gone: Set(), unconfirmed: [] }
  for index, id in ids {
    answer = source.look_up(id)
    if answer is :found(row) {
      seen.add(row)
      findings.found.push(row)
      continue
    }

    if answer is :unknown(why) { Log.line("rollcall: can't look up {id}: {why}") }

    // A broken route or a proxy says 404 to everything, which would close every account.
    if not finds_any(source, controls, edit seen) {
      Log.line("rollcall: no listed entry could be looked up, so the lookups were stopped")
      findings.unconfirmed.extend(ids[index..])
      break
    }

    if answer is :gone(_) { findings.gone.add(id) } else { findings.unconfirmed.push(id) }
  }

  findings
}

// A few entries that should still exist. They're far apart, since neighbors may close together.
fn choose_controls(seen: Sightings, in_doubt: [Text]) -> List<Text> {
  claim result.size <= 3
  claim every id in result { seen.newest.has(id) and not in_doubt.has(id) }

  doubted = Set.of(in_doubt)
  listed = seen.newest.keys().filter(id => not doubted.has(id))
  if listed.size <= 3 { return listed }
  [listed[listed.size - 1], listed[listed.size / 2], listed[0]]
}

fn finds_any(source: Server, controls: [Text], edit seen: Sightings) -> Bool {
  claim result == Server.look_up returned :found(_)
  claim every Server.look_up(_, id) returned answer {
    controls.has(id)
      and if answer is :found(row) { row.id == id and seen.history == old seen.history + [row] }
  }

  claim Server.look_up.calls.size <= controls.size
  claim if not result { seen.history == old seen.history }
  claim every row in old seen.history { seen.history.has(row) }

  for id in controls {
    if source.look_up(id) is :found(row) {
      seen.add(row)
      return true
    }
  }

  false
}
