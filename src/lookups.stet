// Asks the server, one at a time, about the entries that seem to have disappeared.
import ./server { Server }
import ./sightings { Sightings }

pub data Findings { gone: Set<Text>, unconfirmed: List<Text> }

// Looks up each of the ids. The rows that turn up are added to `seen`.
pub fn confirm(source: Server, ids: [Text], edit seen: Sightings) -> Findings {
  claim every id in result.gone { Server.look_up(id: id) returned :gone }
  claim every row in old seen.history { seen.history.has(row) }

  controls = choose_controls(seen, ids)
  var findings = Findings { gone: Set(), unconfirmed: [] }
  for index, id in ids {
    answer = source.look_up(id)
    if answer is :found(row) {
      seen.add(row)
      continue
    }

    if answer is :unknown(why) { Log.line("rollcall: can't look up {id}: {why}") }

    // A broken route or a proxy says 404 to everything, which would close every account.
    if not finds_any(source, controls, edit seen) {
      Log.line("rollcall: no listed entry could be looked up, so the lookups were stopped")
      findings.unconfirmed.extend(ids[index..])
      break
    }

    if answer is :gone { findings.gone.add(id) } else { findings.unconfirmed.push(id) }
  }

  findings
}

// A few entries that should still exist. They're far apart, since neighbors may close together.
fn choose_controls(seen: Sightings, in_doubt: [Text]) -> List<Text> {
  doubted = Set.of(in_doubt)
  listed = seen.newest.keys().filter(id => not doubted.has(id))
  if listed.size <= 3 { return listed }
  [listed[listed.size - 1], listed[listed.size / 2], listed[0]]
}

fn finds_any(source: Server, controls: [Text], edit seen: Sightings) -> Bool {
  for id in controls {
    if source.look_up(id) is :found(row) {
      seen.add(row)
      return true
    }
  }

  false
}
