// The newest version of each entry that the run has seen, on any page or by any lookup.
import ./listing { Row }

pub type Sightings {
  pub readonly newest: Map<Text, Row> = Map(),
  pub readonly history: ProofOnly<List<Row>> = proof_only([]),
}
  // Each row that's kept was seen, and is kept under its own id.
  claim every id, row in @newest { row.id == id and @history.has(row) }

  // Nothing that was seen is lost, or is newer than what's kept.
  claim every row in @history {
    @newest.get(row.id) is some(kept) and kept.version >= row.version
  }

pub fn Sightings.new() -> Sightings { Sightings {} }

pub fn Sightings.add(edit self, row: Row) {
  claim @history == old @history + [row]

  is_stale = @newest.get(row.id) is some(kept) and kept.version > row.version
  if not is_stale { @newest[row.id] = row }
  @history = proof_only(@history + [row])
}

test "an older version doesn't replace a newer one" {
  var seen = Sightings.new()
  for version in [1, 3, 2] {
    seen.add(Row { id: "a", version, address: "{version} Elm Street" })
  }

  expect seen.newest.values() == [Row { id: "a", version: 3, address: "3 Elm Street" }]
}

test "of two rows with one version, the later is kept" {
  var seen = Sightings.new()
  for address in ["Elm Street", "Oak Street"] { seen.add(Row { id: "a", version: 1, address }) }
  expect seen.newest["a"].address == "Oak Street"
}
