// The newest version of each entry that the run has seen, on any page or by any lookup.
import ./listing { Row }

pub type Sightings {
  pub readonly newest: Map<Text, Row> = Map(),
  // If an entry was seen both open and closed, its newest row in the state that `newest` isn't in.
  overruled: Map<Text, Row> = Map(),
  pub readonly history: ProofOnly<List<Row>> = proof_only([]),
}
  // Each row that's kept was seen, and is kept under its own id.
  claim every id, row in @newest { row.id == id and @history.has(row) }

  // Nothing that was seen is lost, or is newer than what's kept.
  claim every row in @history {
    @newest.get(row.id) is some(kept) and kept.version >= row.version
  }

  // The same goes for the rows in the other state.
  claim every id, row in @overruled {
    row.id == id
      and @history.has(row)
      and @newest.get(id) is some(kept)
      and kept.is_closed != row.is_closed
  }

  claim every row in @history {
    (@newest.get(row.id) is some(kept) and kept.is_closed == row.is_closed)
      or (@overruled.get(row.id) is some(other) and other.version >= row.version)
  }

pub fn Sightings.new() -> Sightings { Sightings {} }

pub fn Sightings.add(edit self, row: Row) {
  claim @history == old @history + [row]

  // Of two rows with one version, the later is kept.
  claim every id: Text {
    @newest.get(id)
      == if id == row.id
          and not ((old @newest).get(id) is some(kept) and kept.version > row.version) {
            row
          } else {
            (old @newest).get(id)
          }
  }

  match @newest.get(row.id) {
    some(kept) if kept.version > row.version => {
      is_beaten = @overruled.get(row.id) is some(other) and other.version > row.version
      if kept.is_closed != row.is_closed and not is_beaten { @overruled[row.id] = row }
    }
    some(kept) if kept.is_closed != row.is_closed => {
      @overruled[row.id] = kept
      @newest[row.id] = row
    }
    else => @newest[row.id] = row
  }

  @history = proof_only(@history + [row])
}

// Whether the entry's newest row is closed.
pub spec fn Sightings.ends_closed(self, id: Str) -> Bool {
  @newest.has(id) and @newest[id].is_closed
}

pub fn Sightings.is_closed(self, id: Str) -> Bool {
  claim result == @ends_closed(id)

  @newest.get(id) is some(row) and row.is_closed
}

// Whether a newer row has shown the entry to be open if this one is closed, or the reverse.
pub fn Sightings.overrules(self, row: Row) -> Bool {
  claim result == any other in @history {
    other.id == row.id and other.is_closed != row.is_closed and other.version > row.version
  }

  kept = @newest.get(row.id) else return false
  if kept.is_closed != row.is_closed { return kept.version > row.version }
  @overruled.get(row.id) is some(other) and other.version > row.version
}

test "an older version doesn't replace a newer one" {
  var seen = Sightings.new()
  for version in [1, 3, 2] {
    seen.add(Row { id: "a", version, address: "{version} Elm Street" })
  }

  expect seen.newest.values() == [Row { id: "a", version: 3, address: "3 Elm Street" }]
}

test "of two rows with one version, the later is kept" {
  var seen = Sightings.new()
  for address in ["Elm Street", "Oak Street"] { seen.add(Row { id: "a", version: 1, address }) }
  expect seen.newest["a"].address == "Oak Street"
}

test "a row is overruled by any newer one in the other state, whatever came since" {
  var seen = Sightings.new(), rows = List<Row>()
  for _ in 0..4 {
    row = Row { id: "a", version: each(1..=3), address: "", is_closed: each(false, true) }
    expect seen.overrules(row)
      == rows.any(other => other.is_closed != row.is_closed and other.version > row.version)
    seen.add(row)
    rows.push(row)
  }
}
