import ./samples { page, row }

// Lays a page that was expected to start at the trail's end.
fn Trail.lay(edit self, laid: Page) -> Overlay { @overlay(laid, rows_back: 0) }

fn trail_of(words: Str) -> Trail {
  var trail = Trail.new()
  _ = trail.lay(page(words))
  trail
}

test "a page that overlaps the end extends the trail" {
  var trail = trail_of("[ a b c")
  expect trail.is_met_by(page("c d e")) and not trail.is_met_by(page("d e f"))
  expect trail.lay(page("c d e")) == Overlay { rows_ahead: 0, rows_gained: 2, vanished: [] }
  expect trail.rows == page("a b c d e").rows
}

test "a page of known rows says how far ahead the trail's end is" {
  var trail = trail_of("[ a b c d e f")
  expect trail.lay(page("b c")) == Overlay { rows_ahead: 3, rows_gained: 0, vanished: [] }
  expect trail.rows.size == 6
}

test "rows that are missing from an overlap have vanished" {
  var trail = trail_of("[ a b c d e f")
  expect trail.lay(page("b d")).vanished == [row("c")]
  expect trail.lay(page("[ b")).vanished == [row("a")]
  expect trail.lay(page("e g")).vanished == [row("f")]
  expect trail.lay(page("e ]")).vanished == [row("g")]
}

test "a row of any version can vanish" {
  var trail = Trail.new()
  _ = trail.lay(Page { ..page("["), rows: [row("a"), row("b", version: 7), row("c")] })
  expect trail.lay(page("a c")).vanished == [row("b", version: 7)]
}

test "a row that was renamed within the page hasn't vanished" {
  var trail = trail_of("[ a b c")
  renamed = Page { ..page(""), rows: [row("a"), row("c"), row("b", version: 2)] }
  expect trail.lay(renamed) == Overlay { rows_ahead: 0, rows_gained: 1, vanished: [] }
}

test "a copy of an earlier row doesn't hide which rows vanished" {
  var trail = trail_of("[ a b c d e f")
  expect trail.lay(page("d f g a h")).vanished == [row("e")] and trail.repeated == row("a")
  expect trail.rows == page("a b c d f g a h").rows
}

test "a page that has either copy of a row finds its own place" {
  var trail = trail_of("[ a b c d e f b g h")
  (words, rows_ahead) = each(("[ a b", 7), ("a b", 7), ("b c", 6), ("f b", 2), ("b g", 1))
  expect trail.lay(page(words)) == Overlay { rows_ahead, rows_gained: 0, vanished: [] }
  expect trail.repeated is none
}

test "a later copy of the last shared row means that the gain may be overcounted" {
  var trail = trail_of("[ a b c")
  expect trail.lay(page("c d c e"))
    == Overlay { rows_ahead: 0, rows_gained: 3, vanished: [], possible_overcount: 2 }
}

test "a page whose lone shared row follows a new entry doesn't meet the trail" {
  var trail = trail_of("[ a b c")
  expect not trail.is_met_by(page("x a y"))
  expect trail.lay(page("x a y")).vanished.is_empty() and trail.rows == page("a b c x a y").rows
  expect trail.repeated is none  // It may be the original, if the list has slid.
}

test "a page that lands out of order after a skip doesn't make a row seem repeated" {
  var trail = trail_of("[ a b c d")
  _ = trail.lay(page("x y"))
  expect trail.lay(page("y z b")).vanished.is_empty() and trail.repeated is none
}

test "any pages leave the trail's index pointing at the right rows" (
  pages: List<(List<u8>, Bool)>,
) {
  var trail = Trail.new()
  for (numbers, is_last) in pages {
    _ = trail.lay(Page { rows: numbers.map(n => row("{n % 8}")), is_first: false, is_last })
    for known, places in trail.places_of {
      expect places.is_sorted() and places.all(index => trail.rows.get(index) == known)
    }

    expect trail.places_of.values().sum(places => places.size) == trail.rows.size
  }
}
