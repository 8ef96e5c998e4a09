import ./samples { page, row }

fn unverified_after(pages: [Str]) -> List<Gap> {
  var coverage = Coverage.new()
  for words in pages { coverage.place(page(words)) }
  coverage.unverified()
}

test "overlapping pages verify the whole list" {
  expect unverified_after(["[ a b c", "c d e", "d e f ]"]).is_empty()
}

test "an empty list is verified" { expect unverified_after(["[ ]"]).is_empty() }

test "pages that merely follow each other leave a gap" {
  expect unverified_after(["[ a b", "c d", "d e ]"]) == [Gap { after: row("b"), before: row("c") }]
}

test "the part that wasn't reached is a gap" {
  expect unverified_after([]) == [Gap { after: none, before: none }]
  expect unverified_after(["[ a b"]) == [Gap { after: row("b"), before: none }]
}

test "an empty page past the end verifies nothing" {
  expect unverified_after(["[ a b", "]"]) == [Gap { after: row("b"), before: none }]
}

test "a lone shared row only joins two pages if no new entry comes ahead of it" {
  var coverage = Coverage.new()
  coverage.place(page("[ a b c"))
  for words in ["c x", "c x c", "x b c", "x b y c", "[ x c"] {
    expect coverage.is_joined_by(page(words))
  }

  for words in ["x c", "x c y", "x c c"] { expect not coverage.is_joined_by(page(words)) }
  expect coverage.is_joined_by(Page { ..page(""), rows: [row("b", version: 2), row("c")] })
}

test "a row that has changed may have moved, so it doesn't join two pages" {
  var coverage = Coverage.new()
  coverage.place(page("[ a b"))
  expect coverage.is_joined_by(page("b c"))

  changed = each(row("b", version: 2), Row { ..row("b"), address: "Zoo Lane" })
  expect not coverage.is_joined_by(Page { ..page(""), rows: [changed, row("z")] })
}
