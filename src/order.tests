import ./samples { page, row }

fn swap_in(pages: [Str]) -> (Text, Text)? {
  var check = OrderCheck.new()
  for words in pages { check.add(Reply { rows: page(words).rows, total: 9 }) }
  check.swap.map(swap => (swap.first.id, swap.second.id))
}

test swap_in {
  ["a b c", "b c d"]         => none
  ["a b c d", "x a y d"]     => none
  ["a a b", "a b b"]         => none
  ["a b c", "c b d"]         => ("b", "c")
  ["a b c d", "d x a"]       => ("a", "d")
  ["a b a", "a b"]           => ("b", "a")
  ["a b", "b a", "a b", "c"] => ("a", "b")
}

test "a row that has changed may move" {
  expect find_swap(page("a b").rows, [row("b", version: 2), row("a")]) is none
}
