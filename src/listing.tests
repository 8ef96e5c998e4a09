import ./samples { page }

// Whether a reply of these rows, for four rows from this offset, is at the list's start and its
// end.
fn ends_shown(offset: Size, ids: Str, total: Size) -> (Bool, Bool) {
  made = Reply { rows: page(ids).rows, total }.into_page(Window { offset, limit: 4 })
  (made.is_first, made.is_last)
}

test ends_shown {
  0, "", 0        => (true, true)
  0, "a b c", 3   => (true, true)
  1, "b c", 3     => (false, true)
  1, "b c", 9     => (false, false)  // The server sent fewer rows than it has.
  1, "b c d e", 5 => (false, false)  // The total may have been counted before a row was added.
  1, "b c", 2     => (false, false)
  7, "", 3        => (false, false)
}
