// Checks the assumption that all verifying rests on: that unchanged entries never swap places.
import ./listing { Reply, Row }

spec fn comes_before(rows: [Row], first: Row, second: Row) -> Bool {
  any j in 0..rows.size {
    any i in 0..j { rows[i] == first and rows[j] == second }
  }
}

// Whether the two pages show the same two rows in opposite orders.
pub spec fn show_a_swap(earlier: [Row], later: [Row]) -> Bool {
  any a in earlier {
    any b in earlier {
      a != b and comes_before(earlier, a, b) and comes_before(later, b, a)
    }
  }
}

// Whether any two pages in a row do.
pub spec fn has_a_swap(replies: [Reply]) -> Bool {
  any i in 1..replies.size { show_a_swap(replies[i - 1].rows, replies[i].rows) }
}
