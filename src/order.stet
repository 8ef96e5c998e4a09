// Checks an assumption that all verifying rests on: that unchanged entries never swap places.
import ./listing { Reply, Row }

spec fn comes_before(rows: [Row], first: Row, second: Row) -> Bool {
  any j in 0..rows.size {
    any i in 0..j { rows[i] == first and rows[j] == second }
  }
}

// Whether the two pages show the same two rows in opposite orders.
pub spec fn show_a_swap(earlier: [Row], later: [Row]) -> Bool {
  any a in earlier {
    any b in earlier {
      a != b and comes_before(earlier, a, b) and comes_before(later, b, a)
    }
  }
}

// Whether any two pages in a row do.
pub spec fn has_a_swap(replies: [Reply]) -> Bool {
  any i in 1..replies.size { show_a_swap(replies[i - 1].rows, replies[i].rows) }
}

// Two rows, in the order that the earlier of two pages had them.
pub data Swap { first: Row, second: Row }

// Compares each page with the one that was read before it.
pub type OrderCheck {
  // The first swap that was seen.
  pub readonly swap: Swap? = none,
  latest: List<Row> = [],
  pub readonly replies: ProofOnly<List<Reply>> = proof_only([]),
}
  claim @latest == if @replies.last() is some(reply) { reply.rows } else { [] }
  claim (@swap is not none) == has_a_swap(@replies)

pub fn OrderCheck.new() -> OrderCheck { OrderCheck {} }

pub fn OrderCheck.add(edit self, reply: Reply) {
  claim @replies == old @replies + [reply]

  if @swap is none { @swap = find_swap(@latest, reply.rows) }
  @latest = reply.rows
  @replies = proof_only(@replies + [reply])
}

fn find_swap(earlier: [Row], later: [Row]) -> Swap? {
  claim (result is not none) == show_a_swap(earlier, later)
  claim if result is some(swap) {
    comes_before(earlier, swap.first, swap.second) and comes_before(later, swap.second, swap.first)
  }

  // If the shared rows are out of order at all, then so are two that follow each other.
  spans = spans_in(earlier)
  var previous: Row? = none
  for at, row in later {
    invariant if previous is some(known) { spans.has(known) and later[..at].has(known) }
    invariant every i in 0..at {
      if spans.get(later[i]) is some(passed) {
        previous is some(known) and (later[i] == known or passed.last < spans[known].first)
      }
    }

    invariant every j in 0..at {
      every i in 0..j {
        if later[i] != later[j] and spans.has(later[i]) and spans.has(later[j]) {
          spans[later[i]].last < spans[later[j]].first
        }
      }
    }

    span = spans.get(row) else continue
    if previous is some(other) and other != row and span.first < spans[other].last {
      return Swap { first: row, second: other }
    }

    previous = row
  }

  none
}

// A row's first and last positions on a page. They only differ if the server repeats the row.
data Span { first: Size, last: Size }

fn spans_in(rows: [Row]) -> Map<Row, Span> {
  claim every row, span in result {
    span.first <= span.last < rows.size and rows[span.first] == row and rows[span.last] == row
  }

  claim every at, row in rows {
    result.get(row) is some(span) and span.first <= at <= span.last
  }

  var spans = Map<Row, Span>()
  for at, row in rows {
    spans.get_or_insert(row, Span { first: at, last: at }).last = at
  }

  spans
}
