// The reasons to call nothing verified. Only overlaps verify anything, and they show nothing unless
// each row has one fixed place, and each page starts where it was asked to.
import ./coverage { Gap }
import ./listing { Row }
import ./order { Swap }

pub type Reason =
  | swapped(Swap)
  | repeated(Row)  // it came again, far from where it was first read
  | size_ignored
  | left_out(Row)  // a lookup found it unchanged, and no gap explains why the pages missed it

// What's unverified: the gaps, or the whole list if there's any reason for distrust.
pub fn unverified(take gaps: List<Gap>, reasons: [Reason]) -> List<Gap> {
  if reasons.is_empty() { gaps } else { [Gap { after: none, before: none }] }
}

// Tells the user, with a line for each reason.
pub fn announce(reasons: [Reason]) {
  for reason in reasons { Log.line(reason.message()) }
}

// Each has its own "rollcall: ", since an id that starts a LogLine is always put in quotes.
fn Reason.message(self) -> LogLine {
  match self {
    :swapped(Swap { first, second }) =>
      "rollcall: {first.id} and {second.id} swapped, so the order isn't fixed. Nothing is verified"
    :repeated(row) =>
      "rollcall: {row.id} came again later, so it's listed twice or moved. Nothing is verified"
    :size_ignored => "rollcall: the server doesn't use the page size that's asked for, so the pages can't overlap. Nothing is verified"
    :left_out(row) =>
      "rollcall: the pages left out {row.id}, which hasn't changed, so nothing is verified"
  }
}
