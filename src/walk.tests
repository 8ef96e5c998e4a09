import random
import ./register { Register, is_in }
import ./samples { Copies, plain_rows, row, with_copies }
import ./sizing { Sizing }

data Outcome {
  gaps: List<Gap>,
  requests: Int,
  seen: Map<Text, Row>,
  vanished: Map<Text, Row>,
  repeated: Row?,
}

// Walks the register, and checks that nothing unchanged is missed. `serve` is given the number of
// the request, from 0. It may change the register before it answers, and returns none to fail.
fn walk_with(
  paging: Paging,
  take register: Register,
  page_size: Size,
  serve: fn(edit Register, Int, Window) -> Reply?,
) -> Outcome {
  first = Window { offset: 0, limit: page_size }
  var walk =
    Walk.new(paging, first, serve(edit register, 0, first) else panic("the first page is served"))
  var requests = 1
  while walk.next_window() is some(window) {
    match serve(edit register, requests, window) {
      some(reply) => walk.record(window, reply)
      none => walk.record_failure()
    }

    requests += 1
  }

  gaps = walk.unverified()
  expect register.missed(walk.seen.newest.keys(), gaps).is_empty()
  Outcome {
    gaps,
    requests,
    seen: walk.seen.newest,
    vanished: walk.vanished,
    repeated: walk.overlaps.trail.repeated,
  }
}

// Walks 5,000 entries by pages of 100. The change comes when 2,000 of them have been read.
fn walk_with_one_change(change: fn(edit Register)) -> Outcome {
  walk_with(:offset, Register.new(5000), 100, (register, request, window) => {
    if request == 21 { change(edit register) }
    register.reply(window)
  })
}

test "a still list of any size is verified" {
  size = each(0..14)
  outcome = walk_with(
    :offset,
    Register.new(size),
    each(2..7),
    (register, _, window) => register.reply(window),
  )
  expect outcome.gaps.is_empty() and outcome.seen.size == size and outcome.vanished.is_empty()
}

test "a calm list takes few extra requests" {
  (paging, most) = each((Paging.offset, 53), (Paging.numbered, 65))
  outcome =
    walk_with(paging, Register.new(5000), 100, (register, _, window) => register.reply(window))
  expect outcome.gaps.is_empty() and outcome.requests <= most
}

test "the walk backs up for the rows that slipped past" {
  closed = each(5, 6, 100, 1500)
  outcome = walk_with_one_change(register => register.close(0, closed))
  expect outcome.gaps.is_empty() and outcome.seen.size == 5000 and outcome.requests <= 64
}

test "the walk jumps over the rows that slid back into view" {
  outcome = walk_with_one_change(register => for _ in 0..1500 { register.add(0) })
  expect outcome.gaps.is_empty() and outcome.requests <= 58
}

test "the walk finds its place when the rows it just read are all closed" {
  closed = each(5, 50, 100, 150, 766, 1300, 2000)
  var rows_read = 0
  outcome = walk_with(each(Paging.all), Register.new(5000), 100, (register, _, window) => {
    if rows_read >= 2000 and register.rows.size == 5000 {
      register.close(rows_read - closed, rows_read)
    }

    rows_read = window.offset + window.limit
    register.reply(window)
  })

  expect outcome.gaps.is_empty() and outcome.seen.size == 5000
}

test "the walk reads through a block that's added right behind it" {
  outcome = walk_with_one_change(register => for _ in 0..700 { register.add(1_990_500) })
  expect outcome.gaps.is_empty() and outcome.seen.size == 5700
}

// Adds `count` entries just before the one at `place`, when `moment` requests have been made.
fn check_import(
  paging: Paging,
  page_size: Size,
  size: Size,
  count: Size,
  place: Size,
  moment: Int,
) {
  outcome = walk_with(paging, Register.new(size), page_size, (register, request, window) => {
    if request == moment { register.add_together(count, place * 1000 + 500) }
    register.reply(window)
  })

  expect outcome.gaps.is_empty() and outcome.vanished.is_empty()
}

test "an import as large as the list leaves it verified, wherever it lands" {
  set_time_limit(120s)
  check_import(each(Paging.all), 20, 3000, 3000, place: 300 * each(0..=10), moment: 150)
}

test "an import smaller than the list leaves it verified, whenever it lands" (
  paging: Paging,
  is_default_size: Bool,
  extra_size: u16,
  percent: u8,
  distance: u16,
  moment_choice: u16,
) {
  page_size = if is_default_size { 100 } else { 20 }
  size = 200 + Int(extra_size) % 2000
  moment = 1 + moment_choice % (size / page_size)

  // The place is counted back from about where the walk has got to, and wraps around.
  place = (moment * page_size - distance).floor_mod(size + 1)
  check_import(paging, page_size, size, size * (100 - percent % 100) / 100, place, moment)
}

test "an overlapping row that's renamed to a place far ahead doesn't pass for the overlap" {
  outcome = walk_with_one_change(register => {
    register.rename(1999, 2_320_500)
    register.close(0, 300)
  })

  expect outcome.gaps.is_empty() and outcome.seen["e1999"].version == 2
  expect outcome.vanished.is_empty()
}

test "rows that drop out of an overlap are noticed" {
  outcome = walk_with_one_change(register => {
    register.close(1998, 1999)
    register.rename(1997, 0)
  })

  expect outcome.vanished.keys().sorted() == ["e1997", "e1998"]
}

test "a first page that comes back empty doesn't make entries drop out" {
  var is_due = true
  outcome = walk_with(:offset, Register.new(1000), 100, (register, request, window) => {
    if request == 0 or not is_due { return register.reply(window) }

    // Empty pages make the walk back up, as far as the start.
    is_due = window.offset > 0
    if request < 5 { register.reply(window) } else { Reply { rows: [], total: 1000 } }
  })

  expect outcome.gaps.is_empty() and outcome.vanished.is_empty()
}

test "the walk keeps up with a batch job that slides the list at every request" {
  slide = each(-70, 70, 250)
  outcome = walk_with(each(Paging.all), Register.new(3000), 100, (register, request, window) => {
    if request == 0 {
      for _ in 0..4000 { register.add(0) }
    }

    if slide > 0 {
      for _ in 0..slide { register.add(0) }
    }

    if slide < 0 and request > 30 and register.rows.size > 3100 { register.close(0, -slide) }
    register.reply(window)
  })

  expect outcome.gaps.is_empty()
}

test "the walk outlasts a purge that closes entries faster than they're read" {
  outcome = walk_with(each(Paging.all), Register.new(6000), 100, (register, _, window) => {
    if register.rows.size > 1000 { register.close(0, 120) }
    register.reply(window)
  })

  expect outcome.gaps.is_empty()
}

test "busy clerks leave nothing unverified" {
  changes = each(1, 10, 50)
  var at_end = List<Row>()
  outcome = walk_with(
    each(Paging.all),
    Register.new(2000, seed: u64(each(1..6))),
    50,
    (register, _, window) => {
      register.churn(changes)
      at_end = register.rows
      register.reply(window)
    },
  )

  expect outcome.gaps.is_empty()

  // Nor does an unchanged entry seem to drop out, which would put the whole list in doubt.
  for _, dropped in outcome.vanished { expect not at_end.has(dropped) }
}

test "a stretch that can't be read is skipped and reported" {
  outcome = walk_with(:offset, Register.new(1000), 100, (register, _, window) => {
    reply = register.reply(window)
    if reply.rows.any(row => row.id == "e500") { none } else { reply }
  })

  expect outcome.gaps.map(gap => (gap.after?.id, gap.before?.id)) == [("e479", "e575")]
  expect outcome.seen.size == 905
}

test "a stretch that changes at every request is reported, and the rest is still read" {
  end = each(600, 1000)
  outcome = walk_with(each(Paging.all), Register.new(5000), 100, (register, _, window) => {
    for index in 500..end { register.touch(index) }
    register.reply(window)
  })

  expect outcome.seen.size == 5000 and outcome.requests <= 130
  expect outcome.gaps.size == 1 and outcome.gaps[0].before is not none
}

test "if ties are broken anew for each page, one unreadable page doesn't explain what's missed" {
  var rng = random.new(1)
  outcome = walk_with(:offset, Register.new(5000), 100, (register, _, window) => {
    if window.offset <= 4800 < window.offset + window.limit { return none }

    // Each 40 entries are a block of flats with one address.
    var rows = copy register.rows
    for start in 0..5000 by 40 { rng.shuffle(edit rows[start..start + 40]) }
    Register.of(rows).reply(window)
  })

  expect outcome.gaps == [Gap { after: none, before: none }]
}

test "a server's own limit on a page isn't taken for the end" {
  outcome = walk_with(each(Paging.all), Register.new(200), 100, (register, _, window) => {
    register.reply(Window { ..window, limit: min(window.limit, 30) })
  })

  expect outcome.gaps.is_empty() and outcome.seen.size == 200
}

// What a server may do when it's asked for a page that it doesn't have.
type PastTheEnd = sends_no_rows | refuses | repeats_last_page

fn check_fixed_size(count: Size, size: Size, page_size: Size, past_the_end: PastTheEnd) {
  require size >= 1

  pages = max(count.ceil_div(size), 1)
  outcome = walk_with(:numbered, Register.new(count), page_size, (register, _, window) => {
    cut = Sizing.fixed(size).page_for(window)
    if cut.offset < pages * size { return register.reply(cut) }
    match past_the_end {
      :sends_no_rows => register.reply(cut)
      :refuses => none
      :repeats_last_page => register.reply(Window { offset: (pages - 1) * size, limit: size })
    }
  })

  expect outcome.seen.size == count and outcome.requests <= pages + 10
  if count <= size and count < page_size {
    expect outcome.gaps.is_empty() and outcome.requests == 1
  } else {
    expect outcome.gaps == [Gap { after: none, before: none }]
  }
}

test "every small list is read whole from numbered pages of any fixed size" {
  for count in 0..=20 {
    for size in 1..=9 {
      for page_size in 2..=8 {
        for past_the_end in PastTheEnd.all {
          check_fixed_size(count, size, page_size, past_the_end)
        }
      }
    }
  }
}

test "any list is read whole from pages of a fixed size, whatever size is asked for" (
  full_pages: u8,
  rest: u8,
  extra_size: u8,
  extra_page_size: u8,
  past_the_end: PastTheEnd,
) {
  size = 1 + Int(extra_size)
  count = Int(full_pages) % 8 * size + Int(rest) % size
  check_fixed_size(count, size, 2 + Int(extra_page_size), past_the_end)
}

// Walks numbered pages that all have 10 rows. `serve` is given the page's number and its true
// reply.
fn sweep_with(count: Size, serve: fn(Int, Reply) -> Reply?) -> Outcome {
  walk_with(:numbered, Register.new(count), 10, (register, _, window) => {
    serve(window.offset / window.limit + 1, register.reply(Sizing.fixed(10).page_for(window)))
  })
}

test "pages of a fixed size that fail are skipped further and further, and the rest is read" {
  // From the first that fails, it tries the pages that are 1, 2, 4, 8 and so on further.
  (first_bad, bad_pages, lost_pages) =
    each((2, 1, 1), (2, 2, 2), (3, 3, 4), (3, 64, 64), (3, 65, 98), (100, 1, 1))
  outcome = sweep_with(1000, (number, reply) => {
    if first_bad <= number < first_bad + bad_pages { none } else { reply }
  })

  expect outcome.seen.size == 1000 - 10 * lost_pages
  expect outcome.gaps == [Gap { after: none, before: none }]
}

test "an empty page of a fixed size isn't the end, unless the total says so" {
  empty_page = each(2, 5)
  outcome = sweep_with(100, (number, reply) => {
    if number == empty_page { Reply { rows: [], total: 100 } } else { reply }
  })

  expect outcome.seen.size == 90
}

test "pages of a fixed size aren't asked for all the way to a total that's far too high" {
  outcome = sweep_with(100, (_, reply) => Reply { ..reply, total: 1_000_000 })
  expect outcome.seen.size == 100 and outcome.requests == 2 + 10 + 30 + 6
}

test "pages of a fixed size are read past a total that's out of date" {
  expect sweep_with(95, (_, reply) => Reply { ..reply, total: 50 }).seen.size == 95
}

test "pages of a fixed size aren't verified, even where a slide makes them overlap" {
  count = each(11..40)
  outcome = walk_with(:numbered, Register.new(count), 10, (register, request, window) => {
    if request > 0 { register.add(0) }
    register.reply(Sizing.fixed(10).page_for(window))
  })

  expect outcome.gaps == [Gap { after: none, before: none }]
  expect Register.new(count).rows.all(entry => outcome.seen.has(entry.id))
}

test "a server that honors the size, or caps it, is verified whichever request fails" {
  (count, page_size, failing) = (each(20, 25, 38, 39, 40, 100), each(20, 50), each(1..4))
  outcome = walk_with(:numbered, Register.new(count), page_size, (register, request, window) => {
    if request == failing { return none }
    register.reply(Window { ..window, limit: min(window.limit, 20) })
  })

  expect outcome.gaps.is_empty() and outcome.seen.size == count
}

test "a server that sends one row more than it's asked for isn't taken to ignore the size" {
  outcome = walk_with(:numbered, Register.new(100), 20, (register, _, window) => {
    register.reply(Window { ..window, limit: window.limit + 1 })
  })

  expect outcome.gaps.is_empty() and outcome.seen.size == 100
}

test "a server that has been seen to honor the size isn't asked for the first page again" {
  _ = walk_with(:numbered, Register.new(500), 100, (register, request, window) => {
    expect request == 0 or window.offset > 0
    if request == 2 { none } else { register.reply(window) }
  })
}

fn check_few_sizes(count: Size, offered: [Size], rounding: Sizing, page_size: Size, failing: Int) {
  size = rounding.size_for(page_size, offered)
  var is_noticeable = true
  outcome = walk_with(:numbered, Register.new(count), page_size, (register, request, window) => {
    if request == failing { return none }
    if request == 1 { is_noticeable = not offered.has(window.limit) }
    register.reply(rounding.page_for(window, offered))
  })

  // README.md gives this limit: a server passes if it offers the second page's size.
  if not is_noticeable and outcome.gaps.is_empty() { return }

  // A page that fails is passed over, once they're being read in turn.
  expect outcome.seen.size >= count - if failing >= 2 { size } else { 0 }
  expect outcome.requests <= count.ceil_div(size) + 10 and outcome.vanished.is_empty()
  is_on_one_page = count <= size and count < page_size
  expect outcome.gaps == if is_on_one_page { [] } else { [Gap { after: none, before: none }] }
}

test "a list of any length is read whole from pages of a few sizes, and isn't verified" {
  rounding =
    each(Sizing.rounds_down, :rounds_up, :defaults_to(10), :defaults_to(20), :defaults_to(50))
  page_size = each(10, 25, 40, 50)
  for count in 0..=130 {
    check_few_sizes(count, [10, 25, 50], rounding, page_size, failing: -1)
  }
}

test "from pages of any few sizes, one request that fails costs at most its page" (
  count: u16,
  choices: [Bool; 6],
  rounding_choice: u8,
  page_size_choice: u8,
  failing: u8,
) {
  var offered: List<Size> = [10]
  for at, size in [20, 25, 30, 50, 60, 100] {
    if choices[at] { offered.push(size) }
  }

  default = offered[rounding_choice / 3 % offered.size]
  rounding = [Sizing.rounds_down, :rounds_up, :defaults_to(default)][rounding_choice % 3]
  page_size = 10 + 5 * (Int(page_size_choice) % 30)
  check_few_sizes(count % 500, offered, rounding, page_size, failing: 1 + failing % 20)
}

test "a short list doesn't take many requests because the first page of its sweep fails" {
  check_few_sizes(each(25, 26), [10, 25], :rounds_down, 25, failing: each(1..=5))
}

test "after a probe that fails, a page in one of the server's sizes doesn't pass the size check" {
  check_few_sizes(133, [10, 60, 100], :rounds_down, 100, failing: 2)
}

test "pages of a few sizes are all read after a first page that's short" {
  outcome = walk_with(:numbered, Register.new(300), 100, (register, request, window) => {
    cut = Sizing.rounds_down.page_for(window)
    register.reply(if request == 0 { Window { ..cut, limit: 37 } } else { cut })
  })

  expect outcome.seen.size == 300 and outcome.gaps == [Gap { after: none, before: none }]
}

test "a server that honors the size is verified, whichever one page is short" {
  (short, rows_sent) = (each(1..5), each(0, 1, 10, 18))
  for count in 0..=70 {
    outcome = walk_with(:numbered, Register.new(count), 20, (register, request, window) => {
      limit = if request == short { min(rows_sent, window.limit) } else { window.limit }
      register.reply(Window { ..window, limit })
    })

    expect outcome.gaps.is_empty() and outcome.seen.size == count
  }
}

type Fault = goes_down | ignores_offset | sends_nothing | understates_total | grows_forever

test "a server that never shows the end is given up on" {
  fault = each(Fault.all)
  outcome = walk_with(each(Paging.all), Register.new(30), 10, (register, request, window) => {
    match fault {
      :goes_down => if request == 0 { register.reply(window) } else { none }
      :ignores_offset => register.reply(Window { offset: 0, limit: 5 })
      :sends_nothing => Reply { rows: [], total: 30 }
      :understates_total => Reply { ..register.reply(window), total: 10 }
      :grows_forever => {
        for i in 0..12 { register.add(100_000 + request * 12 + i) }
        register.reply(window)
      }
    }
  })

  expect outcome.gaps.last() is some(gap) and gap.before is none
}

// The number of requests that a walk makes, if `serve` answers all but the first.
fn requests_until_over(first: Reply, serve: fn(Int) -> Reply?) -> Int {
  walk_with(:offset, Register.new(0), 10, (_, request, _) => {
    if request == 0 { first } else { serve(request) }
  }).requests
}

test "the walk gives up after the numbers of requests that the notes state" {
  first = Reply { rows: plain_rows(10), total: 30 }
  expect requests_until_over(first, _ => none) == 1 + 2 + 6
  expect requests_until_over(first, _ => first) == 1 + 30 + 6

  growing = requests_until_over(first, request => {
    Reply { rows: plain_rows(10, first: request * 9), total: 1_000_000 }
  })

  expect growing == 3 * 60 + 300
}

test "a server that keeps sending the same rows in a new order is only read as far as its total" {
  var rng = random.new(1), rows = plain_rows(10)
  requests = requests_until_over(Reply { rows, total: 30 }, _ => {
    rng.shuffle(edit rows)
    Reply { rows, total: 30 }
  })

  expect requests <= 60  // The limit on requests would allow 480.
}

test "each stretch that can't be read gets the same patience" {
  outcome = walk_with(:offset, Register.new(1000), 10, (register, _, window) => {
    reply = register.reply(window)
    if reply.rows.any(row => row.id.ends_with("50")) { none } else { reply }
  })

  expect outcome.gaps.size == 10 and outcome.gaps.all(gap => gap.before is not none)
}

test "setbacks that are far apart don't add up to giving up" {
  outcome = walk_with(:offset, Register.new(5000), 100, (register, request, window) => {
    if request == 3 or request == 10 { return none }
    if request == 21 { register.close(0, 1000) }
    if request == 20 { return none }
    register.reply(window)
  })

  expect outcome.gaps.is_empty()
}

test "the walk skips further and further, to get past a long stretch that fails or comes back empty" {
  // It resumes 31 pages past e108, less the overlap, which an empty page widens from 1 to 5.
  (is_failing, resumed_at) = each((true, "e418"), (false, "e414"))
  outcome = walk_with(:offset, Register.new(1000), 10, (register, _, window) => {
    if window.offset < 100 or window.offset >= 300 { return register.reply(window) }
    if is_failing { none } else { Reply { rows: [], total: 1000 } }
  })

  expect outcome.gaps.map(gap => (gap.after?.id, gap.before?.id)) == [("e108", resumed_at)]
}

// What may go on in one stretch of the list, for the whole of a run.
type Trouble = fails_to_load | comes_back_empty | all_change | most_change | half_change

test "whatever goes on in one stretch, the list on both sides is read and verified" (
  paging: Paging,
  trouble: Trouble,
  extra_page_size: u8,
  place: u8,
  width: u8,
  seed: u64,
) {
  page_size = 20 + Int(extra_page_size) % 20
  start = page_size + Int(place)
  end = start + 1 + Int(width)

  // The skips double, so they may overshoot by as much as they've covered.
  clear_from = end + (end - start) + 5 * page_size
  size = clear_from + 5 * page_size
  var rng = random.new(seed)
  outcome = walk_with(paging, Register.new(size), page_size, (register, _, window) => {
    is_in_window = window.offset < end and start < window.offset + window.limit
    percent = match trouble {
      :fails_to_load => if is_in_window { return none } else { 0 }
      :comes_back_empty => if is_in_window { return Reply { rows: [], total: size } } else { 0 }
      :all_change => 100
      :most_change => 90
      :half_change => 50
    }

    for index in start..end {
      if rng.below(100) < percent { register.touch(index) }
    }

    register.reply(window)
  })

  for index, entry in Register.new(size).rows {
    if index < start - 2 * page_size or index >= clear_from {
      expect outcome.seen.has(entry.id) and not outcome.gaps.any(gap => is_in(gap, entry))
    }
  }
}

fn check_still_list(paging: Paging, rows: [Row], page_size: Size) {
  outcome =
    walk_with(paging, Register.of(rows), page_size, (register, _, window) => register.reply(window))
  expect outcome.vanished.is_empty() and rows.all(entry => outcome.seen.has(entry.id))
  expect outcome.gaps.is_empty() or outcome.gaps == [Gap { after: none, before: none }]
  expect outcome.requests <= 2 * rows.size.ceil_div(page_size) + 10
  if outcome.repeated is some(named) { expect rows.count(entry => entry == named) > 1 }
}

test "wherever a still list repeats a row, it's read whole, and no entry seems to drop out" {
  (paging, rows) = (each(Paging.all), Register.new(70).rows)
  for original in u16(0)..70 {
    for place in u16(0)..=70 {
      check_still_list(paging, with_copies(rows, [Copies { original, place }]), 20)
    }
  }
}

test "a long run of copies, of one row or of a few in turn, makes no entry seem to drop out" {
  (size, count, step) = each((93, 99, 0), (9, 60, 1), (300, 250, 0), (300, 250, 150))
  rows =
    with_copies(Register.new(size).rows, [Copies { original: 0, place: 0, count, step: u8(step) }])
  check_still_list(each(Paging.all), rows, 20)
}

test "copies of the last known row, on two pages in a row, aren't taken for a batch job" {
  rows = with_copies(Register.new(134).rows, [
    Copies { original: 0, place: 64, count: 8, step: 0 },
    Copies { original: 40, place: 82, count: 26, step: 216 },
    Copies { original: 83, place: 65, count: 30, step: 216 },
  ])
  check_still_list(:numbered, rows, 64)
}

test "no entry seems to drop out for any number of copies, in any places" (
  paging: Paging,
  size: u8,
  extra_page_size: u8,
  batches: List<Copies>,
) {
  rows = with_copies(Register.new(1 + Int(size)).rows, batches.first_items(4))
  check_still_list(paging, rows, 20 + Int(extra_page_size) % 81)
}

test "however far the list slides, a copy hides nothing, unless a page starts with it" (
  paging: Paging,
  original: u8,
  distance: u8,
  closed: u8,
  slide_at: u8,
  failures: u8,
) {
  rows = Register.new(600).rows
  repeated = rows[original]
  start = Register.of(with_copies(rows, [Copies { original, place: u16(original) + 1 + distance }]))
  moment = 1 + slide_at % 12
  var kept = List<Row>()
  outcome = walk_with(paging, start, 30, (register, request, window) => {
    if request == moment { register.close(0, closed) }
    if moment <= request < moment + failures % 4 { return none }
    if register.rows.find_last(repeated) == window.offset { register.add(0) }
    kept = register.rows
    register.reply(window)
  })

  // `walk_with` has checked that nothing is missed outside the gaps.
  expect outcome.vanished.all((_, dropped) => dropped == repeated or not kept.has(dropped))
}

// A reply that needn't have anything to do with the request. Its rows may repeat.
data Nonsense { numbers: List<u8>, total: Size }

fn Nonsense.reply(self) -> Reply {
  Reply { rows: @numbers.map(n => row("e{n % 12}", version: n % 5 / 4)), total: @total }
}

test "whatever the server sends, the walk ends without a panic" (
  paging: Paging,
  page_size: u8,
  first: Nonsense,
  later: List<Nonsense?>,
) {
  outcome = walk_with(paging, Register.new(0), 2 + Int(page_size), (_, request, _) => {
    if request == 0 { return first.reply() }
    (try try later.get(request - 1)).reply()
  })

  // Once the replies run out, it fails twice and skips six times at most.
  expect outcome.requests <= 1 + later.size + 8
}

test "a total that leaps as far as it can doesn't lead to an offset that can't be asked for" {
  first = Reply { rows: plain_rows(20), total: 0 }
  requests = requests_until_over(first, _ => Reply { rows: [], total: 1 << 56 })
  expect requests == 1 + 30 + 6
}

// What happens before one request.
data Turn { changes: u8, is_failing: Bool }

test "whatever the clerks do, nothing unchanged is missed" (
  paging: Paging,
  size: u8,
  page_size: u8,
  seed: u64,
  turns: List<Turn>,
) {
  outcome = walk_with(
    paging,
    Register.new(size, seed),
    2 + Int(page_size) % 20,
    (register, request, window) => {
      if request > 0 and turns.get(request - 1) is some(turn) {
        register.churn(turn.changes % 40)
        if turn.is_failing { return none }
      }

      register.reply(window)
    },
  )

  expect outcome.repeated is none
}
