const total = 10_000

fn gained(rows: Size) -> Overlay { Overlay { rows_ahead: 0, rows_gained: rows, vanished: [] } }

// Reads the next page of 100, after the list has slid this far.
fn Navigator.advance(edit self, slide: Int = 0) {
  page_end = @window(total).offset + 100
  @found(page_end, gained(page_end - (@place + slide)))
}

// A navigator whose first unread row is at 1,050.
fn under_way() -> Navigator {
  var navigator = Navigator.new(:offset, 100)
  for _ in 0..11 { navigator.advance() }
  navigator
}

test "a calm list is read with a small overlap" {
  expect under_way().window(total) == Window { offset: 1045, limit: 100 }
}

test "the overlap widens after a slide, and narrows when the list is calm again" {
  var navigator = under_way()
  navigator.advance(slide: each(-4, 4))
  expect navigator.overlap() == 13
  navigator.advance(slide: 40)
  expect navigator.overlap() == 50
  for _ in 0..12 { navigator.advance() }
  expect navigator.overlap() == 5
}

test "the navigator backs up by longer and longer steps, as far as the start" {
  var navigator = under_way()
  for offset in [950, 850, 650, 250, 0, 0] {
    navigator.lost(total, growth: 0)
    expect navigator.window(total).offset == offset
  }
}

test "after growth of over a page, the navigator looks that far ahead once, then backs up again" {
  var navigator = under_way()
  for offset in [950, 4000, 850, 650] {
    navigator.lost(total, growth: 3000)
    expect navigator.window(total).offset == offset
  }
}

test "from known rows the navigator jumps to the first unread one, and halves a jump that fails" {
  var navigator = under_way()
  navigator.found(1145, Overlay { rows_ahead: 800, rows_gained: 0, vanished: [] })
  expect navigator.window(total).offset == 1945 - 50
  navigator.lost(total, growth: 0)
  expect navigator.window(total).offset == 1545 - 50
}

test "the navigator leads a list that keeps sliding one way" {
  var navigator = under_way()
  navigator.advance(slide: 30)
  expect navigator.window(total).offset == navigator.place - navigator.overlap()
  navigator.advance(slide: 20)
  expect navigator.window(total).offset == navigator.place + 20 - navigator.overlap()
}

test "the navigator stops leading the list once it's lost" {
  var navigator = under_way()
  for _ in 0..2 { navigator.advance(slide: 30) }
  navigator.lost(total, growth: 0)
  expect navigator.window(total).offset == navigator.place - 50 - navigator.overlap()
}

test "a slide is spread over the requests that it took, and the next is measured afresh" {
  var navigator = under_way()
  for _ in 0..3 { navigator.lost(total, growth: 0) }
  navigator.advance(slide: -400)
  expect navigator.slide == -100

  navigator.advance(slide: 8)
  expect navigator.slide == 8
  navigator.lost(total, growth: 0)
  expect navigator.window(total).offset == navigator.place - 50 - navigator.overlap()
}

test "the navigator doesn't aim past the end of a list that has shrunk" {
  expect under_way().window(300).offset == 295
}
