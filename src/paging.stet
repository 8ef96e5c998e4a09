// The two ways in which a server may take a position, and the windows that each allows.
import ./listing { Window }

// With numbered pages, a window has to start at a multiple of its own size.
pub type Paging = offset | numbered

// The names of the two parameters that ask for a window. `first` is the position of the first row,
// or of the first numbered page.
pub data Query { position: Text, size: Text, first: Int }

pub table Paging.default_query(self) -> Query {
  :offset   => Query { position: "offset", size: "limit", first: 0 }
  :numbered => Query { position: "page", size: "size", first: 1 }
}

// The best window to straddle `position`, with `overlap` rows before it.
pub fn Paging.window(self, position: Int, overlap: Int, page_size: Size) -> Window {
  require overlap >= 0, page_size >= 1
  claim 1 <= result.limit <= page_size
  claim if self is :numbered { result.offset % result.limit == 0 }

  if position <= overlap { return Window { offset: 0, limit: page_size } }
  if self is :offset {
    return Window { offset: position - overlap, limit: page_size }
  }

  // Pages of one size never overlap, but each size breaks the list at different places. The product
  // favors a page that has enough known rows and many new ones.
  var best = Window { offset: 0, limit: 1 }, best_score = -1
  for size in 1..=page_size {
    offset = (position - 1) / size * size
    score = min(position - offset, overlap) * (offset + size - position)
    if score >= best_score {
      best = Window { offset, limit: size }
      best_score = score
    }
  }

  best
}

expect Paging.offset.window(100, 5, 100) == Window { offset: 95, limit: 100 }
expect Paging.numbered.window(100, 5, 100) == Window { offset: 95, limit: 95 }
expect Paging.numbered.window(3, 5, 100) == Window { offset: 0, limit: 100 }

test "a numbered page straddles any position" {
  for position in 1..3000 {
    window = Paging.numbered.window(position, 1, 20)
    expect window.offset < position < window.offset + window.limit
  }
}
