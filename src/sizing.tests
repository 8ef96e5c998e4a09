// What a server makes of the size that a numbered page is asked for in.
import ./listing { Window }

pub type Sizing =
  | honors
  | caps_at(Size)
  | fixed(Size)
  // These are what it does with a size that it doesn't offer.
  | rounds_down
  | rounds_up
  | defaults_to(Size)

const usual_sizes: List<Size> = [10, 25, 50, 100]

// `offered` has the server's sizes, from the smallest.
pub fn Sizing.size_for(self, asked: Size, offered: [Size] = usual_sizes) -> Size {
  match self {
    :honors => asked
    :caps_at(most) => min(asked, most)
    :fixed(size) => size
    :rounds_down => offered.last_where(size => size <= asked) else offered[0]
    :rounds_up => offered.first_where(size => size >= asked) else offered[offered.size - 1]
    :defaults_to(size) => if offered.has(asked) { asked } else { size }
  }
}

// The page with the window's number, in the size that the server uses.
pub fn Sizing.page_for(self, asked: Window, offered: [Size] = usual_sizes) -> Window {
  size = @size_for(asked.limit, offered)
  Window { offset: asked.offset / asked.limit * size, limit: size }
}
