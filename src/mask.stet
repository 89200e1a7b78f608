// Sets of pixels, kept as horizontal spans.
//
// A list of spans is always in reading order, and no two of them overlap. So two lists can be
// combined in one pass, however many rows they have.

import ./geometry { Rect, nowhere }

// The pixels of row `y` from `left` up to but not including `right`. It's never empty.
pub data Span { y: i32, left: i32, right: i32 }

// Whether all of this span comes before all of the other, in reading order.
pub fn Span.precedes(self, other: Span) -> Bool {
  @y < other.y or (@y == other.y and @right <= other.left)
}

pub type Mask { pub readonly spans: List<Span>, pub readonly bounds: Rect }

pub fn Mask.new(take spans: List<Span>) -> Mask {
  first = spans.first() else return Mask { spans: [], bounds: nowhere }
  var left = first.left, right = first.right
  for span in spans {
    (left, right) = (min(left, span.left), max(right, span.right))
  }

  bounds = Rect { left, top: first.y, right, bottom: spans[spans.size - 1].y + 1 }
  Mask { spans, bounds }
}

// Sets `rest` to the pixels of `spans` that `cover` doesn't have.
pub fn subtract(spans: [Span], cover: [Span], edit rest: List<Span>) {
  rest.clear()
  var next = 0
  for span in spans {
    next = skip_to(span, cover, next)
    var left = span.left
    while next < cover.size and not span.precedes(cover[next]) {
      over = cover[next]
      if left < over.left { rest.push(Span { y: span.y, left, right: over.left }) }
      left = over.right
      if left >= span.right { break }  // What's left of `over` may cover the next span too.
      next += 1
    }

    if left < span.right { rest.push(Span { y: span.y, left, right: span.right }) }
  }
}

// Returns the position of the first span of `cover`, from `start` on, that doesn't precede `span`.
// That's usually a step or two away, but a long fence has hundreds of spans in each row.
inline fn skip_to(span: Span, cover: [Span], start: Int) -> Int {
  for at in start..start + 4 {
    if at >= cover.size or not cover[at].precedes(span) { return at }
  }

  var at = start + 4, stride = 4
  while at + stride < cover.size and cover[at + stride].precedes(span) {
    at += stride
    stride *= 2
  }

  at + cover[at..min(at + stride, cover.size)].partition_point(over => over.precedes(span))
}
