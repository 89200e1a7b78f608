// Sets of pixels, kept as horizontal spans.
//
// A list of spans is always in reading order, and no two of them overlap. So two lists can be
// combined in one pass, however many rows they have.

part proofs/mask

import ./geometry { Bounds, Rect, nowhere }

// The pixels of row `y` from `left` up to but not including `right`. It's never empty.
pub data Span { y: i32, left: i32, right: i32 }

// Whether all of this span comes before all of the other, in reading order.
pub fn Span.precedes(self, other: Span) -> Bool {
  @y < other.y or (@y == other.y and @right <= other.left)
}

pub type Mask { pub readonly spans: List<Span>, pub readonly bounds: Rect }
  claim is_ordered(@spans)
  claim [@bounds.left, @bounds.top, @bounds.right, @bounds.bottom].all(
    edge => -(1 << 31) <= edge <= 1 << 31
  )
  claim every span in @spans {
    @bounds.left <= span.left
      and span.right <= @bounds.right
      and @bounds.top <= span.y < @bounds.bottom
  }

pub fn Mask.new(take spans: List<Span>) -> Mask {
  proved require is_ordered(spans)
  claim result.spans == spans
  claim spans.is_empty() or result.bounds.is_smallest_around((x, y) => has(spans, y, x))

  first = spans.first() else return Mask { spans: [], bounds: nowhere }
  var left = first.left, right = first.right
  for span in spans {
    invariant spans.any(edge => edge.left == left) and spans.any(edge => edge.right == right)

    (left, right) = (min(left, span.left), max(right, span.right))
  }

  bounds = Rect { left, top: first.y, right, bottom: spans[spans.size - 1].y + 1 }
  prove every span in spans {
    has(spans, span.y, span.left) and has(spans, span.y, span.right - 1)
  }

  Mask { spans, bounds }
}

pub fn Mask.has_pixel(self, x: Int, y: Int) -> Bool {
  claim result == has(@spans, y, x)

  next = @spans.partition_point(span => span.y < y or (span.y == y and span.right <= x))
  @spans.get(next) is some(span) and span.y == y and span.left <= x
}

pub fn count_pixels(spans: [Span]) -> Int { spans.sum(span => Int(span.right) - span.left) }

// Returns the pixels of spans that may overlap, and may be in any order.
pub fn union(take spans: List<Span>) -> List<Span> {
  claim is_ordered(result)
  claim every y: Int, x: Int { has(result, y, x) == has(old spans, y, x) }

  spans.sort_by(span => (span.y, span.left))
  var merged = List<Span>()
  for done, span in spans {
    invariant every y: Int, x: Int { has(merged, y, x) == has(spans[..done], y, x) }
    invariant every piece in merged {
      every later in spans[done..] {
        piece.y < later.y or (piece.y == later.y and piece.left <= later.left)
      }
    }

    if span.left >= span.right { continue }
    if merged.last() is some(last) and not last.precedes(span) {
      merged[merged.size - 1].right = max(last.right, span.right)
    } else {
      merged.push(span)
    }
  }

  merged
}

// Sets `rest` to the pixels of `spans` that `cover` doesn't have.
pub fn subtract(spans: [Span], cover: [Span], edit rest: List<Span>) {
  proved require is_ordered(spans) and is_ordered(cover)
  claim every y: Int, x: Int {
    has(rest, y, x) == (has(spans, y, x) and not has(cover, y, x))
  }

  // So what's left can be cut by the next outline.
  claim is_ordered(rest)

  rest.clear()
  rest.reserve(spans.size)
  var next = 0
  for done, span in spans {
    invariant if done < spans.size {
      every piece in rest { piece.precedes(spans[done]) }
    }

    invariant if done < spans.size {
      every j in 0..next { cover[j].precedes(spans[done]) }
    }

    // `rest` is the answer for the spans that are done.
    invariant every y: Int, x: Int {
      has(rest, y, x) == (has(spans[..done], y, x) and not has(cover, y, x))
    }

    next = skip_to(span, cover, next)
    var left = span.left
    while next < cover.size and not span.precedes(cover[next]) {
      invariant span.left <= left < span.right and is_ordered(rest)
      invariant every piece in rest { piece.precedes(Span { ..span, left }) }
      invariant every j in 0..next { cover[j].precedes(Span { ..span, left }) }
      invariant if next < cover.size {
        cover[next].y > span.y or (cover[next].y == span.y and cover[next].right > left)
      }

      invariant every y: Int, x: Int {
        has(rest, y, x)
          == ((has(spans[..done], y, x) or (y == span.y and span.left <= x < left))
            and not has(cover, y, x))
      }

      over = cover[next]
      if left < over.left { rest.push(Span { y: span.y, left, right: over.left }) }
      left = over.right
      if left >= span.right { break }  // What's left of `over` may cover the next span too.
      next += 1
    }

    if left < span.right { rest.push(Span { y: span.y, left, right: span.right }) }
  }
}

// Returns the pixels of `clip` that `spans` don't have, but that are directly left of, right of,
// above or below one that they do.
pub fn around(spans: [Span], clip: Bounds) -> List<Span> {
  proved require is_ordered(spans)
  proved require every y: Int, x: Int {
    if has(spans, y, x) { clip.has(x, y) }
  }

  claim is_ordered(result)
  claim every y: Int, x: Int {
    has(result, y, x) == (clip.has(x, y) and not has(spans, y, x) and is_within_one(spans, y, x))
  }

  var grown = List<Span>(), border = List<Span>()
  for done, span in spans {
    invariant every v: Int, u: Int {
      has(grown, v, u) == (clip.has(u, v) and is_within_one(spans[..done], v, u))
    }

    prove has(spans, span.y, span.left) and has(spans, span.y, span.right - 1)
    Span { y, left, right } = span
    if y > clip.top { grown.push(Span { ..span, y: y - 1 }) }
    grown.push(Span { y, left: max(left - 1, 0), right: min(right + 1, i32(clip.right)) })
    if y + 1 < clip.bottom { grown.push(Span { ..span, y: y + 1 }) }
  }

  subtract(union(grown), spans, edit border)
  border
}

// Whether the spans have this pixel, or one that shares an edge with it.
pub spec fn is_within_one(spans: [Span], y: Int, x: Int) -> Bool {
  has(spans, y, x)
    or has(spans, y, x - 1)
    or has(spans, y, x + 1)
    or has(spans, y - 1, x)
    or has(spans, y + 1, x)
}

// Returns the position of the first span of `cover`, from `start` on, that doesn't precede `span`.
// That's usually a step or two away, but a long fence has hundreds of spans in each row.
inline fn skip_to(span: Span, cover: [Span], start: Int) -> Int {
  claim if 0 <= start <= cover.size { start <= result <= cover.size }
  claim if 0 <= start <= cover.size and is_ordered(cover) {
    (every j in start..result { cover[j].precedes(span) })
      and (result == cover.size or not cover[result].precedes(span))
  }

  for at in start..start + 4 {
    if at >= cover.size or not cover[at].precedes(span) { return at }
  }

  var at = start + 4, stride = 4
  while at + stride < cover.size and cover[at + stride].precedes(span) {
    at += stride
    stride *= 2
  }

  at + cover[at..min(at + stride, cover.size)].partition_point(over => over.precedes(span))
}

pub spec fn is_ordered(spans: [Span]) -> Bool {
  every i, span in spans {
    span.left < span.right and every j in 0..i { spans[j].precedes(span) }
  }
}

pub spec fn has(spans: [Span], y: Int, x: Int) -> Bool {
  spans.any(span => span.y == y and span.left <= x < span.right)
}
