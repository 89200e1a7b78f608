// Why counting by spans is counting by pixels, for exposure.

part of mask

// How many of a picture's pixels pass the test, counted one at a time.
pub spec fn pixels_where(clip: Bounds, passes: fn(Int, Int) -> Bool) -> Int {
  range_list(0, clip.bottom).sum(y => range_list(0, clip.right).count(x => passes(x, y)))
}

// Adding up the lengths of spans counts each of their pixels once.
pub proof fn counts_each_pixel(spans: [Span], clip: Bounds, passes: fn(Int, Int) -> Bool) {
  require is_ordered(spans)
  require every y: Int, x: Int { has(spans, y, x) == (clip.has(x, y) and passes(x, y)) }
  claim spans.sum(span => span.right - span.left) == pixels_where(clip, passes)

  prove every span in spans {
    has(spans, span.y, span.left) and has(spans, span.y, span.right - 1)
  }

  by_rows(spans, clip)
  prove every y in 0..clip.bottom {
    row_count(spans, y, clip.right) == range_list(0, clip.right).count(x => passes(x, y))
  }
}

spec fn row_count(spans: [Span], y: Int, width: Int) -> Int {
  range_list(0, width).count(x => has(spans, y, x))
}

proof fn by_rows(spans: [Span], clip: Bounds) {
  require is_ordered(spans)
  require every span in spans { clip.has(span.left, span.y) and span.right <= clip.right }
  claim spans.sum(span => span.right - span.left)
    == range_list(0, clip.bottom).sum(y => row_count(spans, y, clip.right))
  decreases spans.size

  if spans.last() is some(last) {
    rest = spans[..spans.size - 1]
    by_rows(rest, clip)
    prove every y in 0..clip.bottom {
      row_count(spans, y, clip.right)
        == row_count(rest, y, clip.right) + if y == last.y { last.right - last.left } else { 0 }
    } by {
      last_span_adds(spans, y, clip.right)
    }

    sum_differs_at(
      range_list(0, clip.bottom),
      last.y,
      y => row_count(spans, y, clip.right),
      y => row_count(rest, y, clip.right),
    )
  }
}

proof fn last_span_adds(spans: [Span], y: Int, width: Int) {
  require is_ordered(spans), spans.size > 0, width >= 0
  require spans[spans.size - 1].left >= 0

  spec last = spans[spans.size - 1]
  spec added = if y == last.y { min(last.right, width) - min(last.left, width) } else { 0 }

  claim row_count(spans, y, width) == row_count(spans[..spans.size - 1], y, width) + added

  decreases width

  if width > 0 { last_span_adds(spans, y, width - 1) }
}
