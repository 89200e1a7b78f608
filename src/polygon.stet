// Turns outlines into masks.
//
// A polygon's corners lie on the corners of pixels, and it has the pixels whose centers are inside
// it, by the even-odd rule. A center that's exactly on an edge goes to the right of that edge, so
// polygons that share an edge have no gap between them and no overlap.

import ./geometry { Bounds, Point, reading_order }
import ./mask { Mask, Span, is_ordered, subtract }

// Returns the pixels within `clip` that are inside `corners`, and not inside any of the holes.
pub fn fill(corners: [Point], holes: [List<Point>], clip: Bounds) -> Mask {
  var spans = spans_inside(corners, clip)
  for hole in holes {
    invariant is_ordered(spans)

    var rest = List<Span>()
    subtract(spans, spans_inside(hole, clip), edit rest)
    spans = rest
  }

  Mask(spans)
}

// An edge meets the middle of row `y`, and `x` is the first pixel that's to the right of it.
data Crossing { y: i32, x: i32 }

fn spans_inside(corners: [Point], clip: Bounds) -> List<Span> {
  claim is_ordered(result)

  var crossings = List<Crossing>()
  for i, a in corners {
    invariant every crossing in crossings { 0 <= crossing.x <= clip.right }

    b = corners[(i + 1) % corners.size]
    (upper, lower) = if a.y < b.y { (a, b) } else { (b, a) }
    for y in max(upper.y, clip.top)..min(lower.y, clip.bottom) {
      invariant every crossing in crossings { 0 <= crossing.x <= clip.right }

      x = first_right_of(upper, lower, y).clamp(clip.left, clip.right)
      crossings.push(Crossing { y: i32(y), x: i32(x) })
    }
  }

  // A closed path crosses each row an even number of times, so sorted crossings pair up.
  crossings.sort_by_int(crossing => Int(crossing.y) * (clip.right + 1) + crossing.x)
  prove every crossing in crossings { 0 <= crossing.x <= clip.right }
  prove every i, a in crossings {
    every j in i..crossings.size {
      a.y < crossings[j].y or (a.y == crossings[j].y and a.x <= crossings[j].x)
    }
  } by {
    prove Int(a.y) * (clip.right + 1) + a.x
      <= Int(crossings[j].y) * (clip.right + 1) + crossings[j].x
    reading_order(clip.right + 1, a.x, a.y, crossings[j].x, crossings[j].y)
  }

  var spans = List<Span>()
  for i in 0..crossings.size by 2 {
    invariant is_ordered(spans)
    invariant every span in spans {
      every j in i..crossings.size {
        span.y < crossings[j].y or (span.y == crossings[j].y and span.right <= crossings[j].x)
      }
    }

    span = Span { y: crossings[i].y, left: crossings[i].x, right: crossings[i + 1].x }
    if span.left < span.right { spans.push(span) }
  }

  spans
}

// The first pixel of row y whose center is on the edge or to its right. The sum is in half pixels.
fn first_right_of(upper: Point, lower: Point, y: Int) -> Int {
  height = lower.y - upper.y
  upper.x + ((lower.x - upper.x) * (2 * (y - upper.y) + 1) - height).ceil_div(2 * height)
}
