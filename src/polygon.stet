// Turns outlines into masks.
//
// A polygon's corners lie on the corners of pixels, and it has the pixels whose centers are inside
// it, by the even-odd rule. A center that's exactly on an edge goes to the right of that edge, so
// polygons that share an edge have no gap between them and no overlap.

import ./geometry { Point, Rect }
import ./mask { Mask, Span, subtract }

// Returns the pixels within `clip` that are inside `corners`, and not inside any of the holes.
pub fn fill(corners: [Point], holes: [List<Point>], clip: Rect) -> Mask {
  var spans = spans_inside(corners, clip)
  for hole in holes {
    var rest = List<Span>()
    subtract(spans, spans_inside(hole, clip), edit rest)
    spans = rest
  }

  Mask(spans)
}

// An edge meets the middle of row `y`, and `x` is the first pixel that's to the right of it.
data Crossing { y: i32, x: i32 }

fn spans_inside(corners: [Point], clip: Rect) -> List<Span> {
  var crossings = List<Crossing>()
  for i, a in corners {
    b = corners[(i + 1) % corners.size]
    (upper, lower) = if a.y < b.y { (a, b) } else { (b, a) }
    for y in max(upper.y, clip.top)..min(lower.y, clip.bottom) {
      x = first_right_of(upper, lower, y).clamp(clip.left, clip.right)
      crossings.push(Crossing { y: i32(y), x: i32(x) })
    }
  }

  // A closed path crosses each row an even number of times, so sorted crossings pair up.
  crossings.sort_by_int(crossing => Int(crossing.y) * (clip.right + 1) + crossing.x)
  var spans = List<Span>()
  for i in 0..crossings.size by 2 {
    span = Span { y: crossings[i].y, left: crossings[i].x, right: crossings[i + 1].x }
    if span.left < span.right { spans.push(span) }
  }

  spans
}

// The first pixel of row y whose center is on the edge or to its right. The sum is in half pixels.
fn first_right_of(upper: Point, lower: Point, y: Int) -> Int {
  height = lower.y - upper.y
  upper.x + ((lower.x - upper.x) * (2 * (y - upper.y) + 1) - height).ceil_div(2 * height)
}
