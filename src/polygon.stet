// Turns outlines into masks.
//
// A polygon's corners lie on the corners of pixels, and it has the pixels whose centers are inside
// it, by the even-odd rule. A center that's exactly on an edge goes to the right of that edge, so
// polygons that share an edge have no gap between them and no overlap.

part proofs/polygon

import ./geometry { Bounds, Point }
import ./mask { Mask, Span, has, is_ordered, subtract, union }

// Returns the pixels within `clip` that are inside `corners`, and not inside any of the holes.
pub fn fill(corners: [Point], holes: [List<Point>], clip: Bounds) -> Mask {
  claim every y: Int, x: Int {
    has(result.spans, y, x) == (clip.has(x, y) and covers(corners, holes, x, y))
  }

  // The holes are cut out together, since each cut goes through all of the outline's spans.
  var openings = List<Span>()
  for done, hole in holes {
    invariant every y: Int, x: Int {
      has(openings, y, x) == (clip.has(x, y) and holes[..done].any(each => encloses(each, x, y)))
    }

    openings.append(spans_inside(hole, clip))
  }

  var spans = List<Span>()
  subtract(spans_inside(corners, clip), union(openings), edit spans)
  Mask(spans)
}

pub spec fn covers(corners: [Point], holes: [List<Point>], x: Int, y: Int) -> Bool {
  encloses(corners, x, y) and not holes.any(hole => encloses(hole, x, y))
}

// Whether a ray that goes left from the pixel's center meets an odd number of edges.
spec fn encloses(corners: [Point], x: Int, y: Int) -> Bool {
  corners.size > 0 and is_met_oddly(corners + [corners[0]], x, y)
}

spec fn is_met_oddly(path: [Point], x: Int, y: Int) -> Bool {
  last = path.size - 1
  last > 0 and is_met_oddly(path[..last], x, y) != is_met(path[last - 1], path[last], x, y)
}

spec fn is_met(a: Point, b: Point, x: Int, y: Int) -> Bool {
  (a.y <= y < b.y and is_right_of(a, b, x, y)) or (b.y <= y < a.y and is_right_of(b, a, x, y))
}

// Whether the pixel's center is on the line or to its right. The distances are in half pixels.
spec fn is_right_of(upper: Point, lower: Point, x: Int, y: Int) -> Bool {
  (2 * (x - upper.x) + 1) * (lower.y - upper.y) >= (2 * (y - upper.y) + 1) * (lower.x - upper.x)
}

// If a polygon is cut in two along an edge, each of its pixels is in exactly one of the halves.
// They start at opposite ends of that edge, and each ends where the other starts.
pub proof fn no_crack(first: [Point], second: [Point], x: Int, y: Int) {
  require first.size > 0, second.size > 0
  require first[first.size - 1] == second[0], second[second.size - 1] == first[0]
  claim encloses(first + second, x, y) == (encloses(first, x, y) != encloses(second, x, y))

  joined(first, second, x, y)
}

// An edge meets the middle of row `y`, and `x` is the first pixel that's to the right of it.
data EdgeHit { y: i32, x: i32 }

spec fn in_row(hits: [EdgeHit], y: Int) -> Int { hits.count(hit => hit.y == y) }

spec fn left_of(hits: [EdgeHit], x: Int, y: Int) -> Int {
  hits.count(hit => hit.y == y and hit.x <= x)
}

spec fn are_within(hits: [EdgeHit], clip: Bounds) -> Bool {
  every hit in hits { 0 <= hit.x <= clip.right and 0 <= hit.y < clip.bottom }
}

spec fn is_sorted(hits: [EdgeHit]) -> Bool {
  every i, a in hits {
    every b in hits[i..] { a.y < b.y or (a.y == b.y and a.x <= b.x) }
  }
}

fn spans_inside(corners: [Point], clip: Bounds) -> List<Span> {
  claim is_ordered(result)
  claim every y: Int, x: Int {
    has(result, y, x) == (clip.has(x, y) and encloses(corners, x, y))
  }

  var hits = hits_of(corners, clip)
  hits.sort_by_int(hit => Int(hit.y) * (clip.right + 1) + hit.x)
  pair_up(hits)
}

// Returns where the edges meet the rows of `clip`. A closed path meets each an even number of
// times.
fn hits_of(corners: [Point], clip: Bounds) -> List<EdgeHit> {
  claim are_within(result, clip)

  claim every y: Int { in_row(result, y) % 2 == 0 }
  claim every y: Int, x: Int {
    if clip.has(x, y) { (left_of(result, x, y) % 2 == 1) == encloses(corners, x, y) }
  }

  var hits = List<EdgeHit>()
  start = corners.first() else return hits
  spec ring = corners + [start]
  for i, a in corners {
    invariant every y: Int {
      (in_row(hits, y) % 2 == 1) == (0 <= y < clip.bottom and (start.y <= y) != (ring[i].y <= y))
    }

    invariant every y: Int, x: Int {
      if clip.has(x, y) {
        (left_of(hits, x, y) % 2 == 1) == is_met_oddly(ring[..i + 1], x, y)
      }
    }

    b = corners.get(i + 1) else start
    (upper, lower) = if a.y < b.y { (a, b) } else { (b, a) }
    add_edge(upper, lower, clip, edit hits)
  }

  hits
}

fn add_edge(upper: Point, lower: Point, clip: Bounds, edit hits: List<EdgeHit>) {
  proved require upper.y <= lower.y
  proved require are_within(hits, clip)

  claim are_within(hits, clip)

  claim every y: Int {
    in_row(hits, y) == in_row(old hits, y) + Int(0 <= y < clip.bottom and upper.y <= y < lower.y)
  }

  claim every y: Int, x: Int {
    if clip.has(x, y) {
      left_of(hits, x, y) == left_of(old hits, x, y) + Int(is_met(upper, lower, x, y))
    }
  }

  for row in max(upper.y, clip.top)..min(lower.y, clip.bottom) {
    invariant are_within(hits, clip)

    invariant every y: Int {
      in_row(hits, y) == in_row(old hits, y) + Int(0 <= y < row and upper.y <= y)
    }

    invariant every y: Int, x: Int {
      if clip.has(x, y) {
        left_of(hits, x, y) == left_of(old hits, x, y) + Int(y < row and is_met(upper, lower, x, y))
      }
    }

    column = first_right_of(upper, lower, row).clamp(clip.left, clip.right)
    hits.push(EdgeHit { y: i32(row), x: i32(column) })
  }
}

// Returns the spans from the first hit to the second, from the third to the fourth, and so on.
fn pair_up(hits: [EdgeHit]) -> List<Span> {
  proved require is_sorted(hits)
  proved require every y: Int { in_row(hits, y) % 2 == 0 }
  claim is_ordered(result)
  claim every y: Int, x: Int { has(result, y, x) == (left_of(hits, x, y) % 2 == 1) }

  var spans = List<Span>(), i = 0
  while i + 1 < hits.size {
    invariant 0 <= i <= hits.size and is_ordered(spans)
    invariant every span in spans {
      every later in hits[i..] {
        span.y < later.y or (span.y == later.y and span.right <= later.x)
      }
    }

    invariant every y: Int { in_row(hits[i..], y) % 2 == 0 }
    invariant every y: Int, x: Int { has(spans, y, x) == (left_of(hits[..i], x, y) % 2 == 1) }

    span = Span { y: hits[i].y, left: hits[i].x, right: hits[i + 1].x }
    prove in_row(hits[i + 1..], span.y) > 0
    if span.left < span.right { spans.push(span) }
    i += 2
  }

  spans
}

// The first pixel of row y whose center is on the edge or to its right. The sum is in half pixels.
fn first_right_of(upper: Point, lower: Point, y: Int) -> Int {
  claim every x: Int { (x >= result) == is_right_of(upper, lower, x, y) }

  height = lower.y - upper.y
  upper.x + ((lower.x - upper.x) * (2 * (y - upper.y) + 1) - height).ceil_div(2 * height)
}
