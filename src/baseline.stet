// The line along which a piece of scenery meets the ground, and the test of who is behind it.

import ./geometry { Coordinate, Point }
import ./mask { Span }

// The points run from left to right, so the line has one height in each column. All of it is
// between the rows `top` and `bottom`.
pub type Baseline { pub readonly points: List<Point>, top: Coordinate, bottom: Coordinate }
  where points.size > 0
  claim every point in @points { @top <= point.y <= @bottom }
  claim every i in 0..@points.size {
    every j in 0..i { @points[j].x < @points[i].x }
  }

// Why some points aren't a baseline. `doubles_back` has the first point that turns around, or is
// straight above or below the one before it.
pub type Flaw = missing | doubles_back(Point)

// Takes the points in either direction. A point may be repeated, as a double click would do.
pub fn Baseline.new(drawn: [Point]) -> Baseline fails Flaw {
  spec line = drawn.deduped()

  claim succeeds == is_usable(drawn)
  claim if succeeds { result.points == line or result.points == line.reversed() }
  claim (fails :missing) == drawn.is_empty()

  var points = copy drawn
  points.dedup()
  if points.is_empty() { fail :missing }

  is_rightward = points.size == 1 or points[0].x < points[1].x
  for i in 1..points.size {
    step = points[i].x - points[i - 1].x
    if step == 0 or (step > 0) != is_rightward { fail :doubles_back(points[i]) }
  }

  if not is_rightward { points.reverse() }
  var top = points[0].y, bottom = points[0].y
  for point in points { (top, bottom) = (min(top, point.y), max(bottom, point.y)) }
  Baseline { points, top, bottom }
}

// Whether there's a point, and the others each go further right or each go further left.
pub spec fn is_usable(drawn: [Point]) -> Bool {
  line = drawn.deduped()
  drawn.size > 0
    and ((every i in 1..line.size { line[i - 1].x < line[i].x })
      or (every i in 1..line.size { line[i - 1].x > line[i].x }))
}

// Whether someone who stands at `feet` is behind the line. On the line counts as in front.
pub fn Baseline.is_in_front_of(self, feet: Point) -> Bool {
  spec first = @points[0]
  spec last = @points[@points.size - 1]

  claim every i in 1..@points.size {
    if @points[i - 1].x <= feet.x <= @points[i].x {
      result == is_above(feet, @points[i - 1], @points[i])
    }
  }

  // Beyond its ends, the line carries on level.
  claim if feet.x <= first.x { result == (feet.y < first.y) }
  claim if feet.x >= last.x { result == (feet.y < last.y) }

  // Whatever its shape, it never hides someone who is nearer than all of it, and never lets someone
  // who is beyond all of it be drawn on top.
  claim if @points.all(point => point.y <= feet.y) { not result }
  claim if @points.all(point => point.y > feet.y) { result }

  // On a point, the stretches to either side of it agree.
  prove every i in 1..@points.size {
    if feet.x == @points[i].x {
      @front_row(feet.x) == @points[i].y
        and is_above(feet, @points[i - 1], @points[i]) == (feet.y < @points[i].y)
    }
  }

  feet.y < @front_row(feet.x)
}

// Whether column x is between the line's ends.
pub fn Baseline.reaches(self, x: Int) -> Bool {
  claim result == (@points.any(point => point.x <= x) and @points.any(point => point.x >= x))

  @points[0].x <= x <= @points[@points.size - 1].x
}

// Returns the first row of column x that isn't behind the line.
pub fn Baseline.front_row(self, x: Coordinate) -> Int {
  next = @points.partition_point(point => point.x <= x)
  if next == 0 { return @points[0].y }
  left = @points[next - 1]
  right = @points.get(next) else return left.y
  left.y + ((right.y - left.y) * (x - left.x)).ceil_div(right.x - left.x)
}

// Returns how many of the span's pixels have their centers above the line.
pub fn Baseline.count_above(self, span: Span) -> Int {
  proved require span.left <= span.right
  claim result == range_list(span.left, span.right).count(x => @is_below_pixel(x, span.y))

  // A row that's clear of the line's points is all on one side of it.
  prove every x in span.left..span.right {
    (span.y >= @top or @is_below_pixel(x, span.y))
      and (span.y < @bottom or not @is_below_pixel(x, span.y))
  } by {
    // This lemma spares a game's prover a search.
    is_within_rows(self, x, span.y)
  }

  if span.y < @top { return Int(span.right) - span.left }
  if span.y >= @bottom { return 0 }

  // Each pass takes the columns of one straight stretch, which ends at the point `next`.
  var next = @points.partition_point(point => point.x <= span.left)
  var from = Int(span.left)
  var count = 0
  while from < span.right {
    invariant if from < span.right {
      0 <= next <= @points.size
        and (next == 0 or @points[next - 1].x <= from)
        and (next == @points.size or from < @points[next].x)
    }

    // `count` is the answer for the columns that are done.
    invariant count == range_list(span.left, from).count(x => @is_below_pixel(x, span.y))

    to = if next < @points.size { min(@points[next].x, Int(span.right)) } else { Int(span.right) }
    (left, right) = (@points[max(next - 1, 0)], @points[min(next, @points.size - 1)])
    (start, end) = columns_above(left, right, span.y, from, to)

    // The line is straight here, so the pixels above it are one run.
    prove every x in from..to { @is_below_pixel(x, span.y) == (start <= x < end) }
    proof count_run(span.left, from, to, start, end, x => @is_below_pixel(x, span.y))
    count += end - start
    from = to
    next += 1
  }

  count
}

// Returns the part of `from..to` where the middle of row y is above the stretch from `left` to
// `right`. Beyond an end of the line, both of those are the point at that end.
fn columns_above(left: Point, right: Point, y: Int, from: Int, to: Int) -> (Int, Int) {
  proved require from <= to
  proved require left == right or (left.x <= from and to <= right.x and left.x < right.x)
  claim from <= result.0 <= result.1 <= to
  claim every x in from..to {
    (result.0 <= x < result.1)
      == if left == right { y < left.y } else { is_center_above(x, y, left, right) }
  }

  if y < min(left.y, right.y) { return (from, to) }
  if y >= max(left.y, right.y) { return (from, from) }

  // The stretch passes through the row. The sums are in half pixels.
  drop = right.y - left.y
  reach = (2 * (y - left.y) + 1) * (right.x - left.x) - drop
  if drop > 0 {
    ((left.x + reach.floor_div(2 * drop) + 1).clamp(from, to), to)
  } else {
    (from, (left.x + (-reach).ceil_div(-2 * drop)).clamp(from, to))
  }
}

// A row that's above all of the line's points is above the line, and likewise below.
proof fn is_within_rows(line: Baseline, x: Int, y: Int) {
  claim if y < line.top { line.is_below_pixel(x, y) }
  claim if y >= line.bottom { not line.is_below_pixel(x, y) }

  if line.points.find_where(point => point.x > x) is some(next) and next > 0 {
    prove line.points[next - 1].x <= x < line.points[next].x
    prove if y < line.top {
      is_center_above(x, y, line.points[next - 1], line.points[next])
    }
  }
}

// A count that's carried on from `from` to `to` grows by the one run that passes the test there.
proof fn count_run(first: Int, from: Int, to: Int, start: Int, end: Int, passes: fn(Int) -> Bool) {
  require first <= from <= start <= end <= to
  require every x in from..to { passes(x) == (start <= x < end) }
  decreases to - from
  claim range_list(first, to).count(passes) == range_list(first, from).count(passes) + end - start

  if from < to {
    count_run(first, from, to - 1, min(start, to - 1), min(end, to - 1), passes)
  }
}

// Whether the center of the pixel (x, y) is strictly higher in the picture than the line.
pub spec fn Baseline.is_below_pixel(self, x: Int, y: Int) -> Bool {
  first = @points[0]
  last = @points[@points.size - 1]
  (x < first.x and y < first.y) or (x >= last.x and y < last.y) or any i in 1..@points.size {
    @points[i - 1].x <= x < @points[i].x and is_center_above(x, y, @points[i - 1], @points[i])
  }
}

// The distances to the center are in half pixels.
spec fn is_center_above(x: Int, y: Int, left: Point, right: Point) -> Bool {
  (2 * (y - left.y) + 1) * (right.x - left.x) < (right.y - left.y) * (2 * (x - left.x) + 1)
}

// Whether a point is strictly higher in the picture than the line through `left` and `right`.
spec fn is_above(point: Point, left: Point, right: Point) -> Bool {
  (point.y - left.y) * (right.x - left.x) < (right.y - left.y) * (point.x - left.x)
}
