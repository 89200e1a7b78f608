import ./geometry { Point }
import ./mask { Span }

pub fn at(x: Int, y: Int) -> Point { Point { x, y } }

pub fn points(pairs: [(Int, Int)]) -> List<Point> { pairs.map(((x, y)) => at(x, y)) }

pub fn box(left: Int, top: Int, right: Int, bottom: Int) -> List<Point> {
  points([(left, top), (right, top), (right, bottom), (left, bottom)])
}

// Lists each pixel as (y, x), in the order of the spans, and as many times as it occurs.
pub fn pixels_of(spans: [Span]) -> List<(Int, Int)> {
  expect spans.all(span => span.left < span.right)
  spans.flat_map(span => List.filled_by(span.right - span.left, i => (Int(span.y), span.left + i)))
}
