// Short ways to write points. test/samples.sh copies this into a game, so it only imports scenery.

import scenery { Point }

pub fn at(x: Int, y: Int) -> Point { Point { x, y } }

pub fn points(pairs: [(Int, Int)]) -> List<Point> { pairs.map(((x, y)) => at(x, y)) }

pub fn box(left: Int, top: Int, right: Int, bottom: Int) -> List<Point> {
  points([(left, top), (right, top), (right, bottom), (left, bottom)])
}
