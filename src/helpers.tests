import ./geometry { Point }

pub fn at(x: Int, y: Int) -> Point { Point { x, y } }

pub fn points(pairs: [(Int, Int)]) -> List<Point> { pairs.map(((x, y)) => at(x, y)) }
