// Positions in a picture. x grows to the right, and y grows downward, toward the viewer.

// All geometry is exact, and this keeps the product of two distances within an Int.
pub const max_coordinate = 100_000_000

pub type Coordinate = Int where -max_coordinate <= it <= max_coordinate

pub data Point { x: Coordinate, y: Coordinate }

// Returns none if either number is out of range, as one from a mod's file may be.
pub fn Point.of(x: Int, y: Int) -> Point? {
  Point { x: try Coordinate.of(x), y: try Coordinate.of(y) }
}

expect Point.of(-max_coordinate, 7) == Point { x: -max_coordinate, y: 7 }
expect Point.of(0, max_coordinate + 1) is none

// The pixels from `left` up to but not including `right`, and likewise from `top` to `bottom`.
pub data Rect { left: Int, top: Int, right: Int, bottom: Int }

// The box of pixels that has these two at opposite corners, in any order.
internal fn Rect.spanning(a: Point, b: Point) -> Rect {
  Rect {
    left: min(a.x, b.x),
    top: min(a.y, b.y),
    right: max(a.x, b.x) + 1,
    bottom: max(a.y, b.y) + 1,
  }
}

// All of a picture.
pub type Bounds = Rect
  where it.left == 0
    and it.top == 0
    and 0 <= it.right <= max_coordinate
    and 0 <= it.bottom <= max_coordinate

pub const nowhere = Rect { left: 0, top: 0, right: 0, bottom: 0 }

internal spec fn Rect.has(self, x: Int, y: Int) -> Bool {
  @left <= x < @right and @top <= y < @bottom
}

// Whether this has a pixel, and none that's outside `whole`.
internal spec fn Rect.is_part_of(self, whole: Rect) -> Bool {
  whole.left <= @left < @right <= whole.right and whole.top <= @top < @bottom <= whole.bottom
}

// Whether this has every pixel that passes the test, and one of them is at each of its edges.
internal spec fn Rect.is_smallest_around(self, passes: fn(Int, Int) -> Bool) -> Bool {
  (every x: Int, y: Int {
    if passes(x, y) { @has(x, y) }
  })
    and (any y: Int { passes(@left, y) })
    and (any y: Int { passes(@right - 1, y) })
    and (any x: Int { passes(x, @top) })
    and (any x: Int { passes(x, @bottom - 1) })
}

pub fn Rect.is_empty(self) -> Bool { @left >= @right or @top >= @bottom }

pub fn Rect.intersection(self, other: Rect) -> Rect {
  Rect {
    left: max(@left, other.left),
    top: max(@top, other.top),
    right: min(@right, other.right),
    bottom: min(@bottom, other.bottom),
  }
}

type CellSize = Int where it > 0

// The columns and rows that this touches, in a grid of squares that are `size` pixels wide.
internal fn Rect.cells(self, size: CellSize) -> Rect {
  claim never panics

  if @is_empty() { return nowhere }

  Rect {
    left: @left.floor_div(size),
    top: @top.floor_div(size),
    right: @right.ceil_div(size),
    bottom: @bottom.ceil_div(size),
  }
}

internal fn Rect.grown(self, by: Int) -> Rect {
  Rect { left: @left - by, top: @top - by, right: @right + by, bottom: @bottom + by }
}

internal fn Rect.scaled(self, by: Int) -> Rect {
  Rect { left: @left * by, top: @top * by, right: @right * by, bottom: @bottom * by }
}

pub fn Rect.overlaps(self, other: Rect) -> Bool { not @intersection(other).is_empty() }
