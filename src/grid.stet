// Finds the rectangles that overlap an area, without looking at the others.

import ./geometry { Bounds, Rect }

// About as large as a sprite, so that a search looks in four cells at most.
const cell_size = 128

// A rectangle's number is its position in `areas`.
pub type Grid {
  pub readonly bounds: Bounds,
  pub readonly areas: List<Rect> = [],
  columns: Int,
  cells: List<List<Int>>,
}
  claim @columns == @bounds.cells(cell_size).right
  claim every cell in @cells {
    every number in cell { 0 <= number < @areas.size }
  }
  // Each rectangle is listed in every cell that it touches.
  claim every number, area in @areas {
    every row: Int, column: Int {
      if area.intersection(@bounds).cells(cell_size).has(column, row) {
        lists(@cells, row * @columns + column, number)
      }
    }
  }

spec fn lists(cells: [List<Int>], position: Int, number: Int) -> Bool {
  0 <= position < cells.size and cells[position].has(number)
}

// Nothing outside `bounds` is found.
pub fn Grid.new(bounds: Bounds) -> Grid {
  claim result.bounds == bounds and result.areas.is_empty()

  cells = bounds.cells(cell_size)
  Grid { bounds, columns: cells.right, cells: List.filled(cells.right * cells.bottom, []) }
}

pub fn Grid.add(edit self, area: Rect) {
  claim @bounds == old @bounds and @areas == old @areas + [area]

  cells = area.intersection(@bounds).cells(cell_size)
  for row in cells.top..cells.bottom {
    invariant every r in cells.top..row {
      every c in cells.left..cells.right { lists(@cells, r * @columns + c, @areas.size) }
    }

    for column in cells.left..cells.right { @cells[row * @columns + column].push(@areas.size) }
  }

  @areas.push(area)
}

// Returns the number of each rectangle that overlaps `area`, once.
pub fn Grid.overlapping(self, area: Rect) -> List<Int> {
  claim every number in result { 0 <= number < @areas.size }
  claim every number, other in @areas {
    if other.overlaps(area.intersection(@bounds)) { result.has(number) }
  }

  clip = area.intersection(@bounds)
  cells = clip.cells(cell_size)
  var found = List<Int>()
  for row in cells.top..cells.bottom {
    for column in cells.left..cells.right {
      cell = @cells[row * @columns + column]
      prove every number, other in @areas {
        if begins_in(other.intersection(clip), column, row) { cell.has(number) }
      } by {
        prove other.intersection(@bounds).cells(cell_size).has(column, row)
      }

      for done, number in cell {
        invariant has_those_before(found, @areas, clip, column, row)
        invariant every earlier in cell[..done] {
          if begins_in(@areas[earlier].intersection(clip), column, row) { found.has(earlier) }
        }

        // A rectangle is in several cells, so it only counts in the one where the overlap begins.
        shared = @areas[number].intersection(clip)
        if not shared.is_empty()
            and shared.left >= column * cell_size
            and shared.top >= row * cell_size {
          found.push(number)
        }
      }
    }
  }

  found
}

spec fn begins_in(shared: Rect, column: Int, row: Int) -> Bool {
  not shared.is_empty() and shared.left / cell_size == column and shared.top / cell_size == row
}

// Whether `found` has each rectangle whose overlap with `clip` begins before this cell.
spec fn has_those_before(found: [Int], areas: [Rect], clip: Rect, column: Int, row: Int) -> Bool {
  every number, area in areas {
    shared = area.intersection(clip)
    if not shared.is_empty() and (shared.top / cell_size, shared.left / cell_size) < (row, column) {
      found.has(number)
    }
  }
}
