// Finds the rectangles that overlap an area, without looking at the others.

import ./geometry { Rect }

// About as large as a sprite, so that a search looks in four cells at most.
const cell_size = 128

pub type Grid { bounds: Rect, columns: Int, cells: List<List<Entry>> }

type Entry { area: Rect, number: Int }

// `bounds` is the whole picture, whose top left corner is at zero. Nothing outside it is found.
pub fn Grid.new(bounds: Rect) -> Grid {
  cells = bounds.cells(cell_size)
  Grid { bounds, columns: cells.right, cells: List.filled(cells.right * cells.bottom, []) }
}

pub fn Grid.add(edit self, area: Rect, number: Int) {
  cells = area.intersection(@bounds).cells(cell_size)
  for row in cells.top..cells.bottom {
    for column in cells.left..cells.right {
      @cells[row * @columns + column].push(Entry { area, number })
    }
  }
}

// Visits the number of each rectangle that overlaps `area`, once.
pub fn Grid.each_overlapping(self, area: Rect, visit: fn(Int)) {
  clip = area.intersection(@bounds)
  cells = clip.cells(cell_size)
  for row in cells.top..cells.bottom {
    for column in cells.left..cells.right {
      for entry in @cells[row * @columns + column] {
        // An entry is in several cells, so it only counts in the one where the overlap begins.
        shared = entry.area.intersection(clip)
        if not shared.is_empty()
            and shared.left >= column * cell_size
            and shared.top >= row * cell_size {
          visit(entry.number)
        }
      }
    }
  }
}
