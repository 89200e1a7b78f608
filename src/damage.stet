// The parts of a picture that have to be drawn again, as one bit for each tile.

import bitset { BitSet }
import ./geometry { Bounds, Rect }

// A row of a tile is as long as a cache line.
const tile_size = 16

// Each row of tiles has the set of its damaged columns.
pub type Damage { pub readonly bounds: Bounds, rows: List<BitSet> }

// Whether this pixel is in the picture, and has to be drawn again.
pub spec fn Damage.has(self, x: Int, y: Int) -> Bool {
  @bounds.has(x, y) and y / tile_size < @rows.size and @rows[y / tile_size].has(x / tile_size)
}

pub spec fn Damage.includes(self, other: Damage) -> Bool {
  @bounds == other.bounds and every x: Int, y: Int {
    if other.has(x, y) { @has(x, y) }
  }
}

// Whether this has all of `area` that's in the picture.
pub spec fn Damage.covers(self, area: Rect) -> Bool {
  every x: Int, y: Int {
    if area.has(x, y) and @bounds.has(x, y) { @has(x, y) }
  }
}

pub spec fn Damage.misses(self, area: Rect) -> Bool {
  every x: Int, y: Int { not (area.has(x, y) and @has(x, y)) }
}

pub fn Damage.new(bounds: Bounds) -> Damage {
  claim result.bounds == bounds

  Damage { bounds, rows: List.filled(bounds.cells(tile_size).bottom, BitSet()) }
}

pub fn Damage.add(edit self, area: Rect) {
  claim @includes(old self) and @covers(area)

  tiles = area.intersection(@bounds).cells(tile_size)
  for row in tiles.top..tiles.bottom {
    invariant every r, columns in @rows {
      every c: Int {
        columns.has(c) == ((old @rows)[r].has(c) or (tiles.has(c, r) and r < row))
      }
    }

    edit columns = @rows[row]
    spec before = columns
    for column in tiles.left..tiles.right {
      invariant every c: Int {
        columns.has(c) == (before.has(c) or tiles.left <= c < column)
      }

      columns.add(column)
    }
  }
}

pub fn Damage.clear(edit self) {
  claim @bounds == old @bounds
  claim every x: Int, y: Int { not @has(x, y) }

  for edit columns in @rows { columns.clear() }
}

pub fn Damage.touches(self, area: Rect) -> Bool {
  claim result or @misses(area)

  tiles = area.intersection(@bounds).cells(tile_size)
  for row in tiles.top..tiles.bottom {
    if @rows[row].first_from(tiles.left) is some(column) and column < tiles.right { return true }
  }

  false
}

// Returns rectangles that don't overlap, and that together are the damaged part of `area`. If
// that's all of it, as for a figure that has moved, there's just one.
pub fn Damage.parts(self, area: Rect) -> List<Rect> {
  claim every part in result { part.is_part_of(@bounds) }
  claim every x: Int, y: Int { parts_at(result, x, y) == Int(area.has(x, y) and @has(x, y)) }

  clip = area.intersection(@bounds)
  tiles = clip.cells(tile_size)
  var parts = List<Rect>()
  for row in tiles.top..tiles.bottom {
    invariant every part in parts { part.is_part_of(@bounds) }
    invariant every x: Int, y: Int {
      parts_at(parts, x, y) == Int(clip.has(x, y) and @has(x, y) and y < row * tile_size)
    }

    columns = @rows[row]
    var right = tiles.left
    while columns.first_from(right) is some(left) and left < tiles.right {
      invariant right >= tiles.left
      invariant every x: Int, y: Int {
        parts_at(parts, x, y) == Int(
          clip.has(x, y)
            and @has(x, y)
            and (y < row * tile_size or (y < (row + 1) * tile_size and x < right * tile_size))
        )
      }

      right = left + 1
      while right < tiles.right and columns.has(right) {
        invariant every column in left..right { columns.has(column) }

        right += 1
      }

      run = Rect { left, top: row, right, bottom: row + 1 }.scaled(tile_size).intersection(clip)
      if parts.last() is some(last)
          and (last.left, last.bottom, last.right) == (run.left, run.top, run.right) {
        parts[parts.size - 1].bottom = run.bottom
      } else {
        parts.push(run)
      }
    }
  }

  parts
}

// How many of the parts have this pixel.
pub spec fn parts_at(parts: [Rect], x: Int, y: Int) -> Int { parts.count(part => part.has(x, y)) }
