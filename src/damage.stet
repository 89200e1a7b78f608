// The parts of a picture that have to be drawn again, as one bit for each tile.

import bitset { BitSet }
import ./geometry { Rect, nowhere }

// A row of a tile is as long as a cache line.
const tile_size = 16

pub type Damage { bounds: Rect, columns: Int, tiles: BitSet = BitSet() }

// `bounds` is the whole picture, whose top left corner is at zero.
pub fn Damage.new(bounds: Rect) -> Damage {
  Damage { bounds, columns: bounds.right.ceil_div(tile_size) }
}

pub fn Damage.add(edit self, area: Rect) {
  tiles = area.intersection(@bounds).cells(tile_size)
  for row in tiles.top..tiles.bottom {
    _ = @tiles.add_range(row * @columns + tiles.left, row * @columns + tiles.right)
  }
}

pub fn Damage.clear(edit self) { @tiles.clear() }

pub fn Damage.touches(self, area: Rect) -> Bool {
  tiles = area.intersection(@bounds).cells(tile_size)
  for row in tiles.top..tiles.bottom {
    if @tiles.count_in(row * @columns + tiles.left, row * @columns + tiles.right) > 0 {
      return true
    }
  }

  false
}

// Visits rectangles that don't overlap, and that together are the damaged part of `area`. If that's
// all of it, as for a figure that has moved, there's just one.
pub fn Damage.each_part(self, area: Rect, visit: fn(Rect)) {
  clip = area.intersection(@bounds)
  var part = nowhere
  @each_run(clip.cells(tile_size), tiles => {
    run = tiles.scaled(tile_size).intersection(clip)
    if (run.left, run.top, run.right) == (part.left, part.bottom, part.right) {
      part.bottom = run.bottom
    } else {
      if not part.is_empty() { visit(part) }
      part = copy run
    }
  })

  if not part.is_empty() { visit(part) }
}

// Visits each run of damaged tiles in each row of `tiles`.
fn Damage.each_run(self, tiles: Rect, visit: fn(Rect)) {
  for row in tiles.top..tiles.bottom {
    start = row * @columns
    var run = Rect { left: 0, top: row, right: 0, bottom: row + 1 }
    @tiles.each_in(start + tiles.left, start + tiles.right, tile => {
      if tile - start != run.right {
        if not run.is_empty() { visit(run) }
        run.left = tile - start
      }

      run.right = tile - start + 1
    })

    if not run.is_empty() { visit(run) }
  }
}
