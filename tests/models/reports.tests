// A slow search for contradictions that's written from the words of README.md and NOTES.md. It
// looks at every pair of outlines and at every pixel.

import scenery { Contradiction, DoorState, Location, Outline, OutlineName, Owner, Picture }
import ./renderer { covers, is_behind, is_usable, pose_of }
import ../support/shapes { at }

// An outline, with its door and its pose if it has them.
data Piece { outline: Outline, owner: Owner? }

fn Piece.name(self) -> OutlineName { OutlineName { name: @outline.name, owner: @owner } }

pub fn contradictions(location: Location) -> List<Contradiction> {
  var pieces = location.outlines.map(outline => Piece { outline, owner: none })
  for name, door in location.doors {
    swinging = List.filled_by(door.swinging.size, step => DoorState.swinging(step))
    for pose in [DoorState.shut] + swinging + [DoorState.open] {
      for outline in pose_of(door, pose).outlines {
        pieces.push(Piece { outline, owner: Owner { door: name, pose } })
      }
    }
  }

  var found = pieces.filter_map(piece => own_fault(piece, location.painting))
  usable = pieces.filter(piece => is_usable(piece.outline.baseline))
  for i, a in usable {
    for b in usable[i + 1..] {
      if a.owner is some(p) and b.owner is some(q) and p.door == q.door and p.pose != q.pose {
        continue
      }

      in_front_at = first_lead(a.outline, b.outline, location.painting) else continue
      behind_at = first_lead(b.outline, a.outline, location.painting) else continue
      found.push(:crossing(a.name(), b.name(), in_front_at, behind_at))
    }
  }

  found
}

fn own_fault(piece: Piece, painting: Picture) -> Contradiction? {
  outline = piece.outline
  if outline.baseline.is_empty() { return :no_baseline(piece.name()) }
  for i, point in outline.baseline {
    if not is_usable(outline.baseline[..i + 1]) { return :doubles_back(piece.name(), point) }
  }

  if outline.corners.any(corner => corner.y < 0 and is_behind(outline.baseline, corner)) {
    return none
  }

  // At twice the size, a pixel's center is a whole point.
  doubled = outline.baseline.map(point => at(2 * point.x, 2 * point.y))
  var pixels = 0, above = 0
  for y in 0..painting.height {
    for x in 0..painting.width {
      if not covers(outline, x, y) { continue }
      pixels += 1
      if is_behind(doubled, at(2 * x + 1, 2 * y + 1)) { above += 1 }
    }
  }

  if 10 * above < pixels { :buried(piece.name()) } else { none }
}

// The first column where the outlines share a pixel, and two rows of ground are behind `near` but
// not `far`.
fn first_lead(near: Outline, far: Outline, painting: Picture) -> Int? {
  for x in 0..painting.width {
    if not [near.baseline, far.baseline].all(
      line => line.any(p => p.x <= x) and line.any(p => p.x >= x)
    ) {
      continue
    }

    ground = List.filled_by(painting.height + 40, y => at(x, y - 20))
    between =
      ground.count(feet => is_behind(near.baseline, feet) and not is_behind(far.baseline, feet))
    if between >= 2 and painting.height.any_below(y => covers(near, x, y) and covers(far, x, y)) {
      return x
    }
  }

  none
}
