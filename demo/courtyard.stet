// The demo's location. A modder would load a painting and trace its outlines. This goes the other
// way, and paints each outline, so that the demo needs no files.

import scenery { Color, Door, Location, Outline, Patch, Picture, Point, Pose }

const width = 320
const height = 240
const origin = Point { x: 0, y: 0 }

pub fn location() -> Location {
  var painting = Picture.filled(width, height, 0)
  for i, edit color in painting.pixels { color = ground(i % width, i / width) }

  // The wall has two openings, and is thick enough to have a top.
  wall = Outline {
    name: "wall",
    corners: [on_wall(0, 0), on_wall(width, 0), on_wall(width, 76), on_wall(0, 76)],
    baseline: [on_wall(0, 0), on_wall(width, 0)],
    holes: [
      archway(64, 104),
      [on_wall(188, -2), on_wall(188, 50), on_wall(220, 50), on_wall(220, -2)],
    ],
  }

  paint(edit painting, origin, wall, (x, y) => masonry(wall, x, y))
  pillars = [pillar(168, 194), pillar(252, 186), pillar(296, 150)]
  for each in pillars {
    paint(
      edit painting,
      origin,
      each,
      (x, y) => marble(x - each.baseline[0].x, each.baseline[0].y - y),
    )
  }

  gate = Door {
    shut: leaf(-32, 16, pillars),
    swinging: [leaf(-18, 21, pillars)],
    open: leaf(32, 16, pillars),
  }

  Location { painting, outlines: [wall] + pillars, doors: Map.of_pairs([("gate", gate)]) }
}

// The point that's `up` pixels above the foot of the wall, in column x.
fn on_wall(x: Int, up: Int) -> Point { Point { x, y: 220 - x / 2 - up } }

fn archway(left: Int, right: Int) -> List<Point> {
  radius = (right - left) / 2
  curve =
    List.filled_by(radius + 1, i => on_wall(left + 2 * i, 36 + (4 * i * (radius - i)).isqrt()))
  [on_wall(left, -2)] + curve + [on_wall(right, -2)]
}

// A pillar is narrow, so its baseline is just the point under its middle.
fn pillar(x: Int, y: Int) -> Outline {
  side = [
    (4, 5),
    (9, 3),
    (12, 0),
    (12, -7),
    (9, -9),
    (9, -62),
    (12, -64),
    (12, -72),
    (9, -75),
    (4, -77),
  ]
  corners = side.map(((dx, dy)) => Point { x: x + dx, y: y + dy })
    + side.reversed().map(((dx, dy)) => Point { x: x - dx, y: y + dy })

  Outline { name: "pillar at {x}", corners, baseline: [Point { x, y }] }
}

// The gate, with its free edge at (dx, dy) from its hinge.
fn leaf(dx: Int, dy: Int, pillars: [Outline]) -> Pose {
  hinge = on_wall(220, 0)
  edge = Point { x: hinge.x + dx, y: hinge.y + dy }
  corners: List<Point> = [hinge, edge, Point { ..edge, y: edge.y - 50 }, on_wall(220, 50)]
  outline = Outline { name: "gate", corners, baseline: [hinge, edge] }

  var patch = clear_patch_around(corners)
  paint(edit patch.picture, patch.at, outline, (x, y) => {
    along = (x - hinge.x) * 32 / dx
    up = hinge.y + (x - hinge.x) * dy / dx - y
    if up % 26 is 10..=13 { return 0xff38_3840 }
    shade(0x8c_5a2c, if along % 8 == 0 { 60 } else { 95 + noise(along, up / 9) })
  })

  // A patch is laid over painted scenery too, so it's left clear where something is nearer.
  for each in pillars { paint(edit patch.picture, patch.at, each, (_, _) => 0) }
  Pose { patch, outlines: [outline] }
}

// A scene keeps a patch's clear pixels too, so this is no larger than the corners need.
fn clear_patch_around(corners: [Point]) -> Patch {
  var at = corners[0], end = corners[0]
  for corner in corners {
    at = Point { x: min(at.x, corner.x), y: min(at.y, corner.y) }
    end = Point { x: max(end.x, corner.x), y: max(end.y, corner.y) }
  }

  Patch { picture: Picture.filled(end.x - at.x, end.y - at.y, 0), at }
}

// Grass beyond the wall, and flagstones this side of it.
fn ground(x: Int, y: Int) -> Color {
  if y < on_wall(x, 0).y { return shade(0x48_7038, 90 + noise(x / 2, y)) }
  (u, v) = (2 * y + x, 2 * y - x + 440)
  if u % 40 < 2 or v % 40 < 2 { return 0xff58_5040 }
  shade(0x90_8468, 85 + noise(u / 40, v / 40) + noise(x, y) / 4)
}

fn masonry(wall: Outline, x: Int, y: Int) -> Color {
  up = on_wall(x, 0).y - y
  if up > 68 { return shade(0xb0_acb0, 95 + noise(x / 16, 0)) }
  if wall.holes.any(hole => encloses(hole, x + 3, y + 1) or encloses(hole, x - 1, y + 2)) {
    return 0xff3c_3a48
  }

  along = x + up / 8 % 2 * 8
  shade(0x78_7484, if up % 8 == 0 or along % 16 == 0 { 65 } else { 90 + noise(along / 16, up / 8) })
}

fn marble(across: Int, up: Int) -> Color {
  bow = 5 - across * across / 30
  if up + bow > 72 { return 0xfff0_e8d8 }
  is_groove = if up + bow is 9..=62 { (across + 12) % 4 == 0 } else { up + bow is 8 | 63 }
  shade(0xd8_ccb4, 95 - 2 * (across + 4).abs() - if is_groove { 14 } else { 0 })
}

// A number from 0 to 15 that looks random.
fn noise(x: Int, y: Int) -> Int {
  mixed = u32.wrap(x * 7919 + y * 104_729) *% 0x9e37_79b1
  Int(((mixed ^ (mixed >> 15)) *% 0x85eb_ca6b) >> 28)
}

fn shade(rgb: Int, percent: Int) -> Color {
  u32(
    0xff00_0000 + [0, 8, 16].sum(shift => min((rgb >> shift) % 256 * percent / 100, 255) << shift)
  )
}

// `at` is where the picture's top left corner lies in the painting.
fn paint(edit picture: Picture, at: Point, outline: Outline, color_at: fn(Int, Int) -> Color) {
  for i, edit color in picture.pixels {
    (x, y) = (at.x + i % picture.width, at.y + i / picture.width)
    if encloses(outline.corners, x, y) and not outline.holes.any(hole => encloses(hole, x, y)) {
      color = color_at(x, y)
    }
  }
}

fn encloses(corners: [Point], x: Int, y: Int) -> Bool {
  var is_inside = false, a = corners[corners.size - 1]
  for b in corners {
    if (a.y <= y) != (b.y <= y) {
      edge_x = F64(a.x) + (F64(y - a.y) + 0.5) * F64(b.x - a.x) / F64(b.y - a.y)
      if edge_x <= F64(x) + 0.5 { is_inside = not is_inside }
    }

    a = b
  }

  is_inside
}
