// A slow renderer that's written from the spec's words. It judges each pixel by itself, and has no
// spans, no index and no memory of the last frame.

import scenery { Door, DoorState, Location, Outline, Picture, Point, Pose, Side }
import /src/helpers { plain_blend }

// `anchor` is the pixel of `picture` that stands on `feet`.
pub data Actor { picture: Picture, anchor: Point, feet: Point, side: Side, rim: u32? = none }

// The actors are in the order that they were added. A door that isn't in `doors` is shut.
pub fn render(location: Location, actors: [Actor], doors: Map<Text, DoorState>) -> Picture {
  poses = location.doors.map((name, door) => pose_of(door, doors.get(name) else :shut))
  outlines = (location.outlines + poses.flat_map(pose => pose.outlines)).filter(
    outline => is_usable(outline.baseline)
  )
  patches = poses.filter_map(pose => pose.patch)
  var picture = copy location.painting
  back_to_front = actors.sorted_by(actor => actor.feet.y)
  for y in 0..picture.height {
    for x in 0..picture.width {
      var ghosts = List<u32>(), bodies = List<u32>()
      for actor in back_to_front {
        color =
          actor.rim_at(location.painting, outlines, x, y) else actor.sprite_at(x, y) else continue
        if not is_hidden(outlines, actor.feet, x, y) {
          bodies.push(color)
        } else if actor.side is :party and (x + y) % 2 == 0 {
          ghosts.push(color)
        }
      }

      edit target = picture.pixels[y * picture.width + x]
      painted = patches.filter_map(patch => pixel(patch.picture, x - patch.at.x, y - patch.at.y))
      for color in painted + ghosts + bodies { target = plain_blend(color, target) }
    }
  }

  picture
}

fn Actor.sprite_at(self, x: Int, y: Int) -> u32? {
  pixel(@picture, x - @feet.x + @anchor.x, y - @feet.y + @anchor.y)
}

fn Actor.is_solid(self, painting: Picture, x: Int, y: Int) -> Bool {
  pixel(painting, x, y) is not none and @sprite_at(x, y) is some(color) and color >> 24 >= 128
}

// Anyone but a party member only has a rim beside the solid pixels that are in view.
fn Actor.rim_at(self, painting: Picture, outlines: [Outline], x: Int, y: Int) -> u32? {
  color = try @rim
  neighbors = [(x - 1, y), (x + 1, y), (x, y - 1), (x, y + 1)]
  is_beside = neighbors.any(((u, v)) => {
    @is_solid(painting, u, v) and (@side is :party or not is_hidden(outlines, @feet, u, v))
  })

  if @is_solid(painting, x, y) or not is_beside { return none }
  0xff00_0000 + color % 0x0100_0000
}

pub fn pose_of(door: Door, state: DoorState) -> Pose {
  match state {
    :shut => door.shut
    :swinging(step) => door.swinging[step]
    :open => door.open
  }
}

pub fn pixel(picture: Picture, x: Int, y: Int) -> u32? {
  if 0 <= x < picture.width and 0 <= y < picture.height {
    picture.pixels[y * picture.width + x]
  } else {
    none
  }
}

pub fn is_hidden(outlines: [Outline], feet: Point, x: Int, y: Int) -> Bool {
  outlines.any(outline => is_behind(outline.baseline, feet) and covers(outline, x, y))
}

// Whether there's a point, and every step to a different one goes right or every such step goes
// left.
pub fn is_usable(baseline: [Point]) -> Bool {
  not baseline.is_empty() and [1, -1].any(direction => every i in 1..baseline.size {
    baseline[i] == baseline[i - 1] or (baseline[i].x - baseline[i - 1].x).sign() == direction
  })
}

pub fn is_behind(baseline: [Point], feet: Point) -> Bool {
  points = baseline.sorted_by(point => point.x)
  if feet.x <= points[0].x { return feet.y < points[0].y }
  for i in 1..points.size {
    (a, b) = (points[i - 1], points[i])
    if feet.x <= b.x {
      return feet.y * (b.x - a.x) < a.y * (b.x - feet.x) + b.y * (feet.x - a.x)
    }
  }

  feet.y < points[points.size - 1].y
}

pub fn covers(outline: Outline, x: Int, y: Int) -> Bool {
  encloses(outline.corners, x, y) and not outline.holes.any(hole => encloses(hole, x, y))
}

// Counts the edges that a ray meets, going left from the pixel's center.
fn encloses(corners: [Point], x: Int, y: Int) -> Bool {
  var is_inside = false
  for i, a in corners {
    b = corners[(i + 1) % corners.size]
    if (a.y <= y) == (b.y <= y) { continue }
    turn = (2 * x + 1 - 2 * a.x) * (b.y - a.y) - (2 * y + 1 - 2 * a.y) * (b.x - a.x)
    if turn * (b.y - a.y).sign() >= 0 { is_inside = not is_inside }
  }

  is_inside
}
