// Random locations and characters. Things often overlap, and often hang off the picture's edges.

import random { Rng }
import scenery { Character, Door, Location, Outline, Patch, Picture, Point, Pose, Side, Sprite }
import ../models/renderer { Actor }
import ./shapes { at }

pub fn any_location(edit rng: Rng) -> Location {
  // Some are large enough to have several cells in the index of outlines.
  most = if rng.chance(0.1) { 160 } else { 50 }
  alphas: List<u8> = if rng.chance(0.7) { [255] } else { [0, 1, 140, 255, 255] }
  painting = any_picture(edit rng, most - rng.below(50), most - rng.below(50), alphas)
  var doors = Map<Text, Door>()
  for i in 0..rng.below(4) {
    swinging = List.filled_by(rng.below(3), _ => any_pose(edit rng, painting))
    (shut, open) = (any_pose(edit rng, painting), any_pose(edit rng, painting))
    doors["door {i}"] = Door { shut, open, swinging }
  }

  Location { outlines: any_outlines(edit rng, painting, 6), painting, doors }
}

// The patch and the outlines are unrelated, so that redrawing one can't hide a failure to redraw
// the other.
fn any_pose(edit rng: Rng, painting: Picture) -> Pose {
  picture = any_picture(edit rng, rng.below(20), rng.below(20), [0, 90, 127, 128, 255])
  patch = if rng.chance(0.7) {
    some(Patch { picture, at: any_point(edit rng, painting) })
  } else {
    none
  }

  Pose { patch, outlines: any_outlines(edit rng, painting, 2) }
}

fn any_outlines(edit rng: Rng, painting: Picture, most: Int) -> List<Outline> {
  List.filled_by(rng.below(most + 1), _ => {
    baseline = any_baseline(edit rng, painting)
    var corners = any_points(edit rng, painting, 3 + rng.below(5))

    // Some have no corner above the baseline, so that only their edges can rise above it.
    if baseline.size > 2 and rng.chance(0.3) { corners = baseline }
    holes = List.filled_by(rng.below(3), _ => any_points(edit rng, painting, 3))
    Outline { name: "outline {rng.next()}", corners, baseline, holes }
  })
}

// About one in eight is missing or doubles back.
fn any_baseline(edit rng: Rng, painting: Picture) -> List<Point> {
  var baseline = any_points(edit rng, painting, 1 + rng.below(4)).sorted_by(point => point.x)
  baseline.dedup_by(point => point.x)
  if rng.chance(0.5) { baseline.reverse() }

  // A third of them run from side to side, since two such are likely to cross.
  if baseline.size > 1 and rng.chance(0.3) {
    baseline = [at(-7, baseline[0].y), at(painting.width + 7, baseline[1].y)]
  }

  i = rng.below(baseline.size)
  match rng.below(20) {
    0 => baseline.clear()
    1 => baseline.insert(i, at(baseline[i].x, baseline[i].y + 1))
    2 => baseline.insert(i, any_point(edit rng, painting))
    3 | 4 => baseline.insert(i, baseline[i])
    else => {}
  }

  baseline
}

pub fn any_actor(edit rng: Rng, painting: Picture) -> Actor {
  alphas: List<u8> = if rng.chance(0.5) { [0, 255, 255] } else { [0, 1, 127, 128, 255] }
  picture = any_picture(edit rng, rng.below(24), rng.below(24), alphas)
  anchor = any_point(edit rng, picture)
  Actor { picture, anchor, feet: any_point(edit rng, painting), side: Side.all[rng.below(3)] }
}

pub fn character_of(actor: Actor) -> Character {
  Character { sprite: Sprite(actor.picture, actor.anchor), feet: actor.feet, side: actor.side }
}

// Alphas come in runs, so that there are long spans as well as short ones.
fn any_picture(edit rng: Rng, width: Int, height: Int, alphas: [u8]) -> Picture {
  var alpha = alphas[0]
  pixels = List.filled_by(width * height, _ => {
    if rng.chance(0.2) { alpha = alphas[rng.below(alphas.size)] }
    (u32(alpha) << 24) | u32(rng.below(1 << 24))
  })

  Picture { width, height, pixels }
}

// Half of the points are on every eighth row, to make ties.
pub fn any_point(edit rng: Rng, picture: Picture) -> Point {
  y = rng.below(picture.height + 12) - 6
  at(rng.below(picture.width + 12) - 6, if rng.chance(0.5) { y.round_down(8) } else { y })
}

fn any_points(edit rng: Rng, picture: Picture, count: Int) -> List<Point> {
  List.filled_by(count, _ => any_point(edit rng, picture))
}
