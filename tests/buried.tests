// Which outlines have too little above their baselines.

import random { Rng }
import scenery { Location, Outline, Picture, Point, Scene }
import /src/helpers { at, box, points }

const painting = Picture.filled(160, 160, 0xff00_0000)

fn is_buried(outline: Outline) -> Bool {
  found = Scene.despite_contradictions(Location { painting, outlines: [outline] }).1
  expect found == [] or found == [:buried(outline.name)]
  not found.is_empty()
}

fn level_wall(row: Int) -> Outline {
  Outline {
    name: "wall",
    corners: box(20, 40, 120, 120),
    baseline: points([(20, row), (120, row)]),
  }
}

test "a baseline just under a wall's top is reported" {
  expect is_buried(level_wall(each(40, 41, 47)))
}

test "so is one that stops short of a slanting top's end" {
  corners = points([(20, 100), (120, 150), (120, 90), (20, 40)])
  wall = Outline { name: "wall", corners, baseline: points([(20, 100), (120, 150)]) }
  expect not is_buried(wall)
  expect is_buried(Outline { ..wall, baseline: points([(20, 41), (116, 88)]) })
}

// Each point is up to 2 pixels off, either way.
fn by_hand(edit rng: Rng, line: [Point]) -> List<Point> {
  line.map(point => at(point.x + rng.below(5) - 2, point.y + rng.below(5) - 2))
}

test "a wall that's traced by hand loads by its foot, and never by its top" (seed: Int) {
  var rng = random.new(seed)

  // It has up to three stretches, none steeper than an isometric wall.
  var foot: List<Point> = [at(5 + rng.below(20), 120 + rng.below(10))]
  for i in 0..1 + rng.below(3) {
    foot.push(at(foot[i].x + 20 + rng.below(20), foot[i].y + rng.below(21) - 10))
  }

  height = 40 + rng.below(40)
  top = foot.map(point => at(point.x, point.y - height))
  wall = Outline { name: "wall", corners: foot + top.reversed(), baseline: by_hand(edit rng, foot) }
  expect not is_buried(wall)
  expect is_buried(Outline { ..wall, baseline: by_hand(edit rng, top) })
}
