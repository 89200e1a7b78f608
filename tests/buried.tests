// Which outlines have too little above their baselines.

import random { Rng }
import scenery { Contradictions, Door, Location, Outline, OutlineName, Picture, Point, Pose, Scene }
import ./support/shapes { at, box, points }
import ./support/yard { count, red, someone }

const painting = Picture.filled(160, 160, 0xff00_0000)

fn is_buried(outline: Outline) -> Bool {
  found = Scene.despite_contradictions(Location { painting, outlines: [outline] }).1
  expect found == [] or found == [:buried(OutlineName { name: outline.name })]
  not found.is_empty()
}

fn level_wall(row: Int) -> Outline {
  Outline {
    name: "wall",
    corners: box(20, 40, 120, 120),
    baseline: points([(20, row), (120, row)]),
  }
}

test "a baseline just under a wall's top is reported" {
  expect is_buried(level_wall(each(40, 41, 47)))
}

test "so is one that stops short of a slanting top's end" {
  corners = points([(20, 100), (120, 150), (120, 90), (20, 40)])
  wall = Outline { name: "wall", corners, baseline: points([(20, 100), (120, 150)]) }
  expect not is_buried(wall)
  expect is_buried(Outline { ..wall, baseline: points([(20, 41), (116, 88)]) })
}

test "exactly a tenth is enough" { expect not is_buried(level_wall(each(48, 120))) }

test "a curb and a bowl are low, but they're above their baselines" {
  expect not is_buried(Outline { ..level_wall(41), corners: box(20, 40, 120, 41) })
  foot = points([(0, 10), (10, 20), (20, 10)])
  expect not is_buried(Outline { name: "bowl", corners: foot, baseline: foot })
}

test "an outline may stand up beyond the painting's top edge" {
  pillar = Outline { name: "pillar", corners: box(100, -70, 120, 5), baseline: [at(110, 0)] }
  expect not is_buried(pillar)
  expect is_buried(Outline { ..pillar, baseline: [at(110, -70)] })
}

test "a corner on the top edge, or a hole's corner beyond it, is no excuse" {
  pillar = Outline { name: "pillar", corners: box(100, 0, 120, 50), baseline: [at(110, 1)] }
  expect is_buried(pillar)
  expect is_buried(Outline { ..pillar, holes: [box(105, -9, 110, 9)] })
  expect not is_buried(Outline { ..pillar, corners: box(100, -1, 120, 50) })
}

test "the pixels of a hole don't count" {
  arch = Outline {
    name: "arch",
    corners: box(0, 0, 100, 100),
    baseline: points([(0, 20), (100, 20)]),
  }

  expect not is_buried(arch)
  expect is_buried(Outline { ..arch, holes: [box(5, 2, 95, 20)] })
}

test "nor do those outside the painting" {
  expect not is_buried(Outline { ..level_wall(110), corners: box(20, 100, 120, 400) })
}

test "a door's buried outline is refused, and an editor still draws by it" {
  door = Door { shut: Pose {}, open: Pose { outlines: [level_wall(41)] } }
  location = Location { painting, doors: Map.of_pairs([("gate", door)]) }
  var (scene, found) = Scene.despite_contradictions(location)
  expect found.map(report => report.text())
    == ["less than a tenth of wall (gate, open) is above its baseline"]
  expect Scene(location) fails Contradictions { found: refused } and refused == found

  orc = scene.add(someone(:enemy, 70, 100))
  scene.set_door("gate", :open)
  expect count(edit scene, red) == 640

  // Behind the baseline, its last row is in the wall.
  scene.move(orc, at(70, 40))
  expect count(edit scene, red) == 640 - 16
}

// Each point is up to 2 pixels off, either way.
fn by_hand(edit rng: Rng, line: [Point]) -> List<Point> {
  line.map(point => at(point.x + rng.below(5) - 2, point.y + rng.below(5) - 2))
}

test "a wall that's traced by hand loads by its foot, and never by its top" (seed: Int) {
  var rng = random.new(seed)

  // It has up to three stretches, none steeper than an isometric wall.
  var foot: List<Point> = [at(5 + rng.below(20), 120 + rng.below(10))]
  for i in 0..1 + rng.below(3) {
    foot.push(at(foot[i].x + 20 + rng.below(20), foot[i].y + rng.below(21) - 10))
  }

  height = 40 + rng.below(40)
  top = foot.map(point => at(point.x, point.y - height))
  wall = Outline { name: "wall", corners: foot + top.reversed(), baseline: by_hand(edit rng, foot) }
  expect not is_buried(wall)
  expect is_buried(Outline { ..wall, baseline: by_hand(edit rng, top) })
}
