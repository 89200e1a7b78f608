// Which outlines have too little above their baselines.

import random { Rng }
import scenery { Door, Outline, OutlineName, Point, Pose, Scene }
import ./support/loading { low_wall, reports_on, rising }
import ./support/shapes { at, box, points }
import ./support/yard { count, location_of, red, someone }

fn is_buried(outline: Outline) -> Bool {
  found = reports_on(location_of([outline]))
  expect found == [] or found == [:buried(OutlineName { name: outline.name })]
  not found.is_empty()
}

fn level_wall(row: Int) -> Outline {
  Outline {
    name: "wall",
    corners: box(20, 40, 120, 120),
    baseline: points([(20, row), (120, row)]),
  }
}

test "a baseline just under a wall's top is reported" {
  expect is_buried(level_wall(each(40, 41, 47)))
}

test "so is one that stops short of a slanting top's end" {
  corners = points([(20, 100), (120, 150), (120, 90), (20, 40)])
  wall = Outline { name: "wall", corners, baseline: points([(20, 100), (120, 150)]) }
  expect not is_buried(wall)
  expect is_buried(Outline { ..wall, baseline: points([(20, 41), (116, 88)]) })
}

test "so is one along a top that slants or bends, or with a rounded point" {
  expect is_buried(Outline { ..rising, baseline: points([(0, 30), (40, 10)]) })
  expect is_buried(Outline { ..rising, baseline: points([(0, 30), (21, 20), (40, 10)]) })

  corner = low_wall("corner", [(0, 30), (20, each(25, 40, 90)), (40, 30)])
  top = corner.baseline.map(point => at(point.x, point.y - 20))
  expect is_buried(Outline { ..corner, baseline: top })
}

test "exactly a tenth is enough" { expect not is_buried(level_wall(each(48, 120))) }

test "a curb is low, but it's above its baseline" {
  expect not is_buried(Outline { ..level_wall(41), corners: box(20, 40, 120, 41) })
}

test "an outline may rise above its baseline between its corners" {
  foot = points([(0, 10), (10, 20), (20, 10)])
  bowl = Outline { name: "bowl", corners: foot, baseline: foot }
  expect not is_buried(bowl)
  expect not is_buried(Outline { ..bowl, corners: foot + [at(10, 10)] })
}

test "an outline may stand up beyond the painting's top edge" {
  pillar = Outline { name: "pillar", corners: box(100, -70, 120, 5), baseline: [at(110, 0)] }
  expect not is_buried(pillar)
  expect is_buried(Outline { ..pillar, baseline: [at(110, -70)] })
}

test "a corner on the top edge, or a hole's corner beyond it, is no excuse" {
  pillar = Outline { name: "pillar", corners: box(100, 0, 120, 50), baseline: [at(110, 1)] }
  expect is_buried(pillar)
  expect is_buried(Outline { ..pillar, holes: [box(105, -9, 110, 9)] })
  expect not is_buried(Outline { ..pillar, corners: box(100, -1, 120, 50) })
}

test "the pixels of a hole don't count" {
  arch = Outline {
    name: "arch",
    corners: box(0, 0, 100, 100),
    baseline: points([(0, 20), (100, 20)]),
  }

  expect not is_buried(arch)
  expect is_buried(Outline { ..arch, holes: [box(5, 2, 95, 20)] })
}

test "nor do those outside the painting" {
  expect not is_buried(Outline { ..level_wall(110), corners: box(20, 100, 120, 400) })
}

test "an outline with no pixel in the painting isn't buried" {
  beyond = Outline { name: "shed", corners: box(160, 10, 180, 30), baseline: [at(160, 10)] }
  hollow = Outline { ..beyond, corners: box(0, 10, 20, 30), holes: [box(0, 10, 20, 30)] }
  expect reports_on(location_of([beyond, hollow])) == []
  expect is_buried(Outline { ..beyond, corners: box(159, 10, 180, 30) })
}

test "a door's buried outline is refused, and an editor still draws by it" {
  door = Door { shut: Pose {}, open: Pose { outlines: [level_wall(41)] } }
  location = location_of([], [("gate", door)])
  expect reports_on(location).map(report => report.text())
    == ["less than a tenth of wall (gate, open) is above its baseline"]

  var scene = Scene.despite_contradictions(location).0
  orc = scene.add(someone(:enemy, 70, 100))
  scene.set_door("gate", :open)
  expect count(edit scene, red) == 640

  // Behind the baseline, its last row is in the wall.
  scene.move(orc, at(70, 40))
  expect count(edit scene, red) == 640 - 16
}

// Each point is up to 2 pixels off, either way.
fn by_hand(edit rng: Rng, line: [Point]) -> List<Point> {
  line.map(point => at(point.x + rng.below(5) - 2, point.y + rng.below(5) - 2))
}

test "a wall that's traced by hand loads by its foot, and never by its top" (seed: Int) {
  var rng = random.new(seed)

  // It has up to three stretches, none steeper than an isometric wall.
  var foot: List<Point> = [at(5 + rng.below(20), 120 + rng.below(10))]
  for i in 0..1 + rng.below(3) {
    foot.push(at(foot[i].x + 20 + rng.below(20), foot[i].y + rng.below(21) - 10))
  }

  height = 40 + rng.below(40)
  top = foot.map(point => at(point.x, point.y - height))
  wall = Outline { name: "wall", corners: foot + top.reversed(), baseline: by_hand(edit rng, foot) }
  expect not is_buried(wall)
  expect is_buried(Outline { ..wall, baseline: by_hand(edit rng, top) })
}
