// Which outlines have too little above their baselines.

import scenery { Location, Outline, Picture, Scene }
import /src/helpers { box, points }

const painting = Picture.filled(160, 160, 0xff00_0000)

fn is_buried(outline: Outline) -> Bool {
  found = Scene.despite_contradictions(Location { painting, outlines: [outline] }).1
  expect found == [] or found == [:buried(outline.name)]
  not found.is_empty()
}

fn level_wall(row: Int) -> Outline {
  Outline {
    name: "wall",
    corners: box(20, 40, 120, 120),
    baseline: points([(20, row), (120, row)]),
  }
}

test "a baseline just under a wall's top is reported" {
  expect is_buried(level_wall(each(40, 41, 47)))
}

test "so is one that stops short of a slanting top's end" {
  corners = points([(20, 100), (120, 150), (120, 90), (20, 40)])
  wall = Outline { name: "wall", corners, baseline: points([(20, 100), (120, 150)]) }
  expect not is_buried(wall)
  expect is_buried(Outline { ..wall, baseline: points([(20, 41), (116, 88)]) })
}
