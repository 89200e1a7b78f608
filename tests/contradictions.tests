// What loading a location reports, and how. buried.tests has the rule for `buried`.

import random
import scenery {
  Character, Contradictions, Door, Location, Outline, OutlineName, Owner, Picture, Pose, Scene,
  Sprite,
}
import /src/helpers { picture_of, text_of }
import ./models/reports
import ./support/generated { any_location }
import ./support/loading { falling, low_wall, reports_on, rising }
import ./support/shapes { at, box, points }
import ./support/yard { location_of, wall }

fn report(outlines: [Outline], doors: [(Text, Door)] = []) -> Text {
  Contradictions { found: reports_on(location_of(outlines, doors)) }.text()
}

fn named(name: Str) -> OutlineName { OutlineName { name } }

test "every unusable baseline is reported by name" {
  corners = box(0, 0, 1, 1)
  outlines = [
    Outline { name: "well", corners, baseline: [] },
    Outline { name: "hedge", corners, baseline: points([(0, 5), (9, 7), (4, 9)]) },
  ]

  expect report(outlines) == "well has no baseline; the baseline of hedge doubles back at (4, 9)"
}

test "baselines that cross are reported, with a column on each side" {
  expect report([falling, rising])
    == "falling is in front of rising at x = 22, but behind it at x = 1"
}

test "baselines may cross if their outlines don't overlap" {
  expect report([falling, Outline { ..rising, corners: box(0, 0, 40, 5) }]) == ""
}

test "walls may meet at a corner, with outlines that were traced too wide" {
  west = Outline { ..falling, corners: box(0, 10, 48, 50) }
  east = Outline {
    name: "east",
    corners: box(32, 10, 80, 50),
    baseline: points([(40, 50), (80, 30)]),
  }

  expect report([west, east]) == ""
}

test "a wall may end on the side of another, rounded either way, but not run through it" {
  expect report([falling, low_wall("spur", [(1, 51), (21, each(40, 41))])]) == ""
  expect report([falling, low_wall("spur", [(1, 51), (25, 39)])]) != ""
}

test "a door's poses are compared with walls and other doors, but not with each other" {
  (down, up) = (Pose { outlines: [falling] }, Pose { outlines: [rising] })
  expect report([], [("gate", Door { shut: down, open: up })]) == ""

  opens_up = Door { shut: Pose {}, open: up }
  expect report([falling], [("gate", opens_up)]) == crossed("falling", "rising (gate, open)")
  expect report([], [("hatch", Door { shut: down, open: Pose {} }), ("gate", opens_up)])
    == crossed("falling (hatch, shut)", "rising (gate, open)")
  expect report([], [("gate", Door { shut: Pose {}, open: Pose { outlines: [falling, rising] } })])
    == crossed("falling (gate, open)", "rising (gate, open)")
}

// The report on `falling` and `rising`, by these names.
fn crossed(first: Str, second: Str) -> Text {
  "{first} is in front of {second} at x = 22, but behind it at x = 1"
}

const pose_names: List<Text> = ["shut", "swinging 0", "swinging 1", "open"]

// A door with `outlines` in one of its four poses, and nothing in the others.
fn door_with(position: Int, outlines: [Outline]) -> Door {
  var poses = List.filled(4, Pose {})
  poses[position].outlines = copy outlines
  Door { shut: poses[0], swinging: copy poses[1..3], open: poses[3] }
}

test "a door's outline that contradicts itself is reported, in any pose" {
  outlines = [
    Outline { ..rising, name: "latch", baseline: [] },
    Outline { ..rising, name: "bar", baseline: points([(0, 5), (9, 7), (4, 9)]) },
    Outline { ..rising, name: "leaf", baseline: points([(0, 30), (40, 10)]) },
  ]

  position = each(0..4)
  pose = pose_names[position]
  expect report([], [("gate", door_with(position, outlines))])
    == [
      "latch (gate, {pose}) has no baseline",
      "the baseline of bar (gate, {pose}) doubles back at (4, 9)",
      "less than a tenth of leaf (gate, {pose}) is above its baseline",
    ].join("; ")
}

test "each pose of a door is compared with each pose of another" {
  (i, j) = (each(0..4), each(0..4))
  expect report([], [("hatch", door_with(i, [falling])), ("gate", door_with(j, [rising]))])
    == crossed("falling (hatch, {pose_names[i]})", "rising (gate, {pose_names[j]})")
}

fn leaf_on(row: Int) -> Pose {
  baseline = points([(20, row), (40, row)])
  Pose { outlines: [Outline { name: "leaf", corners: box(20, 20, 40, 100), baseline }] }
}

test "a report says which of six outlines with one name is wrong" {
  (sound, buried) = (leaf_on(100), leaf_on(21))
  found = reports_on(
    location_of(
      [],
      [
        ("north", Door { shut: sound, swinging: [buried], open: sound }),
        ("south", Door { shut: sound, swinging: [sound], open: buried }),
      ],
    )
  )

  expect found.map(one => one.text()) == [
    "less than a tenth of leaf (north, swinging 0) is above its baseline",
    "less than a tenth of leaf (south, open) is above its baseline",
  ]

  // An editor needn't read those.
  expect found == [
    :buried(OutlineName { name: "leaf", owner: Owner { door: "north", pose: :swinging(0) } }),
    :buried(OutlineName { name: "leaf", owner: Owner { door: "south", pose: :open } }),
  ]
}

fn report_on_gate(foot: [(Int, Int)]) -> Text {
  leaf = Outline { name: "leaf", corners: box(40, 30, 120, 90), baseline: points(foot) }
  report([wall], [("gate", Door { shut: Pose {}, open: Pose { outlines: [leaf] } })])
}

test "a report only gives a door and a pose for a door's outline" {
  expect report_on_gate([(40, 90), (120, 110)])
    == "wall is in front of leaf (gate, open) at x = 40, but behind it at x = 85"
  expect report_on_gate([]) == "leaf (gate, open) has no baseline"
}

test "an outline with no pixel in the painting still needs a baseline" {
  beyond = Outline { name: "shed", corners: box(160, 10, 180, 30), baseline: [] }
  expect report([beyond]) == "shed has no baseline"
}

test "an outline with no corners is accepted" {
  expect report([Outline { ..rising, corners: [] }]) == ""
}

test "a baseline of one point never crosses, though the same line with two points does" {
  level = low_wall("level", [(0, 40), (40, 40)])
  expect report([falling, Outline { ..level, baseline: [at(20, 40)] }]) == ""
  expect report([falling, level])
    == "falling is in front of level at x = 23, but behind it at x = 0"
}

test "crossings come last, in the order of the outlines and not of their places" {
  outlines = [
    low_wall("long", [(0, 40), (400, 40)]),
    low_wall("east", [(300, 30), (340, 50)]),
    low_wall("west", [(0, 30), (40, 50)]),
    low_wall("middle", [(150, 30), (190, 50)]),
    Outline { ..rising, name: "well", baseline: [] },
  ]

  location = Location { painting: Picture.filled(400, 100, 0), outlines }
  expect reports_on(location) == [
    :no_baseline(named("well")),
    :crossing(named("long"), named("east"), 300, 323),
    :crossing(named("long"), named("west"), 0, 23),
    :crossing(named("long"), named("middle"), 150, 173),
  ]
}

test "an outline may be buried and cross another too" {
  baseline = points([(40, 90), (120, 110)])
  step = Outline { name: "step", corners: box(40, 98, 120, 150), baseline }
  expect reports_on(location_of([wall, step])).map(one => one.text()) == [
    "less than a tenth of step is above its baseline",
    "wall is in front of step at x = 40, but behind it at x = 85",
  ]
}

test "an editor can draw a location whose baseline is missing" {
  outline = Outline { name: "well", corners: box(0, 0, 2, 1), baseline: [] }
  var (scene, found) =
    Scene.despite_contradictions(Location { painting: picture_of(["##"]), outlines: [outline] })
  _ = scene.add(Character {
    sprite: Sprite(picture_of(["a"]), at(0, 0)),
    feet: at(0, 0),
    side: :enemy,
  })

  scene.draw()
  expect text_of(scene.picture) == ["a#"] and found == [:no_baseline(named("well"))]
}

test "the reports are those that a search of every pixel finds" (seed: Int) {
  var rng = random.new(seed)
  location = any_location(edit rng)
  expect reports_on(location) == reports.contradictions(location)
}

// Each of these outlines has a name of its own, so a message that has the name is about it.
test "every message that names a door's outline gives its door and its pose" (seed: Int) {
  var rng = random.new(seed)
  location = any_location(edit rng)
  messages = Contradictions { found: reports_on(location) }.text()
  for outline in location.outlines { expect not messages.contains("{outline.name} (") }
  for name, door in location.doors {
    var poses: List<(Text, Pose)> = [("shut", door.shut), ("open", door.open)]
    for step, pose in door.swinging { poses.push(("swinging {step}", pose)) }
    for (pose_name, pose) in poses {
      for outline in pose.outlines {
        expect messages.count(outline.name)
          == messages.count("{outline.name} ({name}, {pose_name})")
      }
    }
  }
}
