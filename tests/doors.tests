import scenery {
  Character, Color, Door, DoorError, DoorState, Location, Outline, Patch, Picture, Pose, Scene,
  Sprite,
}
import /src/helpers { picture_of, text_of }
import ./support/shapes { at, box }
import ./support/yard { blue, colors, count, green, someone, yard }

fn leaf(width: Int) -> Pose {
  row = "=".repeat(width)
  outline = Outline { name: "leaf", corners: box(1, 0, 1 + width, 2), baseline: [at(1, 2)] }
  Pose { patch: Patch { picture: picture_of([row, row]), at: at(1, 0) }, outlines: [outline] }
}

// An orc stands still, just inside the gate.
fn gatehouse() -> Scene {
  gate = Door { shut: leaf(3), swinging: [leaf(2), leaf(1)], open: Pose {} }
  var scene = Scene(Location {
    painting: picture_of(["#...#", "#...#"]),
    doors: Map.of_pairs([("gate", gate)]),
  })

  _ = scene.add(Character {
    sprite: Sprite(picture_of(["ooo", "o o"]), at(1, 1)),
    feet: at(2, 1),
    side: :enemy,
  })

  scene
}

fn shown(edit scene: Scene, state: DoorState) -> List<Text> {
  scene.set_door("gate", state)
  scene.draw()
  text_of(scene.picture)
}

test "an opening door uncovers an enemy, and shutting it leaves no trace" {
  var scene = gatehouse()
  expect scene.door("gate") == :shut
  expect shown(edit scene, :shut) == ["#===#", "#===#"]
  expect shown(edit scene, :swinging(0)) == ["#==o#", "#==o#"]
  expect shown(edit scene, :swinging(1)) == ["#=oo#", "#=.o#"]
  expect shown(edit scene, :open) == ["#ooo#", "#o.o#"]
  expect shown(edit scene, :shut) == ["#===#", "#===#"]
}

test "an unknown door or pose is refused, and changes nothing" {
  var scene = gatehouse()
  scene.draw()
  expect scene.set_door("hatch", :open) fails :no_such_door("hatch")
  step = each(-1, 2, Int.max_value())
  expect scene.set_door("gate", :swinging(step)) fails :no_such_pose("gate", _)
  expect scene.door("hatch") is none and scene.door("gate") == :shut and scene.draw() == []
}

test "a refusal names the door" {
  expect DoorError.no_such_door("hatch").text() == "there's no door named hatch"
  expect DoorError.no_such_pose("gate", :swinging(2)).text()
    == "the door gate has no pose swinging(2)"
}

// It has no outlines, and only has a patch when it's shut.
fn trapdoor(color: Color, left: Int) -> Door {
  patch = Patch { picture: Picture.filled(20, 10, color), at: at(left, 110) }
  Door { shut: Pose { patch }, open: Pose {} }
}

test "a patch covers an earlier door's patch, and painted scenery too" {
  var scene = yard([("first", trapdoor(green, 100)), ("second", trapdoor(blue, 105))])
  expect count(edit scene, green) == 50 and count(edit scene, blue) == 200
  expect colors(edit scene, [(115, 115)]) == [blue]
  scene.set_door("second", :open)
  expect count(edit scene, green) == 200 and count(edit scene, blue) == 0
}

test "putting a door or a character where it already is draws nothing again" {
  var scene = yard([("first", trapdoor(green, 100))])
  orc = scene.add(someone(:enemy, 40, 150))
  scene.draw()
  scene.move(orc, at(40, 150))
  scene.set_door("first", :shut)
  expect scene.draw() == []
}
