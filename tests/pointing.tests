import scenery { Door, Location, Outline, Patch, Picture, Pose, Scene, Side }
import ./support/gateway { Gateway }
import ./support/shapes { at, box, points }
import ./support/yard { someone }

test "with nobody there, pointing finds scenery, a door, the ground or nothing" {
  var game = Gateway()
  expect game.point(30, 60) == :scenery("wall")
  expect game.point(115, 60) == :scenery("pillar")
  expect game.point(75, 70) == :door("gate")
  expect game.point(59, 70) == :door("gate")
  expect game.point(75, 140) == :ground
  expect game.point(160, 0) == :nothing
  expect game.point(-1, 5) == :nothing

  game.scene.set_door("gate", :open)
  expect game.point(75, 70) == :ground
  expect game.point(91, 70) == :scenery("wall")
  expect game.point(55, 70) == :door("gate")
  expect game.point(55, 105) == :door("gate")
}

test "an enemy behind the gate can't be pointed at until it opens" {
  var game = Gateway()
  orc = game.add(:enemy, 75, 95)
  expect game.point(75, 70) == :door("gate")
  game.scene.set_door("gate", :open)
  expect game.point(75, 70) == :character(orc)
  game.scene.remove(orc)
  expect game.point(75, 70) == :ground
}

test "what a pillar hides is the pillar, or a party member's ghost with no gaps" {
  var game = Gateway()
  who = game.add(each(Side.enemy, Side.neutral), 108, 120)
  expect game.point(109, 110) == :character(who)
  expect game.point(110, 110) == :scenery("pillar")

  game.scene.replace(who, someone(:party, 108, 120))
  expect game.point(109, 110) == :character(who)
  expect game.point(110, 110) == :ghost(who)
  expect game.point(111, 110) == :ghost(who)
}

test "pointing finds whoever is on top, unless they're faint" {
  var game = Gateway()
  alpha: u8 = each(255, 128, 127)
  (hero, orc, monk) = game.add_three(alpha)
  expect game.point(40, 60) == :ghost(hero)
  expect game.point(40, 80) == :character(if alpha == 127 { orc } else { monk })
}

test "the part of a character that's outside the painting is nothing" {
  var game = Gateway()
  orc = game.add(:enemy, 0, 170)
  expect game.point(0, 150) == :character(orc)
  expect game.point(-1, 150) == :nothing
}

// It fills the painting of `editor_scene`.
fn screen(name: Str, baseline: [(Int, Int)]) -> Outline {
  Outline { name, corners: box(0, 0, 20, 20), baseline: points(baseline) }
}

fn editor_scene(take outlines: List<Outline>, take doors: List<(Text, Door)> = []) -> Scene {
  painting = Picture.filled(20, 20, 0)
  Scene.despite_contradictions(Location { painting, outlines, doors: Map.of_pairs(doors) }).0
}

test "someone in view comes before a ghost whose feet are nearer" {
  var scene = editor_scene([screen("slant", [(0, 20), (20, 40)])])
  orc = scene.add(someone(:enemy, 6, 28))
  hero = scene.add(someone(:party, 14, 32))
  expect scene.target_at(at(13, 10)) == :character(orc)
  expect scene.target_at(at(14, 10)) == :ghost(hero)
}

test "baselines are rounded up to a row, and then the later one wins a tie" {
  scene = editor_scene([screen("level", [(0, 21)]), screen("slant", [(0, 20), (20, 22)])])
  expect scene.target_at(at(0, 5)) == :scenery("level")
  expect scene.target_at(at(1, 5)) == :scenery("slant")
}

test "in an editor, a buried outline can be pointed at, but not one with no usable baseline" {
  flawed: List<Outline> = [screen("missing", []), screen("bent", [(0, 20), (9, 20), (4, 25)])]
  expect editor_scene(flawed).target_at(at(5, 5)) == :ground
  expect editor_scene([screen("buried", [(0, 0)])] + flawed).target_at(at(5, 5))
    == :scenery("buried")
}

fn hatch(take pixels: List<u32>) -> Door {
  patch = Patch { picture: Picture { width: 3, height: 1, pixels }, at: at(0, 0) }
  Door { shut: Pose { patch }, open: Pose {} }
}

test "the top patch that's solid comes before any outline" {
  lower = hatch([0xff00_0000, 0xff00_0000, 0])
  upper = hatch([0x8000_0000, 0x7fff_ffff, 0x7fff_ffff])
  scene = editor_scene([screen("wall", [(0, 20)])], [("lower", lower), ("upper", upper)])
  expect scene.target_at(at(0, 0)) == :door("upper")
  expect scene.target_at(at(1, 0)) == :door("lower")
  expect scene.target_at(at(2, 0)) == :scenery("wall")
}
