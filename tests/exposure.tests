import scenery { Character, Exposure, NoSuchCharacter, Picture, Side, Sprite }
import ./support/gateway { Gateway, empty_scene, exposed }
import ./support/shapes { at }
import ./support/yard { someone }

test "an enemy behind the gate is exposed when it opens, and has no exposure once it's removed" {
  var game = Gateway()
  orc = game.add(:enemy, 75, 95)
  expect game.exposure(orc) == Exposure { in_view: 0, solid: 640, bounds: none }
  game.scene.set_door("gate", :open)
  expect game.exposure(orc) == exposed(640, 640, (67, 56, 83, 96))
  game.scene.remove(orc)
  expect game.exposure(orc) fails NoSuchCharacter {}
}

test "a ghost counts for the rectangle, but isn't in view" {
  var game = Gateway()
  who = game.add(each(Side.enemy, Side.neutral), 108, 120)
  expect game.exposure(who) == exposed(400, 640, (100, 81, 110, 121))
  game.scene.replace(who, someone(:party, 108, 120))
  expect game.exposure(who) == exposed(400, 640, (100, 81, 116, 121))
}

test "other characters give no cover, and a faint one has no solid pixels" {
  var game = Gateway()
  alpha: u8 = each(255, 128, 127)
  (hero, orc, monk) = game.add_three(alpha)
  expect game.exposure(hero) == exposed(0, 640, (32, 56, 48, 96))
  expect game.exposure(orc) == exposed(640, 640, (32, 71, 48, 111))
  if alpha == 127 {
    expect game.exposure(monk) == Exposure { in_view: 0, solid: 0, bounds: none }
  } else {
    expect game.exposure(monk) == exposed(640, 640, (32, 71, 48, 111))
  }
}

test "only what's in the painting is counted" {
  var game = Gateway()
  orc = game.add(:enemy, 0, 170)
  expect game.exposure(orc) == exposed(232, 232, (0, 131, 8, 160))
}

test "a faint shadow that sticks out from behind a pillar doesn't give an enemy away" {
  var game = Gateway()
  picture = Picture { width: 2, height: 1, pixels: [0x7f00_0000, 0xffff_0000] }
  orc = game.scene.add(Character {
    sprite: Sprite(picture, at(1, 0)),
    feet: at(110, 120),
    side: :enemy,
  })

  expect game.point(109, 120) == :ground
  expect game.drag((0, 0), (159, 159)) == []
  expect game.exposure(orc) == Exposure { in_view: 0, solid: 1, bounds: none }
}

test "asking changes neither the picture nor the next draw" {
  var asked = empty_scene(), unasked = empty_scene()
  orc = asked.add(someone(:enemy, 40, 110))
  twin = unasked.add(someone(:enemy, 40, 110))
  asked.draw()
  unasked.draw()
  before = copy asked.picture
  asked.move(orc, at(108, 120))
  unasked.move(twin, at(108, 120))

  expect asked.target_at(at(109, 110)) == :character(orc)
  expect asked.target_at(at(110, 110)) == :scenery("pillar")
  expect asked.characters_in(at(110, 0), at(159, 159)) == []
  expect asked.characters_in(at(200, 200), at(109, 120)) == [orc]
  expect asked.characters_in(at(200, 200), at(109, 121)) == []
  expect asked.exposure(orc) == exposed(400, 640, (100, 81, 110, 121))
  expect asked.picture == before and asked.picture.color_at(40, 110) == 0xffff_0000

  expect asked.draw() == unasked.draw()
  expect asked.picture == unasked.picture and asked.picture != before
}
