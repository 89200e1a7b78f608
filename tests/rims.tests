import scenery { Character, CharacterId, Color, NoSuchCharacter, Picture, Scene, Side, Sprite }
import ./support/gateway { empty_scene, exposed }
import ./support/shapes { at }
import ./support/yard { black, blue, colors, count, green, red, someone, yard, yellow }

fn add_rimmed(edit scene: Scene, character: Character) -> CharacterId {
  who = scene.add(character)
  scene.set_rim(who, yellow)
  who
}

test "a rim goes around a character without its corners, and changes no answer" {
  var scene = yard()
  orc = add_rimmed(edit scene, someone(:enemy, 40, 110))
  expect count(edit scene, yellow) == 112
  expect colors(edit scene, [(31, 71), (48, 110), (32, 70), (47, 111)]) == [yellow; 4]
  expect colors(edit scene, [(31, 70), (32, 71)]) == [black, red]

  expect scene.target_at(at(31, 80)) == :scenery("wall")
  expect scene.characters_in(at(31, 0), at(31, 159)) == []
  expect scene.exposure(orc) == exposed(640, 640, (32, 71, 48, 111))
}

test "a rim stays through a move and a replacement, until it's changed or taken off" {
  var scene = yard()
  orc = add_rimmed(edit scene, someone(:enemy, 40, 110))
  scene.draw()
  scene.move(orc, at(70, 150))
  expect count(edit scene, yellow) == 112

  sprite = Sprite(Picture.filled(8, 8, red), at(4, 7))
  scene.replace(orc, Character { sprite, feet: at(70, 150), side: :enemy })
  expect count(edit scene, yellow) == 32
  scene.set_rim(orc, green)
  expect count(edit scene, green) == 32 and count(edit scene, yellow) == 0
  scene.set_rim(orc, none)
  expect count(edit scene, green) == 0 and count(edit scene, yellow) == 0

  scene.remove(orc)
  expect scene.set_rim(orc, yellow) fails NoSuchCharacter {}
  expect scene.set_rim(orc, none) fails NoSuchCharacter {}
}

test "scenery cuts an enemy's rim" {
  var scene = yard()
  _ = add_rimmed(edit scene, someone(:enemy, 108, 120))
  expect count(edit scene, yellow) == 60
  expect colors(edit scene, [(109, 80), (110, 80), (116, 82)]) == [yellow, black, black]
}

test "what's cut from a party member's rim is stippled" {
  var scene = yard()
  _ = add_rimmed(edit scene, someone(:party, 108, 120))
  expect count(edit scene, yellow) == 86
  expect colors(edit scene, [(110, 80), (116, 82)]) == [yellow, yellow]
  expect colors(edit scene, [(111, 80), (116, 81)]) == [black, black]
}

test "someone in view covers a ghost's rim" {
  var scene = yard()
  _ = add_rimmed(edit scene, someone(:party, 40, 95))
  expect count(edit scene, yellow) == 56 and colors(edit scene, [(32, 96)]) == [yellow]
  _ = scene.add(someone(:neutral, 40, 110, blue))
  expect count(edit scene, yellow) == 48 and colors(edit scene, [(32, 96)]) == [blue]
}

test "a rim has its character's place in the order" {
  var scene = yard()
  _ = add_rimmed(edit scene, someone(:enemy, 40, 140))
  monk = scene.add(someone(:neutral, 50, 141, blue))
  expect colors(edit scene, [(48, 120)]) == [blue]
  scene.move(monk, at(50, 139))
  expect colors(edit scene, [(48, 120)]) == [yellow]
}

test "a rim is opaque, and covers faint pixels but doesn't go around them" {
  faint: Color = 0x7fff_0000
  var scene = yard(), picture = Picture.filled(3, 3, red)
  picture.pixels[4] = faint
  ring = Character { sprite: Sprite(picture, at(1, 2)), feet: at(80, 140), side: :enemy }
  orc = scene.add(ring)
  scene.set_rim(orc, 0x00ff_ff00)
  expect count(edit scene, yellow) == 13 and colors(edit scene, [(80, 139)]) == [yellow]

  scene.replace(orc, Character { ..ring, sprite: Sprite(Picture.filled(3, 3, faint), at(1, 2)) })
  expect count(edit scene, yellow) == 0
}

test "a rim only goes around what's in the painting" {
  var scene = yard()
  orc = add_rimmed(edit scene, someone(:enemy, 0, 170))
  expect count(edit scene, yellow) == 37
  scene.move(orc, at(168, 150))
  expect count(edit scene, yellow) == 0
}

// The sprite's left and bottom edges are those of tiles, so its rim is in tiles that it isn't in.
test "a rim leaves no trace when it's taken off, or its character is removed" {
  var scene = yard(), bare = yard()
  hero = someone(:party, 40, each(95, 143))
  who = add_rimmed(edit scene, hero)
  scene.draw()
  if each(true, false) {
    scene.set_rim(who, none)
  } else {
    scene.remove(who)
    _ = scene.add(hero)
  }

  _ = bare.add(hero)
  scene.draw()
  bare.draw()
  expect scene.picture == bare.picture
}

test "setting the rim that a character already has draws nothing again" {
  var scene = yard()
  orc = add_rimmed(edit scene, someone(:enemy, 40, 110))
  monk = scene.add(someone(:neutral, 80, 140, blue))
  scene.draw()
  scene.set_rim(orc, yellow)
  scene.set_rim(monk, none)
  expect scene.draw() == []
}

// The rim would stick out below the wall, or on both sides of the pillar.
test "a rim doesn't give away someone who is all hidden" {
  var scene = yard()
  (x, y) = each((40, 95), (40, 99), (118, 120))
  _ = add_rimmed(edit scene, someone(each(Side.enemy, Side.neutral), x, y))
  expect count(edit scene, black) == 160 * 160
}

test "a party member who is all hidden keeps the rim that sticks out" {
  var scene = yard()
  _ = add_rimmed(edit scene, someone(:party, 40, 99))
  expect count(edit scene, yellow) == 16 + 96 / 2
  expect colors(edit scene, [(32, 100), (33, 100)]) == [yellow, yellow]
}

test "a hidden character's ghost and rim come and go with its side" {
  var scene = yard()
  who = add_rimmed(edit scene, someone(:enemy, 118, 120))
  expect count(edit scene, red) == 0 and count(edit scene, yellow) == 0
  scene.replace(who, someone(:party, 118, 120))
  expect count(edit scene, red) == 320 and count(edit scene, yellow) == 96
  scene.replace(who, someone(:neutral, 118, 120))
  expect count(edit scene, red) == 0 and count(edit scene, yellow) == 0
}

// It's the plain sprite with a 17th column, which is clear but for one pixel of alpha 1.
fn with_speck(side: Side) -> Character {
  pixels = List.filled_by(17 * 40, i => if i % 17 < 16 { red } else { 0 })
  var picture = Picture { width: 17, height: 40, pixels }
  picture.pixels[39 * 17 + 16] = 0x01ff_0000
  Character { sprite: Sprite(picture, at(8, 39)), feet: at(118, 120), side }
}

test "a faint pixel that sticks out is drawn, but gives a hidden enemy no rim" {
  var scene = yard()
  _ = add_rimmed(edit scene, with_speck(each(Side.enemy, Side.neutral)))
  expect count(edit scene, yellow) == 0
  expect colors(edit scene, [(126, 120)]) == [0xff01_0000]
}

test "a faint pixel makes no difference to a party member's rim" {
  var scene = yard()
  _ = add_rimmed(edit scene, with_speck(:party))
  expect count(edit scene, yellow) == 96
}

test "a shadow that sticks out gives someone who is hidden no rim" {
  pixels = List.filled_by(16 * 42, i => if i < 16 * 40 { red } else { 0x4000_0000 })
  sprite = Sprite(Picture { width: 16, height: 42, pixels }, at(8, 39))
  var scene = yard()
  _ = add_rimmed(edit scene, Character { sprite, feet: at(40, 99), side: :neutral })
  expect count(edit scene, yellow) == 0
}

test "an enemy's hand that sticks out gets a rim, and its hidden body doesn't" {
  var scene = yard(), picture = Picture.filled(17, 40, red)
  for y in 0..40 {
    if y != 20 { picture.pixels[y * 17] = 0 }
  }

  _ = add_rimmed(edit scene, Character {
    sprite: Sprite(picture, at(9, 39)),
    feet: at(118, 120),
    side: :enemy,
  })

  expect count(edit scene, yellow) == 3
  expect colors(edit scene, [(108, 101), (109, 100), (109, 102)]) == [yellow; 3]
}

test "a door takes away all of the rim of an enemy that it hides, and gives it back" {
  var scene = empty_scene()
  _ = add_rimmed(edit scene, someone(:enemy, 75, 99))
  expect count(edit scene, yellow) == 0
  scene.set_door("gate", :open)
  expect count(edit scene, yellow) == 112
  scene.set_door("gate", :shut)
  expect count(edit scene, yellow) == 0
}
