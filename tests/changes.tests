import scenery { Character, Location, NoSuchCharacter, Picture, Rect, Scene, Sprite }
import ./support/shapes { at }
import ./support/yard { blue, colors, red, someone, yard }

fn hero() -> Character {
  Character {
    sprite: Sprite(Picture.filled(4, 4, 0xffff_ffff), at(0, 0)),
    feet: at(20, 20),
    side: :party,
  }
}

fn field() -> Scene {
  Scene(Location { painting: Picture.filled(200, 100, 0xff00_8000) })
}

test "only the tiles around a move are drawn again" {
  var scene = field()
  who = scene.add(hero())
  expect scene.draw() == [Rect { left: 0, top: 0, right: 200, bottom: 100 }]
  expect scene.draw() == []

  scene.move(who, at(100, 50))
  scene.move(who, at(198, 94))
  expect scene.draw() == [
    Rect { left: 16, top: 16, right: 32, bottom: 32 },
    Rect { left: 192, top: 80, right: 200, bottom: 100 },
  ]
}

test "a removed character's id doesn't reach the one that's added next" {
  var scene = field()
  gone = scene.add(hero())
  scene.remove(gone)
  next = scene.add(hero())
  expect scene.move(gone, at(0, 0)) fails NoSuchCharacter {}
  expect scene.replace(gone, hero()) fails NoSuchCharacter {}
  expect scene.remove(gone) fails NoSuchCharacter {}
  expect scene.character(gone) is none and scene.character(next)?.feet == at(20, 20)
}

test "a move or a replacement keeps a character's place in a tie, and adding it again doesn't" {
  var scene = yard()
  first = scene.add(someone(:enemy, 40, 150))
  _ = scene.add(someone(:neutral, 48, 150, blue))
  expect colors(edit scene, [(44, 130)]) == [blue]
  scene.move(first, at(41, 150))
  expect colors(edit scene, [(44, 130)]) == [blue]
  scene.replace(first, someone(:party, 42, 150))
  expect colors(edit scene, [(44, 130)]) == [blue]

  scene.remove(first)
  _ = scene.add(someone(:party, 42, 150))
  expect colors(edit scene, [(44, 130)]) == [red]
}

test "a painting may be empty" {
  var scene = Scene(Location { painting: Picture.filled(each(0, 5), 0, 0) })
  _ = scene.add(hero())
  expect scene.draw() == []
}
