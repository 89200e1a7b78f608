// test/samples.sh makes this the tests of a game that has README.md's samples.

import mods/scenery { Character, Color, Location, Outline, Picture, Side, Sprite }
import random { Rng }

const green_rim: Color = 0xff00_ff00
const yellow_rim: Color = 0xffff_ff00

fn at(x: Int, y: Int) -> Point { Point { x, y } }

fn box(left: Int, top: Int, right: Int, bottom: Int) -> List<Point> {
  [at(left, top), at(right, top), at(right, bottom), at(left, bottom)]
}

fn someone(side: Side, feet: Point) -> Character {
  Character { sprite: Sprite(Picture.filled(16, 40, 0xffff_0000), at(8, 39)), feet, side }
}

type Game {
  scene: Scene,
  pointer: Point = Point { x: 0, y: 0 },
  selected: List<CharacterId> = [],
  rimmed: List<CharacterId> = [],
}

fn Game.new() -> Game {
  pillar = Outline { name: "pillar", corners: box(110, 40, 126, 130), baseline: [at(118, 130)] }
  wall = Outline {
    name: "wall",
    corners: box(20, 20, 140, 100),
    baseline: [at(20, 100), at(140, 100)],
  }

  painting = Picture.filled(160, 160, 0xff00_0000)
  Game { scene: Scene(Location { painting, outlines: [pillar, wall] }) }
}

fn Game.press(edit self) { click(edit @scene, edit @selected, @pointer) }

fn Game.draw(edit self) {
  hover(edit @scene, edit @rimmed, @selected, @pointer)
  @scene.draw()
}

// Draws a frame with the pointer there, and counts the yellow pixels and the green ones.
fn Game.point(edit self, x: Int, y: Int) -> (Int, Int) {
  @pointer = at(x, y)
  @draw()
  pixels = @scene.picture.pixels
  (pixels.count(color => color == yellow_rim), pixels.count(color => color == green_rim))
}

test "a selection's green rim comes back when the pointer leaves" {
  var game = Game()
  _ = game.scene.add(someone(:party, at(40, 110)))
  expect game.point(40, 100) == (112, 0)
  game.press()
  for _ in 0..2 {
    expect game.point(40, 100) == (112, 0)
    expect game.point(5, 5) == (0, 112)
  }
}

test "a click on the ground passes over someone who has been removed" {
  var game = Game()
  hero = game.scene.add(someone(:party, at(40, 110)))
  _ = game.point(40, 100)
  game.press()
  _ = game.point(5, 5)
  game.scene.remove(hero)
  expect game.press() succeeds
  expect game.point(5, 5) == (0, 0) and game.scene.picture == Game().scene.picture
}

type Step = add | remove | walk | point | press | drag

fn anywhere(edit rng: Rng) -> Point { at(20 + rng.below(120), 80 + rng.below(60)) }

test "whatever the player does, only the hovered and the selected have rims" (seed: Int) {
  var rng = random.new(seed), game = Game(), everyone = List<CharacterId>()
  for _ in 0..30 {
    for _ in 0..3 {
      i = rng.below(max(everyone.size, 1))
      match Step.all[rng.below(Step.all.size)] {
        :add => for _ in 0..2 {
          everyone.push(game.scene.add(someone(Side.all[rng.below(3)], anywhere(edit rng))))
        }
        :point => game.pointer = anywhere(edit rng)
        :press => expect game.press() succeeds
        :drag => game.selected = game.scene.characters_in(game.pointer, anywhere(edit rng))
        _ if everyone.is_empty() => {}
        :remove => game.scene.remove(everyone.remove(i))
        :walk => game.scene.move(everyone[i], anywhere(edit rng))
      }
    }

    game.draw()
    var expected = copy game.scene
    target = expected.target_at(game.pointer)
    for who in everyone {
      expected.set_rim(who, none)
      if game.selected.has(who) { expected.set_rim(who, green_rim) }
      if target == :character(who) or target == :ghost(who) { expected.set_rim(who, yellow_rim) }
    }

    expected.draw()
    expect game.scene.picture == expected.picture
  }
}
