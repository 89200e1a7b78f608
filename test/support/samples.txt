// test/samples.sh makes this the tests of a game that has README.md's samples.

import mods/scenery { Side }
import random { Rng }
import ./shapes { at }
import ./yard { count, green, someone, yard, yellow }

type Game {
  scene: Scene,
  pointer: Point = Point { x: 0, y: 0 },
  selected: List<CharacterId> = [],
  rimmed: List<CharacterId> = [],
}

fn Game.new() -> Game { Game { scene: yard() } }

fn Game.press(edit self) { click(edit @scene, edit @selected, @pointer) }

fn Game.draw(edit self) {
  hover(edit @scene, edit @rimmed, @selected, @pointer)
  @scene.draw()
}

// Draws a frame with the pointer there, and counts the yellow pixels and the green ones.
fn Game.point(edit self, x: Int, y: Int) -> (Int, Int) {
  @pointer = at(x, y)
  @draw()
  (count(edit @scene, yellow), count(edit @scene, green))
}

test "a selection's green rim comes back when the pointer leaves" {
  var game = Game()
  _ = game.scene.add(someone(:party, 40, 110))
  expect game.point(40, 100) == (112, 0)
  game.press()
  for _ in 0..2 {
    expect game.point(40, 100) == (112, 0)
    expect game.point(5, 5) == (0, 112)
  }
}

test "a click on the ground passes over someone who has been removed" {
  var game = Game()
  hero = game.scene.add(someone(:party, 40, 110))
  _ = game.point(40, 100)
  game.press()
  _ = game.point(5, 5)
  game.scene.remove(hero)
  expect game.press() succeeds
  expect game.point(5, 5) == (0, 0) and game.scene.picture == Game().scene.picture
}

type Step = add | remove | walk | point | press | drag

fn anywhere(edit rng: Rng) -> Point { at(20 + rng.below(120), 80 + rng.below(60)) }

test "whatever the player does, only the hovered and the selected have rims" (seed: Int) {
  var rng = random.new(seed), game = Game(), everyone = List<CharacterId>()
  for _ in 0..30 {
    for _ in 0..3 {
      i = rng.below(max(everyone.size, 1))
      match Step.all[rng.below(Step.all.size)] {
        :add => for _ in 0..2 {
          (side, feet) = (Side.all[rng.below(3)], anywhere(edit rng))
          everyone.push(game.scene.add(someone(side, feet.x, feet.y)))
        }
        :point => game.pointer = anywhere(edit rng)
        :press => expect game.press() succeeds
        :drag => game.selected = game.scene.characters_in(game.pointer, anywhere(edit rng))
        _ if everyone.is_empty() => {}
        :remove => game.scene.remove(everyone.remove(i))
        :walk => game.scene.move(everyone[i], anywhere(edit rng))
      }
    }

    game.draw()
    var expected = copy game.scene
    target = expected.target_at(game.pointer)
    for who in everyone {
      expected.set_rim(who, none)
      if game.selected.has(who) { expected.set_rim(who, green) }
      if target == :character(who) or target == :ghost(who) { expected.set_rim(who, yellow) }
    }

    expected.draw()
    expect game.scene.picture == expected.picture
  }
}
