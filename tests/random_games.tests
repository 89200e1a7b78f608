// Plays random games, and compares each picture and answer with those of the slow models.

import random { Rng }
import scenery { CharacterId, DoorState, Location, Picture, Rect, Scene }
import ./support/generated { any_actor, any_location, any_point, character_of }
import ./models/renderer { Actor }
import ./models/answers { Facts }
import ./support/shapes { at }

test "a first draw agrees with the plain renderer" (seed: Int) {
  var rng = random.new(seed)
  location = any_location(edit rng)
  actors = List.filled_by(rng.below(8), _ => any_actor(edit rng, location.painting))
  var scene = Scene.despite_contradictions(location).0
  for actor in actors { _ = scene.add(character_of(actor)) }
  scene.draw()
  expect scene.picture == renderer.render(location, actors, Map())
}

type Step = add | nudge | jump | replace | rim | remove | swing | draw

// A scene, and beside it the plain facts that it should show.
type Game {
  scene: Scene,
  location: Location,
  ids: List<CharacterId> = [],
  actors: List<Actor> = [],
  doors: Map<Text, DoorState> = Map(),
  // This only gets the areas that `draw` returns.
  screen: Picture,
}

fn any_game(edit rng: Rng) -> Game {
  location = any_location(edit rng)
  screen = Picture.filled(location.painting.width, location.painting.height, 0)
  var game = Game { scene: Scene.despite_contradictions(location).0, location, screen }
  for _ in 0..4 { game.take_step(:add, edit rng) }
  game
}

fn Game.take_step(edit self, step: Step, edit rng: Rng) {
  i = rng.below(max(@ids.size, 1))
  match step {
    :draw => @draw()
    :add => {
      actor = any_actor(edit rng, @screen)
      @ids.push(@scene.add(character_of(actor)))
      @actors.push(actor)
      if rng.chance(0.5) { @change_rim(@ids.size - 1, edit rng) }
    }
    :swing => if rng.choice(@location.doors.entry_list()) is some(door) {
      step_number = rng.below(door.value.swinging.size + 2) - 2
      state: DoorState = match step_number {
        -2 => :shut
        -1 => :open
        else => :swinging(step_number)
      }

      @scene.set_door(door.key, state)
      @doors[door.key] = state
      expect @scene.door(door.key) == state
    }
    _ if @ids.is_empty() => {}
    :nudge | :jump => {
      near = at(@actors[i].feet.x + rng.below(3) - 1, @actors[i].feet.y + rng.below(3) - 1)
      @actors[i].feet = if step is :nudge { near } else { any_point(edit rng, @screen) }
      @scene.move(@ids[i], @actors[i].feet)
    }
    :replace => {
      @actors[i] = Actor { ..any_actor(edit rng, @screen), rim: @actors[i].rim }
      @scene.replace(@ids[i], character_of(@actors[i]))
    }
    :rim => @change_rim(i, edit rng)
    :remove => {
      @scene.remove(@ids.remove(i))
      @actors.remove(i)
    }
  }
}

fn Game.change_rim(edit self, i: Int, edit rng: Rng) {
  @actors[i].rim = if rng.chance(0.7) { some(u32(rng.below(1 << 32))) } else { none }
  @scene.set_rim(@ids[i], @actors[i].rim)
}

fn Game.draw(edit self) {
  for area in @scene.draw() {
    for y in area.top..area.bottom {
      for x in area.left..area.right {
        @screen.pixels[y * @screen.width + x] = @scene.picture.color_at(x, y)
      }
    }
  }

  expect @scene.picture == renderer.render(@location, @actors, @doors)
  expect @screen == @scene.picture
}

test "after any changes, the picture is the one that a fresh draw would give" (seed: Int) {
  var rng = random.new(seed)
  var game = any_game(edit rng)
  for _ in 0..40 { game.take_step(Step.all[rng.below(Step.all.size)], edit rng) }
  game.draw()
}

fn Game.ask(self, edit rng: Rng) {
  facts = Facts(@location, @doors, @actors, @ids)
  for _ in 0..40 {
    pixel = any_point(edit rng, @screen)
    expect @scene.target_at(pixel) == facts.target_at(pixel.x, pixel.y)
  }

  corner = any_point(edit rng, @screen)
  for opposite in [corner, any_point(edit rng, @screen)] {
    expect @scene.characters_in(corner, opposite) == facts.characters_in(corner, opposite)
  }

  for i, who in @ids { expect @scene.exposure(who) == facts.exposure(@actors[i]) }
}

test "after any changes, drawn or not, the answers are the plain ones" (seed: Int) {
  var rng = random.new(seed)
  var game = any_game(edit rng)
  for _ in 0..rng.below(12) { game.take_step(:add, edit rng) }
  for _ in 0..20 {
    game.ask(edit rng)
    game.take_step(Step.all[rng.below(Step.all.size)], edit rng)
  }
}
