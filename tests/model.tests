import random
import scenery { Scene }
import ./generated { any_actor, any_location, character_of }
import ./plain

test "a first draw agrees with the plain renderer" (seed: Int) {
  var rng = random.new(seed)
  location = any_location(edit rng)
  actors = List.filled_by(rng.below(8), _ => any_actor(edit rng, location.painting))
  var scene = Scene(location)
  for actor in actors { _ = scene.add(character_of(actor)) }
  scene.draw()
  expect scene.picture == plain.render(location, actors)
}
