// The mouse never gives away someone who is hidden. These compare the answers of two scenes.

part of scene

// Whether `who` has no ghost, and `without` is the scene that removing it would leave.
spec fn Scene.has_extra_stranger(self, who: CharacterId, without: Scene) -> Bool {
  @character(who) is some(character)
    and character.side is not :party
    and without.character(who) is none
    and without.only_changed(self, who)
}

// Whether scenery hides whatever `who` has at (x, y).
spec fn Scene.conceals(self, who: CharacterId, x: Int, y: Int) -> Bool {
  @character(who) is some(character) and not character.has_sprite_in(@occluders, :in_view, x, y)
}

pub proof fn pointing_misses_the_hidden(
  scene: Scene,
  without: Scene,
  who: CharacterId,
  pixel: Point,
) {
  require scene.has_extra_stranger(who, without), scene.conceals(who, pixel.x, pixel.y)
  claim scene.target_at(pixel) == without.target_at(pixel)

  prove every other: CharacterId {
    scene.shows(other, pixel) == without.shows(other, pixel)
      and scene.has_solid_in_view(other, pixel) == without.has_solid_in_view(other, pixel)
  }

  prove every a: Target, b: Target {
    if scene.is_target(pixel, a) and without.is_target(pixel, b) { a == b }
  } by {
    one_target(scene, without, pixel, a, b)
  }
}

pub proof fn dragging_misses_the_hidden(
  scene: Scene,
  without: Scene,
  who: CharacterId,
  a: Point,
  b: Point,
) {
  require scene.has_extra_stranger(who, without)
  require every x: Int, y: Int {
    if is_in_box(x, y, a, b) { scene.conceals(who, x, y) }
  }

  claim if scene.characters_in(a, b) returns listed {
    if without.characters_in(a, b) returns expected { listed == expected }
  }

  prove every other: CharacterId {
    scene.is_caught(other, a, b) == without.is_caught(other, a, b)
  }

  prove every listed: List<CharacterId>, expected: List<CharacterId> {
    if scene.is_front_to_back(listed)
        and without.is_front_to_back(expected)
        and not expected.has(who)
        and (every other: CharacterId { listed.has(other) == expected.has(other) }) {
      listed == expected
    }
  } by {
    one_order(scene, listed, expected)
  }
}
