// The mouse never gives away someone who is hidden. These compare the answers of two scenes.

part of scene

// Whether `who` has no ghost, and `without` is the scene that removing it would leave.
spec fn Scene.has_extra_stranger(self, who: CharacterId, without: Scene) -> Bool {
  @character(who) is some(character)
    and character.side is not :party
    and without.character(who) is none
    and without.only_changed(self, who)
}

// Whether scenery hides whatever `who` has at (x, y).
spec fn Scene.conceals(self, who: CharacterId, x: Int, y: Int) -> Bool {
  @character(who) is some(character) and not character.has_sprite_in(@occluders, :in_view, x, y)
}

pub proof fn pointing_misses_the_hidden(
  scene: Scene,
  without: Scene,
  who: CharacterId,
  pixel: Point,
) {
  require scene.has_extra_stranger(who, without), scene.conceals(who, pixel.x, pixel.y)
  claim scene.target_at(pixel) == without.target_at(pixel)

  prove every other: CharacterId {
    scene.shows(other, pixel) == without.shows(other, pixel)
      and scene.has_solid_in_view(other, pixel) == without.has_solid_in_view(other, pixel)
  }

  prove every a: Target, b: Target {
    if scene.is_target(pixel, a) and without.is_target(pixel, b) { a == b }
  } by {
    one_target(scene, without, pixel, a, b)
  }
}

pub proof fn dragging_misses_the_hidden(
  scene: Scene,
  without: Scene,
  who: CharacterId,
  a: Point,
  b: Point,
) {
  require scene.has_extra_stranger(who, without)
  require every x: Int, y: Int {
    if is_in_box(x, y, a, b) { scene.conceals(who, x, y) }
  }

  claim if scene.characters_in(a, b) returns listed {
    if without.characters_in(a, b) returns expected { listed == expected }
  }

  prove every other: CharacterId {
    scene.is_caught(other, a, b) == without.is_caught(other, a, b)
  }

  prove every listed: List<CharacterId>, expected: List<CharacterId> {
    if scene.is_front_to_back(listed)
        and without.is_front_to_back(expected)
        and not expected.has(who)
        and (every other: CharacterId { listed.has(other) == expected.has(other) }) {
      listed == expected
    }
  } by {
    one_order(scene, listed, expected)
  }
}

// There's only one way to list the same characters from front to back.
proof fn one_order(scene: Scene, a: [CharacterId], b: [CharacterId]) {
  require scene.is_front_to_back(a), scene.is_front_to_back(b)
  require every who: CharacterId { a.has(who) == b.has(who) }
  claim a == b
  decreases a.size

  if a.size > 0 { prove b.has(a[0]) }
  if b.size > 0 { prove a.has(b[0]) }
  if a.size > 0 and b.size > 0 { one_order(scene, a[1..], b[1..]) }
}

// Two scenes give one answer at a pixel, if the same characters show there in the same order.
proof fn one_target(one: Scene, other: Scene, pixel: Point, a: Target, b: Target) {
  require one.has_same_scenery(other), one.is_target(pixel, a), other.is_target(pixel, b)
  require every who: CharacterId {
    one.shows(who, pixel) == other.shows(who, pixel)
      and one.has_solid_in_view(who, pixel) == other.has_solid_in_view(who, pixel)
  }

  require every p: CharacterId, q: CharacterId {
    if one.shows(p, pixel) and one.shows(q, pixel) { one.is_over(p, q) == other.is_over(p, q) }
  }

  claim a == b

  prove if one.is_top_character(pixel, a) and other.is_top_character(pixel, b) { a == b }
}
