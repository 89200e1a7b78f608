// A rim changes no answer. These compare a scene before and after a call of `set_rim`.

part of scene

pub proof fn pointing_ignores_rims(scene: Scene, before: Scene, who: CharacterId, pixel: Point) {
  require scene.differs_by_rim(before, who)
  claim scene.target_at(pixel) == before.target_at(pixel)

  prove every other: CharacterId {
    scene.shows(other, pixel) == before.shows(other, pixel)
      and scene.has_solid_in_view(other, pixel) == before.has_solid_in_view(other, pixel)
  }

  // A rim leaves the order alone too.
  prove every p: CharacterId, q: CharacterId { scene.is_over(p, q) == before.is_over(p, q) }

  prove every a: Target, b: Target {
    if scene.is_target(pixel, a) and before.is_target(pixel, b) { a == b }
  } by {
    one_target(scene, before, pixel, a, b)
  }
}

pub proof fn dragging_ignores_rims(
  scene: Scene,
  before: Scene,
  who: CharacterId,
  a: Point,
  b: Point,
) {
  require scene.differs_by_rim(before, who)
  claim if scene.characters_in(a, b) returns listed {
    if before.characters_in(a, b) returns expected { listed == expected }
  }

  prove every listed: List<CharacterId>, expected: List<CharacterId> {
    if scene.is_front_to_back(listed)
        and before.is_front_to_back(expected)
        and (every other: CharacterId { listed.has(other) == expected.has(other) }) {
      listed == expected
    }
  } by {
    one_order(scene, listed, expected)
  }
}

pub proof fn exposure_ignores_rims(
  scene: Scene,
  before: Scene,
  who: CharacterId,
  asked: CharacterId,
) {
  require scene.differs_by_rim(before, who)
  claim if scene.exposure(asked) returns found {
    if before.exposure(asked) returns expected { found == expected }
  }

  prove scene.character(asked) == before.character(asked)

  if scene.character(asked) is some(character) {
    prove every a: Exposure, b: Exposure {
      if a.describes(character, scene.occluders) and b.describes(character, scene.occluders) {
        a == b
      }
    }
  }
}
