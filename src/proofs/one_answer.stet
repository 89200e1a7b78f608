// The rules for pointing and dragging allow just one answer. rims.stet and secrecy.stet use that to
// prove that two scenes answer alike.

part of scene

// There's only one way to list the same characters from front to back.
proof fn one_order(scene: Scene, a: [CharacterId], b: [CharacterId]) {
  require scene.is_front_to_back(a), scene.is_front_to_back(b)
  require every who: CharacterId { a.has(who) == b.has(who) }
  claim a == b
  decreases a.size

  if a.size > 0 { prove b.has(a[0]) }
  if b.size > 0 { prove a.has(b[0]) }
  if a.size > 0 and b.size > 0 { one_order(scene, a[1..], b[1..]) }
}

// Two scenes give one answer at a pixel, if the same characters show there in the same order.
proof fn one_target(one: Scene, other: Scene, pixel: Point, a: Target, b: Target) {
  require one.has_same_scenery(other), one.is_target(pixel, a), other.is_target(pixel, b)
  require every who: CharacterId {
    one.shows(who, pixel) == other.shows(who, pixel)
      and one.has_solid_in_view(who, pixel) == other.has_solid_in_view(who, pixel)
  }

  require every p: CharacterId, q: CharacterId {
    if one.shows(p, pixel) and one.shows(q, pixel) { one.is_over(p, q) == other.is_over(p, q) }
  }

  claim a == b

  prove if one.is_top_character(pixel, a) and other.is_top_character(pixel, b) { a == b }
}
