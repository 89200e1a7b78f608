// The rules for a game's questions, as README.md gives them.

part of scene

// Whether `target` is the first answer that applies at the pixel.
spec fn Scene.is_target(self, pixel: Point, target: Target) -> Bool {
  if not @painting.bounds().has(pixel.x, pixel.y) {
    target is :nothing
  } else if @has_someone(pixel) {
    @is_top_character(pixel, target)
  } else if @has_patch(pixel) {
    @is_top_patch(pixel, target)
  } else if @has_outline(pixel) {
    @is_nearest_outline(pixel, target)
  } else {
    target is :ground
  }
}

spec fn Scene.has_someone(self, pixel: Point) -> Bool {
  any who: CharacterId { @shows(who, pixel) }
}

// Whoever is in view comes before any ghost.
spec fn Scene.is_top_character(self, pixel: Point, target: Target) -> Bool {
  match target {
    :character(who) => @has_solid_in_view(who, pixel) and every other: CharacterId {
      if other != who and @has_solid_in_view(other, pixel) { @is_over(who, other) }
    }
    :ghost(who) => @shows(who, pixel) and every other: CharacterId {
      not @has_solid_in_view(other, pixel)
        and if other != who and @shows(other, pixel) { @is_over(who, other) }
    }
    else => false
  }
}

spec fn Scene.has_solid_in_view(self, who: CharacterId, pixel: Point) -> Bool {
  @character(who) is some(character) and character.has_solid_in_view(@occluders, pixel.x, pixel.y)
}

spec fn Scene.shows(self, who: CharacterId, pixel: Point) -> Bool {
  @character(who) is some(character) and character.shows(@occluders, pixel.x, pixel.y)
}

// Whether `who` is drawn after `other`, by the same order that defines the picture.
spec fn Scene.is_over(self, who: CharacterId, other: CharacterId) -> Bool {
  @figures.get(who.id) is some(a) and @figures.get(other.id) is some(b) and is_nearer(a, b)
}

spec fn Scene.is_front_to_back(self, ids: [CharacterId]) -> Bool {
  every i in 0..ids.size {
    every j in 0..i { @is_over(ids[j], ids[i]) }
  }
}

spec fn Scene.has_patch(self, pixel: Point) -> Bool {
  any position in 0..@doorways.size { @doorways.value_at(position).has_solid(pixel) }
}

spec fn Scene.is_top_patch(self, pixel: Point, target: Target) -> Bool {
  target is :door(name) and any top in 0..@doorways.size {
    @doorways.key_at(top) == name
      and @doorways.value_at(top).has_solid(pixel)
      and every later in top + 1..@doorways.size { not @doorways.value_at(later).has_solid(pixel) }
  }
}

spec fn Scene.has_outline(self, pixel: Point) -> Bool {
  @occluders.all.any(occluder => occluder.stands_at(pixel))
}

spec fn Scene.is_nearest_outline(self, pixel: Point, target: Target) -> Bool {
  any at, nearest in @occluders.all {
    row = nearest.baseline.front_row(pixel.x)
    nearest.stands_at(pixel) and target.names(nearest) and every number, other in @occluders.all {
      other_row = other.baseline.front_row(pixel.x)
      if other.stands_at(pixel) { other_row < row or (other_row == row and number <= at) }
    }
  }
}

spec fn Target.names(self, occluder: Occluder) -> Bool {
  match self {
    :door(name) => occluder.outline.owner is some(owner) and owner.door == name
    :scenery(name) => occluder.outline.owner is none and occluder.outline.name == name
    else => false
  }
}

spec fn Scene.is_caught(self, who: CharacterId, a: Point, b: Point) -> Bool {
  @character(who) is some(character)
    and any x: Int, y: Int { is_in_box(x, y, a, b) and character.shows(@occluders, x, y) }
}

spec fn is_in_box(x: Int, y: Int, a: Point, b: Point) -> Bool {
  (a.x <= x <= b.x or b.x <= x <= a.x) and (a.y <= y <= b.y or b.y <= y <= a.y)
}
