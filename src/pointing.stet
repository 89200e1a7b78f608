// What a game can ask of a scene: what's under the mouse, and how much of someone is in view.
//
// The answers come from the characters and the scenery themselves. The picture and a figure's spans
// won't do, since they're out of date between a change and the next draw.

part of scene

// What's under the pointer. A door goes by its own name, and other scenery by its outline's.
pub type Target =
  | nothing
  | character(CharacterId)
  | ghost(CharacterId)
  | door(Text)
  | scenery(Text)
  | ground

// Returns the first of these that's at the pixel: a character in view, a ghost, a door's patch, the
// nearest standing outline, and the ground. A sprite or a patch needs an alpha of 128 or more
// there.
pub fn Scene.target_at(self, pixel: Point) -> Target {
  claim @is_target(pixel, result)

  if not (0 <= pixel.x < @painting.width and 0 <= pixel.y < @painting.height) { return :nothing }

  standing = @occluders.standing_at(pixel)
  @someone_at(pixel, standing) else @patch_at(pixel) else @outline_at(pixel, standing) else :ground
}

// `standing` has the numbers of the standing outlines that have the pixel.
fn Scene.someone_at(self, pixel: Point, standing: [Int]) -> Target? {
  proved require @painting.bounds().has(pixel.x, pixel.y)
  proved require @occluders.are_standing_at(standing, pixel)
  claim (result is not none) == @has_someone(pixel)
  claim if result is some(target) { @is_top_character(pixel, target) }

  var ghost: CharacterId? = none
  near = @front_to_back(Rect.spanning(pixel, pixel))
  prove every who: CharacterId {
    if @shows(who, pixel) { near.has(who) }
  }

  for done, who in near {
    invariant every other in near[..done] { not @has_solid_in_view(other, pixel) }
    invariant if ghost is some(top) {
      @shows(top, pixel) and every other in near {
        if other != top and @shows(other, pixel) { @is_over(top, other) }
      }
    } else {
      every other in near[..done] { not @shows(other, pixel) }
    }

    Character { sprite, feet, side } = @figures.at(who.id).character
    if not sprite.is_solid(feet, pixel.x, pixel.y) { continue }
    is_hidden = standing.any(number => @occluders.all[number].baseline.is_in_front_of(feet))
    prove is_hidden == @occluders.hides(feet, pixel.x, pixel.y)
    if not is_hidden { return :character(who) }
    if side.has_ghost and ghost is none { ghost = who }
  }

  :ghost(try ghost)
}

fn Scene.patch_at(self, pixel: Point) -> Target? {
  claim (result is not none) == @has_patch(pixel)
  claim if result is some(target) { @is_top_patch(pixel, target) }

  for position in reverse 0..@doorways.size {
    if @doorways.value_at(position).is_solid(pixel) { return :door(@doorways.key_at(position)) }
  }

  none
}

fn Scene.outline_at(self, pixel: Point, standing: [Int]) -> Target? {
  proved require @occluders.are_standing_at(standing, pixel)
  claim (result is not none) == @has_outline(pixel)
  claim if result is some(target) { @is_nearest_outline(pixel, target) }

  all = @occluders.all
  nearest = try standing.max_by(number => (all[number].baseline.front_row(pixel.x), number))
  outline = all[nearest].outline
  if outline.owner is some(owner) { :door(owner.door) } else { :scenery(outline.name) }
}

// Lists whoever shows in the box that has these two pixels at opposite corners, in view or as a
// ghost. The one that's drawn on top comes first.
pub fn Scene.characters_in(self, corner: Point, opposite: Point) -> List<CharacterId> {
  claim every who: CharacterId { result.has(who) == @is_caught(who, corner, opposite) }
  claim @is_front_to_back(result)

  area = Rect.spanning(corner, opposite)
  near = @front_to_back(area)
  var caught = List<CharacterId>()
  for done, who in near {
    invariant @is_front_to_back(caught)
    invariant every other: CharacterId {
      caught.has(other) == (near[..done].has(other) and @is_caught(other, corner, opposite))
    }

    if @figures.at(who.id).character.shows_in(@occluders, area) { caught.push(who) }
  }

  caught
}

// Other characters make no difference to the answer.
pub fn Scene.exposure(self, who: CharacterId) -> Exposure fails NoSuchCharacter {
  claim if @character(who) is some(asked) {
    succeeds and result.describes(asked, @occluders)
  } else {
    fails
  }

  character = @character(who) else fail NoSuchCharacter {}
  character.exposure(@occluders)
}

// Lists the characters whose bounds overlap `area`, starting with the one that's drawn on top.
fn Scene.front_to_back(self, area: Rect) -> List<CharacterId> {
  claim @is_front_to_back(result)
  claim every who: CharacterId {
    result.has(who) == (@figures.get(who.id) is some(figure) and figure.bounds().overlaps(area))
  }

  order = positions_front_to_back(@figures.values, area)
  order.map(position => CharacterId { id: @figures.id_at(position) })
}

fn positions_front_to_back(figures: [Figure], area: Rect) -> List<Int> {
  proved require are_distinct(figures)
  claim every at in result {
    0 <= at < figures.size and figures[at].bounds().overlaps(area)
  }

  claim every at, figure in figures {
    if figure.bounds().overlaps(area) { result.has(at) }
  }

  claim every i in 0..result.size {
    every j in 0..i { is_nearer(figures[result[j]], figures[result[i]]) }
  }

  var found = List<Int>()
  for at, figure in figures {
    invariant every i in 0..found.size {
      0 <= found[i] < at and every j in 0..i { found[j] != found[i] }
    }

    invariant every earlier in 0..at {
      if figures[earlier].bounds().overlaps(area) { found.has(earlier) }
    }

    if figure.bounds().overlaps(area) { found.push(at) }
  }

  found.sort_by(at => figures[at].depth())
  prove every at in found { found.reversed().has(at) }
  found.reversed()
}
