// Finds which of a character's pixels show, for dragging and exposure.

part of character

// Whether any pixel in `area` shows.
internal fn Character.shows_in(self, occluders: Occluders, area: Rect) -> Bool {
  claim result == any x: Int, y: Int { area.has(x, y) and @shows(occluders, x, y) }

  clip = @sprite.bounds_at(@feet).intersection(area).intersection(occluders.clip)
  var spans = @sprite.place(@feet, clip)
  if not @side.has_ghost { _ = occluders.cut(@feet, clip, edit spans) }

  // The solid pixels that are left are the ones that show, since a ghost has all that's hidden.
  prove every x: Int, y: Int {
    (has(spans, y, x) and @sprite.has_solid(@feet, x, y))
      == (area.has(x, y) and @shows(occluders, x, y))
  }

  @sprite.is_solid_in(@feet, spans)
}

// How much of a character is in view. `solid` counts its pixels that are in the painting and have
// an alpha of 128 or more, and `in_view` those of them that no scenery hides. `bounds` is the
// smallest rectangle around the ones that are in view or in its ghost, if there are any.
pub data Exposure { in_view: Int, solid: Int, bounds: Rect? }

internal spec fn Exposure.describes(self, character: Character, occluders: Occluders) -> Bool {
  @in_view == pixels_where(occluders.clip, (x, y) => character.has_solid_in_view(occluders, x, y))
    and @solid == pixels_where(occluders.clip, (x, y) => character.has_solid(occluders, x, y))
    and match @bounds {
      some(bounds) => bounds.is_smallest_around((x, y) => character.shows(occluders, x, y))
      none => every x: Int, y: Int { not character.shows(occluders, x, y) }
    }
}

internal fn Character.exposure(self, occluders: Occluders) -> Exposure {
  claim result.describes(self, occluders)

  solid = @sprite.solid_spans(@feet, occluders.clip)
  var in_view = copy solid
  _ = occluders.cut(@feet, @sprite.bounds_at(@feet), edit in_view)
  proof counts_each_pixel(solid, occluders.clip, (x, y) => @has_solid(occluders, x, y))
  proof counts_each_pixel(in_view, occluders.clip, (x, y) => @has_solid_in_view(occluders, x, y))

  showing = if @side.has_ghost { solid } else { in_view }
  prove every y: Int, x: Int { has(showing, y, x) == @shows(occluders, x, y) }
  Exposure {
    in_view: count_pixels(in_view),
    solid: count_pixels(solid),
    bounds: if showing.is_empty() { none } else { Mask(showing).bounds },
  }
}
