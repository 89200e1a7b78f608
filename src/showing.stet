// Finds which of a character's pixels show, for dragging, exposure and rims.

part of character

// Cuts some of the sprite's spans, which lie within `area`, so that the solid pixels that are left
// are those that show. Faint pixels are left in, so that a drag needn't look past the first solid
// one.
fn Character.cut_to_showing(
  self,
  occluders: Occluders,
  area: Rect,
  take spans: List<Span>,
) -> List<Span> {
  proved require occluders.can_cut(spans, area)
  claim is_ordered(result)
  claim every y: Int, x: Int {
    if has(result, y, x) { has(spans, y, x) }
  }

  claim every y: Int, x: Int {
    if has(spans, y, x) and @has_solid(occluders, x, y) {
      has(result, y, x) == @shows(occluders, x, y)
    }
  }

  // A ghost has all that's hidden.
  if @side.has_ghost { spans } else { occluders.cut(@feet, area, spans) else spans }
}

// Whether any pixel in `area` shows.
internal fn Character.shows_in(self, occluders: Occluders, area: Rect) -> Bool {
  claim result == any x: Int, y: Int { area.has(x, y) and @shows(occluders, x, y) }

  clip = @sprite.bounds_at(@feet).intersection(area).intersection(occluders.clip)
  spans = @cut_to_showing(occluders, clip, @sprite.place(@feet, clip))
  @sprite.is_solid_in(@feet, spans)
}

// How much of a character is in view. `solid` counts its pixels that are in the painting and have
// an alpha of 128 or more, and `in_view` those of them that no scenery hides. `bounds` is the
// smallest rectangle around the ones that are in view or in its ghost, if there are any.
pub data Exposure { in_view: Int, solid: Int, bounds: Rect? }

internal spec fn Exposure.describes(self, character: Character, occluders: Occluders) -> Bool {
  @in_view == pixels_where(occluders.clip, (x, y) => character.has_solid_in_view(occluders, x, y))
    and @solid == pixels_where(occluders.clip, (x, y) => character.has_solid(occluders, x, y))
    and match @bounds {
      some(bounds) => bounds.is_smallest_around((x, y) => character.shows(occluders, x, y))
      none => every x: Int, y: Int { not character.shows(occluders, x, y) }
    }
}

internal fn Character.exposure(self, occluders: Occluders) -> Exposure {
  claim result.describes(self, occluders)

  area = @sprite.bounds_at(@feet)
  spans = @sprite.solid_spans(@feet, occluders.clip)
  proof counts_each_pixel(spans, occluders.clip, (x, y) => @has_solid(occluders, x, y))
  solid = count_pixels(spans)

  showing = @cut_to_showing(occluders, area, spans)
  prove every y: Int, x: Int { has(showing, y, x) == @shows(occluders, x, y) }

  // What shows is in view, apart from a ghost.
  without_ghost = if @side.has_ghost { occluders.cut(@feet, area, showing) } else { none }
  in_view = without_ghost else showing
  proof counts_each_pixel(in_view, occluders.clip, (x, y) => @has_solid_in_view(occluders, x, y))
  Exposure {
    in_view: count_pixels(in_view),
    solid,
    bounds: if showing.is_empty() { none } else { Mask(showing).bounds },
  }
}
