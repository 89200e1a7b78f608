// A character, and the rules for each of its pixels.

part showing

import ./geometry { Point, Rect }
import ./layer { Layer, Layers }
import ./mask {
  Mask, Span, around, count_pixels, counts_each_pixel, has, is_ordered, pixels_where, subtract,
}
import ./occluders { Occluders }
import ./sprite { Sprite }

// Where scenery hides a character, it's drawn as a stippled ghost or not at all.
pub table Side | has_ghost: Bool {
  party        | true
  neutral      | false
  enemy        | false
}

pub data Character { sprite: Sprite, feet: Point, side: Side }

// Whether a pixel of the character's sprite or rim at (x, y) belongs to this layer. One that's
// hidden belongs to neither, unless the character is in the party.
internal spec fn Character.falls_in(
  self,
  occluders: Occluders,
  layer: Layer,
  x: Int,
  y: Int,
) -> Bool {
  is_hidden = occluders.hides(@feet, x, y)
  match layer {
    :ghost => is_hidden and @side is :party
    :in_view => not is_hidden
  }
}

// Whether the sprite has a pixel in this layer, however faint.
internal spec fn Character.has_sprite_in(
  self,
  occluders: Occluders,
  layer: Layer,
  x: Int,
  y: Int,
) -> Bool {
  occluders.clip.has(x, y) and @sprite.covers(@feet, x, y) and @falls_in(occluders, layer, x, y)
}

// The answers to a game's questions only count solid pixels, which are inside the painting.
spec fn Character.has_solid(self, occluders: Occluders, x: Int, y: Int) -> Bool {
  occluders.clip.has(x, y) and @sprite.has_solid(@feet, x, y)
}

internal spec fn Character.has_solid_in_view(self, occluders: Occluders, x: Int, y: Int) -> Bool {
  @has_solid(occluders, x, y) and not occluders.hides(@feet, x, y)
}

// A solid pixel shows if it's in view or belongs to a party member, even in a gap of the stipple.
internal spec fn Character.shows(self, occluders: Occluders, x: Int, y: Int) -> Bool {
  @has_solid_in_view(occluders, x, y) or (@side is :party and @has_solid(occluders, x, y))
}

// Whether a rim would have this pixel, before the scenery cuts it. It grows from what shows, so it
// can't give away an enemy's hidden parts.
internal spec fn Character.borders(self, occluders: Occluders, x: Int, y: Int) -> Bool {
  occluders.clip.has(x, y)
    and not @shows(occluders, x, y)
    and (@shows(occluders, x - 1, y)
      or @shows(occluders, x + 1, y)
      or @shows(occluders, x, y - 1)
      or @shows(occluders, x, y + 1))
}

// Splits the spans of the sprite or the rim, which lie within `area`, between the two layers.
internal fn Character.split(
  self,
  occluders: Occluders,
  area: Rect,
  take spans: List<Span>,
) -> Layers {
  proved require occluders.can_cut(spans, area)
  claim every layer: Layer { is_ordered(result.spans(layer)) }
  claim every layer: Layer, y: Int, x: Int {
    has(result.spans(layer), y, x) == (has(spans, y, x) and @falls_in(occluders, layer, x, y))
  }

  in_view = occluders.cut(@feet, area, spans) else return Layers { in_view: spans }
  var ghost = List<Span>()
  if @side.has_ghost { subtract(spans, in_view, edit ghost) }
  Layers { ghost, in_view }
}

// Returns the spans of a rim, before the scenery cuts it. It has to be found afresh after any
// change, since both the painting's edges and the scenery that hides the character change its
// shape.
internal fn Character.rim_spans(self, occluders: Occluders) -> List<Span> {
  claim is_ordered(result)
  claim every y: Int, x: Int { has(result, y, x) == @borders(occluders, x, y) }

  solid = @sprite.solid_spans(@feet, occluders.clip)
  around(@cut_to_showing(occluders, @sprite.bounds_at(@feet), solid), occluders.clip)
}
