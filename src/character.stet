// A character, and the rules for each of its pixels.

part showing

import ./geometry { Point, Rect }
import ./layer { Layer }
import ./mask { Mask, count_pixels, counts_each_pixel, has, pixels_where }
import ./occluders { Occluders }
import ./sprite { Sprite }

// Where scenery hides a character, it's drawn as a stippled ghost or not at all.
pub table Side | has_ghost: Bool {
  party        | true
  neutral      | false
  enemy        | false
}

pub data Character { sprite: Sprite, feet: Point, side: Side }

// Whether a pixel of the character's sprite or rim at (x, y) belongs to this layer. One that's
// hidden belongs to neither, unless the character is in the party.
internal spec fn Character.falls_in(
  self,
  occluders: Occluders,
  layer: Layer,
  x: Int,
  y: Int,
) -> Bool {
  is_hidden = occluders.hides(@feet, x, y)
  match layer {
    :ghost => is_hidden and @side is :party
    :in_view => not is_hidden
  }
}

// Whether the sprite has a pixel in this layer, however faint.
internal spec fn Character.has_sprite_in(
  self,
  occluders: Occluders,
  layer: Layer,
  x: Int,
  y: Int,
) -> Bool {
  occluders.clip.has(x, y) and @sprite.covers(@feet, x, y) and @falls_in(occluders, layer, x, y)
}

// The answers to a game's questions only count solid pixels, which are inside the painting.
spec fn Character.has_solid(self, occluders: Occluders, x: Int, y: Int) -> Bool {
  occluders.clip.has(x, y) and @sprite.has_solid(@feet, x, y)
}

internal spec fn Character.has_solid_in_view(self, occluders: Occluders, x: Int, y: Int) -> Bool {
  @has_solid(occluders, x, y) and not occluders.hides(@feet, x, y)
}

// A solid pixel shows if it's in view or belongs to a party member, even in a gap of the stipple.
internal spec fn Character.shows(self, occluders: Occluders, x: Int, y: Int) -> Bool {
  @has_solid_in_view(occluders, x, y) or (@side is :party and @has_solid(occluders, x, y))
}

// Whether a rim would have this pixel, before the scenery cuts it. It grows from what shows, so it
// can't give away an enemy's hidden parts.
internal spec fn Character.borders(self, occluders: Occluders, x: Int, y: Int) -> Bool {
  occluders.clip.has(x, y)
    and not @shows(occluders, x, y)
    and (@shows(occluders, x - 1, y)
      or @shows(occluders, x + 1, y)
      or @shows(occluders, x, y - 1)
      or @shows(occluders, x, y + 1))
}
