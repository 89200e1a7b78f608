// A character, and how the scenery cuts it.

import ./damage { Damage }
import ./geometry { Point, Rect }
import ./mask {
  Mask, Span, around, count_pixels, counts_each_pixel, has, is_ordered, pixels_where, subtract,
}
import ./occluders { Occluders }
import ./picture { Color, Picture }
import ./rim
import ./sprite { Sprite }
import ./layer { Layer }

// Where scenery hides a character, it's drawn as a stippled ghost or not at all.
pub table Side | has_ghost: Bool {
  party        | true
  neutral      | false
  enemy        | false
}

pub data Character { sprite: Sprite, feet: Point, side: Side }

// A character in a scene. `serial` counts the characters that were added before it.
pub data Figure {
  character: Character,
  serial: Int,
  rim: Color? = none,
  in_view: List<Span> = [],
  ghost: List<Span> = [],
  in_view_rim: List<Span> = [],
  ghost_rim: List<Span> = [],
  // Whether the character, its rim or the scenery has changed since those spans were worked out.
  is_stale: Bool = true,
}

// Everything that's drawn for the figure is inside this.
pub fn Figure.bounds(self) -> Rect {
  claim never panics

  body = @character.sprite.bounds_at(@character.feet)
  if @rim is none { body } else { body.grown(1) }
}

// Sorts from back to front. A tie mustn't depend on who moved last, or figures would flicker.
pub fn Figure.depth(self) -> (Int, Int) { (@character.feet.y, @serial) }

// Whether a pixel of the character's sprite or rim at (x, y) belongs to this layer. One that's
// hidden belongs to neither, unless the character is in the party.
spec fn Character.falls_in(self, occluders: Occluders, layer: Layer, x: Int, y: Int) -> Bool {
  is_hidden = occluders.hides(@feet, x, y)
  match layer {
    :ghost => is_hidden and @side is :party
    :in_view => not is_hidden
  }
}

// Whether the sprite has a pixel in this layer, however faint.
internal spec fn Character.has_sprite_in(
  self,
  occluders: Occluders,
  layer: Layer,
  x: Int,
  y: Int,
) -> Bool {
  occluders.clip.has(x, y) and @sprite.covers(@feet, x, y) and @falls_in(occluders, layer, x, y)
}

// The answers to a game's questions only count solid pixels, which are inside the painting.
spec fn Character.has_solid(self, occluders: Occluders, x: Int, y: Int) -> Bool {
  occluders.clip.has(x, y) and @sprite.has_solid(@feet, x, y)
}

internal spec fn Character.has_solid_in_view(self, occluders: Occluders, x: Int, y: Int) -> Bool {
  @has_solid(occluders, x, y) and not occluders.hides(@feet, x, y)
}

// A solid pixel shows if it's in view or belongs to a party member, even in a gap of the stipple.
internal spec fn Character.shows(self, occluders: Occluders, x: Int, y: Int) -> Bool {
  @has_solid_in_view(occluders, x, y) or (@side is :party and @has_solid(occluders, x, y))
}

// Whether a rim would have this pixel, before the scenery cuts it. It grows from what shows, so it
// can't give away an enemy's hidden parts.
internal spec fn Character.borders(self, occluders: Occluders, x: Int, y: Int) -> Bool {
  occluders.clip.has(x, y)
    and not @shows(occluders, x, y)
    and (@shows(occluders, x - 1, y)
      or @shows(occluders, x + 1, y)
      or @shows(occluders, x, y - 1)
      or @shows(occluders, x, y + 1))
}

// Whether any pixel in `area` shows.
internal fn Character.shows_in(self, occluders: Occluders, area: Rect) -> Bool {
  claim result == any x: Int, y: Int { area.has(x, y) and @shows(occluders, x, y) }

  clip = @sprite.bounds_at(@feet).intersection(area).intersection(occluders.clip)
  var spans = @sprite.place(@feet, clip)
  if not @side.has_ghost { _ = occluders.cut(@feet, clip, edit spans) }

  // The solid pixels that are left are the ones that show, since a ghost has all that's hidden.
  prove every x: Int, y: Int {
    (has(spans, y, x) and @sprite.has_solid(@feet, x, y))
      == (area.has(x, y) and @shows(occluders, x, y))
  }

  @sprite.is_solid_in(@feet, spans)
}

// How much of a character is in view. `solid` counts its pixels that are in the painting and have
// an alpha of 128 or more, and `in_view` those of them that no scenery hides. `bounds` is the
// smallest rectangle around the ones that are in view or in its ghost, if there are any.
pub data Exposure { in_view: Int, solid: Int, bounds: Rect? }

internal spec fn Exposure.describes(self, character: Character, occluders: Occluders) -> Bool {
  @in_view == pixels_where(occluders.clip, (x, y) => character.has_solid_in_view(occluders, x, y))
    and @solid == pixels_where(occluders.clip, (x, y) => character.has_solid(occluders, x, y))
    and match @bounds {
      some(bounds) => bounds.is_smallest_around((x, y) => character.shows(occluders, x, y))
      none => every x: Int, y: Int { not character.shows(occluders, x, y) }
    }
}

internal fn Character.exposure(self, occluders: Occluders) -> Exposure {
  claim result.describes(self, occluders)

  solid = @sprite.solid_spans(@feet, occluders.clip)
  var in_view = copy solid
  _ = occluders.cut(@feet, @sprite.bounds_at(@feet), edit in_view)
  proof counts_each_pixel(solid, occluders.clip, (x, y) => @has_solid(occluders, x, y))
  proof counts_each_pixel(in_view, occluders.clip, (x, y) => @has_solid_in_view(occluders, x, y))

  showing = if @side.has_ghost { solid } else { in_view }
  prove every y: Int, x: Int { has(showing, y, x) == @shows(occluders, x, y) }
  Exposure {
    in_view: count_pixels(in_view),
    solid: count_pixels(solid),
    bounds: if showing.is_empty() { none } else { Mask(showing).bounds },
  }
}

// Whether the spans are right for this scenery.
pub spec fn Figure.is_cut_by(self, occluders: Occluders) -> Bool {
  is_ordered(@in_view)
    and is_ordered(@ghost)
    and (every y: Int, x: Int {
      has(@in_view, y, x) == @character.has_sprite_in(occluders, :in_view, x, y)
    })
    and (every y: Int, x: Int {
      has(@ghost, y, x) == @character.has_sprite_in(occluders, :ghost, x, y)
    })
    and @is_rim_cut_by(occluders)
}

spec fn Figure.is_rim_cut_by(self, occluders: Occluders) -> Bool {
  is_ordered(@in_view_rim)
    and is_ordered(@ghost_rim)
    and (every y: Int, x: Int {
      has(@in_view_rim, y, x) == @has_rim_in(occluders, :in_view, x, y)
    })
    and (every y: Int, x: Int {
      has(@ghost_rim, y, x) == @has_rim_in(occluders, :ghost, x, y)
    })
}

// Only the scenery within a figure's bounds matters to it.
pub proof fn stays_cut(figure: Figure, before: Occluders, now: Occluders) {
  require figure.is_cut_by(before), before.clip == now.clip
  require every x: Int, y: Int {
    if figure.bounds().has(x, y) {
      before.hides(figure.character.feet, x, y) == now.hides(figure.character.feet, x, y)
    }
  }

  claim figure.is_cut_by(now)

  prove every x: Int, y: Int {
    figure.character.shows(before, x, y) == figure.character.shows(now, x, y)
  }

  prove every layer: Layer, x: Int, y: Int {
    figure.has_rim_in(before, layer, x, y) == figure.has_rim_in(now, layer, x, y)
  }
}

// Works out which spans are in view, and which are a ghost. Each list is made afresh, since one
// that was used again would keep the room of the largest sprite that had ever been through it.
pub fn Figure.cut(edit self, occluders: Occluders) {
  claim @is_cut_by(occluders) and not @is_stale
  claim identical(@character, old @character) and @serial == old @serial and @rim == old @rim

  // Whatever the scenery is, it can't give an enemy away.
  claim if @character.side is :enemy { @ghost.is_empty() and @ghost_rim.is_empty() }

  Character { sprite, feet, side } = @character
  @is_stale = false
  @ghost = []
  @in_view = sprite.place(feet, occluders.clip)
  is_cut = occluders.cut(feet, @bounds(), edit @in_view)
  if is_cut and side.has_ghost {
    subtract(sprite.place(feet, occluders.clip), @in_view, edit @ghost)
  }

  @cut_rim(occluders)
}

// The rim is found afresh for each position, since the painting's edges change its shape.
fn Figure.cut_rim(edit self, occluders: Occluders) {
  proved require every y: Int, x: Int {
    has(@in_view, y, x) == @character.has_sprite_in(occluders, :in_view, x, y)
  }

  claim @is_rim_cut_by(occluders)
  claim self == Figure { ..old self, in_view_rim: @in_view_rim, ghost_rim: @ghost_rim }

  Character { sprite, feet, side } = @character
  @in_view_rim = []
  @ghost_rim = []
  if @rim is none or (@in_view.is_empty() and not side.has_ghost) { return }

  var showing = sprite.solid_spans(feet, occluders.clip)
  if not side.has_ghost { _ = occluders.cut(feet, @bounds(), edit showing) }

  whole = around(showing, occluders.clip)
  prove every y: Int, x: Int { has(whole, y, x) == @character.borders(occluders, x, y) }
  @in_view_rim = whole
  is_cut = occluders.cut(feet, @bounds(), edit @in_view_rim)
  if is_cut and side.has_ghost { subtract(whole, @in_view_rim, edit @ghost_rim) }
}

// Draws what the figure has in one layer.
pub fn Figure.draw(
  self,
  layer: Layer,
  occluders: ProofOnly<Occluders>,
  damage: Damage,
  edit frame: Picture,
) {
  proved require @is_cut_by(occluders) and occluders.clip == frame.bounds()
  proved require damage.bounds == frame.bounds()
  claim frame.bounds() == old frame.bounds()
  claim every x: Int, y: Int {
    frame.at(x, y)
      == if damage.has(x, y) {
        @paint(occluders, layer, x, y, (old frame).at(x, y))
      } else {
        (old frame).at(x, y)
      }
  }

  // A hidden enemy leaves no pixels at all.
  claim every x: Int, y: Int {
    if @character.side is :enemy and occluders.hides(@character.feet, x, y) {
      frame.at(x, y) == (old frame).at(x, y)
    }
  }

  spans = if layer is :ghost { @ghost[..] } else { @in_view[..] }
  @character.sprite.redraw(@character.feet, spans, damage, layer, edit frame)
  if @rim is some(color) {
    rim_spans = if layer is :ghost { @ghost_rim[..] } else { @in_view_rim[..] }
    rim.redraw(color, rim_spans, @bounds(), damage, layer, edit frame)
  }
}

// What one layer of the figure turns `under` into at (x, y).
internal spec fn Figure.paint(
  self,
  occluders: Occluders,
  layer: Layer,
  x: Int,
  y: Int,
  under: Color,
) -> Color {
  if @rim is some(color) and @has_rim_in(occluders, layer, x, y) {
    rim.paint(color, layer, x, y, under)
  } else if @character.has_sprite_in(occluders, layer, x, y) {
    @character.sprite.paint(@character.feet, layer, x, y, under)
  } else {
    under
  }
}

// Whether the sprite or a rim has this pixel, before the scenery cuts them.
internal spec fn Figure.reaches(self, occluders: Occluders, x: Int, y: Int) -> Bool {
  @character.sprite.covers(@character.feet, x, y)
    or (@rim is not none and @character.borders(occluders, x, y))
}

// Whether an opaque pixel of the sprite, or a pixel of the rim, is in view here.
internal spec fn Figure.is_opaque_at(self, occluders: Occluders, x: Int, y: Int) -> Bool {
  @has_rim_in(occluders, :in_view, x, y)
    or (@character.has_sprite_in(occluders, :in_view, x, y)
      and @character.sprite.color(@character.feet, x, y) >> 24 == 255)
}

// Whether the sprite or the rim has a pixel in this layer.
internal spec fn Figure.has_pixel_in(
  self,
  occluders: Occluders,
  layer: Layer,
  x: Int,
  y: Int,
) -> Bool {
  @character.has_sprite_in(occluders, layer, x, y) or @has_rim_in(occluders, layer, x, y)
}

internal spec fn Figure.has_rim_in(
  self,
  occluders: Occluders,
  layer: Layer,
  x: Int,
  y: Int,
) -> Bool {
  @rim is not none
    and @character.borders(occluders, x, y)
    and @character.falls_in(occluders, layer, x, y)
}
