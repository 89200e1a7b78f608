// A character, and how the scenery cuts it.

import ./damage { Damage }
import ./geometry { Point, Rect }
import ./mask {
  Mask, Span, around, count_pixels, counts_each_pixel, has, is_ordered, pixels_where, subtract,
}
import ./occluders { Occluders }
import ./picture { Color, Picture }
import ./rim
import ./sprite { Fill, Sprite }

// Where scenery hides a character, it shows as a stippled ghost or not at all.
pub table Side | has_ghost: Bool {
  party        | true
  neutral      | false
  enemy        | false
}

pub data Character { sprite: Sprite, feet: Point, side: Side }

// A character in a scene. `serial` counts the characters that were added before it.
pub data Figure {
  character: Character,
  serial: Int,
  rim: Color? = none,
  visible: List<Span> = [],
  ghost: List<Span> = [],
  visible_rim: List<Span> = [],
  ghost_rim: List<Span> = [],
  // Whether the character, its rim or the scenery has changed since those spans were worked out.
  is_stale: Bool = true,
}

// Everything that's drawn for the figure is inside this.
pub fn Figure.bounds(self) -> Rect {
  claim never panics

  body = @character.sprite.bounds_at(@character.feet)
  if @rim is none { body } else { body.grown(1) }
}

// Sorts from back to front. A tie mustn't depend on who moved last, or figures would flicker.
pub fn Figure.depth(self) -> (Int, Int) { (@character.feet.y, @serial) }

// Whether the character has this pixel, and the scenery doesn't hide it.
internal spec fn Character.is_seen(self, occluders: Occluders, x: Int, y: Int) -> Bool {
  @covers(occluders.clip, x, y) and not occluders.hides(@feet, x, y)
}

// Whether the character is in the party and has this pixel, and the scenery hides it.
internal spec fn Character.is_ghost(self, occluders: Occluders, x: Int, y: Int) -> Bool {
  @side is :party and @covers(occluders.clip, x, y) and occluders.hides(@feet, x, y)
}

spec fn Character.covers(self, clip: Rect, x: Int, y: Int) -> Bool {
  clip.has(x, y) and @sprite.covers(@feet, x, y)
}

// The answers to a game's questions only count solid pixels, which are inside the painting.
spec fn Character.has_solid(self, occluders: Occluders, x: Int, y: Int) -> Bool {
  occluders.clip.has(x, y) and @sprite.has_solid(@feet, x, y)
}

internal spec fn Character.has_in_view(self, occluders: Occluders, x: Int, y: Int) -> Bool {
  @has_solid(occluders, x, y) and not occluders.hides(@feet, x, y)
}

internal spec fn Character.has_showing(self, occluders: Occluders, x: Int, y: Int) -> Bool {
  @has_in_view(occluders, x, y) or (@side is :party and @has_solid(occluders, x, y))
}

// Whether a rim would have this pixel, before the scenery cuts it. It grows from what shows, so it
// can't give away an enemy's hidden parts.
internal spec fn Character.borders(self, occluders: Occluders, x: Int, y: Int) -> Bool {
  occluders.clip.has(x, y)
    and not @has_showing(occluders, x, y)
    and (@has_showing(occluders, x - 1, y)
      or @has_showing(occluders, x + 1, y)
      or @has_showing(occluders, x, y - 1)
      or @has_showing(occluders, x, y + 1))
}

// Whether a solid pixel in `area` is in view, or is part of the character's ghost.
internal fn Character.shows_in(self, occluders: Occluders, area: Rect) -> Bool {
  claim result == any x: Int, y: Int { area.has(x, y) and @has_showing(occluders, x, y) }

  clip = @sprite.bounds_at(@feet).intersection(area).intersection(occluders.clip)
  var spans = @sprite.place(@feet, clip)
  if not @side.has_ghost { _ = occluders.cut(@feet, clip, edit spans) }

  // The solid pixels that are left are the ones that show, since a ghost has all that's hidden.
  prove every x: Int, y: Int {
    (has(spans, y, x) and @sprite.has_solid(@feet, x, y))
      == (area.has(x, y) and @has_showing(occluders, x, y))
  }

  @sprite.is_solid_in(@feet, spans)
}

// How much of a character can be seen. `solid` counts its pixels that are in the painting and have
// an alpha of 128 or more, and `in_view` those of them that no scenery hides. `bounds` is the
// smallest rectangle around the ones that are in view or in its ghost, if there are any.
pub data Exposure { in_view: Int, solid: Int, bounds: Rect? }

internal spec fn Exposure.describes(self, character: Character, occluders: Occluders) -> Bool {
  @in_view == pixels_where(occluders.clip, (x, y) => character.has_in_view(occluders, x, y))
    and @solid == pixels_where(occluders.clip, (x, y) => character.has_solid(occluders, x, y))
    and match @bounds {
      some(bounds) => bounds.is_smallest_around((x, y) => character.has_showing(occluders, x, y))
      none => every x: Int, y: Int { not character.has_showing(occluders, x, y) }
    }
}

internal fn Character.exposure(self, occluders: Occluders) -> Exposure {
  claim result.describes(self, occluders)

  solid = @sprite.solid_spans(@feet, occluders.clip)
  var in_view = copy solid
  _ = occluders.cut(@feet, @sprite.bounds_at(@feet), edit in_view)
  proof counts_each_pixel(solid, occluders.clip, (x, y) => @has_solid(occluders, x, y))
  proof counts_each_pixel(in_view, occluders.clip, (x, y) => @has_in_view(occluders, x, y))

  showing = if @side.has_ghost { solid } else { in_view }
  prove every y: Int, x: Int { has(showing, y, x) == @has_showing(occluders, x, y) }
  Exposure {
    in_view: count_pixels(in_view),
    solid: count_pixels(solid),
    bounds: if showing.is_empty() { none } else { Mask(showing).bounds },
  }
}

// Whether the spans are right for this scenery.
pub spec fn Figure.is_cut_by(self, occluders: Occluders) -> Bool {
  is_ordered(@visible)
    and is_ordered(@ghost)
    and (every y: Int, x: Int { has(@visible, y, x) == @character.is_seen(occluders, x, y) })
    and (every y: Int, x: Int { has(@ghost, y, x) == @character.is_ghost(occluders, x, y) })
    and @is_rim_cut_by(occluders)
}

spec fn Figure.is_rim_cut_by(self, occluders: Occluders) -> Bool {
  is_ordered(@visible_rim)
    and is_ordered(@ghost_rim)
    and (every y: Int, x: Int {
      has(@visible_rim, y, x) == @shows_rim(occluders, :solid, x, y)
    })
    and (every y: Int, x: Int {
      has(@ghost_rim, y, x) == @shows_rim(occluders, :stipple, x, y)
    })
}

// Only the scenery within a figure's bounds matters to it.
pub proof fn stays_cut(figure: Figure, before: Occluders, now: Occluders) {
  require figure.is_cut_by(before), before.clip == now.clip
  require every x: Int, y: Int {
    if figure.bounds().has(x, y) {
      before.hides(figure.character.feet, x, y) == now.hides(figure.character.feet, x, y)
    }
  }

  claim figure.is_cut_by(now)

  prove every x: Int, y: Int {
    figure.character.has_showing(before, x, y) == figure.character.has_showing(now, x, y)
  }

  prove every fill: Fill, x: Int, y: Int {
    figure.shows_rim(before, fill, x, y) == figure.shows_rim(now, fill, x, y)
  }
}

// Works out which spans are in view, and which are a ghost. Each list is made afresh, since one
// that was used again would keep the room of the largest sprite that had ever been through it.
pub fn Figure.cut(edit self, occluders: Occluders) {
  claim @is_cut_by(occluders) and not @is_stale
  claim identical(@character, old @character) and @serial == old @serial and @rim == old @rim

  // Whatever the scenery is, it can't give an enemy away.
  claim if @character.side is :enemy { @ghost.is_empty() and @ghost_rim.is_empty() }

  Character { sprite, feet, side } = @character
  @is_stale = false
  @ghost = []
  @visible = sprite.place(feet, occluders.clip)
  is_cut = occluders.cut(feet, @bounds(), edit @visible)
  if is_cut and side.has_ghost {
    subtract(sprite.place(feet, occluders.clip), @visible, edit @ghost)
  }

  @cut_rim(occluders)
}

// The rim is found afresh for each position, since the painting's edges change its shape.
fn Figure.cut_rim(edit self, occluders: Occluders) {
  proved require every y: Int, x: Int { has(@visible, y, x) == @character.is_seen(occluders, x, y) }
  claim @is_rim_cut_by(occluders)
  claim self == Figure { ..old self, visible_rim: @visible_rim, ghost_rim: @ghost_rim }

  Character { sprite, feet, side } = @character
  @visible_rim = []
  @ghost_rim = []
  if @rim is none or (@visible.is_empty() and not side.has_ghost) { return }

  var showing = sprite.solid_spans(feet, occluders.clip)
  if not side.has_ghost { _ = occluders.cut(feet, @bounds(), edit showing) }

  whole = around(showing, occluders.clip)
  prove every y: Int, x: Int { has(whole, y, x) == @character.borders(occluders, x, y) }
  @visible_rim = whole
  is_cut = occluders.cut(feet, @bounds(), edit @visible_rim)
  if is_cut and side.has_ghost { subtract(whole, @visible_rim, edit @ghost_rim) }
}

// Draws the ghost if `fill` is a stipple, and otherwise the part that's in view.
pub fn Figure.draw(
  self,
  fill: Fill,
  occluders: ProofOnly<Occluders>,
  damage: Damage,
  edit frame: Picture,
) {
  proved require @is_cut_by(occluders) and occluders.clip == frame.bounds()
  proved require damage.bounds == frame.bounds()
  claim frame.bounds() == old frame.bounds()
  claim every x: Int, y: Int {
    frame.at(x, y)
      == if damage.has(x, y) {
        @paint(occluders, fill, x, y, (old frame).at(x, y))
      } else {
        (old frame).at(x, y)
      }
  }

  // A hidden enemy leaves no pixels at all.
  claim every x: Int, y: Int {
    if @character.side is :enemy and occluders.hides(@character.feet, x, y) {
      frame.at(x, y) == (old frame).at(x, y)
    }
  }

  spans = if fill is :stipple { @ghost[..] } else { @visible[..] }
  @character.sprite.redraw(@character.feet, spans, damage, fill, edit frame)
  if @rim is some(color) {
    rim_spans = if fill is :stipple { @ghost_rim[..] } else { @visible_rim[..] }
    rim.redraw(color, rim_spans, @bounds(), damage, fill, edit frame)
  }
}

// What the figure's ghost, or else the part that's in view, turns `under` into at (x, y).
internal spec fn Figure.paint(
  self,
  occluders: Occluders,
  fill: Fill,
  x: Int,
  y: Int,
  under: Color,
) -> Color {
  if @rim is some(color) and @shows_rim(occluders, fill, x, y) {
    rim.paint(color, fill, x, y, under)
  } else if @character.shows(occluders, fill, x, y) {
    @character.sprite.paint(@character.feet, fill, x, y, under)
  } else {
    under
  }
}

// Whether the sprite or a rim has this pixel, before the scenery cuts them.
internal spec fn Figure.reaches(self, occluders: Occluders, x: Int, y: Int) -> Bool {
  @character.sprite.covers(@character.feet, x, y)
    or (@rim is not none and @character.borders(occluders, x, y))
}

// Whether an opaque pixel of the sprite, or a pixel of the rim, is in view here.
internal spec fn Figure.is_opaque_at(self, occluders: Occluders, x: Int, y: Int) -> Bool {
  @shows_rim(occluders, :solid, x, y)
    or (@character.is_seen(occluders, x, y)
      and @character.sprite.color(@character.feet, x, y) >> 24 == 255)
}

internal spec fn Figure.shows(self, occluders: Occluders, fill: Fill, x: Int, y: Int) -> Bool {
  @character.shows(occluders, fill, x, y) or @shows_rim(occluders, fill, x, y)
}

spec fn Character.shows(self, occluders: Occluders, fill: Fill, x: Int, y: Int) -> Bool {
  if fill is :stipple { @is_ghost(occluders, x, y) } else { @is_seen(occluders, x, y) }
}

// Whether the figure has a rim, and this pixel of it is in the ghost, or else is in view.
internal spec fn Figure.shows_rim(self, occluders: Occluders, fill: Fill, x: Int, y: Int) -> Bool {
  is_hidden = occluders.hides(@character.feet, x, y)
  @rim is not none
    and @character.borders(occluders, x, y)
    and if fill is :stipple { is_hidden and @character.side is :party } else { not is_hidden }
}
