// A character in a scene: its spans as the scenery cuts them, and how they're drawn.

import ./character { Character }
import ./damage { Damage }
import ./geometry { Rect }
import ./layer { Layer }
import ./mask { Span, around, has, is_ordered, subtract }
import ./occluders { Occluders }
import ./picture { Color, Picture }
import ./rim

// `serial` counts the characters that were added before this one.
pub data Figure {
  character: Character,
  serial: Int,
  rim: Color? = none,
  in_view: List<Span> = [],
  ghost: List<Span> = [],
  in_view_rim: List<Span> = [],
  ghost_rim: List<Span> = [],
  // Whether the character, its rim or the scenery has changed since those spans were worked out.
  is_stale: Bool = true,
}

// Everything that's drawn for the figure is inside this.
pub fn Figure.bounds(self) -> Rect {
  claim never panics

  body = @character.sprite.bounds_at(@character.feet)
  if @rim is none { body } else { body.grown(1) }
}

// Sorts from back to front. A tie mustn't depend on who moved last, or figures would flicker.
pub fn Figure.depth(self) -> (Int, Int) { (@character.feet.y, @serial) }

// Whether the spans are right for this scenery.
pub spec fn Figure.is_cut_by(self, occluders: Occluders) -> Bool {
  is_ordered(@in_view)
    and is_ordered(@ghost)
    and (every y: Int, x: Int {
      has(@in_view, y, x) == @character.has_sprite_in(occluders, :in_view, x, y)
    })
    and (every y: Int, x: Int {
      has(@ghost, y, x) == @character.has_sprite_in(occluders, :ghost, x, y)
    })
    and @is_rim_cut_by(occluders)
}

spec fn Figure.is_rim_cut_by(self, occluders: Occluders) -> Bool {
  is_ordered(@in_view_rim)
    and is_ordered(@ghost_rim)
    and (every y: Int, x: Int {
      has(@in_view_rim, y, x) == @has_rim_in(occluders, :in_view, x, y)
    })
    and (every y: Int, x: Int {
      has(@ghost_rim, y, x) == @has_rim_in(occluders, :ghost, x, y)
    })
}

// Only the scenery within a figure's bounds matters to it.
pub proof fn stays_cut(figure: Figure, before: Occluders, now: Occluders) {
  require figure.is_cut_by(before), before.clip == now.clip
  require every x: Int, y: Int {
    if figure.bounds().has(x, y) {
      before.hides(figure.character.feet, x, y) == now.hides(figure.character.feet, x, y)
    }
  }

  claim figure.is_cut_by(now)

  prove every x: Int, y: Int {
    figure.character.shows(before, x, y) == figure.character.shows(now, x, y)
  }

  prove every layer: Layer, x: Int, y: Int {
    figure.has_rim_in(before, layer, x, y) == figure.has_rim_in(now, layer, x, y)
  }
}

// Works out which spans are in view, and which are a ghost. Each list is made afresh, since one
// that was used again would keep the room of the largest sprite that had ever been through it.
pub fn Figure.cut(edit self, occluders: Occluders) {
  claim @is_cut_by(occluders) and not @is_stale
  claim identical(@character, old @character) and @serial == old @serial and @rim == old @rim

  // Whatever the scenery is, it can't give an enemy away.
  claim if @character.side is :enemy { @ghost.is_empty() and @ghost_rim.is_empty() }

  Character { sprite, feet, side } = @character
  @is_stale = false
  @ghost = []
  @in_view = sprite.place(feet, occluders.clip)
  is_cut = occluders.cut(feet, @bounds(), edit @in_view)
  if is_cut and side.has_ghost {
    subtract(sprite.place(feet, occluders.clip), @in_view, edit @ghost)
  }

  @cut_rim(occluders)
}

// The rim is found afresh for each position, since the painting's edges change its shape.
fn Figure.cut_rim(edit self, occluders: Occluders) {
  proved require every y: Int, x: Int {
    has(@in_view, y, x) == @character.has_sprite_in(occluders, :in_view, x, y)
  }

  claim @is_rim_cut_by(occluders)
  claim self == Figure { ..old self, in_view_rim: @in_view_rim, ghost_rim: @ghost_rim }

  Character { sprite, feet, side } = @character
  @in_view_rim = []
  @ghost_rim = []
  if @rim is none or (@in_view.is_empty() and not side.has_ghost) { return }

  var showing = sprite.solid_spans(feet, occluders.clip)
  if not side.has_ghost { _ = occluders.cut(feet, @bounds(), edit showing) }

  whole = around(showing, occluders.clip)
  prove every y: Int, x: Int { has(whole, y, x) == @character.borders(occluders, x, y) }
  @in_view_rim = whole
  is_cut = occluders.cut(feet, @bounds(), edit @in_view_rim)
  if is_cut and side.has_ghost { subtract(whole, @in_view_rim, edit @ghost_rim) }
}

// Draws what the figure has in one layer.
pub fn Figure.draw(
  self,
  layer: Layer,
  occluders: ProofOnly<Occluders>,
  damage: Damage,
  edit frame: Picture,
) {
  proved require @is_cut_by(occluders) and occluders.clip == frame.bounds()
  proved require damage.bounds == frame.bounds()
  claim frame.bounds() == old frame.bounds()
  claim every x: Int, y: Int {
    frame.at(x, y)
      == if damage.has(x, y) {
        @paint(occluders, layer, x, y, (old frame).at(x, y))
      } else {
        (old frame).at(x, y)
      }
  }

  // A hidden enemy leaves no pixels at all.
  claim every x: Int, y: Int {
    if @character.side is :enemy and occluders.hides(@character.feet, x, y) {
      frame.at(x, y) == (old frame).at(x, y)
    }
  }

  spans = if layer is :ghost { @ghost[..] } else { @in_view[..] }
  @character.sprite.redraw(@character.feet, spans, damage, layer, edit frame)
  if @rim is some(color) {
    rim_spans = if layer is :ghost { @ghost_rim[..] } else { @in_view_rim[..] }
    rim.redraw(color, rim_spans, @bounds(), damage, layer, edit frame)
  }
}

// What one layer of the figure turns `under` into at (x, y).
internal spec fn Figure.paint(
  self,
  occluders: Occluders,
  layer: Layer,
  x: Int,
  y: Int,
  under: Color,
) -> Color {
  if @rim is some(color) and @has_rim_in(occluders, layer, x, y) {
    rim.paint(color, layer, x, y, under)
  } else if @character.has_sprite_in(occluders, layer, x, y) {
    @character.sprite.paint(@character.feet, layer, x, y, under)
  } else {
    under
  }
}

// Whether the sprite or a rim has this pixel, before the scenery cuts them.
internal spec fn Figure.reaches(self, occluders: Occluders, x: Int, y: Int) -> Bool {
  @character.sprite.covers(@character.feet, x, y)
    or (@rim is not none and @character.borders(occluders, x, y))
}

// Whether an opaque pixel of the sprite, or a pixel of the rim, is in view here.
internal spec fn Figure.is_opaque_at(self, occluders: Occluders, x: Int, y: Int) -> Bool {
  @has_rim_in(occluders, :in_view, x, y)
    or (@character.has_sprite_in(occluders, :in_view, x, y)
      and @character.sprite.color(@character.feet, x, y) >> 24 == 255)
}

// Whether the sprite or the rim has a pixel in this layer.
internal spec fn Figure.has_pixel_in(
  self,
  occluders: Occluders,
  layer: Layer,
  x: Int,
  y: Int,
) -> Bool {
  @character.has_sprite_in(occluders, layer, x, y) or @has_rim_in(occluders, layer, x, y)
}

internal spec fn Figure.has_rim_in(
  self,
  occluders: Occluders,
  layer: Layer,
  x: Int,
  y: Int,
) -> Bool {
  @rim is not none
    and @character.borders(occluders, x, y)
    and @character.falls_in(occluders, layer, x, y)
}
