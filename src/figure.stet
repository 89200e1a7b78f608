// A character in a scene: its spans as the scenery cuts them, and how they're drawn.

part proofs/figure

import ./character { Character }
import ./damage { Damage }
import ./geometry { Rect }
import ./ink { Ink }
import ./layer { Layer, Layers }
import ./mask { has, is_ordered }
import ./occluders { Occluders }
import ./picture { Color, Picture }
import ./rim { RimInk }
import ./sprite { SpriteInk }

// `serial` counts the characters that were added before this one.
pub data Figure {
  character: Character,
  serial: Int,
  rim: Color? = none,
  sprite_layers: Layers = Layers {},
  rim_layers: Layers = Layers {},
  // Whether the character, its rim or the scenery has changed since those spans were worked out.
  is_stale: Bool = true,
}

// Everything that's drawn for the figure is inside this.
pub fn Figure.bounds(self) -> Rect {
  claim never panics

  body = @character.sprite.bounds_at(@character.feet)
  if @rim is none { body } else { body.grown(1) }
}

// Sorts from back to front. A tie mustn't depend on who moved last, or figures would flicker.
pub fn Figure.depth(self) -> (Int, Int) { (@character.feet.y, @serial) }

// Whether the spans are right for this scenery.
pub spec fn Figure.is_cut_by(self, occluders: Occluders) -> Bool {
  every layer: Layer {
    (sprite_spans, rim_spans) = (@sprite_layers.spans(layer), @rim_layers.spans(layer))
    is_ordered(sprite_spans) and is_ordered(rim_spans) and every y: Int, x: Int {
      has(sprite_spans, y, x) == @character.has_sprite_in(occluders, layer, x, y)
        and has(rim_spans, y, x) == @has_rim_in(occluders, layer, x, y)
    }
  }
}

// Works out which spans are in view, and which are a ghost. Each list is made afresh, since one
// that was used again would keep the room of the largest sprite that had ever been through it.
pub fn Figure.cut(edit self, occluders: Occluders) {
  claim @is_cut_by(occluders) and not @is_stale
  claim identical(@character, old @character) and @serial == old @serial and @rim == old @rim

  area = @bounds()
  placed = @character.sprite.place(@character.feet, occluders.clip)
  @sprite_layers = @character.split(occluders, area, placed)

  // A rim grows from what shows, so someone with no pixel to draw has none.
  @rim_layers = if @rim is none or @sprite_layers.is_empty() {
    Layers {}
  } else {
    @character.split(occluders, area, @character.rim_spans(occluders))
  }

  @is_stale = false
}

// Draws what the figure has in one layer.
pub fn Figure.draw(
  self,
  layer: Layer,
  occluders: ProofOnly<Occluders>,
  damage: Damage,
  edit frame: Picture,
) {
  proved require @is_cut_by(occluders) and occluders.clip == frame.bounds()
  proved require damage.bounds == frame.bounds()
  claim frame.bounds() == old frame.bounds()
  claim every x: Int, y: Int {
    frame.at(x, y)
      == if damage.has(x, y) {
        @paint(occluders, layer, x, y, (old frame).at(x, y))
      } else {
        (old frame).at(x, y)
      }
  }

  area = @bounds()
  ink = SpriteInk { sprite: @character.sprite, feet: @character.feet }
  ink.redraw(@sprite_layers.spans(layer), area, layer, damage, edit frame)
  if @rim is some(color) {
    RimInk { color }.redraw(@rim_layers.spans(layer), area, layer, damage, edit frame)
  }
}

// What one layer of the figure turns `under` into at (x, y).
internal spec fn Figure.paint(
  self,
  occluders: Occluders,
  layer: Layer,
  x: Int,
  y: Int,
  under: Color,
) -> Color {
  if @rim is some(color) and @has_rim_in(occluders, layer, x, y) {
    RimInk { color }.paint(layer, x, y, under)
  } else if @character.has_sprite_in(occluders, layer, x, y) {
    SpriteInk { sprite: @character.sprite, feet: @character.feet }.paint(layer, x, y, under)
  } else {
    under
  }
}

internal spec fn Figure.has_rim_in(
  self,
  occluders: Occluders,
  layer: Layer,
  x: Int,
  y: Int,
) -> Bool {
  @rim is not none
    and @character.borders(occluders, x, y)
    and @character.falls_in(occluders, layer, x, y)
}
