// A character, and how the scenery cuts it.

import ./geometry { Point, Rect }
import ./mask { Span, subtract }
import ./occluders { Occluders }
import ./picture { Picture }
import ./sprite { Fill, Sprite }

// Where scenery hides a character, it shows as a stippled ghost or not at all.
pub table Side | has_ghost: Bool {
  party        | true
  neutral      | false
  enemy        | false
}

pub data Character { sprite: Sprite, feet: Point, side: Side }

// A character in a scene. `serial` counts the characters that were added before it.
pub data Figure {
  character: Character,
  serial: Int,
  visible: List<Span> = [],
  ghost: List<Span> = [],
  // Whether the character or the scenery has changed since those spans were worked out.
  is_stale: Bool = true,
}

pub fn Figure.bounds(self) -> Rect { @character.sprite.bounds_at(@character.feet) }

// Sorts from back to front. A tie mustn't depend on who moved last, or figures would flicker.
pub fn Figure.depth(self) -> (Int, Int) { (@character.feet.y, @serial) }

// Works out which spans are in view, and which are a ghost. `spare` only saves allocating a list.
pub fn Figure.cut(edit self, occluders: Occluders, clip: Rect, edit spare: List<Span>) {
  Character { sprite, feet, side } = @character
  @is_stale = false
  @ghost.clear()
  sprite.place(feet, clip, edit @visible)
  var is_cut = false
  occluders.each_in_front(feet, @bounds(), occluder => {
    subtract(@visible, occluder.mask.spans, edit spare)
    swap(edit @visible, edit spare)
    is_cut = true
  })

  if is_cut and side.has_ghost {
    sprite.place(feet, clip, edit spare)
    subtract(spare, @visible, edit @ghost)
  }
}

// Draws the ghost if `fill` is a stipple, and otherwise the part that's in view.
pub fn Figure.draw(self, fill: Fill, clip: Rect, edit frame: Picture) {
  spans = if fill is :stipple { @ghost[..] } else { @visible[..] }
  @character.sprite.draw(@character.feet, spans, clip, fill, edit frame)
}
