// A character, and how the scenery cuts it.

import ./geometry { Point, Rect }
import ./mask { Span, subtract }
import ./occluders { Occluders }
import ./sprite { Sprite }

// Where scenery hides a character, it shows as a stippled ghost or not at all.
pub table Side | has_ghost: Bool {
  party        | true
  neutral      | false
  enemy        | false
}

pub data Character { sprite: Sprite, feet: Point, side: Side }

// A character in a scene. `serial` counts the characters that were added before it.
pub data Figure {
  character: Character,
  serial: Int,
  visible: List<Span> = [],
  ghost: List<Span> = [],
}

// Sorts from back to front. A tie mustn't depend on who moved last, or figures would flicker.
pub fn Figure.depth(self) -> (Int, Int) { (@character.feet.y, @serial) }

// Works out which spans are in view, and which are a ghost. `spare` only saves allocating a list.
pub fn Figure.cut(edit self, occluders: Occluders, clip: Rect, edit spare: List<Span>) {
  Character { sprite, feet, side } = @character
  @visible.clear()
  @ghost.clear()
  sprite.add_spans(feet, clip, edit @visible)
  var is_cut = false
  occluders.each_in_front(feet, sprite.bounds_at(feet), occluder => {
    subtract(@visible, occluder.mask.spans, edit spare)
    swap(edit @visible, edit spare)
    is_cut = true
  })

  if is_cut and side.has_ghost {
    spare.clear()
    sprite.add_spans(feet, clip, edit spare)
    subtract(spare, @visible, edit @ghost)
  }
}
