// A character, and how the scenery cuts it.

import ./geometry { Point, Rect }
import ./mask { Span, subtract }
import ./occluders { Occluders }
import ./sprite { Sprite }

pub data Character { sprite: Sprite, feet: Point }

// A character in a scene. `serial` counts the characters that were added before it.
pub data Figure { character: Character, serial: Int, visible: List<Span> = [] }

// Sorts from back to front. A tie mustn't depend on who moved last, or figures would flicker.
pub fn Figure.depth(self) -> (Int, Int) { (@character.feet.y, @serial) }

// Works out which spans are in view. `spare` is only there to save allocating a list.
pub fn Figure.cut(edit self, occluders: Occluders, clip: Rect, edit spare: List<Span>) {
  Character { sprite, feet } = @character
  @visible.clear()
  sprite.add_spans(feet, clip, edit @visible)
  occluders.each_in_front(feet, sprite.bounds_at(feet), occluder => {
    subtract(@visible, occluder.mask.spans, edit spare)
    swap(edit @visible, edit spare)
  })
}
