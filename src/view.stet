// For proofs: what there is to see in a scene, and what has to be marked when that changes.

import ./damage { Damage }
import ./doorway { Doorway }
import ./figure { Figure }
import ./occluders { Occluders }
import ./picture { Color }

pub spec data View { doorways: [Doorway], occluders: Occluders, figures: [Figure] }

// Whether each figure that was drawn is untouched or else erased, and any other is due to be drawn.
pub spec fn are_figures_marked(drawn: [Figure], now: [Figure], damage: Damage) -> Bool {
  (every figure in drawn {
    not figure.is_stale and (now.has(figure) or damage.covers(figure.bounds()))
  })
    and every figure in now {
      figure.is_stale or drawn.has(figure) or damage.covers(figure.bounds())
    }
}

// Whether each door looks as it did, outside the damaged tiles.
pub spec fn are_doors_marked(drawn: [Doorway], now: [Doorway], damage: Damage) -> Bool {
  drawn.size == now.size and every i in 0..now.size {
    every x: Int, y: Int, under: Color {
      if damage.bounds.has(x, y) and not damage.has(x, y) {
        now[i].paint(x, y, under) == drawn[i].paint(x, y, under)
      }
    }
  }
}
