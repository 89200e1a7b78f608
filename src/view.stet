// For proofs: what there is to see in a scene, and what has to be marked when that changes.

part proofs/promises, proofs/view

import ./damage { Damage }
import ./doorway { Doorway }
import ./figure { Figure }
import ./layer { Layer }
import ./occluders { Occluders }
import ./picture { Color, Picture }

pub spec data View {
  painting: Picture,
  doorways: [Doorway],
  occluders: Occluders,
  figures: [Figure],
}

// The color that a fresh draw gives a pixel. Over the painting come the doors' patches, then the
// ghosts, and then whoever is in view, each with its rim. It doesn't depend on any spans that a
// figure has kept.
//
// `opaque` isn't about alpha. It asks the prover to look inside last, since every call on a scene
// has to keep a claim about this color, and only needs to know that the view hasn't changed.
pub spec fn View.color(self, x: Int, y: Int) -> Color {
  opaque

  haunted = with_figures(@figures, @occluders, :ghost, x, y, @ground(x, y))
  with_figures(@figures, @occluders, :in_view, x, y, haunted)
}

spec fn View.ground(self, x: Int, y: Int) -> Color {
  with_doors(@doorways, x, y, @painting.at(x, y))
}

pub spec fn with_doors(doorways: [Doorway], x: Int, y: Int, under: Color) -> Color {
  last = doorways.last() else return under
  last.paint(x, y, with_doors(doorways[..doorways.size - 1], x, y, under))
}

// The nearest figure goes on top of all the others.
pub spec fn with_figures(
  figures: [Figure],
  occluders: Occluders,
  layer: Layer,
  x: Int,
  y: Int,
  under: Color,
) -> Color {
  decreases figures.size

  if figures.size == 0 { return under }
  top = nearest(figures)
  rest = with_figures(figures.without(top), occluders, layer, x, y, under)
  figures[top].paint(occluders, layer, x, y, rest)
}

spec fn nearest(figures: [Figure]) -> Int {
  require figures.size > 0
  claim 0 <= result < figures.size
  claim every figure in figures { not is_nearer(figure, figures[result]) }

  last = figures.size - 1
  if last == 0 { return 0 }
  best = nearest(figures[..last])
  if is_nearer(figures[last], figures[best]) { last } else { best }
}

// In a tie, the one that was added later counts as nearer.
pub spec fn is_nearer(a: Figure, b: Figure) -> Bool {
  a.character.feet.y > b.character.feet.y
    or (a.character.feet.y == b.character.feet.y and a.serial > b.serial)
}

pub spec fn are_distinct(figures: [Figure]) -> Bool {
  every i in 0..figures.size {
    every j in 0..i { figures[j].serial != figures[i].serial }
  }
}

// Whether each figure that was drawn is untouched or else erased, and any other is due to be drawn.
pub spec fn are_figures_marked(last_drawn: [Figure], now: [Figure], damage: Damage) -> Bool {
  (every figure in last_drawn {
    not figure.is_stale and (now.has(figure) or damage.covers(figure.bounds()))
  })
    and every figure in now {
      figure.is_stale or last_drawn.has(figure) or damage.covers(figure.bounds())
    }
}

// Whether each door looks as it did, outside the damaged tiles.
pub spec fn are_doors_marked(last_drawn: [Doorway], now: [Doorway], damage: Damage) -> Bool {
  last_drawn.size == now.size and every i in 0..now.size {
    every x: Int, y: Int, under: Color {
      if damage.bounds.has(x, y) and not damage.has(x, y) {
        now[i].paint(x, y, under) == last_drawn[i].paint(x, y, under)
      }
    }
  }
}
