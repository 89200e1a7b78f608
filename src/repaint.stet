// Builds the damaged tiles again, from the painting up.

import ./damage { Damage, parts_at }
import ./doorway { Doorway }
import ./figure { Figure }
import ./geometry { Rect }
import ./layer { Layer }
import ./picture { Picture }
import ./view {
  View, are_distinct, is_nearer, one_more, same_figures, is_drawn_too, with_doors, with_figures,
}

// Returns the areas that it drew.
pub fn repaint(
  painting: Picture,
  doorways: Map<Text, Doorway>,
  figures: [Figure],
  view: ProofOnly<View>,
  damage: Damage,
  edit frame: Picture,
) -> List<Rect> {
  proved require view.painting == painting
    and view.doorways == doorways.values()
    and view.figures == figures
  proved require painting.bounds() == damage.bounds
    and frame.bounds() == damage.bounds
    and view.occluders.clip == damage.bounds
  proved require every _, doorway in doorways { doorway.fits(damage.bounds) }
  proved require are_distinct(figures)
    and every figure in figures { figure.is_cut_by(view.occluders) }
  claim frame.bounds() == old frame.bounds()
  claim every part in result { part.is_part_of(damage.bounds) }
  claim every x: Int, y: Int { parts_at(result, x, y) == Int(damage.has(x, y)) }
  claim every x: Int, y: Int {
    frame.at(x, y) == if damage.has(x, y) { view.color(x, y) } else { (old frame).at(x, y) }
  }

  areas = restore(painting, damage, edit frame)
  draw_doors(doorways, damage, edit frame)

  // Ghosts go first. Whoever is in view on the same pixel is in front of the scenery that hides the
  // ghost, even if a slanting wall has put their feet higher in the picture.
  touched = back_to_front(figures, damage)
  draw_figures(touched, view, :ghost, damage, edit frame)
  draw_figures(touched, view, :in_view, damage, edit frame)
  areas
}

fn restore(painting: Picture, damage: Damage, edit frame: Picture) -> List<Rect> {
  proved require painting.bounds() == damage.bounds and frame.bounds() == damage.bounds
  claim frame.bounds() == old frame.bounds()
  claim every part in result { part.is_part_of(damage.bounds) }
  claim every x: Int, y: Int { parts_at(result, x, y) == Int(damage.has(x, y)) }
  claim every x: Int, y: Int {
    frame.at(x, y) == if damage.has(x, y) { painting.at(x, y) } else { (old frame).at(x, y) }
  }

  parts = damage.parts(damage.bounds)
  for done, part in parts {
    invariant every x: Int, y: Int {
      frame.at(x, y)
        == if parts_at(parts[..done], x, y) > 0 { painting.at(x, y) } else { (old frame).at(x, y) }
    }

    frame.restore(painting, part)
  }

  parts
}

fn draw_doors(doorways: Map<Text, Doorway>, damage: Damage, edit frame: Picture) {
  proved require frame.bounds() == damage.bounds
  proved require every _, doorway in doorways { doorway.fits(damage.bounds) }
  claim frame.bounds() == old frame.bounds()
  claim every x: Int, y: Int {
    frame.at(x, y)
      == if damage.has(x, y) {
        with_doors(doorways.values(), x, y, (old frame).at(x, y))
      } else {
        (old frame).at(x, y)
      }
  }

  spec var done = 0
  for _, doorway in doorways {
    // `done` counts the doors that have been drawn.
    invariant frame.bounds() == old frame.bounds() and done == doorways.size - _rest.size()
    invariant every x: Int, y: Int {
      frame.at(x, y)
        == if damage.has(x, y) {
          with_doors(doorways.values()[..done], x, y, (old frame).at(x, y))
        } else {
          (old frame).at(x, y)
        }
    }

    doorway.draw(damage, edit frame)
    spec done += 1
  }
}

// Returns the figures that are in damaged tiles.
fn back_to_front(figures: [Figure], damage: Damage) -> List<read Figure> {
  proved require are_distinct(figures)
  claim is_draw_order(result, figures, damage)

  var touched = List<read Figure>()
  for done, figure in figures {
    invariant are_distinct(touched)
    invariant every other in touched { figures[..done].has(other) }
    invariant every other in figures[..done] { touched.has(other) or damage.misses(other.bounds()) }

    if damage.touches(figure.bounds()) { touched.push(figure) }
  }

  touched.sort_by(figure => figure.depth())
  touched
}

spec fn is_draw_order(touched: [Figure], figures: [Figure], damage: Damage) -> Bool {
  are_distinct(touched)
    and (every i in 0..touched.size {
      figures.has(touched[i]) and every j in 0..i { is_nearer(touched[i], touched[j]) }
    })
    and every figure in figures { touched.has(figure) or damage.misses(figure.bounds()) }
}

// Whoever has a pixel in a damaged tile is among the figures that are drawn.
proof fn touched_are_enough(
  touched: [Figure],
  view: View,
  layer: Layer,
  damage: Damage,
  x: Int,
  y: Int,
) {
  require is_draw_order(touched, view.figures, damage), damage.has(x, y)
  claim is_drawn_too(view.figures, view.occluders, touched, view.occluders, layer, x, y)
  claim is_drawn_too(touched, view.occluders, view.figures, view.occluders, layer, x, y)
}

fn draw_figures(
  touched: [read Figure],
  view: ProofOnly<View>,
  layer: Layer,
  damage: Damage,
  edit frame: Picture,
) {
  proved require frame.bounds() == damage.bounds and view.occluders.clip == damage.bounds
  proved require is_draw_order(touched, view.figures, damage) and are_distinct(view.figures)
  proved require every figure in view.figures { figure.is_cut_by(view.occluders) }
  claim frame.bounds() == old frame.bounds()
  claim every x: Int, y: Int {
    frame.at(x, y)
      == if damage.has(x, y) {
        with_figures(view.figures, view.occluders, layer, x, y, (old frame).at(x, y))
      } else {
        (old frame).at(x, y)
      }
  } by {
    if damage.has(x, y) {
      same_figures(
        touched,
        view.occluders,
        view.figures,
        view.occluders,
        layer,
        x,
        y,
        (old frame).at(x, y),
      )
    }
  }

  prove every x: Int, y: Int {
    if damage.has(x, y) {
      is_drawn_too(view.figures, view.occluders, touched, view.occluders, layer, x, y)
        and is_drawn_too(touched, view.occluders, view.figures, view.occluders, layer, x, y)
    }
  } by {
    // This lemma spares a game's prover a search.
    touched_are_enough(touched, view, layer, damage, x, y)
  }

  spec order: [Figure] = touched
  for done, figure in touched {
    // The damaged tiles have the figures that are done.
    invariant every x: Int, y: Int {
      frame.at(x, y)
        == if damage.has(x, y) {
          with_figures(order[..done], view.occluders, layer, x, y, (old frame).at(x, y))
        } else {
          (old frame).at(x, y)
        }
    }

    figure.draw(layer, proof_only(view.occluders), damage, edit frame)
    prove every x: Int, y: Int {
      frame.at(x, y)
        == if damage.has(x, y) {
          with_figures(order[..done + 1], view.occluders, layer, x, y, (old frame).at(x, y))
        } else {
          (old frame).at(x, y)
        }
    } by {
      one_more(order, done, view.occluders, layer, x, y, (old frame).at(x, y))
    }
  }
}
