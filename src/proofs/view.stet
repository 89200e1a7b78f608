// The lemmas that compare two views at one pixel, for `Scene.draw` and for promises.stet.

part of view

// Whether each figure of `a` that has this pixel in the layer is also in `b`, and has the same
// there.
pub spec fn is_drawn_too(
  a: [Figure],
  in_a: Occluders,
  b: [Figure],
  in_b: Occluders,
  layer: Layer,
  x: Int,
  y: Int,
) -> Bool {
  every figure in a {
    if figure.has_pixel_in(in_a, layer, x, y) {
      b.has(figure)
        and figure.has_pixel_in(in_b, layer, x, y)
        and figure.has_rim_in(in_a, layer, x, y) == figure.has_rim_in(in_b, layer, x, y)
    }
  }
}

// A pixel only depends on which figures have it, and not on the others or on the list's order.
pub proof fn same_figures(
  a: [Figure],
  in_a: Occluders,
  b: [Figure],
  in_b: Occluders,
  layer: Layer,
  x: Int,
  y: Int,
  under: Color,
) {
  require are_distinct(a), are_distinct(b)
  require is_drawn_too(a, in_a, b, in_b, layer, x, y), is_drawn_too(b, in_b, a, in_a, layer, x, y)
  claim with_figures(a, in_a, layer, x, y, under) == with_figures(b, in_b, layer, x, y, under)
  decreases a.size + b.size

  if a.size > 0 and not a[nearest(a)].has_pixel_in(in_a, layer, x, y) {
    same_figures(a.without(nearest(a)), in_a, b, in_b, layer, x, y, under)
  } else if b.size > 0 and not b[nearest(b)].has_pixel_in(in_b, layer, x, y) {
    same_figures(a, in_a, b.without(nearest(b)), in_b, layer, x, y, under)
  } else if a.size > 0 and b.size > 0 {
    prove a[nearest(a)] == b[nearest(b)]
    others_stay(a, nearest(a))
    others_stay(b, nearest(b))
    same_figures(a.without(nearest(a)), in_a, b.without(nearest(b)), in_b, layer, x, y, under)
  }
}

proof fn others_stay(figures: [Figure], at: Int) {
  require are_distinct(figures), 0 <= at < figures.size
  claim are_distinct(figures.without(at))
  claim every figure in figures.without(at) { figures.has(figure) and figure != figures[at] }
  claim every figure in figures { figure == figures[at] or figures.without(at).has(figure) }
}

// A pixel that no change has marked should look as it did.
pub proof fn unmarked_is_same(last_drawn: View, now: View, damage: Damage, x: Int, y: Int) {
  require damage.bounds.has(x, y), not damage.has(x, y)
  require last_drawn.painting == now.painting,
    last_drawn.occluders.clip == damage.bounds,
    now.occluders.clip == damage.bounds
  require are_doors_marked(last_drawn.doorways, now.doorways, damage)
  require are_figures_marked(last_drawn.figures, now.figures, damage)
  require are_distinct(last_drawn.figures), are_distinct(now.figures)
  require every figure in last_drawn.figures { figure.is_cut_by(last_drawn.occluders) }
  require every figure in now.figures { not figure.is_stale and figure.is_cut_by(now.occluders) }
  claim last_drawn.color(x, y) == now.color(x, y)

  same_doors(last_drawn.doorways, now.doorways, damage, x, y, now.painting.at(x, y))
  stays_drawn(last_drawn, now, damage, x, y)
  stays_drawn(now, last_drawn, damage, x, y)
  ground = with_doors(now.doorways, x, y, now.painting.at(x, y))
  haunted = with_figures(now.figures, now.occluders, :ghost, x, y, ground)
  same_figures(
    last_drawn.figures, last_drawn.occluders, now.figures, now.occluders, :ghost, x, y, ground,
  )
  same_figures(
    last_drawn.figures, last_drawn.occluders, now.figures, now.occluders, :in_view, x, y, haunted,
  )
}

proof fn same_doors(a: [Doorway], b: [Doorway], damage: Damage, x: Int, y: Int, under: Color) {
  require damage.bounds.has(x, y), not damage.has(x, y), are_doors_marked(a, b, damage)
  claim with_doors(a, x, y, under) == with_doors(b, x, y, under)
  decreases a.size

  if a.size > 0 {
    same_doors(a[..a.size - 1], b[..b.size - 1], damage, x, y, under)
  }
}

// Whoever is drawn at an unmarked pixel in one view is drawn the same way in the other.
proof fn stays_drawn(a: View, b: View, damage: Damage, x: Int, y: Int) {
  require damage.bounds.has(x, y), not damage.has(x, y)
  require every figure in a.figures {
    figure.is_cut_by(a.occluders)
      and (damage.covers(figure.bounds())
        or (b.figures.has(figure) and figure.is_cut_by(b.occluders)))
  }

  claim every layer: Layer {
    is_drawn_too(a.figures, a.occluders, b.figures, b.occluders, layer, x, y)
  }
}

// Figures that are drawn from back to front end up with the nearest on top.
pub proof fn one_more(
  figures: [Figure],
  done: Int,
  occluders: Occluders,
  layer: Layer,
  x: Int,
  y: Int,
  under: Color,
) {
  require 0 <= done < figures.size
  require every i in 0..done { is_nearer(figures[done], figures[i]) }
  claim with_figures(figures[..done + 1], occluders, layer, x, y, under) == figures[done].paint(
    occluders,
    layer,
    x,
    y,
    with_figures(figures[..done], occluders, layer, x, y, under),
  )
}

proof fn same_color(view: View, figures: [Figure], x: Int, y: Int) {
  require are_distinct(view.figures), are_distinct(figures)
  require every layer: Layer {
    is_drawn_too(view.figures, view.occluders, figures, view.occluders, layer, x, y)
      and is_drawn_too(figures, view.occluders, view.figures, view.occluders, layer, x, y)
  }

  claim view.color(x, y) == View { ..view, figures }.color(x, y)

  haunted = with_figures(figures, view.occluders, :ghost, x, y, view.ground(x, y))
  same_figures(
    view.figures,
    view.occluders,
    figures,
    view.occluders,
    :ghost,
    x,
    y,
    view.ground(x, y),
  )
  same_figures(view.figures, view.occluders, figures, view.occluders, :in_view, x, y, haunted)
}

// With nobody else at a pixel, it's one figure's two layers on the ground.
proof fn lone_color(view: View, figure: Figure, x: Int, y: Int) {
  require are_distinct(view.figures), view.figures.has(figure)
  require every other in view.figures { other == figure or not other.reaches(view.occluders, x, y) }

  spec haunted = figure.paint(view.occluders, :ghost, x, y, view.ground(x, y))

  claim view.color(x, y) == figure.paint(view.occluders, :in_view, x, y, haunted)

  same_color(view, [figure], x, y)
}

// A figure can be swapped for one that has the same depth, and paints the pixel the same way.
proof fn same_paint(
  a: [Figure],
  b: [Figure],
  occluders: Occluders,
  layer: Layer,
  x: Int,
  y: Int,
  under: Color,
) {
  require have_same_depths(a, b)
  require every i in 0..a.size {
    every color: Color {
      a[i].paint(occluders, layer, x, y, color) == b[i].paint(occluders, layer, x, y, color)
    }
  }

  claim with_figures(a, occluders, layer, x, y, under)
    == with_figures(b, occluders, layer, x, y, under)
  decreases a.size

  if a.size > 0 {
    same_nearest(a, b)
    same_paint(a.without(nearest(a)), b.without(nearest(a)), occluders, layer, x, y, under)
  }
}

spec fn have_same_depths(a: [Figure], b: [Figure]) -> Bool {
  a.size == b.size and every i in 0..a.size {
    a[i].character.feet.y == b[i].character.feet.y and a[i].serial == b[i].serial
  }
}

proof fn same_nearest(a: [Figure], b: [Figure]) {
  require a.size > 0, have_same_depths(a, b)
  claim nearest(a) == nearest(b)
  decreases a.size

  if a.size > 1 { same_nearest(a[..a.size - 1], b[..b.size - 1]) }
}

// What's under an opaque pixel makes no difference.
proof fn covers_all(
  figures: [Figure],
  occluders: Occluders,
  figure: Figure,
  x: Int,
  y: Int,
  under: Color,
) {
  require figures.has(figure), figure.is_opaque_at(occluders, x, y)
  claim with_figures(figures, occluders, :in_view, x, y, under)
    == with_figures(figures, occluders, :in_view, x, y, 0)
  decreases figures.size

  top = nearest(figures)
  if figures[top] != figure {
    covers_all(figures.without(top), occluders, figure, x, y, under)
  }
}
