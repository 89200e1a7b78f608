// What a player is promised. `Scene.draw` is proved to give `View.color`, and these check that
// definition against the harm that must never happen.

part of view

// Where an enemy is hidden, the picture is the same as if it weren't in the scene.
pub proof fn hidden_enemy_leaves_nothing(view: View, at: Int, x: Int, y: Int) {
  require are_distinct(view.figures), 0 <= at < view.figures.size
  require view.figures[at].character.side is not :party
  require view.occluders.hides(view.figures[at].character.feet, x, y)
  claim view.color(x, y) == View { ..view, figures: view.figures.without(at) }.color(x, y)

  same_color(view, view.figures.without(at), x, y)
}

// If all of its sprite is hidden, that goes for every pixel, even where its rim would stick out.
// The promise above says nothing of the pixels that scenery doesn't cover, and the one below only
// compares with the same enemy without a rim. So only this rules out any other mark around it.
pub proof fn hidden_enemy_leaves_no_rim(view: View, at: Int, x: Int, y: Int) {
  require are_distinct(view.figures), 0 <= at < view.figures.size
  require view.figures[at].character.side is not :party
  require every u: Int, v: Int {
    not view.figures[at].character.has_sprite_in(view.occluders, :in_view, u, v)
  }

  claim view.color(x, y) == View { ..view, figures: view.figures.without(at) }.color(x, y)

  same_color(view, view.figures.without(at), x, y)
}

// An enemy's rim is only drawn beside its solid pixels that are in view. Anywhere else, the picture
// is the same as if it had no rim.
pub proof fn rim_gives_nothing_away(view: View, at: Int, x: Int, y: Int) {
  require 0 <= at < view.figures.size, view.figures[at].character.side is not :party
  require every u: Int, v: Int {
    if (u - x).abs() + (v - y).abs() == 1 {
      not view.figures[at].character.has_solid_in_view(view.occluders, u, v)
    }
  }

  spec bare =
    view.figures[..at] + [Figure { ..view.figures[at], rim: none }] + view.figures[at + 1..]

  claim view.color(x, y) == View { ..view, figures: bare }.color(x, y)

  haunted = with_figures(bare, view.occluders, :ghost, x, y, view.ground(x, y))
  same_paint(view.figures, bare, view.occluders, :ghost, x, y, view.ground(x, y))
  same_paint(view.figures, bare, view.occluders, :in_view, x, y, haunted)
}

// Where someone opaque or a rim is in view, the picture is the same as if no ghost were drawn.
pub proof fn ghost_covers_nobody(view: View, figure: Figure, x: Int, y: Int) {
  require view.figures.has(figure), figure.is_opaque_at(view.occluders, x, y)
  claim view.color(x, y) == with_figures(view.figures, view.occluders, :in_view, x, y, 0)

  haunted = with_figures(view.figures, view.occluders, :ghost, x, y, view.ground(x, y))
  covers_all(view.figures, view.occluders, figure, x, y, haunted)
}

// With nobody else at a pixel, an opaque character is drawn there unless the scenery hides it, and
// a hidden party member is drawn on every other pixel.
pub proof fn lone_figure_is_drawn(view: View, figure: Figure, x: Int, y: Int) {
  require are_distinct(view.figures), view.figures.has(figure), view.occluders.clip.has(x, y)
  require every other in view.figures { other == figure or not other.reaches(view.occluders, x, y) }

  require figure.character.sprite.color(figure.character.feet, x, y) >> 24 == 255

  spec who = figure.character
  spec is_drawn =
    not view.occluders.hides(who.feet, x, y) or (who.side is :party and (x + y) % 2 == 0)

  claim view.color(x, y)
    == if is_drawn { who.sprite.color(who.feet, x, y) } else { view.ground(x, y) }

  // An opaque pixel has no rim on it, and replaces what's under it.
  prove every layer: Layer, under: Color {
    figure.paint(view.occluders, layer, x, y, under)
      == if who.falls_in(view.occluders, layer, x, y) and (layer is :in_view or (x + y) % 2 == 0) {
        who.sprite.color(who.feet, x, y)
      } else {
        under
      }
  }

  lone_color(view, figure, x, y)
}

// The same goes for a rim, which is opaque whatever its alpha and whatever the sprite has there.
pub proof fn lone_rim_is_drawn(view: View, figure: Figure, color: Color, x: Int, y: Int) {
  require are_distinct(view.figures), view.figures.has(figure)
  require every other in view.figures { other == figure or not other.reaches(view.occluders, x, y) }
  require figure.rim == color, figure.character.borders(view.occluders, x, y)

  spec who = figure.character
  spec is_drawn =
    not view.occluders.hides(who.feet, x, y) or (who.side is :party and (x + y) % 2 == 0)

  claim view.color(x, y) == if is_drawn { color | 0xff00_0000 } else { view.ground(x, y) }

  lone_color(view, figure, x, y)
}
