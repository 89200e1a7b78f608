// What the proofs about a whole view need to know of one figure.

part of figure

// Whether the sprite or a rim has this pixel, before the scenery cuts them.
internal spec fn Figure.reaches(self, occluders: Occluders, x: Int, y: Int) -> Bool {
  @character.sprite.covers(@character.feet, x, y)
    or (@rim is not none and @character.borders(occluders, x, y))
}

// Whether an opaque pixel of the sprite, or a pixel of the rim, is in view here.
internal spec fn Figure.is_opaque_at(self, occluders: Occluders, x: Int, y: Int) -> Bool {
  @has_rim_in(occluders, :in_view, x, y)
    or (@character.has_sprite_in(occluders, :in_view, x, y)
      and @character.sprite.color(@character.feet, x, y) >> 24 == 255)
}

// Whether the sprite or the rim has a pixel in this layer.
internal spec fn Figure.has_pixel_in(
  self,
  occluders: Occluders,
  layer: Layer,
  x: Int,
  y: Int,
) -> Bool {
  @character.has_sprite_in(occluders, layer, x, y) or @has_rim_in(occluders, layer, x, y)
}

// Only the scenery within a figure's bounds matters to it.
pub proof fn stays_cut(figure: Figure, before: Occluders, now: Occluders) {
  require figure.is_cut_by(before), before.clip == now.clip
  require every x: Int, y: Int {
    if figure.bounds().has(x, y) {
      before.hides(figure.character.feet, x, y) == now.hides(figure.character.feet, x, y)
    }
  }

  claim figure.is_cut_by(now)

  prove every x: Int, y: Int {
    figure.character.shows(before, x, y) == figure.character.shows(now, x, y)
  }

  prove every layer: Layer, x: Int, y: Int {
    figure.has_rim_in(before, layer, x, y) == figure.has_rim_in(now, layer, x, y)
  }
}
