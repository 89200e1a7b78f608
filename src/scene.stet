// A location with characters in it, and the picture that they make.

import idmap { Id, IdMap }
import ./contradiction { Contradiction, Contradictions }
import ./figure { Character, Figure }
import ./location { Location }
import ./mask { Span }
import ./occluders { Occluders }
import ./picture { Picture }
import ./sprite { Fill }

pub type Scene {
  // As of the last call of `draw`.
  pub readonly picture: Picture,
  painting: Picture,
  occluders: Occluders,
  figures: IdMap<Figure> = IdMap(),
  added: Int = 0,
  spare: List<Span> = [],
}

// Use it only with the scene that it came from.
pub type CharacterId { id: Id<Figure> }

pub CharacterId is Equal

pub fn Scene.new(take location: Location) -> Scene fails Contradictions {
  var found = List<Contradiction>()
  occluders = Occluders(location, edit found)
  if not found.is_empty() { fail Contradictions { found } }
  picture = copy location.painting
  Scene { picture, painting: take location.painting, occluders }
}

pub fn Scene.add(edit self, take character: Character) -> CharacterId {
  @added += 1
  CharacterId { id: @figures.add(Figure { character, serial: @added - 1 }) }
}

pub fn Scene.draw(edit self) {
  clip = @painting.bounds()
  @picture.pixels.copy_from(@painting.pixels)
  @figures.each((_, edit figure) => figure.cut(@occluders, clip, edit @spare))

  figures = @figures.values
  order = figures.sorted_indexes((a, b) => a.depth() < b.depth())

  // Ghosts go first. Whoever is in view on the same pixel is in front of the scenery that hides the
  // ghost, even if a slanting wall has put their feet higher in the picture.
  for fill in [Fill.stipple, :solid] {
    for i in order {
      figure = figures[i]
      spans = if fill is :stipple { figure.ghost[..] } else { figure.visible[..] }
      figure.character.sprite.draw(figure.character.feet, spans, clip, fill, edit @picture)
    }
  }
}
