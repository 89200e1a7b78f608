// The location and the characters that most tests start from. test/samples.sh copies this into a
// game, so it only imports scenery and shapes.

import scenery { Character, Color, Door, Location, Outline, Picture, Scene, Side, Sprite }
import ./shapes { at, box }

pub const black: Color = 0xff00_0000
pub const red: Color = 0xffff_0000
pub const green: Color = 0xff00_ff00
pub const blue: Color = 0xff00_00ff
pub const yellow: Color = 0xffff_ff00

pub const pillar = Outline {
  name: "pillar",
  corners: box(110, 40, 126, 130),
  baseline: [at(118, 130)],
}

pub const wall = Outline {
  name: "wall",
  corners: box(20, 20, 140, 100),
  baseline: [at(20, 100), at(140, 100)],
}

// The painting is black, and 160 by 160.
pub fn location_of(outlines: [Outline], doors: [(Text, Door)] = []) -> Location {
  Location {
    painting: Picture.filled(160, 160, black),
    outlines: copy outlines,
    doors: Map.of_pairs(copy doors),
  }
}

pub fn yard(doors: [(Text, Door)] = []) -> Scene { Scene(location_of([pillar, wall], doors)) }

// A character with the plain sprite.
pub fn someone(side: Side, x: Int, y: Int, color: Color = red) -> Character {
  Character { sprite: Sprite(Picture.filled(16, 40, color), at(8, 39)), feet: at(x, y), side }
}

// This and `colors` draw first.
pub fn count(edit scene: Scene, color: Color) -> Int {
  scene.draw()
  scene.picture.pixels.count(pixel => pixel == color)
}

pub fn colors(edit scene: Scene, pixels: [(Int, Int)]) -> List<Color> {
  scene.draw()
  pixels.map(((x, y)) => scene.picture.color_at(x, y))
}
