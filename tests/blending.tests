import scenery { Character, Color, Location, Picture, Scene, Sprite }
import ./support/shapes { at }

fn drawn(sprite_color: Color, on: Color) -> Color {
  var scene = Scene(Location { painting: Picture.filled(1, 1, on) })
  sprite = Sprite(Picture.filled(1, 1, sprite_color), at(0, 0))
  _ = scene.add(Character { sprite, feet: at(0, 0), side: :party })
  scene.draw()
  scene.picture.color_at(0, 0)
}

test "a soft edge keeps its color where the painting is clear" {
  expect drawn(0x80ff_0000, on: each(0x0000_0000, 0x0000_ff00)) == 0x80ff_0000
}

test "a half clear painting gives half as much of its color as an opaque one" {
  expect drawn(0x80ff_0000, on: 0xff00_00ff) == 0xff80_007f
  expect drawn(0x80ff_0000, on: 0x8000_00ff) == 0xc0aa_0055
}
