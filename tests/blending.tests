import scenery { Character, Color, Location, Picture, Scene, Sprite }
import ./support/shapes { at }
import ./support/yard { black, colors, count, someone, yard }

fn drawn(sprite_color: Color, on: Color) -> Color {
  var scene = Scene(Location { painting: Picture.filled(1, 1, on) })
  sprite = Sprite(Picture.filled(1, 1, sprite_color), at(0, 0))
  _ = scene.add(Character { sprite, feet: at(0, 0), side: :party })
  scene.draw()
  scene.picture.color_at(0, 0)
}

test "a soft edge keeps its color where the painting is clear" {
  expect drawn(0x80ff_0000, on: each(0x0000_0000, 0x0000_ff00)) == 0x80ff_0000
}

test "a half clear painting gives half as much of its color as an opaque one" {
  expect drawn(0x80ff_0000, on: 0xff00_00ff) == 0xff80_007f
  expect drawn(0x80ff_0000, on: 0x8000_00ff) == 0xc0aa_0055
}

test "a half clear ghost is blended, and can be pointed at in the gaps of its stipple" {
  var scene = yard()
  hero = scene.add(someone(:party, 60, 80, 0x80ff_0000))
  expect count(edit scene, 0xff80_0000) == 320
  expect colors(edit scene, [(60, 60), (61, 60)]) == [0xff80_0000, black]
  expect scene.target_at(at(61, 60)) == :ghost(hero)
}
