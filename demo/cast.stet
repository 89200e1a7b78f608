// The demo's sprites. A game would load these from files.

import scenery { Color, Picture, Point, Sprite }

const figure = """
  .....hhh...w.
  ....hhhhh..w.
  ...hhhhhhh.w.
  ...hsesesh.w.
  ...hsssssh.w.
  ....sssss..w.
  ..ddcccccddw.
  .dccccccccdw.
  .dcdcccccdbbb
  .dcdcccccd.s.
  .ssdcccccd.b.
  ...bbbwbbb...
  ...dcccccd...
  ...dcccccd...
  ...dcd.dcd...
  ....bb.bb....
  ..--bb-bb--..
  .--bbb-bbb--.
  ..---------..
  """

pub fn knight() -> Sprite { dressed(0xffc8_d0dc, 0xfff0_c098, 0xff38_70e0, 0xff20_4098) }

pub fn mage() -> Sprite { dressed(0xff88_38b8, 0xffd8_a070, 0xffc8_58e8, 0xff70_2898) }

pub fn orc() -> Sprite { dressed(0xff40_3830, 0xff78_c040, 0xffd0_3828, 0xff80_1818) }

// Each letter of the figure becomes two pixels by two.
fn dressed(hat: Color, skin: Color, cloth: Color, dark: Color) -> Sprite {
  rows = figure.lines()
  (width, height) = (2 * rows[0].size, 2 * rows.size)
  pixels = List<Color>.filled_by(width * height, i => match rows[i / width / 2][i % width / 2] {
    'h' => hat
    's' => skin
    'c' => cloth
    'd' => dark
    'e' => 0xff10_1018
    'b' => 0xff48_3020
    'w' => 0xfff0_f0e0
    '-' => 0x6000_0000  // A shadow
    else => 0
  })

  Sprite(Picture { width, height, pixels }, Point { x: width / 2, y: height - 3 })
}
