// Pictures in memory.

import ./geometry { Rect, max_coordinate }

// A color is 0xAARRGGBB. An alpha of 0 is clear and 255 is opaque, and it isn't premultiplied.
pub type Color = u32

pub type Extent = Int where 0 <= it <= max_coordinate

// The pixels go row by row, from the top left.
pub data Picture { width: Extent, height: Extent, pixels: List<Color> }
  where pixels.size == width * height

// Returns none unless the sizes agree, as those from a mod's file may not.
pub fn Picture.of(width: Int, height: Int, take pixels: List<Color>) -> Picture? {
  columns = try Extent.of(width)
  rows = try Extent.of(height)
  if pixels.size != columns * rows { return none }
  Picture { width: columns, height: rows, pixels }
}

pub fn Picture.filled(width: Extent, height: Extent, color: Color) -> Picture {
  Picture { width, height, pixels: List.filled(width * height, color) }
}

pub fn Picture.bounds(self) -> Rect { Rect { left: 0, top: 0, right: @width, bottom: @height } }

pub fn Picture.color_at(self, x: Int, y: Int) -> Color {
  require 0 <= x < @width, 0 <= y < @height

  @pixels[y * @width + x]
}

// Whether the picture has a pixel at (x, y) that isn't clear.
internal spec fn Picture.shows(self, x: Int, y: Int) -> Bool {
  0 <= x < @width and 0 <= y < @height and @pixels[y * @width + x] >> 24 != 0
}

// Copies an area from another picture of the same size.
internal fn Picture.restore(edit self, original: Picture, area: Rect) {
  for y in area.top..area.bottom {
    (start, end) = (y * @width + area.left, y * @width + area.right)
    @pixels[start..end].copy_from(original.pixels[start..end])
  }
}

// Lays `over` on `under`, and rounds each channel to the nearest. It works on two channels at once.
pub fn blend(over: Color, under: Color) -> Color {
  alpha = over >> 24
  red_blue = mix(over, under, alpha)
  alpha_green = mix((over | 0xff00_0000) >> 8, under >> 8, alpha)
  (alpha_green << 8) | red_blue
}

// Mixes bytes 0 and 2. Adding a 256th of a sum before the shift makes that a division by 255.
inline fn mix(over: u32, under: u32, alpha: u32) -> u32 {
  pair: u32 = 0x00ff_00ff
  sums = (over & pair) * alpha + (under & pair) * (255 - alpha) + 0x0080_0080
  ((sums + ((sums >> 8) & pair)) >> 8) & pair
}
