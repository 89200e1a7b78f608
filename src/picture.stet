// Pictures in memory.

import ./geometry { Rect, max_coordinate }

// A color is 0xAARRGGBB. An alpha of 0 is clear and 255 is opaque, and it isn't premultiplied.
pub type Color = u32

pub type Extent = Int where 0 <= it <= max_coordinate

// The pixels go row by row, from the top left.
pub data Picture { width: Extent, height: Extent, pixels: List<Color> }
  where pixels.size == width * height

// Returns none unless the sizes agree, as those from a mod's file may not.
pub fn Picture.of(width: Int, height: Int, take pixels: List<Color>) -> Picture? {
  columns = try Extent.of(width)
  rows = try Extent.of(height)
  if pixels.size != columns * rows { return none }
  Picture { width: columns, height: rows, pixels }
}

pub fn Picture.filled(width: Extent, height: Extent, color: Color) -> Picture {
  Picture { width, height, pixels: List.filled(width * height, color) }
}

pub fn Picture.bounds(self) -> Rect { Rect { left: 0, top: 0, right: @width, bottom: @height } }

pub fn Picture.color_at(self, x: Int, y: Int) -> Color {
  require 0 <= x < @width, 0 <= y < @height
  claim result == @at(x, y)

  @pixels[y * @width + x]
}

internal fn Picture.set(edit self, x: Int, y: Int, color: Color) {
  proved require @bounds().has(x, y)
  claim @bounds() == old @bounds()
  claim every u: Int, v: Int {
    @at(u, v) == if u == x and v == y { color } else { (old self).at(u, v) }
  }

  @pixels[y * @width + x] = color
}

// Like `color_at`, but what's outside the picture is clear.
internal spec fn Picture.at(self, x: Int, y: Int) -> Color {
  if 0 <= x < @width and 0 <= y < @height { @pixels[y * @width + x] } else { 0 }
}

// Whether the picture has a pixel at (x, y) that isn't clear.
internal spec fn Picture.covers(self, x: Int, y: Int) -> Bool { @at(x, y) >> 24 != 0 }

// Copies an area from another picture of the same size.
internal fn Picture.restore(edit self, original: Picture, area: Rect) {
  proved require @bounds() == original.bounds()
  proved require area.is_part_of(@bounds())
  claim @bounds() == old @bounds()
  claim every x: Int, y: Int {
    @at(x, y) == if area.has(x, y) { original.at(x, y) } else { (old self).at(x, y) }
  }

  for row in area.top..area.bottom {
    invariant every x: Int, y: Int {
      @at(x, y) == if area.has(x, y) and y < row { original.at(x, y) } else { (old self).at(x, y) }
    }

    size = area.right - area.left
    @lay(area.left, row, original.run(area.left, row, size), :replace)
  }
}

// Returns `size` pixels of row `y`, from `left` on.
internal inline fn Picture.run(self, left: Int, y: Int, size: Int) -> [Color] {
  proved require 0 <= left and left + size <= @width and 0 <= y < @height
  claim result.size == size
  claim every i, color in result { color == @at(left + i, y) }

  @pixels[y * @width + left..][..size]
}

// A stipple blends every other pixel, like one color of a chessboard that's fixed to the picture.
pub type Brush = replace | blend | stipple

// Paints `colors` along row `row`, from `left` on.
internal inline fn Picture.lay(edit self, left: Int, row: Int, colors: [Color], brush: Brush) {
  proved require 0 <= left and left + colors.size <= @width and 0 <= row < @height
  claim @bounds() == old @bounds()
  claim every x: Int, y: Int {
    @at(x, y)
      == if y == row and left <= x < left + colors.size {
        brush.paint(x, y, colors[x - left], (old self).at(x, y))
      } else {
        (old self).at(x, y)
      }
  }

  brush.apply(left, row, colors, edit @pixels[row * @width + left..][..colors.size])
}

// `target` starts at (left, y) in its picture.
inline fn Brush.apply(self, left: Int, y: Int, colors: [Color], edit target: [Color]) {
  require target.size == colors.size
  proved require left >= 0 and y >= 0
  claim every i, color in colors { target[i] == @paint(left + i, y, color, (old target)[i]) }

  match self {
    :replace => target.copy_from(colors)
    // This gives the same colors as the next arm, but can be done on many pixels at once.
    :blend if target.count(color => color >> 24 != 255) == 0 => for i in 0..colors.size {
      target[i] = blend_on_opaque(colors[i], target[i])
    }
    :blend => for i in 0..colors.size { target[i] = blend(colors[i], target[i]) }
    :stipple => for i in (left + y) % 2..colors.size by 2 {
      invariant (left + i + y) % 2 == 0

      target[i] = blend(colors[i], target[i])
    }
  }
}

internal spec fn Brush.paint(self, x: Int, y: Int, over: Color, under: Color) -> Color {
  match self {
    :replace => over
    :blend => blend(over, under)
    :stipple => if (x + y) % 2 == 0 { blend(over, under) } else { under }
  }
}

// Lays `over` on `under`, and rounds each channel to the nearest.
pub fn blend(over: Color, under: Color) -> Color {
  claim if over >> 24 == 255 { result == over }

  // The color that a clear pixel happens to hold is never mixed in.
  claim if over >> 24 == 0 { result == under }
  claim if over >> 24 != 0 and under >> 24 == 0 { result == over }

  if under >> 24 == 255 { blend_on_opaque(over, under) } else { blend_on_translucent(over, under) }
}

// Each color counts by how much of it is seen.
fn blend_on_translucent(over: Color, under: Color) -> Color {
  alpha = over >> 24
  if alpha == 0 { return under }
  if alpha == 255 or under >> 24 == 0 { return over }

  seen_over = alpha * 255
  seen_under = (under >> 24) * (255 - alpha)
  seen = seen_over + seen_under
  var mixed = (seen + 127) / 255
  for shift in [16, 8, 0] {
    sum = ((over >> shift) & 255) * seen_over + ((under >> shift) & 255) * seen_under
    mixed = (mixed << 8) | ((sum + seen / 2) / seen)
  }

  mixed
}

// The usual case needs no division, and works on two channels at once.
inline fn blend_on_opaque(over: Color, under: Color) -> Color {
  claim if over >> 24 == 255 { result == over }
  claim if over >> 24 == 0 { result == under }

  alpha = over >> 24
  red_blue = mix(over, under, alpha)
  alpha_green = mix((over | 0xff00_0000) >> 8, under >> 8, alpha)
  prove if alpha == 255 {
    ((((over | 0xff00_0000) >> 8) & 0x00ff_00ff) << 8) | (over & 0x00ff_00ff) == over
  } by bits

  prove (((under >> 8) & 0x00ff_00ff) << 8) | (under & 0x00ff_00ff) == under by bits

  (alpha_green << 8) | red_blue
}

// Mixes bytes 0 and 2. Adding a 256th of a sum before the shift makes that a division by 255.
inline fn mix(over: u32, under: u32, alpha: u32) -> u32 {
  claim if alpha == 255 { result == over & 0x00ff_00ff }
  claim if alpha == 0 { result == under & 0x00ff_00ff }

  pair: u32 = 0x00ff_00ff
  sums = (over & pair) * alpha + (under & pair) * (255 - alpha) + 0x0080_0080
  ((sums + ((sums >> 8) & pair)) >> 8) & pair
}
