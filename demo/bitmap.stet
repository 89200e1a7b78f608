// Saving pictures, which the package leaves to its users.

import scenery { Picture }

// Sets out four pictures of one size in two rows, twice as large, with a line between them.
pub fn sheet(pictures: [Picture]) -> Picture {
  require pictures.size == 4

  (width, height) = (pictures[0].width + 1, pictures[0].height + 1)
  var all = Picture.filled(4 * width - 2, 4 * height - 2, 0xff00_0000)
  for i, edit color in all.pixels {
    (x, y) = (i % all.width / 2, i / all.width / 2)
    if x % width < width - 1 and y % height < height - 1 {
      color = pictures[y / height * 2 + x / width].color_at(x % width, y % height)
    }
  }

  all
}

// Returns a BMP file with 32 bits to a pixel.
pub fn encode(picture: Picture) -> List<u8> {
  header_size = 54
  var file = copy "BM".bytes
  file.put_le32s([header_size + 4 * picture.pixels.size, 0, header_size], n => u32(n))
  file.put_le32s([40, picture.width, picture.height], n => u32(n))
  file.put_le16(1)   // Planes
  file.put_le16(32)  // Bits
  file.grow_to(header_size, 0)
  for y in reverse 0..picture.height {
    file.put_le32s(picture.pixels.chunk(y, picture.width), color => color)
  }

  file
}
