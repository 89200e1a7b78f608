import ./helpers { plain_blend }

test "a picture's pixels have to match its size" {
  expect Picture.of(2, 2, [1, 2, 3, 4]) is some(picture) and picture.color_at(0, 1) == 3
  expect Picture.of(2, 2, [1, 2, 3]) is none
  expect Picture.of(-2, -2, [1, 2, 3, 4]) is none
  expect Picture.of(1 << 32, 1 << 32, []) is none
}

test "blending agrees with the plain sum" (over: Color, under: Color) {
  expect blend(over, under) == plain_blend(over, under)
}

test "blending is exact for every alpha" {
  for alpha in 0..256 {
    for level in 0..256 {
      over = u32(alpha * 0x0100_0000 + level * 0x01_0101)
      expect blend(over, 0xff00_81ff) == plain_blend(over, 0xff00_81ff)
    }
  }
}

// Each side rounds more than once, so a channel may be two levels out.
test "two layers look the same on a backdrop, whichever is blended first" (
  over: Color,
  under: Color,
  rgb: Color,
) {
  backdrop = rgb | 0xff00_0000
  together = blend(blend(over, under), backdrop).be_bytes()
  in_turn = blend(over, blend(under, backdrop)).be_bytes()
  for i in 0..4 { expect (Int(together[i]) - in_turn[i]).abs() <= 2 }
}
