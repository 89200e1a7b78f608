import ./geometry { Point }
import ./helpers { picture_of, text_of }
import ./sprite { Sprite, SpriteInk }
import /tests/support/shapes { at }

fn drawn(feet: Point, clip: Rect) -> List<Text> {
  sprite = Sprite(picture_of([" a ", "bcd", "e f"]), at(1, 2))
  var frame = picture_of(["....", "....", "...."])
  spans = sprite.place(feet, frame.bounds())
  SpriteInk { sprite, feet }.draw(spans, clip, :in_view, edit frame)
  text_of(frame)
}

const everywhere = Rect { left: 0, top: 0, right: 4, bottom: 3 }

test "a sprite stands on its feet, and its clear pixels aren't drawn" {
  expect drawn(at(2, 2), everywhere) == ["..a.", ".bcd", ".e.f"]
}

test "a sprite is cut off at each edge of the frame" {
  expect drawn(at(0, 1), everywhere) == ["cd..", ".f..", "...."]
  expect drawn(at(3, 3), everywhere) == ["....", "...a", "..bc"]
  expect drawn(at(-100_000_000, 100_000_000), everywhere) == ["....", "....", "...."]
}

test "nothing is drawn outside the clip" {
  expect drawn(at(2, 2), Rect { left: 2, top: 1, right: 3, bottom: 2 }) == ["....", "..c.", "...."]
}

test "a shadow darkens what's under it" {
  sprite = Sprite(Picture { width: 2, height: 1, pixels: [0x8000_0000, 0xff12_3456] }, at(0, 0))
  var frame = Picture.filled(2, 1, 0xffff_ffff)
  spans = sprite.place(at(0, 0), frame.bounds())
  SpriteInk { sprite, feet: at(0, 0) }.draw(spans, frame.bounds(), :in_view, edit frame)
  expect frame.pixels == [0xff7f_7f7f, 0xff12_3456]
}
