// Pictures with clear parts, and the loops that copy their spans into a frame.

import ./geometry { Point, Rect }
import ./mask { Mask, Span, has, is_ordered }
import ./picture { Picture, blend }

// One pose of a character. A copy shares the pixels, so it's cheap to give one to a whole crowd.
pub type Sprite { art: Frozen<Art> }

type Art { picture: Picture, feet: Point, shape: Mask, is_translucent: Bool }
  // The shape is the pixels that aren't clear.
  claim every y: Int, x: Int { has(@shape.spans, y, x) == @picture.shows(x, y) }

// `feet` is the pixel of the picture that the character stands on. It may lie outside the picture,
// as it does for something that flies.
pub fn Sprite.new(take picture: Picture, feet: Point) -> Sprite {
  var spans = List<Span>()
  for y in 0..picture.height {
    invariant is_ordered(spans) and every span in spans { span.y < y }
    invariant every v: Int, u: Int { has(spans, v, u) == (v < y and picture.shows(u, v)) }

    row = picture.pixels.chunk(y, picture.width)
    var x = 0
    while row[x..].find_where(color => color >> 24 != 0) is some(gap) {
      invariant is_ordered(spans)
      invariant every span in spans { span.y < y or (span.y == y and span.right <= x) }
      invariant every v: Int, u: Int {
        has(spans, v, u) == ((v < y or (v == y and u < x)) and picture.shows(u, v))
      }

      left = x + gap
      x = left + (row[left..].find_where(color => color >> 24 == 0) else row.size - left)
      spans.push(Span { y: i32(y), left: i32(left), right: i32(x) })
    }
  }

  is_translucent = picture.pixels.any(color => 0 < color >> 24 < 255)
  Sprite { art: Frozen.of(Art { picture, feet, shape: Mask(spans), is_translucent }) }
}

// Whether the sprite has a pixel at (x, y) that isn't clear, when it stands at `feet`.
internal spec fn Sprite.covers(self, feet: Point, x: Int, y: Int) -> Bool {
  @art.picture.shows(x - feet.x + @art.feet.x, y - feet.y + @art.feet.y)
}

// Sets `out` to the spans that the sprite has inside `clip`, when it stands at `feet`.
internal fn Sprite.place(self, feet: Point, clip: Rect, edit out: List<Span>) {
  claim is_ordered(out)
  claim every y: Int, x: Int { has(out, y, x) == (clip.has(x, y) and @covers(feet, x, y)) }

  out.clear()
  (dx, dy) = @offset(feet)
  for done, span in @art.shape.spans {
    invariant is_ordered(out)
    invariant every piece in out {
      every later in @art.shape.spans[done..] {
        piece.y < later.y + dy or (piece.y == later.y + dy and piece.right <= later.left + dx)
      }
    }

    invariant every y: Int, x: Int {
      has(out, y, x) == (clip.has(x, y) and has(@art.shape.spans[..done], y - dy, x - dx))
    }

    y = span.y + dy
    left = max(span.left + dx, clip.left)
    right = min(span.right + dx, clip.right)
    if clip.top <= y < clip.bottom and left < right {
      out.push(Span { y: i32(y), left: i32(left), right: i32(right) })
    }
  }
}

internal fn Sprite.bounds_at(self, feet: Point) -> Rect {
  claim every y: Int, x: Int {
    if @covers(feet, x, y) { result.has(x, y) }
  }

  (dx, dy) = @offset(feet)
  Rect { left, top, right, bottom } = @art.shape.bounds
  Rect { left: left + dx, top: top + dy, right: right + dx, bottom: bottom + dy }
}

// Where the top left corner of the sprite's picture goes.
fn Sprite.offset(self, feet: Point) -> (Int, Int) { (feet.x - @art.feet.x, feet.y - @art.feet.y) }

// A stipple is every other pixel, like one color of a chessboard that's fixed to the frame.
pub type Fill = solid | stipple

// Draws what `spans` have inside `clip`. They have to be part of what `place` gave for `feet`.
internal simd fn Sprite.draw(
  self,
  feet: Point,
  spans: [Span],
  clip: Rect,
  fill: Fill,
  edit frame: Picture,
) {
  (dx, dy) = @offset(feet)
  picture = @art.picture
  for span in spans[spans.partition_point(span => span.y < clip.top)..] {
    if span.y >= clip.bottom { break }
    left = max(Int(span.left), clip.left)
    size = min(Int(span.right), clip.right) - left
    if size <= 0 { continue }

    source = picture.pixels[(span.y - dy) * picture.width + left - dx..][..size]
    edit target = frame.pixels[span.y * frame.width + left..][..size]
    match fill {
      :solid if @art.is_translucent => for i in 0..size { target[i] = blend(source[i], target[i]) }
      :solid => target.copy_from(source)
      :stipple => for i in (left + span.y) % 2..size by 2 {
        target[i] = blend(source[i], target[i])
      }
    }
  }
}
