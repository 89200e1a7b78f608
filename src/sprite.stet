// Pictures with clear parts, and the spans and the ink that they have when they stand somewhere.

import ./geometry { Point, Rect }
import ./ink { Ink }
import ./layer { Layer }
import ./mask { Mask, Span, has, is_ordered }
import ./picture { Brush, Color, Picture }

// A pixel is solid from this alpha up. A fainter one, such as a shadow's, is drawn but catches no
// clicks.
const min_solid_alpha = 128

// One pose of a character. A copy shares the pixels, so it's cheap to give one to a whole crowd.
pub type Sprite { art: Frozen<Art> }

type Art { picture: Picture, feet: Point, shape: Mask, is_translucent: Bool }
  // The shape is the pixels that aren't clear.
  claim every y: Int, x: Int { has(@shape.spans, y, x) == @picture.covers(x, y) }
  claim @is_translucent or every color in @picture.pixels { color >> 24 == 0 or color >> 24 == 255 }

// `feet` is the pixel of the picture that the character stands on. It may lie outside the picture,
// as it does for something that flies.
pub fn Sprite.new(take picture: Picture, feet: Point) -> Sprite {
  claim result.art.picture == picture and result.art.feet == feet

  var spans = List<Span>()
  for y in 0..picture.height {
    row = picture.pixels.chunk(y, picture.width)
    var x = 0
    while row[x..].find_where(color => color >> 24 != 0) is some(gap) {
      invariant is_ordered(spans)
      invariant every span in spans { span.y < y or (span.y == y and span.right <= x) }
      invariant every v: Int, u: Int {
        has(spans, v, u) == ((v < y or (v == y and u < x)) and picture.covers(u, v))
      }

      left = x + gap
      x = left + (row[left..].find_where(color => color >> 24 == 0) else row.size - left)
      spans.push(Span { y: i32(y), left: i32(left), right: i32(x) })
    }
  }

  is_translucent = picture.pixels.any(color => 0 < color >> 24 < 255)
  Sprite { art: Frozen.of(Art { picture, feet, shape: Mask(spans), is_translucent }) }
}

// Whether the sprite has a pixel at (x, y) that isn't clear, when it stands at `feet`.
internal spec fn Sprite.covers(self, feet: Point, x: Int, y: Int) -> Bool {
  @color(feet, x, y) >> 24 != 0
}

internal spec fn Sprite.has_solid(self, feet: Point, x: Int, y: Int) -> Bool {
  @color(feet, x, y) >> 24 >= 128
}

internal spec fn Sprite.color(self, feet: Point, x: Int, y: Int) -> Color {
  @art.picture.at(x - feet.x + @art.feet.x, y - feet.y + @art.feet.y)
}

// Whether the sprite's pixel at (x, y) is solid, when it stands at `feet`.
internal fn Sprite.is_solid(self, feet: Point, x: Int, y: Int) -> Bool {
  claim result == @has_solid(feet, x, y)

  (dx, dy) = @offset(feet)
  picture = @art.picture
  dx <= x < dx + picture.width
    and dy <= y < dy + picture.height
    and picture.color_at(x - dx, y - dy) >> 24 >= min_solid_alpha
}

// Whether any pixel of `spans` is solid.
internal fn Sprite.is_solid_in(self, feet: Point, spans: [Span]) -> Bool {
  claim result == any x: Int, y: Int { has(spans, y, x) and @has_solid(feet, x, y) }

  for span in spans {
    for column in span.left..span.right {
      if @is_solid(feet, column, span.y) { return true }
    }
  }

  false
}

// Returns the spans that the sprite has inside `clip`, when it stands at `feet`.
internal fn Sprite.place(self, feet: Point, clip: Rect) -> List<Span> {
  claim is_ordered(result)
  claim every y: Int, x: Int {
    has(result, y, x) == (clip.has(x, y) and @covers(feet, x, y))
  }

  // Most sprites have about one span in each row.
  area = @bounds_at(feet).intersection(clip)
  var out = List<Span>()
  if not area.is_empty() {
    out.reserve(min(area.bottom - area.top, @art.shape.spans.size))
  }

  (dx, dy) = @offset(feet)
  for done, span in @art.shape.spans {
    invariant every piece in out {
      every later in @art.shape.spans[done..] {
        piece.y < later.y + dy or (piece.y == later.y + dy and piece.right <= later.left + dx)
      }
    }

    invariant every y: Int, x: Int {
      has(out, y, x) == (clip.has(x, y) and has(@art.shape.spans[..done], y - dy, x - dx))
    }

    y = span.y + dy
    left = max(span.left + dx, clip.left)
    right = min(span.right + dx, clip.right)
    if clip.top <= y < clip.bottom and left < right {
      out.push(Span { y: i32(y), left: i32(left), right: i32(right) })
    }
  }

  out
}

// Returns the solid pixels that the sprite has inside `clip`, when it stands at `feet`. A sprite
// doesn't keep these, so that making one costs no more in a game that never asks.
internal fn Sprite.solid_spans(self, feet: Point, clip: Rect) -> List<Span> {
  claim is_ordered(result)
  claim every y: Int, x: Int {
    has(result, y, x) == (clip.has(x, y) and @has_solid(feet, x, y))
  }

  area = @bounds_at(feet).intersection(clip)
  var spans = List<Span>()
  for row in area.top..area.bottom {
    invariant is_ordered(spans) and every span in spans { span.y < row }

    var left = area.left
    while left < area.right {
      invariant is_ordered(spans) and left >= area.left
      invariant every span in spans { span.y < row or (span.y == row and span.right <= left) }
      invariant every y: Int, x: Int {
        has(spans, y, x)
          == ((y < row or (y == row and x < left)) and area.has(x, y) and @has_solid(feet, x, y))
      }

      var right = left
      while right < area.right and @is_solid(feet, right, row) { right += 1 }
      if left < right {
        spans.push(Span { y: i32(row), left: i32(left), right: i32(right) })
      }

      left = right + 1
    }
  }

  spans
}

internal fn Sprite.bounds_at(self, feet: Point) -> Rect {
  claim never panics
  claim every y: Int, x: Int {
    if @covers(feet, x, y) { result.has(x, y) }
  }

  (dx, dy) = @offset(feet)
  Rect { left, top, right, bottom } = @art.shape.bounds
  Rect { left: left + dx, top: top + dy, right: right + dx, bottom: bottom + dy }
}

// Where the top left corner of the sprite's picture goes.
fn Sprite.offset(self, feet: Point) -> (Int, Int) { (feet.x - @art.feet.x, feet.y - @art.feet.y) }

// A sprite that stands at `feet`. A door's patch is drawn as one too.
pub data SpriteInk { sprite: read Sprite, feet: Point }

pub SpriteInk is Ink {
  spec fn color_at(self, x: Int, y: Int) -> Color { @sprite.color(@feet, x, y) }

  inline fn draw_span(self, span: Span, layer: Layer, edit frame: Picture) {
    (dx, dy) = @sprite.offset(@feet)
    brush: Brush = match layer {
      :ghost => :stipple
      :in_view => if @sprite.art.is_translucent { :blend } else { :replace }
    }

    colors = @sprite.art.picture.run(span.left - dx, span.y - dy, Int(span.right) - span.left)
    frame.lay(span.left, span.y, colors, brush)
  }
}
