// Draws the spans of a sprite, a patch or a rim into a frame.

import ./damage { Damage, parts_at }
import ./geometry { Rect }
import ./layer { Layer }
import ./mask { Span, has, is_ordered }
import ./picture { Color, Picture, blend }

// Where the colors of some spans come from. It's a trait so that the loop over the spans is
// compiled for each kind, and doesn't choose between them as it goes.
pub trait Ink {
  // It's clear where the ink has no pixel.
  spec color_at(self, x: Int, y: Int) -> Color

  // This takes a Span and not three Ints, so that finding its pixels needs no test for overflow.
  draw_span(self, span: Span, layer: Layer, edit frame: Picture) uses nothing
    proved require 0 <= span.left < span.right <= frame.width and 0 <= span.y < frame.height
    proved require every x in span.left..span.right { @color_at(x, span.y) >> 24 != 0 }
    claim frame.bounds() == old frame.bounds()
    claim every x: Int, y: Int {
      frame.at(x, y)
        == if y == span.y and span.left <= x < span.right {
          @paint(layer, x, y, (old frame).at(x, y))
        } else {
          (old frame).at(x, y)
        }
    }
}

// What the ink turns `under` into at (x, y).
pub spec fn Ink.paint(self, layer: Layer, x: Int, y: Int, under: Color) -> Color {
  if layer is :ghost and (x + y) % 2 != 0 { return under }
  blend(@color_at(x, y), under)
}

// Whether the spans are in order, and each of their pixels is inside `bounds` and has a color.
pub spec fn Ink.can_draw(self, spans: [Span], bounds: Rect) -> Bool {
  is_ordered(spans) and every y: Int, x: Int {
    if has(spans, y, x) { bounds.has(x, y) and @color_at(x, y) >> 24 != 0 }
  }
}

// Draws what `spans` have in the damaged tiles. They lie within `area`.
pub fn Ink.redraw(
  self,
  spans: [Span],
  area: Rect,
  layer: Layer,
  damage: Damage,
  edit frame: Picture,
) {
  proved require @can_draw(spans, area.intersection(frame.bounds()))
  claim frame.bounds() == old frame.bounds()
  claim every x: Int, y: Int {
    frame.at(x, y)
      == if damage.has(x, y) and has(spans, y, x) {
        @paint(layer, x, y, (old frame).at(x, y))
      } else {
        (old frame).at(x, y)
      }
  }

  parts = damage.parts(area)
  for done, part in parts {
    invariant every x: Int, y: Int {
      frame.at(x, y)
        == if parts_at(parts[..done], x, y) > 0 and has(spans, y, x) {
          @paint(layer, x, y, (old frame).at(x, y))
        } else {
          (old frame).at(x, y)
        }
    }

    @draw(spans, part, layer, edit frame)
  }
}

// Draws what `spans` have inside `clip`.
simd fn Ink.draw(self, spans: [Span], clip: Rect, layer: Layer, edit frame: Picture) {
  proved require @can_draw(spans, frame.bounds())
  claim frame.bounds() == old frame.bounds()
  claim every x: Int, y: Int {
    frame.at(x, y)
      == if clip.has(x, y) and has(spans, y, x) {
        @paint(layer, x, y, (old frame).at(x, y))
      } else {
        (old frame).at(x, y)
      }
  }

  for at in spans.partition_point(span => span.y < clip.top)..spans.size {
    invariant every x: Int, y: Int {
      frame.at(x, y)
        == if clip.has(x, y) and has(spans[..at], y, x) {
          @paint(layer, x, y, (old frame).at(x, y))
        } else {
          (old frame).at(x, y)
        }
    }

    span = spans[at]
    if span.y >= clip.bottom { break }
    left = max(Int(span.left), clip.left)
    right = min(Int(span.right), clip.right)
    if left >= right { continue }

    prove has(spans, span.y, left) and has(spans, span.y, right - 1)
    @draw_span(Span { y: span.y, left: i32(left), right: i32(right) }, layer, edit frame)
  }
}
