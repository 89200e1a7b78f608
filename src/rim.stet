// Draws the spans of a rim, which are all one color.

import ./damage { Damage, parts_at }
import ./geometry { Rect }
import ./layer { Layer }
import ./mask { Span, has, is_ordered }
import ./picture { Color, Picture }

// What a rim turns `under` into at (x, y), which is one of its pixels.
pub spec fn paint(color: Color, layer: Layer, x: Int, y: Int, under: Color) -> Color {
  if layer is :ghost and (x + y) % 2 != 0 { under } else { color | 0xff00_0000 }
}

// Draws what `spans` have in the damaged tiles. They lie within `area`.
pub fn redraw(
  color: Color,
  spans: [Span],
  area: Rect,
  damage: Damage,
  layer: Layer,
  edit frame: Picture,
) {
  proved require is_ordered(spans) and damage.bounds == frame.bounds()
  proved require every y: Int, x: Int {
    if has(spans, y, x) { area.has(x, y) }
  }

  claim frame.bounds() == old frame.bounds()
  claim every x: Int, y: Int {
    frame.at(x, y)
      == if damage.has(x, y) and has(spans, y, x) {
        paint(color, layer, x, y, (old frame).at(x, y))
      } else {
        (old frame).at(x, y)
      }
  }

  parts = damage.parts(area)
  for done, part in parts {
    invariant every x: Int, y: Int {
      frame.at(x, y)
        == if parts_at(parts[..done], x, y) > 0 and has(spans, y, x) {
          paint(color, layer, x, y, (old frame).at(x, y))
        } else {
          (old frame).at(x, y)
        }
    }

    draw(color, spans, part, layer, edit frame)
  }
}

// Draws what `spans` have inside `clip`.
fn draw(color: Color, spans: [Span], clip: Rect, layer: Layer, edit frame: Picture) {
  proved require is_ordered(spans) and clip.is_part_of(frame.bounds())
  claim frame.bounds() == old frame.bounds()
  claim every x: Int, y: Int {
    frame.at(x, y)
      == if clip.has(x, y) and has(spans, y, x) {
        paint(color, layer, x, y, (old frame).at(x, y))
      } else {
        (old frame).at(x, y)
      }
  }

  for at in spans.partition_point(span => span.y < clip.top)..spans.size {
    invariant every x: Int, y: Int {
      frame.at(x, y)
        == if clip.has(x, y) and has(spans[..at], y, x) {
          paint(color, layer, x, y, (old frame).at(x, y))
        } else {
          (old frame).at(x, y)
        }
    }

    span = spans[at]
    if span.y >= clip.bottom { break }
    left = max(Int(span.left), clip.left)
    spec before = frame
    for column in left..min(Int(span.right), clip.right) {
      invariant every x: Int, y: Int {
        frame.at(x, y)
          == if y == span.y and left <= x < column {
            paint(color, layer, x, y, before.at(x, y))
          } else {
            before.at(x, y)
          }
      }

      if layer is :in_view or (column + span.y) % 2 == 0 {
        frame.set(column, span.y, color | 0xff00_0000)
      }
    }
  }
}
