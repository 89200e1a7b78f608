// The ink of a rim, which is all one color.

import ./ink { Ink }
import ./layer { Layer }
import ./mask { Span }
import ./picture { Color, Picture }

pub data RimInk { color: Color }

// A rim is opaque, whatever its color's alpha.
pub RimInk is Ink {
  spec fn color_at(self, _x: Int, _y: Int) -> Color { @color | 0xff00_0000 }

  inline fn draw_span(self, span: Span, layer: Layer, edit frame: Picture) {
    row = Int(span.y)
    for column in Int(span.left)..span.right {
      if layer is :in_view or (column + row) % 2 == 0 {
        frame.set(column, row, @color | 0xff00_0000)
      }
    }
  }
}
