// The two layers that characters are drawn in.

import ./mask { Span }

// What scenery doesn't hide is in view. What it hides of a party member is a ghost, which is
// stippled: it has every other pixel, like one color of a chessboard that's fixed to the painting.
pub type Layer = ghost | in_view

// The spans of a sprite or a rim, after the scenery has cut them.
pub data Layers { ghost: List<Span> = [], in_view: List<Span> = [] }

pub fn Layers.spans(self, layer: Layer) -> [Span] {
  match layer {
    :ghost => @ghost[..]
    :in_view => @in_view[..]
  }
}

pub fn Layers.is_empty(self) -> Bool { @ghost.is_empty() and @in_view.is_empty() }
