// What can be wrong with a location's baselines. Outlines are given by name.

import ./geometry { Point }

pub type Contradiction =
  | no_baseline(outline: Text)
  // The baseline turns around or runs straight up at this point, so a column has two heights.
  | doubles_back(outline: Text, at: Point)

Contradiction is Shown {
  fn text(self) -> Text {
    match self {
      :no_baseline(outline) => "{outline} has no baseline"
      :doubles_back(outline, at) => "the baseline of {outline} doubles back at ({at.x}, {at.y})"
    }
  }
}

// All that's wrong with a location, so that it can be mended in one go.
pub data Contradictions { found: List<Contradiction> }

Contradictions is Shown {
  fn text(self) -> Text { @found.map(each => each.text()).join("; ") }
}
