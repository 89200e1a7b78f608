// What can be wrong with a location's baselines. Outlines are given by name.

import ./geometry { Point }

pub type Contradiction =
  | no_baseline(outline: Text)
  // The baseline turns around or runs straight up at this point, so a column has two heights.
  | doubles_back(outline: Text, at: Point)
  // Too little of the outline is above the baseline, as when that was traced near a wall's top.
  | buried(outline: Text)
  // The outlines overlap, and the first is in front of the second in one column and behind it in
  // another. If two walls really do cross, split one of them there.
  | crossing(first: Text, second: Text, in_front_at: Int, behind_at: Int)

Contradiction is Shown {
  fn text(self) -> Text {
    match self {
      :no_baseline(outline) => "{outline} has no baseline"
      :doubles_back(outline, at) => "the baseline of {outline} doubles back at ({at.x}, {at.y})"
      :buried(outline) => "less than a tenth of {outline} is above its baseline"
      :crossing(first, second, in_front_at, behind_at) => {
        "{first} is in front of {second} at x = {in_front_at}, but behind it at x = {behind_at}"
      }
    }
  }
}

// All that's wrong with a location, so that it can be mended in one go.
pub data Contradictions { found: List<Contradiction> }

Contradictions is Shown {
  fn text(self) -> Text { @found.map(each => each.text()).join("; ") }
}
