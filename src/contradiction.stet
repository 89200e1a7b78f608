// What can be wrong with a location's baselines.

import ./geometry { Point }
import ./location { Owner }

// The outline that a report is about. Only a door's outline has an owner.
pub data OutlineName { name: Text, owner: Owner? = none }

OutlineName is Shown {
  fn text(self) -> Text {
    owner = @owner else return @name
    match owner.pose {
      :shut => "{@name} ({owner.door}, shut)"
      :swinging(step) => "{@name} ({owner.door}, swinging {step})"
      :open => "{@name} ({owner.door}, open)"
    }
  }
}

pub type Contradiction =
  | no_baseline(outline: OutlineName)
  // The baseline turns around or runs straight up at this point, so a column has two heights.
  | doubles_back(outline: OutlineName, at: Point)
  // Too little of the outline is above the baseline, as when that was traced near a wall's top.
  | buried(outline: OutlineName)
  // The outlines overlap, and the first is in front of the second in one column and behind it in
  // another. If two walls really do cross, split one of them there.
  | crossing(first: OutlineName, second: OutlineName, in_front_at: Int, behind_at: Int)

Contradiction is Shown {
  fn text(self) -> Text {
    match self {
      :no_baseline(outline) => "{outline} has no baseline"
      :doubles_back(outline, at) => "the baseline of {outline} doubles back at ({at.x}, {at.y})"
      :buried(outline) => "less than a tenth of {outline} is above its baseline"
      :crossing(first, second, in_front_at, behind_at) => {
        "{first} is in front of {second} at x = {in_front_at}, but behind it at x = {behind_at}"
      }
    }
  }
}

// All that's wrong with a location, so that it can be mended in one go.
pub data Contradictions { found: List<Contradiction> }

Contradictions is Shown {
  fn text(self) -> Text { @found.map(each => each.text()).join("; ") }
}
