// For the tests of what loading a location reports.

import scenery { Contradiction, Contradictions, Location, Outline, Scene }
import ./shapes { at, points }

// Returns the reports that an editor gets, and checks that a game is refused with just those.
pub fn reports_on(location: Location) -> List<Contradiction> {
  found = Scene.despite_contradictions(location).1
  if found.is_empty() {
    expect Scene(location) succeeds
  } else {
    expect Scene(location) fails Contradictions { found: refused } and refused == found
  }

  found
}

// It's 20 pixels tall.
pub fn low_wall(name: Str, foot: [(Int, Int)]) -> Outline {
  baseline = points(foot)
  Outline {
    name,
    corners: baseline + baseline.reversed().map(point => at(point.x, point.y - 20)),
    baseline,
  }
}

// The baselines of these two cross.
pub const falling = low_wall("falling", [(0, 30), (40, 50)])
pub const rising = low_wall("rising", [(0, 50), (40, 30)])
