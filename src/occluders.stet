// A location's outlines, made ready for the question "what stands in front of this character?"

import ./baseline { Baseline }
import ./contradiction { Contradiction }
import ./geometry { Point, Rect }
import ./location { Location, Outline }
import ./mask { Mask }
import ./polygon

pub data Occluder { name: Text, mask: Mask, baseline: Baseline }

pub type Occluders { all: List<Occluder> }

// An outline that has no usable baseline is left out, and added to `found`.
pub fn Occluders.new(location: Location, edit found: List<Contradiction>) -> Occluders {
  var all = List<Occluder>()
  for outline in location.outlines {
    if prepare(outline, location.painting.bounds(), edit found) is some(occluder) {
      all.push(occluder)
    }
  }

  Occluders { all }
}

fn prepare(outline: Outline, clip: Rect, edit found: List<Contradiction>) -> Occluder? {
  baseline = Baseline(outline.baseline) catch flaw {
    found.push(match flaw {
      :missing => :no_baseline(outline.name)
      :doubles_back(at) => :doubles_back(outline.name, at)
    })

    return none
  }

  Occluder {
    name: outline.name,
    mask: polygon.fill(outline.corners, outline.holes, clip),
    baseline,
  }
}

// Visits each occluder that comes near `area` and is in front of someone who stands at `feet`.
pub fn Occluders.each_in_front(self, feet: Point, area: Rect, visit: fn(Occluder)) {
  for occluder in @all {
    if occluder.mask.bounds.overlaps(area) and occluder.baseline.is_in_front_of(feet) {
      visit(occluder)
    }
  }
}
