// A location's outlines, made ready for the question "what stands in front of this character?"

import ./baseline { Baseline }
import ./contradiction { Contradiction }
import ./geometry { Bounds, Point, Rect }
import ./grid { Grid }
import ./location { Outline }
import ./mask { Mask }
import ./polygon

pub data Occluder { name: Text, mask: Mask, baseline: Baseline, owner: Owner?, is_standing: Bool }

// An outline of a door only stands while the door is in this pose. A door starts in pose 0.
pub data Owner { door: Text, pose: Int }

pub type OccluderId = index of Occluders.all

// Masks are cut off at `clip`, which is the painting's bounds.
pub type Occluders {
  pub readonly clip: Bounds,
  pub readonly all: List<Occluder> = [],
  pub readonly grid: Grid,
}

pub fn Occluders.new(clip: Bounds) -> Occluders { Occluders { clip, grid: Grid(clip) } }

// Reports in `found` if the outline contradicts itself. One with no usable baseline is left out.
pub fn Occluders.add(
  edit self,
  outline: Outline,
  take owner: Owner?,
  edit found: List<Contradiction>,
) -> OccluderId? {
  baseline = Baseline(outline.baseline) catch flaw {
    found.push(match flaw {
      :missing => :no_baseline(outline.name)
      :doubles_back(at) => :doubles_back(outline.name, at)
    })

    return none
  }

  mask = polygon.fill(outline.corners, outline.holes, @clip)
  if not mask.spans.is_empty()
      and not outline.corners.any(corner => baseline.is_in_front_of(corner)) {
    found.push(:buried(outline.name))
  }

  is_standing = owner is none or owner?.pose == 0
  @grid.add(mask.bounds)
  @all.push(Occluder { name: outline.name, mask, baseline, owner, is_standing })
  OccluderId.at(@all, @all.size - 1)
}

pub fn Occluders.set_standing(edit self, id: OccluderId, is_standing: Bool) {
  @all[id].is_standing = is_standing
}

// Visits each occluder that comes near `area` and is in front of someone who stands at `feet`.
pub fn Occluders.each_in_front(self, feet: Point, area: Rect, visit: fn(Occluder)) {
  for number in @grid.overlapping(area) {
    occluder = @all[number]
    if occluder.is_standing and occluder.baseline.is_in_front_of(feet) { visit(occluder) }
  }
}
