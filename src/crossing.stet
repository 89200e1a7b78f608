// Finds outlines that each claim to be in front of the other.

import ./contradiction { Contradiction }
import ./mask { Mask, Span, subtract }
import ./occluders { Occluder, Occluders }

// A baseline that's meant to end on another has to end on a whole pixel, which may be just past it.
const slack = 1

// Returns each pair once, in the order of the location's outlines.
pub fn find_all(occluders: Occluders) -> List<Contradiction> {
  var found = List<Contradiction>()
  for number, first in occluders.all {
    later = occluders.grid.overlapping(first.mask.bounds).filter(other => other > number)
    for other in later.sorted() {
      if crossing(first, occluders.all[other]) is some(contradiction) { found.push(contradiction) }
    }
  }

  found
}

fn crossing(first: Occluder, second: Occluder) -> Contradiction? {
  if not can_stand_together(first, second) { return none }

  // The level lines that carry on from baselines' ends cross at any corner of a room, so only the
  // columns where both were drawn count.
  var in_front_at: Int? = none, behind_at: Int? = none
  for x in shared_columns(first.mask, second.mask) {
    if not (first.baseline.reaches(x) and second.baseline.reaches(x)) { continue }
    lead = first.baseline.front_row(x) - second.baseline.front_row(x)
    if lead > slack { in_front_at = in_front_at else x }
    if lead < -slack { behind_at = behind_at else x }
  }

  :crossing(first.name, second.name, try in_front_at, try behind_at)
}

fn can_stand_together(first: Occluder, second: Occluder) -> Bool {
  a = first.owner else return true
  b = second.owner else return true
  a.door != b.door or a.pose == b.pose
}

// The columns in which some pixel is in both masks, from left to right.
fn shared_columns(first: Mask, second: Mask) -> List<Int> {
  // Subtraction visits all of its first list but skips through its second, and one long fence may
  // overlap thousands of small things.
  (small, large) = if first.spans.size <= second.spans.size {
    (first.spans[..], second.spans[..])
  } else {
    (second.spans[..], first.spans[..])
  }

  var only_small = List<Span>(), shared = List<Span>(), columns = List<Int>()
  subtract(small, large, edit only_small)
  subtract(small, only_small, edit shared)
  shared.sort_by(span => span.left)

  var next = 0
  for span in shared {
    for x in max(next, Int(span.left))..span.right { columns.push(x) }
    next = max(next, Int(span.right))
  }

  columns
}
