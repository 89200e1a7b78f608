// Finds outlines that each claim to be in front of the other.

import ./contradiction { Contradiction }
import ./mask { Mask, Span, has, subtract }
import ./occluders { Occluder, Occluders }

// A baseline that's meant to end on another has to end on a whole pixel, which may be just past it.
const slack = 1

// Returns each pair once, in the order of the location's outlines.
pub fn find_all(occluders: Occluders) -> List<Contradiction> {
  spec all = occluders.all

  claim every j in 0..all.size {
    every i in 0..j { is_reported(all[i], all[j], result) }
  }

  claim every report in result { is_true(report, all) }

  var found = List<Contradiction>()
  for number, first in occluders.all {
    invariant every i in 0..number {
      every j in i + 1..all.size { is_reported(all[i], all[j], found) }
    }

    invariant every report in found { is_true(report, all) }

    later = occluders.grid.overlapping(first.mask.bounds).filter(other => other > number)
    in_order = later.sorted()
    prove every j in number + 1..all.size {
      if cross(first, all[j]) { in_order.has(j) }
    }

    for done, other in in_order {
      invariant every i in 0..number {
        every j in i + 1..all.size { is_reported(all[i], all[j], found) }
      }

      invariant every j in in_order[..done] { is_reported(first, all[j], found) }

      if crossing(first, occluders.all[other]) is some(contradiction) { found.push(contradiction) }
    }
  }

  found
}

fn crossing(first: Occluder, second: Occluder) -> Contradiction? {
  claim if result is some(report) {
    describes(report, first, second)
  } else {
    not cross(first, second)
  }

  if not can_stand_together(first, second) { return none }

  // The level lines that carry on from baselines' ends cross at any corner of a room, so only the
  // columns where both were drawn count.
  var in_front_at: Int? = none, behind_at: Int? = none
  columns = shared_columns(first.mask, second.mask)
  for done, x in columns {
    invariant if in_front_at is some(at) {
      leads(first, second, at)
    } else {
      every at in columns[..done] { not leads(first, second, at) }
    }

    invariant if behind_at is some(at) {
      leads(second, first, at)
    } else {
      every at in columns[..done] { not leads(second, first, at) }
    }

    if not (first.baseline.reaches(x) and second.baseline.reaches(x)) { continue }
    lead = first.baseline.front_row(x) - second.baseline.front_row(x)
    if lead > slack { in_front_at = in_front_at else x }
    if lead < -slack { behind_at = behind_at else x }
  }

  :crossing(first.outline, second.outline, try in_front_at, try behind_at)
}

fn can_stand_together(first: Occluder, second: Occluder) -> Bool {
  a = first.outline.owner else return true
  b = second.outline.owner else return true
  a.door != b.door or a.pose == b.pose
}

// The columns in which some pixel is in both masks, from left to right.
fn shared_columns(first: Mask, second: Mask) -> List<Int> {
  claim every x: Int { result.has(x) == share_column(first, second, x) }

  // Subtraction visits all of its first list but skips through its second, and one long fence may
  // overlap thousands of small things.
  (small, large) = if first.spans.size <= second.spans.size {
    (first.spans[..], second.spans[..])
  } else {
    (second.spans[..], first.spans[..])
  }

  var only_small = List<Span>(), shared = List<Span>(), columns = List<Int>()
  subtract(small, large, edit only_small)
  subtract(small, only_small, edit shared)

  shared.sort_by(span => span.left)
  prove every y: Int, x: Int {
    has(shared, y, x) == (has(first.spans, y, x) and has(second.spans, y, x))
  }

  prove every span in shared {
    every x in Int(span.left)..span.right { has(shared, span.y, x) }
  }

  var next = 0
  for done, span in shared {
    invariant next >= 0 and every x: Int {
      columns.has(x) == (x >= 0 and shared[..done].any(other => other.left <= x < other.right))
    }

    invariant every later in shared[done..] {
      every x in max(0, Int(later.left))..next { columns.has(x) }
    }

    spec before = columns
    from = max(next, Int(span.left))
    for x in from..span.right {
      invariant every at: Int { columns.has(at) == (before.has(at) or from <= at < x) }

      columns.push(x)
    }

    next = max(next, Int(span.right))
  }

  columns
}

// Whether the outlines can stand at the same time, and each is in front of the other somewhere.
spec fn cross(a: Occluder, b: Occluder) -> Bool {
  not are_alternatives(a, b) and (any x: Int { leads(a, b, x) }) and any x: Int { leads(b, a, x) }
}

// Whether they're in different poses of one door.
spec fn are_alternatives(a: Occluder, b: Occluder) -> Bool {
  a.outline.owner is some(p)
    and b.outline.owner is some(q)
    and p.door == q.door
    and p.pose != q.pose
}

// Whether the outlines overlap in column x, where both baselines were drawn and the first is at
// least two rows nearer.
spec fn leads(near: Occluder, far: Occluder, x: Int) -> Bool {
  share_column(near.mask, far.mask, x)
    and near.baseline.reaches(x)
    and far.baseline.reaches(x)
    and near.baseline.front_row(x) >= far.baseline.front_row(x) + 2
}

spec fn share_column(a: Mask, b: Mask, x: Int) -> Bool {
  x >= 0 and any y: Int { has(a.spans, y, x) and has(b.spans, y, x) }
}

spec fn describes(report: Contradiction, a: Occluder, b: Occluder) -> Bool {
  report is :crossing(first, second, in_front_at, behind_at)
    and first == a.outline
    and second == b.outline
    and not are_alternatives(a, b)
    and leads(a, b, in_front_at)
    and leads(b, a, behind_at)
}

spec fn is_reported(a: Occluder, b: Occluder, found: [Contradiction]) -> Bool {
  not cross(a, b) or found.any(report => describes(report, a, b))
}

spec fn is_true(report: Contradiction, all: [Occluder]) -> Bool {
  any j in 0..all.size {
    any i in 0..j { describes(report, all[i], all[j]) }
  }
}
