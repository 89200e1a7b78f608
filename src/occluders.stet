// A location's outlines, made ready for the question "what stands in front of this character?"

import ./baseline { Baseline, is_usable }
import ./buried { is_buried, meets_buried_rule }
import ./contradiction { Contradiction, OutlineName }
import ./geometry { Bounds, Point, Rect }
import ./grid { Grid }
import ./location { Outline, Owner }
import ./mask { Mask, Span, has, is_ordered, subtract }
import ./polygon

pub data Occluder { outline: OutlineName, mask: Mask, baseline: Baseline, is_standing: Bool }

// An outline's number is its position in `all`, and is its number in `grid` too. Masks are cut off
// at `clip`, which is the painting's bounds.
pub type Occluders {
  pub readonly clip: Bounds,
  pub readonly all: List<Occluder> = [],
  pub readonly grid: Grid,
}
  claim @grid.bounds == @clip and @grid.areas.size == @all.size
  claim every number, occluder in @all { @grid.areas[number] == occluder.mask.bounds }
  claim every occluder in @all {
    every y: Int, x: Int {
      if has(occluder.mask.spans, y, x) { @clip.has(x, y) }
    }
  }

pub fn Occluders.new(clip: Bounds) -> Occluders { Occluders { clip, grid: Grid(clip) } }

// Returns the outline's number, and reports in `found` if it contradicts itself. One with no usable
// baseline is left out.
pub fn Occluders.add(
  edit self,
  outline: Outline,
  take owner: Owner?,
  edit found: List<Contradiction>,
) -> Int? {
  claim @clip == old @clip and (old @all).is_prefix_of(@all)
  claim @all.size == old @all.size + Int(result is not none)
  claim if result is some(number) {
    number == old @all.size
      and @all[number].outline.owner == owner
      and @all[number].is_standing == (owner is none or owner?.pose == :shut)
  }

  claim (result is not none) == is_usable(outline.baseline)
  claim if result is some(number) { @all[number].is_made_from(outline, @clip) }

  // It's reported if and only if it contradicts itself, whoever owns it, and the report says who.
  spec reported = OutlineName { name: outline.name, owner: old owner }

  claim if outline.baseline.is_empty() {
    found == old found + [Contradiction.no_baseline(reported)]
  }

  claim if result is none and not outline.baseline.is_empty() {
    any at: Point {
      found == old found + [Contradiction.doubles_back(reported, at)]
    }
  }

  claim if result is some(number) {
    found
      == if meets_buried_rule(@all[number].mask, @all[number].baseline, outline.corners) {
        old found + [Contradiction.buried(reported)]
      } else {
        old found
      }
  }

  is_standing = owner is none or owner?.pose == :shut
  full_name = OutlineName { name: outline.name, owner }
  baseline = Baseline(outline.baseline) catch flaw {
    found.push(match flaw {
      :missing => :no_baseline(full_name)
      :doubles_back(at) => :doubles_back(full_name, at)
    })

    return none
  }

  mask = polygon.fill(outline.corners, outline.holes, @clip)
  if is_buried(mask, baseline, outline.corners) { found.push(:buried(full_name)) }

  @grid.add(mask.bounds)
  @all.push(Occluder { outline: full_name, mask, baseline, is_standing })
  @all.size - 1
}

spec fn Occluder.is_made_from(self, outline: Outline, clip: Bounds) -> Bool {
  line = outline.baseline.deduped()
  @outline.name == outline.name
    and (@baseline.points == line or @baseline.points == line.reversed())
    and every y: Int, x: Int {
      has(@mask.spans, y, x)
        == (clip.has(x, y) and polygon.covers(outline.corners, outline.holes, x, y))
    }
}

pub fn Occluders.set_standing(edit self, number: Int, is_standing: Bool) {
  claim @is_after(old self, [number], is_standing)
  claim every feet: Point, x: Int, y: Int {
    @all[number].mask.bounds.has(x, y) or @hides(feet, x, y) == (old self).hides(feet, x, y)
  }

  @all[number].is_standing = is_standing
}

// Whether this is `before`, except that the outlines in `numbers` have been put up or taken down.
pub spec fn Occluders.is_after(self, before: Occluders, numbers: [Int], is_standing: Bool) -> Bool {
  @clip == before.clip and @all.size == before.all.size and every number, was in before.all {
    @all[number] == if numbers.has(number) { Occluder { ..was, is_standing } } else { was }
  }
}

// Whether some outline hides the pixel (x, y) of someone who stands at `feet`.
pub spec fn Occluders.hides(self, feet: Point, x: Int, y: Int) -> Bool {
  @all.any(occluder => occluder.hides(feet, x, y))
}

pub spec fn Occluder.hides(self, feet: Point, x: Int, y: Int) -> Bool {
  @is_standing and @baseline.is_in_front_of(feet) and has(@mask.spans, y, x)
}

// Returns what scenery leaves of `spans`, which lie within `area`, for someone who stands at
// `feet`. If no outline is in the way it returns none, so that the spans needn't be copied.
pub fn Occluders.cut(self, feet: Point, area: Rect, spans: [Span]) -> List<Span>? {
  proved require @can_cut(spans, area)
  claim if result is some(kept) { is_ordered(kept) }
  claim every y: Int, x: Int {
    (if result is some(kept) { has(kept, y, x) } else { has(spans, y, x) })
      == (has(spans, y, x) and not @hides(feet, x, y))
  }

  near = @grid.overlapping(area)
  var is_cut = false, kept = List<Span>(), rest = List<Span>()
  for done, number in near {
    invariant every y: Int, x: Int {
      (if is_cut { has(kept, y, x) } else { has(spans, y, x) })
        == (has(spans, y, x) and not near[..done].any(n => @all[n].hides(feet, x, y)))
    }

    occluder = @all[number]
    if occluder.is_standing and occluder.baseline.is_in_front_of(feet) {
      subtract(if is_cut { kept[..] } else { spans }, occluder.mask.spans, edit rest)
      swap(edit kept, edit rest)
      is_cut = true
    }
  }

  if is_cut { kept } else { none }
}

// Whether the spans are in order, and lie within both `area` and the painting.
pub spec fn Occluders.can_cut(self, spans: [Span], area: Rect) -> Bool {
  is_ordered(spans) and every y: Int, x: Int {
    if has(spans, y, x) { area.has(x, y) and @clip.has(x, y) }
  }
}

// Returns the numbers of the standing outlines that have the pixel.
pub fn Occluders.standing_at(self, pixel: Point) -> List<Int> {
  claim @are_standing_at(result, pixel)

  @grid.overlapping(Rect.spanning(pixel, pixel))
    .filter(number => @all[number].is_standing and @all[number].mask.has_pixel(pixel.x, pixel.y))
}

pub spec fn Occluders.are_standing_at(self, numbers: [Int], pixel: Point) -> Bool {
  (every number in numbers { 0 <= number < @all.size and @all[number].stands_at(pixel) })
    and every number, occluder in @all {
      if occluder.stands_at(pixel) { numbers.has(number) }
    }
}

pub spec fn Occluder.stands_at(self, pixel: Point) -> Bool {
  @is_standing and has(@mask.spans, pixel.y, pixel.x)
}
