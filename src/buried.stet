// Finds an outline that has too little above its baseline, as when that was traced near its top.

import ./baseline { Baseline }
import ./geometry { Point }
import ./mask { Mask, Span, count_pixels, has, is_ordered }

// `mask` has the outline's pixels that are in the painting.
pub fn is_buried(mask: Mask, baseline: Baseline, corners: [Point]) -> Bool {
  claim result == meets_buried_rule(mask, baseline, corners)

  // However small it is, an outline that's all above its baseline is accepted. This counts no
  // pixels, so it would catch a slip that the code and the rule both made in counting them.
  claim if is_all_above(mask, baseline) { not result }

  rises_out_of_sight = corners.any(corner => corner.y < 0 and baseline.is_in_front_of(corner))
  not rises_out_of_sight and is_under_a_tenth_above(mask.spans, baseline)
}

fn is_under_a_tenth_above(spans: [Span], baseline: Baseline) -> Bool {
  proved require is_ordered(spans)
  claim result == (10 * pixels_above(spans, baseline) < pixel_count(spans))

  total = count_pixels(spans)
  var above = 0
  for span in spans {
    // The spans go from the top down, so a wall's first few rows usually settle it.
    if 10 * above >= total { return false }
    above += baseline.count_above(span)
  }

  10 * above < total
}

// Whether less than a tenth of an outline's pixels are above its baseline, and it doesn't stand up
// out of sight. A mask's spans never overlap, so each pixel is counted once.
pub spec fn meets_buried_rule(mask: Mask, baseline: Baseline, corners: [Point]) -> Bool {
  10 * pixels_above(mask.spans, baseline) < pixel_count(mask.spans)
    and not corners.any(corner => corner.y < 0 and baseline.is_in_front_of(corner))
}

spec fn pixel_count(spans: [Span]) -> Int { spans.sum(span => span.right - span.left) }

spec fn pixels_above(spans: [Span], baseline: Baseline) -> Int {
  spans.sum(
    span => range_list(span.left, span.right).count(x => baseline.is_below_pixel(x, span.y))
  )
}

spec fn is_all_above(mask: Mask, baseline: Baseline) -> Bool {
  every y: Int, x: Int {
    if has(mask.spans, y, x) { baseline.is_below_pixel(x, y) }
  }
}
