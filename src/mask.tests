import random
import ./helpers { pixels_of }

// Some of the spans touch. `density` is the chance in 8 of keeping each one.
fn any_spans(edit rng: random.Rng, longest: Int, density: Int) -> List<Span> {
  var spans = List<Span>()
  for y in 0..4 {
    var left = 0
    while left < 80 {
      right = left + 1 + rng.below(longest)
      if rng.below(8) < density {
        spans.push(Span { y: i32(y), left: i32(left), right: i32(right) })
      }

      left = right
    }
  }

  spans
}

test "subtracting leaves each uncovered pixel once, in order" (seed: Int) {
  var rng = random.new(seed), rest = List<Span>()
  spans = any_spans(edit rng, 1 + rng.below(20), rng.below(9))
  cover = any_spans(edit rng, 1 + rng.below(3).pow(4), rng.below(9))
  subtract(spans, cover, edit rest)

  under = Set.of(pixels_of(cover))
  expect pixels_of(rest) == pixels_of(spans).filter(pixel => not under.has(pixel))
}

test "a union has each pixel of its spans once, in order" (seed: Int) {
  var rng = random.new(seed)
  var spans = any_spans(edit rng, 20, rng.below(9)) + any_spans(edit rng, 4, rng.below(9))
  rng.shuffle(edit spans)
  expect pixels_of(union(spans)) == Set.of(pixels_of(spans)).keys().sorted()
}

test "what's around some spans has each pixel beside them once, in order" (seed: Int) {
  var rng = random.new(seed), beside = List<(Int, Int)>()
  spans = any_spans(edit rng, 1 + rng.below(20), rng.below(9))
  width = (spans.map(span => Int(span.right)).max() else 0) + rng.below(2)
  clip = Rect { left: 0, top: 0, right: width, bottom: 4 + rng.below(2) }

  inside = Set.of(pixels_of(spans))
  for y in 0..clip.bottom {
    for x in 0..clip.right {
      neighbors = [(y, x - 1), (y, x + 1), (y - 1, x), (y + 1, x)]
      if not inside.has((y, x)) and neighbors.any(pixel => inside.has(pixel)) {
        beside.push((y, x))
      }
    }
  }

  expect pixels_of(around(spans, clip)) == beside
}

test "subtracting finds one picket anywhere in a long fence" {
  fence = List.filled_by(100, i => Span { y: 0, left: i32(2 * i), right: i32(2 * i + 1) })
  for x in 0..210 {
    var rest = List<Span>()
    subtract([Span { y: 0, left: i32(x), right: i32(x + 1) }], fence, edit rest)
    expect rest.is_empty() == (x < 200 and x % 2 == 0)
  }
}

test "a mask's bounds fit it tightly" {
  mask = Mask([Span { y: 2, left: 5, right: 9 }, Span { y: 4, left: 3, right: 6 }])
  expect mask.bounds == Rect { left: 3, top: 2, right: 9, bottom: 5 }
  expect Mask([]).bounds.is_empty()
}
