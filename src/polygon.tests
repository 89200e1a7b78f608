import ./geometry { Rect, max_coordinate }
import ./helpers { pixels_of }
import /tests/support/shapes { at, box, points }

const clip = Rect { left: 0, top: 0, right: 8, bottom: 8 }

fn rows(mask: Mask) -> List<Text> {
  pixels = pixels_of(mask.spans)
  List.filled_by(mask.bounds.bottom, y => {
    List.filled_by(clip.right, x => if pixels.has((y, x)) { Text("#") } else { Text(".") }).join("")
  })
}

test "a box has the pixels between its corners" {
  expect rows(fill(box(1, 1, 4, 3), [], clip)) == ["........", ".###....", ".###...."]
}

test "an arch's opening may run out of the bottom of it" {
  opening = points([(2, 9), (2, 3), (4, 1), (6, 3), (6, 9)])
  expect rows(fill(box(0, 0, 8, 4), [opening], clip)) == [
    "########",
    "###.####",
    "##...###",
    "##....##",
  ]
}

test "holes that overlap are still holes" {
  expect rows(fill(box(0, 0, 8, 1), [box(1, 0, 4, 1), box(3, 0, 6, 1)], clip)) == ["#.....##"]
}

test "too few corners enclose nothing" {
  expect fill(points([(0, 0), (7, 5)]).first_items(each(0..=2)), [], clip).spans.is_empty()
}

test "the largest outline is clipped to the picture" {
  far = max_coordinate
  mask = fill(points([(-far, -far), (far, far), (-far, far)]), [], clip)
  expect rows(mask)[..3] == ["........", "#.......", "##......"] and mask.spans.size == 7
}

type Near = Int where -4 <= it <= 12

test "outlines that share an edge have no crack and no overlap" (bends: List<(Near, Near)>) {
  seam = [at(4, -5)] + bends.map(((x, y)) => at(x, y)) + [at(4, 13)]
  west = fill(seam + points([(-5, 13), (-5, -5)]), [], clip)
  east = fill(points([(13, -5), (13, 13)]) + seam.reversed(), [], clip)
  whole = fill(box(0, 0, 8, 8), [], clip)
  expect (pixels_of(west.spans) + pixels_of(east.spans)).sorted() == pixels_of(whole.spans)
}
