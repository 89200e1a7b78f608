type Near = Int where -20 <= it <= 120
type Area = (Near, Near, Near, Near)

fn rect(area: Area) -> Rect {
  Rect { left: area.0, top: area.1, right: area.2, bottom: area.3 }
}

fn square(x: Int, y: Int, size: Int) -> Rect {
  Rect { left: x, top: y, right: x + size, bottom: y + size }
}

test "the parts have each pixel of a damaged tile once" (added: List<Area>, asked: Area) {
  bounds = Rect { left: 0, top: 0, right: 100, bottom: 70 }
  var damage = Damage(bounds)
  for area in added { damage.add(rect(area)) }
  parts = damage.parts(rect(asked))
  expect damage.touches(rect(asked)) == not parts.is_empty()
  expect parts.all(part => part.intersection(bounds) == part)

  for y in 0..70 {
    for x in 0..100 {
      tile = square(x - x % tile_size, y - y % tile_size, tile_size).intersection(bounds)
      is_due =
        rect(asked).overlaps(square(x, y, 1)) and added.any(area => rect(area).overlaps(tile))
      expect parts.count(part => part.overlaps(square(x, y, 1))) == Int(is_due)
    }
  }
}
