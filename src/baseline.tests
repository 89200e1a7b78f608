import ./geometry { max_coordinate }
import /tests/support/shapes { at, points }

test "a sloping baseline is judged in the column of the feet" {
  line = Baseline(points([(0, 10), (20, 20)]))
  expect not line.is_in_front_of(at(2, 15))
  expect line.is_in_front_of(at(18, 15))
}

test "feet on the line are in front, and half a pixel above it they are behind" {
  line = Baseline(points([(0, 10), (20, 20)]))
  expect not line.is_in_front_of(at(10, 15))
  expect line.is_in_front_of(at(11, 15))
}

test "a baseline carries on level beyond its ends" {
  line = Baseline(points([(0, 10), (5, 30), (20, 20)]))
  expect line.front_row(-500) == 10 and line.front_row(500) == 20
  expect Baseline([at(3, 4)]).front_row(each(-9, 3, 9)) == 4
}

test "a pixel whose center is on the line isn't above it" {
  vee = Baseline(points([(0, 0), (4, 4), (8, 0)]))
  expect List.filled_by(6, i => vee.count_above(Span { y: i32(i - 1), left: -1, right: 9 }))
    == [10, 6, 4, 2, 0, 0]
}

test "the direction of drawing and repeated points make no difference" {
  line = Baseline(points([(20, 20), (20, 20), (5, 30), (0, 10), (0, 10)]))
  expect line.points == points([(0, 10), (5, 30), (20, 20)])
}

test "a baseline needs one height in each column" {
  expect Baseline([]) fails :missing
  expect Baseline(points([(0, 0), (9, 5), (4, 8)])) fails :doubles_back(Point { x: 4, y: 8 })
  expect Baseline(points([(9, 0), (0, 5), (4, 8)])) fails :doubles_back(Point { x: 4, y: 8 })
  expect Baseline(points([(4, 0), (4, 8)])) fails :doubles_back(Point { x: 4, y: 8 })
}

test "the longest baseline is still exact" {
  far = max_coordinate
  line = Baseline(points([(-far, far), (far, 1 - far)]))
  expect line.is_in_front_of(at(far - 1, 1 - far))
  expect not line.is_in_front_of(at(far - 1, 2 - far))
  expect line.count_above(Span { y: 0, left: i32(-far), right: i32(far) }) == far
}

test "a baseline may have very many points" {
  line = Baseline(List.filled_by(300_000, i => at(i, i % 7)))
  expect line.front_row(299_999) == 299_999 % 7

  // This would take minutes if each row of a tall outline were compared with every point.
  for y in 7..20_000 {
    expect line.count_above(Span { y: i32(-y), left: 0, right: 300_000 }) == 300_000
    expect line.count_above(Span { y: i32(y), left: 0, right: 300_000 }) == 0
  }
}
