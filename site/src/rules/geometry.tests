fn line(x1: Int, y1: Int, x2: Int, y2: Int) -> Segment { Segment(Point(x1, y1), Point(x2, y2)) }

test "lines that cross, touch or overlap aren't clear" {
  fence = line(0, 0, 10, 10)
  expect not line(0, 10, 10, 0).is_clear_of(fence)
  expect not line(5, 5, 9, 0).is_clear_of(fence)
  expect not line(10, 10, 20, 0).is_clear_of(fence)
  expect not line(8, 8, 12, 12).is_clear_of(fence)
}

test "lines that only come close are clear" {
  fence = line(0, 0, 10, 10)
  expect line(1, 0, 11, 10).is_clear_of(fence)
  expect line(6, 5, 9, 0).is_clear_of(fence)
  expect line(11, 11, 12, 12).is_clear_of(fence)
  expect line(9, 12, 12, 9).is_clear_of(fence)
}

test "a move toward a place stops when it gets there" {
  expect Point(0, 0).toward(Point(300, 400), 100) == Point(60, 80)
  expect Point(0, 0).toward(Point(300, 400), 900) == Point(300, 400)
}

test "the distance to a segment is to its nearest point" {
  fence = line(0, 0, 100, 0)
  expect fence.distance_to(Point(50, 30)) == 30
  expect fence.distance_to(Point(-30, 40)) == 50
  expect fence.distance_to(Point(130, 40)) == 50
}
