import ./helpers { line }

test "segments meet when they cross, touch or overlap" {
  slope = line(0, 0, 4, 2)
  expect slope.meets(line(1, 0, 1, 3)) and slope.crosses(line(1, 0, 1, 3))
  expect slope.meets(line(2, 1, 2, 5)) and not slope.crosses(line(2, 1, 2, 5))
  expect slope.meets(line(2, 1, 6, 3)) and not slope.crosses(line(2, 1, 6, 3))
  expect not slope.meets(line(6, 3, 8, 4))
  expect not slope.meets(line(1, 1, 1, 5))
}

test "a segment is cut at each grid point on it" {
  expect line(4, 0, 0, 2).steps() == [line(4, 0, 2, 1), line(2, 1, 0, 2)]
  expect line(0, 0, 3, 5).steps() == [line(0, 0, 3, 5)]
  expect line(3, 3, 3, 3).steps().is_empty()
}

test "steps start at every grid point of a segment but its last" (segment: Segment) {
  starts = segment.steps().map(step => step.from)
  for x in 0..=size {
    for y in 0..=size {
      point = Point(x, y)
      expect starts.has(point) == (segment.has(point) and point != segment.to)
    }
  }
}

test "distance is measured to the segment, and not to its line" {
  floor = line(2, 5, 8, 5)
  expect floor.distance_to(Point(4, 3)) == 2.0
  expect floor.distance_to(Point(11, 9)) == 5.0
  expect floor.distance_to(Point(0, 5)) == 2.0
  expect floor.comes_within(21, Point(4, 3)) and not floor.comes_within(20, Point(4, 3))
}

test "any position snaps to a point on the grid" {
  expect nearest_point(3.4, 7.6) == Point(3, 8)
  expect nearest_point(-5.0, 99.0) == Point(0, 16)
  expect point_at(17, 0) is none
}
