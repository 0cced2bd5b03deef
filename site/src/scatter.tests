import ./helpers { closed }

type Pins = List<Point> where 3 <= it.size <= 6

test "any shape either gets a puzzle that it wins, or none" (pins: Pins, seed: Int) {
  shape = Outline.around(pins) else return
  if around(shape, seed) is some(made) { expect made.score(shape) == shape.corners().size }
}

test "a shape with no room for clues gets no puzzle" {
  expect around(closed([(0, 0), (16, 0), (16, 16), (0, 16)]), 1) is none
  expect around(closed([(2, 2), (14, 2), (14, 14), (2, 14)]), 1) is not none
}
