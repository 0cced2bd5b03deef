import ./helpers { closed, line, square }

test "clues are kept apart, and on the paper" {
  var layout = Layout(closed(square))
  expect layout.add(:disc(Point(4, 4), 15)) and layout.add(:stripe(line(2, 8, 14, 8)))
  expect not layout.add(:disc(Point(7, 4), 15))
  expect not layout.add(:disc(Point(12, 9), 15))
  expect not layout.add(:disc(Point(16, 14), 15))
  expect not layout.add(:stripe(line(2, 5, 14, 5)))
  expect not layout.add(:stripe(line(1, 8, 15, 8)))
  expect layout.clues.size == 2
}

test "a decoy stays clear of the hidden shape" {
  var layout = Layout(closed(square))
  facing = Segment(Point(4, 12), Point(12, 4))
  expect not layout.add(:decoy(Point(13, 13), 15, facing))
  expect not layout.add(:decoy(Point(6, 6), 15, facing))
  expect layout.add(:decoy(Point(15, 15), 15, facing))
}

test "an edge is shown by a bite, or by two stripes" {
  var layout = Layout(closed(square))
  expect layout.add(:disc(Point(4, 4), 15)) and layout.add(:disc(Point(12, 4), 15))
  expect layout.add(:stripe(line(7, 2, 7, 14)))
  expect not layout.shows_every_edge()
  expect layout.add(:stripe(line(9, 2, 9, 14)))
  expect layout.shows_every_edge()
}

test "two stripes that break at one point don't show an edge" {
  var layout = Layout(closed(square))
  expect layout.add(:disc(Point(4, 4), 15)) and layout.add(:disc(Point(12, 4), 15))
  expect layout.add(:stripe(line(7, 2, 7, 14))) and layout.add(:stripe(line(2, 7, 9, 14)))
  expect not layout.shows_every_edge()
}
