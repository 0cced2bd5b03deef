import random
import ./cover { Cover }
import ./fit
import ./helpers { any_shape, covering, line, points, square, stripe_at }

fn drawn(shape: [(Int, Int)], x: Int, y: Int, radius: Int = 15) -> Text {
  of_disc(Disc.under(covering(shape), Point(x, y), radius))
}

test "discs are drawn with just their bites missing" {
  ell = [(4, 4), (12, 4), (12, 8), (8, 8), (8, 14), (4, 14)]
  expect drawn(ell, 4, 4) == "M4 5.5L4 5L4 4L5 4L5.5 4A1.5 1.5 0 1 0 4 5.5Z"
  expect drawn(ell, 8, 8) == "M9.5 8L9 8L8 8L8 9L8 9.5A1.5 1.5 0 0 0 9.5 8Z"
  expect drawn(ell, 8, 3) == "M6.881966 4L7 4L8 4L9 4L9.118034 4A1.5 1.5 0 1 0 6.881966 4Z"
  expect drawn(ell, 8, 5) == "M6.881966 4L7 4L8 4L9 4L9.118034 4A1.5 1.5 0 0 0 6.881966 4Z"
  expect drawn(ell, 2, 2) == "M0.5 2A1.5 1.5 0 0 0 3.5 2A1.5 1.5 0 0 0 0.5 2Z"
}

// A path doesn't give its arc's center. This finds it from the ends and the flags, as SVG does.
fn drawn_center(path: Str) -> Position {
  ending = path.cut_last('L').1 else panic("that disc has no bite")
  numbers =
    ending.replace("A", " ").replace("Z", "").words().list().filter_map(word => word.to_float())
  [x1, y1, radius, _, _, long_way, clockwise, x2, y2] = numbers else panic("that isn't an arc")
  chord = (x2 - x1).hypot(y2 - y1)
  side = if long_way == clockwise { -1.0 } else { 1.0 }
  rise = side * max((radius / chord).powi(2) - 0.25, 0.0).sqrt()
  Position { x: (x1 + x2) / 2.0 - rise * (y2 - y1), y: (y1 + y2) / 2.0 + rise * (x2 - x1) }
}

// In squares. It's about a tenth of a pixel on a laptop.
const unnoticeable = 0.003

fn drift(path: Str, center: Point) -> F64 {
  position = drawn_center(path)
  (position.x - F64(center.x)).hypot(position.y - F64(center.y))
}

test "a disc with a thin bite is drawn in its place" {
  expect drift(drawn([(15, 11), (5, 14), (2, 15)], 15, 11, radius: 16), Point(15, 11))
    < unnoticeable
}

test "a disc that's cut in half at a slant is drawn in its place" {
  expect drift(drawn([(7, 12), (3, 6), (15, 8)], 5, 9), Point(5, 9)) < unnoticeable
}

test "any bitten disc's rim is drawn round its own center" {
  var rng = random.new(1), tried = 0
  while tried < 5000 {
    cover = Cover(any_shape(edit rng, most_pins: 5))
    near = cover.boundary[rng.below(cover.boundary.size)].from
    center = grid.point_at(near.x + rng.below(2), near.y + rng.below(2)) else continue
    made = Disc.under(cover, center, rng.between(8, 25)) catch _ { continue }
    if made.bite.is_empty() { continue }
    expect drift(of_disc(made), center) < unnoticeable
    tried += 1
  }
}

test "a disc's mark is on its rim, opposite the bite" {
  shape = covering([(8, 4), (12, 12), (4, 12)])
  position = mark_position(:disc(Disc.under(shape, Point(8, 4), 20)))
  expect position.text() == "8 2"
}

test "a disc whose bite reaches the rim at one dot is drawn with its whole rim" {
  expect drawn([(8, 8), (10, 8), (8, 9)], 8, 8, radius: 20)
    == "M10 8L8 9L8 8L9 8L10 8A2 2 0 0 0 6 8A2 2 0 0 0 10 8Z"
}

test "stripes that share their ends don't hide each other's marks" {
  stripes = [
    stripe_at(2, 8, 14, 8), stripe_at(14, 14, 2, 2), stripe_at(2, 8, 14, 2),
    stripe_at(2, 8, 14, 14),
  ]
  clues = stripes.map(placed => fit.cut(placed, covering(square)))
  expect mark_positions(clues).map(position => position.text()) == ["2 8", "14 14", "14 2", "3 8.5"]
}

test "the pen lifts only at a gap" {
  expect of_segments([line(0, 1, 1, 1), line(1, 1, 2, 1), line(5, 1, 6, 1)])
    == "M0 1L1 1L2 1M5 1L6 1"
}

test "only a closed band is drawn closed" {
  pins = points([(1, 2), (3, 4), (5, 0)])
  expect of_band(Band { pins }) == "M1 2L3 4L5 0"
  expect of_band(Band { pins, is_closed: true }) == "M1 2L3 4L5 0Z"
  expect of_band(Band {}) == ""
}
