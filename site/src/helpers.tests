// Shapes and clues that the tests share.
import random { Rng }
import ./cover { Cover }
import ./grid { Coordinate, Point, Segment }
import ./outline { Band, Outline }
import ./placement { Placement, Radius }

pub const square: List<(Int, Int)> = [(4, 4), (12, 4), (12, 12), (4, 12)]
pub const house: List<(Int, Int)> = [(8, 2), (13, 7), (13, 14), (3, 14), (3, 7)]

pub fn points(pairs: [(Int, Int)]) -> List<Point> { pairs.map(((x, y)) => Point(x, y)) }

pub fn line(x1: Coordinate, y1: Coordinate, x2: Coordinate, y2: Coordinate) -> Segment {
  Segment(Point(x1, y1), Point(x2, y2))
}

pub fn closed(pairs: [(Int, Int)]) -> Outline {
  Outline.around(points(pairs)) else panic("the test's outline is tangled")
}

pub fn unclosed(pairs: [(Int, Int)]) -> Outline {
  Outline.of(Band { pins: points(pairs) }) else panic("the test's outline is tangled")
}

pub fn covering(pairs: [(Int, Int)]) -> Cover { Cover(closed(pairs)) }

pub fn disc_at(x: Coordinate, y: Coordinate, radius: Radius = 15) -> Placement {
  :disc(Point(x, y), radius)
}

pub fn decoy_at(x: Coordinate, y: Coordinate, facing: Segment, radius: Radius = 15) -> Placement {
  :decoy(Point(x, y), radius, facing)
}

pub fn stripe_at(x1: Coordinate, y1: Coordinate, x2: Coordinate, y2: Coordinate) -> Placement {
  :stripe(line(x1, y1, x2, y2))
}

// The fewest clues that show every edge of the square, and the id of the plate that they make.
pub fn two_discs() -> List<Placement> { [disc_at(4, 4), disc_at(12, 12)] }

pub const two_disc_id = "laid-ZWVtZW1tZW16CmVlcCBtbXAKCgo"

// There are 6 of these, and each fits the square and keeps clear of the others.
pub fn decoys_above_square() -> List<Placement> {
  List.filled_by(6, index => decoy_at(3 + 2 * index, 1, line(4, 12, 12, 12), radius: 8))
}

// There are 32 of these, and each fits the square and has its own line.
pub fn stripes_across_square() -> List<Placement> {
  var stripes = List<Placement>()
  for at in 5..=11 {
    stripes.extend([stripe_at(3, at, 13, at), stripe_at(at, 3, at, 13)])
  }

  for shift in -4..=4 {
    (left, top) = (3 + max(shift, 0), 3 + max(-shift, 0))
    stripes.extend([
      stripe_at(left, top, 16 - top, 16 - left),
      stripe_at(16 - left, top, top, 16 - left),
    ])
  }

  stripes
}

// With a spacing of 2, it's in an even row and column.
pub fn any_dot(edit rng: Rng, spacing: Int = 1) -> Point {
  Point(spacing * rng.between(0, 16 / spacing), spacing * rng.between(0, 16 / spacing))
}

// A closed shape, anywhere on the grid. A fingerprint in challenge.tests depends on just which
// shapes this gives.
pub fn any_shape(edit rng: Rng, most_pins: Int = 8, spacing: Int = 1) -> Outline {
  loop {
    pins = List.filled_by(rng.between(3, most_pins), _ => any_dot(edit rng, spacing: spacing))
    return Outline.around(pins) else continue
  }
}

// The models measure with this, since it shares nothing with the page.
pub fn distance(a: Point, b: Point) -> F64 { F64(a.x - b.x).hypot(F64(a.y - b.y)) }
