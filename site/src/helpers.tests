import ./cover { Cover }
import ./grid { Coordinate, Point, Segment }
import ./outline { Outline }
import ./placement { Placement, Radius }

pub const square: List<(Int, Int)> = [(4, 4), (12, 4), (12, 12), (4, 12)]

pub fn points(pairs: [(Int, Int)]) -> List<Point> { pairs.map(((x, y)) => Point(x, y)) }

pub fn line(x1: Coordinate, y1: Coordinate, x2: Coordinate, y2: Coordinate) -> Segment {
  Segment(Point(x1, y1), Point(x2, y2))
}

pub fn closed(pairs: [(Int, Int)]) -> Outline {
  Outline.around(points(pairs)) else panic("the test's outline is tangled")
}

pub fn covering(pairs: [(Int, Int)]) -> Cover { Cover(closed(pairs)) }

pub fn disc_at(x: Coordinate, y: Coordinate, radius: Radius = 15) -> Placement {
  :disc(Point(x, y), radius)
}

pub fn decoy_at(x: Coordinate, y: Coordinate, facing: Segment, radius: Radius = 15) -> Placement {
  :decoy(Point(x, y), radius, facing)
}

pub fn stripe_at(x1: Coordinate, y1: Coordinate, x2: Coordinate, y2: Coordinate) -> Placement {
  :stripe(line(x1, y1, x2, y2))
}

// There are 32 of these, and each fits the square and has its own line.
pub fn stripes_across_square() -> List<Placement> {
  var stripes = List<Placement>()
  for at in 5..=11 {
    stripes.extend([stripe_at(3, at, 13, at), stripe_at(at, 3, at, 13)])
  }

  for shift in -4..=4 {
    (left, top) = (3 + max(shift, 0), 3 + max(-shift, 0))
    stripes.extend([
      stripe_at(left, top, 16 - top, 16 - left),
      stripe_at(16 - left, top, top, 16 - left),
    ])
  }

  stripes
}
