import ./cover { Cover }
import ./grid { Coordinate, Point, Segment }
import ./outline { Outline }

pub fn points(pairs: [(Int, Int)]) -> List<Point> { pairs.map(((x, y)) => Point(x, y)) }

pub fn line(x1: Coordinate, y1: Coordinate, x2: Coordinate, y2: Coordinate) -> Segment {
  Segment(Point(x1, y1), Point(x2, y2))
}

pub fn closed(pairs: [(Int, Int)]) -> Outline {
  Outline.around(points(pairs)) else panic("the test's outline is tangled")
}

pub fn covering(pairs: [(Int, Int)]) -> Cover { Cover(closed(pairs)) }
