import ./grid { Coordinate, Point }
import ./outline { Outline }

pub fn points(pairs: [(Int, Int)]) -> List<Point> { pairs.map(((x, y)) => Point(x, y)) }

pub fn closed(pairs: [(Int, Int)]) -> Outline {
  Outline.around(points(pairs)) else panic("the test's outline is tangled")
}
