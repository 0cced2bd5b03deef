// Points and segments on the grid. Every test here is done in whole numbers, so none is ever a
// near miss. As on the screen, y grows downward.
part grid_proofs

pub const size = 16

pub type Coordinate = Int where 0 <= it <= size
pub data Point { x: Coordinate, y: Coordinate }
pub data Segment { from: Point, to: Point }

// A distance in tenths of a square. No two points are farther apart than this allows.
pub type Tenths = Int where 1 <= it <= 15 * size

pub fn Point.new(x: Coordinate, y: Coordinate) -> Point { Point { x, y } }

// Returns none for a point that's off the grid.
pub fn point_at(x: Int, y: Int) -> Point? { Point(try Coordinate.of(x), try Coordinate.of(y)) }

pub fn nearest_point(x: F64, y: F64) -> Point {
  Point(x.round().to_int_clamped(0, size), y.round().to_int_clamped(0, size))
}

// The border is the grid's outermost rows and columns.
pub fn Point.distance_to_border(self) -> Int { min(min(@x, size - @x), min(@y, size - @y)) }

pub fn Segment.new(from: Point, to: Point) -> Segment { Segment { from, to } }

pub fn Segment.dx(self) -> Int { @to.x - @from.x }
pub fn Segment.dy(self) -> Int { @to.y - @from.y }
pub fn Segment.length_squared(self) -> Int { @dx() * @dx() + @dy() * @dy() }
pub fn Segment.reversed(self) -> Segment { Segment(@to, @from) }

// This is positive for a point on the right of someone who walks along the segment, negative for
// one on their left, and zero for one on their line.
pub fn Segment.side_of(self, point: Point) -> Int {
  @dx() * (point.y - @from.y) - @dy() * (point.x - @from.x)
}

pub fn Segment.has(self, point: Point) -> Bool {
  @side_of(point) == 0
    and min(@from.x, @to.x) <= point.x <= max(@from.x, @to.x)
    and min(@from.y, @to.y) <= point.y <= max(@from.y, @to.y)
}

// Whether the other's ends are on opposite sides of this one's line.
pub fn Segment.separates(self, other: Segment) -> Bool {
  (start, end) = (@side_of(other.from), @side_of(other.to))
  start < 0 < end or end < 0 < start
}

// Whether the two pass through each other, at a point that isn't an end of either.
pub fn Segment.crosses(self, other: Segment) -> Bool { @separates(other) and other.separates(self) }

// Whether the two have any point in common.
pub fn Segment.meets(self, other: Segment) -> Bool {
  @crosses(other) or @has(other.from) or @has(other.to) or other.has(@from) or other.has(@to)
}

// Whether a segment goes from one grid point to another, and has no more on it.
pub spec fn is_step(segment: Segment) -> Bool {
  segment.from != segment.to and every point: Point {
    if segment.has(point) { point == segment.from or point == segment.to }
  }
}

// Whether these steps lead, one after another and in a straight line, from end to end of a segment.
pub spec fn are_steps_of(steps: [Segment], whole: Segment) -> Bool {
  (if steps.is_empty() { whole.from } else { steps[steps.size - 1].to }) == whole.to
    and every i, step in steps {
      step.from == (if i == 0 { whole.from } else { steps[i - 1].to })
        and is_step(step)
        and Segment(whole.from, step.to).has(step.from)
    }
}

// Cuts the segment at each grid point that it passes through. The pieces are called steps. Two
// steps that overlap at all are the same step, which is what lets clues be judged exactly.
pub fn Segment.steps(self) -> List<Segment> {
  claim are_steps_of(result, self)
  claim never panics except ["deep recursion"]
  claim terminates

  count = greatest_common_divisor(@dx().abs(), @dy().abs())
  prove every i in 0..count {
    is_step(Segment(@part_way(i, count), @part_way(i + 1, count)))
      and Segment(@from, @part_way(i + 1, count)).has(@part_way(i, count))
  } by {
    piece_is_step(self, i, count)
  }

  List.filled_by(count, i => Segment(@part_way(i, count), @part_way(i + 1, count)))
}

fn Segment.part_way(self, part: Int, whole: Int) -> Point {
  require 0 <= part <= whole and 0 < whole <= size
  claim if part == 0 { result == @from }
  claim if part == whole { result == @to }
  claim never panics

  Point(@from.x + @dx() * part / whole, @from.y + @dy() * part / whole)
}

fn greatest_common_divisor(a: Int, b: Int) -> Int {
  require a >= 0 and b >= 0
  claim result == factors_of(a, b).divisor
  decreases b

  if b == 0 { a } else { greatest_common_divisor(b, a % b) }
}

// The square of the distance to a point, as a numerator and a denominator.
fn Segment.distance_squared(self, point: Point) -> (Int, Int) {
  along = @dx() * (point.x - @from.x) + @dy() * (point.y - @from.y)
  if along <= 0 { return (Segment(@from, point).length_squared(), 1) }
  if along >= @length_squared() { return (Segment(@to, point).length_squared(), 1) }
  (@side_of(point) * @side_of(point), @length_squared())
}

// Whether any of the segment is nearer to the point than this many tenths of a square.
pub fn Segment.comes_within(self, tenths: Tenths, point: Point) -> Bool {
  (numerator, denominator) = @distance_squared(point)
  100 * numerator < tenths * tenths * denominator
}

pub fn Segment.distance_to(self, point: Point) -> F64 {
  (numerator, denominator) = @distance_squared(point)
  (F64(numerator) / F64(denominator)).sqrt()
}

pub fn Point.is_within(self, tenths: Int, other: Point) -> Bool {
  100 * Segment(self, other).length_squared() < tenths * tenths
}

// Whether the angle at a corner is between 30 and 150 degrees, so that it's easy to see.
pub fn is_clear_turn(from: Point, corner: Point, to: Point) -> Bool {
  (inward, outward) = (Segment(from, corner), Segment(corner, to))
  4 * inward.side_of(to).pow(2) >= inward.length_squared() * outward.length_squared()
}
