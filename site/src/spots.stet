// The paper as the proofs see it, with spots between the dots too. The page never works with these,
// and none of this is compiled into it.
import ./grid { Point, Segment }
import ./outline { Outline }

// The spot (x / scale, y / scale).
pub spec data Spot { x: Int, y: Int, scale: Int } where scale > 0

pub spec fn spot_at(point: Point) -> Spot { Spot { x: point.x, y: point.y, scale: 1 } }

// A weighted average of two spots. These are all the spots on the way from one to the other.
pub spec fn blend(p: Spot, p_weight: Int, q: Spot, q_weight: Int) -> Spot {
  require p_weight >= 0 and q_weight >= 0 and p_weight + q_weight > 0

  Spot {
    x: p_weight * p.x + q_weight * q.x,
    y: p_weight * p.y + q_weight * q.y,
    scale: p_weight * p.scale + q_weight * q.scale,
  }
}

pub spec fn middle_of(segment: Segment) -> Spot {
  blend(spot_at(segment.from), 1, spot_at(segment.to), 1)
}

// These three are multiplied by the spot's scale, which doesn't change their signs.
pub spec fn Spot.right_of(self, point: Point) -> Int { @x - @scale * point.x }
pub spec fn Spot.below(self, point: Point) -> Int { @y - @scale * point.y }

pub spec fn Spot.side(self, line: Segment) -> Int {
  (line.to.x - line.from.x) * @below(line.from) - (line.to.y - line.from.y) * @right_of(line.from)
}

pub spec fn Spot.is_at(self, point: Point) -> Bool { @right_of(point) == 0 and @below(point) == 0 }

pub spec fn Spot.is_within(self, tenths: Int, center: Point) -> Bool {
  (x, y) = (@right_of(center), @below(center))
  100 * (x * x + y * y) < tenths * tenths * @scale * @scale
}

pub spec fn Spot.is_a_dot(self) -> Bool {
  any point: Point { @is_at(point) }
}

pub spec fn straddle_zero(a: Int, b: Int) -> Bool { a <= 0 <= b or b <= 0 <= a }

pub spec fn Spot.is_on(self, segment: Segment) -> Bool {
  @side(segment) == 0
    and straddle_zero(@right_of(segment.from), @right_of(segment.to))
    and straddle_zero(@below(segment.from), @below(segment.to))
}

pub spec fn Spot.is_on_any(self, segments: [Segment]) -> Bool {
  any segment in segments { @is_on(segment) }
}

// Whether a ray that goes right from the spot crosses a segment. The segment's upper end counts and
// its lower end doesn't, so a ray through a pin is treated as if it passed just below it.
pub spec fn Spot.ray_crosses(self, segment: Segment) -> Bool {
  (@below(segment.to) < 0 <= @below(segment.from) and @side(segment) > 0)
    or (@below(segment.from) < 0 <= @below(segment.to) and @side(segment) < 0)
}

// The even-odd rule.
pub spec fn Spot.is_inside(self, legs: [Segment]) -> Bool {
  legs.count(leg => @ray_crosses(leg)) % 2 == 1
}

pub type Place = outside | on_edge | inside

// Where a spot lies, for a closed outline.
pub spec fn Spot.place(self, outline: Outline) -> Place {
  if @is_on_any(legs_of(outline)) { return :on_edge }
  if @is_inside(legs_of(outline)) { :inside } else { :outside }
}

pub spec fn legs_of(outline: Outline) -> [Segment] {
  claim result.size == outline.band.leg_count()
  claim every i, leg in result { leg == outline.band.leg(i) }

  range_list(0, outline.band.leg_count()).map(index => outline.band.leg(index))
}

// How far along a segment one of its points is, as a part and a whole.
pub spec fn way_to(a: Segment, point: Point) -> (Int, Int) {
  require a.has(point)
  claim 0 <= result.0 <= result.1 and result.1 > 0
  claim (result.1 - result.0) * a.from.x + result.0 * a.to.x == result.1 * point.x
  claim (result.1 - result.0) * a.from.y + result.0 * a.to.y == result.1 * point.y

  if a.dx() != 0 { return ((point.x - a.from.x).abs(), a.dx().abs()) }
  ((point.y - a.from.y).abs(), max(a.dy().abs(), 1))
}

pub spec fn same_sign(a: Int, b: Int) -> Bool { (a < 0) == (b < 0) and (a > 0) == (b > 0) }

pub proof fn scaling_keeps_sign(a: Int, a_times: Int, b: Int, b_times: Int) {
  require a_times > 0 and b_times > 0 and a * a_times == b * b_times
  claim same_sign(a, b)
}

pub proof fn product_sign(a: Int, b: Int) {
  claim (a * b > 0) == ((a > 0 and b > 0) or (a < 0 and b < 0))
  claim (a * b < 0) == (a < 0 < b or b < 0 < a)
}

pub proof fn both_parallel(dx: Int, dy: Int, ax: Int, ay: Int, bx: Int, by: Int) {
  require (dx != 0 or dy != 0) and dx * ay == dy * ax and dx * by == dy * bx
  claim ax * by == ay * bx
}

// On a segment's line, either coordinate that varies says whether a spot is on the segment.
pub proof fn one_coordinate_is_enough(segment: Segment, spot: Spot) {
  spec (from, to) = (segment.from, segment.to)
  claim if spot.side(segment) == 0 and from.x != to.x {
    spot.is_on(segment) == straddle_zero(spot.right_of(from), spot.right_of(to))
  }

  claim if spot.side(segment) == 0 and from.y != to.y {
    spot.is_on(segment) == straddle_zero(spot.below(from), spot.below(to))
  }

  (dx, dy) = (to.x - from.x, to.y - from.y)
  product_sign(dx, spot.below(from))
  product_sign(dy, spot.right_of(to))
}

// A spot is on the same side of each part of a segment as it is of the whole.
pub proof fn cutting_keeps_sides(whole: Segment, cut: Point, spot: Spot) {
  require whole.has(cut)
  claim cut == whole.from or same_sign(spot.side(Segment(whole.from, cut)), spot.side(whole))
  claim cut == whole.to or same_sign(spot.side(Segment(cut, whole.to)), spot.side(whole))

  (s, n) = way_to(whole, cut)
  if s > 0 {
    scaling_keeps_sign(spot.side(Segment(whole.from, cut)), n, spot.side(whole), s)
  }

  if s < n {
    scaling_keeps_sign(spot.side(Segment(cut, whole.to)), n, spot.side(whole), n - s)
  }
}

// Cutting a segment in two at one of its points neither adds a spot nor loses one.
pub proof fn cutting_keeps_spots(whole: Segment, cut: Point, spot: Spot) {
  require whole.has(cut)
  claim spot.is_on(whole)
    == (spot.is_on(Segment(whole.from, cut)) or spot.is_on(Segment(cut, whole.to)))

  cutting_keeps_sides(whole, cut, spot)
  one_coordinate_is_enough(whole, spot)
  one_coordinate_is_enough(Segment(whole.from, cut), spot)
  one_coordinate_is_enough(Segment(cut, whole.to), spot)
}

pub proof fn average_is_on(segment: Segment, from_weight: Int, to_weight: Int, spot: Spot) {
  require straddle_zero(from_weight, -to_weight) and spot.scale == from_weight + to_weight
  require spot.x == from_weight * segment.from.x + to_weight * segment.to.x
  require spot.y == from_weight * segment.from.y + to_weight * segment.to.y
  claim spot.is_on(segment)
}

pub proof fn reversing_keeps_spots(segment: Segment, spot: Spot) {
  claim spot.is_on(segment.reversed()) == spot.is_on(segment)
}
