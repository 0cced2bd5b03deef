// Proves that two steps which share a spot between dots either cross there, or are the same step.
import ./grid { Point, Segment, is_step }
import ./spots { Spot, blend, product_sign, spot_at }

// Whether a spot is on a segment, but at neither end.
pub spec fn is_midway(spot: Spot, segment: Segment) -> Bool {
  spot.is_on(segment) and not spot.is_at(segment.from) and not spot.is_at(segment.to)
}

pub proof fn no_dot_is_midway(spot: Spot, step: Segment) {
  require is_step(step) and spot.is_on(step)
  claim is_midway(spot, step) == not spot.is_a_dot()

  prove every point: Point {
    if spot.is_at(point) { step.has(point) }
  }
}

pub proof fn cross_or_coincide(a: Segment, b: Segment, spot: Spot) {
  require is_step(a) and is_step(b) and is_midway(spot, a) and spot.is_on(b)
  claim b.crosses(a) or b == a or b.reversed() == a

  no_dot_is_midway(spot, a)
  ends_straddle(a, b, spot)
  ends_straddle(b, a, spot)
  if not b.crosses(a) { in_line_is_same(a, b, spot) }
}

// The weights that make a spot an average of a segment's ends.
spec fn weights_of(spot: Spot, segment: Segment) -> (Int, Int) {
  require spot.is_on(segment) and segment.from != segment.to
  claim result.0 >= 0 and result.1 >= 0 and result.0 + result.1 > 0
  claim result.0 * spot.right_of(segment.from) + result.1 * spot.right_of(segment.to) == 0
  claim result.0 * spot.below(segment.from) + result.1 * spot.below(segment.to) == 0

  (from, to) = (segment.from, segment.to)
  if from.x != to.x { return (spot.right_of(to).abs(), spot.right_of(from).abs()) }
  (spot.below(to).abs(), spot.below(from).abs())
}

proof fn ends_straddle(a: Segment, b: Segment, spot: Spot) {
  require spot.side(a) == 0 and is_midway(spot, b)
  claim a.separates(b) or (a.side_of(b.from) == 0 and a.side_of(b.to) == 0)

  (from_weight, to_weight) = weights_of(spot, b)
  prove from_weight > 0 and to_weight > 0

  // The spot's side is a weighted average of the ends' sides.
  prove spot.scale * (from_weight * a.side_of(b.from) + to_weight * a.side_of(b.to)) == 0

  product_sign(spot.scale, from_weight * a.side_of(b.from) + to_weight * a.side_of(b.to))
  product_sign(from_weight, a.side_of(b.from))
  product_sign(to_weight, a.side_of(b.to))
}

// If they weren't the same, one would have an end of the other between its own.
proof fn in_line_is_same(a: Segment, b: Segment, spot: Spot) {
  require is_step(a) and is_step(b) and is_midway(spot, a) and is_midway(spot, b)
  require a.side_of(b.from) == 0 and a.side_of(b.to) == 0
  require b.side_of(a.from) == 0 and b.side_of(a.to) == 0
  claim b == a or b.reversed() == a

  is_an_end_or_beyond(a, b.from)
  is_an_end_or_beyond(a, b.to)
  ranges_overlap(a, b, spot)
}

proof fn is_an_end_or_beyond(step: Segment, point: Point) {
  require is_step(step) and step.side_of(point) == 0

  spec (from, to) = (step.from, step.to)
  claim if from.x != to.x and min(from.x, to.x) <= point.x <= max(from.x, to.x) {
    point == from or point == to
  }

  claim if from.y != to.y and min(from.y, to.y) <= point.y <= max(from.y, to.y) {
    point == from or point == to
  }
}

proof fn ranges_overlap(a: Segment, b: Segment, spot: Spot) {
  require is_midway(spot, a)
    and is_midway(spot, b)
    and a.side_of(b.from) == 0
    and a.side_of(b.to) == 0
  claim (a.from.x == a.to.x) == (b.from.x == b.to.x)
  claim if a.from.x != a.to.x {
    min(a.from.x, a.to.x) < max(b.from.x, b.to.x) and min(b.from.x, b.to.x) < max(a.from.x, a.to.x)
  }

  claim if a.from.y != a.to.y {
    min(a.from.y, a.to.y) < max(b.from.y, b.to.y) and min(b.from.y, b.to.y) < max(a.from.y, a.to.y)
  }

  midway_is_strict(spot, a)
}

pub proof fn midway_is_strict(spot: Spot, segment: Segment) {
  require is_midway(spot, segment)

  spec (from, to) = (segment.from, segment.to)
  claim from.x == to.x or (spot.right_of(from) != 0 and spot.right_of(to) != 0)
  claim from.y == to.y or (spot.below(from) != 0 and spot.below(to) != 0)

  (dx, dy) = (to.x - from.x, to.y - from.y)
  product_sign(dx, spot.below(to))
  product_sign(dy, spot.right_of(to))
}

pub proof fn average_is_midway(piece: Segment, from_weight: Int, to_weight: Int) {
  require piece.from != piece.to and from_weight > 0 and to_weight > 0
  claim is_midway(blend(spot_at(piece.from), from_weight, spot_at(piece.to), to_weight), piece)
}
