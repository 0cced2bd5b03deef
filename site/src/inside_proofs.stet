// Clues are judged by asking whether a few of their spots are inside the outline. This proves that
// those speak for the rest, since nobody can get in or out of an outline without meeting its edge.
import ./boundary_proofs { adds_up, is_boundary }
import ./grid { Point, Segment }
import ./outline { Outline }
import ./spots { Spot, blend, legs_of, product_sign, straddle_zero }

pub spec data Weights { p: Int, q: Int } where p >= 0 and q >= 0 and p + q > 0

// Whether the straight way from p to q stays off a segment.
pub spec fn way_misses(p: Spot, q: Spot, segment: Segment) -> Bool {
  every weights: Weights { not blend(p, weights.p, q, weights.q).is_on(segment) }
}

// Which side of the way from p to q a point is on.
spec fn side_of_way(p: Spot, q: Spot, point: Point) -> Int {
  p.right_of(point) * q.below(point) - p.below(point) * q.right_of(point)
}

// Whether a point is in the strip between the rays from p and q, to the right of the way.
spec fn is_in_strip(p: Spot, q: Spot, point: Point) -> Bool {
  (p.below(point) < 0 <= q.below(point) and side_of_way(p, q, point) < 0)
    or (q.below(point) < 0 <= p.below(point) and side_of_way(p, q, point) > 0)
}

spec fn has_one_end_in_strip(p: Spot, q: Spot, segment: Segment) -> Bool {
  is_in_strip(p, q, segment.from) != is_in_strip(p, q, segment.to)
}

// The strip's walls are the two rays and the way. So if the rays that a segment crosses don't
// account for where it ends, then it has crossed the way.
pub spec fn way_crosses(p: Spot, q: Spot, segment: Segment) -> Bool {
  (p.ray_crosses(segment) != q.ray_crosses(segment)) != has_one_end_in_strip(p, q, segment)
}

pub proof fn reversing_keeps_crossing(p: Spot, q: Spot, segment: Segment) {
  claim way_crosses(p, q, segment.reversed()) == way_crosses(p, q, segment)
}

pub proof fn crossings_decide(boundary: [Segment], outline: Outline, p: Spot, q: Spot) {
  require outline.band.is_closed and is_boundary(boundary, legs_of(outline))
  claim (p.is_inside(boundary) == q.is_inside(boundary))
    == (boundary.count(step => way_crosses(p, q, step)) % 2 == 0)

  // A closed outline leaves the strip as often as it goes in.
  legs = legs_of(outline)
  strip_is_entered_and_left(outline, legs.size, p, q)
  boundary_proofs.boundary_keeps_parity(boundary, legs, leg => has_one_end_in_strip(p, q, leg))

  parities_add(
    boundary,
    step => way_crosses(p, q, step),
    step => p.ray_crosses(step),
    step => q.ray_crosses(step),
    step => has_one_end_in_strip(p, q, step),
  )
}

proof fn strip_is_entered_and_left(outline: Outline, count: Int, p: Spot, q: Spot) {
  require 0 < count <= outline.band.leg_count()
  claim (legs_of(outline)[..count].count(leg => has_one_end_in_strip(p, q, leg)) % 2 == 1)
    == (is_in_strip(p, q, outline.band.pins[0])
      != is_in_strip(p, q, legs_of(outline)[count - 1].to))

  if count > 1 { strip_is_entered_and_left(outline, count - 1, p, q) }
}

proof fn parities_add(
  steps: [Segment],
  total: fn(Segment) -> Bool,
  a: fn(Segment) -> Bool,
  b: fn(Segment) -> Bool,
  c: fn(Segment) -> Bool,
) {
  require every step in steps { total(step) == ((a(step) != b(step)) != c(step)) }
  claim steps.count(total) % 2 == (steps.count(a) + steps.count(b) + steps.count(c)) % 2

  if not steps.is_empty() { parities_add(steps[..steps.size - 1], total, a, b, c) }
}

pub proof fn missing_is_not_crossing(p: Spot, q: Spot, segment: Segment) {
  require way_misses(p, q, segment)
  claim not way_crosses(p, q, segment)

  (from, to) = (segment.from, segment.to)
  (p_side, q_side) = (p.side(segment), q.side(segment))
  (from_side, to_side) = (side_of_way(p, q, from), side_of_way(p, q, to))

  // If each had its ends on opposite sides of the other, they'd meet.
  if straddle_zero(p_side, q_side)
      and straddle_zero(from_side, to_side)
      and (p_side != 0 or q_side != 0) {
    weights = Weights { p: q_side.abs(), q: p_side.abs() }
    straddling_is_meeting(p, q, segment)
    prove blend(p, weights.p, q, weights.q).is_on(segment)
  }

  signs_agree(
    p_side,
    q_side,
    from_side,
    to_side,
    p.below(from),
    p.below(to),
    q.below(from),
    q.below(to),
    p.scale,
    q.scale,
    to.y - from.y,
  )
}

proof fn straddling_is_meeting(p: Spot, q: Spot, segment: Segment) {
  require straddle_zero(p.side(segment), q.side(segment))
    and (p.side(segment) != 0 or q.side(segment) != 0)
  require straddle_zero(side_of_way(p, q, segment.from), side_of_way(p, q, segment.to))
  claim blend(p, q.side(segment).abs(), q, p.side(segment).abs()).is_on(segment)

  (p_side, q_side) = (p.side(segment), q.side(segment))
  (from_side, to_side) = (side_of_way(p, q, segment.from), side_of_way(p, q, segment.to))
  meeting = blend(p, q_side.abs(), q, p_side.abs())
  if p_side > q_side {
    spots.average_is_on(segment, to_side, -from_side, meeting)
  } else {
    spots.average_is_on(segment, -to_side, from_side, meeting)
  }
}

// The rest of that proof needs only these numbers' signs. `p_from` is how far p is below `from`.
proof fn signs_agree(
  p_side: Int,
  q_side: Int,
  from_side: Int,
  to_side: Int,
  p_from: Int,
  p_to: Int,
  q_from: Int,
  q_to: Int,
  p_scale: Int,
  q_scale: Int,
  dy: Int,
) {
  require p_scale > 0
    and q_scale > 0
    and p_from - p_to == p_scale * dy
    and q_from - q_to == q_scale * dy
  require from_side * dy == q_side * p_from - p_side * q_from
  require to_side * dy == q_side * p_to - p_side * q_to
  require to_side - from_side == p_side * q_scale - q_side * p_scale
  require if straddle_zero(p_side, q_side) and straddle_zero(from_side, to_side) {
    p_side == 0 and q_side == 0
  }

  spec p_crosses = (p_to < 0 <= p_from and p_side > 0) or (p_from < 0 <= p_to and p_side < 0)
  spec q_crosses = (q_to < 0 <= q_from and q_side > 0) or (q_from < 0 <= q_to and q_side < 0)
  spec from_is_in =
    (p_from < 0 <= q_from and from_side < 0) or (q_from < 0 <= p_from and from_side > 0)
  spec to_is_in = (p_to < 0 <= q_to and to_side < 0) or (q_to < 0 <= p_to and to_side > 0)
  claim (p_crosses != q_crosses) == (from_is_in != to_is_in)
}

pub proof fn boundary_keeps_inside(boundary: [Segment], legs: [Segment], spot: Spot) {
  require is_boundary(boundary, legs)
  claim spot.is_inside(boundary) == spot.is_inside(legs)

  prove every whole: Segment {
    every cut: Point {
      if whole.has(cut) {
        spot.ray_crosses(whole)
          == (spot.ray_crosses(Segment(whole.from, cut))
            != spot.ray_crosses(Segment(cut, whole.to)))
      }
    }
  } by {
    cutting_keeps_crossing(whole, cut, spot)
  }

  boundary_proofs.boundary_keeps_parity(boundary, legs, leg => spot.ray_crosses(leg))
}

proof fn cutting_keeps_crossing(whole: Segment, cut: Point, spot: Spot) {
  require whole.has(cut)
  claim spot.ray_crosses(whole)
    == (spot.ray_crosses(Segment(whole.from, cut)) != spot.ray_crosses(Segment(cut, whole.to)))

  spots.cutting_keeps_sides(whole, cut, spot)
}
