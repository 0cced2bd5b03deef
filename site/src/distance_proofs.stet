// Proves that `Segment.comes_within` is true just when some spot of the segment is that near.
import ./grid { Point, Segment, Tenths, is_step }
import ./overlap_proofs { is_midway }
import ./spots { Spot, blend, product_sign, spot_at }

pub proof fn near_spot_is_noticed(step: Segment, tenths: Tenths, center: Point, spot: Spot) {
  require spot.is_on(step) and spot.is_within(tenths, center)
  claim step.comes_within(tenths, center)

  (x, y) = (spot.right_of(center), spot.below(center))
  if along(step, center) <= 0 {
    start_is_nearest(step, center, spot)
  } else if along(step, center) >= step.length_squared() {
    start_is_nearest(step.reversed(), center, spot)
  } else {
    side = step.side_of(center)
    square_on_is_nearest(step.dx(), step.dy(), x, y, side * spot.scale)
    nearer_is_within(
      side * side,
      step.length_squared(),
      x * x + y * y,
      spot.scale * spot.scale,
      tenths * tenths,
    )
  }
}

// How far along a step's line the point is, where the step's end is at its length squared.
spec fn along(step: Segment, point: Point) -> Int {
  step.dx() * (point.x - step.from.x) + step.dy() * (point.y - step.from.y)
}

// Each squared distance is a fraction.
proof fn nearer_is_within(near: Int, near_over: Int, far: Int, far_over: Int, limit: Int) {
  require near_over > 0 and far_over > 0
  require near * far_over <= far * near_over and 100 * far < limit * far_over
  claim 100 * near < limit * near_over
}

proof fn square_on_is_nearest(dx: Int, dy: Int, x: Int, y: Int, across: Int) {
  require across == dy * x - dx * y
  claim across * across <= (x * x + y * y) * (dx * dx + dy * dy)

  product_sign(dx * x + dy * y, dx * x + dy * y)
}

proof fn start_is_nearest(step: Segment, center: Point, spot: Spot) {
  require spot.is_on(step) and along(step, center) <= 0

  spec (x, y) = (spot.right_of(center), spot.below(center))
  claim Segment(step.from, center).length_squared() * spot.scale * spot.scale <= x * x + y * y

  (start_x, start_y) = (step.from.x - center.x, step.from.y - center.y)
  (gone_x, gone_y) = (spot.right_of(step.from), spot.below(step.from))

  // Going along the step leads away from the center.
  prove gone_x * step.dx() >= 0 and gone_y * step.dy() >= 0
  if step.from != step.to {
    same_way_leads_away(step.dx(), step.dy(), gone_x, gone_y, start_x, start_y)
  }

  prove gone_x * start_x + gone_y * start_y >= 0
  product_sign(spot.scale, gone_x * start_x + gone_y * start_y)
}

proof fn same_way_leads_away(dx: Int, dy: Int, x: Int, y: Int, away_x: Int, away_y: Int) {
  require (dx != 0 or dy != 0) and dx * y == dy * x and x * dx + y * dy >= 0
  require dx * away_x + dy * away_y >= 0
  claim x * away_x + y * away_y >= 0
}

// Two segments on the grid can't cross at a fraction as fine as this.
const hairs = 1_000_000

// A spot of the step that's a hair from its nearest to the center. No other step passes through it.
pub spec fn telltale_spot(step: Segment, center: Point) -> Spot {
  (part, whole, hair) = way_to_nearest(step, center)
  blend(spot_at(step.from), hairs * (whole - part) - hair, spot_at(step.to), hairs * part + hair)
}

// How far along the nearest spot is, as a part and a whole, and which way there's room to move.
spec fn way_to_nearest(step: Segment, center: Point) -> (Int, Int, Int) {
  if along(step, center) <= 0 { return (0, 1, 1) }
  if along(step, center) >= step.length_squared() { return (1, 1, -1) }
  (along(step, center), step.length_squared(), 1)
}

pub proof fn telltale_is_near(step: Segment, tenths: Tenths, center: Point) {
  require step.comes_within(tenths, center)
  claim telltale_spot(step, center).is_within(tenths, center)
  claim telltale_spot(step, center).is_on(step)

  spot = telltale_spot(step, center)
  (part, whole, hair) = way_to_nearest(step, center)
  spots.average_is_on(step, hairs * (whole - part) - hair, hairs * part + hair, spot)
  (x, y) = (spot.right_of(center), spot.below(center))
  (from, to) = (Segment(center, step.from), Segment(center, step.to))
  if along(step, center) <= 0 {
    hair_from_end_is_near(from.dx(), from.dy(), step.dx(), step.dy(), tenths * tenths, x, y)
  } else if along(step, center) >= step.length_squared() {
    hair_from_end_is_near(to.dx(), to.dy(), -step.dx(), -step.dy(), tenths * tenths, x, y)
  } else {
    hair_from_foot_is_near(
      step.side_of(center),
      step.dx(),
      step.dy(),
      tenths * tenths,
      x,
      y,
      spot.scale,
    )
  }
}

type Offset = Int where -grid.size <= it <= grid.size

proof fn hair_from_end_is_near(
  end_x: Offset,
  end_y: Offset,
  dx: Offset,
  dy: Offset,
  limit: Int,
  x: Int,
  y: Int,
) {
  require 100 * (end_x * end_x + end_y * end_y) < limit
  require x == hairs * end_x + dx and y == hairs * end_y + dy
  claim 100 * (x * x + y * y) < limit * hairs * hairs
}

proof fn hair_from_foot_is_near(
  side: Int,
  dx: Int,
  dy: Int,
  limit: Int,
  x: Int,
  y: Int,
  scale: Int,
) {
  require dx * dx + dy * dy > 0 and 100 * side * side < limit * (dx * dx + dy * dy)
  require x == hairs * side * dy + dx and y == dy - hairs * side * dx
  require scale == hairs * (dx * dx + dy * dy)
  claim 100 * (x * x + y * y) < limit * scale * scale

  length = dx * dx + dy * dy
  scaling_keeps_order(
    100 * (hairs * hairs * side * side + 1),
    hairs * hairs * limit * length,
    length,
  )
}

pub proof fn telltale_is_unshared(step: Segment, center: Point, other: Segment) {
  require is_step(step) and is_step(other)
  claim telltale_spot(step, center).is_on(other) == (other == step or other == step.reversed())

  spot = telltale_spot(step, center)
  (part, whole, hair) = way_to_nearest(step, center)
  overlap_proofs.average_is_midway(step, hairs * (whole - part) - hair, hairs * part + hair)
  spots.reversing_keeps_spots(step, spot)
  if spot.is_on(other) { overlap_proofs.cross_or_coincide(step, other, spot) }
}

pub proof fn reversing_keeps_distance(step: Segment, tenths: Tenths, center: Point) {
  claim step.reversed().comes_within(tenths, center) == step.comes_within(tenths, center)
}
