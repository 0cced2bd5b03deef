import random
import ./helpers { any_dot, any_shape, covering, decoy_at, disc_at, line, square, stripe_at }

fn misfit_of(placed: Placement, others: [Placement] = []) -> Misfit? {
  _ = cut_among(placed, covering(square), others) catch reason { return reason }
  none
}

test "a disc has ink left and one bite at most, and overhangs the grid by 0.6 at most" {
  expect misfit_of(disc_at(8, 8)) == :no_ink
  expect misfit_of(disc_at(10, 10, radius: 22)) == :bitten_twice
  (x, y) = each((1, 8), (15, 8), (8, 1), (8, 15))
  expect misfit_of(disc_at(x, y, radius: 16)) is none
  expect misfit_of(disc_at(x, y, radius: 17)) == :overhang
  expect misfit_of(decoy_at(x, y, line(4, 4, 12, 12), radius: 17)) == :overhang
}

test "a disc keeps 0.3 from another, even one that doesn't fit" {
  expect misfit_of(disc_at(4, 4, radius: 22), others: [disc_at(8, 4)]) is none
  expect misfit_of(disc_at(4, 4, radius: 23), others: [disc_at(8, 4)]) == :near_disc
  expect misfit_of(disc_at(8, 4), others: [disc_at(8, 7)]) == :near_disc
  expect misfit_of(disc_at(12, 4), others: [decoy_at(14, 2, line(4, 4, 12, 12))]) == :near_disc
}

test "a disc and a stripe's gap keep 0.3 apart, whichever comes first" {
  across = stripe_at(2, 10, 14, 10)
  expect misfit_of(disc_at(8, 12, radius: 17), others: [across]) is none
  expect misfit_of(across, others: [disc_at(8, 12, radius: 17)]) is none
  expect misfit_of(disc_at(8, 12, radius: 18), others: [across]) == :near_stripe
  expect misfit_of(across, others: [disc_at(8, 12, radius: 18)]) == :near_disc
}

test "stripes may slope and cross, and each that doesn't fit has its reason" {
  others = [stripe_at(2, 5, 14, 11), stripe_at(6, 2, 6, 14)]
  expect misfit_of(others[0], others: others[1..]) is none
  expect misfit_of(others[1], others: others[..1]) is none
  expect misfit_of(stripe_at(2, 5, 14, 9), others: others) == :between_dots
  expect misfit_of(stripe_at(2, 4, 14, 4), others: others) == :along_edge
  expect misfit_of(stripe_at(2, 8, 8, 8), others: others) == :bare_end
  expect misfit_of(stripe_at(1, 1, 15, 1), others: others) == :no_gap
  expect misfit_of(stripe_at(1, 1, 1, 1), others: others) == :no_gap
  expect misfit_of(stripe_at(6, 1, 6, 15), others: others) == :line_in_use
}

test "a decoy stays 0.3 outside the shape" {
  facing = line(4, 4, 4, 12)
  expect misfit_of(decoy_at(2, 8, facing, radius: 17)) is none
  expect misfit_of(decoy_at(2, 8, facing, radius: 18)) == :near_shape
  expect misfit_of(decoy_at(8, 8, facing)) == :near_shape
}

test "a decoy has one bite, of at least 10 degrees" {
  expect misfit_of(decoy_at(2, 2, line(12, 9, 11, 11))) is none  // 10.008
  expect misfit_of(decoy_at(14, 2, line(4, 4, 4, 5))) == :narrow_bite
  expect misfit_of(decoy_at(14, 2, line(4, 4, 4, 4))) == :narrow_bite
  expect misfit_of(decoy_at(14, 2, each(line(14, 0, 14, 9), line(14, 2, 4, 4)))) == :no_triangle
  expect misfit_of(decoy_at(14, 2, line(13, 2, 14, 3))) == :holed
  expect misfit_of(decoy_at(14, 2, line(13, 0, 13, 9))) == :bitten_twice
}

test "a plate has at most 5 decoys" {
  decoys = helpers.decoys_above_square()
  expect misfit_of(decoys[5], others: decoys[..4] + [disc_at(4, 12)]) is none
  expect misfit_of(decoys[5], others: decoys[..5]) == :too_many_decoys
  expect misfit_of(disc_at(4, 12), others: decoys[..5]) is none
}

test "a plate has at most 30 stripes" {
  stripes = helpers.stripes_across_square()
  expect misfit_of(stripes[30], others: stripes[..29]) is none
  expect misfit_of(stripes[30], others: stripes[..30]) == :too_many_stripes
}

// The rest is a slow model of README.md's rule 7, for a clue that's alone. It measures many samples
// in floating point, and knows nothing of steps or covers.
type Sample = (F64, F64)

fn sample(point: Point) -> Sample { (F64(point.x), F64(point.y)) }

fn apart(a: Sample, b: Sample) -> F64 { (a.0 - b.0).hypot(a.1 - b.1) }

fn along(course: Segment, share: F64) -> Sample {
  (F64(course.from.x) + share * F64(course.dx()), F64(course.from.y) + share * F64(course.dy()))
}

fn turn(at: Sample, edge: Segment) -> F64 {
  (ax, ay) = (F64(edge.from.x) - at.0, F64(edge.from.y) - at.1)
  (bx, by) = (F64(edge.to.x) - at.0, F64(edge.to.y) - at.1)
  (ax * by - ay * bx).atan2(ax * bx + ay * by).to_degrees()
}

fn is_inside(at: Sample, edges: [Segment]) -> Bool {
  edges.sum(edge => turn(at, edge)).abs() > 180.0
}

// For samples all the way round a shape, whether each is within a circle.
fn walk(edges: [Segment], center: Point, tenths: Int) -> List<Bool> {
  edges.flat_map(
    edge => List.filled_by(
      2000,
      i => apart(along(edge, F64(i) / 2000.0), sample(center)) < F64(tenths) / 10.0 - 1e-9,
    )
  )
}

fn model_disc_fits(center: Point, radius: Int, edges: [Segment]) -> Bool {
  if [center.x, center.y].any(at => (10 * at - 80).abs() + radius > 86) { return false }
  within = walk(edges, center, radius)
  if not within.has(true) { return not is_inside(sample(center), edges) }
  var bites = 0
  for i, is_within in within {
    if is_within and not within[(i + 1) % within.size] { bites += 1 }
  }

  bites == 1
}

fn model_stripe_fits(course: Segment, edges: [Segment]) -> Bool {
  if course.from == course.to { return false }
  var shares: List<F64> = [0.0, 1.0]
  for edge in edges {
    (start, end) = (F64(edge.side_of(course.from)), F64(edge.side_of(course.to)))
    tries: List<F64> = if start == end {
      List.filled_by(97, i => (F64(i) + 0.3) / 97.0)
    } else {
      [start / (start - end)]
    }

    for share in tries.filter(it => 0.0 <= it <= 1.0) {
      (at, a, b) = (along(course, share), sample(edge.from), sample(edge.to))
      if apart(a, at) + apart(at, b) > apart(a, b) + 1e-9 { continue }
      if apart(at, (at.0.round(), at.1.round())) > 1e-9 { return false }
      if not shares.has(share) { shares.push(share) }
    }
  }

  shares.sort()
  gaps = List.filled_by(
    shares.size - 1,
    i => is_inside(along(course, (shares[i] + shares[i + 1]) / 2.0), edges),
  )
  gaps.has(true) and gaps.first() == false and gaps.last() == false
}

fn model_fits(placed: Placement, edges: [Segment]) -> Bool {
  match placed {
    :disc(center, radius) => model_disc_fits(center, radius, edges)
    :stripe(course) => model_stripe_fits(course, edges)
    :decoy(center, radius, facing) => 10.0 <= turn(sample(center), facing).abs() < 179.99
      and not is_inside(sample(center), edges)
      and not walk(edges, center, radius + 3).has(true)
      and model_disc_fits(center, radius, [
        Segment(center, facing.from),
        facing,
        Segment(facing.to, center),
      ])
  }
}

test "a clue fits just when the model says that it does" {
  set_time_limit(120s)
  kind = each("disc", "decoy", "stripe")
  var rng = random.new(1), fitting = 0, others = 0
  while fitting < 300 or others < 300 {
    // More stripes break cleanly if everything is on even dots.
    spacing = rng.between(1, 2)
    shape = any_shape(edit rng, most_pins: 6, spacing: spacing)
    (center, radius) = (any_dot(edit rng), rng.between(8, 25))
    pair = Segment(any_dot(edit rng, spacing: spacing), any_dot(edit rng, spacing: spacing))
    placed: Placement = match kind {
      "disc" => :disc(center, radius)
      "decoy" => :decoy(center, radius, pair)
      else => :stripe(pair)
    }

    if model_fits(placed, shape.band.legs()) {
      expect cut(placed, Cover(shape)).placed == placed
      fitting += 1
    } else {
      expect cut(placed, Cover(shape)) fails _
      others += 1
    }
  }
}
