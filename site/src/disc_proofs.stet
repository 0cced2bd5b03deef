// Proves that judging a disc by its bite and its center is as good as looking at every spot.
import ./boundary_proofs { is_boundary, undirected }
import ./cover { Cover }
import ./disc { Disc }
import ./distance_proofs { telltale_spot }
import ./grid { Point, Segment, is_step }
import ./inside_proofs { Weights, way_crosses }
import ./outline { Outline }
import ./spots { Spot, blend, legs_of, spot_at }

spec fn runs_along(steps: [Segment], step: Segment) -> Bool {
  steps.has(step) or steps.has(step.reversed())
}

// Whether each of these steps that enters the disc is among the others.
spec fn keeps_to(disc: Disc, steps: [Segment], others: [Segment]) -> Bool {
  every step in steps {
    if step.comes_within(disc.radius, disc.center) { runs_along(others, step) }
  }
}

proof fn steps_speak_for_spots(disc: Disc, steps: [Segment], others: [Segment]) {
  require (every step in steps { is_step(step) }) and every other in others { is_step(other) }
  claim keeps_to(disc, steps, others) == every spot: Spot {
    if disc.holds(spot) and spot.is_on_any(steps) { spot.is_on_any(others) }
  }

  if steps.first_where(
    step => step.comes_within(disc.radius, disc.center) and not runs_along(others, step)
  ) is some(stray) {
    distance_proofs.telltale_is_near(stray, disc.radius, disc.center)
    distance_proofs.telltale_is_unshared(stray, disc.center, stray)

    // A stray step has a spot in the disc that's on none of the others.
    telltale = telltale_spot(stray, disc.center)
    prove disc.holds(telltale) and telltale.is_on_any(steps) and not telltale.is_on_any(others)
  } else {
    prove every spot: Spot {
      if disc.holds(spot) and spot.is_on_any(steps) { spot.is_on_any(others) }
    } by {
      kept_to_at_spot(disc, steps, others, spot)
    }
  }
}

proof fn kept_to_at_spot(disc: Disc, steps: [Segment], others: [Segment], spot: Spot) {
  require keeps_to(disc, steps, others) and disc.holds(spot)
  claim if spot.is_on_any(steps) { spot.is_on_any(others) }

  if steps.first_where(step => spot.is_on(step)) is some(step) {
    distance_proofs.near_spot_is_noticed(step, disc.radius, disc.center, spot)
    spots.reversing_keeps_spots(step, spot)
  }
}

proof fn boundary_stands_for_outline(boundary: [Segment], outline: Outline) {
  require is_boundary(boundary, legs_of(outline))
  claim every step in boundary { is_step(step) }
  claim every spot: Spot { spot.is_on_any(boundary) == spot.is_on_any(legs_of(outline)) }

  boundary_proofs.boundary_is_steps(boundary, legs_of(outline))
  prove every spot: Spot { spot.is_on_any(boundary) == spot.is_on_any(legs_of(outline)) } by {
    boundary_proofs.boundary_keeps_spots(boundary, legs_of(outline), spot)
  }
}

pub proof fn bite_shows_the_edge(disc: Disc, cover: Cover, outline: Outline, spot: Spot) {
  require is_boundary(cover.boundary, legs_of(outline))
    and disc.is_explained_by(cover)
    and disc.holds(spot)
  claim spot.is_on_any(disc.bite) == spot.is_on_any(legs_of(outline))

  boundary_stands_for_outline(cover.boundary, outline)
  kept_to_at_spot(disc, cover.boundary, disc.bite, spot)
  kept_to_at_spot(disc, disc.bite, cover.boundary, spot)
}

// Any boundary that explains a disc can stand in for its bite.
proof fn source_stands_for_bite(disc: Disc, source: Cover, boundary: [Segment]) {
  require disc.is_explained_by(source)
  claim keeps_to(disc, boundary, source.boundary) == not boundary.any(step => disc.is_cut_by(step))
  claim keeps_to(disc, source.boundary, boundary)
    == every step in disc.bite { runs_along(boundary, step) }

  prove every step: Segment {
    step.reversed().comes_within(disc.radius, disc.center)
      == step.comes_within(disc.radius, disc.center)
  } by {
    distance_proofs.reversing_keeps_distance(step, disc.radius, disc.center)
  }
}

pub proof fn cut_means_strayed(
  disc: Disc,
  source: Cover,
  hidden: Outline,
  boundary: [Segment],
  outline: Outline,
) {
  require is_boundary(source.boundary, legs_of(hidden)) and disc.is_explained_by(source)
  require is_boundary(boundary, legs_of(outline))
  claim boundary.any(step => disc.is_cut_by(step)) == any spot: Spot {
    disc.holds(spot) and spot.is_on_any(legs_of(outline)) and not spot.is_on_any(legs_of(hidden))
  }

  boundary_stands_for_outline(source.boundary, hidden)
  boundary_stands_for_outline(boundary, outline)
  source_stands_for_bite(disc, source, boundary)
  steps_speak_for_spots(disc, boundary, source.boundary)
}

pub proof fn explained_means_alike(
  disc: Disc,
  source: Cover,
  hidden: Outline,
  cover: Cover,
  outline: Outline,
) {
  require hidden.band.is_closed and is_boundary(source.boundary, legs_of(hidden))
  require outline.band.is_closed and is_boundary(cover.boundary, legs_of(outline))
  require disc.is_explained_by(source)
  claim disc.is_explained_by(cover) == every spot: Spot {
    if disc.holds(spot) { spot.place(outline) == spot.place(hidden) }
  }

  boundary_stands_for_outline(source.boundary, hidden)
  boundary_stands_for_outline(cover.boundary, outline)
  source_stands_for_bite(disc, source, cover.boundary)
  if not keeps_to(disc, cover.boundary, source.boundary) {
    steps_speak_for_spots(disc, cover.boundary, source.boundary)
  } else if not keeps_to(disc, source.boundary, cover.boundary) {
    steps_speak_for_spots(disc, source.boundary, cover.boundary)
  } else if cover.contains(disc.center) == source.contains(disc.center) {
    prove every spot: Spot {
      if disc.holds(spot) { spot.place(outline) == spot.place(hidden) }
    } by {
      center_speaks_for_disc(disc, source, hidden, cover, outline, spot)
    }
  } else {
    // The center may be on an edge, but no edge passes through this spot beside it.
    beside = spot_beside(disc.center)
    center_speaks_for_disc(disc, source, hidden, cover, outline, beside)
  }
}

spec fn spot_beside(point: Point) -> Spot {
  claim every segment: Segment { not result.is_on(segment) }

  Spot { x: 1000 * point.x + 20, y: 1000 * point.y + 1, scale: 1000 }
}

// Two outlines that take one course through a disc cover either the same part of it, or opposite
// parts.
proof fn center_speaks_for_disc(
  disc: Disc,
  source: Cover,
  hidden: Outline,
  cover: Cover,
  outline: Outline,
  spot: Spot,
) {
  require hidden.band.is_closed and is_boundary(source.boundary, legs_of(hidden))
  require outline.band.is_closed and is_boundary(cover.boundary, legs_of(outline))
  require keeps_to(disc, cover.boundary, source.boundary)
    and keeps_to(disc, source.boundary, cover.boundary)
  require disc.holds(spot)
  claim (spot.is_inside(legs_of(outline)) == spot.is_inside(legs_of(hidden)))
    == (cover.contains(disc.center) == source.contains(disc.center))

  // Neither boundary repeats a step, so the way to the center crosses each as often as the other.
  boundary_proofs.boundary_never_repeats(cover.boundary, outline)
  boundary_proofs.boundary_never_repeats(source.boundary, hidden)
  crossed_no_more_often(disc, source.boundary, cover.boundary, spot)
  crossed_no_more_often(disc, cover.boundary, source.boundary, spot)
  inside_proofs.crossings_decide(source.boundary, hidden, spot, spot_at(disc.center))
  inside_proofs.crossings_decide(cover.boundary, outline, spot, spot_at(disc.center))
  inside_proofs.boundary_keeps_inside(source.boundary, legs_of(hidden), spot)
}

proof fn crossed_no_more_often(disc: Disc, steps: [Segment], others: [Segment], spot: Spot) {
  require keeps_to(disc, steps, others) and steps.all_distinct(step => undirected(step))
  require disc.holds(spot)

  spec center = spot_at(disc.center)
  claim steps.count(step => way_crosses(spot, center, step))
    <= others.count(step => way_crosses(spot, center, step))

  crossed = steps.filter(step => way_crosses(spot, center, step))
  others_crossed = others.filter(step => way_crosses(spot, center, step))
  prove every step in crossed {
    others_crossed.map(other => undirected(other)).has(undirected(step))
  } by {
    only_near_steps_are_crossed(disc, step, spot)
    inside_proofs.reversing_keeps_crossing(spot, center, step)
    prove runs_along(others_crossed, step)
  }

  pigeonhole(crossed, step => undirected(step), others_crossed.map(other => undirected(other)))
}

proof fn only_near_steps_are_crossed(disc: Disc, step: Segment, spot: Spot) {
  require disc.holds(spot) and way_crosses(spot, spot_at(disc.center), step)
  claim step.comes_within(disc.radius, disc.center)

  center = spot_at(disc.center)
  if not step.comes_within(disc.radius, disc.center) {
    prove every weights: Weights { not blend(spot, weights.p, center, weights.q).is_on(step) } by {
      between = blend(spot, weights.p, center, weights.q)
      way_to_center_stays_in(disc, spot, weights)
      if between.is_on(step) {
        distance_proofs.near_spot_is_noticed(step, disc.radius, disc.center, between)
      }
    }

    inside_proofs.missing_is_not_crossing(spot, center, step)
  }
}

proof fn way_to_center_stays_in(disc: Disc, spot: Spot, weights: Weights) {
  require disc.holds(spot)
  claim disc.holds(blend(spot, weights.p, spot_at(disc.center), weights.q))

  (x, y) = (spot.right_of(disc.center), spot.below(disc.center))
  scaling_keeps_order(
    100 * (x * x + y * y),
    disc.radius * disc.radius * spot.scale * spot.scale,
    weights.p * weights.p,
  )
}
