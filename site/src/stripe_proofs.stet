// Proves that judging a stripe by the middles of its pieces is as good as looking at every spot.
import ./boundary_proofs { is_boundary }
import ./cover { Cover }
import ./grid { Segment, is_step }
import ./inside_proofs { Weights }
import ./outline { Outline }
import ./overlap_proofs { is_midway }
import ./spots { Spot, blend, legs_of, middle_of, spot_at }
import ./stripe { Stripe }

pub proof fn cut_means_touched(stripe: Stripe, boundary: [Segment], outline: Outline) {
  require is_boundary(boundary, legs_of(outline))
  claim boundary.any(step => stripe.is_cut_by(step))
    == any spot: Spot { stripe.holds(spot) and spot.is_on_any(legs_of(outline)) }

  boundary_proofs.boundary_is_steps(boundary, legs_of(outline))
  if boundary.first_where(step => stripe.is_cut_by(step)) is some(step) {
    if pieces(stripe)
          .first_where(piece => step.crosses(piece) or step == piece or step.reversed() == piece)
        is some(piece) {
      spot = shared_spot(step, piece)
      holds_means_midway(stripe, spot)
      boundary_proofs.boundary_keeps_spots(boundary, legs_of(outline), spot)
    }
  } else {
    prove every spot: Spot {
      if stripe.holds(spot) { not spot.is_on_any(legs_of(outline)) }
    } by {
      uncut_is_untouched(stripe, boundary, spot)
      boundary_proofs.boundary_keeps_spots(boundary, legs_of(outline), spot)
    }
  }
}

spec fn pieces(stripe: Stripe) -> [Segment] { stripe.inked + stripe.missing }

proof fn holds_means_midway(stripe: Stripe, spot: Spot) {
  claim stripe.holds(spot) == any piece in pieces(stripe) { is_midway(spot, piece) }

  steps = stripe.line.steps()
  if not steps.is_empty() { boundary_proofs.steps_keep_spots(steps, stripe.line, spot) }
  prove every step in steps {
    if spot.is_on(step) { is_midway(spot, step) == not spot.is_a_dot() }
  } by {
    overlap_proofs.no_dot_is_midway(spot, step)
  }
}

spec fn shared_spot(step: Segment, piece: Segment) -> Spot {
  require piece.from != piece.to
  require step.crosses(piece) or step == piece or step.reversed() == piece
  claim is_midway(result, piece) and result.is_on(step)

  if not step.crosses(piece) { return middle_of(piece) }
  (from_weight, to_weight) = (step.side_of(piece.to).abs(), step.side_of(piece.from).abs())
  crossing = blend(spot_at(piece.from), from_weight, spot_at(piece.to), to_weight)
  proof overlap_proofs.average_is_midway(piece, from_weight, to_weight)
  proof spots.average_is_on(
    step,
    piece.side_of(step.to).abs(),
    piece.side_of(step.from).abs(),
    crossing,
  )
  crossing
}

proof fn uncut_is_untouched(stripe: Stripe, boundary: [Segment], spot: Spot) {
  require stripe.holds(spot)
    and every step in boundary { is_step(step) and not stripe.is_cut_by(step) }
  claim not spot.is_on_any(boundary)

  holds_means_midway(stripe, spot)
  if pieces(stripe).first_where(piece => is_midway(spot, piece)) is some(piece) {
    if boundary.first_where(step => spot.is_on(step)) is some(step) {
      overlap_proofs.cross_or_coincide(piece, step, spot)
    }
  }
}

// Whether an outline has this spot of a stripe inside it if that's in a gap, and outside if it's
// inked.
pub spec fn suits(outline: Outline, stripe: Stripe, spot: Spot) -> Bool {
  (if spot.is_on_any(stripe.missing) { spot.place(outline) == :inside })
    and (if spot.is_on_any(stripe.inked) { spot.place(outline) == :outside })
    and spot.is_on_any(stripe.missing) != spot.is_on_any(stripe.inked)
}

pub proof fn explained_means_suited(stripe: Stripe, cover: Cover, outline: Outline) {
  require outline.band.is_closed and is_boundary(cover.boundary, legs_of(outline))
  claim stripe.is_explained_by(cover) == every spot: Spot {
    if stripe.holds(spot) { suits(outline, stripe, spot) }
  }

  cut_means_touched(stripe, cover.boundary, outline)
  if stripe.is_explained_by(cover) {
    prove every spot: Spot {
      if stripe.holds(spot) { suits(outline, stripe, spot) }
    } by {
      explained_suits(stripe, cover, outline, spot)
    }
  } else if stripe.missing.first_where(piece => not cover.contains_middle(piece)) is some(piece) {
    middle_is_a_fair_sample(stripe, cover, outline, piece)
    prove not suits(outline, stripe, middle_of(piece))
  } else if stripe.inked.first_where(piece => cover.contains_middle(piece)) is some(piece) {
    middle_is_a_fair_sample(stripe, cover, outline, piece)
    prove not suits(outline, stripe, middle_of(piece))
  }
}

proof fn middle_is_a_fair_sample(stripe: Stripe, cover: Cover, outline: Outline, piece: Segment) {
  require is_boundary(cover.boundary, legs_of(outline)) and pieces(stripe).has(piece)
  claim stripe.holds(middle_of(piece)) and middle_of(piece).is_on(piece)
  claim cover.contains_middle(piece) == middle_of(piece).is_inside(legs_of(outline))

  prove is_midway(middle_of(piece), piece)

  holds_means_midway(stripe, middle_of(piece))
  inside_proofs.boundary_keeps_inside(cover.boundary, legs_of(outline), middle_of(piece))
}

proof fn explained_suits(stripe: Stripe, cover: Cover, outline: Outline, spot: Spot) {
  require outline.band.is_closed and is_boundary(cover.boundary, legs_of(outline))
  require stripe.is_explained_by(cover) and stripe.holds(spot)
  claim suits(outline, stripe, spot)

  boundary_proofs.boundary_is_steps(cover.boundary, legs_of(outline))
  cut_means_touched(stripe, cover.boundary, outline)
  holds_means_midway(stripe, spot)
  inside_proofs.boundary_keeps_inside(cover.boundary, legs_of(outline), spot)
  prove every piece in pieces(stripe) {
    if spot.is_on(piece) {
      spot.is_inside(cover.boundary) == cover.contains_middle(piece)
    }
  } by {
    middle_speaks_for_piece(stripe, cover.boundary, outline, piece, spot)
  }
}

// The way from a spot to its piece's middle stays in that piece, where the boundary doesn't go.
proof fn middle_speaks_for_piece(
  stripe: Stripe,
  boundary: [Segment],
  outline: Outline,
  piece: Segment,
  spot: Spot,
) {
  require outline.band.is_closed and is_boundary(boundary, legs_of(outline))
  require every step in boundary { is_step(step) and not stripe.is_cut_by(step) }
  require pieces(stripe).has(piece) and is_midway(spot, piece)
  claim spot.is_inside(boundary) == middle_of(piece).is_inside(boundary)

  prove every step in boundary { not inside_proofs.way_crosses(spot, middle_of(piece), step) } by {
    way_to_middle_misses(step, piece, spot)
    inside_proofs.missing_is_not_crossing(spot, middle_of(piece), step)
  }

  inside_proofs.crossings_decide(boundary, outline, spot, middle_of(piece))
}

proof fn way_to_middle_misses(step: Segment, piece: Segment, spot: Spot) {
  require is_step(step) and is_step(piece) and is_midway(spot, piece)
  require not (step.crosses(piece) or step == piece or step.reversed() == piece)
  claim inside_proofs.way_misses(spot, middle_of(piece), step)

  prove every weights: Weights {
    not blend(spot, weights.p, middle_of(piece), weights.q).is_on(step)
  } by {
    between = blend(spot, weights.p, middle_of(piece), weights.q)
    blend_is_midway(spot, middle_of(piece), weights, piece)
    if between.is_on(step) { overlap_proofs.cross_or_coincide(piece, step, between) }
  }
}

proof fn blend_is_midway(p: Spot, q: Spot, weights: Weights, piece: Segment) {
  require is_midway(p, piece) and is_midway(q, piece)
  claim is_midway(blend(p, weights.p, q, weights.q), piece)

  overlap_proofs.midway_is_strict(p, piece)
  overlap_proofs.midway_is_strict(q, piece)
  between = blend(p, weights.p, q, weights.q)
  (from, to) = (piece.from, piece.to)
  average_keeps_sign(p.right_of(from), q.right_of(from), weights, between.right_of(from))
  average_keeps_sign(p.right_of(to), q.right_of(to), weights, between.right_of(to))
  average_keeps_sign(p.below(from), q.below(from), weights, between.below(from))
  average_keeps_sign(p.below(to), q.below(to), weights, between.below(to))
}

proof fn average_keeps_sign(a: Int, b: Int, weights: Weights, average: Int) {
  require spots.same_sign(a, b) and average == weights.p * a + weights.q * b
  claim spots.same_sign(average, a)
}
