// The rules for where a clue may go. They're the same whether it's scattered or placed by hand.
import ./cover { Cover }
import ./disc { Disc }
import ./fit_rules { are_apart, fits, fits_alone }
import ./grid { Point, Segment }
import ./misfit { Misfit }
import ./outline { Band, Outline }
import ./placement { Placement, Radius }
import ./puzzle { Clue, Ink }
import ./sharpness
import ./stripe { Stripe }

const most_decoys = 5
const most_stripes = 30

// Both are in tenths of a square.
const clearance = 3
const most_overhang = 6

// Cuts a clue that has to share the plate, or fails with the reason why it doesn't fit. The others
// keep their places, whether or not they fit themselves.
pub fn cut_among(placed: Placement, cover: Cover, others: [Placement]) -> Clue {
  claim succeeds == fits(placed, cover, others)
  claim if succeeds { cut(placed, cover) returns alone and result == alone }

  if placed is :decoy(_, _, _) and others.count(other => other is :decoy(_, _, _)) >= most_decoys {
    fail Misfit.too_many_decoys
  }

  if placed is :stripe(_) and others.count(other => other is :stripe(_)) >= most_stripes {
    fail Misfit.too_many_stripes
  }

  for other in others {
    if clash(placed, other) is some(reason) { fail reason }
  }

  cut(placed, cover)
}

fn clash(placed: Placement, other: Placement) -> Misfit? {
  claim (result is none) == are_apart(placed, other)

  match (placed, other) {
    (:stripe(line), :stripe(taken)) => if taken.side_of(line.from) == 0
        and taken.side_of(line.to) == 0 {
      return :line_in_use
    }
    (_, :disc(center, radius) | :decoy(center, radius, _)) => if crowds(placed, center, radius) {
      return :near_disc
    }
    (:disc(center, radius) | :decoy(center, radius, _), :stripe(_)) => if crowds(
      other, center, radius,
    ) {
      return :near_stripe
    }
  }

  none
}

fn crowds(placed: Placement, center: Point, radius: Radius) -> Bool {
  match placed {
    :disc(own_center, own_radius) | :decoy(own_center, own_radius, _) =>
      own_center.is_within(own_radius + radius + clearance, center)
    :stripe(line) => line.comes_within(radius + clearance, center)
  }
}

// Cuts a clue as if it were alone on the plate.
pub fn cut(placed: Placement, cover: Cover) -> Clue {
  claim succeeds == fits_alone(placed, cover)
  claim if succeeds { result.placed == placed }

  if placed.circle() is some((center, radius)) and overhangs(center, radius) {
    fail Misfit.overhang
  }

  ink: Ink = match placed {
    :disc(center, radius) => :disc(Disc.under(cover, center, radius))
    :decoy(center, radius, facing) => :disc(cut_decoy(center, radius, facing, cover))
    :stripe(line) => :stripe(Stripe.under(cover, line))
  }

  Clue { placed, ink }
}

fn overhangs(center: Point, radius: Radius) -> Bool {
  radius > 10 * center.distance_to_border() + most_overhang
}

fn cut_decoy(center: Point, radius: Radius, facing: Segment, cover: Cover) -> Disc {
  if cover.contains(center)
      or cover.boundary.any(step => step.comes_within(radius + clearance, center)) {
    fail Misfit.near_shape
  }

  triangle = Band { pins: [center, facing.from, facing.to], is_closed: true }
  if sharpness.is_sharp_at(triangle, 0) { fail Misfit.narrow_bite }
  Disc.under(Cover(Outline.of(triangle) else fail Misfit.no_triangle), center, radius)
}
