// What it is for a clue to fit, as README.md's rule 7 puts it. Only claims use this, and it shares
// no limit with the code in fit.stet. Lengths are in tenths of a square.
import ./cover { Cover }
import ./disc { Disc }
import ./grid { Point }
import ./outline { Band, Outline }
import ./placement { Placement, Radius }
import ./sharpness { is_under_ten_degrees }
import ./stripe { Stripe }

pub spec fn fits(placed: Placement, cover: Cover, others: [Placement]) -> Bool {
  opaque
  fits_alone(placed, cover)
    and (every other in others { are_apart(placed, other) })
    and (if placed is :decoy(_, _, _) { others.count(other => other is :decoy(_, _, _)) + 1 <= 5 })
    and (if placed is :stripe(_) { others.count(other => other is :stripe(_)) + 1 <= 30 })
}

// Whether one of a plate's clues fits among the rest.
pub spec fn fits_at(placements: [Placement], index: Int, cover: Cover) -> Bool {
  0 <= index < placements.size
    and fits(placements[index], cover, placements[..index] + placements[index + 1..])
}

pub spec fn all_fit(placements: [Placement], cover: Cover) -> Bool {
  every index in 0..placements.size { fits_at(placements, index, cover) }
}

pub spec fn are_apart(placed: Placement, other: Placement) -> Bool {
  match (placed, other) {
    (:stripe(line), :stripe(taken)) => taken.side_of(line.from) != 0 or taken.side_of(line.to) != 0
    (:stripe(line), :disc(center, radius) | :decoy(center, radius, _)) =>
      not line.comes_within(radius + 3, center)
    (:disc(center, radius) | :decoy(center, radius, _), :stripe(line)) =>
      not line.comes_within(radius + 3, center)
    (:disc(a, radius_a) | :decoy(a, radius_a, _), :disc(b, radius_b) | :decoy(b, radius_b, _)) =>
      not a.is_within(radius_a + radius_b + 3, b)
  }
}

pub spec fn fits_alone(placed: Placement, cover: Cover) -> Bool {
  opaque
  match placed {
    :disc(center, radius) =>
      is_on_paper(center, radius) and Disc.under(cover, center, radius) succeeds
    :decoy(center, radius, facing) => is_on_paper(center, radius)
      and not cover.contains(center)
      and (every step in cover.boundary { not step.comes_within(radius + 3, center) })
      and is_bitten_by(
        Band { pins: [center, facing.from, facing.to], is_closed: true },
        center,
        radius,
      )
    :stripe(line) => Stripe.under(cover, line) succeeds
  }
}

spec fn is_on_paper(center: Point, radius: Radius) -> Bool {
  every at in [center.x, center.y] {
    10 * at - radius >= -6 and 10 * at + radius <= 10 * grid.size + 6
  }
}

spec fn is_bitten_by(triangle: Band, center: Point, radius: Radius) -> Bool {
  not is_under_ten_degrees(triangle, 0)
    and Outline.of(triangle) is some(shape)
    and Disc.under(Cover(shape), center, radius) succeeds
}
