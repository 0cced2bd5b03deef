// Clues are judged against an outline's steps, and not its legs. This proves that the steps trace
// those legs exactly once, so that nothing is lost by it.
import ./grid { Point, Segment, are_steps_of, is_step }
import ./no_touching
import ./outline { Outline }
import ./spots { Spot, legs_of, spot_at }

pub spec fn steps_along(legs: [Segment]) -> [Segment] { legs.flat_map(leg => leg.steps()) }

// The steps along some legs, in either direction.
pub spec fn is_boundary(boundary: [Segment], legs: [Segment]) -> Bool {
  boundary == steps_along(legs)
    or boundary == steps_along(legs).reversed().map(step => step.reversed())
}

pub proof fn boundary_is_steps(boundary: [Segment], legs: [Segment]) {
  require is_boundary(boundary, legs)
  claim every step in boundary { is_step(step) }

  prove every step in steps_along(legs) { is_step(step.reversed()) }
}

pub proof fn boundary_keeps_spots(boundary: [Segment], legs: [Segment], spot: Spot) {
  require is_boundary(boundary, legs) and every leg in legs { leg.from != leg.to }
  claim spot.is_on_any(boundary) == spot.is_on_any(legs)

  prove every leg in legs { spot.is_on_any(leg.steps()) == spot.is_on(leg) } by {
    steps_keep_spots(leg.steps(), leg, spot)
  }

  prove spot.is_on_any(steps_along(legs)) == spot.is_on_any(legs)
  prove every step in steps_along(legs) { spot.is_on(step.reversed()) == spot.is_on(step) }
}

pub proof fn steps_keep_spots(steps: [Segment], whole: Segment, spot: Spot) {
  require are_steps_of(steps, whole) and not steps.is_empty()
  claim spot.is_on_any(steps) == spot.is_on(whole)

  last = steps.size - 1
  if last > 0 {
    steps_keep_spots(steps[..last], Segment(whole.from, steps[last].from), spot)
    spots.cutting_keeps_spots(whole, steps[last].from, spot)
  }
}

// Whether a test passes for a segment just when it passes for exactly one of its two parts.
pub spec fn adds_up(passes: fn(Segment) -> Bool) -> Bool {
  every whole: Segment {
    every cut: Point {
      if whole.has(cut) {
        passes(whole) == (passes(Segment(whole.from, cut)) != passes(Segment(cut, whole.to)))
      }
    }
  }
}

pub proof fn boundary_keeps_parity(
  boundary: [Segment],
  legs: [Segment],
  passes: fn(Segment) -> Bool,
) {
  require is_boundary(boundary, legs) and adds_up(passes)
  require every step: Segment { passes(step.reversed()) == passes(step) }
  claim boundary.count(passes) % 2 == legs.count(passes) % 2

  legs_keep_parity(legs, passes)
}

proof fn legs_keep_parity(legs: [Segment], passes: fn(Segment) -> Bool) {
  require adds_up(passes)
  claim steps_along(legs).count(passes) % 2 == legs.count(passes) % 2

  if legs.last() is some(leg) {
    legs_keep_parity(legs[..legs.size - 1], passes)
    steps_keep_parity(leg.steps(), leg, passes)
    prove steps_along(legs) == steps_along(legs[..legs.size - 1]) + leg.steps()
  }
}

proof fn steps_keep_parity(steps: [Segment], whole: Segment, passes: fn(Segment) -> Bool) {
  require are_steps_of(steps, whole) and adds_up(passes)
  claim (steps.count(passes) % 2 == 1) == passes(whole)

  if steps.last() is some(last) {
    steps_keep_parity(steps[..steps.size - 1], Segment(whole.from, last.from), passes)
    prove whole.has(last.from)
  } else {
    prove whole.has(whole.from)
  }
}

// A step and its reverse give the same answer.
pub spec fn undirected(step: Segment) -> Segment {
  if step.from.y < step.to.y or (step.from.y == step.to.y and step.from.x < step.to.x) {
    step
  } else {
    step.reversed()
  }
}

pub proof fn boundary_never_repeats(boundary: [Segment], outline: Outline) {
  require is_boundary(boundary, legs_of(outline))
  claim boundary.all_distinct(step => undirected(step))

  legs = legs_of(outline)
  legs_never_repeat(outline, legs.size)
}

proof fn legs_never_repeat(outline: Outline, count: Int) {
  require 0 <= count <= legs_of(outline).size
  claim steps_along(legs_of(outline)[..count]).all_distinct(step => undirected(step))

  if count > 0 {
    (legs, last) = (legs_of(outline), count - 1)
    legs_never_repeat(outline, last)
    steps_never_repeat(legs[last].steps(), legs[last])
    prove every i in 0..last { are_apart(legs[i].steps(), legs[last].steps()) } by {
      legs_share_no_step(outline, i, last)
    }

    prove are_apart(steps_along(legs[..last]), legs[last].steps())
  }
}

spec fn are_apart(steps: [Segment], others: [Segment]) -> Bool {
  every step in steps {
    every other in others { undirected(step) != undirected(other) }
  }
}

proof fn legs_share_no_step(outline: Outline, i: Int, j: Int) {
  require 0 <= i < j < outline.band.leg_count()
  claim are_apart(outline.band.leg(i).steps(), outline.band.leg(j).steps())

  (a, b) = (outline.band.leg(i), outline.band.leg(j))
  steps_never_repeat(a.steps(), a)
  steps_never_repeat(b.steps(), b)
  prove every step in a.steps() { not (b.has(step.from) and b.has(step.to)) } by {
    if b.has(step.from) and b.has(step.to) {
      no_touching.only_neighbors_share_a_point(outline, i, j, step.from)
      no_touching.only_neighbors_share_a_point(outline, i, j, step.to)
    }
  }
}

pub proof fn steps_never_repeat(steps: [Segment], whole: Segment) {
  require are_steps_of(steps, whole)
  claim every step in steps { whole.has(step.from) and whole.has(step.to) }
  claim steps.all_distinct(step => undirected(step))

  if steps.last() is some(last) {
    (earlier, so_far) = (steps[..steps.size - 1], Segment(whole.from, last.from))
    steps_never_repeat(earlier, so_far)
    prove not so_far.has(last.to)
    prove every point: Point {
      if so_far.has(point) { whole.has(point) }
    } by {
      spots.cutting_keeps_spots(whole, last.from, spot_at(point))
    }
  }
}
