// Proves that each edge, from corner to corner, is made of the outline's steps laid end to end.
import ./boundary_proofs
import ./grid { Point, Segment, are_steps_of }
import ./outline { Band, Outline, doubles_back }
import ./spots

// Whether a test passes for a segment whenever it passes for both of its parts.
pub spec fn joins_up(passes: fn(Segment) -> Bool) -> Bool {
  every whole: Segment {
    every cut: Point {
      if whole.has(cut) and passes(Segment(whole.from, cut)) and passes(Segment(cut, whole.to)) {
        passes(whole)
      }
    }
  }
}

pub proof fn edges_pass_as_steps_do(shape: Outline, passes: fn(Segment) -> Bool) {
  require shape.band.is_closed and joins_up(passes)
  require every step in boundary_proofs.steps_along(spots.legs_of(shape)) { passes(step) }
  claim every edge in shape.edges() { passes(edge) }

  band = shape.band
  prove every i in 0..band.pins.size { passes(band.leg(i)) } by {
    prove not band.legs_clash(i, i)
    prove spots.legs_of(shape)[i] == band.leg(i)
    prove not band.leg(i).steps().is_empty()
    prove every step in band.leg(i).steps() {
      boundary_proofs.steps_along(spots.legs_of(shape)).has(step)
    }

    prove every step in band.leg(i).steps() { passes(step) }
    steps_join(band.leg(i).steps(), band.leg(i), passes)
  }

  first_edges_pass(shape, band.pins.size, passes)
}

proof fn steps_join(steps: [Segment], whole: Segment, passes: fn(Segment) -> Bool) {
  require are_steps_of(steps, whole) and not steps.is_empty() and joins_up(passes)
  require every step in steps { passes(step) }
  claim passes(whole)

  last = steps.size - 1
  if last > 0 {
    steps_join(steps[..last], Segment(whole.from, steps[last].from), passes)
    prove whole.has(steps[last].from) and passes(Segment(steps[last].from, whole.to))
  }
}

spec fn corners_before(band: Band, index: Int) -> Int {
  range_list(0, index).count(earlier => band.is_corner(earlier))
}

proof fn first_edges_pass(shape: Outline, pin_count: Int, passes: fn(Segment) -> Bool) {
  require shape.band.is_closed and 0 <= pin_count <= shape.band.pins.size and joins_up(passes)
  require every i in 0..shape.band.pins.size { passes(shape.band.leg(i)) }
  claim every k, edge in shape.edges() {
    if k < corners_before(shape.band, pin_count) { passes(edge) }
  }

  if pin_count == 0 { return }
  last = pin_count - 1
  first_edges_pass(shape, last, passes)
  if shape.band.is_corner(last) { walk_to_next_corner(shape, last, last, passes) }
}

// The band has run straight from the corner at `start` to the end of the leg at `index`.
proof fn walk_to_next_corner(shape: Outline, start: Int, index: Int, passes: fn(Segment) -> Bool) {
  spec band = shape.band
  spec size = band.pins.size

  require band.is_closed and 0 <= start < size and 0 <= index < size and band.is_corner(start)
  require joins_up(passes) and every i in 0..size { passes(band.leg(i)) }

  spec run = Segment(band.pins[start], band.leg(index).to)

  require passes(run) and run.has(band.pins[index])
  require if index >= start {
    corners_before(band, index + 1) == corners_before(band, start) + 1
  } else {
    corners_before(band, index + 1) == 0
      and corners_before(band, size) == corners_before(band, start) + 1
  }

  claim shape.edges().get(corners_before(band, start)) is some(edge) and passes(edge)

  decreases if index >= start { size - index + start } else { start - index }

  next = band.after(index)
  if band.is_corner(next) {
    prove shape.corners().get(corners_before(band, start)) == run.from
    prove shape.corners().get(corners_before(band, next)) == run.to
    prove shape.edges().get(corners_before(band, start)) == run
    return
  }

  prove not band.legs_clash(index, index)
  prove not band.legs_clash(min(index, next), max(index, next))
  straight_on(run.from, band.pins[index], run.to, band.leg(next).to)
  prove passes(Segment(run.from, band.leg(next).to))
  walk_to_next_corner(shape, start, next, passes)
}

proof fn straight_on(start: Point, before: Point, pin: Point, after: Point) {
  require Segment(start, pin).has(before) and before != pin
  require Segment(before, pin).side_of(after) == 0
  require not doubles_back(Segment(before, pin), Segment(pin, after))
  claim Segment(start, after).has(pin)

  prove Segment(before, after).has(pin)

  // Showing first that the three are in line keeps the search short.
  (last, run, onward) = (Segment(before, pin), Segment(start, pin), Segment(pin, after))
  spots.both_parallel(last.dx(), last.dy(), run.dx(), run.dy(), onward.dx(), onward.dy())
}
