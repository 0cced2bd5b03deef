// Clues are judged against an outline's steps, and not its edges. This proves that the steps trace
// those edges exactly once, so that nothing is lost by it.
import ./grid { Point, Segment, are_steps_of, is_step }
import ./no_touching
import ./outline { Outline }
import ./spots { Spot, edges_of, spot_at }

pub spec fn steps_along(edges: [Segment]) -> [Segment] { edges.flat_map(edge => edge.steps()) }

// The steps along some edges, in either direction.
pub spec fn is_boundary(boundary: [Segment], edges: [Segment]) -> Bool {
  boundary == steps_along(edges)
    or boundary == steps_along(edges).reversed().map(step => step.reversed())
}

pub proof fn boundary_is_steps(boundary: [Segment], edges: [Segment]) {
  require is_boundary(boundary, edges)
  claim every step in boundary { is_step(step) }

  prove every step in steps_along(edges) { is_step(step.reversed()) }
}

pub proof fn boundary_keeps_spots(boundary: [Segment], edges: [Segment], spot: Spot) {
  require is_boundary(boundary, edges) and every edge in edges { edge.from != edge.to }
  claim spot.is_on_any(boundary) == spot.is_on_any(edges)

  prove every edge in edges { spot.is_on_any(edge.steps()) == spot.is_on(edge) } by {
    steps_keep_spots(edge.steps(), edge, spot)
  }

  prove spot.is_on_any(steps_along(edges)) == spot.is_on_any(edges)
  prove every step in steps_along(edges) { spot.is_on(step.reversed()) == spot.is_on(step) }
}

pub proof fn steps_keep_spots(steps: [Segment], whole: Segment, spot: Spot) {
  require are_steps_of(steps, whole) and not steps.is_empty()
  claim spot.is_on_any(steps) == spot.is_on(whole)

  last = steps.size - 1
  if last > 0 {
    steps_keep_spots(steps[..last], Segment(whole.from, steps[last].from), spot)
    spots.cutting_keeps_spots(whole, steps[last].from, spot)
  }
}

// Whether a test passes for a segment just when it passes for exactly one of its two parts.
pub spec fn adds_up(passes: fn(Segment) -> Bool) -> Bool {
  every whole: Segment {
    every cut: Point {
      if whole.has(cut) {
        passes(whole) == (passes(Segment(whole.from, cut)) != passes(Segment(cut, whole.to)))
      }
    }
  }
}

pub proof fn boundary_keeps_parity(
  boundary: [Segment],
  edges: [Segment],
  passes: fn(Segment) -> Bool,
) {
  require is_boundary(boundary, edges) and adds_up(passes)
  require every step: Segment { passes(step.reversed()) == passes(step) }
  claim boundary.count(passes) % 2 == edges.count(passes) % 2

  edges_keep_parity(edges, passes)
}

proof fn edges_keep_parity(edges: [Segment], passes: fn(Segment) -> Bool) {
  require adds_up(passes)
  claim steps_along(edges).count(passes) % 2 == edges.count(passes) % 2

  if edges.last() is some(edge) {
    edges_keep_parity(edges[..edges.size - 1], passes)
    steps_keep_parity(edge.steps(), edge, passes)
    prove steps_along(edges) == steps_along(edges[..edges.size - 1]) + edge.steps()
  }
}

proof fn steps_keep_parity(steps: [Segment], whole: Segment, passes: fn(Segment) -> Bool) {
  require are_steps_of(steps, whole) and adds_up(passes)
  claim (steps.count(passes) % 2 == 1) == passes(whole)

  if steps.last() is some(last) {
    steps_keep_parity(steps[..steps.size - 1], Segment(whole.from, last.from), passes)
    prove whole.has(last.from)
  } else {
    prove whole.has(whole.from)
  }
}

// A step and its reverse give the same answer.
pub spec fn undirected(step: Segment) -> Segment {
  if step.from.y < step.to.y or (step.from.y == step.to.y and step.from.x < step.to.x) {
    step
  } else {
    step.reversed()
  }
}

pub proof fn boundary_never_repeats(boundary: [Segment], outline: Outline) {
  require is_boundary(boundary, edges_of(outline))
  claim boundary.all_distinct(step => undirected(step))

  edges = edges_of(outline)
  edges_never_repeat(outline, edges.size)
}

proof fn edges_never_repeat(outline: Outline, count: Int) {
  require 0 <= count <= edges_of(outline).size
  claim steps_along(edges_of(outline)[..count]).all_distinct(step => undirected(step))

  if count > 0 {
    (edges, last) = (edges_of(outline), count - 1)
    edges_never_repeat(outline, last)
    steps_never_repeat(edges[last].steps(), edges[last])
    prove every i in 0..last { are_apart(edges[i].steps(), edges[last].steps()) } by {
      edges_share_no_step(outline, i, last)
    }

    prove are_apart(steps_along(edges[..last]), edges[last].steps())
  }
}

spec fn are_apart(steps: [Segment], others: [Segment]) -> Bool {
  every step in steps {
    every other in others { undirected(step) != undirected(other) }
  }
}

proof fn edges_share_no_step(outline: Outline, i: Int, j: Int) {
  require 0 <= i < j < outline.band.edge_count()
  claim are_apart(outline.band.edge(i).steps(), outline.band.edge(j).steps())

  (a, b) = (outline.band.edge(i), outline.band.edge(j))
  steps_never_repeat(a.steps(), a)
  steps_never_repeat(b.steps(), b)
  prove every step in a.steps() { not (b.has(step.from) and b.has(step.to)) } by {
    if b.has(step.from) and b.has(step.to) {
      no_touching.only_neighbors_share_a_point(outline, i, j, step.from)
      no_touching.only_neighbors_share_a_point(outline, i, j, step.to)
    }
  }
}

pub proof fn steps_never_repeat(steps: [Segment], whole: Segment) {
  require are_steps_of(steps, whole)
  claim every step in steps { whole.has(step.from) and whole.has(step.to) }
  claim steps.all_distinct(step => undirected(step))

  if steps.last() is some(last) {
    (earlier, so_far) = (steps[..steps.size - 1], Segment(whole.from, last.from))
    steps_never_repeat(earlier, so_far)
    prove not so_far.has(last.to)
    prove every point: Point {
      if so_far.has(point) { whole.has(point) }
    } by {
      spots.cutting_keeps_spots(whole, last.from, spot_at(point))
    }
  }
}
