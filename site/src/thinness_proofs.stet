// Proves that the discs which are scattered are never too thin. A decoy keeps clear of every edge.
// A disc has just one bite, so if it's centered on an edge and holds no other corner, then every
// edge that enters it goes through its center.
import ./boundary_proofs { steps_along }
import ./cover { Cover }
import ./disc { is_way_in }
import ./distance_proofs
import ./edge_proofs { joins_up }
import ./fit_rules { fits_alone }
import ./grid { Point, Segment, Tenths }
import ./outline { Outline }
import ./placement { Placement, Radius }
import ./spots { legs_of, spot_at }
import ./thinness { enters, entering_is_coming_within, is_shallow, is_too_thin }

// A real disc is centered on an edge, and holds no corner but one at its center.
pub spec fn is_squarely_placed(placed: Placement, shape: Outline) -> Bool {
  if placed is :disc(center, radius) {
    (any edge in shape.edges() { edge.has(center) }) and every corner in shape.corners() {
      corner == center or not corner.is_within(radius, center)
    }
  }
}

pub proof fn squarely_placed_is_not_thin(placed: Placement, shape: Outline, cover: Cover) {
  require shape.band.is_closed and boundary_proofs.is_boundary(cover.boundary, legs_of(shape))
  require fits_alone(placed, cover)
  require is_squarely_placed(placed, shape)
  claim not is_too_thin(placed, shape)

  (center, radius) = placed.circle() else return
  boundary = cover.boundary
  is_backward = boundary != steps_along(legs_of(shape))
  boundary_proofs.boundary_is_steps(boundary, legs_of(shape))
  edges_have_ways_in(shape, boundary, is_backward, radius, center)
  prove every edge in shape.edges() { not is_shallow(edge, placed) } by {
    entering_is_coming_within(edge, radius, center)
    distance_proofs.reversing_keeps_distance(edge, radius, center)
    if edge.comes_within(radius, center) {
      if placed is :disc(_, _) {
        only_edges_through_center_enter(shape, boundary, is_backward, radius, center, edge)
        prove spot_at(center).is_on(edge) and spot_at(center).is_within(radius - 2, center)
        prove enters(edge, radius - 2, center)
      } else {
        // That can't be, since a decoy fits only if no step comes this near.
        prove any step in boundary { step.comes_within(radius, center) }
      }
    }
  }
}

// If a stretch of the boundary enters a disc, one of its steps does. That step starts outside if
// the stretch does.
spec fn has_way_in(stretch: Segment, boundary: [Segment], radius: Radius, center: Point) -> Bool {
  opaque
  stretch.from != stretch.to
    and if stretch.comes_within(radius, center) {
      any step in boundary {
        stretch.has(step.from)
          and stretch.has(step.to)
          and step.comes_within(radius, center)
          and (stretch.from.is_within(radius, center) or not step.from.is_within(radius, center))
      }
    }
}

// The boundary runs clockwise, whichever way the outline was drawn.
spec fn turned(edge: Segment, is_backward: Bool) -> Segment {
  if is_backward { edge.reversed() } else { edge }
}

proof fn edges_have_ways_in(
  shape: Outline,
  boundary: [Segment],
  is_backward: Bool,
  radius: Radius,
  center: Point,
) {
  require shape.band.is_closed and boundary_proofs.is_boundary(boundary, legs_of(shape))
  require is_backward == (boundary != steps_along(legs_of(shape)))
  claim every edge in shape.edges() {
    has_way_in(turned(edge, is_backward), boundary, radius, center)
  }

  boundary_proofs.boundary_is_steps(boundary, legs_of(shape))
  prove every step in boundary { has_way_in(step, boundary, radius, center) }
  prove every step in steps_along(legs_of(shape)) { boundary.has(turned(step, is_backward)) }
  prove every whole: Segment {
    every cut: Point {
      if whole.has(cut)
          and has_way_in(turned(Segment(whole.from, cut), is_backward), boundary, radius, center)
          and has_way_in(turned(Segment(cut, whole.to), is_backward), boundary, radius, center) {
        has_way_in(turned(whole, is_backward), boundary, radius, center)
      }
    }
  } by {
    ways_in_join(turned(whole, is_backward), cut, boundary, radius, center)
  }

  edge_proofs.edges_pass_as_steps_do(
    shape,
    edge => has_way_in(turned(edge, is_backward), boundary, radius, center),
  )
}

proof fn ways_in_join(
  whole: Segment,
  cut: Point,
  boundary: [Segment],
  radius: Radius,
  center: Point,
) {
  spec (first, second) = (Segment(whole.from, cut), Segment(cut, whole.to))

  require whole.has(cut)
  require has_way_in(first, boundary, radius, center)
    and has_way_in(second, boundary, radius, center)

  claim has_way_in(whole, boundary, radius, center)

  prove every point: Point {
    if first.has(point) or second.has(point) { whole.has(point) }
  }

  cutting_keeps_distance(whole, cut, radius, center)
}

proof fn cutting_keeps_distance(whole: Segment, cut: Point, radius: Radius, center: Point) {
  require whole.has(cut)
  claim if whole.comes_within(radius, center)
      and not Segment(whole.from, cut).comes_within(radius, center) {
    Segment(cut, whole.to).comes_within(radius, center) and not cut.is_within(radius, center)
  }

  if cut.is_within(radius, center) {
    distance_proofs.near_spot_is_noticed(Segment(whole.from, cut), radius, center, spot_at(cut))
  }

  if not whole.comes_within(radius, center) { return }
  spot = distance_proofs.telltale_spot(whole, center)
  distance_proofs.telltale_is_near(whole, radius, center)
  spots.cutting_keeps_spots(whole, cut, spot)
}

proof fn only_edges_through_center_enter(
  shape: Outline,
  boundary: [Segment],
  is_backward: Bool,
  radius: Radius,
  center: Point,
  edge: Segment,
) {
  require shape.band.is_closed and is_squarely_placed(:disc(center, radius), shape)
  require every other in shape.edges() {
    has_way_in(turned(other, is_backward), boundary, radius, center)
  }

  require every step in boundary { step.from != step.to }
  require boundary.count(step => is_way_in(step, radius, center)) <= 1
  require shape.edges().has(edge) and edge.comes_within(radius, center)
  claim edge.has(center)

  if edge.from == center or edge.to == center { return }
  prove not edge.from.is_within(radius, center) and not edge.to.is_within(radius, center)

  // Some edge comes in from outside and gets to the center.
  all = shape.edges()
  found = all.find_where(other => other.has(center)) else return
  index = if turned(all[found], is_backward).from != center {
    found
  } else if is_backward {
    if found + 1 == all.size { 0 } else { found + 1 }
  } else {
    if found == 0 { all.size - 1 } else { found - 1 }
  }

  through = turned(all[index], is_backward)
  prove has_way_in(through, boundary, radius, center)
  prove through.has(center) and through.from != center
  prove not through.from.is_within(radius, center)
  distance_proofs.near_spot_is_noticed(through, radius, center, spot_at(center))
  distance_proofs.reversing_keeps_distance(edge, radius, center)
  one_way_in_is_shared(turned(edge, is_backward), through, boundary, radius, center)
  in_line_is_through(edge, radius, center)
}

// Two edges that come in by the same step are in line.
proof fn one_way_in_is_shared(
  a: Segment,
  b: Segment,
  boundary: [Segment],
  radius: Radius,
  center: Point,
) {
  require has_way_in(a, boundary, radius, center) and is_way_in(a, radius, center)
  require has_way_in(b, boundary, radius, center) and is_way_in(b, radius, center) and b.has(center)
  require every step in boundary { step.from != step.to }
  require boundary.count(step => is_way_in(step, radius, center)) <= 1
  claim a.side_of(center) == 0

  ways = boundary.filter(step => is_way_in(step, radius, center))
  prove any step in ways { a.has(step.from) and a.has(step.to) }
  prove any step in ways { b.has(step.from) and b.has(step.to) }
  prove ways.size == 1
  two_points_fix_a_line(ways[0], a, b, center)
}

proof fn two_points_fix_a_line(step: Segment, a: Segment, b: Segment, point: Point) {
  require step.from != step.to and b.from != b.to
  require a.side_of(step.from) == 0 and a.side_of(step.to) == 0
  require b.side_of(step.from) == 0 and b.side_of(step.to) == 0 and b.side_of(point) == 0
  claim a.side_of(point) == 0

  prove step.dx() * a.dy() == step.dy() * a.dx() and step.dx() * b.dy() == step.dy() * b.dx()

  (x, y) = (point.x - step.from.x, point.y - step.from.y)
  spots.both_parallel(b.dx(), b.dy(), step.dx(), step.dy(), x, y)
}

proof fn in_line_is_through(edge: Segment, radius: Radius, center: Point) {
  require edge.side_of(center) == 0 and edge.comes_within(radius, center)
  require not edge.from.is_within(radius, center) and not edge.to.is_within(radius, center)
  claim edge.has(center)

  (from, to) = (Segment(edge.from, center), Segment(center, edge.to))
  same_way(edge.dx(), edge.dy(), from.dx(), from.dy())
  same_way(edge.dx(), edge.dy(), to.dx(), to.dy())
}

proof fn same_way(dx: Int, dy: Int, x: Int, y: Int) {
  require dx * y == dy * x and dx * x + dy * y > 0
  claim spots.same_sign(x, dx) and spots.same_sign(y, dy)
}
