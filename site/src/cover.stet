// The part of the paper that a closed outline covers.
import ./boundary_proofs
import ./grid { Point, Segment }
import ./outline { Outline }
import ./spots

// The boundary runs clockwise, one step at a time, so the covered part is always on its right. Two
// outlines of one shape have the same steps, whichever way they were drawn and wherever their spare
// pins are.
pub type Cover { pub readonly boundary: List<Segment> }

pub fn Cover.new(outline: Outline) -> Cover {
  require outline.band.is_closed
  claim boundary_proofs.is_boundary(result.boundary, spots.legs_of(outline))

  steps = outline.steps()
  is_clockwise = steps.sum(step => step.from.x * step.to.y - step.to.x * step.from.y) > 0
  Cover {
    boundary: if is_clockwise { steps } else { steps.reversed().map(step => step.reversed()) },
  }
}

// For a point on the boundary, this is the answer for a spot just to its right and barely below it.
// So two shapes that are the same around a point agree about it.
pub fn Cover.contains(self, point: Point) -> Bool {
  claim result == spots.spot_at(point).is_inside(@boundary)

  @contains_middle(Segment(point, point))
}

// Counts the crossings of a ray that goes right from the segment's middle. Coordinates are doubled,
// to keep that middle in whole numbers.
pub fn Cover.contains_middle(self, segment: Segment) -> Bool {
  claim result == spots.middle_of(segment).is_inside(@boundary)

  y = segment.from.y + segment.to.y
  crossings = @boundary.count(step => {
    side = step.side_of(segment.from) + step.side_of(segment.to)
    (2 * step.from.y <= y < 2 * step.to.y and side > 0)
      or (2 * step.to.y <= y < 2 * step.from.y and side < 0)
  })

  crossings % 2 == 1
}

// The covered grid point that's farthest from the boundary. A very thin shape has only those on it.
pub fn Cover.deepest_point(self) -> Point {
  var deepest = @boundary[0].from, greatest_depth = 0.0
  for y in 0..=grid.size {
    for x in 0..=grid.size {
      point = Point(x, y)
      if not @contains(point) { continue }
      depth = @boundary.map(step => step.distance_to(point)).min() else continue
      if depth > greatest_depth { (deepest, greatest_depth) = (point, depth) }
    }
  }

  deepest
}
