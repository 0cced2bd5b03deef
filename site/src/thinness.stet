// Finds the discs whose bite or ink is too thin to see.
import ./grid { Point, Segment }
import ./outline { Outline }
import ./placement { Placement }
import ./spots { Spot }

// Whether an edge enters a disc or a decoy, but gets no more than two tenths inside its rim.
pub spec fn is_too_thin(placed: Placement, shape: Outline) -> Bool {
  placed.circle() is some((center, radius)) and any edge in shape.sides() {
    enters(edge, radius, center) and not enters(edge, radius - 2, center)
  }
}

spec fn enters(edge: Segment, tenths: Int, center: Point) -> Bool {
  any spot: Spot { spot.is_on(edge) and spot.is_within(tenths, center) }
}
