// Finds the discs whose bite or ink is too thin to see.
import ./distance_proofs
import ./grid { Point, Segment, Tenths }
import ./outline { Outline }
import ./placement { Placement }
import ./puzzle { Clue }
import ./spots { Spot }

// An edge has to get more than this many tenths of a square inside a disc's rim.
const unseen_depth = 2

pub fn thin_discs(shape: Outline, placements: [Placement]) -> List<Placement> {
  claim every placed: Placement {
    result.has(placed) == (placements.has(placed) and is_too_thin(placed, shape))
  }

  edges = shape.edges()
  placements.filter(placed => edges.any(edge => barely_enters(edge, placed)))
}

fn barely_enters(edge: Segment, placed: Placement) -> Bool {
  claim result == is_shallow(edge, placed)

  (center, radius) = placed.circle() else return false
  proof entering_is_coming_within(edge, radius, center)
  edge.comes_within(radius, center) and not edge.comes_within(radius - unseen_depth, center)
}

// Whether an edge enters a disc or a decoy, but gets no more than two tenths inside its rim.
pub spec fn is_too_thin(placed: Placement, shape: Outline) -> Bool {
  opaque
  any edge in shape.edges() { is_shallow(edge, placed) }
}

pub spec fn is_shallow(edge: Segment, placed: Placement) -> Bool {
  opaque
  placed.circle() is some((center, radius))
    and enters(edge, radius, center)
    and not enters(edge, radius - 2, center)
}

pub spec fn enters(edge: Segment, tenths: Int, center: Point) -> Bool {
  opaque
  any spot: Spot { spot.is_on(edge) and spot.is_within(tenths, center) }
}

pub spec fn none_too_thin(placements: [Placement], shape: Outline) -> Bool {
  every placed in placements { not is_too_thin(placed, shape) }
}

pub spec fn are_easy_to_see(clues: [Clue], shape: Outline) -> Bool {
  every clue in clues { not is_too_thin(clue.placed, shape) }
}

pub proof fn entering_is_coming_within(edge: Segment, tenths: Tenths, center: Point) {
  claim enters(edge, tenths, center) == edge.comes_within(tenths, center)

  if edge.comes_within(tenths, center) { distance_proofs.telltale_is_near(edge, tenths, center) }

  prove every spot: Spot {
    if spot.is_on(edge) and spot.is_within(tenths, center) { edge.comes_within(tenths, center) }
  } by {
    distance_proofs.near_spot_is_noticed(edge, tenths, center, spot)
  }
}
