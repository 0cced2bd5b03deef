// Where a clue has been put. What's missing from it depends on the shape, and fit.stet cuts that.
import ./grid { Point, Segment }

// These are in tenths of a square.
pub const smallest_radius = 8
pub const largest_radius = 25
pub type Radius = Int where smallest_radius <= it <= largest_radius

// A decoy is bitten by the triangle between its center and the two dots that it faces.
pub type Placement =
  | disc(center: Point, radius: Radius)
  | decoy(center: Point, radius: Radius, facing: Segment)
  | stripe(line: Segment)

// The center and radius of any disc, whether it's real or a decoy.
pub fn Placement.circle(self) -> (Point, Radius)? {
  match self {
    :disc(center, radius) | :decoy(center, radius, _) => (center, radius)
    :stripe(_) => none
  }
}

// A stripe has no radius, and stays as it is.
pub fn Placement.with_radius(self, radius: Radius) -> Placement {
  match self {
    :disc(center, _) => :disc(center, radius)
    :decoy(center, _, facing) => :decoy(center, radius, facing)
    :stripe(_) => self
  }
}

// The same clue, with its pair of dots in reading order.
pub fn Placement.tidied(self) -> Placement {
  match self {
    :disc(_, _) => self
    :decoy(center, radius, facing) => :decoy(center, radius, downward(facing))
    :stripe(line) => :stripe(downward(line))
  }
}

fn downward(pair: Segment) -> Segment {
  if (pair.from.y, pair.from.x) <= (pair.to.y, pair.to.x) { pair } else { pair.reversed() }
}

// The same clues give the same list, whichever came first and whichever way each was drawn.
pub fn in_order(placements: [Placement]) -> List<Placement> {
  claim is_permutation(result, placements.map(placed => placed.tidied()))

  placements.map(placed => placed.tidied()).sorted_by(rank)
}

// No two placements have the same rank.
fn rank(placed: Placement) -> (Int, Int, Int, Int, Int) {
  match placed {
    :disc(center, radius) => (0, number_of(center), radius, 0, 0)
    :decoy(center, radius, facing) =>
      (1, number_of(center), radius, number_of(facing.from), number_of(facing.to))
    :stripe(line) => (2, 0, 0, number_of(line.from), number_of(line.to))
  }
}

fn number_of(dot: Point) -> Int { dot.y * (grid.size + 1) + dot.x }

pub proof fn order_is_forgotten(one_way: [Placement], another: [Placement]) {
  require is_permutation(one_way, another)
  claim in_order(one_way) == in_order(another)

  permutation_map(one_way, another, placed => placed.tidied())
  permutation_sorted(in_order(one_way), in_order(another), (a, b) => rank(a) < rank(b))
}
