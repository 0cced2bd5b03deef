// Where a clue has been put. What's missing from it depends on the shape, and fit.stet cuts that.
import ./grid { Point, Segment }

// These are in tenths of a square.
pub const smallest_radius = 8
pub const largest_radius = 25
pub type Radius = Int where smallest_radius <= it <= largest_radius

// A decoy is bitten by the triangle between its center and the two dots that it faces.
pub type Placement =
  | disc(center: Point, radius: Radius)
  | decoy(center: Point, radius: Radius, facing: Segment)
  | stripe(line: Segment)

// The center and radius of any disc, whether it's real or a decoy.
pub fn Placement.circle(self) -> (Point, Radius)? {
  match self {
    :disc(center, radius) | :decoy(center, radius, _) => (center, radius)
    :stripe(_) => none
  }
}
