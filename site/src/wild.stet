// Makes up shapes, and puzzles around them.
import random { Rng }
import ./grid { Point, Segment }
import ./layout { every_edge_is_shown }
import ./outline { Outline }
import ./puzzle { Puzzle }
import ./scatter

// Roomy shapes with more corners than this are too rare to find by trial.
pub type CornerCount = Int where 4 <= it <= 9

pub fn invent(seed: Int, corner_count: CornerCount) -> Puzzle {
  claim every_edge_is_shown(result.hidden, result.clues)

  var rng = random.new(seed)
  loop {
    shape = try_shape(edit rng, corner_count) else continue
    made = scatter.around(shape, rng.below(1_000_000)) else continue
    if made.decoy_count() >= 2 and made.clues.any(clue => clue.ink is :stripe(_)) { return made }
  }
}

// Walks once round the middle of the grid, and now and then dips toward it.
fn try_shape(edit rng: Rng, corner_count: Int) -> Outline? {
  var corners = List<Point>(), is_dip = false
  start = rng.float()
  for index in 0..corner_count {
    is_dip = not is_dip and rng.chance(0.45)
    reach = (if is_dip { 2.0 } else { 6.0 }) + 2.0 * rng.float()
    turns = start + (F64(index) + 0.5 * rng.float()) / F64(corner_count)
    choices = points_near(reach, (360.0 * turns).to_radians())
    previous = corners.last()
    corners.push(
      try rng.choice(choices.filter(point => has_plain_slope(Segment(previous else point, point))))
    )
  }

  shape = try Outline.around(corners)
  if is_readable(shape) { shape } else { none }
}

// The grid points around a spot, which is given from the middle. The border is left for discs.
fn points_near(reach: F64, angle: F64) -> List<Point> {
  middle = F64(grid.size) / 2.0
  (x, y) = (middle + reach * angle.cos(), middle + reach * angle.sin())
  [(-0.5, -0.5), (0.5, -0.5), (-0.5, 0.5), (0.5, 0.5)]
    .map(((dx, dy)) => grid.nearest_point(x + dx, y + dy))
    .filter(point => 0 < point.x < grid.size and 0 < point.y < grid.size)
}

// Nobody can tell a slope of 4 in 7 from one of 3 in 5 by looking at a bite.
fn has_plain_slope(edge: Segment) -> Bool {
  edge.steps().all(step => step.dx().abs() <= 3 and step.dy().abs() <= 3)
}

// Every corner has to look like one, and keep its distance from the edges that aren't its own.
fn is_readable(shape: Outline) -> Bool {
  band = shape.band
  for index, leg in band.legs() {
    next = band.leg(band.after(index))
    if not has_plain_slope(leg) or not grid.is_clear_turn(leg.from, leg.to, next.to) {
      return false
    }

    if band.pins.any(pin => not leg.has(pin) and leg.comes_within(28, pin)) { return false }
  }

  true
}
