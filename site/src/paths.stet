// SVG path data for clues and outlines. One unit is one square of the grid.
//
// A disc's path is really bitten. Painting the hidden shape over whole discs would look the same,
// but then the shape would be there.
import ./disc { Disc }
import ./grid { Point, Segment }
import ./outline { Band }
import ./placement { Placement }
import ./puzzle { Clue, Ink }

pub data Position { x: F64, y: F64 }

// A browser works out an arc's center from its ends, which magnifies their rounding if they're
// close together or nearly opposite.
fn Position.text(self) -> Text { "{@x.round_to(6)} {@y.round_to(6)}" }

pub fn radius_of(disc: Disc) -> F64 { F64(disc.radius) / 10.0 }

pub fn of_band(band: Band) -> Text {
  if band.pins.is_empty() { return "" }
  "M" + band.pins.map(pin => "{pin.x} {pin.y}").join("L") + if band.is_closed { "Z" } else { "" }
}

// Segments that follow on from each other are drawn in one stroke.
pub fn of_segments(segments: [Segment]) -> Text {
  var path = ""
  for index, segment in segments {
    if index == 0 or segments[index - 1].to != segment.from {
      path.add("M{segment.from.x} {segment.from.y}")
    }

    path.add("L{segment.to.x} {segment.to.y}")
  }

  path
}

// Evenly spaced lines out from the origin.
pub fn of_rays(count: Int, length: F64) -> Text {
  List
    .filled_by(count, index => {
      angle = (360.0 * F64(index) / F64(count)).to_radians()
      end = Position { x: length * angle.cos(), y: length * angle.sin() }
      "M0 0L{end.text()}"
    })
    .join("")
}

// Goes in at the rim, along the bite, out again, and back round the rim on the side of the ink.
pub fn of_disc(disc: Disc) -> Text {
  radius = radius_of(disc)
  (entry, exit) = bite_ends(disc) else return of_circle(disc.center, radius)
  inside = disc.bite[1..].map(step => "L{step.from.x} {step.from.y}").join("")
  "M{entry.text()}{inside}L{exit.text()}{rim_back(disc, entry, exit)}Z"
}

fn rim_back(disc: Disc, entry: Position, exit: Position) -> Text {
  arc = "A{radius_of(disc)} {radius_of(disc)} 0"

  // A small shape may reach the rim at just one dot, and an arc from a position to itself isn't
  // drawn.
  if (exit.x - entry.x).hypot(exit.y - entry.y) < 1e-6 {
    opposite = Position { x: F64(2 * disc.center.x) - exit.x, y: F64(2 * disc.center.y) - exit.y }
    return "{arc} 0 0 {opposite.text()}{arc} 0 0 {entry.text()}"
  }

  long_way = if is_on_left(disc.center, entry, exit) { 1 } else { 0 }
  "{arc} {long_way} 0 {entry.text()}"
}

// A clue with nothing missing.
pub fn of_placement(placed: Placement) -> Text {
  match placed {
    :disc(center, radius) | :decoy(center, radius, _) => of_circle(center, F64(radius) / 10.0)
    :stripe(line) => of_segments([line])
  }
}

fn of_circle(center: Point, radius: F64) -> Text {
  left = Position { x: F64(center.x) - radius, y: F64(center.y) }
  right = Position { x: F64(center.x) + radius, y: F64(center.y) }
  arc = "A{radius} {radius} 0 0 0"
  "M{left.text()}{arc} {right.text()}{arc} {left.text()}Z"
}

// Where each clue's tick or cross goes.
pub fn mark_positions(clues: [Clue]) -> List<Position> {
  var taken = List<Position>()
  for clue in clues { taken.push(mark_position(clue.ink, taken: taken)) }

  taken
}

// It's halfway round what's left of a rim, or at the start of a stripe. Stripes can share an end,
// and then a later one has its mark at its other end, or else along its first step.
fn mark_position(ink: Ink, taken: [Position] = []) -> Position {
  match ink {
    :stripe(stripe) => {
      ends =
        [stripe.line.from, stripe.line.to].map(end => Position { x: F64(end.x), y: F64(end.y) })
      step = stripe.inked[0]
      middle = Position {
        x: F64(step.from.x + step.to.x) / 2.0,
        y: F64(step.from.y + step.to.y) / 2.0,
      }

      ends.first_where(end => not taken.has(end)) else middle
    }
    :disc(disc) => {
      heading =
        bite_ends(disc).map(((entry, exit)) => (exit.y - entry.y).atan2(exit.x - entry.x)) else 0.0
      Position {
        x: F64(disc.center.x) + radius_of(disc) * heading.sin(),
        y: F64(disc.center.y) - radius_of(disc) * heading.cos(),
      }
    }
  }
}

// Where a bite goes in at the rim, and where it comes out.
fn bite_ends(disc: Disc) -> (Position, Position)? {
  (first, last) = (try disc.bite.first(), try disc.bite.last())
  (rim_crossing(first, disc), rim_crossing(last.reversed(), disc))
}

// Where a step's line goes into the disc.
fn rim_crossing(step: Segment, disc: Disc) -> Position {
  length = F64(step.length_squared()).sqrt()
  (toward_x, toward_y) = (F64(step.dx()) / length, F64(step.dy()) / length)
  offset = F64(step.side_of(disc.center)) / length
  half_chord = (radius_of(disc).powi(2) - offset.powi(2)).sqrt()
  Position {
    x: F64(disc.center.x) + offset * toward_y - half_chord * toward_x,
    y: F64(disc.center.y) - offset * toward_x - half_chord * toward_y,
  }
}

fn is_on_left(point: Point, from: Position, to: Position) -> Bool {
  (to.x - from.x) * (F64(point.y) - from.y) < (to.y - from.y) * (F64(point.x) - from.x)
}
