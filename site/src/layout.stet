// Lays clues out around a hidden shape, and turns down any that would be hard to read.
import ./cover { Cover }
import ./disc { Disc }
import ./grid { Point, Segment }
import ./outline { Outline }
import ./puzzle { Clue, Puzzle }
import ./stripe { Stripe }

// Both are in tenths of a square.
const clearance = 3
const most_overhang = 6

pub type Layout {
  pub readonly hidden: Outline,
  pub readonly cover: Cover,
  pub readonly clues: List<Clue> = [],
}

pub fn Layout.new(hidden: Outline) -> Layout { Layout { hidden, cover: Cover(hidden) } }

// Each of the methods that add a clue returns false if it doesn't fit.
pub fn Layout.add_disc(edit self, center: Point, radius: Int) -> Bool {
  if not @has_room_for_disc(center, radius) { return false }
  @clues.push(Clue { ink: :disc(Disc.under(@cover, center, radius) catch _ { return false }) })
  true
}

// A decoy is bitten by the corner of a triangle that isn't there either.
pub fn Layout.add_decoy(edit self, center: Point, radius: Int, facing: (Point, Point)) -> Bool {
  if not @has_room_for_disc(center, radius) or not @is_clear_of_shape(center, radius) {
    return false
  }

  triangle = Outline.around([center, facing.0, facing.1]) else return false
  decoy = Disc.under(Cover(triangle), center, radius) catch _ { return false }
  @clues.push(Clue { ink: :disc(decoy), is_decoy: true })
  true
}

pub fn Layout.add_stripe(edit self, line: Segment) -> Bool {
  is_crowded = @clues.any(clue => match clue.ink {
    :disc(disc) => line.comes_within(disc.radius + clearance, disc.center)
    :stripe(other) => other.line.side_of(line.from) == 0 and other.line.side_of(line.to) == 0
  })

  if is_crowded { return false }
  @clues.push(Clue { ink: :stripe(Stripe.under(@cover, line) catch _ { return false }) })
  true
}

pub fn Layout.is_clear_of_shape(self, center: Point, radius: Int) -> Bool {
  not @cover.contains(center)
    and not @cover.border.any(step => step.comes_within(radius + clearance, center))
}

fn Layout.has_room_for_disc(self, center: Point, radius: Int) -> Bool {
  to_edge = min(min(center.x, grid.size - center.x), min(center.y, grid.size - center.y))
  radius <= 10 * to_edge + most_overhang and not @clues.any(clue => match clue.ink {
    :disc(other) => center.is_within(radius + other.radius + clearance, other.center)
    :stripe(stripe) => stripe.line.comes_within(radius + clearance, center)
  })
}

// A bite shows an edge's line, and so do two breaks in stripes.
spec fn is_shown(edge: Segment, clues: [Clue]) -> Bool {
  (any step: Segment {
    edge.has(step.from) and edge.has(step.to) and has_bite(clues, step)
  })
    or any a: Point {
      any b: Point {
        a != b and edge.has(a) and edge.has(b) and has_break(clues, a) and has_break(clues, b)
      }
    }
}

spec fn has_bite(clues: [Clue], step: Segment) -> Bool {
  any clue in clues {
    not clue.is_decoy and clue.ink is :disc(disc) and disc.bite.has(step)
  }
}

spec fn has_break(clues: [Clue], point: Point) -> Bool {
  any clue in clues {
    not clue.is_decoy and clue.ink is :stripe(stripe) and stripe.breaks_at(point)
  }
}

pub spec fn every_edge_is_shown(hidden: Outline, clues: [Clue]) -> Bool {
  every edge in hidden.sides() { is_shown(edge, clues) }
}

// Whether the clues give away the line of every edge, so that the shape can be found by reasoning.
pub fn Layout.shows_every_edge(self) -> Bool {
  claim if result { every_edge_is_shown(@hidden, @clues) }

  var bites = List<Segment>(), breaks = Set<Point>()
  for clue in @clues {
    invariant every step in bites { has_bite(@clues, step) }
    invariant every point in breaks { has_break(@clues, point) }

    if clue.is_decoy { continue }
    match clue.ink {
      :disc(disc) => bites.extend(disc.bite)
      :stripe(stripe) => for point in stripe.breaks() { breaks.add(point) }
    }
  }

  prove every edge: Segment {
    if breaks.count(point => edge.has(point)) >= 2 { is_shown(edge, @clues) }
  } by {
    two_breaks_show(edge, breaks, @clues)
  }

  @hidden.sides().all(edge => {
    bites.any(step => edge.has(step.from) and edge.has(step.to))
      or breaks.count(point => edge.has(point)) >= 2
  })
}

proof fn two_breaks_show(edge: Segment, breaks: Set<Point>, clues: [Clue]) {
  require breaks.count(point => edge.has(point)) >= 2
  require every point in breaks { has_break(clues, point) }
  claim is_shown(edge, clues)

  on_edge = breaks.keys().filter(point => edge.has(point))
  (a, b) = (on_edge[0], on_edge[1])
  prove a != b and edge.has(a) and edge.has(b) and has_break(clues, a) and has_break(clues, b)
}

// The clues are put in reading order, so that a decoy's place in the list doesn't give it away.
pub fn Layout.finish(self) -> Puzzle {
  claim result.hidden == @hidden and is_permutation(result.clues, @clues)

  in_order = @clues.sorted_by(clue => match clue.ink {
    :disc(disc) => (0, disc.center.y, disc.center.x)
    :stripe(stripe) => (1, stripe.line.from.y, stripe.line.from.x)
  })

  Puzzle.of(@hidden, in_order) else panic("a shape explains the clues that were cut from it")
}
