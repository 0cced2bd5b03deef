// Lays clues out around a hidden shape, and turns down any that would be hard to read.
import ./boundary_proofs
import ./cover { Cover }
import ./fit
import ./grid { Point, Segment }
import ./outline { Outline }
import ./placement { Placement }
import ./puzzle { Clue, Puzzle }
import ./spots

pub type Layout {
  pub readonly hidden: Outline,
  pub readonly cover: Cover,
  pub readonly clues: List<Clue>,
}
  claim @hidden.band.is_closed
    and boundary_proofs.is_boundary(@cover.boundary, spots.legs_of(@hidden))

pub fn Layout.new(hidden: Outline, clues: [Clue] = []) -> Layout {
  Layout { hidden, cover: Cover(hidden), clues }
}

// Returns false if the clue doesn't fit.
pub fn Layout.add(edit self, placed: Placement) -> Bool {
  others = @clues.map(clue => clue.placed)
  @clues.push(fit.cut_among(placed, @cover, others) catch _ { return false })
  true
}

// A bite shows an edge's line, and so do two breaks in stripes.
pub spec fn is_shown(edge: Segment, clues: [Clue]) -> Bool {
  (any step: Segment {
    edge.has(step.from) and edge.has(step.to) and has_bite(clues, step)
  }) or has_two_breaks(clues, edge)
}

spec fn has_two_breaks(clues: [Clue], edge: Segment) -> Bool {
  any a: Point {
    any b: Point {
      a != b and edge.has(a) and edge.has(b) and has_break(clues, a) and has_break(clues, b)
    }
  }
}

spec fn has_bite(clues: [Clue], step: Segment) -> Bool {
  any clue in clues {
    not clue.is_decoy() and clue.ink is :disc(disc) and disc.bite.has(step)
  }
}

spec fn has_break(clues: [Clue], point: Point) -> Bool {
  any clue in clues {
    not clue.is_decoy() and clue.ink is :stripe(stripe) and stripe.breaks_at(point)
  }
}

pub spec fn every_edge_is_shown(hidden: Outline, clues: [Clue]) -> Bool {
  every edge in hidden.edges() { is_shown(edge, clues) }
}

pub spec fn are_the_unshown(edges: [Segment], hidden: Outline, clues: [Clue]) -> Bool {
  opaque
  every edge: Segment {
    edges.has(edge) == (hidden.edges().has(edge) and not is_shown(edge, clues))
  }
}

pub proof fn more_clues_show_as_much(hidden: Outline, clues: [Clue], more: [Clue]) {
  require every_edge_is_shown(hidden, clues) and every clue in clues { more.has(clue) }
  claim every_edge_is_shown(hidden, more)
}

// Whether the clues give away the line of every edge, so that the shape can be found by reasoning.
pub fn Layout.shows_every_edge(self) -> Bool {
  claim result == every_edge_is_shown(@hidden, @clues)

  @unshown_edges().is_empty()
}

pub fn Layout.unshown_edges(self) -> List<Segment> {
  claim are_the_unshown(result, @hidden, @clues)
  claim result.is_empty() == every_edge_is_shown(@hidden, @clues)

  (bites, breaks) = (real_bites(@clues), real_breaks(@clues))
  prove every edge: Segment { shows(edge, bites, breaks) == is_shown(edge, @clues) } by {
    breaks_are_counted(edge, breaks, @clues)
  }

  @hidden.edges().filter(edge => not shows(edge, bites, breaks))
}

fn shows(edge: Segment, bites: [Segment], breaks: Set<Point>) -> Bool {
  bites.any(step => edge.has(step.from) and edge.has(step.to))
    or breaks.count(point => edge.has(point)) >= 2
}

fn real_bites(clues: [Clue]) -> List<Segment> {
  claim every step: Segment { result.has(step) == has_bite(clues, step) }

  clues.flat_map(clue => if not clue.is_decoy() and clue.ink is :disc(disc) {
    disc.bite
  } else {
    []
  })
}

fn real_breaks(clues: [Clue]) -> Set<Point> {
  claim every point: Point { result.has(point) == has_break(clues, point) }

  Set.of(clues.flat_map(clue => if not clue.is_decoy() and clue.ink is :stripe(stripe) {
    stripe.breaks()
  } else {
    []
  }))
}

proof fn breaks_are_counted(edge: Segment, breaks: Set<Point>, clues: [Clue]) {
  require every point: Point { breaks.has(point) == has_break(clues, point) }
  claim (breaks.count(point => edge.has(point)) >= 2) == has_two_breaks(clues, edge)

  on_edge = breaks.keys().filter(point => edge.has(point))
  prove every point: Point {
    on_edge.has(point) == (edge.has(point) and has_break(clues, point))
  }

  if on_edge.size < 2 { return }
  (a, b) = (on_edge[0], on_edge[1])
  prove a != b and edge.has(a) and edge.has(b) and has_break(clues, a) and has_break(clues, b)
}

// The clues are put in reading order, so that a decoy's place in the list doesn't give it away.
pub fn Layout.finish(self) -> Puzzle {
  claim result.hidden == @hidden and is_permutation(result.clues, @clues)

  in_order = @clues.sorted_by(clue => match clue.ink {
    :disc(disc) => (0, disc.center.y, disc.center.x)
    :stripe(stripe) => (1, stripe.line.from.y, stripe.line.from.x)
  })

  Puzzle.of(@hidden, in_order) else panic("a shape explains the clues that were cut from it")
}
