// The outline that a player stretches, which can never touch or cross itself.
import ./boundary_proofs
import ./grid { Point, Segment }
import ./spots

// Pins with a band stretched from each to the next. Nothing has checked it, so it may be tangled.
pub data Band { pins: List<Point> = [], is_closed: Bool = false }

pub fn Band.edge_count(self) -> Int {
  if @is_closed { @pins.size } else { max(@pins.size - 1, 0) }
}

// The index of the pin that comes after this one.
pub fn Band.after(self, index: Int) -> Int {
  if index + 1 == @pins.size { 0 } else { index + 1 }
}

pub fn Band.edge(self, index: Int) -> Segment { Segment(@pins[index], @pins[@after(index)]) }

pub fn Band.edges(self) -> List<Segment> { List.filled_by(@edge_count(), i => @edge(i)) }

// Whether an edge runs back along the one that led to it.
pub fn doubles_back(first: Segment, second: Segment) -> Bool {
  first.has(second.to) or second.has(first.from)
}

// Neighboring edges may share the pin between them. No others may share anything. An edge clashes
// with itself if both of its pins are on one dot.
pub fn Band.edges_clash(self, earlier: Int, later: Int) -> Bool {
  if earlier == later { return @edge(later).from == @edge(later).to }
  if @after(earlier) == later { return doubles_back(@edge(earlier), @edge(later)) }
  if @after(later) == earlier { return doubles_back(@edge(later), @edge(earlier)) }
  @edge(earlier).meets(@edge(later))
}

pub spec fn is_untangled(band: Band) -> Bool {
  every later in 0..band.edge_count() {
    every earlier in 0..=later { not band.edges_clash(earlier, later) }
  }
}

// Returns two edges that touch or cross, if there are any.
pub fn Band.find_tangle(self) -> (Segment, Segment)? {
  claim (result is none) == is_untangled(self)
  claim never panics

  for later in 0..@edge_count() {
    for earlier in 0..later + 1 {
      invariant every i in 0..earlier { not @edges_clash(i, later) }

      if @edges_clash(earlier, later) { return (@edge(earlier), @edge(later)) }
    }
  }

  none
}

// A band that has been checked. It's open while the player is still laying it out.
pub type Outline { pub readonly band: Band }
  claim is_untangled(@band)
  claim if @band.is_closed { @band.pins.size >= 3 }

pub fn Outline.new() -> Outline { Outline { band: Band {} } }

pub fn Outline.of(band: Band) -> Outline? {
  claim (result is not none) == (is_untangled(band) and (band.pins.size >= 3 or not band.is_closed))
  claim if result is some(outline) { outline.band == band }

  if band.is_closed and band.pins.size < 3 { return none }
  if band.find_tangle() is not none { return none }
  Outline { band }
}

pub fn Outline.around(pins: [Point]) -> Outline? { Outline.of(Band { pins, is_closed: true }) }

// A pin is a corner unless the band runs straight through it.
pub fn Band.is_corner(self, index: Int) -> Bool {
  last = @pins.size - 1
  if not @is_closed and (index == 0 or index == last) { return true }
  @edge(if index == 0 { last } else { index - 1 }).side_of(@pins[@after(index)]) != 0
}

pub fn Outline.corners(self) -> List<Point> {
  claim result.size == range_list(0, @band.pins.size).count(index => @band.is_corner(index))
  claim every index, pin in @band.pins {
    if @band.is_corner(index) {
      result.get(range_list(0, index).count(earlier => @band.is_corner(earlier))) == pin
    }
  }

  var corners = List<Point>()
  for index, pin in @band.pins {
    if @band.is_corner(index) { corners.push(pin) }
  }

  corners
}

pub fn Outline.steps(self) -> List<Segment> {
  claim result == boundary_proofs.steps_along(spots.edges_of(self))

  @band.edges().flat_map(edge => edge.steps())
}

// The edges from corner to corner, which pass through any other pins.
pub fn Outline.sides(self) -> List<Segment> {
  spec corners = @corners()
  claim if @band.is_closed { result.size == corners.size }
  claim every i, side in result {
    side.from == corners[i] and side.to == corners[if i + 1 < corners.size { i + 1 } else { 0 }]
  }

  Band { ..@band, pins: @corners() }.edges()
}
