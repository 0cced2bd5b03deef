// The outline that a player stretches, which can never touch or cross itself.
import ./boundary_proofs
import ./grid { Point, Segment }
import ./spots

// Pins with a band stretched from each to the next. Nothing has checked it, so it may be tangled.
pub data Band { pins: List<Point> = [], is_closed: Bool = false }

// A leg goes from one pin to the next, so an edge with a spare pin on it has two.
pub fn Band.leg_count(self) -> Int {
  if @is_closed { @pins.size } else { max(@pins.size - 1, 0) }
}

// The index of the pin that comes after this one.
pub fn Band.after(self, index: Int) -> Int {
  if index + 1 == @pins.size { 0 } else { index + 1 }
}

pub fn Band.leg(self, index: Int) -> Segment { Segment(@pins[index], @pins[@after(index)]) }

pub fn Band.legs(self) -> List<Segment> { List.filled_by(@leg_count(), i => @leg(i)) }

// Whether a leg runs back along the one that led to it.
pub fn doubles_back(first: Segment, second: Segment) -> Bool {
  first.has(second.to) or second.has(first.from)
}

// Neighboring legs may share the pin between them. No others may share anything. A leg clashes
// with itself if both of its pins are on one dot.
pub fn Band.legs_clash(self, earlier: Int, later: Int) -> Bool {
  if earlier == later { return @leg(later).from == @leg(later).to }
  if @after(earlier) == later { return doubles_back(@leg(earlier), @leg(later)) }
  if @after(later) == earlier { return doubles_back(@leg(later), @leg(earlier)) }
  @leg(earlier).meets(@leg(later))
}

pub spec fn is_untangled(band: Band) -> Bool {
  every later in 0..band.leg_count() {
    every earlier in 0..=later { not band.legs_clash(earlier, later) }
  }
}

// Returns two legs that touch or cross, if there are any.
pub fn Band.find_tangle(self) -> (Segment, Segment)? {
  claim (result is none) == is_untangled(self)
  claim never panics

  for later in 0..@leg_count() {
    for earlier in 0..later + 1 {
      invariant every i in 0..earlier { not @legs_clash(i, later) }

      if @legs_clash(earlier, later) { return (@leg(earlier), @leg(later)) }
    }
  }

  none
}

// A band that has been checked. It's open while the player is still laying it out.
pub type Outline { pub readonly band: Band }
  claim is_untangled(@band)
  claim if @band.is_closed { @band.pins.size >= 3 }

pub fn Outline.new() -> Outline { Outline { band: Band {} } }

pub fn Outline.of(band: Band) -> Outline? {
  claim (result is not none) == (is_untangled(band) and (band.pins.size >= 3 or not band.is_closed))
  claim if result is some(outline) { outline.band == band }

  if band.is_closed and band.pins.size < 3 { return none }
  if band.find_tangle() is not none { return none }
  Outline { band }
}

pub fn Outline.around(pins: [Point]) -> Outline? { Outline.of(Band { pins, is_closed: true }) }

// A pin is a corner unless the band runs straight through it.
pub fn Band.is_corner(self, index: Int) -> Bool {
  last = @pins.size - 1
  if not @is_closed and (index == 0 or index == last) { return true }
  @leg(if index == 0 { last } else { index - 1 }).side_of(@pins[@after(index)]) != 0
}

pub fn Outline.corners(self) -> List<Point> {
  claim result.size == range_list(0, @band.pins.size).count(index => @band.is_corner(index))
  claim every index, pin in @band.pins {
    if @band.is_corner(index) {
      result.get(range_list(0, index).count(earlier => @band.is_corner(earlier))) == pin
    }
  }

  var corners = List<Point>()
  for index, pin in @band.pins {
    if @band.is_corner(index) { corners.push(pin) }
  }

  corners
}

pub fn Outline.steps(self) -> List<Segment> {
  claim result == boundary_proofs.steps_along(spots.legs_of(self))

  @band.legs().flat_map(leg => leg.steps())
}

// An edge goes from corner to corner, through any other pins.
pub fn Outline.edges(self) -> List<Segment> {
  spec corners = @corners()
  claim if @band.is_closed { result.size == corners.size }
  claim every i, edge in result {
    edge.from == corners[i] and edge.to == corners[if i + 1 < corners.size { i + 1 } else { 0 }]
  }

  Band { ..@band, pins: @corners() }.legs()
}
